// Which lists meet a deadline, and the lock that then keeps them as they are.
import random
import tasks
import server/scenarios { anonymous, kill, start, wait }
import /src/main { with_server }
import ./clients {
  appoint, close_round, extend_round, file_claims, grade_claim, grade_next, id_of, log_in,
  open_round, refusal, sign_up, wait_for_grading,
}

with scenarios

test "a list that's begun before the deadline and finished after it is too late" {
  with_server(() => {
    (round, ann) = (open_round(log_in("root"), ["vue"]), sign_up("ann"))
    wait(1h - 5s)
    expect file_claims(ann.with_slow_body(10s), round, ["vue"]).text_at("error") == "too_late"
  })
}

test "a list that's waiting for a slow disk at the deadline is saved before the round is locked" {
  with_server(() => {
    (admin, people) = (log_in("root"), ["ann", "bo", "cy"].map(name => sign_up(name)))
    (round, deadline) = (open_round(admin, ["vue"]), Clock.now() + 1h)
    wait(deadline - Clock.now() - 1s)
    scenarios.set_disk_fault(:slow(4s))
    replies = tasks.map_index(4, i => {
      wait(200ms * i)
      if i < 3 { return file_claims(people[i], round, ["vue: mine"]) }
      wait(1s)
      admin.get("{round}/evidence")
    })

    expect replies.map(reply => reply.status()) == [204, 204, 204, 409]
    scenarios.set_disk_fault(:ok)
    expect scenarios.becomes_true(30s, () => admin.get("{round}/evidence").status() == 200)
    expect admin.get("{round}/evidence").int_at("items.size") == 3
  })
}

test "once evidence has been read, no list changes, even after a restart with the clock set back" {
  with_server(() => {
    (admin, ann) = (log_in("root"), sign_up("ann"))
    (mo, round) = (appoint(admin, "mo"), open_round(admin, ["react"]))
    _ = file_claims(ann, round, ["react: I wrote it"])
    filed = ann.get("{round}/claims").body
    wait_for_grading()
    expect mo.get("{round}/evidence").int_at("items.size") == 1

    kill()
    scenarios.move_clock(-30m)
    start([])
    expect anonymous().get(round).text_at("phase") == "grading"
    expect refusal(file_claims(mo, round, ["react: no, I did"])) == "409 too_late"
    expect refusal(file_claims(ann, round, [])) == "409 too_late"
    expect ann.get("{round}/claims").body == filed

    // Staff needn't wait for the deadline to come round again.
    expect grade_next(mo, round, "weak").status() == 204
    closed = close_round(admin, round)
    expect closed.text_at("closed_at") == closed.text_at("deadline")
  })
}

test "whatever the clock does, no list changes once evidence has been shown or graded" (seed: u64) {
  set_time_limit(5m)
  with_server(() => {
    (admin, ann) = (log_in("root"), sign_up("ann"))
    round = open_round(admin, ["react"])
    _ = file_claims(ann, round, ["react: I wrote it"])
    var rng = random.new(seed), was_seen = false
    wait(1h - 1s)
    for _ in 0..30 {
      step = [300ms, 3s, 40s, 4m, 30m][rng.below(5)]
      match rng.below(7) {
        0 => wait(min(step, 3s))
        1 => scenarios.move_clock(step)
        2 => scenarios.move_clock(-step)
        3 => {
          if rng.below(2) == 0 { kill() } else { scenarios.power_loss() }
          start([])
        }
        4 => if admin.get("{round}/evidence").status() == 200 { was_seen = true }
        5 => if grade_claim(admin, round, id_of("ann"), "react", "weak").status() == 204 {
          was_seen = true
        }
        else => _ = file_claims(ann, round, ["react: I did write it"])
      }

      if was_seen {
        expect refusal(extend_round(admin, round, Clock.now() + 24h)) == "409 too_late"
        expect refusal(file_claims([admin, ann][rng.below(2)], round, [])) == "409 too_late"
        expect anonymous().get(round).text_at("phase") == "grading"
        expect anonymous().get("/rounds").text_at("items.0.phase") == "grading"
        expect admin.get("{round}/evidence").int_at("items.size") == 1
      }
    }
  })
}

test "whatever fails around the deadline, the evidence that staff were shown is final" {
  with_server(() => {
    (admin, ann) = (log_in("root"), sign_up("ann"))
    (round, deadline) = (open_round(admin, ["vue"]), Clock.now() + 1h)
    _ = file_claims(ann, round, ["vue: first"])
    wait(deadline - Clock.now() - 10ms)
    replies = simulate(() => tasks.map_index(4, i => {
      if i == 0 { return file_claims(ann, round, ["vue: second"]) }
      wait(150ms * i)
      admin.get("{round}/evidence")
    }))

    scenarios.power_loss()
    scenarios.move_clock(-30m)
    start([])
    saved = ann.get("{round}/claims").text_at("claims.0.evidence")
    expect saved == "second" or replies[0].end is not :status(204)
    for shown in replies[1..].filter(reply => reply.end is :status(200)) {
      expect shown.text_at("items.0.evidence") == saved
      expect refusal(file_claims(ann, round, [])) == "409 too_late"
    }
  })
}
