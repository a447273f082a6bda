// The lot that breaks a tie, and its seed, which is secret until the round is closed.
import tasks
import server/scenarios { Reply, TestClient, anonymous, kill, start, wait }
import /src/main { with_server }
import ./clients {
  close_round, file_claims, grade_next, hash, id_of, log_in, lot, open_round, sign_up, today,
  told_to, try_to_open, wait_for_grading,
}

with scenarios

// What each client is sent by every GET route, including any that's added later.
fn read_everything(clients: [TestClient], path_values: [Text]) -> List<Reply> {
  routes = scenarios.served_routes().filter(route => route.0 == "GET")
  paths = routes.flat_map(route => scenarios.fill_in_path(route.1, path_values))
  clients.flat_map(client => paths.map(path => client.get(path)))
}

test "a tie goes to the lowest lot, which anyone can check, whoever claimed first" {
  with_server(() => {
    (admin, people) = (log_in("root"), ["ann", "bo", "cy", "di"].map(name => sign_up(name)))
    round = open_round(admin, ["vue"])
    promised = anonymous().get(round).text_at("seed_hash")
    for person in each(people, people.reversed()) {
      _ = file_claims(person, round, ["vue"])
      wait(10m)
    }

    wait(20m + 3s)
    _ = close_round(admin, round)
    seed = anonymous().get(round).text_at("seed")
    expect hash(seed) == promised

    by_lot = people.sorted_by(person => lot(seed, id_of(person.name)))
    expect told_to([by_lot[0]], round) == ["awarded"]
    for loser in by_lot[1..] {
      expect loser.get("{round}/claims").text_at("claims.0.outcome.decided_by") == "lot"
    }
  })
}

test "rounds with the same terms get different seeds, even across a restart" {
  with_server(() => {
    admin = log_in("root")
    hashes = List.filled_by(6, i => {
      if i == 3 {
        kill()
        start([])
      }

      try_to_open(admin, ["vue"], deadline: today("23:00")).text_at("seed_hash")
    })

    expect Set.of(hashes).size == 6
  })
}

test "no reply or log has the seed or a lot until the round is closed" {
  with_server(() => {
    (admin, ann, since) = (log_in("root"), sign_up("ann"), scenarios.checkpoint())
    opened = try_to_open(admin, ["vue"])
    (id, everyone) = (opened.text_at("id"), [admin, ann, anonymous()])
    round = "/rounds/{id}"
    var replies: List<Reply> = [opened, file_claims(ann, round, ["vue: weak"])]
    for _ in 0..2 {
      replies.push(close_round(admin, round))  // It's too early, and then there's a claim to grade.
      replies.extend(read_everything(everyone, [id, "vue"]))
      wait_for_grading()
    }

    replies.push(grade_next(admin, round, "weak"))
    replies.extend(read_everything(everyone, [id, "vue"]))
    seed = close_round(admin, round).text_at("seed")
    for secret in [seed, lot(seed, id_of("ann"))] {
      expect not replies.any(reply => reply.contains(secret))
      expect since.places_reached(secret).is_empty()
    }

    expect read_everything([anonymous()], [id]).any(reply => reply.contains(seed))
  })
}

test "whatever fails, a round whose seed anyone has seen is closed" {
  with_server(() => {
    admin = log_in("root")
    round = open_round(admin, ["vue"])
    wait_for_grading()
    bodies = simulate(() => tasks.map_index(3, i => {
      if i == 0 { return close_round(admin, round).body }
      wait(3ms * i)
      anonymous().get(round).body + anonymous().get("/rounds").body
    }))

    is_closed = anonymous().get(round).text_at("phase") == "closed"
    expect is_closed or not bodies.any(body => body.contains(`"seed"`))
  })
}
