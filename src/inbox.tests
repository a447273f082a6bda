import sim
import tasks

with Inbox = Waiting()

test "the inbox has caught up to the oldest list that's waiting, whichever ends first" {
  (began, waits) = (Clock.now(), [each(1s, 9s), each(1s, 9s), each(1s, 9s)])
  tasks.all(
    () => tasks.map_index(3, i => {
      _ = tasks.sleep(2s * i)
      receipt = Inbox.receive(:lists("r", "ann"))
      _ = tasks.sleep(waits[i])
      expect receipt.arrived == began + 2s * i
    }),
    () => for second in 0..15 {
      now = began + 1s * second + 500ms
      _ = tasks.sleep(now - Clock.now())
      oldest = [0, 1, 2].first_where(i => began + 2s * i < now < began + 2s * i + waits[i])
      expect Inbox.caught_up_to() == if oldest is some(i) { began + 2s * i } else { now }
    },
  )
}

test "a request that panics doesn't hold up a closing" {
  sim.allow_panics(1)
  tasks.isolated(() => {
    receipt = Inbox.receive(:lists("r", "ann"))
    panic("it arrived at {receipt.arrived}")
  }) catch _ {}

  _ = tasks.sleep(1s)
  expect Inbox.caught_up_to() == Clock.now()
}

// Each comes a second after the one before. It then takes its time in the store, or gives up early.
data Sent { is_anns: Bool, is_in_first_round: Bool, seconds: u8, gives_up_after: u8? }

test "a list's turn comes just when its account's earlier ones in that round have ended" (
  all: List<Sent>,
) {
  sim.set_max_delay(0ms)
  began = Clock.now()
  spans: List<(Moment?, Moment)> = tasks.map_index(all.size, at => {
    _ = tasks.sleep(1s * at)
    Sent { is_anns, is_in_first_round, seconds, gives_up_after } = all[at]
    receipt = Inbox.receive(:lists("{is_in_first_round}", "{is_anns}"))
    patience = gives_up_after.map(it => 1s * it + 100ms) else 24h
    tasks.limit_waits(patience, () => receipt.wait_for_turn()) catch _ {
      return (none, Clock.now())
    }

    turn = Clock.now()
    _ = tasks.sleep(1s * seconds)
    (turn, Clock.now())
  })

  for at, (turn, ended) in spans {
    var due = began + 1s * at
    for earlier, other in all[..at] {
      if (other.is_anns, other.is_in_first_round) == (all[at].is_anns, all[at].is_in_first_round) {
        due = max(due, spans[earlier].1)
      }
    }

    if turn is some(time) { expect time == due } else { expect ended <= due }
  }
}

test "a list waits for the extensions of its round that came before it, and for no other" {
  (round, earlier) = (each("r", "other"), Inbox.receive(:lists("r", "bo")))
  extension = Inbox.receive(:extensions(round))
  (list, _later) = (Inbox.receive(:lists("r", "ann")), Inbox.receive(:extensions("r")))
  expect Inbox.ahead_of(earlier.number) is none and Inbox.ahead_of(extension.number) is none
  expect Inbox.ahead_of(list.number) == if round == "r" { some(extension.number) } else { none }
}
