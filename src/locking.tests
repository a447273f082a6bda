import server/private_rows { Private }
import ./round { Round }
import ./state { Claim, Review }

fn locked_ids(state: State) -> List<Text> {
  state.rounds.all().keys().filter(id => state.round(id).is_locked())
}

test "just the rounds whose deadline has come are locked" {
  var state = State {}
  for id, second in Map.of_pairs([("a", 101), ("b", 100), ("c", 99), ("d", 100)]) {
    state.rounds.put(id, Round("Spring", 1, Moment.from_seconds(second)))
  }

  lock_due(edit state, Moment.from_seconds(100))
  expect locked_ids(state) == ["b", "c", "d"] and due(state, Moment.from_seconds(200)) == ["a"]
}

test "in older data, just the rounds that have a grade are locked" {
  var state = State {}
  for id in ["empty", "no evidence", "ungraded", "graded"] {
    state.rounds.put(id, Round("Spring", 1, Clock.now() + 1h))
  }

  (plain, waiting) = (Claim { rank: 0, evidence: none }, Claim { rank: 0, evidence: "mine" })
  state.claims.put(("no evidence", "ann", "vue"), Private("ann", plain))
  for id in ["ungraded", "graded"] {
    state.claims.put((id, "ann", "vue"), Private("ann", waiting))
  }

  reviewed = Claim { ..waiting, review: Review { grade: :unproven, moderator: "mo" } }
  state.claims.put(("graded", "bo", "vue"), Private("bo", reviewed))

  lock_graded(edit state)
  expect locked_ids(state) == ["graded"]
}
