// The rules that every change to the stored data has to pass, whichever route makes it. If one is
// broken, nothing is saved. Routes refuse a bad request themselves, so these are for their bugs.
import server/private_rows
import server/saved_state { Tx }
import ./access { Role }
import ./state { Claim, State }

pub fn guard_rules(before: State, after: State, edit tx: Tx) {
  // A new table won't compile until it's listed here.
  State { registry, rounds, released, claims } = after

  only_admins = tx.role >= Role.admin.level
    or (registry.all_changes(before.registry, (_, _, _) => false)
      and rounds.all_changes(before.rounds, (_, _, _) => false))

  tx.guard_rule("only an admin changes the registry or a round", only_admins)

  terms_are_fixed = rounds.all_old_rows(before.rounds, _ => false)
    and released.all_changes(before.released, ((id, _), _, _) => not before.rounds.has(id))

  tx.guard_rule("a round keeps its terms, its names and its seed", terms_are_fixed)

  // Only a yes or a no comes of reading the claims here.
  claims_are_honest = claims.all_changes(before.claims, (key, old_row, new_row) => {
    (id, publisher, name) = key
    reader = private_rows.read_as(publisher)
    old_claim: Claim? = old_row?.read(reader)
    new_claim: Claim? = new_row?.read(reader)
    round = before.rounds.get(id) else return false
    if not released.has((id, name)) or (new_row is not none and new_claim is none) { return false }

    match round.phase(tx.now) {
      :claiming => publisher == tx.user_id and new_claim?.review is none
      :grading => publisher != tx.user_id and is_graded_by(tx, old_claim, new_claim)
      :closed => false
    }
  })

  tx.guard_rule(
    "a claim is its publisher's until the deadline, and is then only graded, by someone else",
    claims_are_honest,
  )
}

fn is_graded_by(tx: Tx, before: Claim?, after: Claim?) -> Bool {
  tx.role >= Role.moderator.level
    and before is some(filed)
    and after is some(graded)
    and graded == Claim { ..filed, review: graded.review }
    and graded.review?.moderator == some(tx.user_id)
}
