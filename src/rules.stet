// The rules that every change to the stored data has to pass, whichever route makes it. If one is
// broken, nothing is saved. Routes refuse a bad request themselves, so these are for their bugs.
import server/saved_state { Tx }
import ./access { Role }
import ./state { State }

pub fn guard_rules(before: State, after: State, edit tx: Tx) {
  // A new table won't compile until it's listed here.
  State { registry, rounds, released, claims } = after

  only_admins = tx.role >= Role.admin.level
    or (registry.all_changes(before.registry, (_, _, _) => false)
      and rounds.all_changes(before.rounds, (_, _, _) => false))

  tx.guard_rule("only an admin changes the registry or a round", only_admins)

  terms_are_fixed = rounds.all_old_rows(before.rounds, _ => false)
    and released.all_changes(before.released, ((id, _), _, _) => not before.rounds.has(id))

  tx.guard_rule("a round keeps its terms, its names and its seed", terms_are_fixed)

  filed_in_time = claims.all_changes(before.claims, ((id, publisher, name), _, stored) => {
    publisher == tx.user_id
      and (stored is none or stored?.owner == some(publisher))
      and released.has((id, name))
      and before.rounds.get(id) is some(round)
      and round.phase(tx.now) is :claiming
  })

  tx.guard_rule("only its publisher changes a claim, and only before the deadline", filed_in_time)
}
