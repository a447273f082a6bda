// These tests break each rule on purpose. The routes never do, so nothing else would notice if a
// rule were weakened.
import server/private_rows { Private }
import ./state { Outcomes, Released, Review, Tangle }

const early = Moment.from_seconds(99)
const deadline = Moment.from_seconds(100)

// In round "r", whose quota is 1, Ann has claimed three names. One is like an existing name.
fn sample() -> State {
  var state = State {}
  state.registry.put("lodash", :imported)
  state.rounds.put("r", Round("Spring", 1, deadline))
  for name in ["vue", "react", "l0dash"] {
    state.released.put(("r", name), Released {})
    put_claim(edit state, "ann", name)
  }

  state
}

fn lock(edit state: State) { _ = state.rounds.update("r", round => round.lock()) }

fn locked_sample() -> State {
  var state = sample()
  lock(edit state)
  state
}

fn put_claim(edit state: State, account: Str, name: Str, rank: Size = 0, graded_by: Str? = none) {
  review = graded_by.map(moderator => Review { grade: :strong, moderator })
  state.claims.put(("r", account, name), Private(account, Claim { rank, evidence: "mine", review }))
}

fn close_with(edit state: State, awards: [(Str, Str)], now: Moment = deadline) {
  lock(edit state)
  _ = state.rounds.update("r", round => round.close(now))
  for (account, name) in awards {
    stored = state.locked_identities.get(("r", account))
    identity: Text? = stored?.read(private_rows.read_as(account))?.identity
    state.registry.put(name, :awarded(Award { round: "r", account, identity }))
  }
}

fn allows(before: State, user: Str, role: Role, now: Moment, change: fn(edit State)) -> Bool {
  var after = copy before, tx = saved_state.fake_tx(user, now, role: role.level)
  change(edit after)
  saved_state.run_rules(before, after, edit tx)
  tx.broken_rule is none
}

fn admin_may(before: State, change: fn(edit State)) -> Bool {
  allows(before, "root", :admin, deadline, change)
}

test "only an admin changes the registry or closes a round" {
  expect admin_may(sample(), state => state.registry.remove("lodash"))
  expect not allows(sample(), "mo", :moderator, deadline, state => state.registry.remove("lodash"))
  expect not allows(
    locked_sample(),
    "mo",
    :moderator,
    deadline,
    state => close_with(edit state, []),
  )
}

test "a round keeps its names and its seed, and doesn't close early" {
  expect not admin_may(sample(), state => state.rounds.put("r", Round("Spring", 1, deadline)))
  expect not admin_may(sample(), state => state.rounds.remove("r"))
  expect not admin_may(sample(), state => state.released.put(("r", "ember"), Released {}))
  expect not allows(sample(), "root", :admin, early, state => close_with(edit state, []))
}

test "a round is locked no sooner than its deadline or a grade, and is never unlocked" {
  (user, role) = each(("", Role.publisher), ("root", Role.admin))
  expect allows(sample(), user, role, deadline, state => lock(edit state))
  expect not allows(sample(), user, role, early, state => lock(edit state))

  var graded = sample()
  put_claim(edit graded, "ann", "vue", graded_by: "mo")
  expect allows(graded, user, role, early, state => lock(edit state))

  var locked = copy graded
  lock(edit locked)
  expect not allows(locked, user, role, deadline, state => state.rounds.put("r", graded.round("r")))
}

fn extend(edit state: State, to: Moment = deadline + 1h) {
  _ = state.rounds.update("r", round => round.extend(to))
}

test "only an admin extends a round, and only into the future" {
  role = each(Role.all)
  expect (role is :admin) == allows(sample(), "mo", role, early, state => extend(edit state))
  expect not allows(sample(), "root", :admin, deadline + 1h, state => extend(edit state))
}

test "an extension can't be undone, or reopen a locked round" {
  original = sample()
  var extended = copy original, locked = copy original
  extend(edit extended)
  lock(edit locked)
  expect not admin_may(extended, state => state.rounds.put("r", original.round("r")))
  expect not admin_may(locked, state => state.rounds.put("r", extended.round("r")))

  lock(edit extended)
  expect not admin_may(locked, state => state.rounds.put("r", extended.round("r")))
}

test "an extension keeps the round's seed, its names and even the admin's own claims" {
  var before = sample()
  put_claim(edit before, "root", "vue")
  slip = each("none", "seed", "names", "claims")
  expect (slip == "none") == admin_may(before, state => {
    if slip == "seed" { state.rounds.put("r", Round("Spring", 1, deadline)) }
    if slip == "names" { state.released.remove(("r", "react")) }
    if slip == "claims" { state.claims.remove(("r", "root", "vue")) }
    extend(edit state)
  })
}

test "whatever the time, lists only change before the lock, and grades and results after it" {
  now = each(early, deadline, deadline + 1s)
  expect not allows(
    locked_sample(),
    "bo",
    :publisher,
    now,
    state => put_claim(edit state, "bo", "vue"),
  )
  expect not allows(
    locked_sample(),
    "ann",
    :publisher,
    now,
    state => state.claims.remove(("r", "ann", "vue")),
  )

  is_locked = each(false, true)
  before = if is_locked { locked_sample() } else { sample() }
  expect is_locked == allows(before, "root", :admin, now, state => close_with(edit state, [], now))
  expect is_locked == allows(before, "mo", :moderator, now, state => {
    put_claim(edit state, "ann", "vue", graded_by: "mo")
  })
}

test "an award is distinct, claimed, within its quota and made at closing" {
  expect admin_may(locked_sample(), state => close_with(edit state, [("ann", "vue")]))
  expect not admin_may(locked_sample(), state => close_with(edit state, [("ann", "l0dash")]))
  expect not admin_may(locked_sample(), state => close_with(edit state, [("bo", "vue")]))
  expect not admin_may(locked_sample(), state => close_with(edit state, [
    ("ann", "vue"),
    ("ann", "react"),
  ]))
  expect not admin_may(locked_sample(), state => {
    state.registry.put("vue", :awarded(Award { round: "r", account: "ann" }))
  })
}

test "nothing undermines a closed round" {
  var closed = sample()
  close_with(edit closed, [("ann", "vue")])
  expect admin_may(closed, state => state.registry.put("l0dash", :imported))
  expect not admin_may(closed, state => state.registry.put("veu", :imported))
  expect not admin_may(closed, state => put_claim(edit state, "ann", "vue", graded_by: "root"))
  expect not admin_may(closed, state => put_claim(edit state, "root", "vue"))
  expect not admin_may(closed, state => state.tangles.put(("r", "a"), Tangle {
    names: [],
    winners: [],
  }))

  expect not admin_may(closed, state => {
    state.outcomes.put(("r", "ann"), Private("ann", Outcomes { by_rank: [] }))
  })
}

test "a publisher changes only their own claims, in time, and can't grade them" {
  expect allows(sample(), "bo", :publisher, early, state => put_claim(edit state, "bo", "vue"))
  expect allows(
    sample(),
    "bo",
    :publisher,
    deadline + 299s,
    state => put_claim(edit state, "bo", "vue"),
  )
  expect not allows(
    sample(),
    "bo",
    :publisher,
    deadline + 300s,
    state => put_claim(edit state, "bo", "vue"),
  )
  expect not allows(
    sample(),
    "bo",
    :publisher,
    early,
    state => put_claim(edit state, "bo", "ember"),
  )
  expect not allows(
    sample(),
    "root",
    :admin,
    early,
    state => state.claims.remove(("r", "ann", "vue")),
  )
  expect not allows(
    each(sample(), locked_sample()),
    "ann",
    :moderator,
    each(early, deadline),
    state => { put_claim(edit state, "ann", "vue", graded_by: "ann") },
  )
}

test "a moderator changes only a claim's grade, in their own name" {
  (role, rank, grader, is_allowed) = each(
    (Role.moderator, 0, "mo", true),
    (Role.publisher, 0, "mo", false),
    (Role.moderator, 1, "mo", false),
    (Role.moderator, 0, "root", false),
  )

  expect is_allowed == allows(locked_sample(), "mo", role, deadline, state => {
    put_claim(edit state, "ann", "vue", rank, grader)
  })
}

test "nobody grades in a round where they have a claim, even with no evidence or on another name" {
  (round, evidence, role) = (each("r", "other"), each(true, false), each(Role.moderator, :admin))
  var before = locked_sample()
  filed = Claim { rank: 0, evidence: if evidence { "mine" } else { none } }
  before.claims.put((round, "mo", each("vue", "react")), Private("mo", filed))
  expect (round == "other") == allows(before, "mo", role, deadline, state => {
    put_claim(edit state, "ann", "vue", graded_by: "mo")
  })
}

fn verify(edit state: State, account: Str, take identity: Identity) {
  state.identities.put(account, Private(account, Verified { identity, account_name: account }))
}

test "only an admin changes an identity, and not their own" {
  (user, role, account, is_allowed) = each(
    ("root", Role.admin, "ann", true),
    ("root", Role.admin, "root", false),
    ("mo", Role.moderator, "ann", false),
  )

  var before = sample()
  verify(edit before, account, "acme.com")
  expect is_allowed == allows(before, user, role, early, state => verify(edit state, account, "b"))
  expect is_allowed == allows(before, user, role, early, state => state.identities.remove(account))
}

test "at most ten accounts share an identity" {
  count = each(10, 11)
  expect (count == 10) == admin_may(sample(), state => {
    for number in 0..count { verify(edit state, "p{number}", "acme.com") }
  })
}

// Round "r" is verified here. Ann and Cy are acme.com, and Bo has no identity.
fn verified_sample() -> State {
  var state = sample()
  state.rounds.put("r", Round("Spring", 1, deadline, verified_only: true))
  for account in ["ann", "cy"] { verify(edit state, account, "acme.com") }
  state
}

fn lock_identity(edit state: State, account: Str, take identity: Identity) {
  verified = Verified { identity, account_name: account }
  state.locked_identities.put(("r", account), Private(account, verified))
}

fn lock_verified(edit state: State) {
  lock(edit state)
  for account in ["ann", "cy"] { lock_identity(edit state, account, "acme.com") }
}

test "a round's identities are the true ones at its lock, and never change" {
  expect admin_may(verified_sample(), state => lock_verified(edit state))
  expect not admin_may(verified_sample(), state => lock_identity(edit state, "ann", "acme.com"))
  expect not admin_may(verified_sample(), state => {
    lock_verified(edit state)
    lock_identity(edit state, each("ann", "bo"), "bo.dev")
  })

  var locked = verified_sample()
  lock_verified(edit locked)
  verify(edit locked, "bo", "bo.dev")
  expect not admin_may(locked, state => lock_identity(edit state, "bo", "bo.dev"))
  expect not admin_may(locked, state => state.locked_identities.remove(("r", "ann")))

  var ordinary = verified_sample()
  ordinary.rounds.put("r", sample().round("r"))
  expect not admin_may(ordinary, state => lock_verified(edit state))
}

test "an account that had no identity at the lock is neither graded nor awarded a name" {
  var before = verified_sample()
  put_claim(edit before, "bo", "vue")
  lock_verified(edit before)
  verify(edit before, "bo", "bo.dev")
  account = each("ann", "bo")
  expect (account == "ann")
    == admin_may(before, state => close_with(edit state, [(account, "vue")]))
  expect (account == "ann")
    == admin_may(before, state => { put_claim(edit state, account, "vue", graded_by: "root") })
}

test "accounts that share an identity share its quota, and an award can't hide its identity" {
  var before = verified_sample()
  put_claim(edit before, "cy", "react")
  lock_verified(edit before)
  expect admin_may(before, state => close_with(edit state, [("cy", "react")]))
  expect not admin_may(before, state => close_with(edit state, [("ann", "vue"), ("cy", "react")]))

  (start, identity): (State, Text?) =
    each((before, none), (before, "cy.dev"), (locked_sample(), "acme.com"))
  expect not admin_may(start, state => {
    close_with(edit state, [])
    state.registry.put("vue", :awarded(Award { round: "r", account: "ann", identity }))
  })
}

test "nobody grades in a verified round if anyone who shared their identity at the lock has a claim" {
  var before = verified_sample()
  put_claim(edit before, "bo", "vue")
  lock_verified(edit before)
  lock_identity(edit before, "bo", "bo.dev")
  at_lock = each("acme.com", "bo.dev", "mo.dev")
  lock_identity(edit before, "mo", at_lock)
  verify(edit before, "mo", each("acme.com", "mo.dev"))
  expect (at_lock == "mo.dev") == allows(before, "mo", :moderator, deadline, state => {
    put_claim(edit state, "bo", "vue", graded_by: "mo")
  })
}
