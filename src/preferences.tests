// Crowded random rounds, set against plain models that share no code with the settlement.
import random
import ./plain { beats, chained, clash, could_displace, is_preferred, merged, play }
import ./settlement { Decision, Taken }

type Quota = Size where 1 <= it <= 3

const unlike: List<Text> = ["a", "b", "c", "d", "e", "f", "g"]

fn random_bids(seed: u64, names: [Text], tiers: Size, longest_list: Size = 6) -> List<Bid> {
  var rng = random.new(seed), bids = List<Bid>()
  for number in 0..2 + rng.below(7) {
    var wanted = copy names
    rng.shuffle(edit wanted)
    (lot, publisher) = ("{rng.below(10)}", "p{number}")
    for rank, name in wanted[..1 + rng.below(longest_list)] {
      bids.push(Bid { tier: 1 + rng.below(tiers), lot, publisher, rank, account: publisher, name })
    }
  }

  bids
}

fn winners(decisions: [Decision]) -> List<Bid> {
  decisions.filter(it => it.verdict is :awarded).map(it => it.bid)
}

fn random_taken(seed: u64) -> Taken {
  if seed % 2 == 0 { Map() } else { Map.of_pairs([("abdc", "abd.c")]) }
}

fn expect_true_reasons(bids: [Bid], quota: Size, taken: Taken) {
  decisions = settlement.settle(bids, quota, taken)
  won = winners(decisions)
  for Decision { bid, verdict } in decisions {
    rival = won.first_where(other => beats(other, bid))
    held = won.count(other => other.publisher == bid.publisher)
    match verdict {
      :awarded => expect rival is none and held <= quota and not taken.has(bid.name)
      :existing_name(name) => expect (bid.name, name) == ("abdc", "abd.c")
      :rival(at) => {
        blamed = decisions[at].bid
        expect won.first_where(it => beats(it, bid) or it == blamed) == some(blamed)
        expect beats(blamed, bid) or (could_displace(blamed, bid) and waits_for(bid, blamed, bids))
      }
      :quota_full => expect rival is none and held == quota
    }
  }
}

test "no bid loses without cause, or for a cause that isn't so" (seed: u64, quota: Quota) {
  expect_true_reasons(random_bids(seed, chained, 4), quota, random_taken(seed))
}

test "a lone publisher gets what they'd pick from their list, whatever the grades" (
  seed: u64,
  quota: Quota,
) {
  bids = random_bids(seed, chained, 4, longest_list: 10).filter(bid => bid.publisher == "p0")
  var picked = List<Bid>()
  for bid in bids {
    if picked.size < quota and not picked.any(it => clash(it.name, bid.name)) { picked.push(bid) }
  }

  expect winners(settlement.settle(bids, quota, Map())) == picked.sorted()
}

test "with equal evidence, publishers take turns by lot" (seed: u64, quota: Quota) {
  bids = random_bids(seed, chained, 1)
  var won = List<Bid>()
  for bid in bids.sorted_by(it => (it.lot[..], it.publisher[..], it.rank)) {
    has_room = won.count(other => other.publisher == bid.publisher) < quota
    if has_room and not won.any(other => clash(other.name, bid.name)) { won.push(bid) }
  }

  expect winners(settlement.settle(bids, quota, Map())) == won
}

// Gale and Shapley's matching. Each name is offered to its strongest claimant, and a publisher who
// has too many offers turns down the one that they want least.
fn deferred_acceptance(bids: [Bid], quota: Size) -> List<Bid> {
  var left = bids.sorted()
  loop {
    offers = left.filter(bid => not left.any(other => other.name == bid.name and other < bid))
    refused = offers.first_where(bid => {
      offers.count(other => other.publisher == bid.publisher and other.rank < bid.rank) >= quota
    }) else return offers

    left.retain(bid => bid != refused)
  }
}

test "with no lookalikes, the result is the classic stable matching" (seed: u64, quota: Quota) {
  bids = random_bids(seed, unlike, 4)
  expect winners(settlement.settle(bids, quota, Map())) == deferred_acceptance(bids, quota)
}

test "other people's unrelated claims change nothing" (seed: u64, other_seed: u64, quota: Quota) {
  bids = random_bids(seed, chained, 4)
  others = random_bids(other_seed, unlike, 4).map(it => Bid { ..it, publisher: "q{it.publisher}" })
  together = winners(settlement.settle(others + bids, quota, Map()))
  expect together.filter(bid => bids.has(bid)) == winners(settlement.settle(bids, quota, Map()))
}

fn expect_as_modeled(bids: [Bid], quota: Size, taken: Taken) {
  (decisions, model) = (settlement.settle(bids, quota, taken), play(bids, quota, taken))
  expect winners(decisions) == model.won.sorted()
  for Decision { bid, verdict } in decisions {
    if verdict is :rival(at) { expect model.blocker(bid) == some(decisions[at].bid) }
    if verdict is :quota_full { expect model.blocker(bid) is none }
  }
}

test "with chains and mixed grades, the verdicts are the plain model's" (seed: u64, quota: Quota) {
  expect_as_modeled(random_bids(seed, chained, 4), quota, random_taken(seed))
}

test "so are those of long lists with a large quota" {
  set_time_limit(120s)
  (seed, quota) = (each(0..8), each(4, 7, 10))
  names = chained + unlike + chained.map(name => "{name}z") + chained.map(name => "z{name}")
  expect_as_modeled(random_bids(u64(seed), names, 4, longest_list: 30), quota, Map())
}

// Everyone here may claim every name, so most lists have several lookalikes of their own.
test "so are those of lists that are full of lookalikes, and all are true" (seed: u64) {
  names = chained + ["a-bdc", "b-acd", "z"]
  (bids, quota) = (random_bids(seed, names, 4, longest_list: names.size), 1 + Int(seed % 5))
  expect_as_modeled(bids, quota, Map())
  expect_true_reasons(bids, quota, Map())
}

// Gives each account one of a few identities, and a name that's out of the order of their ids.
fn with_identities(seed: u64, bids: [Bid]) -> List<Bid> {
  var rng = random.new(seed), all = List<Bid>()
  for own in bids.chunks_by(bid => bid.account[..]) {
    publisher = "identity{rng.below(3)}"
    account_name = "{rng.below(10)}{own[0].account}"
    all.extend(own.map(bid => Bid { ..bid, lot: publisher, publisher, account_name }))
  }

  all
}

test "colleagues are settled as one publisher with their merged list would be" (seed: u64) {
  (bids, quota) = (with_identities(seed, random_bids(seed, chained, 4)), 1 + Int(seed % 5))
  taken = random_taken(seed / 5)
  expect_as_modeled(merged(bids), quota, taken)
  expect_true_reasons(merged(bids), quota, taken)

  [apart, as_one] = [bids, merged(bids)].map(list => {
    settlement.settle(list, quota, taken).map(it => (it.bid.account, it.bid.name, it.verdict))
  }) else panic("there are two")

  expect apart == as_one
}

// The rest is about the harm, and doesn't look at how the settlement works. A bid is passed over if
// no award beats it, while its publisher was given something that they wanted less.
fn is_passed_over(bid: Bid, won: [Bid]) -> Bool {
  not won.has(bid)
    and not won.any(other => beats(other, bid))
    and won.any(other => is_preferred(bid, other))
}

// Whether stronger rivals and higher choices lead from this bid to that one. Nothing leads straight
// to its publisher's lower choices, so a way to one of those, or back to itself, is a circle.
fn waits_for(bid: Bid, other: Bid, bids: [Bid]) -> Bool {
  var reached = List<Bid>(), to_visit: List<Bid> = [bid]
  while to_visit.pop() is some(from) {
    ahead = bids.filter(it => (beats(it, from) or is_preferred(it, from)) and not reached.has(it))
    reached.extend(ahead)
    to_visit.extend(ahead)
  }

  reached.has(other)
}

// Every result in which each bid wins unless it's beaten, or enough higher choices keep it out.
fn fair_results(bids: [Bid], quota: Size) -> List<List<Bid>> {
  var results: List<List<Bid>> = [[]]
  for bid in bids.sorted() {
    fits = results.filter(won => {
      won.count(it => it.publisher == bid.publisher) < quota
        and not won.any(it => clash(it.name, bid.name))
    })

    results.extend(fits.map(won => won + [bid]))
  }

  results.filter(won => bids.all(bid => {
    is_kept_out = won.any(it => beats(it, bid)) or won.count(it => is_preferred(it, bid)) >= quota
    won.has(bid) != is_kept_out
  }))
}

test "a choice is only passed over for one that's in a circle" (seed: u64, quota: Quota) {
  bids = random_bids(seed, chained, 4)
  won = winners(settlement.settle(bids, quota, Map()))
  expect bids.filter(bid => is_passed_over(bid, won)).all(bid => {
    won.any(lower => is_preferred(bid, lower) and waits_for(lower, lower, bids))
  })
}

// Splits one list into families, in which a chain of lookalikes leads from any bid to any other.
fn families(own: [Bid]) -> List<List<Bid>> {
  var found = List<List<Bid>>()
  for bid in own {
    joined = found.filter(family => family.any(it => clash(it.name, bid.name)))
    found.retain(family => not joined.has(family))
    found.push(joined.flat_map(family => copy family) + [bid])
  }

  found
}

// No rival can keep a publisher from a family that has a bid with no stronger rival.
test "nobody gets a choice below enough families that they can't lose" (seed: u64, quota: Quota) {
  bids = random_bids(seed, chained, 4)
  for won in winners(settlement.settle(bids, quota, Map())) {
    rivals = bids.filter(it => it.publisher != won.publisher)
    safe = families(bids.filter(it => is_preferred(it, won)))
      .count(family => { family.any(bid => not rivals.any(it => beats(it, bid))) })

    expect safe < quota
  }
}

test "unless a circle has to be broken, the result is the only fair one" (seed: u64, quota: Quota) {
  bids = copy random_bids(seed, chained, 4).first_items(12)
  if not play(bids, quota, Map()).has_met_circle {
    expect fair_results(bids, quota) == [winners(settlement.settle(bids, quota, Map()))]
  }
}

test "the random rounds do have circles, and choices that are passed over" {
  rounds = List.filled_by(300, seed => random_bids(u64(seed), chained, 4))
  expect rounds.count(bids => play(bids, 1, Map()).has_met_circle) >= 30
  expect rounds.any(bids => {
    won = winners(settlement.settle(bids, 1, Map()))
    bids.any(bid => is_passed_over(bid, won))
  })
}
