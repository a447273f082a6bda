// Crowded random rounds, set against plain models that share no code with the settlement.
import random
import ./settlement { Decision, Taken }

type Quota = Size where 1 <= it <= 3

const chained: List<Text> = [
  "abcd", "ab-cd", "bacd", "acbd", "abdc", "badc", "adbc", "cabd", "x", "y",
]

const unlike: List<Text> = ["a", "b", "c", "d", "e", "f", "g"]

// This is enough for the names above.
fn clash(a: Str, b: Str) -> Bool {
  var letters = a.replace("-", "").into_bytes()
  wanted = b.replace("-", "").into_bytes()
  for at in 1..letters.size {
    letters.swap(at - 1, at)
    if letters == wanted { return true }
    letters.swap(at - 1, at)
  }

  letters == wanted
}

fn random_bids(seed: u64, names: [Text], tiers: Size) -> List<Bid> {
  var rng = random.new(seed), bids = List<Bid>()
  for number in 0..2 + rng.below(7) {
    var wanted = copy names
    rng.shuffle(edit wanted)
    lot = "{rng.below(10)}"
    for rank, name in wanted[..1 + rng.below(6)] {
      bids.push(Bid { tier: 1 + rng.below(tiers), lot, publisher: "p{number}", rank, name })
    }
  }

  bids
}

fn winners(decisions: [Decision]) -> List<Bid> {
  decisions.filter(it => it.verdict is :awarded).map(it => it.bid)
}

test "no bid loses without cause, or for a cause that isn't so" (seed: u64, quota: Quota) {
  bids = random_bids(seed, chained, 4)
  taken: Taken = if seed % 2 == 0 { Map() } else { Map.of_pairs([("abdc", "abd.c")]) }
  decisions = settlement.settle(bids, quota, taken)
  won = winners(decisions)
  for Decision { bid, verdict } in decisions {
    rival = won.first_where(other => other < bid and clash(other.name, bid.name))
    held = won.count(other => other.publisher == bid.publisher)
    match verdict {
      :awarded => expect rival is none and held <= quota and not taken.has(bid.name)
      :existing_name(name) => expect (bid.name, name) == ("abdc", "abd.c")
      :rival(at) => expect rival == some(decisions[at].bid)
      :quota_full => expect rival is none and held == quota
    }
  }
}

test "with equal evidence, publishers take turns by lot" (seed: u64, quota: Quota) {
  bids = random_bids(seed, chained, 1)
  var won = List<Bid>()
  for bid in bids.sorted_by(it => (it.lot[..], it.publisher[..], it.rank)) {
    has_room = won.count(other => other.publisher == bid.publisher) < quota
    if has_room and not won.any(other => clash(other.name, bid.name)) { won.push(bid) }
  }

  expect winners(settlement.settle(bids, quota, Map())) == won
}

// Gale and Shapley's matching. Each name is offered to its strongest claimant, and a publisher who
// has too many offers turns down the one that they want least.
fn deferred_acceptance(bids: [Bid], quota: Size) -> List<Bid> {
  var left = bids.sorted()
  loop {
    offers = left.filter(bid => not left.any(other => other.name == bid.name and other < bid))
    refused = offers.first_where(bid => {
      offers.count(other => other.publisher == bid.publisher and other.rank < bid.rank) >= quota
    }) else return offers

    left.retain(bid => bid != refused)
  }
}

test "with no lookalikes, the result is the classic stable matching" (seed: u64, quota: Quota) {
  bids = random_bids(seed, unlike, 4)
  expect winners(settlement.settle(bids, quota, Map())) == deferred_acceptance(bids, quota)
}

test "other people's unrelated claims change nothing" (seed: u64, other_seed: u64, quota: Quota) {
  bids = random_bids(seed, chained, 4)
  others = random_bids(other_seed, unlike, 4).map(it => Bid { ..it, publisher: "q{it.publisher}" })
  together = winners(settlement.settle(others + bids, quota, Map()))
  expect together.filter(bid => bids.has(bid)) == winners(settlement.settle(bids, quota, Map()))
}
