// Crowded random rounds, set against plain models that share no code with the settlement.
import random
import ./settlement { Decision, Taken }

type Quota = Size where 1 <= it <= 3

const chained: List<Text> = [
  "abcd", "ab-cd", "bacd", "acbd", "abdc", "badc", "adbc", "cabd", "x", "y",
]

const unlike: List<Text> = ["a", "b", "c", "d", "e", "f", "g"]

// This is enough for the names above.
fn clash(a: Str, b: Str) -> Bool {
  var letters = a.replace("-", "").into_bytes()
  wanted = b.replace("-", "").into_bytes()
  for at in 1..letters.size {
    letters.swap(at - 1, at)
    if letters == wanted { return true }
    letters.swap(at - 1, at)
  }

  letters == wanted
}

fn random_bids(seed: u64, names: [Text], tiers: Size) -> List<Bid> {
  var rng = random.new(seed), bids = List<Bid>()
  for number in 0..2 + rng.below(7) {
    var wanted = copy names
    rng.shuffle(edit wanted)
    lot = "{rng.below(10)}"
    for rank, name in wanted[..1 + rng.below(6)] {
      bids.push(Bid { tier: 1 + rng.below(tiers), lot, publisher: "p{number}", rank, name })
    }
  }

  bids
}

fn winners(decisions: [Decision]) -> List<Bid> {
  decisions.filter(it => it.verdict is :awarded).map(it => it.bid)
}

fn random_taken(seed: u64) -> Taken {
  if seed % 2 == 0 { Map() } else { Map.of_pairs([("abdc", "abd.c")]) }
}

test "no bid loses without cause, or for a cause that isn't so" (seed: u64, quota: Quota) {
  bids = random_bids(seed, chained, 4)
  taken = random_taken(seed)
  decisions = settlement.settle(bids, quota, taken)
  won = winners(decisions)
  for Decision { bid, verdict } in decisions {
    rival = won.first_where(other => other < bid and clash(other.name, bid.name))
    held = won.count(other => other.publisher == bid.publisher)
    match verdict {
      :awarded => expect rival is none and held <= quota and not taken.has(bid.name)
      :existing_name(name) => expect (bid.name, name) == ("abdc", "abd.c")
      :rival(at) => expect rival == some(decisions[at].bid)
      :quota_full => expect rival is none and held == quota
    }
  }
}

test "with equal evidence, publishers take turns by lot" (seed: u64, quota: Quota) {
  bids = random_bids(seed, chained, 1)
  var won = List<Bid>()
  for bid in bids.sorted_by(it => (it.lot[..], it.publisher[..], it.rank)) {
    has_room = won.count(other => other.publisher == bid.publisher) < quota
    if has_room and not won.any(other => clash(other.name, bid.name)) { won.push(bid) }
  }

  expect winners(settlement.settle(bids, quota, Map())) == won
}

// Gale and Shapley's matching. Each name is offered to its strongest claimant, and a publisher who
// has too many offers turns down the one that they want least.
fn deferred_acceptance(bids: [Bid], quota: Size) -> List<Bid> {
  var left = bids.sorted()
  loop {
    offers = left.filter(bid => not left.any(other => other.name == bid.name and other < bid))
    refused = offers.first_where(bid => {
      offers.count(other => other.publisher == bid.publisher and other.rank < bid.rank) >= quota
    }) else return offers

    left.retain(bid => bid != refused)
  }
}

test "with no lookalikes, the result is the classic stable matching" (seed: u64, quota: Quota) {
  bids = random_bids(seed, unlike, 4)
  expect winners(settlement.settle(bids, quota, Map())) == deferred_acceptance(bids, quota)
}

test "other people's unrelated claims change nothing" (seed: u64, other_seed: u64, quota: Quota) {
  bids = random_bids(seed, chained, 4)
  others = random_bids(other_seed, unlike, 4).map(it => Bid { ..it, publisher: "q{it.publisher}" })
  together = winners(settlement.settle(others + bids, quota, Map()))
  expect together.filter(bid => bids.has(bid)) == winners(settlement.settle(bids, quota, Map()))
}

fn beats(bid: Bid, other: Bid) -> Bool { bid < other and clash(bid.name, other.name) }

fn is_preferred(bid: Bid, other: Bid) -> Bool {
  bid.publisher == other.publisher and bid.rank < other.rank
}

// The steps at the top of preferences.stet, one bid at a time, with no queues and no list of whom
// to look at again. `left` goes from the strongest to the weakest.
type Model { quota: Size, left: List<Bid>, won: List<Bid> = [], has_met_circle: Bool = false }

fn Model.leads(self, bid: Bid) -> Bool { not @left.any(other => beats(other, bid)) }

fn Model.room(self, bid: Bid) -> Int { @quota - @won.count(it => it.publisher == bid.publisher) }

fn Model.is_surplus(self, bid: Bid) -> Bool {
  @left.count(other => is_preferred(other, bid) and @leads(other)) >= @room(bid)
}

fn Model.is_sure(self, bid: Bid) -> Bool {
  @leads(bid) and @left.count(other => is_preferred(other, bid)) < @room(bid)
}

// The circle that the strongest bid is in, or is waiting for.
fn Model.circle(self) -> List<Bid> {
  var path: List<Bid> = [@left[0]]
  loop {
    bid = path[path.size - 1]
    next = @left.first_where(other => beats(other, bid))
      else @left.filter(it => is_preferred(it, bid) and not @leads(it)).min_by(it => it.rank)
      else panic("a bid that waits for nothing is sure")

    if path.find(next) is some(at) { return copy path[at..] }
    path.push(next)
  }
}

fn Model.award(edit self, bid: Bid) {
  @won.push(bid)
  @left.retain(other => not clash(other.name, bid.name))
}

fn play(bids: [Bid], quota: Size, taken: Taken) -> Model {
  var model = Model { quota, left: bids.filter(bid => not taken.has(bid.name)).sorted() }
  while not model.left.is_empty() {
    if model.left.find_where(bid => model.is_surplus(bid)) is some(at) {
      _ = model.left.remove(at)
    } else if model.left.find_where(bid => model.is_sure(bid)) is some(at) {
      model.award(model.left[at])
    } else {
      model.has_met_circle = true
      model.award(model.circle().sorted()[0])
    }
  }

  model
}

test "with chains and mixed grades, the winners are the plain model's" (seed: u64, quota: Quota) {
  (bids, taken) = (random_bids(seed, chained, 4), random_taken(seed))
  expect winners(settlement.settle(bids, quota, taken)) == play(bids, quota, taken).won.sorted()
}

// The rest is about the harm, and doesn't look at how the settlement works. A bid is passed over if
// it lost to no stronger award, while its publisher was given something that they wanted less.
fn is_passed_over(bid: Bid, won: [Bid]) -> Bool {
  not won.has(bid)
    and not won.any(other => beats(other, bid))
    and won.any(other => is_preferred(bid, other))
}

// Whether stronger rivals and higher choices lead from this bid back to it.
fn is_in_circle(bid: Bid, bids: [Bid]) -> Bool {
  var reached = List<Bid>(), to_visit: List<Bid> = [bid]
  while to_visit.pop() is some(from) {
    ahead = bids.filter(it => (beats(it, from) or is_preferred(it, from)) and not reached.has(it))
    reached.extend(ahead)
    to_visit.extend(ahead)
  }

  reached.has(bid)
}

// Every result in which each bid wins unless a stronger award or enough higher choices keep it out.
fn fair_results(bids: [Bid], quota: Size) -> List<List<Bid>> {
  var results: List<List<Bid>> = [[]]
  for bid in bids.sorted() {
    fits = results.filter(won => {
      won.count(it => it.publisher == bid.publisher) < quota and not won.any(it => beats(it, bid))
    })

    results.extend(fits.map(won => won + [bid]))
  }

  results.filter(won => bids.all(bid => {
    is_kept_out = won.any(it => beats(it, bid)) or won.count(it => is_preferred(it, bid)) >= quota
    won.has(bid) != is_kept_out
  }))
}

test "a choice is only passed over for one that's in a circle" (seed: u64, quota: Quota) {
  bids = random_bids(seed, chained, 4)
  won = winners(settlement.settle(bids, quota, Map()))
  expect bids.filter(bid => is_passed_over(bid, won)).all(bid => {
    won.any(lower => is_preferred(bid, lower) and is_in_circle(lower, bids))
  })
}

test "unless a circle has to be broken, the result is the only fair one" (seed: u64, quota: Quota) {
  bids = copy random_bids(seed, chained, 4).first_items(12)
  if not play(bids, quota, Map()).has_met_circle {
    expect fair_results(bids, quota) == [winners(settlement.settle(bids, quota, Map()))]
  }
}

test "the random rounds do have circles, and choices that are passed over" {
  rounds = List.filled_by(300, seed => random_bids(u64(seed), chained, 4))
  expect rounds.count(bids => play(bids, 1, Map()).has_met_circle) >= 30
  expect rounds.any(bids => {
    won = winners(settlement.settle(bids, 1, Map()))
    bids.any(bid => is_passed_over(bid, won))
  })
}
