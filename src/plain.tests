// A slow, plain model of the settlement, which shares no code with it.
import ./bids { Bid }
import ./settlement { Taken }

pub const chained: List<Text> = [
  "abcd", "ab-cd", "bacd", "acbd", "abdc", "badc", "adbc", "cabd", "x", "y",
]

// This is enough for the tests' names.
pub fn clash(a: Str, b: Str) -> Bool {
  var letters = a.replace("-", "").into_bytes()
  wanted = b.replace("-", "").into_bytes()
  for at in 1..letters.size {
    letters.swap(at - 1, at)
    if letters == wanted { return true }
    letters.swap(at - 1, at)
  }

  letters == wanted
}

pub fn beats(bid: Bid, other: Bid) -> Bool {
  is_ahead = if bid.publisher == other.publisher { bid.rank < other.rank } else { bid < other }
  is_ahead and clash(bid.name, other.name)
}

// Whether this bid would knock out that higher choice of its own publisher, if it won a circle.
pub fn could_displace(bid: Bid, higher: Bid) -> Bool {
  is_preferred(higher, bid) and bid < higher and clash(bid.name, higher.name)
}

pub fn is_preferred(bid: Bid, other: Bid) -> Bool {
  bid.publisher == other.publisher and bid.rank < other.rank
}

// The steps at the top of preferences.stet, with no queues and no list of whom to look at again.
// `left` goes from the strongest to the weakest.
pub data Model {
  quota: Size,
  left: List<Bid>,
  won: List<Bid> = [],
  knockouts: List<(Bid, Bid)> = [],  // each winner, with each bid that was left until it won
  has_met_circle: Bool = false,
}

fn Model.leads(self, bid: Bid) -> Bool { not @left.any(other => beats(other, bid)) }

fn Model.room(self, bid: Bid) -> Int { @quota - @won.count(it => it.publisher == bid.publisher) }

fn Model.has_stronger_rival(self, bid: Bid) -> Bool {
  @left.any(other => other.publisher != bid.publisher and beats(other, bid))
}

// Counts the sure places above this bid, as README.md says to.
fn Model.is_surplus(self, bid: Bid) -> Bool {
  above = @left.filter(other => is_preferred(other, bid)).sorted_by(it => it.rank)
  var places = List<Bid>(), counted = List<Bid>()
  for choice in above {
    if places.size == @room(bid) { break }
    together = above.filter(it => it == choice or beats(it, choice))
    if places.first_where(it => could_displace(choice, it)) is some(first) {
      places = places.filter(it => it == first or not could_displace(choice, it))
      counted.push(choice)
    } else if not @has_stronger_rival(choice) and not together.any(it => counted.has(it)) {
      places.push(choice)
      counted.extend(together)
    }
  }

  places.size == @room(bid)
}

fn Model.is_sure(self, bid: Bid) -> Bool {
  @leads(bid) and @left.count(other => is_preferred(other, bid)) < @room(bid)
}

fn Model.awaited(self, bid: Bid) -> List<Bid> {
  ahead = @left.filter(other => beats(other, bid))
  if ahead.first() is some(strongest) {
    return if strongest < bid { [strongest] } else { ahead.sorted_by(it => it.rank) }
  }

  higher = @left.filter(it => is_preferred(it, bid) and not @leads(it))
  [higher.min_by(it => it.rank) else panic("a bid that waits for nothing is sure")]
}

// This bid and all that it's waiting for, however indirectly, depth first.
fn Model.reached(self, bid: Bid) -> List<Bid> {
  var found = List<Bid>(), to_visit: List<Bid> = [bid]
  while to_visit.pop() is some(next) {
    if found.has(next) { continue }
    found.push(next)
    to_visit.extend(@awaited(next).reversed())
  }

  found
}

// The first circle that the strongest bid is in, or is waiting for, and that waits for no other.
fn Model.circle(self) -> List<Bid> {
  member = @reached(@left[0]).first_where(bid => @reached(bid).all(it => @reached(it).has(bid)))
  @reached(member else panic("waiting ends in a circle"))
}

fn Model.award(edit self, bid: Bid) {
  @won.push(bid)
  for other in @left {
    if other != bid and clash(other.name, bid.name) { @knockouts.push((bid, other)) }
  }

  @left.retain(other => not clash(other.name, bid.name))
}

// The award that a losing bid should be told of, if any is in its way.
pub fn Model.blocker(self, bid: Bid) -> Bid? {
  @won.filter(other => beats(other, bid) or @knockouts.has((other, bid))).min()
}

pub fn play(bids: [Bid], quota: Size, taken: Taken) -> Model {
  var model = Model { quota, left: bids.filter(bid => not taken.has(bid.name)).sorted() }
  while not model.left.is_empty() {
    surplus = model.left.filter(bid => model.is_surplus(bid))
    sure = model.left.filter(bid => model.is_sure(bid))
    model.left.retain(bid => not surplus.has(bid))
    for bid in sure { model.award(bid) }
    if surplus.is_empty() and sure.is_empty() {
      model.has_met_circle = true
      model.award(model.circle().sorted()[0])
    }
  }

  model
}

// Makes each publisher's lists into one: all their first choices, then all their second choices,
// and so on, by account name. The model only knows a bid's rank, which is then its place in that
// list.
pub fn merged(bids: [Bid]) -> List<Bid> {
  var one_list = List<Bid>(), size_of = Map<Text, Size>()
  by_name = bids.sorted_by(bid => bid.account_name[..])
  for rank in 0..bids.size {
    for bid in by_name.filter(it => it.rank == rank) {
      place = size_of.get(bid.publisher) else 0
      one_list.push(Bid { ..bid, rank: place, account_name: "" })
      size_of[bid.publisher] = place + 1
    }
  }

  one_list
}
