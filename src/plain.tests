// A slow, plain model of the settlement, which shares no code with it.
import ./bids { Bid }
import ./settlement { Taken }

pub const chained: List<Text> = [
  "abcd", "ab-cd", "bacd", "acbd", "abdc", "badc", "adbc", "cabd", "x", "y",
]

// This is enough for the tests' names.
pub fn clash(a: Str, b: Str) -> Bool {
  var letters = a.replace("-", "").into_bytes()
  wanted = b.replace("-", "").into_bytes()
  for at in 1..letters.size {
    letters.swap(at - 1, at)
    if letters == wanted { return true }
    letters.swap(at - 1, at)
  }

  letters == wanted
}

pub fn beats(bid: Bid, other: Bid) -> Bool { bid < other and clash(bid.name, other.name) }

pub fn is_preferred(bid: Bid, other: Bid) -> Bool {
  bid.publisher == other.publisher and bid.rank < other.rank
}

// The steps at the top of preferences.stet, one bid at a time, with no queues and no list of whom
// to look at again. `left` goes from the strongest to the weakest.
pub data Model { quota: Size, left: List<Bid>, won: List<Bid> = [], has_met_circle: Bool = false }

fn Model.leads(self, bid: Bid) -> Bool { not @left.any(other => beats(other, bid)) }

fn Model.room(self, bid: Bid) -> Int { @quota - @won.count(it => it.publisher == bid.publisher) }

fn Model.is_surplus(self, bid: Bid) -> Bool {
  @left.count(other => is_preferred(other, bid) and @leads(other)) >= @room(bid)
}

fn Model.is_sure(self, bid: Bid) -> Bool {
  @leads(bid) and @left.count(other => is_preferred(other, bid)) < @room(bid)
}

// The circle that the strongest bid is in, or is waiting for.
fn Model.circle(self) -> List<Bid> {
  var path: List<Bid> = [@left[0]]
  loop {
    bid = path[path.size - 1]
    next = @left.first_where(other => beats(other, bid))
      else @left.filter(it => is_preferred(it, bid) and not @leads(it)).min_by(it => it.rank)
      else panic("a bid that waits for nothing is sure")

    if path.find(next) is some(at) { return copy path[at..] }
    path.push(next)
  }
}

fn Model.award(edit self, bid: Bid) {
  @won.push(bid)
  @left.retain(other => not clash(other.name, bid.name))
}

pub fn play(bids: [Bid], quota: Size, taken: Taken) -> Model {
  var model = Model { quota, left: bids.filter(bid => not taken.has(bid.name)).sorted() }
  while not model.left.is_empty() {
    if model.left.find_where(bid => model.is_surplus(bid)) is some(at) {
      _ = model.left.remove(at)
    } else if model.left.find_where(bid => model.is_sure(bid)) is some(at) {
      model.award(model.left[at])
    } else {
      model.has_met_circle = true
      model.award(model.circle().sorted()[0])
    }
  }

  model
}
