// Works out which bids give way to others of the same publisher, whose quota can't hold them all.
//
// A bid leads once no stronger bid that it can be confused with is left. From then on, only its own
// publisher's quota can stop it. These steps are repeated, and none is ever undone:
// 1. A publisher who leads on enough names to fill their quota gives up all that they ranked lower.
// 2. A leading bid wins if the quota has room for it and for all that are left above it. Its rivals
//    are then blocked.
// 3. If neither applies, some bids are waiting for each other in a circle, whose strongest wins.
// A bid that's given up or blocked is nobody's rival any more, so those behind it may then lead.
//
// Nothing here is proved. settlement.stet makes the awards, and is safe whatever this proposes.
import ./bids { Bid }
import ./links { Links }

pub type Fate = undecided | won | blocked | given_up

// `bids` go from the strongest to the weakest, and `fates` says which are blocked from the start.
pub fn resolve(bids: [Bid], links: Links, quota: Size, take fates: List<Fate>) -> List<Fate> {
  var contest = Contest(bids, links, quota, fates)
  contest.review_pending()
  for bid in 0..bids.size {
    while contest.fates[bid] is :undecided {
      contest.award(contest.strongest_in_circle(bid))
      contest.review_pending()
    }
  }

  contest.fates
}

// A bid is known by its position, so the lesser of two is the stronger.
type Contest {
  links: Links,
  quota: Size,
  fates: List<Fate>,
  publisher_of: List<Size>,

  // Each publisher's bids, from their first choice down.
  choices: List<List<Size>>,

  // Each node's bids, from the weakest up. The last one is never blocked or given up.
  queues: List<List<Size>>,

  // The publishers for whom steps 1 and 2 may have something to do.
  pending: Set<Size>,
}

fn Contest.new(bids: [Bid], links: Links, quota: Size, take fates: List<Fate>) -> Contest {
  var queues = List.filled(links.neighbors.size, List<Size>())
  for at in reverse 0..bids.size {
    if fates[at] is :undecided { queues[links.node_of[at]].push(at) }
  }

  var by_publisher = Map<Text, List<Size>>()
  for at, bid in bids { by_publisher.get_or_insert(bid.publisher, []).push(at) }

  var choices = by_publisher.values(), pending = Set<Size>()
  var publisher_of: List<Size> = List.filled(bids.size, 0)
  for publisher, edit own in choices {
    own.sort_by(at => bids[at].rank)
    for at in own { publisher_of[at] = publisher }
    pending.add(publisher)
  }

  Contest { links, quota, fates, publisher_of, choices, queues, pending }
}

fn Contest.review_pending(edit self) {
  while not @pending.is_empty() {
    for publisher in replace(edit @pending, Set()) { @review(publisher) }
  }
}

// Takes steps 1 and 2 for one publisher.
fn Contest.review(edit self, publisher: Size) {
  room = @quota - @choices[publisher].count(bid => @fates[bid] is :won)
  var leading = 0, waiting = 0
  for bid in copy @choices[publisher] {
    if @fates[bid] is not :undecided { continue }
    if leading == room {
      @drop(bid, :given_up)
    } else if @leads(bid) {
      leading += 1
      if leading + waiting <= room { @award(bid) }
    } else {
      waiting += 1
    }
  }
}

fn Contest.leads(self, bid: Size) -> Bool { @strongest_near(bid) == bid }

// Returns the strongest that's left of this bid and its rivals.
fn Contest.strongest_near(self, bid: Size) -> Size {
  var strongest = bid
  for node in @links.neighbors[@links.node_of[bid]] {
    if @queues[node].last() is some(rival) { strongest = min(strongest, rival) }
  }

  strongest
}

fn Contest.award(edit self, bid: Size) {
  @fates[bid] = :won
  @pending.add(@publisher_of[bid])
  for node in copy @links.neighbors[@links.node_of[bid]] {
    for rival in copy @queues[node] {
      if @fates[rival] is :undecided { @drop(rival, :blocked) }
    }
  }
}

fn Contest.drop(edit self, bid: Size, fate: Fate) {
  @fates[bid] = fate
  @pending.add(@publisher_of[bid])
  node = @links.node_of[bid]
  if @queues[node].last() != some(bid) { return }

  while @queues[node].last() is some(next) and @fates[next] is :blocked | :given_up {
    _ = @queues[node].pop()
  }

  // Any bid that this one held back gets another look.
  for near in @links.neighbors[node] {
    if @queues[near].last() is some(revived) { @pending.add(@publisher_of[revived]) }
  }
}

// Follows what `start` is waiting for until that comes round in a circle. The strongest bid in the
// circle leads, or it would be waiting for a stronger one. `start` itself may be outside it, and
// then keeps its chance to give way to a name that its publisher prefers.
fn Contest.strongest_in_circle(self, start: Size) -> Size {
  var steps = Map<Size, Size>(), bid = start
  while not steps.has(bid) {
    steps[bid] = steps.size
    bid = @awaited_by(bid)
  }

  steps.keys()[steps[bid]..].min() else panic("a circle has a bid in it")
}

// An undecided bid waits for a stronger rival, or else for a higher choice that doesn't yet lead.
fn Contest.awaited_by(self, bid: Size) -> Size {
  if not @leads(bid) { return @strongest_near(bid) }
  @choices[@publisher_of[bid]].first_where(own => @fates[own] is :undecided and not @leads(own))
    else panic("a leading bid with nothing to wait for has won")
}
