// Works out which bids win, given that some give way to others of the same publisher: those that
// the quota can't hold, and those that look like a higher choice.
//
// A bid leads once no lookalike is left ahead of it. Another publisher's is ahead if it's stronger,
// and its own publisher's if it's ranked higher. These steps are repeated, and none is ever undone:
// 1. A publisher who is sure of enough places to fill their quota gives up all that they ranked
//    lower.
// 2. A leading bid wins if the quota has room for it and for all that are left above it. Its
//    lookalikes then lose.
// 3. If neither applies, some bids are waiting for each other in a circle, whose strongest wins.
//    Only here can a bid displace a higher choice of its own publisher.
// A bid that's given up or has lost is nobody's rival any more, so those behind it may then lead.
//
// Nothing here is proved. settlement.stet makes the awards, and is safe whatever this proposes.
import ./bids { Bid }
import ./links { Links }

pub type Fate =
  | undecided
  | won
  | blocked        // by an existing name
  | lost_to(Size)  // the position of the winner that knocked it out
  | given_up

fn Fate.is_out(self) -> Bool { self is :blocked | :lost_to(_) | :given_up }

// `bids` go from the strongest to the weakest, and `fates` says which are blocked from the start.
pub fn resolve(bids: [Bid], links: Links, quota: Size, take fates: List<Fate>) -> List<Fate> {
  var contest = Contest(bids, links, quota, fates)
  contest.take_pending_steps()
  for bid in 0..bids.size {
    while contest.fates[bid] is :undecided {
      contest.award(contest.strongest_in_circle(bid))
      contest.take_pending_steps()
    }
  }

  contest.fates
}

// A bid is known by its position, so the lesser of two is the stronger.
type Contest {
  links: Links,
  quota: Size,
  fates: List<Fate>,
  publisher_of: List<Size>,

  // Each publisher's bids, from their first choice down.
  choices: List<List<Size>>,

  // For each bid, the choices above it that it can be confused with, from the first down.
  higher_lookalikes: List<List<Size>>,

  // Each node's bids, from the weakest up. The last one is never out, and nor is the last that has
  // a different publisher from that one.
  queues: List<List<Size>>,

  // The publishers for whom steps 1 and 2 may have something to do.
  pending: Set<Size>,
}

fn Contest.new(bids: [Bid], links: Links, quota: Size, take fates: List<Fate>) -> Contest {
  var queues = List.filled(links.neighbors.size, List<Size>())
  for at in reverse 0..bids.size {
    if fates[at] is :undecided { queues[links.node_of[at]].push(at) }
  }

  var by_publisher = Map<Text, List<Size>>()
  for at, bid in bids { by_publisher.get_or_insert(bid.publisher, []).push(at) }

  var choices = by_publisher.values(), pending = Set<Size>()
  var publisher_of: List<Size> = List.filled(bids.size, 0)
  var higher_lookalikes = List.filled(bids.size, List<Size>())
  for publisher, edit own in choices {
    own.sort_by(at => bids[at].place())
    for place, at in own {
      publisher_of[at] = publisher
      near = links.neighbors[links.node_of[at]]
      higher_lookalikes[at] = own[..place].filter(higher => near.has(links.node_of[higher]))
    }

    pending.add(publisher)
  }

  Contest { links, quota, fates, publisher_of, choices, higher_lookalikes, queues, pending }
}

// Everyone's steps are worked out before any is taken, since the count of a publisher's sure places
// can go down when a rival drops out, and it mustn't matter who is looked at first.
fn Contest.take_pending_steps(edit self) {
  while not @pending.is_empty() {
    steps = replace(edit @pending, Set()).keys().flat_map(publisher => @steps_for(publisher))
    for (bid, fate) in steps {
      if fate is :won { @award(bid) } else if @fates[bid] is :undecided { @drop(bid, fate) }
    }
  }
}

// Returns the bids of one publisher that steps 1 and 2 decide.
fn Contest.steps_for(self, publisher: Size) -> List<(Size, Fate)> {
  room = @quota - @choices[publisher].count(bid => @fates[bid] is :won)
  left = @undecided(@choices[publisher])

  var steps = List<(Size, Fate)>()
  for bid in left.first_items(room) {
    if @leads(bid) { steps.push((bid, :won)) }
  }

  for bid in left[@count_needed(left, room)..] { steps.push((bid, :given_up)) }
  steps
}

fn Contest.undecided(self, bids: [Size]) -> List<Size> {
  bids.filter(bid => @fates[bid] is :undecided)
}

// Returns how far down these choices a publisher has to go to be sure of `room` more awards, which
// may be all the way.
fn Contest.count_needed(self, choices: [Size], room: Int) -> Size {
  if choices.size <= room { return choices.size }
  var places = SurePlaces {}
  for at, bid in choices {
    if places.count() == room { return at }
    higher = @undecided(@higher_lookalikes[bid])
    displaced = places.displaced_by(bid, higher)
    if not displaced.is_empty() {
      places.merge(bid, displaced)
    } else if not places.has_counted_any(higher) and not @has_stronger_rival(bid) {
      places.add(bid, higher)
    }
  }

  choices.size
}

// The awards that one publisher will get however any circle ends, as they're counted down the list.
// Below, `higher` is a bid's higher lookalikes that are left, from the first down.
type SurePlaces {
  // One bid stands for each place. It can only lose to a lookalike in its own list, and no bid
  // could knock out two of them.
  bids: List<Size> = [],

  // All the bids that might fill one of those places. Their lower lookalikes make no further place.
  counted: Set<Size> = Set(),
}

fn SurePlaces.count(self) -> Size { @bids.size }

fn SurePlaces.has_counted_any(self, higher: [Size]) -> Bool { higher.any(it => @counted.has(it)) }

// No other publisher can beat this bid, so either it or one of its higher lookalikes wins.
fn SurePlaces.add(edit self, bid: Size, higher: [Size]) {
  @bids.push(bid)
  @counted.add(bid)
  @counted.extend(higher)
}

// Returns the places that this bid would knock out if it won a circle: those that are weaker.
fn SurePlaces.displaced_by(self, bid: Size, higher: [Size]) -> List<Size> {
  higher.filter(it => it > bid and @bids.has(it))
}

// A circle's winner would fill one place for all that it displaced, so they count as one. The first
// of them stands for it.
fn SurePlaces.merge(edit self, winner: Size, displaced: [Size]) {
  first = displaced[0]
  @bids.retain(it => it == first or not displaced.has(it))
  @counted.add(winner)
}

fn Contest.leads(self, bid: Size) -> Bool {
  @higher_lookalikes[bid].all(it => @fates[it].is_out()) and not @has_stronger_rival(bid)
}

// A rival is another publisher's lookalike that's left.
fn Contest.has_stronger_rival(self, bid: Size) -> Bool {
  @links.neighbors[@links.node_of[bid]].any(node => @rival_at(node, bid) is some(it) and it < bid)
}

// Returns the strongest of this bid and its rivals.
fn Contest.strongest_near(self, bid: Size) -> Size {
  var strongest = bid
  for node in @links.neighbors[@links.node_of[bid]] {
    if @rival_at(node, bid) is some(rival) { strongest = min(strongest, rival) }
  }

  strongest
}

// Returns the strongest of this bid's rivals in one node.
fn Contest.rival_at(self, node: Size, bid: Size) -> Size? {
  @queues[node].last_where(it => @publisher_of[it] != @publisher_of[bid])
}

fn Contest.award(edit self, bid: Size) {
  @fates[bid] = :won
  @pending.add(@publisher_of[bid])
  for node in copy @links.neighbors[@links.node_of[bid]] {
    for rival in copy @queues[node] {
      if @fates[rival] is :undecided { @drop(rival, :lost_to(bid)) }
    }
  }
}

fn Contest.drop(edit self, bid: Size, fate: Fate) {
  @fates[bid] = fate
  @pending.add(@publisher_of[bid])
  node = @links.node_of[bid]
  edit queue = @queues[node]
  size_before = queue.size
  while queue.last() is some(next) and @fates[next].is_out() { _ = queue.pop() }
  while queue.last() is some(first)
      and queue.find_last_where(it => @publisher_of[it] != @publisher_of[first]) is some(at)
      and @fates[queue[at]].is_out() {
    _ = queue.remove(at)
  }

  if queue.size == size_before { return }

  // Any bid that this one held back gets another look. Its publisher heads its own queue by now.
  for near in @links.neighbors[node] {
    if @queues[near].last() is some(revived) { @pending.add(@publisher_of[revived]) }
  }
}

// Follows what `start` is waiting for, depth first, to a circle that waits for nothing outside it.
// Its strongest bid has no stronger one ahead of it, or that would be in the circle too. `start`
// itself may be outside it, and then keeps its chance to give way to a name that its publisher
// prefers.
fn Contest.strongest_in_circle(self, start: Size) -> Size {
  // The steps so far fall into runs, in each of which the bids all wait for each other.
  var steps = Map<Size, Size>(), run_starts = List<Size>(), run_start: Size = 0
  var to_follow: List<(Size, Size)> = [(0, start)]
  while to_follow.pop() is some((from_step, bid)) and from_step >= run_start {
    if steps.get(bid) is some(step) {
      run_starts.truncate(run_starts.partition_point(it => it <= step))
    } else {
      step = steps.size
      steps[bid] = step
      run_starts.push(step)
      to_follow.extend(@awaited_by(bid).reversed().map(next => (step, next)))
    }

    run_start = run_starts[run_starts.size - 1]
  }

  steps.keys()[run_start..].min() else panic("a circle has a bid in it")
}

// An undecided bid waits for the strongest that's ahead of it. If none is stronger than itself, it
// waits for all that it would displace, or else for a higher choice that doesn't yet lead.
fn Contest.awaited_by(self, bid: Size) -> List<Size> {
  lookalikes = @undecided(@higher_lookalikes[bid])
  strongest = min(@strongest_near(bid), lookalikes.min() else bid)
  if strongest < bid { return [strongest] }
  if not lookalikes.is_empty() { return lookalikes }

  own = @choices[@publisher_of[bid]]
  higher = own.first_where(it => @fates[it] is :undecided and not @leads(it))
  [higher else panic("a leading bid with nothing to wait for has won")]
}
