// The requests that have a deadline to meet, and are waiting for their turn in the store: lists of
// claims, and extensions. Each meets a deadline by when it arrived, so a round isn't locked until
// those that did are saved.
import error
import tasks

pub locked port Inbox = Waiting { receive, release, ahead_of, caught_up_to }

// The store takes overlapping writes in any order. So those whose order matters form a line, and
// only its first is given to the store.
pub type Line = lists(round: Text, account: Text) | extensions(round: Text)

// A request is waiting until this is dropped, however it ends.
pub unique type Receipt { number: Int, pub readonly arrived: Moment } cleanup Inbox.release(number)

data Arrival { time: Moment, line: Line }

pub type Waiting {
  arrivals: Map<Int, Arrival> = Map(),
  lines: Map<Line, List<Int>> = Map(),  // each from its earliest, and never empty
  received: Int = 0,
}

// Each receipt's number derives a key of its own.
const released = tasks.Notify.new()

pub fn Waiting.new() -> Waiting { Waiting {} }

// The clock is read under the lock, so that `caught_up_to` can't miss an earlier request.
fn Waiting.receive(edit self, take line: Line) -> Receipt {
  @received += 1
  arrived = Clock.now()
  @lines.get_or_insert(line, []).push(@received)
  @arrivals[@received] = Arrival { time: arrived, line }
  Receipt { number: @received, arrived }
}

fn Waiting.release(edit self, number: Int) {
  Arrival { line, .. } = @arrivals.swap_remove(number) else return
  if edit @lines.get(line) is some(numbers) {
    numbers.retain(it => it != number)
    if numbers.is_empty() { _ = @lines.swap_remove(line) }
  }

  released.derive(number).wake_all()
}

// Returns the one that's just ahead of this in its line. A list also waits for the extensions that
// came before it, since it may only be in time by their deadline.
fn Waiting.ahead_of(self, number: Int) -> Int? {
  line = try @arrivals.get(number)?.line
  match line {
    :lists(round, _) => @last_before(number, line) else @last_before(number, :extensions(round))
    :extensions(_) => @last_before(number, line)
  }
}

fn Waiting.last_before(self, number: Int, line: Line) -> Int? {
  numbers = try @lines.get(line)
  numbers.get(numbers.partition_point(it => it < number) - 1)
}

// Notes that a request has arrived, and returns once it's that request's turn. All of its body has
// to be here already.
pub fn wait_in_line(take line: Line) -> Receipt {
  receipt = Inbox.receive(line)
  receipt.wait_for_turn()
  receipt
}

// Returns once all that were ahead of this one have been saved or refused.
pub fn Receipt.wait_for_turn(self) {
  while Inbox.ahead_of(@number) is some(ahead) {
    if not released.derive(ahead).wait_until(() => Inbox.ahead_of(@number) != some(ahead)) {
      fail error.unavailable("it waited too long behind an earlier request")
    }
  }
}

// Every request that arrived before this moment has been saved or refused. It's never in the
// future.
pub fn Waiting.caught_up_to(self) -> Moment {
  var earliest = Clock.now()
  for _, arrival in @arrivals { earliest = min(earliest, arrival.time) }
  earliest
}
