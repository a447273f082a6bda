// The lists of claims that have arrived, and are waiting for their turn in the store. A list meets
// a deadline by when it arrived, so a round isn't locked until those that did are saved. An
// extension of the deadline counts as a list here.

pub locked port Inbox = Waiting { receive, release, caught_up_to }

// A list is waiting until this is dropped, however its request ends.
pub unique type Receipt { number: Int, pub readonly arrived: Moment } cleanup Inbox.release(number)

pub type Waiting { arrivals: Map<Int, Moment> = Map(), received: Int = 0 }

pub fn Waiting.new() -> Waiting { Waiting {} }

// The clock is read under the lock, so that `caught_up_to` can't miss a list that came before it.
fn Waiting.receive(edit self) -> Receipt {
  @received += 1
  arrived = Clock.now()
  @arrivals[@received] = arrived
  Receipt { number: @received, arrived }
}

fn Waiting.release(edit self, number: Int) { _ = @arrivals.swap_remove(number) }

// Every list that arrived before this moment has been saved or refused. It's never in the future.
pub fn Waiting.caught_up_to(self) -> Moment {
  var earliest = Clock.now()
  for _, arrived in @arrivals { earliest = min(earliest, arrived) }
  earliest
}
