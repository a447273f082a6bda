// Limits how many requests may be waiting. Once the library's slots for long calls, or its memory
// for bodies, are used up, it queues requests where no handler can note that they've arrived. So
// every long call that isn't an admin's bulk work takes a seat here, and those run out first.
import error
import runtime
import server/http

// What the library is told to allow for each long call, which gives it 6 slots for each MiB.
pub const slot_bytes = 64 << 10

// Each is let in until this much of the lobby is taken, so that a crowd of strangers can't keep out
// the others. The rest is for requests that are being read or refused, and for bulk work.
pub table Entrant | twelfths: Int {
  stranger        | 8   // with a list
  guest           | 9   // signing up or logging in
  known           | 10  // an account that has an identity, or an admin with an extension
}

pub locked port Lobby = Seats { take_seat, leave }

// A request has its seat until this is dropped, however it ends.
pub unique type Seat { number: Int } cleanup Lobby.leave(number)

pub type Seats { bytes_of: Map<Int, Int> = Map(), bytes: Int = 0, given: Int = 0 }

pub fn Seats.new() -> Seats { Seats {} }

data Limits { seats: Int, bytes: Int }

fn Seats.take_seat(edit self, bytes: Int, most: Limits) -> Seat? {
  if @bytes_of.size >= most.seats or @bytes + bytes > most.bytes { return none }
  @given += 1
  @bytes_of[@given] = bytes
  @bytes += bytes
  Seat { number: @given }
}

fn Seats.leave(edit self, number: Int) { @bytes -= @bytes_of.swap_remove(number) else return }

pub fn enter(entrant: Entrant, body: http.Body) -> Seat {
  slots = http.capacity()?.max_long_running else panic("the server is running")
  memory = runtime.read(:memory_limit) else Int.max_value()
  whole = Limits { seats: slots, bytes: memory / 8 * 3 }
  most = Limits {
    seats: whole.seats * entrant.twelfths / 12,
    bytes: whole.bytes / 12 * entrant.twelfths,
  }

  // A body is held both as it came and as it was read.
  Lobby.take_seat(48_000 + 3 * body.bytes.size, most)
    else fail error.with_retry_after(error.unavailable("too many requests are waiting"), 1s)
}
