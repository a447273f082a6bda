// Limits how many requests may be waiting. Once the library's slots for long calls, or its memory
// for bodies, are used up, it queues requests where no handler can note that they've arrived. So
// every long call that isn't an admin's bulk work takes a seat here, and those run out first.
import error
import runtime
import server/http
import ./access { Standing }
import ./fractions { Fraction }

// What the library is told to allow for each long call, which gives it 6 slots for each MiB.
pub const slot_bytes = 64 << 10

// The part of the memory that the whole lobby has.
const lobby_share = Fraction(3, 8)

// What a waiting request takes, apart from its body.
const request_bytes = 48_000

// A body is held both as it came and as it was read, which takes up to this many times its size.
const body_copies = 3

// What a request has come for. Signing up counts as a login.
pub type Errand = list(Standing) | login | extension

// Each is let in until this much of the lobby is taken, so that a crowd of strangers can't keep out
// the others. The rest is for requests that are being read or refused, and for bulk work.
table share_for(errand: Errand) -> Fraction {
  :list(:stranger) => Fraction(8, 12)
  :login           => Fraction(9, 12)
  :list(:verified) => Fraction(10, 12)
  :extension       => Fraction(10, 12)
}

pub locked port Lobby = Seats { take_seat, leave }

// A request has its seat until this is dropped, however it ends.
pub unique type Seat { number: Int } cleanup Lobby.leave(number)

pub type Seats { bytes_of: Map<Int, Int> = Map(), bytes: Int = 0, given: Int = 0 }

pub fn Seats.new() -> Seats { Seats {} }

data Limits { seats: Int, bytes: Int }

fn Seats.take_seat(edit self, bytes: Int, most: Limits) -> Seat? {
  if @bytes_of.size >= most.seats or @bytes + bytes > most.bytes { return none }
  @given += 1
  @bytes_of[@given] = bytes
  @bytes += bytes
  Seat { number: @given }
}

fn Seats.leave(edit self, number: Int) { @bytes -= @bytes_of.swap_remove(number) else return }

pub fn enter(errand: Errand, body: http.Body) -> Seat {
  slots = http.capacity()?.max_long_running else panic("the server is running")
  memory = runtime.read(:memory_limit) else Int.max_value()
  Lobby.take_seat(request_bytes + body_copies * body.bytes.size, limits_for(errand, slots, memory))
    else fail error.with_retry_after(error.unavailable("too many requests are waiting"), 1s)
}

fn limits_for(errand: Errand, slots: Int, memory: Int) -> Limits {
  share = share_for(errand)

  // There are few enough slots that dividing first would lose some.
  Limits { seats: slots * share.parts / share.out_of, bytes: share.of(lobby_share.of(memory)) }
}
