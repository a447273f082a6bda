// A round's terms and its lot. The seed is private, so no other module can learn it, or anyone's
// lot, before the round is closed.
import codec
import error
import sha256
import server/store

// An account may claim this many names in a round.
pub const most_claims = 50

// A write may wait this long for its turn, as it can behind another round's closing.
pub const longest_wait = 5m

pub type Title = Text where 1 <= it.char_count() <= 200
pub type Quota = Size where 1 <= it <= most_claims
pub type Phase = claiming | grading | closed

pub type Round {
  pub readonly title: Title,
  pub readonly quota: Quota,
  pub readonly deadline: Moment,
  pub readonly original_deadline: Moment? = none,  // only once it has been extended
  pub readonly verified_only: Bool = false,
  pub readonly closed_at: Moment? = none,
  was_locked: Bool = false,
  seed: Text,
}

pub Round is store.Row

pub fn Round.new(
  take title: Title,
  quota: Quota,
  deadline: Moment,
  verified_only: Bool = false,
) -> Round {
  // The seed is 256 bits that were drawn for this round, with nothing else mixed in.
  claim any Random.bytes(count) returned drawn { count == 32 and result.seed == codec.hex(drawn) }

  Round { title, quota, deadline, verified_only, seed: codec.hex(Random.bytes(32)) }
}

// Whether the round is done with lists, for good. Older data has closed rounds with no lock saved.
pub fn Round.is_locked(self) -> Bool { @was_locked or @closed_at is not none }

pub fn Round.lock(edit self) { @was_locked = true }

// A locked round is never reopened, since staff may have read its evidence.
pub fn Round.may_extend_to(self, deadline: Moment) -> Bool {
  not @is_locked() and deadline > @deadline
}

pub fn Round.extend(edit self, deadline: Moment) {
  require @may_extend_to(deadline)

  // The stored rules compare a change with what this does, so they rest on these claims.
  claim @deadline == deadline and not old @is_locked() and not @is_locked()
  claim @title == old @title and @quota == old @quota and @seed == old @seed
  claim @verified_only == old @verified_only
  claim @original_deadline == some((old @original_deadline) else old @deadline)

  @original_deadline = @original_deadline else @deadline
  @deadline = deadline
}

pub fn Round.phase(self, now: Moment) -> Phase {
  if @closed_at is not none { return :closed }
  if @is_locked() or now >= @deadline { :grading } else { :claiming }
}

// Whether a list that arrived before the deadline may still be saved.
pub fn Round.is_saving_lists(self, now: Moment) -> Bool {
  not @is_locked() and now < @deadline + longest_wait
}

// Whether claims may be graded, and the round then closed.
pub fn Round.is_being_graded(self) -> Bool { @is_locked() and @closed_at is none }

pub fn Round.require_not_closed(self) {
  if @closed_at is not none { fail error.conflict("the round is closed", "closed") }
}

pub fn Round.close(edit self, now: Moment) {
  require @is_being_graded()

  // The deadline has passed, even if the clock has been set back since.
  @closed_at = max(now, @deadline)
}

// Published from the start, to show that the seed wasn't chosen once the claims were known.
pub fn Round.seed_hash(self) -> Text {
  claim result == codec.hex(sha256.sha256(@seed))

  hash(@seed)
}

pub fn Round.revealed_seed(self) -> Text? {
  claim (result is none) == (@closed_at is none)

  if @closed_at is none { none } else { @seed }
}

// The lowest lot wins a tie. A publisher has one lot for the whole round, so claiming more
// spellings of a name buys no more chances at it.
pub fn Round.lot(self, publisher: Str) -> Text {
  require @closed_at is not none

  hash("{@seed}:{publisher}")
}

fn hash(text: Str) -> Text { codec.hex(sha256.sha256(text)) }
