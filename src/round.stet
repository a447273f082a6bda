// A round's terms and its lot. The seed is private, so no other module can learn it, or anyone's
// lot, before the round is closed.
import codec
import sha256
import server/store

// A publisher may claim this many names in a round.
pub const most_claims = 50

pub type Title = Text where 1 <= it.char_count() <= 200
pub type Quota = Size where 1 <= it <= most_claims
pub type Phase = claiming | grading | closed

pub type Round {
  pub readonly title: Title,
  pub readonly quota: Quota,
  pub readonly deadline: Moment,
  pub readonly closed_at: Moment? = none,
  seed: Text,
}

pub Round is store.Row

pub fn Round.new(take title: Title, quota: Quota, deadline: Moment) -> Round {
  Round { title, quota, deadline, seed: codec.hex(Random.bytes(32)) }
}

pub fn Round.phase(self, now: Moment) -> Phase {
  if @closed_at is not none { :closed } else if now < @deadline { :claiming } else { :grading }
}

// Published from the start, to show that the seed wasn't chosen once the claims were known.
pub fn Round.seed_hash(self) -> Text { hash(@seed) }

pub fn Round.revealed_seed(self) -> Text? {
  claim (result is none) == (@closed_at is none)

  if @closed_at is none { none } else { @seed }
}

fn hash(text: Str) -> Text { codec.hex(sha256.sha256(text)) }
