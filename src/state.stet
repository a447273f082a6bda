// The stored data. rules.stet says how it may change.
//
// An account is one sign-up, which files its own list, and is known by its id. A publisher is
// whoever has a quota and a lot: an identity in a verified round, and otherwise an account. The API
// and the saved rows are older than verified rounds, so a field that they call "publisher" is an
// account.
part rules

import codec
import error
import json { Json }
import server/private_rows { Private }
import server/saved_state { Tx }
import server/store
import ./access { Role }
import ./bids { Grade }
import ./lookalikes { are_confusable, shape_of, shapes_like }
import ./round { Round }

// How a name came to be in the registry.
pub type Listing = imported | awarded(Award)

// A name that an account won. It has an identity just if the round was verified.
pub data Award { round: Text, account: Text, identity: Text? = none }
pub Award is store.Row { account as "publisher" }

// Whose quota this counts against.
pub fn Award.publisher(self) -> Text { @identity else @account }

// Any number of imported names may share a shape, so don't visit them all for each name in a batch.
pub data RegistryIndexes {
  shape: store.Index<Text>,
  awarded_shape: store.Index<Text>,
  publisher: store.Index<(Text, Text)>,  // of an award, under its round
}

pub RegistryIndexes is store.Indexes<Text, Listing> {
  fn add_keys(edit self, name: Text, listing: Listing) {
    @shape.add(codec.hex(shape_of(name)))
    if listing is :awarded(award) {
      @awarded_shape.add(codec.hex(shape_of(name)))
      @publisher.add((award.round, award.publisher()))
    }
  }
}

pub data RoundIndexes {
  unlocked_deadline: store.Index<Moment>,
  unclosed_deadline: store.Index<Moment>,
}

pub RoundIndexes is store.Indexes<Text, Round> {
  fn add_keys(edit self, _id: Text, round: Round) {
    if not round.is_locked() { @unlocked_deadline.add(round.deadline) }
    if round.closed_at is none { @unclosed_deadline.add(round.deadline) }
  }
}

// Who an admin says is behind an account, such as "acme.com".
pub type Identity = Text
  where is_identity(it), "must be 1 to 100 lowercase ASCII letters, digits, - or ."

fn is_identity(text: Str) -> Bool {
  1 <= text.size <= 100 and text.bytes.all(byte => byte is 'a'..='z' | '0'..='9' | '-' | '.')
}

// This many accounts may share an identity.
pub const most_accounts = 10

// An account is never renamed, so its name is kept here, where its colleagues are sorted by it.
pub data Verified { identity: Identity, account_name: Text }

pub data IdentityIndexes { identity: store.Index<Text> }

pub IdentityIndexes is store.Indexes<Text, Private<Verified>> {
  fn add_keys(edit self, _account: Text, stored: Private<Verified>) {
    @identity.add(stored.read_for_index(@identity).identity)
  }
}

// By round and identity.
pub data LockedIndexes { identity: store.Index<(Text, Text)> }

pub LockedIndexes is store.Indexes<(Text, Text), Private<Verified>> {
  fn add_keys(edit self, key: (Text, Text), stored: Private<Verified>) {
    @identity.add((key.0, stored.read_for_index(@identity).identity))
  }
}

pub data Released {}

pub type Evidence = Text where not it.is_blank() and it.size <= 2000, "must have 1 to 2,000 bytes"

// When a claim was sent isn't kept, so nothing can depend on it. A first choice has rank 0.
pub data Claim { rank: Size, evidence: Evidence?, review: Review? = none }
pub data Review { grade: Grade, moderator: Text }

// Returns none if the claim is waiting for a moderator.
pub fn Claim.grade(self) -> Grade? {
  if @evidence is none { :unproven } else { @review?.grade }
}

// A round, an account and a name.
pub type ClaimKey = (Text, Text, Text)

// Both are by round. The first also adds up the evidence's bytes.
pub data ClaimIndexes { with_evidence: store.Index<Text>, ungraded: store.Index<Text> }

pub ClaimIndexes is store.Indexes<ClaimKey, Private<Claim>> {
  fn add_keys(edit self, key: ClaimKey, stored: Private<Claim>) {
    if stored.read_for_index(@with_evidence).evidence is some(evidence) {
      @with_evidence.add_amount(key.0, evidence.size)
    }

    if stored.read_for_index(@ungraded).grade() is none { @ungraded.add(key.0) }
  }
}

// How a claim ended, as its account is told.
pub type Outcome = awarded | existing_name(ExistingName) | rival(Rival) | quota_full | unverified
pub Outcome is Json { tag = :member("type") }

pub data ExistingName { name: Text }
pub data Rival { name: Text, account: Text, decided_by: Decider }
pub Rival is Json, store.Row { account as "publisher" }

pub type Decider = evidence | lot | preference
pub data Outcomes { by_rank: List<Outcome> }

// Claimed names that a chain of lookalikes joins.
//
// A winner is saved in two parts, since `winners` already held pairs before there were identities,
// and those rows still have to open. Only the two functions below need to know that.
pub data Tangle {
  names: List<Text>,
  winners: List<(Text, Text)>,           // each name that was awarded, and its account
  identity_of: Map<Text, Text> = Map(),  // by name, for each winner in a verified round
}

pub data Winner { name: Str, account: Str, identity: Str? }

pub fn Tangle.new(take names: List<Text>, winners: [Winner]) -> Tangle {
  claim every (name, account) in result.winners {
    any it in winners { it.name == name and it.account == account }
  }

  identities: List<(Text, Text)> = winners.filter_map(it => (it.name, try it.identity))
  Tangle {
    names,
    winners: winners.map(it => (it.name, it.account)),
    identity_of: Map.of_pairs(identities),
  }
}

pub fn Tangle.list_winners(self) -> List<Winner> {
  @winners.map(((name, account)) => Winner { name, account, identity: @identity_of.get(name) })
}

pub type State {
  // By name.
  pub registry: store.Table<Text, Listing, store.InMemory, RegistryIndexes> = store.Table(),

  // By id.
  pub rounds: store.Table<Text, Round, store.InMemory, RoundIndexes> = store.Table(),

  // By round and name.
  pub released: store.Table<(Text, Text), Released> = store.Table(),

  pub claims: store.Table<ClaimKey, Private<Claim>, store.InMemory, ClaimIndexes> = store.Table(),

  // By round and account.
  pub outcomes: store.Table<(Text, Text), Private<Outcomes>> = store.Table(),

  // By round and first name.
  pub tangles: store.Table<(Text, Text), Tangle> = store.Table(),

  // By account.
  pub identities: store.Table<Text, Private<Verified>, store.InMemory, IdentityIndexes> =
    store.Table(),

  // By round and account. It's a copy of `identities` from the moment a verified round was locked.
  pub locked_identities: store.Table<(
    Text,
    Text,
  ), Private<Verified>, store.InMemory, LockedIndexes> = store.Table(),
}

pub State is store.Tables

pub fn State.round(self, id: Str) -> Round { error.found(@rounds.get(id)) }

pub fn State.has_claims(self, id: Str, member: Str) -> Bool {
  @claims.count_under((id, member)) > 0
}

// Whether any account that had this identity at the round's lock has a claim in it.
pub fn State.identity_has_claims(self, id: Str, identity: Str) -> Bool {
  claim result or every account: Text {
    if @verified_in(id, account) is some(verified) and verified.identity == identity {
      every name: Text { @claims.row((id, account, name)) is none }
    }
  }

  @accounts_of(id, identity).any(((_, account)) => @has_claims(id, account))
}

fn State.accounts_of(self, id: Str, identity: Str) -> List<(Text, Text)> {
  claim every account: Text {
    if @verified_in(id, account) is some(verified) and verified.identity == identity {
      result.has((id, account))
    }
  }

  @locked_identities.all_with_key(it => it.identity, (id, identity)).keys()
}

// Whether this account's claims take part in a round that's locked.
pub fn State.takes_part(self, id: Str, account: Str) -> Bool {
  claim if @rounds.row(id) is some(round) {
    if round.verified_only {
      result == (@locked_identities.row((id, account)) is not none)
    } else {
      result
    }
  }

  @rounds.get(id)?.verified_only != some(true) or @locked_identities.has((id, account))
}

pub fn State.has_grades(self, id: Str) -> Bool {
  @claims.count_by(it => it.with_evidence, id) > @claims.count_by(it => it.ungraded, id)
}

pub spec fn State.filed(self, id: Str, account: Str, name: Str) -> Claim? {
  @claims.row((id, account, name))?.read(private_rows.read_as(account))
}

// Who this account was when the round was locked.
pub spec fn State.verified_in(self, id: Str, account: Str) -> Verified? {
  @locked_identities.row((id, account))?.read(private_rows.read_as(account))
}

pub spec fn State.told(self, id: Str, account: Str, rank: Int) -> Outcome? {
  stored = try @outcomes.row((id, account))
  (try stored.read(private_rows.read_as(account))).by_rank.get(rank)
}

spec fn Listing.is_award(self, id: Str, publisher: Str) -> Bool {
  self is :awarded(award) and award.round == id and award.publisher() == publisher
}

pub spec fn State.is_awarded(self, id: Str, account: Str, name: Str) -> Bool {
  @registry.row(name) is some(:awarded(award)) and award.round == id and award.account == account
}

pub spec fn State.award_count(self, id: Str, publisher: Str) -> Int {
  @registry.sum(listing => Int(listing.is_award(id, publisher)))
}

pub spec fn State.is_listed_like(self, listed: Str, name: Str) -> Bool {
  @registry.row(listed) is not none and are_confusable(name, listed)
}

// Returns the names in the registry that can be confused with this one, which may be among them.
pub fn State.listed_lookalikes(self, name: Str) -> Set<Text> {
  claim every other: Text { result.has(other) == @is_listed_like(other, name) }

  var found = Set<Text>()
  shapes = shapes_like(shape_of(name))
  for done, shape in shapes {
    invariant every other: Text {
      found.has(other) == (@registry.row(other) is not none and shapes[..done].has(shape_of(other)))
    }

    found.extend(@listed_with_shape(shape))
  }

  found
}

// Returns the first of those in ASCII order.
pub fn State.first_listed_lookalike(self, name: Str) -> Text? {
  claim if result is some(first) { @is_listed_like(first, name) }
  claim if result is none {
    every other: Text { not @is_listed_like(other, name) }
  }

  var firsts = List<Text>()
  shapes = shapes_like(shape_of(name))
  for done, shape in shapes {
    invariant every first in firsts {
      @registry.row(first) is not none and shapes.has(shape_of(first))
    }

    invariant firsts.size > 0 or every other: Text {
      @registry.row(other) is none or not shapes[..done].has(shape_of(other))
    }

    if @first_with_shape(shape) is some(first) { firsts.push(first) }
  }

  firsts.min()
}

pub spec fn State.has_award_like(self, name: Str) -> Bool {
  any other: Text {
    @is_listed_like(other, name) and @registry.row(other) is some(:awarded(_))
  }
}

pub fn State.has_awarded_lookalike(self, name: Str) -> Bool {
  claim result == @has_award_like(name)

  shapes_like(shape_of(name)).any(shape => not @awarded_with_shape(shape).is_empty())
}

fn State.listed_with_shape(self, shape: [u8]) -> List<Text> {
  claim every name: Text {
    result.has(name) == (@registry.row(name) is not none and shape_of(name) == shape)
  }

  @registry.all_with_key(it => it.shape, codec.hex(shape)).keys()
}

fn State.first_with_shape(self, shape: [u8]) -> Text? {
  claim if result is some(first) {
    @registry.row(first) is not none and shape_of(first) == shape
  }

  claim if result is none {
    every name: Text { @registry.row(name) is none or shape_of(name) != shape }
  }

  for row in @registry.all_with_key(it => it.shape, codec.hex(shape)) { return row.key() }
  none
}

fn State.awarded_with_shape(self, shape: [u8]) -> List<Text> {
  claim every name: Text {
    result.has(name) == (@registry.row(name) is some(:awarded(_)) and shape_of(name) == shape)
  }

  @registry.all_with_key(it => it.awarded_shape, codec.hex(shape)).keys()
}

pub const database = saved_state.Database<State>.new()
