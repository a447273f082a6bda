import server/private_rows { Private }
import ./round { Round }
import ./state { Claim }

fn load_with(claims: Int) -> Load { Load { bytes: claims * claim_bytes, claims } }

test "the load is that of every round that isn't closed, with its evidence" {
  var state = State {}
  for id in ["open", "locked", "closed"] {
    var round = Round("Spring", 1, Clock.now())
    if id != "open" { round.lock() }
    if id == "closed" { round.close(Clock.now()) }
    state.rounds.put(id, round)
    state.claims.put((id, "ann", "vue"), Private("ann", Claim { rank: 0, evidence: "mine" }))
    state.claims.put((id, "bo", "vue"), Private("bo", Claim { rank: 0, evidence: none }))
  }

  expect load_of(state, "open") == Load { bytes: 4 * 5000 + 2 * 8, claims: 2 }
}

test "with 16 GB or more, a round takes a million claims from strangers, but not two" {
  most = limits_for(:stranger, each(16_000_000_000, 23 << 30, 1 << 40), 1 << 30)
  expect fits(load_with(0), load_with(1_000_000), most)
  expect not fits(load_with(0), load_with(2_000_000), most)
}

test "each standing has the shares that README.md gives it" {
  expect limits_for(:stranger, 3000, 0) == Load { bytes: 1000, claims: 1_200_000 }
  expect limits_for(:verified, 3000, 0) == Load { bytes: 1500, claims: 1_800_000 }
  expect limits_for(:stranger, 3000, 1000).bytes == 1500 - 1000
  expect limits_for(:verified, 3000, 1000).bytes == 2100 - 1000
}

type Mebibytes = Int where 64 <= it <= 100_000

test "whatever strangers are allowed, the longest verified list fits after it" (
  memory: Mebibytes,
  other: u32,
) {
  theirs = limits_for(:stranger, memory << 20, other)
  after = Load { bytes: theirs.bytes + 50 * (claim_bytes + 4000), claims: theirs.claims + 50 }
  expect fits(theirs, after, limits_for(:verified, memory << 20, other))
}

test "a list that adds nothing fits, however little room there is" (before: u32, removed: u8) {
  most = limits_for(each(Standing.all), 256 << 20, 250 << 20)
  expect fits(load_with(Int(before) + removed), load_with(before), most)
  expect not fits(load_with(before), load_with(Int(before) + 1), most)
}
