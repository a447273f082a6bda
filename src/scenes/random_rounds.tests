// Random rounds on the whole server, which have to end as the model in plain.tests says.
import json
import random
import server/scenarios { TestClient, anonymous }
import /src/bids { Bid, Grade }
import /src/main { with_server }
import /src/plain { Model, chained, clash, is_preferred, merged, play }
import ./clients {
  change_registry, close_round, file_claims, grade_all, id_of, identity_in, log_in, lot, open_round,
  remove_identity, set_identity, sign_up, wait_for_grading,
}

with scenarios

// Files a random list, and returns it. A claim's evidence is the grade that it's going to get.
fn file_at_random(edit rng: random.Rng, person: TestClient, round: Str) -> List<(Text, Grade)> {
  var names = copy chained
  rng.shuffle(edit names)
  list = names[..rng.below(6)].map(name => (copy name, Grade.all[rng.below(4)]))
  choices = list.map(((name, grade)) => {
    if grade is :unproven and rng.below(2) == 0 { copy name } else { "{name}: {grade.name}" }
  })

  expect file_claims(person, round, choices.map(it => it[..])).status() == 204
  list
}

// Gives each person an identity or none, and returns them.
fn identify_at_random(
  edit rng: random.Rng,
  admin: TestClient,
  people: [TestClient],
) -> List<Text?> {
  people.map(person => {
    identity: Text? = ["acme.com", "acme.com", "bo.dev", "cy.dev"].get(rng.below(5))
    reply = match identity {
      some(it) => set_identity(admin, person.name, it)
      none => remove_identity(admin, person.name)
    }

    expect reply.status() == 204
    identity
  })
}

// What a bid's publisher should be told.
fn expected_outcome(bid: Bid, model: Model, existing: [Text]) -> Text {
  if existing.sorted().first_where(name => clash(name, bid.name)) is some(name) {
    return json.object().put("type", "existing_name").put("name", name).finish()
  }

  if model.won.has(bid) { return `{"type":"awarded"}` }
  rival = model.blocker(bid) else return `{"type":"quota_full"}`
  by_strength = if rival.tier < bid.tier { "evidence" } else { "lot" }
  json.object()
    .put("type", "rival")
    .put("name", rival.name)
    .put("publisher", rival.account)
    .put("decided_by", if is_preferred(rival, bid) { "preference" } else { by_strength })
    .finish()
}

data PublicAward is json.Json { name: Text, publisher: Text, identity: Text? }
data PublicTangle is json.Json { names: List<Text>, awards: List<PublicAward> }

// The public result has each claimed name once, in a tangle with its lookalikes, and each award.
fn expect_published(round: Str, bids: [Bid], won: [Bid]) {
  tangles = json.decode<List<PublicTangle>>(anonymous().get("{round}/results").json_at("items"))
  claimed = Set.of(bids.map(bid => bid.name)).keys().sorted()
  expect tangles.flat_map(tangle => copy tangle.names).sorted() == claimed
  for PublicTangle { names, awards } in tangles {
    var linked: List<Text> = [names[0]]
    for _ in claimed {
      linked = claimed.filter(name => linked.any(other => clash(name, other)))
    }

    expect names == linked

    winners = won.filter(bid => names.has(bid.name)).sorted_by(bid => bid.name[..])
    expect awards == winners.map(bid => PublicAward {
      name: bid.name,
      publisher: bid.account,
      identity: if bid.publisher == bid.account { none } else { bid.publisher },
    })
  }
}

test "two overlapping rounds tell everyone just what the plain model does" (seed: u64) {
  set_time_limit(5m)
  with_server(() => {
    (admin, people) = (log_in("root"), ["ann", "bo", "cy", "di"].map(name => sign_up(name)))
    var rng = random.new(seed), existing: List<Text> = ["ca-bd", "c-abd"]
    _ = change_registry(admin, "add", existing)
    quotas = [1 + rng.below(2), 1 + rng.below(3)]
    paths = quotas.map(quota => open_round(admin, chained, quota))

    // Each list replaces an earlier one.
    for person in people.reversed() { _ = file_at_random(edit rng, person, paths[0]) }
    lists = paths.map(round => people.map(person => file_at_random(edit rng, person, round)))
    wait_for_grading()
    for number, round in paths {
      grade_all(admin, round)
      lot_seed = close_round(admin, round).text_at("seed")
      var bids = List<Bid>()
      for at, person in people {
        publisher = id_of(person.name)
        for rank, (name, grade) in lists[number][at] {
          bids.push(Bid {
            tier: grade.tier,
            lot: lot(lot_seed, publisher),
            publisher,
            rank,
            account: publisher,
            name,
          })
        }
      }

      free = bids.filter(bid => not existing.any(name => clash(name, bid.name)))
      model = play(free, quotas[number], Map())
      for person in people {
        (told, publisher) = (person.get("{round}/claims"), id_of(person.name))
        own = bids.filter(bid => bid.publisher == publisher)
        expect told.int_at("claims.size") == own.size
        for bid in own {
          expect told.text_at("claims.{bid.rank}.name") == bid.name
          expect told.json_at("claims.{bid.rank}.outcome") == expected_outcome(bid, model, existing)
        }
      }

      expect_published(round, bids, model.won)
      existing.extend(model.won.map(bid => bid.name))
      for name in chained {
        expect anonymous().get("/names/{name}").json_at("exists") == "{existing.has(name)}"
      }
    }
  })
}

test "a verified round tells everyone just what the plain model does" (seed: u64) {
  set_time_limit(5m)
  with_server(() => {
    (admin, people) = (log_in("root"), ["di", "ann", "ed", "cy", "bo"].map(name => sign_up(name)))
    var rng = random.new(seed), existing: List<Text> = ["c-abd"]
    _ = change_registry(admin, "add", existing)
    quota = 1 + rng.below(3)
    round = open_round(admin, chained, quota, verified_only: true)

    // Only the second set of identities is there at the lock.
    _ = identify_at_random(edit rng, admin, people)
    lists = people.map(person => file_at_random(edit rng, person, round))
    identities = identify_at_random(edit rng, admin, people)
    wait_for_grading()
    _ = identify_at_random(edit rng, admin, people)
    grade_all(admin, round)
    lot_seed = close_round(admin, round).text_at("seed")

    var filed = List<Bid>()
    ids = people.map(person => id_of(person.name))
    for at, person in people {
      publisher = identities[at] else continue
      for rank, (name, grade) in lists[at] {
        filed.push(Bid {
          tier: grade.tier,
          lot: lot(lot_seed, publisher),
          publisher,
          rank,
          account_name: person.name,
          account: ids[at],
          name,
        })
      }
    }

    bids = merged(filed)
    model = play(bids.filter(bid => not clash(existing[0], bid.name)), quota, Map())
    for at, person in people {
      told = person.get("{round}/claims")
      expect told.int_at("claims.size") == lists[at].size
      expect identity_in(person, round) == identities[at]
      for rank, (name, _) in lists[at] {
        bid = bids.first_where(it => it.account == ids[at] and it.name == name)
        expected = bid.map(it => expected_outcome(it, model, existing)) else `{"type":"unverified"}`
        expect told.json_at("claims.{rank}.outcome") == expected
      }
    }

    expect_published(round, bids, model.won)
  })
}
