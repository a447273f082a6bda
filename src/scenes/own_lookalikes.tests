// What a publisher is told when their own choices look alike. settlement.tests has more such cases,
// without the server.
import server/scenarios
import /src/main { with_server }
import ./clients {
  change_registry, close_round, file_claims, grade_all, id_of, log_in, lot, open_round, sign_up,
  told_to, wait_for_grading,
}

with scenarios

// Takes Ann's, Bo's and Cy's lists through rounds, until she and Bo have each had the lower lot.
// Their claims have to end as expected every time.
fn expect_told(quota: Int, anns: [Str], bos: [Str], cys: [Str], expected: [Text]) {
  with_server(() => {
    (admin, people) = (log_in("root"), ["ann", "bo", "cy"].map(name => sign_up(name)))
    names: List<Text> = ["left-pad", "leftpad", "vue", "koa", "bac", "abc", "bca", "acb"]
    var was_ann_lower = Set<Bool>()
    while was_ann_lower.size < 2 {
      _ = change_registry(admin, "remove", names)
      round = open_round(admin, names, quota)
      for at, list in [anns, bos, cys] { _ = file_claims(people[at], round, list) }
      wait_for_grading()
      grade_all(admin, round)
      seed = close_round(admin, round).text_at("seed")
      expect told_to(people, round) == expected
      was_ann_lower.add(lot(seed, id_of("ann")) < lot(seed, id_of("bo")))
    }
  })
}

test "a lone publisher gets her first choice, and not its better graded lookalike" {
  expect_told(
    2,
    ["left-pad", "leftpad: strong"],
    [],
    [],
    ["awarded", "ann's left-pad, by preference"],
  )
}

test "a rival who comes between a publisher's lookalikes makes a circle, which evidence wins" {
  expect_told(
    1,
    ["left-pad", "leftpad: strong"],
    ["left-pad: moderate"],
    [],
    ["ann's leftpad, by evidence", "awarded", "ann's leftpad, by evidence"],
  )
}

test "there's no circle once that rival has dropped out" {
  expect_told(
    1,
    ["left-pad", "leftpad: strong"],
    ["vue", "left-pad: moderate"],
    [],
    ["awarded", "ann's left-pad, by preference", "awarded", "quota_full"],
  )
}

test "a claim that loses to its publisher's higher choice is nobody's rival" {
  expect_told(
    2,
    ["bac: weak", "abc: strong"],
    ["acb: moderate"],
    [],
    ["awarded", "ann's bac, by preference", "awarded"],
  )
}

// In these three, Ann's bac waits for Bo's bca, but nothing of his is like her abc.
test "a claim drops out if its publisher is sure of one of two higher lookalikes" {
  expect_told(
    1,
    ["bac", "abc", "koa: strong"],
    ["koa: weak", "bca: weak"],
    [],
    ["awarded", "ann's bac, by preference", "quota_full", "awarded", "quota_full"],
  )
}

test "two lookalikes make just one sure place" {
  expect_told(
    2,
    ["bac", "abc", "koa: strong"],
    ["koa: weak", "bca: weak"],
    [],
    ["bo's bca, by evidence", "awarded", "awarded", "ann's koa, by evidence", "awarded"],
  )
}

test "two lookalikes that each have a stronger rival make no sure place" {
  (bos, cys) = (["koa: weak", "bca: weak"], ["koa: weak", "acb: weak"])
  expect_told(1, ["bac", "abc", "koa: strong"], bos, cys, [
    "bo's bca, by evidence",
    "cy's acb, by evidence",
    "awarded",
    "ann's koa, by evidence",
    "awarded",
    "ann's koa, by evidence",
    "awarded",
  ])
}
