// Decides who gets which name, and why each other bid loses.
import ./bids { Bid }
import ./links { Links, link }
import ./lookalikes { are_confusable, shape_of }
import ./preferences { Fate }

pub type Verdict =
  | awarded
  | existing_name(Text)
  | rival(Size)  // the position of the decision that blocks this one
  | quota_full

pub data Decision { bid: Bid, verdict: Verdict }

// For each claimed name that's too like an existing one, that existing name.
pub type Taken = Map<Text, Text>

// Returns a decision for each bid, from the strongest to the weakest.
pub fn settle(bids: [Bid], quota: Size, taken: Taken) -> List<Decision> {
  claim result.map(decision => decision.bid) == bids.sorted()
  claim awards_are_distinct(result, taken)
  claim every publisher: Text { award_count(result, publisher) <= quota }
  claim every at in 0..result.size { is_truly_blocked(result, at, taken) }
  claim every decision in result {
    if decision.verdict is :quota_full { award_count(result, decision.bid.publisher) == quota }
  }

  in_order = bids.sorted()
  links = link(in_order.map(bid => bid.name))
  at_start = in_order.map(bid => if taken.has(bid.name) { Fate.blocked } else { Fate.undecided })
  decide(in_order, links, preferences.resolve(in_order, links, quota, at_start), quota, taken)
}

// No award can be confused with another, or with an existing name.
pub spec fn awards_are_distinct(decisions: [Decision], taken: Taken) -> Bool {
  every at, decision in decisions {
    if decision.verdict is :awarded {
      not taken.has(decision.bid.name)
        and every earlier in 0..at { not blocks(decisions[earlier], decision.bid.name) }
    }
  }
}

pub spec fn award_count(decisions: [Decision], publisher: Str) -> Int {
  decisions.count(decision => decision.verdict is :awarded and decision.bid.publisher == publisher)
}

// If a decision blames another name, that name really is in the way. A rival has to come earlier,
// and so be stronger, and has to have won.
pub spec fn is_truly_blocked(decisions: [Decision], at: Int, taken: Taken) -> Bool {
  require 0 <= at < decisions.size

  match decisions[at].verdict {
    :existing_name(name) => taken.get(decisions[at].bid.name) == some(name)
    :rival(rival) => rival < at and blocks(decisions[rival], decisions[at].bid.name)
    :awarded | :quota_full => true
  }
}

// Goes down the bids, and awards each one that nothing blocks and that wasn't given up.
fn decide(bids: [Bid], links: Links, fates: [Fate], quota: Size, taken: Taken) -> List<Decision> {
  proved require links.describes(bids.map(bid => bid.name))
  claim result.size == bids.size and every at, decision in result { decision.bid == bids[at] }
  claim awards_are_distinct(result, taken)
  claim every publisher: Text { award_count(result, publisher) <= quota }
  claim every at in 0..result.size { is_truly_blocked(result, at, taken) }
  claim every decision in result {
    if decision.verdict is :quota_full { award_count(result, decision.bid.publisher) == quota }
  }

  var decisions = List<Decision>(), won = Map<Text, Int>()

  // For each node, the first award that it can be confused with.
  var blockers: List<Size?> = List.filled(links.neighbors.size, none)
  for at, bid in bids {
    invariant decisions.size == at
      and every done, decision in decisions { decision.bid == bids[done] }
    invariant blockers.size == links.neighbors.size
    invariant every other in 0..bids.size {
      is_blocker(blockers[links.node_of[other]], bids[other].name, decisions)
    }

    invariant awards_are_distinct(decisions, taken)
    invariant every publisher: Text {
      award_count(decisions, publisher) == (won.get(publisher) else 0) <= quota
    }

    invariant every done in 0..at { is_truly_blocked(decisions, done, taken) }

    node = links.node_of[at]
    verdict: Verdict = if taken.get(bid.name) is some(name) {
      :existing_name(name)
    } else if blockers[node] is some(rival) {
      :rival(rival)
    } else if fates[at] is :given_up or (won.get(bid.publisher) else 0) == quota {
      :quota_full
    } else {
      :awarded
    }

    if verdict is :awarded {
      won.increment(bid.publisher)
      block(edit blockers, links.neighbors[node], at)
    }

    decisions.push(Decision { bid, verdict })
  }

  // Whatever filled a quota may have come later than the bid that gave way to it.
  if decisions.any(
    it => it.verdict is :quota_full and (won.get(it.bid.publisher) else 0) != quota
  ) {
    panic("a bid is only given up by a publisher whose quota ends up full")
  }

  decisions
}

fn block(edit blockers: List<Size?>, nodes: [Size], award: Size) {
  require every node in nodes { node < blockers.size }
  claim blockers.size == (old blockers).size
  claim every node, before in old blockers {
    blockers[node] == if before is none and nodes.has(node) { some(award) } else { before }
  }

  for node in nodes {
    if blockers[node] is none { blockers[node] = award }
  }
}

spec fn is_blocker(blocker: Size?, name: Str, decisions: [Decision]) -> Bool {
  match blocker {
    some(at) => at < decisions.size and blocks(decisions[at], name)
    none => every decision in decisions { not blocks(decision, name) }
  }
}

spec fn blocks(decision: Decision, name: Str) -> Bool {
  decision.verdict is :awarded and are_confusable(decision.bid.name, name)
}

// `awards_are_distinct` only looks at earlier decisions, which is enough since likeness is mutual.
pub proof fn awards_differ(decisions: [Decision], taken: Taken) {
  require awards_are_distinct(decisions, taken)
  claim every a in 0..decisions.size {
    every b in 0..decisions.size {
      if decisions[b].verdict is :awarded and blocks(decisions[a], decisions[b].bid.name) { a == b }
    }
  }

  prove every a in decisions {
    every b in decisions {
      are_confusable(a.bid.name, b.bid.name) == are_confusable(b.bid.name, a.bid.name)
    }
  } by {
    lookalikes.likeness_is_mutual(shape_of(a.bid.name), shape_of(b.bid.name))
  }
}

pub proof fn order_of_arrival_is_ignored(a: [Bid], b: [Bid], quota: Size, taken: Taken) {
  require is_permutation(a, b)
  claim settle(a, quota, taken) == settle(b, quota, taken)
}
