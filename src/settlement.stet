// Decides who gets which name, and why each other bid loses.
import ./bids { Bid }
import ./links { Links, link }
import ./lookalikes { are_confusable, shape_of }
import ./preferences { Fate }

pub type Verdict =
  | awarded
  | existing_name(Text)
  | rival(Size)  // the position of the decision that blocks this one
  | quota_full

pub data Decision { bid: Bid, verdict: Verdict }

// For each claimed name that's too like an existing one, that existing name.
pub type Taken = Map<Text, Text>

// Returns a decision for each bid, from the strongest to the weakest.
pub fn settle(bids: [Bid], quota: Size, taken: Taken) -> List<Decision> {
  claim result.map(decision => decision.bid) == bids.sorted()
  claim awards_are_distinct(result, taken)
  claim every publisher: Text { award_count(result, publisher) <= quota }
  claim every at in 0..result.size { is_truly_blocked(result, at, taken) }
  claim every decision in result {
    if decision.verdict is :quota_full { award_count(result, decision.bid.publisher) == quota }
  }

  in_order = bids.sorted()
  links = link(in_order.map(bid => bid.name))
  at_start = in_order.map(bid => if taken.has(bid.name) { Fate.blocked } else { Fate.undecided })
  decide(in_order, links, preferences.resolve(in_order, links, quota, at_start), quota, taken)
}

// No award can be confused with another, or with an existing name.
pub spec fn awards_are_distinct(decisions: [Decision], taken: Taken) -> Bool {
  every at, decision in decisions {
    if decision.verdict is :awarded {
      not taken.has(decision.bid.name)
        and every earlier in 0..at { not blocks(decisions[earlier], decision.bid.name) }
    }
  }
}

pub spec fn award_count(decisions: [Decision], publisher: Str) -> Int {
  decisions.count(decision => decision.verdict is :awarded and decision.bid.publisher == publisher)
}

// If a decision blames another name, that name really is in the way. A rival has to have won, and
// to come earlier, and so be stronger, unless it's a higher choice of the same publisher.
pub spec fn is_truly_blocked(decisions: [Decision], at: Int, taken: Taken) -> Bool {
  require 0 <= at < decisions.size

  match decisions[at].verdict {
    :existing_name(name) => taken.get(decisions[at].bid.name) == some(name)
    :rival(rival) => rival < decisions.size
      and blocks(decisions[rival], decisions[at].bid.name)
      and (rival < at or decisions[rival].bid.is_preferred_to(decisions[at].bid))
    :awarded | :quota_full => true
  }
}

// Goes down the bids, and awards each proposed winner that nothing blocks. A loser's rival may come
// after it, so a second pass then finds out why each one lost.
fn decide(bids: [Bid], links: Links, fates: [Fate], quota: Size, taken: Taken) -> List<Decision> {
  proved require links.describes(bids.map(bid => bid.name))
  claim result.size == bids.size and every at, decision in result { decision.bid == bids[at] }
  claim awards_are_distinct(result, taken)
  claim every publisher: Text { award_count(result, publisher) <= quota }
  claim every at in 0..result.size { is_truly_blocked(result, at, taken) }
  claim every decision in result {
    if decision.verdict is :quota_full { award_count(result, decision.bid.publisher) == quota }
  }

  var decisions = List<Decision>(), won = Map<Text, Int>()

  // For each node, the awards that it can be confused with, from the strongest down.
  var awards_near = List.filled(links.neighbors.size, List<Size>())
  for at, bid in bids {
    invariant decisions.size == at
      and every done, decision in decisions { decision.bid == bids[done] }
    invariant awards_near.size == links.neighbors.size
    invariant every other in 0..bids.size {
      are_blockers(awards_near[links.node_of[other]], bids[other].name, decisions)
    }

    invariant awards_are_distinct(decisions, taken)
    invariant every publisher: Text {
      award_count(decisions, publisher) == (won.get(publisher) else 0) <= quota
    }

    invariant every done in 0..at { is_truly_blocked(decisions, done, taken) }

    node = links.node_of[at]
    is_free = awards_near[node].is_empty() and (won.get(bid.publisher) else 0) < quota
    verdict: Verdict = if taken.get(bid.name) is some(name) {
      :existing_name(name)
    } else if fates[at] is :won and is_free {
      :awarded
    } else {
      :quota_full  // Until the second pass, this is a placeholder that only means "lost".
    }

    if verdict is :awarded {
      won.increment(bid.publisher)
      block(edit awards_near, links.neighbors[node], at)
    }

    decisions.push(Decision { bid, verdict })
  }

  // Each placeholder gives way to a rival if there is one. It only stays if the quota really is
  // full.
  for at, bid in bids {
    if decisions[at].verdict is not :quota_full { continue }
    near = awards_near[links.node_of[at]]
    if near.first_where(award => is_rival(bids, award, at, fates[at])) is some(rival) {
      decisions[at].verdict = :rival(rival)
    } else if (won.get(bid.publisher) else 0) != quota {
      panic("a bid is only given up by a publisher whose quota ends up full")
    }
  }

  decisions
}

// Whether an award that looks like the losing bid is a reason for its loss. A lower choice of the
// same publisher only is if it knocked the loser out, in a circle, and not if it won afterwards.
fn is_rival(bids: [Bid], award: Size, loser: Size, fate: Fate) -> Bool {
  if bids[award].is_preferred_to(bids[loser]) { return true }
  award < loser and (bids[award].publisher != bids[loser].publisher or fate == :lost_to(award))
}

fn block(edit awards_near: List<List<Size>>, nodes: [Size], award: Size) {
  require every node in nodes { node < awards_near.size }
  claim awards_near.size == (old awards_near).size
  claim every node, before in old awards_near {
    every it: Size {
      awards_near[node].has(it) == (before.has(it) or (it == award and nodes.has(node)))
    }
  }

  for node in nodes { awards_near[node].push(award) }
}

// Whether these are the positions of just the decisions that block this name.
spec fn are_blockers(positions: [Size], name: Str, decisions: [Decision]) -> Bool {
  every at in positions { at < decisions.size }
    and every at, decision in decisions { positions.has(at) == blocks(decision, name) }
}

spec fn blocks(decision: Decision, name: Str) -> Bool {
  decision.verdict is :awarded and are_confusable(decision.bid.name, name)
}

// `awards_are_distinct` only looks at earlier decisions, which is enough since likeness is mutual.
pub proof fn awards_differ(decisions: [Decision], taken: Taken) {
  require awards_are_distinct(decisions, taken)
  claim every a in 0..decisions.size {
    every b in 0..decisions.size {
      if decisions[b].verdict is :awarded and blocks(decisions[a], decisions[b].bid.name) { a == b }
    }
  }

  prove every a in decisions {
    every b in decisions {
      are_confusable(a.bid.name, b.bid.name) == are_confusable(b.bid.name, a.bid.name)
    }
  } by {
    lookalikes.likeness_is_mutual(shape_of(a.bid.name), shape_of(b.bid.name))
  }
}

pub proof fn order_of_arrival_is_ignored(a: [Bid], b: [Bid], quota: Size, taken: Taken) {
  require is_permutation(a, b)
  claim settle(a, quota, taken) == settle(b, quota, taken)
}
