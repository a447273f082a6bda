# Notes

## Rules that must always hold
1. No awarded name can be confused with another awarded name, or with an existing one.
2. No publisher gets more names in a round than its quota. In a verified round, a publisher is an
   identity, however many accounts it has.
3. When I sent my claims makes no difference, as long as it was before the deadline and they were
   taken. Only a 507 for room or a 503 for waiting depends on who came first.
4. If I lose, I'm told the true reason: an existing name, a stronger claim that really was awarded,
   a higher choice of mine that was, my own full quota, or that I wasn't verified. A rival who dropped
   out doesn't block me, and nor does a name that merely resembles the same third name as mine. In a
   verified round, my choices and my quota are my identity's, here and in rule 7.
5. Nobody else sees my claims before the deadline, and nobody but me ever changes them.
6. No user can know or steer the lot before the round is closed, and a result never changes.
7. Outside a circle, my own lower choice never blocks my higher one. If nothing else blocks a choice
   of mine, I'm not given a lower one in its place, unless one of those won in a circle.
8. Nobody who has a claim in a round reads or grades its evidence. In a verified round, nor does
   anyone who shared an identity with a claimant at the lock.
9. Once staff have seen any evidence in a round, nobody's list in it changes.
10. In a verified round, an account with no identity neither wins a name nor changes anyone's outcome.
    Its claims do take some of the room.
11. Once a round is locked, no change of identities alters its result, or who may grade it.
12. Only an admin moves a deadline, and only to a later time. That keeps the round's title, quota,
    names, seed and `verified_only`, and everyone's claims.
13. My last accepted list is the one that counts, however busy the server was.
14. However many claims strangers file, the round can be closed, and verified publishers can still file.

## Other rules
These are the rules that a user would notice, and that neither SPEC.md nor README.md gives.

### Deadlines and locks
- A list or an extension meets the deadline if all of it has reached the server by then, counting any
  extension that came before it. It may then wait up to five minutes to be saved, and the lock waits
  for it. Other waiting requests never make it late.
- An extension's new deadline has to be in the future when it's saved, or it gets 400, and not
  `too_late`. But the present deadline gets 200 even once it has passed, and a closed round answers
  `closed` even if the time can't be read.
- A round is locked whether or not staff look at it, so a clock that runs ahead ends the claiming for
  good. If the clock is set back, a locked round can still be graded and closed, and its `closed_at`
  is never before its deadline.
- In data from before there were locks, a round that has a grade is locked at startup. Reading
  evidence left no record, so any other round is locked once the clock is past its deadline.

### Filing and grading
- A list that's wrong or late is told so, even if there's no room for it either. A list keeps its room
  if its account's identity is later removed.
- Moderators never see a claim that has no evidence, or the rank of any claim.
- Staff who have claims in a round are kept from its evidence even after it closes, and even if those
  claims are `unverified`. Any other moderator may change a grade until closing.

### Settling
- All publishers' sure places are counted at once, and again whenever a claim has won or dropped out.
- A circle is broken with no search for a kinder result, but not while a higher lookalike that its
  winner would displace is only waiting for some other circle.
- If several things block a claim, the one that's named is an existing name (the first in ASCII
  order), or else the strongest award, or else the quota. A publisher's own lower choice is only
  named if it displaced the claim in a circle, and not if it won once the claim was out.

### Names and accounts
- Existing names may look like each other.
- An admin may set or remove another admin's identity. An identity is only shown to admins, to its own
  accounts, and beside an award.
