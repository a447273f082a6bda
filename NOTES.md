# Notes

## Open questions for the owner
- **Should sign-ups be limited too?** Strangers' claims can't fill the memory, but enough accounts
  can, and then lists and closings are refused. Only the rate from each address is limited.
- **Is it all right that a 507 tells how full the server is?** By trying lists of different sizes,
  anyone can work out how much others have filed in all, and when, though not who or which names.

## Rules that must always hold
1. No awarded name can be confused with another awarded name, or with an existing one.
2. No publisher gets more names in a round than its quota. In a verified round, a publisher is an
   identity, however many accounts it has.
3. When I sent my claims makes no difference, as long as it was before the deadline and they were
   taken. Only a 507 for room or a 503 for waiting depends on who came first.
4. If I lose, I'm told the true reason: an existing name, a stronger claim that really was awarded,
   a higher choice of mine that was, my own full quota, or that I wasn't verified. A rival who dropped
   out doesn't block me, and nor does a name that merely resembles the same third name as mine. In a
   verified round, my choices and my quota are my identity's, here and in rule 7.
5. Nobody else sees my claims before the deadline, and nobody but me ever changes them.
6. No user can know or steer the lot before the round is closed, and a result never changes.
7. Outside a circle, my own lower choice never blocks my higher one. If nothing else blocks a choice
   of mine, I'm not given a lower one in its place, unless one of those won in a circle.
8. Nobody who has a claim in a round reads or grades its evidence. In a verified round, nor does
   anyone who shared an identity with a claimant at the lock.
9. Once staff have seen any evidence in a round, nobody's list in it changes.
10. In a verified round, an account with no identity neither wins a name nor changes anyone's outcome.
    Its claims do take some of the room.
11. Once a round is locked, no change of identities alters its result, or who may grade it.
12. Only an admin moves a deadline, and it never moves earlier.
13. An extension leaves the round's title, quota, names, seed and `verified_only` as they were, and
    loses nobody's claims.
14. My last accepted list is the one that counts, however busy the server was.
15. However many claims strangers file, the round can be closed, and verified publishers can still file.

## Other rules
- A claim with no evidence is `unproven`. Moderators never see it, or the rank of any claim, though
  the public results do show its name, unless it's `unverified`.
- Staff may claim names too, and that round's evidence then stays shut to them even after it closes,
  and even if their claims are `unverified`.
  Any other moderator may change a grade until closing. An admin can't change an admin's role.
- A circle goes to its strongest claim, with no search for a kinder result. Its winner may fill a
  quota in place of a higher choice that nobody else claimed. It isn't broken while a higher
  lookalike that its winner would displace is only waiting for some other circle.
- All publishers' sure places are counted at once, and again whenever a claim has won or dropped out.
- If several things block a claim, the one that's named is an existing name (the first in ASCII
  order), or else the strongest award, or else the quota. A publisher's own lower choice is only
  named if it displaced the claim in a circle, and not if it won once the claim was out.
- Results name the winners, and show which names were claimed. Who lost is never made public.
- A list meets the deadline if all of it has reached the server by then, even if it waits to be saved,
  which it may for up to five minutes. The round isn't locked until it's saved. Other requests that are
  waiting never make it late.
- A round is locked at its deadline whether or not staff look at it, so a clock that runs ahead ends
  the claiming for good. If the clock is set back, a locked round can still be graded and closed,
  and its `closed_at` is never before its deadline.
- In data from before there were locks, a round that has a grade is locked at startup. A mere reading
  left no record, so such a round is only locked once the clock is past its deadline.
- Apart from extending its deadline, a round can't be edited or canceled. It can't release a name
  that's still in the registry. Two rounds may release the same name, and it's then settled by
  whichever closes first.
- An extension meets the present deadline as a list does, by when it reaches the server. Its new
  deadline has to be in the future when it's saved. An admin with claims in the round may extend it.
- A list or an extension is judged by the extensions that came before it, even if they were waiting.
- Giving the present deadline again gets 200 until the round is closed, even once it has passed. Any
  other time that isn't in the future gets 400, and not `too_late`. A closed round answers `closed`
  even if the time can't be read.
- An awarded name joins the registry. Existing names may look like each other. Removing a name
  leaves past results as they were.
- A member's name is whatever they typed. Even if it's an email address, nothing shows that it's
  theirs, so an admin should ask someone which account they have before appointing it.
- An admin may set or remove another admin's identity. An identity is only shown to admins, to its own
  accounts, and beside an award.
- A list that's wrong or late is told so, even if there's no room for it either. A list keeps its room
  if its account's identity is later removed.
- A verified round goes by the identities at its lock, and not at its deadline, so a change that's
  made between the two counts.
- Accounts can't be deleted, since results refer to them.
