# Reviews

## 2027-01-07, at f6db90f
One bug was found, which needs a rush of lists at the deadline while the server is busy.

### Bug: lists that arrived in time are refused as `too_late`
- **Input.** Start the server with `STET_MEMORY=512M`, and sign up 2,000 publishers. Open a round
  whose deadline is 3 s away, and start a write that lasts past it: import 20,000 names of 64 random
  `m`s and `w`s, or close another round in which such names were claimed. Then, 0.3 s later, send a
  list of one claim from each publisher, each on its own connection. After those, extend a second
  round that has the same deadline. All of that had been sent, over loopback, with 2.6 s to spare.
- **Right answer.** Every list gets 204, and the extension 200. NOTES.md says that a list meets the
  deadline "if all of it has reached the server by then, even if it waits to be saved", and that an
  extension does too. Rule 3 and SPEC.md say that when a list was sent makes no difference.
- **What it did.** It saved 1,535 lists. The other 465, and the extension, got 409 `too_late`, "the
  deadline has passed", and the round was locked without them. They weren't told that the server was
  busy, and by then they couldn't file again, nor could the admin extend the round.
- **When it happens.** With `STET_MEMORY=1G` and 3,500 publishers, it saved 3,071 and refused 429.
  None was refused without the long write, or with 2,000 publishers and 23 GB of memory.

### For the owner to decide
Each of these was seen. They follow from a documented rule or limit, but could hurt a user.
1. **Strangers can fill the memory, and so stop a closing, even of a verified round.** With
   `STET_MEMORY=256M`, about 1,420 accounts with no identity, from many addresses, each filed 50
   claims with 2,000 bytes of evidence, in 15 s. Closing the round, in which just two claims counted,
   got 507 until the server was restarted with more memory. README.md says that such claims "don't
   hold up closing", and no route lets an admin remove them.
2. **An admin with a claim can knock out a rival through the registry.** Ann had `strong` evidence
   for `abc`, and the admin none for `bac`. The admin imported `acb`, closed the round and removed
   `acb`, and so won `bac`.
3. **A moderator can read evidence in one round, and take the name in another.** Two rounds released
   `koa`. Mo read Ann's evidence in the first, and then claimed it in the second, with none. The
   second was closed first, so Mo won, and Ann's `strong` claim got `existing_name`.
4. **An admin can grade a colleague, by changing the colleague's identity.** Both had `acme`. Before
   the lock the admin gave Ann `acme2`, and then graded her `strong` and her rival `unproven`. She won.
5. **An identity that's sent before the deadline can miss the lock.** One was sent 2.5 s early, behind
   two imports. It got 204, but that account's claim ended as `unverified`.
6. **A wrong deadline can't be mended.** After an extension to 2207, one to 2027 gets 400, and the
   round can't be closed. An extension that's a second late gets `too_late` (NOTES.md's open question).
7. **While an extension waits to be saved, the round looks shut.** Just past the old deadline it showed
   `grading`, and Bo's list got `too_late`. Seconds later it was `claiming` again.
8. **A circle can cost a name that nobody else claimed.** With a quota of 2, Ann listed `bac`, `b-ac`
   and `koa` (all `weak`), then `acb` (`strong`), and Bo listed `abc` (`moderate`). Ann got `bac` and
   `acb`, and `quota_full` for `koa`. Bo got nothing.
9. **A name whose import was refused isn't protected.** Once `react` was awarded, importing `raect`
   got 409 `confusable`. A later round then awarded `raetc`.

### What else was tried, with no bug
- 3,000 crowded random rounds through the built server, 100 at a time, all extended and about half
  verified. A separate script checked the awards, quotas, lots, reasons, evidence pages and results.
- Extensions by strangers, repeated, by two admins at once, across a kill, after closing, and with odd
  times, such as a leap second and the year 9999. Eight closings of one round at once.
- Nearly 40 odd account names, in the routes for roles and identities.
- Rounds of 20,000 names of 64 characters: unrelated, all in one tangle, and all spellings of one
  name. Each closed in under 5 s. A page's cursor showed none of 19,900 unverified claims.
- A data file cut in half, data reached through a link, and a second server on the same data.

### What the proofs let through
A scratch copy with all of these slips still passed `stet prove`. The program has none of them, and
the tests weren't run on that copy.
- Locking changes a round's title and quota, and drops its `original_deadline`.
- Closing replaces its seed.
- A public route lists who has claimed which name, before the deadline.
- The public results show a winner beside a name that they didn't win.
- The lock takes no notice of the lists that are waiting.
- A list or an extension is taken to have arrived a minute before it did.
