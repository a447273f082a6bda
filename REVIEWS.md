# Reviews

## 2027-01-07, at f6db90f
One bug was found, which needs a rush of lists at the deadline while the server is busy.

### Bug: lists that arrived in time are refused as `too_late`
- **Input.** Start the server with `STET_MEMORY=512M`, and sign up 2,000 publishers. Open a round
  whose deadline is 3 s away, and start a write that lasts past it: import 20,000 names of 64 random
  `m`s and `w`s, or close another round in which such names were claimed. Then, 0.3 s later, send a
  list of one claim from each publisher, each on its own connection. After those, extend a second
  round that has the same deadline. All of that had been sent, over loopback, with 2.6 s to spare.
- **Right answer.** Every list gets 204, and the extension 200. NOTES.md says that a list meets the
  deadline "if all of it has reached the server by then, even if it waits to be saved", and that an
  extension does too. Rule 3 and SPEC.md say that when a list was sent makes no difference.
- **What it did.** It saved 1,535 lists. The other 465, and the extension, got 409 `too_late`, "the
  deadline has passed", and the round was locked without them. They weren't told that the server was
  busy, and by then they couldn't file again, nor could the admin extend the round.
- **When it happens.** With `STET_MEMORY=1G` and 3,500 publishers, it saved 3,071 and refused 429.
  None was refused without the long write, or with 2,000 publishers and 23 GB of memory.

### For the owner to decide
Each of these was seen. They follow from a documented rule or limit, but could hurt a user.
1. **Strangers can fill the memory, and so stop a closing, even of a verified round.** With
   `STET_MEMORY=256M`, about 1,420 accounts with no identity, from many addresses, each filed 50
   claims with 2,000 bytes of evidence, in 15 s. Closing the round, in which just two claims counted,
   got 507 until the server was restarted with more memory. README.md says that such claims "don't
   hold up closing", and no route lets an admin remove them.
2. **An admin with a claim can knock out a rival through the registry.** Ann had `strong` evidence
   for `abc`, and the admin none for `bac`. The admin imported `acb`, closed the round and removed
   `acb`, and so won `bac`.
3. **A moderator can read evidence in one round, and take the name in another.** Two rounds released
   `koa`. Mo read Ann's evidence in the first, and then claimed it in the second, with none. The
   second was closed first, so Mo won, and Ann's `strong` claim got `existing_name`.
4. **An admin can grade a colleague, by changing the colleague's identity.** Both had `acme`. Before
   the lock the admin gave Ann `acme2`, and then graded her `strong` and her rival `unproven`. She won.
5. **An identity that's sent before the deadline can miss the lock.** One was sent 2.5 s early, behind
   two imports. It got 204, but that account's claim ended as `unverified`.
6. **A wrong deadline can't be mended.** After an extension to 2207, one to 2027 gets 400, and the
   round can't be closed. An extension that's a second late gets `too_late` (NOTES.md's open question).
7. **While an extension waits to be saved, the round looks shut.** Just past the old deadline it showed
   `grading`, and Bo's list got `too_late`. Seconds later it was `claiming` again.
8. **A circle can cost a name that nobody else claimed.** With a quota of 2, Ann listed `bac`, `b-ac`
   and `koa` (all `weak`), then `acb` (`strong`), and Bo listed `abc` (`moderate`). Ann got `bac` and
   `acb`, and `quota_full` for `koa`. Bo got nothing.
9. **A name whose import was refused isn't protected.** Once `react` was awarded, importing `raect`
   got 409 `confusable`. A later round then awarded `raetc`.

### What else was tried, with no bug
- 3,000 crowded random rounds through the built server, 100 at a time, all extended and about half
  verified. A separate script checked the awards, quotas, lots, reasons, evidence pages and results.
- Extensions by strangers, repeated, by two admins at once, across a kill, after closing, and with odd
  times, such as a leap second and the year 9999. Eight closings of one round at once.
- Nearly 40 odd account names, in the routes for roles and identities.
- Rounds of 20,000 names of 64 characters: unrelated, all in one tangle, and all spellings of one
  name. Each closed in under 5 s. A page's cursor showed none of 19,900 unverified claims.
- A data file cut in half, data reached through a link, and a second server on the same data.

### What the proofs let through
A scratch copy with all of these slips still passed `stet prove`. The program has none of them, and
the tests weren't run on that copy.
- Locking changes a round's title and quota, and drops its `original_deadline`.
- Closing replaces its seed.
- A public route lists who has claimed which name, before the deadline.
- The public results show a winner beside a name that they didn't win.
- The lock takes no notice of the lists that are waiting.
- A list or an extension is taken to have arrived a minute before it did.

## 2027-01-07, again, at 0a4b419
This looked where the review above didn't, and found three more bugs. The code hasn't changed since
that review.

### Bug: an earlier list can overwrite the one that replaced it
- **Input.** Use the default settings, on four cores. Start a write that takes a few seconds: import
  20,000 names of 64 random `m`s and `w`s, or close another round that has 250,000 claims. After 0.3 s,
  a publisher files a list of one name. Having had no answer, 1 s later they file a list of another
  name, or an empty one, on a new connection. The deadline is still 10 s away.
- **Right answer.** The second list stands. README.md says that a list replaces the one before it, and
  that an empty one withdraws. NOTES.md judges a list by when it arrived, even if it waits to be saved.
- **What it did.** The second list got 204, but the first was often kept, and closing awarded the name
  that the publisher had dropped. In three runs, that happened to 18 of the 60 who waited for both
  answers. Of those who hung up on the first request before sending the second, it happened to 10 of
  the 60 who replaced their list, and to 2 of the 60 who withdrew.
- **When it happens.** It wasn't seen on an idle server, or with `STET_CORES=1`.

### Bug: a claim doesn't drop out, though its publisher is sure of a higher choice
- **Input.** The quota is 1, and the registry is empty. Ann lists `bac`, `abc` and `koa` (`strong`).
  Bo lists `koa` and `bca` (`weak`). The other claims have no evidence.
- **Right answer.** Ann gets `bac` and Bo gets `koa`, their first choices. README.md says that claims
  drop out "if their publisher is sure to fill their quota with names that they ranked higher". Nothing
  of Bo's is like `abc`, so Ann is sure of `bac` or else `abc`. Her `koa` drops out, which revives Bo's.
- **What it did.** Ann got `koa`, her third choice, and `quota_full` for `abc`. Bo got `bca`, and was
  told that Ann's `koa` had beaten him. It made no difference who had the lower lot.
- **When it happens.** If Ann leaves out `bac`, or lists `vue` in place of `abc`, her `koa` does drop out
  and Bo gets it. NOTES.md lets a circle cost a name that nobody else claimed, but there's only a circle
  here because `koa` stayed in. If the owner wants this result, README.md's rule has to say so.

### Bug: a round with very many claims can't be closed, even with memory to spare
- **Input.** An ordinary round releases 20,000 names of 12 random letters, with a quota of 5. Then
  200,000 accounts each claim 50 of them, with no evidence. That's more likely an attack than honest
  use, but anyone may sign up, and from 400 loopback addresses it took about ten minutes.
- **Right answer.** The round closes. Every list was within README.md's limits and got 204, and
  README.md only warns that closing fails if memory is full. The server used at most 9 of its 23 GB.
- **What it did.** Closing got 413 `over_memory` after 42 s: "this needs more than a request's memory
  limit of 8589934592 bytes: nothing was saved, so ask for less at once". It did so again after a restart.
  An admin can't ask for less, remove claims or cancel the round, so nobody gets a result.
- **When it happens.** With 100,000 accounts it closed in 32 s, or in 43 s with names of 64 characters.

### For the owner to decide
Each of these was seen.
1. **An unrelated publisher's lot can decide which name I get.** With a quota of 1, Ann listed
   `left-pad` and `leftpad` (`strong`), Bo `bca` (`weak`) and `left-pad` (`moderate`), Di `bac` and `abc`
   (`strong`), and Ed `bac` (`moderate`). Bo always won `bca`, so never needed `left-pad`. Ann got
   `left-pad` when Di's lot was lower than hers, and otherwise only `leftpad`.
2. **An admin can't be dismissed, and a leaked password can't be changed.** Demoting an admin got 403
   `outranked`, from the first admin and from a new one added by `ADMIN_NAME`. After a restart with
   another `ADMIN_PASSWORD`, the old one still worked and the new one got 401.
3. **Accounts can have lookalike names.** `amy` and `аmy`, with a Cyrillic `а`, both signed up. Admins
   give roles and identities by name, and the name is shown beside evidence and awards.
4. **A round can release a name that nobody can win.** With `Left-Pad` in the registry, removing
   `left-pad` changed nothing, but a round that released it opened. A `strong` claim got `existing_name`.

### What else was tried, with no bug
- Data from the builds at 5dda8e7, 82e7827 and c57315b, each with closed, graded, ungraded and open
  rounds. Claims and results were kept, the open round was extended, and all closed. The old builds
  then refused that data, and left it whole.
- A few lists behind a long write at the deadline, on one, two and four cores, and on reused
  connections. Hanging up, logging out or SIGTERM while a list waited. Ten grades that were corrected
  behind a long write.
- Filing while a stranger held 2,000 unfinished lists open. Repeated and shared idempotency keys, a
  dismissed moderator, and a closing that the disk refused, which showed no seed and worked later.
- Evidence with NULs, emoji and other odd text, malformed lists, deadlines with odd offsets, and grading
  1,205 claims while paging through those that were ungraded.
- Rounds of up to a million claims, with the evidence on the last choices so as to make circles, with
  everyone filing the same list, or with 16,384 chained lookalikes. Each closed in under 8 s. Their
  awards weren't checked.
