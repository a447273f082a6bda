# Contested package name round

An HTTP service that gives out released package names fairly. Publishers file sealed claims in order
of preference, moderators grade their evidence of prior use, and at closing the names go by evidence
and then by lot. No awarded name looks like another name in use, and each loser is told what blocked
them.

## Running it
    stet build
    ADMIN_NAME=root ADMIN_PASSWORD='a long password' tmp/main

It listens on `HOST` (127.0.0.1) and `PORT` (8080), and keeps its data in the folder `DATA` (data).
The two admin settings create the first admin. Here's a whole round, from another terminal:

    api=127.0.0.1:8080
    field() { python3 -c "import json, sys; print(json.load(sys.stdin)['$1'])"; }
    root=$(curl -s $api/login --json '{"name": "root", "password": "a long password"}' | field token)
    joined=$(curl -s $api/join --json '{"name": "ann", "password": "another password"}')
    ann=$(echo "$joined" | field token) ann_id=$(echo "$joined" | field id)

    curl -s $api/registry/add --oauth2-bearer $root --json '{"names": ["lodash"]}'
    round=$api/rounds/$(curl -s $api/rounds --oauth2-bearer $root --json '{"title": "Spring",
      "quota": 1, "names": ["l0dash", "left-pad", "vue"],
      "deadline": "'$(date -u -d '+10 seconds' +%FT%TZ)'"}' | field id)
    curl -s -X PUT $round/claims --oauth2-bearer $ann --json '{"claims": [{"name": "l0dash"},
      {"name": "left-pad", "evidence": "Our tool has had this name since 2019."}, {"name": "vue"}]}'

    sleep 13
    curl -s -X PUT $round/evidence/$ann_id/left-pad --oauth2-bearer $root --json '{"grade": "strong"}'
    curl -s -X POST $round/close --oauth2-bearer $root
    curl -s $round/claims --oauth2-bearer $ann

Ann gets `left-pad`, and is told that `lodash` blocked her first choice and her quota her third.

Here's a verified round, in which Ann and Cy are one publisher and Sock is nobody:

    join() { curl -s $api/join --json '{"name": "'$1'", "password": "another password"}' | field token; }
    cy=$(join cy) sock=$(join sock)
    for name in ann cy; do
      curl -s -X PUT $api/members/$name/identity --oauth2-bearer $root --json '{"identity": "acme.com"}'
    done
    round=$api/rounds/$(curl -s $api/rounds --oauth2-bearer $root --json '{"title": "Summer",
      "quota": 1, "verified_only": true, "names": ["react", "koa"],
      "deadline": "'$(date -u -d '+10 seconds' +%FT%TZ)'"}' | field id)
    claim() { curl -s -X PUT $round/claims --oauth2-bearer $1 --json '{"claims": [{"name": "'$2'"}]}'; }
    claim $sock react; claim $cy koa; claim $ann react

    sleep 13
    curl -s -X POST $round/close --oauth2-bearer $root
    for token in $ann $cy $sock; do curl -s $round/claims --oauth2-bearer $token; done

Ann gets `react`, Cy is told `quota_full`, and Sock `unverified`.

## Routes
| Route | Who | What |
|-|-|-|
| `POST /join`, `/login` | anyone | Takes `{name, password}`, and returns an `id` and a bearer `token` |
| `POST /logout` | signed in | Ends the session |
| `PUT /members/:name/role` | admin | Takes `{role}`: `publisher`, `moderator` or `admin` |
| `PUT /members/:name/identity` | admin | Takes `{identity}`, and sets or replaces that of another account. `DELETE` removes it |
| `GET /identities` | admin | Each `identity` with its `members`' names, both in byte order |
| `POST /registry/add`, `/registry/remove` | admin | Takes `{names}`, which now exist or are now free |
| `GET /names/:name` | anyone | Whether it exists, and the existing names that look like it |
| `POST /rounds` | admin | Takes `{title, quota, deadline, names, verified_only?}` |
| `PUT /rounds/:id/deadline` | admin | Takes a later `{deadline}`, and returns the round's terms |
| `GET /rounds`, `/rounds/:id` | anyone | Terms, `phase` (`claiming`, `grading` or `closed`), `seed_hash`, once extended, `original_deadline`, and once closed, `seed` |
| `GET /rounds/:id/names` | anyone | The released names |
| `PUT /rounds/:id/claims` | signed in | Replaces your list with `{claims: [{name, evidence?}]}`, first choice first. An empty list withdraws |
| `GET /rounds/:id/claims` | signed in | Your claims, with their `grade` and, once closed, their `outcome`. In a verified round, your `identity` is beside `claims` |
| `GET /rounds/:id/evidence` | moderator | After the deadline, the claims that have evidence. `?ungraded=true` shows those that are waiting |
| `PUT /rounds/:id/evidence/:account/:name` | moderator | Takes `{grade}`: `strong`, `moderate`, `weak` or `unproven`. `:account` is an id |
| `PUT /rounds/:id/evidence/:account` | moderator | Gives `{grade}` to all of that publisher's ungraded evidence, and returns how many `changed`, which is 0 for an unknown id |
| `POST /rounds/:id/close` | admin | Settles the round, once the deadline has passed and all evidence is graded |
| `GET /rounds/:id/results` | anyone | Each tangle of claimed lookalikes, with its `names` and `awards`. In a verified round, each award has its `identity` |

Once a round's deadline has passed, and every list that met it is saved, the server **locks** it. It
then never takes a list or shows the phase `claiming` again, whatever the clock says. Until then,
reading evidence, grading and closing get 409 `too_early`, which on an idle server lasts for at most
three seconds after the deadline.

**Your last accepted list stands.** An account's lists in a round are judged in the order in which
they reached the server, whether or not it waited for their answers. A refused list replaces nothing.

**A round can be extended until its deadline,** any number of times, and the lists that were filed
stand. A time that's earlier than the present deadline, or isn't in the future, gets 400, but giving
the present deadline again gets 200 and changes nothing. Once the deadline has passed, an extension
gets 409 `too_late`, since staff may have seen the evidence. A closed round always gets 409 `closed`.
A build from before there were extensions refuses data that has one.

Staff who have any claim in a round, even one with no evidence, get 403 `has_claims` from its
evidence routes, so a round needs a moderator who stays out of it. Withdrawing before the deadline
lifts that. An admin with claims may still extend or close the round.

An outcome's `type` is `awarded`, `existing_name` (with that `name`), `quota_full`, `unverified`, or
`rival`, with the winning `name`, its `publisher`, and whether it was `decided_by` `evidence`, `lot`
or, against a higher choice of your own, `preference`. A list is `{items, next}`, and takes `?limit=`
and `?from=NEXT`. A refusal is `{error, message, field?}`. `GET /healthz` says whether the server is up.

A name has up to 64 ASCII letters, digits and `-_.`, with no separator at either end. A round or an
import has up to 20,000 names, and a publisher up to 50 claims a round, each with up to 2,000 bytes
of evidence. Closing 250,000 claims took 3 to 6 s and about 400 MB, and the most that a round takes
up to 50 s and 7 GiB. Other writes wait for it.

**Unless a round is verified, one account is one publisher.** Anyone may sign up, so someone who opens
several accounts multiplies their quota and their lots. Nor can the service tell that a moderator
claims through a second account.

**An import that has a lookalike of an awarded name** is refused whole, with 409 `confusable`. To
record such a name, take the award out with `/registry/remove`, and then import both names with
`/registry/add`. The round's result stays as it was.

## What to know before you rely on it
- **Admins are trusted.** One can knock out a rival by importing a lookalike of their name, or grade
  a colleague by changing an identity before the lock.
- **An admin can't be dismissed, and no password can be changed.** Nor can an account be deleted.
- **Accounts can have lookalike names,** and nothing shows that a name such as an email address is
  its holder's. Ask someone which account is theirs before you give it a role or an identity.
- **A round can't be canceled or edited,** apart from extending it. It can't release a name that's
  still in the registry, which each awarded name joins.
- **A name that's in two rounds is settled by the first to close,** even in favor of a moderator who
  read its evidence in the other.
- **A name whose import was refused isn't protected,** so a later round may award a lookalike of it.
- **A round can look shut while its extension waits to be saved.** It shows the phase `grading`, and
  then `claiming` again.
- **Through a circle, an unrelated publisher's lot can decide which name you get.** A circle's winner
  may also fill your quota in place of a higher choice that nobody else claimed.
- **The results show every name that was claimed,** apart from `unverified` claims, but never who lost.

## Limits
These go by the server's memory, which is `STET_MEMORY`, or else all that its machine or container has.

**A round only takes as many claims as it can be graded and closed with.** Until its round is closed,
each claim has 5,000 bytes set aside for it, plus twice the size of its evidence. A list that there's
no room for gets 507 `memory`, and the earlier list stands. **This refusal depends on who came first.**
A withdrawal is never refused for room, and these limits let any list be replaced by one that's no
larger. In any round, accounts that have no identity when they file are refused first.

| A list is taken from | While all unclosed rounds' claims fit in | And its own round has at most | With 256 MiB | With 16 GiB |
|-|-|-|-|-|
| An account with no identity | 1/3 of the memory | 1,200,000 claims | 17,800 claims | 1,145,000 claims |
| An account that has one | 1/2 of the memory | 1,800,000 claims | 26,800 claims | 1,717,000 claims |

The last two columns are for claims with no evidence. The shares shrink if the server holds much else,
such as a large registry or past rounds: with all of that, those claims have to fit in 1/2 of the
memory, or 7/10 for an account that has an identity. While an account's share is overdrawn, its lists'
`idempotency-key` is ignored, since keeping keys takes memory too.

A 507 may tell anyone how full the server is, though not who claimed what. Sign-ups are only limited by
their rate from each address, and nothing is set aside against them or against imports. So those can
still fill the memory, and then a closing needs more. So may a round that was filled before there were these limits, and one that took
well over five million claims then can't be closed.

**Only so many requests may wait,** as they do behind an import or a closing. Lists, extensions,
sign-ups and logins count together, and one that's beyond the limit gets 503 `unavailable` at once.
The server has 6 slots for each MiB, up to 100,000, or about 3/8 of `ulimit -Hn` if that's fewer, and
logs the number as it starts. A request takes one slot, and 48,000 bytes plus three times its body.

| A request is let in | While those waiting fit in | With 512 MiB |
|-|-|-|
| A list from an account with no identity | 2/3 of the slots, and 1/4 of the memory | 2,048 short lists, or about 380 of 100 KB |
| A sign-up or a login | 3/4 of the slots, and 9/32 of the memory | 2,304 |
| Any other list, or an extension | 5/6 of the slots, and 5/16 of the memory | 2,560 |

While over half of the memory is in use, a sudden burst of any requests may also get 503 at once.

## Verified rounds
An admin may give any other account an **identity**, such as `acme.com`, of 1 to 100 lowercase ASCII
letters, digits, `-` and `.`. Up to ten accounts may share one, and an eleventh gets 409
`identity_full`. Identities only matter in a round that was opened with `verified_only`.

**The service takes the admin's word for who is who.** It checks no domain, and can't tell that two
identities are one person, or that a moderator with no identity works for a claimant.

Anyone signed in may file, and the round goes by the identities as they stood at its lock. Your
claims show your present identity until then, and afterwards the one that counts.
- **An account with no identity** is told `unverified` for every claim. Those claims block nobody,
  aren't in the results, are never shown to moderators, and don't hold up closing.
- **Accounts that share an identity are one publisher,** with one quota, one lot and one list: all
  their first choices, then all their second choices, and so on, with ties going by account name in
  byte order. Each account still files and reads its own list, is graded by itself, and is the
  `publisher` that's named in an award or as a `rival`.
- **Staff** also get `has_claims` if an account that shared their identity at the lock has a claim.

Each verified round's lock saves a copy of all the identities. Copying 500,000 took 1.4 s, and a
lock that has over a million to copy, for all the rounds that are due, may be later than three seconds.

## How a round is settled
**Two names are confusable** if they're the same after ignoring separators and case and treating
`0 o`, `1 i l`, `5 s`, `m rn` and `w vv` as alike, or if one swap of neighboring characters then
makes them so. `bac` and `acb` are each confusable with `abc`, but not with each other.

**One claim is stronger than another** if it has a better grade, or else if its publisher has the
lower lot. A lot is the SHA-256 of the text `SEED:PUBLISHER_ID`, in hex, or in a verified round of
`SEED:IDENTITY`. The seed's own SHA-256 is published when the round opens, and the seed when it
closes, so anyone can check a draw.

**Between a publisher's own lookalikes, rank decides,** whatever the grades. The lower waits until
the higher wins or drops out. Against other publishers, each keeps its own grade.

**Claims drop out** if they look like an existing name, a stronger rival that has won, or a higher
choice of their publisher's that has, or if their publisher is sure to fill their quota with names
that they ranked higher. A claim that drops out blocks nobody, so those behind it are revived. If
claims end up waiting for each other in a circle, the strongest in the circle wins, and uses up a
place in its publisher's quota. Only then can a lower choice block a higher one.

**A publisher's sure places are counted down their list,** among the claims that are left. A choice
with no stronger lookalike from another publisher makes one place, together with its own higher
lookalikes, unless one of those is counted already. Choices that one circle's winner could displace
together count once. That winner would knock out its lower lookalikes too, so they make no further
place. The count looks no further than that. Once it reaches what's left of the quota, every lower
claim drops out.

## What's proved, and what isn't
The proofs take the store's word for what its tables do. They say nothing of a request that panics,
which saves nothing, so it's only tested that a round can be closed.

**Proved of every change to the stored data,** by any route, including one that's added later. Nearly
all of these are also checked as the change is saved, in src/rules.stet.
- No awarded name is confusable with another awarded name or an existing one. An award that an admin
  removes from the registry no longer counts.
- Nobody holds more of a round's awards than its quota. In a verified round, that goes for all the
  accounts that shared an identity at the lock, taken together.
- A name is awarded only as its round closes, and only to someone who claimed it. In a verified
  round, they had an identity at the lock.
- Only an admin changes an identity, and never their own. At most ten accounts share one.
- A verified round is given every account's identity as it's locked, and those never change.
- Only an admin changes the registry, or opens, extends or closes a round.
- A round keeps its names, is closed only once it's locked, and never changes its result.
- A round only changes by being extended, locked or closed. That locking and closing leave its terms
  and its seed alone isn't proved.
- An extension only moves the deadline later, to a time in the future, and never once the round is
  locked. It keeps the title, quota, seed, `verified_only` and every claim. The first one saves the
  old deadline as `original_deadline`, and later ones keep that.
- A round is never unlocked, and isn't locked before its deadline, unless it already has a grade.
- Only its publisher changes a claim, and never once the round is locked, or over five minutes after
  the deadline, which is how long a list may wait to be saved.
- A claim is only graded between the lock and closing, by a moderator who has no claim in that round.
- In a verified round, nobody grades if they shared an identity with a claimant at the lock. A claim
  from an account that had no identity isn't graded.

**Proved of meeting the deadline:** the routes save a list, or extend a round, only if the time that
was noted for the request's arrival is before the deadline. That the right time is noted is only tested.

**Proved of what a publisher is told,** from the list that they file to the list that they get back:
- Their claims are stored in the order that they gave, and each is shown with its own outcome.
- Closing gives every claim an outcome, which is `awarded` just if they were given the name, and
  `unverified` just if the round is verified and they had no identity at the lock.
- An existing name that's blamed was in the registry, and is confusable with theirs.
- A rival that's blamed was awarded in this round, to the account that's named, and is confusable.
  `decided_by` is `preference` just if it was higher in their own list, or their identity's one list.
  Otherwise it had a better grade (`evidence`), or was another publisher's, with the same grade and a
  lot that's no higher (`lot`).
- The settlement goes by each claim's name, account, publisher, rank, grade and lot, and the order in
  which it's given them makes no difference. In a verified round, the publisher is the identity at
  the lock, and it's given no claim from an account that had none.

**Proved of grading a publisher at once:** each of their claims in that round that's waiting gets
the grade, and no other claim changes. An unverified claim isn't waiting. The count in the reply is
only tested.

**Proved of secrets:**
- A claim's evidence, rank and grade are read only for its publisher, for the store's own checks, or
  for staff once the round is locked. That it stays secret who claimed which name is only tested.
- The right to read or grade a round's evidence is given only for a member with no claim in it, and
  none from an account that shared their identity at the lock. That the route for reading asks in
  its caller's name is only tested.
- When a moderator looks up or grades one claim, neither the answer nor a refusal depends on any
  rank, or on whether a claim with no evidence, or an unverified one, exists.
- The results that closing saves name an account only beside a name that it won, though they do list
  the names that were claimed. The public page of them doesn't depend on anyone's stored claims,
  outcomes or present identity.
- A round's seed is 32 random bytes, drawn for that round. Until it's closed, its terms show no more
  of the seed than its hash.

**Checked at each closing,** which is refused otherwise: a publisher who is told that their quota is
full does have that many awards, and each account's ranks have no gaps.

**Only tested:**
- Which characters are ignored or count as alike. The proofs take that table as given, and so too
  the order of the grades, that no evidence means `unproven`, and how a lot is worked out.
- Which of a publisher's claims give way to their quota or to their own lookalikes, and so how sure
  places are counted and which claims are revived. The proofs allow any choice. Crowded random rounds, with chains and mixed
  grades, have to match a plain model exactly, and to pass over or block a higher choice only for
  one that's in a circle. Colleagues have to be settled just as their one list would be.
- Which blocker is named if there are several, and how names are grouped into tangles. That the public
  results show every award, with the right winner and identity, and no unverified claim's name.
  Random rounds on the whole server, verified or not, are compared with that model.
- That an extension saves the time that was given, and which refusal it gets.
- The list of identities, the identity that's shown with your claims, and that an identity given after
  the lock doesn't shut a moderator out.
- The rest of secrecy, such as the pages and counts of evidence, and the other routes. The same
  scene is played with a secret and without it, and outsiders have to be sent the same bytes. Other
  tests look for an open round's seed in replies and the log. Nothing checks how long a reply takes.
- That a list or an extension which arrives in time is saved, and counts, even if the server is busy at
  the deadline, unless it gets 503 at once. Its arrival is noted once the server has read it, which took
  up to 0.8 s when 4,500 came at the same instant.
- That an account's lists are saved in the order that they came, however busy the server is.
- Which lists there's room for, and that a full round can be graded and closed. What's set aside for
  a claim comes from measuring. Small servers are filled with the costliest claims until they refuse,
  and slow/many_claims.py, which is run by hand, fills a large one.
- That the lock waits for those requests, that it then comes, and that it outlasts a crash.
- That only an admin appoints staff, and that sign-in finds the right caller and role.
- That valid requests are accepted, and that the routes call the proved code and send its answers.
  Those tests include crashes, races, a round of 20,000 names, 20,000 existing names that all look
  alike, and identities with 500 claims each.
