# Contested package name round

When a package registry frees thousands of abandoned names, the fastest script shouldn't get them
all. This HTTP service gives them out in **rounds** instead:

1. An admin opens a round, with the names that it releases, a deadline, and a **quota** of names for
   each publisher.
2. Publishers file sealed lists of claims in order of preference, with any evidence of prior use.
3. After the deadline, moderators grade that evidence.
4. An admin closes the round. The names go by evidence and then by lot, no awarded name looks like
   another name in use, and each loser is told what blocked them.

## Running a round
Build the server and start it. The two settings create the first admin.

```sh
stet build
ADMIN_NAME=root ADMIN_PASSWORD='a long password' tmp/main
```

It listens on `HOST` (127.0.0.1) and `PORT` (8080), and keeps its data in the folder `DATA` (data).
Paste this into another terminal. It needs curl 7.82, Python 3 and GNU date, and takes 13 seconds.

```sh
api=127.0.0.1:8080
field() { python3 -c "import json, sys; print(json.load(sys.stdin)['$1'])"; }
root=$(curl -s $api/login --json '{"name": "root", "password": "a long password"}' | field token)
joined=$(curl -s $api/join --json '{"name": "ann", "password": "another password"}')
ann=$(echo "$joined" | field token) ann_id=$(echo "$joined" | field id)

# The admin records that lodash exists, and opens a round that lasts ten seconds.
curl -s -w '\n' $api/registry/add --oauth2-bearer $root --json '{"names": ["lodash"]}'
round=$api/rounds/$(curl -s $api/rounds --oauth2-bearer $root --json '{"title": "Spring",
  "quota": 1, "names": ["l0dash", "left-pad", "vue"],
  "deadline": "'$(date -u -d '+10 seconds' +%FT%TZ)'"}' | field id)

# Ann claims all three names.
curl -s -X PUT $round/claims --oauth2-bearer $ann --json '{"claims": [{"name": "l0dash"},
  {"name": "left-pad", "evidence": "Ours since 2019."}, {"name": "vue"}]}'

# After the deadline, the admin grades her evidence and closes the round.
sleep 13
curl -s -X PUT $round/evidence/$ann_id/left-pad --oauth2-bearer $root --json '{"grade": "strong"}'
curl -s -X POST $round/close --oauth2-bearer $root | field phase

# Ann reads how each claim ended.
curl -s $round/claims --oauth2-bearer $ann |
  python3 -c "import json, sys; [print(json.dumps(it)) for it in json.load(sys.stdin)['claims']]"
```

It prints these answers. Ann gets `left-pad`, since `lodash` blocks her first choice, and that leaves
no room in her quota for the third.

```text
{"changed":1}
closed
{"name": "l0dash", "grade": "unproven", "outcome": {"type": "existing_name", "name": "lodash"}}
{"name": "left-pad", "evidence": "Ours since 2019.", "grade": "strong", "outcome": {"type": "awarded"}}
{"name": "vue", "grade": "unproven", "outcome": {"type": "quota_full"}}
```

## Routes
| Route | Who | What it does |
|-|-|-|
| `POST /join`, `/login` | anyone | Takes `{name, password}`, and returns the account's `id` and a bearer `token` |
| `POST /logout` | signed in | Ends that token's session |
| `PUT /members/:name/role` | admin | Takes a `{role}` of `publisher`, `moderator` or `admin`. Each includes those before it |
| `PUT`, `DELETE /members/:name/identity` | admin | Sets another account's `{identity}`, or removes it |
| `GET /identities` | admin | Lists each `identity` with its `members`, in byte order |
| `POST /registry/add`, `/registry/remove` | admin | Imports or frees `{names}`, exactly as they're spelled |
| `GET /names/:name` | anyone | Says whether the name `exists`, and lists its existing `lookalikes` |
| `POST /rounds` | admin | Opens a round with `{title, quota, deadline, names, verified_only?}` |
| `PUT /rounds/:id/deadline` | admin | Extends the round to a later `{deadline}` |
| `GET /rounds`, `/rounds/:id` | anyone | Shows rounds, newest first, with their terms, `phase` (`claiming`, `grading` or `closed`), `seed_hash`, any `original_deadline`, and once closed, `seed` |
| `GET /rounds/:id/names` | anyone | Lists the released names |
| `PUT /rounds/:id/claims` | signed in | Replaces your list with `{claims: [{name, evidence?}]}`, first choice first. An empty list withdraws |
| `GET /rounds/:id/claims` | signed in | Shows your claims, with each one's `grade` and, once closed, its `outcome` |
| `GET /rounds/:id/evidence` | moderator | Lists the claims that have evidence, or with `?ungraded=true` those that are waiting |
| `PUT /rounds/:id/evidence/:account/:name` | moderator | Gives a claim a `{grade}` of `strong`, `moderate`, `weak` or `unproven` |
| `PUT /rounds/:id/evidence/:account` | moderator | Gives a `{grade}` to all of that account's ungraded evidence, and says how many `changed`, which is 0 for an unknown id |
| `POST /rounds/:id/close` | admin | Settles the round, once all of its evidence is graded |
| `GET /rounds/:id/results` | anyone | Lists each tangle of claimed lookalikes, with its `names` and `awards`, but never who lost |
| `GET /healthz` | anyone | Says whether the server is up |

A `publisher` in a reply is an account's id, and so is `:account`. A refusal is
`{error, message, field?}`. A page is `{items, next}`, and you ask for one with `?from=NEXT` and a
`?limit=` of 1 to 1,000.

An outcome's `type` is `awarded`, `existing_name` (with that `name`), `quota_full`, `unverified` or
`rival`. A `rival` has the winning `name` and `publisher`, and is `decided_by` `evidence`, `lot` or,
if it's a higher choice of your own, `preference`.

## Filing and grading
**Your last accepted list stands.** Your lists are judged in the order in which they reached the
server, whether or not you waited for their answers, and a refused one replaces nothing.

**A round can be extended until its deadline,** any number of times, and the lists stand. An earlier
time gets 400, and the present deadline gets 200 and changes nothing. After the deadline an extension
gets 409 `too_late`, and once the round is closed, 409 `closed`.

**A round is locked** once its deadline has passed and every request that met it is saved, which takes
an idle server at most three seconds. It then never takes a list again, whatever the clock says.
Until the lock, reading evidence, grading and closing get 409 `too_early`.

**Staff who have any claim in a round** get 403 `has_claims` from its evidence routes, so a round
needs a moderator who stays out of it, or withdraws in time. An admin with claims may still extend or
close it. A claim with no evidence is `unproven`, and needs no moderator.

## How a round is settled
**Two names are confusable** if they're the same after ignoring separators and case and treating
`0 o`, `1 i l`, `5 s`, `m rn` and `w vv` as alike, or if one swap of neighboring characters then
makes them so. `bac` and `acb` are each confusable with `abc`, but not with each other.

**One claim is stronger than another** if it has a better grade, or else if its publisher has the
lower lot. A lot is the SHA-256 of the text `SEED:ACCOUNT_ID`, in hex, or in a verified round of
`SEED:IDENTITY`. The seed's own SHA-256 is published when the round opens, and the seed when it
closes, so anyone can check a draw.

**Between a publisher's own lookalikes, rank decides,** whatever the grades. The lower waits until
the higher wins or drops out. Against other publishers, each keeps its own grade.

**A claim drops out** if it looks like an existing name, a stronger rival that has won, or a higher
choice of its publisher's that has. It also drops out if its publisher is sure to fill their quota
with higher choices. It then blocks nobody, so the claims behind it are revived.

**Sure places are counted down a publisher's list,** among the claims that are left. A choice with no
stronger lookalike from another publisher makes one place, together with its own higher lookalikes,
unless one of those is counted already. Choices that one circle's winner could displace together
count once, and that winner's lower lookalikes make no further place. The count looks no further
than that.

**If claims wait for each other in a circle,** the strongest in it wins. Only then can your lower
choice block a higher one, or fill your quota in place of a name that nobody else claimed.

## Verified rounds
In an ordinary round, one account is one publisher. Anyone may sign up, so someone who opens several
accounts multiplies their quota and their lots, and a moderator could claim through a second account.

Against that, open the round with `verified_only`, and give each known account an **identity**, such
as `acme.com`. The service takes the admin's word for who is who. It checks no domain, and can't tell
that two identities are one person, or that a moderator works for a claimant.

Anyone may still file, and the round goes by the identities as they stand at its lock, not at its
deadline. Your claims show your present `identity` until then, and afterwards the one that counts.

- **An account with no identity** is told `unverified` for every claim. Those claims block nobody,
  aren't shown to moderators or in the results, and don't hold up closing.
- **Accounts that share an identity are one publisher,** with one quota, one lot and one list. That
  has all their first choices, then all their second choices, and so on, with ties going by account
  name in byte order. Each account still files, is graded and wins by itself, and its awards show the
  `identity`.
- **Staff** also get `has_claims` if an account that shared their identity at the lock has a claim.

## What to know before you rely on it
- Admins are trusted. One can knock out a rival by importing a lookalike of their name, or grade a
  colleague by changing an identity before the lock.
- An admin can't be dismissed, no password can be changed, and no account can be deleted.
- Accounts can have lookalike names, and nothing confirms a name that's an email address. Ask someone
  which account is theirs before you give it a role or an identity.
- A round can't be canceled, or edited apart from extending it. It can't release a name that's still
  in the registry, which each awarded name joins.
- A name that's in two rounds is settled by the first to close, even in favor of a moderator who read
  its evidence in the other.
- An import that has a lookalike of an awarded name is refused whole, with 409 `confusable`, and a
  name whose import was refused isn't protected. To record it, remove the award from the registry and
  then import both names. Removing a name leaves past results as they were.
- A round can look shut while its extension waits to be saved.
- Through a circle, an unrelated publisher's lot can decide which name you get.
- A build from before there were extensions refuses data that has one.

## Limits
A name has up to 64 ASCII letters, digits and `-_.`, with no separator at either end. A round or an
import has up to 20,000 names, a title up to 200 characters, and a quota is 1 to 50. A list has up to
50 claims, each with up to 2,000 bytes of evidence. An identity has up to 100 lowercase ASCII letters,
digits, `-` and `.`. Ten accounts may share one, and an eleventh gets 409 `identity_full`.

Other writes wait for a closing, which took 3 to 6 s for 250,000 claims, and up to 50 s and 7 GiB for
the fullest round. A lock may be late if it has over a million identities to record.

The other limits go by the server's memory, which is `STET_MEMORY`, or else all that its machine or
container has. **They depend on who came first,** and accounts with no identity are refused first.

### Room for claims
Until its round is closed, each claim has 5,000 bytes set aside, plus twice the size of its evidence.
A list that there's no room for gets 507 `memory`. These limits never refuse a withdrawal, or a list
that's no larger than the one that it replaces.

| A list is taken from | While unclosed rounds' claims fit in | And with all else in use, in | And its round has at most |
|-|-|-|-|
| An account with no identity | 1/3 of the memory | 1/2 of the memory | 1,200,000 claims |
| An account that has one | 1/2 of the memory | 7/10 of the memory | 1,800,000 claims |

So 256 MiB holds about 17,800 claims with no evidence, or 26,800 from accounts that have an identity.
While an account's share is overdrawn, its lists' `idempotency-key` is ignored.

A 507 may tell anyone how full the server is, though not who claimed what. Sign-ups have no limit but
their rate from each address, so they can still fill the memory, as imports can, and a closing then
needs more. So may a round that was filled before there were these limits, and one with well over
five million claims can't be closed.

### Requests that wait
Only so many requests may wait, as they do behind an import or a closing, and any more get 503
`unavailable` at once. The server has 6 slots for each MiB, up to 100,000, or about 3/8 of
`ulimit -Hn` if that's fewer. Each request below takes one slot, and 48,000 bytes plus three times its
body.

| A request is let in | While all that are waiting fit in | Short ones, with 512 MiB |
|-|-|-|
| A list from an account with no identity | 2/3 of the slots, and 1/4 of the memory | 2,048 |
| A sign-up or a login | 3/4 of the slots, and 9/32 of the memory | 2,304 |
| Any other list, or an extension | 5/6 of the slots, and 5/16 of the memory | 2,560 |

While over half of the memory is in use, a sudden burst of any requests may also get 503. A request
arrives when the server has read it, which took up to 0.8 s when 4,500 came at once.

## What's proved, and what's only tested
`stet prove` checks the proofs, and `stet test --thorough --scripts` runs the tests. The proofs trust
the store that keeps the data, and say nothing of a request that panics, which saves nothing.

**These are proved:**
- No awarded name is confusable with another awarded or existing name. An award that an admin removes
  from the registry no longer counts.
- A name is awarded only at closing, to an account that claimed it, and no publisher exceeds the quota.
  In a verified round, the winner had an identity at the lock.
- Every claim gets an outcome, which is `awarded` just if it won, and `unverified` just if it took no
  part. An existing name or a rival that's blamed really is in the way, for the reason that's given.
- The order in which the settlement is given the claims makes no difference.
- Only an admin changes the registry or an identity, or opens, extends or closes a round.
- A deadline only moves later, and never after the lock. A lock is never undone, and a round's names,
  its identities at the lock and its result never change.
- Only you change your list, and only if its noted time of arrival was before the deadline. Claims are
  graded only between the lock and closing, by staff with no claim in the round, and in a verified
  round none under their identity.
- A claim's evidence, rank and grade are read only for its own account, for the store's checks, or
  for staff after the lock. Looking up or grading one claim tells a moderator nothing of ranks, or of
  claims that have no evidence or are unverified.
- The saved results name only winners. A round's seed is random, and its terms show only the seed's
  hash until it's closed.

That a publisher who is told `quota_full` has a full quota is checked at each closing.

**The rest is only tested,** including:
- Which characters count as alike, the order of the grades, and how a lot is worked out.
- Who wins, which includes sure places, circles and revived claims, and which blocker is named.
  Crowded random rounds have to match a plain model, in their public results too.
- That it stays secret who claimed which name. Nothing checks what a reply's timing gives away.
- That a busy server notes the right time of arrival, saves lists in order and then locks the round,
  and that locking and closing leave the round's terms and seed alone.
- The limits on memory, and that a full round can be closed. The largest case is slow/many_claims.py,
  which is run by hand.
- That sign-in finds the right caller and role, that valid requests are accepted, and that the routes
  call the proved code and send its answers, through crashes and races too.
