#!/usr/bin/env python3
# Takes the built server through a verified round in which each identity has the most accounts, and
# each account the most claims. The accounts with no identity all send evidence, which staff mustn't
# see or wait for. The optional arguments are the numbers of identities and of those other accounts.
import collections
import hashlib
import random
import sys
import time

from clients import close_round, file, join, log_in_as_admin, open_round, remove_identity, set_identity, wait_for_lock
from served import call, serving, timed

ACCOUNTS, CLAIMS, QUOTA = 10, 50, 50
IDENTITIES, UNVERIFIED = map(int, sys.argv[1:]) if len(sys.argv) > 1 else (12, 100)
rng = random.Random(1)


# No two of these names look alike, and no claim that counts has evidence. So the identities take
# turns by lot, and each goes down its one list.
def expected_outcomes(seed, teams):
    outcomes, taken = {}, set()
    for identity in sorted(teams, key=lambda it: hashlib.sha256(f"{seed}:{it}".encode()).digest()):
        by_name, won = sorted(teams[identity], key=lambda it: it["name"].encode()), 0
        for rank in range(CLAIMS):
            for member in by_name:
                name = member["list"][rank]
                ending = "rival" if name in taken else "awarded" if won < QUOTA else "quota_full"
                outcomes[member["id"], name] = ending
                if ending == "awarded":
                    taken.add(name)
                    won += 1
    return outcomes


def main(server):
    admin = log_in_as_admin()
    members = [join(number) for number in range(IDENTITIES * ACCOUNTS + UNVERIFIED)]
    rng.shuffle(members)
    teams = {f"team{number}.".ljust(100, "x"): members[number::IDENTITIES][:ACCOUNTS] for number in range(IDENTITIES)}
    for identity, team in teams.items():
        for member in team:
            member["identity"] = identity
            set_identity(member, identity, admin)
    with timed("listing identities"):
        listed = call("GET", "/identities?limit=1000", None, admin)["items"]
    assert listed == [{"identity": it, "members": sorted(m["name"] for m in teams[it])} for it in sorted(teams)[:1000]]

    names = ["".join(rng.choices("abcdefghjk", k=64)) for _ in range(min(IDENTITIES * 60, 20_000))]
    deadline = time.time() + 10 + len(members) * 0.01
    with timed("opening"):
        path = open_round(names, QUOTA, deadline, admin, verified_only=True)
    for member in members:
        member["list"] = rng.sample(names, CLAIMS)
        evidence = None if "identity" in member else "I wrote it."
        assert file(path, member["list"], member, evidence) == 204

    wait_for_lock(path, admin)
    with timed("listing evidence"):
        assert call("GET", f"{path}/evidence", None, admin) == {"items": [], "next": None}

    # The identities at the lock are really on the disk.
    for member in members[:ACCOUNTS]:
        remove_identity(member, admin)
    server.restart()

    with timed("closing"):
        seed = close_round(path, admin)
    expected = expected_outcomes(seed, teams)
    endings = collections.Counter()
    for member in members:
        filed = call("GET", f"{path}/claims", member=member)
        assert filed.get("identity") == member.get("identity")
        outcomes = [claim["outcome"]["type"] for claim in filed["claims"]]
        assert outcomes == [expected.get((member["id"], name), "unverified") for name in member["list"]]
        endings.update(outcomes)
    print(dict(endings))
    assert len(endings) == 4


with serving() as server:
    main(server)
