#!/usr/bin/env python3
# Takes the built server through a round of the most names, each of the greatest length, and checks
# the result with its own idea of which names are confusable. The optional argument is the number of
# publishers, who each file the most claims.
import collections
import hashlib
import random
import sys
import time

from clients import claims_of, close_round, join, log_in_as_admin, open_round, wait_for_lock
from served import call, serving, timed

NAMES, LENGTH, CLAIMS, QUOTA = 20_000, 64, 50, 5
PUBLISHERS = int(sys.argv[1]) if len(sys.argv) > 1 else 60
GRADES = ["strong", "moderate", "weak", "unproven"]
rng = random.Random(1)


def every_item(path, member=None):
    cursor = ""
    while cursor is not None:
        page = call("GET", f"{path}?limit=1000&from={cursor}", member=member)
        yield from page["items"]
        cursor = page["next"]


# The names here use only one pair of lookalikes, and no letter that's read as two.
def spellings(name):
    plain = name.replace("0", "o")
    return {plain} | {swap(plain, at) for at in range(len(plain) - 1)}


def swap(name, at):
    return name[:at] + name[at + 1] + name[at] + name[at + 2 :]


def random_name():
    return "".join(rng.choices("abcdefghjko", k=LENGTH))


# Returns released names in chains of ten lookalikes, and existing names, some of them like those.
def make_names():
    released = {}
    while len(released) < NAMES:
        if len(released) % 10 == 0:
            name = random_name()
        name = swap(name, rng.randrange(LENGTH - 1))
        released[name] = None
    released = list(released)
    existing = [name.replace("o", "0") for name in released[::40] if "o" in name]
    return released, existing + [random_name() for _ in range(NAMES - len(existing))]


def check(round_path, seed, publishers, existing):
    tangles = list(every_item(f"{round_path}/results"))
    winners = {award["name"]: award["publisher"] for tangle in tangles for award in tangle["awards"]}
    in_use = set(winners) | {name.replace("0", "o") for name in existing}
    assert all(spellings(name) & in_use == {name} for name in winners)
    assert len(in_use) == len(winners) + len(existing)

    held = collections.Counter(winners.values())
    assert max(held.values()) == QUOTA
    filed = {it["id"]: claims_of(round_path, it) for it in publishers}
    strength = {
        (id, claim["name"]): (GRADES.index(claim["grade"]), hashlib.sha256(f"{seed}:{id}".encode()).digest(), rank)
        for id, claims in filed.items()
        for rank, claim in enumerate(claims)
    }

    endings = collections.Counter()
    for id, claims in filed.items():
        for claim in claims:
            name, outcome = claim["name"], claim["outcome"]
            endings[outcome["type"]] += 1
            assert (outcome["type"] == "awarded") == (winners.get(name) == id)
            if "name" in outcome:
                assert outcome["name"].replace("0", "o") in spellings(name)
            if outcome["type"] == "existing_name":
                assert outcome["name"] in existing
            elif outcome["type"] == "rival":
                assert winners[outcome["name"]] == outcome["publisher"]
                theirs, ours = strength[outcome["publisher"], outcome["name"]], strength[id, name]
                if outcome["publisher"] == id and theirs[2] < ours[2]:
                    assert outcome["decided_by"] == "preference"
                else:
                    assert theirs[:2] < ours[:2]
                    assert outcome["decided_by"] == ("evidence" if theirs[0] < ours[0] else "lot")
            elif outcome["type"] == "quota_full":
                assert held[id] == QUOTA
    print(dict(endings))
    assert len(endings) == 4


def main(server):
    released, existing = make_names()
    admin = log_in_as_admin()
    publishers = [join(number) for number in range(PUBLISHERS)]
    with timed("import"):
        call("POST", "/registry/add", {"names": existing}, admin)

    deadline = time.time() + 15 + PUBLISHERS * 0.015
    with timed("opening"):
        round_path = open_round(released, QUOTA, deadline, admin)
    for number, publisher in enumerate(publishers):
        claims = [{"name": name} for name in rng.sample(released[: PUBLISHERS * 10], CLAIMS)]

        # The first publisher sends the largest body that can be valid.
        for claim in claims if number == 0 else rng.sample(claims, 5):
            claim["evidence"] = "\x01" * 2000 if number == 0 else "I wrote it."
        call("PUT", f"{round_path}/claims", {"claims": claims}, publisher)
    assert sorted(every_item(f"{round_path}/names")) == sorted(released)

    wait_for_lock(round_path, admin)
    with timed("grading a whole list"):
        graded = call("PUT", f"{round_path}/evidence/{publishers[0]['id']}", {"grade": "weak"}, admin)
    assert graded == {"changed": CLAIMS}
    for item in every_item(f"{round_path}/evidence", admin):
        path = f"{round_path}/evidence/{item['publisher']}/{item['name']}"
        call("PUT", path, {"grade": rng.choice(GRADES)}, admin)
    with timed("closing"):
        seed = close_round(round_path, admin)

    # The result is really on the disk.
    server.restart()
    check(round_path, seed, publishers, set(existing))
    with timed("removal"):
        assert call("POST", "/registry/remove", {"names": existing}, admin)["changed"] == NAMES
    assert server.shut_down() == 0


with serving() as server:
    main(server)
