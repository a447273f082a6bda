#!/usr/bin/env python3
# Fills a small server's rounds until it refuses, with whatever costs it most to keep or to settle.
# Strangers go first, and have to leave room for verified publishers. All that was taken then has to
# be graded and closed. The optional arguments are the memory in MiB and the seeds to draw from.
import collections
import itertools
import random
import sys
import time

from clients import (
    SPARE_SECONDS, close_round, file, join_many, log_in_as_admin, open_round, set_identity, told, wait_for_lock,
    while_open,
)
from served import call, in_parallel, serving

MIB, *SEEDS = map(int, sys.argv[1:] or [128, 11, 12])
GRADES = ["strong", "moderate", "weak", "unproven"]


# Each of a round's costly names may be awarded, and each of its lookalikes is like all the others.
def draw_round(rng):
    letters = rng.choice(["mw", "mw", "aA"])
    names = list({"".join(rng.choices(letters, k=64)): None for _ in range(min(MIB * 50, 20_000))})
    return names, rng.choice([None, None, "e", "e" * 1100, "e" * 2000]), rng.random() < 0.5


def fill(rng, admin, strangers, verified):
    drawn = [draw_round(rng) for _ in range(rng.randint(1, 3))]
    rounds = {}
    for names, evidence, is_verified in drawn:
        rounds[open_round(names, 50, time.time() + SPARE_SECONDS, admin, is_verified)] = names, evidence
    print([(names[0][:4], len(evidence or ""), is_verified) for names, evidence, is_verified in drawn], flush=True)
    lists, starts = {}, {path: itertools.count(0, 50) for path in rounds}

    def file_everywhere(member):
        statuses = []
        for path, (names, evidence) in rounds.items():
            start = next(starts[path])
            choices = [names[(start + rank) % len(names)] for rank in range(50)]
            statuses.append(file(path, choices, member, evidence))
            lists[path, member["id"]] = choices if statuses[-1] == 204 else []
        return statuses

    for members in (strangers, verified):
        statuses = collections.Counter(itertools.chain(*while_open(rounds, admin, members, file_everywhere)))
        print(dict(statuses), flush=True)
        assert statuses.keys() <= {204, 507} and statuses[204] >= MIB // 10, statuses

    # Even now, anyone may reorder their list or withdraw it.
    for (path, (_, evidence)), member in itertools.product(rounds.items(), strangers[:2] + verified[:2]):
        lists[path, member["id"]] = lists[path, member["id"]][::-1] if rng.random() < 0.5 else []
        assert file(path, lists[path, member["id"]], member, evidence) == 204
    return list(rounds), lists


def settle(rng, admin, members, path, lists):
    wait_for_lock(path, admin, seconds=50)
    claimants = [it for it in members if lists[path, it["id"]]]
    in_parallel(lambda it: call("PUT", f"{path}/evidence/{it['id']}", {"grade": rng.choice(GRADES)}, admin), claimants)
    close_round(path, admin)
    assert all([name for name, _ in told(path, it)] == lists[path, it["id"]] for it in members)


def try_seed(seed):
    rng = random.Random(seed)
    with serving(f"{MIB}M") as server:
        admin, members = log_in_as_admin(), join_many(MIB * 10)
        strangers, verified = members[: MIB * 8], members[MIB * 8 :]
        for number, member in enumerate(verified):
            set_identity(member, f"team{number // 10}.".ljust(100, "x"), admin)

        # The registry may have a good part of the memory already.
        for _ in range(rng.choice([0, MIB // 12])):
            call("POST", "/registry/add", {"names": [rng.randbytes(32).hex() for _ in range(5000)]}, admin)
        paths, lists = fill(rng, admin, strangers, verified)
        settle(rng, admin, members, paths[0], lists)

        server.restart()
        for path in paths[1:]:
            settle(rng, admin, members, path, lists)
    assert not any(lists[path, it["id"]] for path in paths for it in (strangers[-1], verified[-1])), "it never filled up"


for seed in SEEDS:
    try_seed(seed)
