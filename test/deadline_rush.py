#!/usr/bin/env python3
# A crowd of requests reaches a small server just before a deadline, while an import keeps every
# write waiting. None that came in time may be told that it's late.
import collections
import hashlib
import random
import time

from busy import keep_busy, long_imports
from clients import (
    claims_of, close_round, join_many, log_in_as_admin, open_round, send_extension, send_list, set_identity,
    wait_for_lock,
)
from served import PASSWORD, end_of, has_ended, send, serving, sleep_until

rng = random.Random(1)


def open_rounds(admin, deadline):
    return [open_round(["react"], 1, deadline, admin) for _ in range(2)]


def rush_of_publishers():
    admin = log_in_as_admin()
    latecomer, *publishers = join_many(2001)
    imports, deadline = long_imports(admin), time.time() + 6
    path, other = open_rounds(admin, deadline)
    with keep_busy(imports):
        lists = [send_list(path, ["react"], it) for it in publishers]
        extending = send_extension(other, deadline + 3600, admin)
    assert time.time() < deadline, "the script itself was late"
    sleep_until(deadline + 1)
    late = send_list(path, ["react"], latecomer)
    endings = collections.Counter(end_of(it) for it in lists), end_of(extending), end_of(late)
    assert endings == ({204: 2000}, 200, "too_late"), endings

    wait_for_lock(path, admin)
    seed = close_round(path, admin)
    publishers.sort(key=lambda it: hashlib.sha256(f"{seed}:{it['id']}".encode()).digest())
    outcomes = [claims_of(path, it)[0]["outcome"] for it in publishers]
    beaten = {"type": "rival", "name": "react", "publisher": publishers[0]["id"], "decided_by": "lot"}
    assert outcomes == [{"type": "awarded"}] + [beaten] * 1999


# Strangers send more of these kinds of request than can wait. Each has to get an idle server's answer,
# or else 503 at once. They mustn't keep out a verified publisher or an admin who comes after them.
def crowd_of(kinds):
    admin = log_in_as_admin()
    bo, *strangers = join_many(200)
    set_identity(bo, "bo.dev", admin)
    imports, deadline = long_imports(admin), time.time() + 6
    path, other = open_rounds(admin, deadline)

    # A large list names what wasn't released, so that it takes no room.
    def request(kind, number):
        if kind == "sign-up":
            login = {"name": f"new{number}", "password": PASSWORD}
            return send("POST", "/join", login), 200
        count = {"small": 0, "middling": 30, "large": 49}[kind]
        names, evidence = ["react"] + ["koa"] * count, "e" * 2000 if count else None
        return send_list(path, names, rng.choice(strangers), evidence), "not_released" if count else 204

    with keep_busy(imports):
        crowd = [request(rng.choice(kinds), number) for number in range(1700)]
        time.sleep(1)
        known = [send_list(path, ["react"], bo)]
        known += [send_extension(other, deadline + 3600, admin)]
        at_once = [has_ended(connection) for connection, _ in crowd]
    assert time.time() < deadline, "the script itself was late"

    # The extension may still be waiting, but it came first.
    sleep_until(deadline + 0.2)
    known += [send_list(other, ["react"], bo)]
    endings = collections.Counter()
    for (connection, usual), is_prompt in zip(crowd, at_once):
        ending = end_of(connection)
        endings["usual" if ending == usual else "turned away" if ending == "unavailable" and is_prompt else ending] += 1
    print(kinds, dict(endings), flush=True)
    assert endings.keys() == {"usual", "turned away"}, endings
    endings = [end_of(it) for it in known]
    assert endings == [204, 200, 204], endings


with serving("512M"):
    rush_of_publishers()
for kinds in [["small", "sign-up"], ["small", "middling", "large"], ["large"]]:
    with serving("256M"):
        crowd_of(kinds)
