#!/usr/bin/env python3
# A crowd of requests reaches a small server just before a deadline, while an import keeps every
# write waiting. None that came in time may be told that it's late.
import collections
import hashlib
import time

from served import (
    call, end_of, extension, join_many, keep_busy, listing, log_in_as_admin, long_imports, send, serving, sleep_until, terms,
)


def open_rounds(admin, deadline):
    return ["/rounds/" + call("POST", "/rounds", terms(["react"], 1, deadline), admin)["id"] for _ in range(2)]


def rush_of_publishers():
    admin = log_in_as_admin()
    latecomer, *publishers = join_many(2001)
    imports, deadline = long_imports(admin), time.time() + 6
    path, other = open_rounds(admin, deadline)
    with keep_busy(imports):
        lists = [send("PUT", f"{path}/claims", listing(["react"]), it) for it in publishers]
        extending = send("PUT", f"{other}/deadline", extension(deadline + 3600), admin)
    sleep_until(deadline + 1)
    late = send("PUT", f"{path}/claims", listing(["react"]), latecomer)
    endings = collections.Counter(end_of(it) for it in lists), end_of(extending), end_of(late)
    assert endings == ({204: 2000}, 200, "too_late"), endings

    time.sleep(3)
    seed = call("POST", f"{path}/close", None, admin)["seed"]
    publishers.sort(key=lambda it: hashlib.sha256(f"{seed}:{it['id']}".encode()).digest())
    told = [call("GET", f"{path}/claims", member=it)["claims"][0]["outcome"] for it in publishers]
    beaten = {"type": "rival", "name": "react", "publisher": publishers[0]["id"], "decided_by": "lot"}
    assert told == [{"type": "awarded"}] + [beaten] * 1999


with serving("512M"):
    rush_of_publishers()
