#!/usr/bin/env python3
# Lets a round's deadline pass while admins' imports keep every other write waiting. A scene
# can't do that, since a change takes none of its simulated time.
import math
import random
import time

from served import call, join, log_in_as_admin, receive, send, start, terms

rng = random.Random(1)


def long_import():
    return {"names": [rng.randbytes(32).hex() for _ in range(20_000)]}


def new_admin(number, admin):
    member = join(number)
    call("PUT", f"/members/{member['name']}/role", {"role": "admin"}, admin)
    return member


# Returns as many imports as it takes this machine about that long to save. The store takes its
# callers in turn, so each has an admin of its own.
def imports_lasting(seconds, admin):
    sample = long_import()
    began = time.monotonic()
    call("POST", "/registry/add", sample, admin)
    count = math.ceil(seconds / (time.monotonic() - began))
    return [(long_import(), new_admin(1000 + number, admin)) for number in range(count)]


def sleep_until(moment):
    time.sleep(max(moment - time.time(), 0))


def listing(names):
    return {"claims": [{"name": name} for name in names]}


def main():
    admin, ann = log_in_as_admin(), join(0)
    imports = imports_lasting(10, admin)
    deadline = time.time() + 5
    round_path = "/rounds/" + call("POST", "/rounds", terms(["vue"], 1, deadline), admin)["id"]
    sleep_until(deadline - 4)
    importing = [send("POST", "/registry/add", body, importer) for body, importer in imports]

    sleep_until(deadline - 2)
    filed = receive(send("PUT", f"{round_path}/claims", listing(["vue"]), ann))
    assert time.time() > deadline, "the claim didn't have to wait, so this shows nothing"
    assert filed == (204, None), filed
    assert all(receive(it)[0] == 200 for it in importing)


server = start()
try:
    main()
finally:
    server.kill()
