#!/usr/bin/env python3
# Accounts with no identity each claim 50 names in an ordinary round, until long after it's full. It
# has to take a million claims, and then close. This takes minutes, so run it by hand, in an empty
# folder, with PROGRAM and PORT set. The optional arguments are the memory and the number of accounts.
import collections
import pathlib
import random
import string
import sys
import time

sys.path.append(str(pathlib.Path(__file__).resolve().parent.parent / "test"))
from served import call, in_parallel, join_many, listing, log_in_as_admin, receive, send, serving, sleep_until, terms

MEMORY, ACCOUNTS = (sys.argv[1], int(sys.argv[2])) if len(sys.argv) > 1 else ("23G", 200_000)


def ask(method, path, body, member):
    return receive(send(method, path, body, member))


with serving(MEMORY):
    admin, accounts = log_in_as_admin(), join_many(ACCOUNTS)
    names = list({"".join(random.choices(string.ascii_lowercase, k=12)) for _ in range(20_000)})
    deadline = time.time() + 20 + ACCOUNTS * 0.0015
    path = "/rounds/" + call("POST", "/rounds", terms(names, 5, deadline), admin)["id"]
    statuses = in_parallel(lambda it: ask("PUT", f"{path}/claims", listing(random.sample(names, 50)), it)[0], accounts)
    print(dict(collections.Counter(statuses)), flush=True)
    assert statuses.count(204) >= 20_000 and set(statuses) <= {204, 507}

    sleep_until(deadline + 3)
    began = time.monotonic()
    call("POST", f"{path}/close", None, admin)
    print(f"closing: {time.monotonic() - began:.1f} s", flush=True)
    settled = in_parallel(lambda it: sum("outcome" in claim for claim in ask("GET", f"{path}/claims", None, it)[1]["claims"]), accounts)
    assert settled == [50 if status == 204 else 0 for status in statuses]
