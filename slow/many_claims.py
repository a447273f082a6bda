#!/usr/bin/env python3
# Accounts with no identity each claim 50 names in an ordinary round, until long after it's full. It
# has to take a million claims, and then close. This takes minutes, so run it by hand, in an empty
# folder, with PROGRAM and PORT set. The optional arguments are the memory and the number of accounts.
import collections
import pathlib
import random
import string
import sys
import time

sys.path.append(str(pathlib.Path(__file__).resolve().parent.parent / "test"))
from clients import close_round, file, join_many, log_in_as_admin, open_round, told, wait_for_lock
from served import in_parallel, serving, timed

MEMORY, ACCOUNTS = (sys.argv[1], int(sys.argv[2])) if len(sys.argv) > 1 else ("23G", 200_000)

with serving(MEMORY):
    admin, accounts = log_in_as_admin(), join_many(ACCOUNTS)
    names = list({"".join(random.choices(string.ascii_lowercase, k=12)) for _ in range(20_000)})
    deadline = time.time() + 20 + ACCOUNTS * 0.0015
    path = open_round(names, 5, deadline, admin)
    statuses = in_parallel(lambda it: file(path, random.sample(names, 50), it), accounts)
    print(dict(collections.Counter(statuses)), flush=True)
    assert statuses.count(204) >= 20_000 and set(statuses) <= {204, 507}

    wait_for_lock(path, admin)
    with timed("closing"):
        close_round(path, admin)
    settled = in_parallel(lambda it: len(told(path, it)), accounts)
    assert settled == [50 if status == 204 else 0 for status in statuses]
