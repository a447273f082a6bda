#!/usr/bin/env python3
# Strangers send a verified round more evidence than a small server can hold. A verified publisher
# still has to be able to file, and the round to be graded and closed.
import collections
import json
import time

from clients import (
    SPARE_SECONDS, close_round, file, join_many, listing, log_in_as_admin, open_round, set_identity, told,
    wait_for_lock, while_open,
)
from served import call, connect, end_of, send_on, serving

MEMORY, EVIDENCE = "256M", "e" * 2000

with serving(MEMORY):
    admin = log_in_as_admin()
    ann, bo, *strangers = join_many(2002)
    names = ["react", "vue"] + [f"name{number}x{number}" for number in range(48)]
    path = open_round(names, 1, time.time() + SPARE_SECONDS, admin, verified_only=True)
    for member in (ann, bo):
        set_identity(member, f"{member['name']}.dev", admin)
        assert file(path, ["react"], member) == 204

    statuses = while_open([path], admin, strangers, lambda it: file(path, names, it, EVIDENCE))
    print(dict(collections.Counter(statuses)), flush=True)
    assert file(path, names[1:9], bo, EVIDENCE) == 204, "Bo was kept out"
    assert set(statuses) == {204, 507}
    leaver, *taken = [it for it, status in zip(strangers, statuses) if status == 204]
    assert file(path, [], leaver) == 204

    wait_for_lock(path, admin, seconds=50)
    assert call("PUT", f"{path}/evidence/{bo['id']}", {"grade": "weak"}, admin) == {"changed": 8}
    close_round(path, admin)
    assert (told(path, ann)[0], told(path, bo)[0]) == (("react", "awarded"), ("vue", "awarded"))
    assert all(told(path, it) == [(name, "unverified") for name in names] for it in taken)

# When they all come at once, their connections take memory too.
with serving(MEMORY):
    admin, members = log_in_as_admin(), join_many(1020)
    verified, strangers = members[:20], members[20:]
    for member in verified:
        set_identity(member, f"{member['name']}.dev", admin)
    path = open_round(names, 1, time.time() + 3600, admin, verified_only=True)
    for _ in range(3):
        rush, text = [connect() for _ in strangers * 2], json.dumps(listing(names, EVIDENCE))
        for connection, stranger in zip(rush, strangers * 2):
            send_on(connection, "PUT", f"{path}/claims", text, stranger)
        assert {end_of(it) for it in rush} <= {204, "memory", "unavailable"}
    assert [file(path, names, it, EVIDENCE) for it in verified] == [204] * 20, "they were kept out"
