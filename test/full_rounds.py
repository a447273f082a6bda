#!/usr/bin/env python3
# Strangers send a verified round more evidence than a small server can hold. A verified publisher
# still has to be able to file, and the round to be graded and closed.
import collections

from filling import file, open_round, told, verify, wait_for_lock, while_open
from served import call, join_many, log_in_as_admin, serving

MEMORY, EVIDENCE = "256M", "e" * 2000

with serving(MEMORY):
    admin = log_in_as_admin()
    ann, bo, *strangers = join_many(2002)
    names = ["react", "vue"] + [f"name{number}x{number}" for number in range(48)]
    path = open_round(names, 1, True, admin)
    for member in (ann, bo):
        verify(member, f"{member['name']}.dev", admin)
        assert file(path, ["react"], None, member) == 204

    statuses = while_open([path], admin, strangers, lambda it: file(path, names, EVIDENCE, it))
    print(dict(collections.Counter(statuses)), flush=True)
    assert file(path, names[1:9], EVIDENCE, bo) == 204, "Bo was kept out"
    assert set(statuses) == {204, 507}
    leaver, *taken = [it for it, status in zip(strangers, statuses) if status == 204]
    assert file(path, [], None, leaver) == 204

    wait_for_lock(path, admin)
    assert call("PUT", f"{path}/evidence/{bo['id']}", {"grade": "weak"}, admin) == {"changed": 8}
    call("POST", f"{path}/close", None, admin)
    assert (told(path, ann)[0], told(path, bo)[0]) == (("react", "awarded"), ("vue", "awarded"))
    assert all(told(path, it) == [(name, "unverified") for name in names] for it in taken)
