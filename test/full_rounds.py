#!/usr/bin/env python3
# Files more claims than a small server can hold. Whatever it takes, it has to be able to grade and
# close, and strangers have to leave room for verified publishers.
import collections
import time

from served import call, extension, in_parallel, join_many, listing, log_in_as_admin, receive, send, serving, terms

MEMORY, EVIDENCE, SPARE = "256M", "e" * 2000, 6


def file(path, names, evidence, member):
    return receive(send("PUT", f"{path}/claims", listing(names, evidence), member))[0]


# Returns the status of each one's list. However slow this machine is, the rounds stay open until
# a few seconds after the last.
def file_all(paths, admin, members, file_one):
    statuses = []
    for first in range(0, len(members), 50):
        for path in paths:
            call("PUT", f"{path}/deadline", extension(time.time() + SPARE), admin)
        statuses += in_parallel(file_one, members[first : first + 50])
    return statuses


def open_round(names, quota, is_verified, admin):
    opening = {**terms(names, quota, time.time() + SPARE), "verified_only": is_verified}
    return "/rounds/" + call("POST", "/rounds", opening, admin)["id"]


def wait_for_lock(path, admin):
    give_up = time.time() + 60
    while receive(send("GET", f"{path}/evidence?limit=1", None, admin))[0] == 409:
        assert time.time() < give_up, "the round isn't locked"
        time.sleep(0.25)


def told(path, member):
    return [(it["name"], it["outcome"]["type"]) for it in call("GET", f"{path}/claims", member=member)["claims"]]


def verify(member, identity, admin):
    call("PUT", f"/members/{member['name']}/identity", {"identity": identity}, admin)


def strangers_in_a_verified_round():
    with serving(MEMORY):
        admin = log_in_as_admin()
        ann, bo, *strangers = join_many(2002)
        names = ["react", "vue"] + [f"name{number}x{number}" for number in range(48)]
        path = open_round(names, 1, True, admin)
        for member in (ann, bo):
            verify(member, f"{member['name']}.dev", admin)
            assert file(path, ["react"], None, member) == 204

        statuses = file_all([path], admin, strangers, lambda it: file(path, names, EVIDENCE, it))
        print(dict(collections.Counter(statuses)), flush=True)
        assert file(path, names[1:9], EVIDENCE, bo) == 204, "Bo was kept out"
        assert set(statuses) == {204, 507}
        leaver, *taken = [it for it, status in zip(strangers, statuses) if status == 204]
        assert file(path, [], None, leaver) == 204

        wait_for_lock(path, admin)
        assert call("PUT", f"{path}/evidence/{bo['id']}", {"grade": "weak"}, admin) == {"changed": 8}
        call("POST", f"{path}/close", None, admin)
        assert (told(path, ann)[0], told(path, bo)[0]) == (("react", "awarded"), ("vue", "awarded"))
        assert all(told(path, it) == [(name, "unverified") for name in names] for it in taken)


strangers_in_a_verified_round()
