# What the scripts that fill rounds have in common.
import time

from served import call, extension, in_parallel, listing, receive, send, terms

# However slow this machine is, a round is kept open until this long after its last list.
SPARE_SECONDS = 6


def open_round(names, quota, is_verified, admin):
    opening = {**terms(names, quota, time.time() + SPARE_SECONDS), "verified_only": is_verified}
    return "/rounds/" + call("POST", "/rounds", opening, admin)["id"]


def verify(member, identity, admin):
    call("PUT", f"/members/{member['name']}/identity", {"identity": identity}, admin)


def file(path, names, evidence, member):
    return receive(send("PUT", f"{path}/claims", listing(names, evidence), member))[0]


# Returns what `work` does for each member, and keeps those rounds open meanwhile.
def while_open(paths, admin, members, work):
    results = []
    for first in range(0, len(members), 50):
        for path in paths:
            call("PUT", f"{path}/deadline", extension(time.time() + SPARE_SECONDS), admin)
        results += in_parallel(work, members[first : first + 50])
    return results


def wait_for_lock(path, admin):
    give_up = time.time() + 60
    while receive(send("GET", f"{path}/evidence?limit=1", None, admin))[0] == 409:
        assert time.time() < give_up, "the round isn't locked"
        time.sleep(0.25)


def told(path, member):
    return [(it["name"], it["outcome"]["type"]) for it in call("GET", f"{path}/claims", member=member)["claims"]]
