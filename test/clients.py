# The steps that the scripts share, as each kind of caller. A member is what signing up or logging in
# returned, a round is known by its path, and a deadline is in seconds since 1970.
import datetime
import time

from served import PASSWORD, call, end_of, in_parallel, receive, send, sleep_until

# However slow this machine is, `while_open` keeps a round open until this long after its last list.
SPARE_SECONDS = 6


def log_in_as_admin():
    return call("POST", "/login", {"name": "root", "password": PASSWORD})


def join(number):
    # The server limits the sign-ups from one address.
    login = {"name": f"p{number}", "password": PASSWORD}
    return call("POST", "/join", login, address=f"127.{number // 100_000}.0.{1 + number % 100_000 // 500}")


def join_many(count):
    return in_parallel(join, range(count))


def new_admin(number, admin):
    member = join(number)
    call("PUT", f"/members/{member['name']}/role", {"role": "admin"}, admin)
    return member


def set_identity(member, identity, admin):
    call("PUT", f"/members/{member['name']}/identity", {"identity": identity}, admin)


def remove_identity(member, admin):
    call("DELETE", f"/members/{member['name']}/identity", None, admin)


def as_text(deadline):
    return datetime.datetime.fromtimestamp(deadline, datetime.timezone.utc).isoformat()


def open_round(names, quota, deadline, admin, verified_only=False):
    terms = {"title": "Spring", "quota": quota, "names": names, "deadline": as_text(deadline)}
    return "/rounds/" + call("POST", "/rounds", {**terms, "verified_only": verified_only}, admin)["id"]


def send_extension(path, deadline, admin):
    return send("PUT", f"{path}/deadline", {"deadline": as_text(deadline)}, admin)


# Returns what `work` does for each member, and keeps those rounds open meanwhile.
def while_open(paths, admin, members, work):
    results = []
    for first in range(0, len(members), 50):
        for path in paths:
            assert end_of(send_extension(path, time.time() + SPARE_SECONDS, admin)) == 200
        results += in_parallel(work, members[first : first + 50])
    return results


def listing(names, evidence=None):
    return {"claims": [{"name": name, "evidence": evidence} for name in names]}


def send_list(path, names, member, evidence=None, key=None):
    return send("PUT", f"{path}/claims", listing(names, evidence), member, key=key)


# Sends a list, and returns its status.
def file(path, names, member, evidence=None):
    return receive(send_list(path, names, member, evidence))[0]


# An idle server has to lock a round within three seconds of its deadline.
def wait_for_lock(path, admin, seconds=3):
    sleep_until(datetime.datetime.fromisoformat(call("GET", path)["deadline"].replace("Z", "+00:00")).timestamp())
    give_up = time.time() + seconds
    while end_of(send("GET", f"{path}/evidence?limit=1", None, admin)) == "too_early":
        assert time.time() < give_up, "the round isn't locked"
        time.sleep(0.1)


# Returns the round's seed.
def close_round(path, admin):
    return call("POST", f"{path}/close", None, admin)["seed"]


def claims_of(path, member):
    return call("GET", f"{path}/claims", member=member)["claims"]


def claimed(path, member):
    return [claim["name"] for claim in claims_of(path, member)]


# Each name that a member claimed in a closed round, with how it ended.
def told(path, member):
    return [(claim["name"], claim["outcome"]["type"]) for claim in claims_of(path, member)]
