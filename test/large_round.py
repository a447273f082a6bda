#!/usr/bin/env python3
# Takes the built server through a round of the most names, each of the greatest length, and checks
# the result with its own idea of which names are confusable. PROGRAM is the server, and PORT is a
# free port. The optional argument is the number of publishers, who each file the most claims.
import collections
import datetime
import hashlib
import http.client
import json
import os
import random
import subprocess
import sys
import time

NAMES, LENGTH, CLAIMS, QUOTA = 20_000, 64, 50, 5
PUBLISHERS = int(sys.argv[1]) if len(sys.argv) > 1 else 60
GRADES = ["strong", "moderate", "weak", "unproven"]
PASSWORD = "a long password"
rng = random.Random(1)


def connect(address="127.0.0.1"):
    return http.client.HTTPConnection("127.0.0.1", int(os.environ["PORT"]), 300, (address, 0))


def start():
    global server, connection
    settings = {**os.environ, "DATA": "data", "ADMIN_NAME": "root", "ADMIN_PASSWORD": PASSWORD}
    with open("server.log", "a") as log:
        server = subprocess.Popen([os.environ["PROGRAM"]], env=settings, stdout=subprocess.PIPE, stderr=log)
    assert server.stdout.readline().startswith(b"ready"), "the server didn't start"
    connection = connect()


def call(method, path, body=None, member=None, over=None):
    headers = {"Content-Type": "application/json"}
    if member:
        headers["Authorization"] = f"Bearer {member['token']}"
    over = over or connection
    over.request(method, path, None if body is None else json.dumps(body), headers)
    reply = over.getresponse()
    text = reply.read()
    assert reply.status < 300, (method, path, reply.status, text)
    return json.loads(text) if text else None


def timed(method, path, body, member):
    began = time.monotonic()
    reply = call(method, path, body, member, connect())
    print(f"{method} {path}: {time.monotonic() - began:.2f} s", flush=True)
    return reply


def every_item(path, member=None):
    cursor = ""
    while cursor is not None:
        page = call("GET", f"{path}?limit=1000&from={cursor}", member=member)
        yield from page["items"]
        cursor = page["next"]


# The names here use only one pair of lookalikes, and no letter that's read as two.
def spellings(name):
    plain = name.replace("0", "o")
    return {plain} | {swap(plain, at) for at in range(len(plain) - 1)}


def swap(name, at):
    return name[:at] + name[at + 1] + name[at] + name[at + 2 :]


def random_name():
    return "".join(rng.choices("abcdefghjko", k=LENGTH))


# Returns released names in chains of ten lookalikes, and existing names, some of them like those.
def make_names():
    released = {}
    while len(released) < NAMES:
        if len(released) % 10 == 0:
            name = random_name()
        name = swap(name, rng.randrange(LENGTH - 1))
        released[name] = None
    released = list(released)
    existing = [name.replace("o", "0") for name in released[::40] if "o" in name]
    return released, existing + [random_name() for _ in range(NAMES - len(existing))]


def join(number):
    # The server limits the sign-ups from one address.
    login = {"name": f"p{number}", "password": PASSWORD}
    return call("POST", "/join", login, over=connect(f"127.0.0.{1 + number // 500}"))


def check(round_path, seed, publishers, existing):
    tangles = list(every_item(f"{round_path}/results"))
    winners = {award["name"]: award["publisher"] for tangle in tangles for award in tangle["awards"]}
    in_use = set(winners) | {name.replace("0", "o") for name in existing}
    assert all(spellings(name) & in_use == {name} for name in winners)
    assert len(in_use) == len(winners) + len(existing)

    held = collections.Counter(winners.values())
    assert max(held.values()) == QUOTA
    filed = {it["id"]: call("GET", f"{round_path}/claims", member=it)["claims"] for it in publishers}
    strength = {
        (id, claim["name"]): (GRADES.index(claim["grade"]), hashlib.sha256(f"{seed}:{id}".encode()).digest(), rank)
        for id, claims in filed.items()
        for rank, claim in enumerate(claims)
    }

    endings = collections.Counter()
    for id, claims in filed.items():
        for claim in claims:
            name, outcome = claim["name"], claim["outcome"]
            endings[outcome["type"]] += 1
            assert (outcome["type"] == "awarded") == (winners.get(name) == id)
            if "name" in outcome:
                assert outcome["name"].replace("0", "o") in spellings(name)
            if outcome["type"] == "existing_name":
                assert outcome["name"] in existing
            elif outcome["type"] == "rival":
                assert winners[outcome["name"]] == outcome["publisher"]
                theirs, ours = strength[outcome["publisher"], outcome["name"]], strength[id, name]
                assert theirs < ours
                deciders = [why for why, a, b in zip(["evidence", "lot", "preference"], theirs, ours) if a != b]
                assert outcome["decided_by"] == deciders[0]
            elif outcome["type"] == "quota_full":
                assert held[id] == QUOTA
    print(dict(endings))
    assert len(endings) == 4


def main():
    released, existing = make_names()
    admin = call("POST", "/login", {"name": "root", "password": PASSWORD})
    publishers = [join(number) for number in range(PUBLISHERS)]
    timed("POST", "/registry/add", {"names": existing}, admin)

    deadline = time.time() + 15 + PUBLISHERS * 0.015
    when = datetime.datetime.fromtimestamp(deadline, datetime.timezone.utc).isoformat()
    terms = {"title": "Large", "quota": QUOTA, "deadline": when, "names": released}
    round_path = "/rounds/" + timed("POST", "/rounds", terms, admin)["id"]
    for number, publisher in enumerate(publishers):
        claims = [{"name": name} for name in rng.sample(released[: PUBLISHERS * 10], CLAIMS)]

        # The first publisher sends the largest body that can be valid.
        for claim in claims if number == 0 else rng.sample(claims, 5):
            claim["evidence"] = "\x01" * 2000 if number == 0 else "I wrote it."
        call("PUT", f"{round_path}/claims", {"claims": claims}, publisher)
    assert sorted(every_item(f"{round_path}/names")) == sorted(released)

    time.sleep(max(deadline - time.time(), 0) + 0.1)
    for item in every_item(f"{round_path}/evidence", admin):
        path = f"{round_path}/evidence/{item['publisher']}/{item['name']}"
        call("PUT", path, {"grade": rng.choice(GRADES)}, admin)
    seed = timed("POST", f"{round_path}/close", None, admin)["seed"]

    # The result is really on the disk.
    server.kill()
    server.wait()
    start()
    check(round_path, seed, publishers, set(existing))
    assert timed("POST", "/registry/remove", {"names": existing}, admin)["changed"] == NAMES
    server.terminate()
    assert server.wait(30) == 0


start()
try:
    main()
finally:
    server.kill()
