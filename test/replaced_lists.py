#!/usr/bin/env python3
# Publishers send several lists while an import keeps every write waiting. Each one's last accepted
# list has to stand.
import random
import time

from served import (
    call, end_of, join, keep_busy, listing, log_in_as_admin, long_imports, send, serving, sleep_until, terms,
)

PUBLISHERS = 60
rng = random.Random(1)


def claimed(path, publisher):
    return [claim["name"] for claim in call("GET", f"{path}/claims", member=publisher)["claims"]]


def awarded(path):
    tangles = call("GET", f"{path}/results")["items"]
    return {name: [award["name"] for award in tangle["awards"]] for tangle in tangles for name in tangle["names"]}


# Each Ann corrects her list, and each Bo hangs up and then withdraws. Cy's second list is refused.
def second_thoughts(server, admin):
    anns, bos = [[join(first + number) for number in range(PUBLISHERS)] for first in (0, PUBLISHERS)]
    cy, imports, deadline = join(2 * PUBLISHERS), long_imports(admin), time.time() + 8
    path, cys = ["/rounds/" + call("POST", "/rounds", terms(["react", "vue"], 1, deadline), admin)["id"] for _ in range(2)]

    with keep_busy(imports):
        first = [send("PUT", f"{it}/claims", listing(["react"]), who) for it, who in [(cys, cy)] + [(path, ann) for ann in anns]]
        for bo in bos:
            send("PUT", f"{path}/claims", listing(["react"]), bo).close()
        time.sleep(1)
        second = [send("PUT", f"{path}/claims", listing(["vue"]), ann) for ann in anns]
        second += [send("PUT", f"{path}/claims", listing([]), bo) for bo in bos]
        refused = send("PUT", f"{cys}/claims", listing(["koa"]), cy)
    assert {end_of(it) for it in first + second} == {204}
    assert end_of(refused) == "not_released"

    server.restart()
    assert [claimed(path, it) for it in anns + bos] == [["vue"]] * PUBLISHERS + [[]] * PUBLISHERS
    sleep_until(max(deadline, time.time()) + 3)
    for it in (path, cys):
        call("POST", f"{it}/close", None, admin)
    assert (awarded(path), awarded(cys)) == ({"vue": ["vue"]}, {"react": ["react"]})


# Lists of every kind and size go to two rounds, in waves, and some of their senders hang up.
def any_lists(server, admin):
    names = [f"name{number}" for number in range(50)]
    paths = ["/rounds/" + call("POST", "/rounds", terms(names, 1, time.time() + 3600), admin)["id"] for _ in range(2)]
    publishers = [join(1000 + number) for number in range(2 * PUBLISHERS)]
    standing, replies = {(path, it["id"]): [] for path in paths for it in publishers}, []

    with keep_busy(long_imports(admin)):
        for _ in range(4):
            for publisher in rng.sample(publishers, 100):
                path, choices = rng.choice(paths), rng.sample(names, rng.choice([0, 1, 2, 49]))
                ending = rng.choice([204, 204, "not_released"])
                body = listing(choices if ending == 204 else choices + ["koa"], rng.choice([None, "e" * 2000]))
                connection = send("PUT", f"{path}/claims", body, publisher)
                if ending == 204:
                    standing[path, publisher["id"]] = choices
                if rng.random() < 0.3:
                    connection.close()
                else:
                    replies.append((connection, ending))
            time.sleep(0.5)
    assert all(end_of(connection) == ending for connection, ending in replies)

    # Nobody is told when a list whose sender hung up has been saved.
    time.sleep(3)
    server.restart()
    wrong = [it["name"] for path in paths for it in publishers if claimed(path, it) != standing[path, it["id"]]]
    assert not wrong, f"{len(wrong)} lists aren't the last that was accepted"


with serving() as server:
    any_lists(server, log_in_as_admin())
    second_thoughts(server, log_in_as_admin())
