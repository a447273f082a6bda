#!/usr/bin/env python3
# Publishers send several lists while an import keeps every write waiting. Each one's last accepted
# list has to stand.
import random
import time

from busy import keep_busy, long_imports
from clients import claimed, close_round, join, log_in_as_admin, open_round, send_list, wait_for_lock
from served import call, end_of, serving

PUBLISHERS = 60
rng = random.Random(1)


def awarded(path):
    tangles = call("GET", f"{path}/results")["items"]
    return {name: [award["name"] for award in tangle["awards"]] for tangle in tangles for name in tangle["names"]}


# Each Ann corrects her list, and each Bo hangs up and then withdraws. Cy's second list is refused.
def second_thoughts(server, admin):
    anns, bos = [[join(first + number) for number in range(PUBLISHERS)] for first in (0, PUBLISHERS)]
    cy, imports, deadline = join(2 * PUBLISHERS), long_imports(admin), time.time() + 8
    path, cys = [open_round(["react", "vue"], 1, deadline, admin) for _ in range(2)]

    with keep_busy(imports):
        first = [send_list(it, ["react"], who) for it, who in [(cys, cy)] + [(path, ann) for ann in anns]]
        for bo in bos:
            send_list(path, ["react"], bo).close()
        time.sleep(1)
        second = [send_list(path, ["vue"], ann) for ann in anns]
        second += [send_list(path, [], bo) for bo in bos]
        refused = send_list(cys, ["koa"], cy)
    assert {end_of(it) for it in first + second} == {204}
    assert end_of(refused) == "not_released"

    server.restart()
    assert [claimed(path, it) for it in anns + bos] == [["vue"]] * PUBLISHERS + [[]] * PUBLISHERS
    for it in (path, cys):
        wait_for_lock(it, admin)
        close_round(it, admin)
    assert (awarded(path), awarded(cys)) == ({"vue": ["vue"]}, {"react": ["react"]})


# Lists of every kind and size go to two rounds, in waves, and some of their senders hang up.
def any_lists(server, admin):
    names = [f"name{number}" for number in range(50)]
    paths = [open_round(names, 1, time.time() + 3600, admin) for _ in range(2)]
    publishers = [join(1000 + number) for number in range(2 * PUBLISHERS)]
    standing, replies = {(path, it["id"]): [] for path in paths for it in publishers}, []

    with keep_busy(long_imports(admin)):
        for _ in range(4):
            for publisher in rng.sample(publishers, 100):
                path, choices = rng.choice(paths), rng.sample(names, rng.choice([0, 1, 2, 49]))
                ending = rng.choice([204, 204, "not_released"])
                sent = choices if ending == 204 else choices + ["koa"]
                connection = send_list(path, sent, publisher, rng.choice([None, "e" * 2000]))
                if ending == 204:
                    standing[path, publisher["id"]] = choices
                if rng.random() < 0.3:
                    connection.close()
                else:
                    replies.append((connection, ending))
            time.sleep(0.5)
    assert all(end_of(connection) == ending for connection, ending in replies)

    # Nobody is told when a list whose sender hung up has been saved.
    time.sleep(3)
    server.restart()
    wrong = [it["name"] for path in paths for it in publishers if claimed(path, it) != standing[path, it["id"]]]
    assert not wrong, f"{len(wrong)} lists aren't the last that was accepted"


with serving() as server:
    any_lists(server, log_in_as_admin())
    second_thoughts(server, log_in_as_admin())
