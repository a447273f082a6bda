#!/usr/bin/env python3
# Publishers send several lists while an import keeps every write waiting. Each one's last accepted
# list has to stand.
import time

from served import call, end_of, join, keep_busy, listing, log_in_as_admin, send, sleep_until, start, terms

PUBLISHERS = 60


def claimed(path, publisher):
    return [claim["name"] for claim in call("GET", f"{path}/claims", member=publisher)["claims"]]


def awarded(path):
    tangles = call("GET", f"{path}/results")["items"]
    return {name: [award["name"] for award in tangle["awards"]] for tangle in tangles for name in tangle["names"]}


def restart():
    global server
    server.kill()
    server.wait()
    server = start()


# Each Ann corrects her list, and each Bo hangs up and then withdraws. Cy's second list is refused.
def second_thoughts(admin):
    anns, bos = [[join(first + number) for number in range(PUBLISHERS)] for first in (0, PUBLISHERS)]
    cy, deadline = join(2 * PUBLISHERS), time.time() + 8
    path, cys = ["/rounds/" + call("POST", "/rounds", terms(["react", "vue"], 1, deadline), admin)["id"] for _ in range(2)]

    with keep_busy(admin):
        first = [send("PUT", f"{it}/claims", listing(["react"]), who) for it, who in [(cys, cy)] + [(path, ann) for ann in anns]]
        for bo in bos:
            send("PUT", f"{path}/claims", listing(["react"]), bo).close()
        time.sleep(1)
        second = [send("PUT", f"{path}/claims", listing(["vue"]), ann) for ann in anns]
        second += [send("PUT", f"{path}/claims", listing([]), bo) for bo in bos]
        refused = send("PUT", f"{cys}/claims", listing(["koa"]), cy)
    assert {end_of(it) for it in first + second} == {204}
    assert end_of(refused) == "not_released"

    restart()
    assert [claimed(path, it) for it in anns + bos] == [["vue"]] * PUBLISHERS + [[]] * PUBLISHERS
    sleep_until(max(deadline, time.time()) + 3)
    for it in (path, cys):
        call("POST", f"{it}/close", None, admin)
    assert (awarded(path), awarded(cys)) == ({"vue": ["vue"]}, {"react": ["react"]})


server = start()
try:
    second_thoughts(log_in_as_admin())
finally:
    server.kill()
