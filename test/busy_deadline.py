#!/usr/bin/env python3
# Lets a round's deadline pass while admins' imports keep every other write waiting. Each request
# has to be judged by when it was sent, as on an idle server. A scene can't show that, since a change
# takes none of its simulated time.
import random
import time

from busy import imports_lasting, keep_busy
from clients import file, join, log_in_as_admin, new_admin, open_round, send_extension, send_list, told
from served import call, end_of, send, serving, sleep_until

NAMES, PUBLISHERS = ["vue", "react", "ember"], 40
rng = random.Random(1)


def random_list():
    return rng.sample(NAMES, rng.randrange(len(NAMES) + 1))


def ends_of(connections):
    return {end_of(connection) for connection in connections}


def main():
    admin = log_in_as_admin()
    eager_admin = new_admin(999, admin)
    publishers = [join(number) for number in range(PUBLISHERS)]
    imports = imports_lasting(12, admin)
    deadline = time.time() + 8
    round_path = open_round(NAMES, 1, deadline, admin)

    # Two more rounds share that deadline. One's extension is sent in time, and the other's isn't.
    extended, missed = [open_round(["koa"], 1, deadline, admin) for _ in range(2)]

    # Each publisher has an earlier list, which may be empty, and then files, replaces or withdraws.
    plans = [(it, random_list(), random_list(), rng.random() < 0.7) for it in publishers]
    for publisher, earlier, _, _ in plans:
        assert file(round_path, earlier, publisher) == 204

    def send_lists(in_time):
        return [send_list(round_path, later, it) for it, _, later, when in plans if when == in_time]

    sleep_until(deadline - 4)
    with keep_busy(imports) as importing:
        sleep_until(deadline - 2.5)
        early_close = send("POST", f"{round_path}/close", None, admin)
        timely = send_lists(True)
        timely_extension = send_extension(extended, deadline + 3600, admin)
        sleep_until(deadline + 0.1)
        late = send_lists(False) + [send_extension(missed, deadline + 3600, admin)]

    # The store doesn't take writes in the order that they came, so this may get ahead of the lists.
    while (ending := ends_of([send("POST", f"{round_path}/close", None, eager_admin)])) == {"too_early"}:
        assert time.time() < deadline + 120, "the round can't be closed"
    assert ending == {200}, ending

    endings = {"in time": ends_of(timely), "late": ends_of(late), "early close": ends_of([early_close])}
    assert endings == {"in time": {204}, "late": {"too_late"}, "early close": {"too_early"}}, endings
    assert ends_of(importing) == {200}
    assert ends_of([timely_extension]) == {200}
    assert [call("GET", path)["phase"] for path in (extended, missed)] == ["claiming", "grading"]
    for publisher, earlier, later, in_time in plans:
        assert [name for name, _ in told(round_path, publisher)] == (later if in_time else earlier)


with serving():
    main()
