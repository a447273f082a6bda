#!/usr/bin/env python3
# Names that look like each other mustn't take much longer than names that don't, at any step that
# compares them. Each crowd of lookalikes is imported and looked up, and more of it is claimed in a
# round, which is then closed.
import random
import time

from clients import file, join, log_in_as_admin, open_round, wait_for_lock
from served import call, serving, timed

EXISTING, PUBLISHERS, CLAIMS = 20_000, 60, 50
rng = random.Random(1)


def swapped(name):
    at = rng.randrange(len(name) - 1)
    return name[:at] + name[at + 1] + name[at] + name[at + 2 :]


def respelled(name):
    return "".join(rng.choice([letter, letter.upper()]) for letter in name)


# Each draws a name. The first is what the others are measured against, and its names cost the most
# to look up, since each "m" or "w" is read as two letters.
CROWDS = {
    "unlike": lambda: "".join(rng.choices("mwx", k=18)),
    "case": lambda: respelled("reactrouterdomkit"),
    "separators": lambda: "".join(letter + rng.choice(["", "-", "_", "."]) for letter in "leftpadder") + "x",
    "characters": lambda: "".join(rng.choice(["1", "i", "l"]) for _ in range(12)),
    "swaps": lambda: respelled(swapped("abcdefghjknpqtuxy")),
    "one letter": lambda: respelled("w" * 17),
}


def draw(count, new_name):
    names = {}
    while len(names) < count:
        names[new_name()] = None
    return list(names)


def main():
    admin, publishers = log_in_as_admin(), [join(number) for number in range(PUBLISHERS)]
    names = {crowd: draw(EXISTING + PUBLISHERS * CLAIMS, new_name) for crowd, new_name in CROWDS.items()}
    usual = {}

    def expect_usual_speed(step, crowd, method, path, body=None):
        with timed(f"{step}, {crowd}") as watch:
            call(method, path, body, admin)
        assert watch.seconds < 3 * usual.setdefault(step, watch.seconds) + 1, f"{step}, {crowd}: too slow"

    for crowd in CROWDS:
        expect_usual_speed("import", crowd, "POST", "/registry/add", {"names": names[crowd][:EXISTING]})
        expect_usual_speed("lookup", crowd, "GET", f"/names/{names[crowd][0]}")

    deadline, paths = time.time() + 15, {}
    for crowd in CROWDS:
        released = names[crowd][EXISTING:]
        paths[crowd] = open_round(released, CLAIMS, deadline, admin)
        for number, publisher in enumerate(publishers):
            assert file(paths[crowd], released[number::PUBLISHERS], publisher) == 204

    for crowd in CROWDS:
        wait_for_lock(paths[crowd], admin)
        expect_usual_speed("closing", crowd, "POST", f"{paths[crowd]}/close")


with serving():
    main()
