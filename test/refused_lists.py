#!/usr/bin/env python3
# Strangers use up their share of a small server. What each kind of account may still file, and when
# there's room again.
import time

from clients import (
    SPARE_SECONDS, claimed, close_round, file, join_many, log_in_as_admin, open_round, remove_identity, send_list,
    set_identity, wait_for_lock, while_open,
)
from served import end_of, in_parallel, receive, serving

FIRST_NAMES, SECOND_NAMES = [[f"{word}{number}x{number}" for number in range(50)] for word in ("first", "second")]
NO_ROOM = (507, {"error": "memory", "message": "there's no room to save it"})


def room_is_shared_by_all_rounds():
    admin = log_in_as_admin()
    bo, *strangers = join_many(401)
    set_identity(bo, "bo.dev", admin)
    first = open_round(FIRST_NAMES, 1, time.time() + SPARE_SECONDS, admin)
    second = open_round(SECOND_NAMES, 1, time.time() + 3600, admin)

    *others, last = strangers
    while_open([first], admin, others, lambda it: file(first, FIRST_NAMES, it))
    assert receive(send_list(first, FIRST_NAMES, last)) == NO_ROOM
    assert receive(send_list(second, SECOND_NAMES, last)) == NO_ROOM
    assert file(second, SECOND_NAMES, bo) == 204

    # A list keeps its room when its account loses its identity.
    remove_identity(bo, admin)
    assert claimed(second, bo) == SECOND_NAMES
    assert file(second, SECOND_NAMES[::-1], bo) == 204

    wait_for_lock(first, admin)
    close_round(first, admin)
    assert file(second, SECOND_NAMES, last) == 204


def keys_are_ignored_once_the_share_is_overdrawn():
    admin = log_in_as_admin()
    ann, bo, *strangers = join_many(402)
    set_identity(bo, "bo.dev", admin)
    path = open_round(["vue", "react"] + FIRST_NAMES, 1, time.time() + 3600, admin)
    assert file(path, ["react"], ann) == 204
    assert set(in_parallel(lambda it: file(path, FIRST_NAMES, it), strangers)) == {204, 507}
    assert file(path, FIRST_NAMES, bo) == 204

    for name in ["vue", "react", "vue"]:
        assert end_of(send_list(path, [name], ann, key=name)) == 204
    assert claimed(path, ann) == ["vue"]


with serving("256M"):
    room_is_shared_by_all_rounds()
with serving("256M"):
    keys_are_ignored_once_the_share_is_overdrawn()
