# How a script keeps the server busy, so that other writes have to wait.
import contextlib
import itertools
import random
import time

from clients import new_admin
from served import has_ended, send

spare_numbers = itertools.count(1_000_000)


# Each of these takes a few seconds. The store takes its callers in turn, so each has its own admin.
def long_imports(admin):
    return [({"names": costly_names()}, new_admin(next(spare_numbers), admin)) for _ in range(2)]


def costly_names():
    return ["".join(random.choices("mw", k=64)) for _ in range(20_000)]


# Keeps other writes waiting until the end of the block, and for some time after it.
@contextlib.contextmanager
def keep_busy(imports):
    importing = [send("POST", "/registry/add", body, admin) for body, admin in imports]
    time.sleep(0.3)
    yield
    assert not all(has_ended(it) for it in importing), "nothing had to wait"
