# How a script keeps the server busy, so that other writes have to wait.
import contextlib
import itertools
import math
import random
import time

from clients import new_admin
from served import call, has_ended, send, timed

spare_numbers = itertools.count(1_000_000)


def costly_import():
    return {"names": ["".join(random.choices("mw", k=64)) for _ in range(20_000)]}


# Each of these takes a few seconds. The store takes its callers in turn, so each has its own admin.
def long_imports(admin, count=2):
    return [(costly_import(), new_admin(next(spare_numbers), admin)) for _ in range(count)]


# Returns as many of those as it takes this machine about that long to save.
def imports_lasting(seconds, admin):
    sample = costly_import()
    with timed("an import") as watch:
        call("POST", "/registry/add", sample, admin)
    return long_imports(admin, math.ceil(seconds / watch.seconds))


# Keeps other writes waiting until the end of the block, and for some time after it. Yields the
# connections that the imports' replies will come on.
@contextlib.contextmanager
def keep_busy(imports):
    importing = [send("POST", "/registry/add", body, admin) for body, admin in imports]
    time.sleep(0.3)
    yield importing
    assert not all(has_ended(it) for it in importing), "nothing had to wait"
