#!/usr/bin/env python3
# Imports the most names that one request may have, all of them spellings of one name.
import time

from served import call, log_in_as_admin, start


def spellings(name, count):
    return ["".join(c.upper() if number >> at & 1 else c for at, c in enumerate(name)) for number in range(count)]


server = start()
try:
    began = time.monotonic()
    call("POST", "/registry/add", {"names": spellings("reactrouterdomx", 20_000)}, log_in_as_admin())
    assert time.monotonic() - began < 20
finally:
    server.kill()
