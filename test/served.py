# What the scripts here use to start the built server and call it. PROGRAM is the server, and PORT
# is a free port.
import contextlib
import datetime
import http.client
import json
import os
import random
import select
import subprocess
import time

PASSWORD = "a long password"


def start():
    settings = {**os.environ, "DATA": "data", "ADMIN_NAME": "root", "ADMIN_PASSWORD": PASSWORD}
    with open("server.log", "a") as log:
        server = subprocess.Popen([os.environ["PROGRAM"]], env=settings, stdout=subprocess.PIPE, stderr=log)
    assert server.stdout.readline().startswith(b"ready"), "the server didn't start"
    return server


# Sends a request, and returns the connection that its reply will come on.
def send(method, path, body=None, member=None, address="127.0.0.1"):
    headers = {"Content-Type": "application/json"}
    if member:
        headers["Authorization"] = f"Bearer {member['token']}"
    connection = http.client.HTTPConnection("127.0.0.1", int(os.environ["PORT"]), 300, (address, 0))
    connection.request(method, path, None if body is None else json.dumps(body), headers)
    return connection


# Waits for the reply, and returns its status and its JSON.
def receive(connection):
    reply = connection.getresponse()
    text = reply.read()
    connection.close()
    return reply.status, json.loads(text) if text else None


# How a request ends: by a refusal's code, or else by a status.
def end_of(connection):
    status, reply = receive(connection)
    return status if status < 300 else reply["error"]


def call(method, path, body=None, member=None, address="127.0.0.1"):
    status, reply = receive(send(method, path, body, member, address))
    assert status < 300, (method, path, status, reply)
    return reply


def log_in_as_admin():
    return call("POST", "/login", {"name": "root", "password": PASSWORD})


def join(number):
    # The server limits the sign-ups from one address.
    login = {"name": f"p{number}", "password": PASSWORD}
    return call("POST", "/join", login, address=f"127.0.0.{1 + number // 500}")


def terms(names, quota, deadline):
    when = datetime.datetime.fromtimestamp(deadline, datetime.timezone.utc).isoformat()
    return {"title": "Spring", "quota": quota, "deadline": when, "names": names}


def listing(names, evidence=None):
    return {"claims": [{"name": name, "evidence": evidence} for name in names]}


def sleep_until(moment):
    time.sleep(max(moment - time.time(), 0))


# Keeps other writes waiting for a few seconds, with imports of the names that cost the most.
@contextlib.contextmanager
def keep_busy(admin):
    batches = [{"names": ["".join(random.choices("mw", k=64)) for _ in range(20_000)]} for _ in range(2)]
    importing = [send("POST", "/registry/add", batch, admin) for batch in batches]
    time.sleep(0.3)
    yield
    assert not all(has_ended(it) for it in importing), "nothing had to wait"
    assert {end_of(it) for it in importing} == {200}


def has_ended(connection):
    poller = select.poll()
    poller.register(connection.sock, select.POLLIN)
    return bool(poller.poll(0))
