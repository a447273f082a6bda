# What the scripts here use to start the built server and call it. PROGRAM is the server, and PORT
# is a free port.
import concurrent.futures
import contextlib
import http.client
import json
import os
import pathlib
import random
import resource
import select
import shutil
import subprocess
import sys
import time
import types

PASSWORD = "a long password"

# Some scripts hold thousands of connections.
resource.setrlimit(resource.RLIMIT_NOFILE, (resource.getrlimit(resource.RLIMIT_NOFILE)[1],) * 2)


class Server:
    def __init__(self, settings):
        self.settings = {**os.environ, "DATA": "data", "ADMIN_NAME": "root", "ADMIN_PASSWORD": PASSWORD, **settings}

    def start(self):
        with open("server.log", "a") as log:
            program = [os.environ["PROGRAM"]]
            self.process = subprocess.Popen(program, env=self.settings, stdout=subprocess.PIPE, stderr=log)
        assert self.process.stdout.readline().startswith(b"ready"), "the server didn't start"

    def kill(self):
        self.process.kill()
        self.process.wait()

    # Only what's on the disk outlasts this.
    def restart(self):
        self.kill()
        self.start()

    # Sends SIGTERM, and returns the exit code.
    def shut_down(self):
        self.process.terminate()
        return self.process.wait(30)


# Runs a server on new data. A script that limits its memory is skipped on a development build.
@contextlib.contextmanager
def serving(memory=None):
    shutil.rmtree("data", ignore_errors=True)
    server = Server({"STET_MEMORY": memory} if memory else {})
    server.start()
    try:
        if memory:
            skip_development_build()
        yield server
    finally:
        server.kill()


# It takes three times the memory for each request. Only such a build logs the requests that succeed.
def skip_development_build():
    call("GET", "/rounds")
    time.sleep(0.2)
    if "GET /rounds 200" in pathlib.Path("server.log").read_text():
        pathlib.Path(os.environ["SKIP_FILE"]).write_text("it measures memory, so it needs --thorough's optimized build")
        sys.exit(0)


# One address has too few ports for all the scripts.
def connect(address=None):
    source = (address or f"127.0.{random.randrange(1, 20)}.{random.randrange(1, 250)}", 0)
    connection = http.client.HTTPConnection("127.0.0.1", int(os.environ["PORT"]), 300, source)
    connection.connect()
    return connection


# Sends a request, and returns the connection that its reply will come on. `key` is for idempotency.
def send(method, path, body=None, member=None, address=None, key=None):
    return send_on(connect(address), method, path, None if body is None else json.dumps(body), member, key)


def send_on(connection, method, path, text, member, key=None):
    headers = {"Content-Type": "application/json"}
    if member:
        headers["Authorization"] = f"Bearer {member['token']}"
    if key:
        headers["Idempotency-Key"] = key
    connection.request(method, path, text, headers)
    return connection


# Waits for the reply, and returns its status and its JSON.
def receive(connection):
    reply = connection.getresponse()
    text = reply.read()
    connection.close()
    return reply.status, json.loads(text) if text else None


# How a request ends: by a refusal's code, or else by a status.
def end_of(connection):
    status, reply = receive(connection)
    return status if status < 300 else reply["error"]


def has_ended(connection):
    poller = select.poll()
    poller.register(connection.sock, select.POLLIN)
    return bool(poller.poll(0))


def call(method, path, body=None, member=None, address=None):
    status, reply = receive(send(method, path, body, member, address))
    assert status < 300, (method, path, status, reply)
    return reply


# Prints how long the block took, and leaves that in the `seconds` of what it yields.
@contextlib.contextmanager
def timed(step):
    watch, began = types.SimpleNamespace(), time.monotonic()
    yield watch
    watch.seconds = time.monotonic() - began
    print(f"{step}: {watch.seconds:.2f} s", flush=True)


def in_parallel(work, items):
    with concurrent.futures.ThreadPoolExecutor(8) as pool:
        return list(pool.map(work, items))


def sleep_until(moment):
    time.sleep(max(moment - time.time(), 0))
