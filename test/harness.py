"""Starts the built server for the scripts beside this file, signs in to it, calls it and stops it."""
import http.client
import json
import os
import subprocess
import time

ADMIN = {"name": "root", "password": "a long password"}


class Server:
    """Runs for the length of a `with` block, with its data in the folder `name`. `token` is the admin's."""

    def __init__(self, name):
        self.name = name

    def __enter__(self):
        try:
            self.start()
            self.token = call("POST", "/login", ADMIN)["token"]
        except BaseException:
            self.kill()
            raise
        return self

    def __exit__(self, failure, *_):
        try:
            if not failure:
                self.process.terminate()
                assert self.process.wait(30) == 0, "the server didn't stop cleanly"
        finally:
            self.kill()

    def start(self):
        settings = {**os.environ, "DATA": self.name, "ADMIN_NAME": ADMIN["name"], "ADMIN_PASSWORD": ADMIN["password"]}
        with open(f"{self.name}.log", "a") as log:
            self.process = subprocess.Popen([os.environ["PROGRAM"]], env=settings, stdout=subprocess.PIPE, stderr=log)
        assert self.process.stdout.readline(), "the server didn't start"

    def kill(self):
        self.process.kill()
        self.process.wait()

    def crash_and_restart(self):
        self.kill()
        self.start()


def call(method, path, body=None, token=None, refusal=None):
    connection = http.client.HTTPConnection("127.0.0.1", int(os.environ["PORT"]), timeout=120)
    headers = {"content-type": "application/json"}
    if token:
        headers["authorization"] = f"Bearer {token}"
    sent = None if body is None else json.dumps(body)
    began = time.monotonic()
    connection.request(method, path, sent, headers)
    reply = connection.getresponse()
    text = reply.read()
    took = time.monotonic() - began
    connection.close()
    if took > 0.1 and "/streets/" not in path:
        print(f"{took:.2f} s  {method} {path}", flush=True)
    is_expected = reply.status == refusal if refusal else reply.status < 300
    assert is_expected, f"{method} {path}: {reply.status} {text[:200]}"
    return json.loads(text) if text else None
