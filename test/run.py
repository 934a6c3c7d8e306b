#!/usr/bin/env python3
"""Tries the built server on real sockets and files, with the largest requests that it allows."""
import json
import os
import subprocess
import time
import urllib.error
import urllib.request

STEWARD = {"name": "sam", "password": "a long password"}
COLUMNS = [f"c{number}".ljust(128, "x") for number in range(500)]


def start():
    settings = {"STEWARD_NAME": STEWARD["name"], "STEWARD_PASSWORD": STEWARD["password"]}
    server = subprocess.Popen([os.environ["PROGRAM"]], env=os.environ | settings, stdout=subprocess.PIPE)
    assert server.stdout.readline(), "the server didn't start"
    return server


def call(token, method, path, body=None, status=200):
    headers = {"content-type": "application/json"}
    if token:
        headers["authorization"] = f"Bearer {token}"
    data = None if body is None else json.dumps(body).encode()
    began = time.monotonic()
    try:
        reply = urllib.request.urlopen(urllib.request.Request(os.environ["URL"] + path, data, headers, method=method))
    except urllib.error.HTTPError as refusal:
        reply = refusal
    text = reply.read()
    print(f"{time.monotonic() - began:.3f}s {method} {path}")
    assert reply.status == status, (method, path, reply.status, text[:300])
    return json.loads(text) if text else None


def before_crash(steward):
    call(steward, "PUT", "/tables/wide", {"columns": COLUMNS, "sensitive": COLUMNS[:50]}, 201)


def after_crash(steward):
    call(steward, "PUT", "/tables/wide", {"columns": COLUMNS, "sensitive": COLUMNS})


server = start()
try:
    steward = call(None, "POST", "/login", STEWARD)["token"]
    before_crash(steward)
    server.kill()
    server.wait()
    server = start()
    after_crash(steward)
    server.terminate()
    assert server.wait(30) == 0, "the server didn't stop cleanly"
finally:
    server.kill()
