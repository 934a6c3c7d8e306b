#!/usr/bin/env python3
"""Tries the built server on real sockets and files, with the largest requests that it allows."""
import datetime
import json
import os
import random
import subprocess
import time
import urllib.error
import urllib.request

STEWARD = {"name": "sam", "password": "a long password"}
COLUMNS = [f"c{number}".ljust(128, "x") for number in range(500)]
STATES = ["ACT", "NSW", "NT", "QLD", "SA", "TAS", "VIC", "WA"]
NOW = datetime.datetime.now(datetime.timezone.utc)
rng = random.Random(1)


def start():
    settings = {"STEWARD_NAME": STEWARD["name"], "STEWARD_PASSWORD": STEWARD["password"]}
    server = subprocess.Popen([os.environ["PROGRAM"]], env=os.environ | settings, stdout=subprocess.PIPE)
    assert server.stdout.readline(), "the server didn't start"
    return server


def call(token, method, path, body=None, status=200):
    headers = {"content-type": "application/json"}
    if token:
        headers["authorization"] = f"Bearer {token}"
    data = None if body is None else json.dumps(body).encode()
    began = time.monotonic()
    try:
        reply = urllib.request.urlopen(urllib.request.Request(os.environ["URL"] + path, data, headers, method=method))
    except urllib.error.HTTPError as refusal:
        reply = refusal
    text = reply.read()
    print(f"{time.monotonic() - began:.3f}s {method} {path}")
    assert reply.status == status, (method, path, reply.status, text[:300])
    return json.loads(text) if text else None


def random_query(table, columns, width):
    touched = {
        "table": table,
        "columns": rng.sample(columns, width),
        "states": rng.sample(STATES, rng.randint(1, 3)),
        "from": str(NOW.date() - datetime.timedelta(rng.randrange(1000))),
    }
    return {"id": str(rng.random()), "analyst": "ann", "ran_at": NOW.isoformat(), "touched": touched}


def report(key, queries, verdict):
    verdicts = call(key, "POST", "/warehouse/queries", {"queries": queries})["verdicts"]
    assert verdicts == [verdict] * len(queries)


def block_a_trial(steward, key, table, columns, width, batches, batch_size):
    """Reports queries of every column but the first, starts a trial, and then uses that column."""
    anns = f"/analysts/ann/tables/{table}"
    for _ in range(batches):
        report(key, [random_query(table, columns[1:], width) for _ in range(batch_size)], "permitted")
    assert call(steward, "GET", f"{anns}/proposal")["removed"]["sensitive_columns"] == columns[:1]
    trial = call(steward, "POST", f"{anns}/trials", {}, 201)["id"]
    report(key, [random_query(table, columns[:1], 1) for _ in range(1000)], "would_be_refused")
    assert len(call(steward, "GET", f"{anns}/trials/{trial}/refusals?limit=200")["items"]) == 200


def before_crash(steward):
    usual = [f"column_{number}" for number in range(40)]
    tables = {"busy": usual, "sparse": COLUMNS, "wide": COLUMNS}
    for table, columns in tables.items():
        call(steward, "PUT", f"/tables/{table}", {"columns": columns, "sensitive": columns[::10]}, 201)
    call(steward, "POST", "/analysts", {"name": "ann", "password": "ann's password", "tables": list(tables)}, 201)
    key = call(steward, "POST", "/warehouse-keys", {"label": "test", "password": STEWARD["password"]}, 201)["key"]

    for _ in range(1000):
        needs = {"columns": rng.sample(COLUMNS[1:], 450), "states": STATES[:2], "history": "all"}
        body = {"title": "x" * 200, "cadence": "quarterly", "needs": needs}
        call(steward, "POST", "/analysts/ann/tables/wide/reports", body, 201)
    assert call(steward, "GET", "/analysts/ann/tables/wide/reports?limit=200")["next"]

    block_a_trial(steward, key, "busy", usual, width=5, batches=100, batch_size=1000)
    block_a_trial(steward, key, "sparse", COLUMNS, width=12, batches=10, batch_size=1000)
    block_a_trial(steward, key, "wide", COLUMNS, width=450, batches=30, batch_size=30)
    progress = call(key, "POST", "/warehouse/progress", {"reported_through": NOW.isoformat()})
    assert progress["trials_passed"] == 0


def after_crash(steward):
    assert [trial["status"] for trial in call(steward, "GET", "/open-trials")["items"]] == ["blocked"] * 3
    call(steward, "POST", "/analysts/ann/disable", status=204)
    assert [held["grants"] for held in call(steward, "GET", "/analysts/ann/tables")["items"]] == [[]] * 3


server = start()
try:
    steward = call(None, "POST", "/login", STEWARD)["token"]
    before_crash(steward)
    server.kill()
    server.wait()
    server = start()
    after_crash(steward)
    server.terminate()
    assert server.wait(30) == 0, "the server didn't stop cleanly"
finally:
    server.kill()
