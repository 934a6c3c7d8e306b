"""What the scripts share: running the built server, and calling it."""
import contextlib
import datetime
import json
import os
import subprocess
import time
import urllib.error
import urllib.request

STEWARD = {"name": "sam", "password": "a long password"}
COLUMNS = [f"c{number}".ljust(128, "x") for number in range(500)]
STATES = ["ACT", "NSW", "NT", "QLD", "SA", "TAS", "VIC", "WA"]
NOW = datetime.datetime.now(datetime.timezone.utc)


@contextlib.contextmanager
def running(**settings):
    """Kills the server at the end, unless it has stopped."""
    settings |= {"STEWARD_NAME": STEWARD["name"], "STEWARD_PASSWORD": STEWARD["password"]}
    server = subprocess.Popen([os.environ["PROGRAM"]], env=os.environ | settings, stdout=subprocess.PIPE)
    try:
        assert server.stdout.readline(), "the server didn't start"
        yield server
    finally:
        server.kill()
        server.wait()


def call(token, method, path, body=None, status=200):
    headers = {"content-type": "application/json"}
    if token:
        headers["authorization"] = f"Bearer {token}"
    data = None if body is None else json.dumps(body).encode()
    began = time.monotonic()
    try:
        reply = urllib.request.urlopen(urllib.request.Request(os.environ["URL"] + path, data, headers, method=method))
    except urllib.error.HTTPError as refusal:
        reply = refusal
    text = reply.read()
    print(f"{time.monotonic() - began:.3f}s {method} {path}")
    assert reply.status == status, (method, path, reply.status, text[:300])
    return json.loads(text) if text else None


def count(token, path):
    """Counts a list's items, a page at a time."""
    total, cursor = 0, ""
    while cursor is not None:
        page = call(token, "GET", f"{path}?limit=200&from={cursor}")
        total, cursor = total + len(page["items"]), page["next"]
    return total


def set_up(tables):
    """Gives Ann all of these tables, and returns the steward's token and the warehouse's key."""
    steward = call(None, "POST", "/login", STEWARD)["token"]
    for table, columns in tables.items():
        call(steward, "PUT", f"/tables/{table}", {"columns": columns, "sensitive": columns[::10]}, 201)
    call(steward, "POST", "/analysts", {"name": "ann", "password": "ann's password", "tables": list(tables)}, 201)
    key = call(steward, "POST", "/warehouse-keys", {"label": "test", "password": STEWARD["password"]}, 201)["key"]
    return steward, key


def ran(analyst, table, columns, id="1", at=NOW, **filters):
    """A query as the warehouse reports it. `filters` may have its `states` and its `from`."""
    touched = {"table": table, "columns": columns} | filters
    return {"id": id, "analyst": analyst, "ran_at": at.isoformat(), "touched": touched}


def report(key, queries, verdict):
    verdicts = call(key, "POST", "/warehouse/queries", {"queries": queries})["verdicts"]
    assert verdicts == [verdict] * len(queries)


def start_largest_trial(steward, key, analyst, table):
    """Both the old grants and the proposal are four scopes, of nearly every column."""
    theirs = f"/analysts/{analyst}/tables/{table}"
    granted = [COLUMNS[:gap] + COLUMNS[gap + 1 :] for gap in range(4)]
    call(steward, "PUT", theirs, {"grants": [{"columns": each, "states": STATES, "history": "all"} for each in granted]})
    report(key, [ran(analyst, table, each[:-1]) for each in granted], "permitted")
    assert len(call(steward, "POST", f"{theirs}/trials", {}, 201)["proposed"]) == 4
