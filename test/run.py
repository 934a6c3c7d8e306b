#!/usr/bin/env python3
"""Tries the built server on real sockets and files, with the largest requests that it allows."""
import datetime
import random

from service import COLUMNS, NOW, STATES, call, ran, report, running, set_up, start_largest_trial

USUAL = [f"column_{number}" for number in range(40)]
rng = random.Random(1)


def random_query(table, columns, width):
    read = rng.sample(columns, width)
    filters = {
        "states": rng.sample(STATES, rng.randint(1, 3)),
        "from": str(NOW.date() - datetime.timedelta(rng.randrange(1000))),
    }
    return ran("ann", table, read, str(rng.random()), **filters)


def block_a_trial(steward, key, table, columns, width, batches, batch_size):
    """Reports queries of every column but the first, starts a trial, and then uses that column."""
    anns = f"/analysts/ann/tables/{table}"
    for _ in range(batches):
        report(key, [random_query(table, columns[1:], width) for _ in range(batch_size)], "permitted")
    assert call(steward, "GET", f"{anns}/proposal")["removed"]["sensitive_columns"] == columns[:1]
    trial = call(steward, "POST", f"{anns}/trials", {}, 201)["id"]
    report(key, [random_query(table, columns[:1], 1) for _ in range(1000)], "would_be_refused")
    assert len(call(steward, "GET", f"{anns}/trials/{trial}/refusals?limit=200")["items"]) == 200


def before_crash(steward, key):
    for _ in range(1000):
        needs = {"columns": rng.sample(COLUMNS[1:], 450), "states": STATES[:2], "history": "all"}
        body = {"title": "x" * 200, "cadence": "quarterly", "needs": needs}
        call(steward, "POST", "/analysts/ann/tables/wide/reports", body, 201)
    assert call(steward, "GET", "/analysts/ann/tables/wide/reports?limit=200")["next"]

    block_a_trial(steward, key, "busy", USUAL, width=5, batches=100, batch_size=1000)
    block_a_trial(steward, key, "sparse", COLUMNS, width=12, batches=10, batch_size=1000)
    block_a_trial(steward, key, "wide", COLUMNS, width=450, batches=30, batch_size=30)
    progress = call(key, "POST", "/warehouse/progress", {"reported_through": NOW.isoformat()})
    assert progress["trials_passed"] == 0


def after_crash(steward, key):
    assert [trial["status"] for trial in call(steward, "GET", "/open-trials")["items"]] == ["blocked"] * 3

    # Nearly every query of these tables loses a column.
    for table, columns in [("busy", USUAL), ("sparse", COLUMNS)]:
        anns, kept = f"/analysts/ann/tables/{table}", columns[::2]
        call(steward, "PUT", f"/tables/{table}", {"columns": kept, "sensitive": [], "revoke": True})
        proposed = call(steward, "GET", f"{anns}/proposal")["proposed"]
        assert {column for grant in proposed for column in grant["columns"]} == set(kept)
        assert call(steward, "POST", f"{anns}/trials", {}, 201)["proposed"] == proposed

    # These are more than one change can save.
    for number in range(140):
        call(steward, "PUT", f"/tables/t{number}", {"columns": COLUMNS, "sensitive": []}, 201)
        start_largest_trial(steward, key, "ann", f"t{number}")
    call(steward, "POST", "/analysts/ann/disable", status=204)
    assert [held["grants"] for held in call(steward, "GET", "/analysts/ann/tables?limit=200")["items"]] == [[]] * 143


with running():
    steward, key = set_up({"busy": USUAL, "sparse": COLUMNS, "wide": COLUMNS})
    before_crash(steward, key)

with running() as server:
    after_crash(steward, key)
    server.terminate()
    assert server.wait(30) == 0, "the server didn't stop cleanly"
