#!/usr/bin/env python3
"""Starts this program on data that the last release before trials waited and drops revoked wrote.

It builds both, which can take minutes. Run it from anywhere, with PORT set if 8123 is taken.
"""
import datetime
import os
import pathlib
import subprocess
import sys
import tempfile

PROJECT = pathlib.Path(__file__).resolve().parent.parent
sys.path.insert(0, str(PROJECT / "test"))
from service import NOW, STATES, call, ran, report, running, set_up

EARLIER = "4a75007"
DAY = datetime.timedelta(1)


def table_of(analyst):
    return f"/analysts/{analyst}/tables/applications"


def start_trial(steward, analyst):
    return call(steward, "POST", f"{table_of(analyst)}/trials", {"trial_days": 1}, 201)


def time_of(trial, field):
    return datetime.datetime.fromisoformat(trial[field].replace("Z", "+00:00"))


def write_old_data(steward, key):
    """Everyone is left with `notes` in their grants, and Eve with an open trial, which is returned."""
    for name in ["cat", "dan", "eve"] + [f"a{number}" for number in range(60)]:
        call(steward, "POST", "/analysts", {"name": name, "password": "their password", "tables": ["applications"]}, 201)
    report(key, [ran("dan", "other", ["job"], at=NOW - 50 * DAY)], "refused")

    # Only the last of Ann's many refusals still shows that she ran this query 70 days ago.
    trial = start_trial(steward, "ann")["id"]
    for batch in range(120):
        report(key, [ran("ann", "applications", ["job"], f"{batch}.{number}") for number in range(1000)], "would_be_refused")
    report(key, [ran("ann", "applications", ["job"], "z", at=NOW - 70 * DAY)], "would_be_refused")
    call(steward, "POST", f"{table_of('ann')}/trials/{trial}/cancel")

    call(steward, "PUT", "/tables/applications", {"columns": ["job", "stage"], "sensitive": []})
    return start_trial(steward, "eve")


def check_new_rules(steward, key, eves_trial):
    assert call(steward, "GET", f"{table_of('eve')}/trials/{eves_trial['id']}") == eves_trial
    report(key, [ran("dan", "other", ["job"])], "refused")

    # A grant still names `notes`, so a query of it is permitted, and has to be covered whole.
    report(key, [ran("a0", "applications", ["job", "notes"])], "permitted")
    assert [grant["columns"] for grant in start_trial(steward, "a0")["proposed"]] == [["job", "notes"]]

    for name, days_left in [("ann", 22), ("dan", 42)]:
        ends_at = time_of(start_trial(steward, name), "ends_at")
        assert abs(ends_at - (NOW + days_left * DAY)) < datetime.timedelta(milliseconds=1)
    cats = start_trial(steward, "cat")
    assert time_of(cats, "ends_at") == time_of(cats, "started_at") + 92 * DAY

    call(steward, "PUT", "/tables/applications", {"columns": ["job", "stage", "notes"], "sensitive": []})
    for analyst in call(steward, "GET", "/analysts?limit=200")["items"]:
        grants = call(steward, "GET", table_of(analyst["name"]))["grants"]
        assert grants == [{"columns": ["job", "stage"], "states": STATES, "history": "all"}]
        asked = {"analyst": analyst["name"], "touched": {"table": "applications", "columns": ["notes"]}}
        assert not call(key, "POST", "/warehouse/check", asked)["permitted"]


with tempfile.TemporaryDirectory() as folder:
    subprocess.run(["git", "clone", "-q", "--no-checkout", PROJECT, f"{folder}/earlier"], check=True)
    subprocess.run(["git", "checkout", "-q", EARLIER], cwd=f"{folder}/earlier", check=True)
    subprocess.run(["stet", "build", "-o", f"{folder}/old"], cwd=f"{folder}/earlier", check=True)
    subprocess.run(["stet", "build", "-o", f"{folder}/new"], cwd=PROJECT, check=True)
    port = os.environ.setdefault("PORT", "8123")
    os.environ |= {"URL": f"http://127.0.0.1:{port}", "DATA": f"{folder}/data", "STET_MEMORY": "256M"}

    os.environ["PROGRAM"] = f"{folder}/old"
    with running():
        steward, key = set_up({"applications": ["job", "stage", "notes"]})
        eves_trial = write_old_data(steward, key)

    os.environ["PROGRAM"] = f"{folder}/new"
    with running():
        check_new_rules(steward, key, eves_trial)
print("passed")
