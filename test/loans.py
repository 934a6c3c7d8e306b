#!/usr/bin/env python3
"""Makes as many of the largest requests and loans as analysts may, and more than one change can end."""
import datetime

from service import COLUMNS, STATES, call, count, ran, report, running, set_up, start_largest_trial

EVERYTHING = {"columns": COLUMNS, "states": STATES[:-1], "history": "all"}
NAMES = [f"a{number}" for number in range(50)]


def ask(steward, name):
    requests = f"/analysts/{name}/tables/wide/requests"
    return f"{requests}/{call(steward, 'POST', requests, {'needs': EVERYTHING, 'reason': '🙂' * 500}, 201)['id']}"


def lend(steward, name):
    path = ask(steward, name)
    call(steward, "POST", f"{path}/approve", {"days": 90})
    return path


with running():
    steward, key = set_up({"wide": COLUMNS})
    for number, name in enumerate(NAMES):
        call(steward, "POST", "/analysts", {"name": name, "password": "their password", "tables": []}, 201)
        start_largest_trial(steward, key, name, "wide")
        for _ in range(50 if number < 22 else 0):
            lend(steward, name)
    call(steward, "PUT", "/analysts/ann/tables/wide", {"grants": []})
    for _ in range(1000):
        call(steward, "POST", f"{lend(steward, 'ann')}/cancel")
    for _ in range(50):
        lend(steward, "ann")

with running():
    assert count(steward, "/open-requests") == 1150
    assert count(steward, "/analysts/ann/tables/wide/requests") == 1050
    assert len(call(steward, "GET", "/analysts/ann/tables")["items"][0]["loans"]) == 50
    now = datetime.datetime.now(datetime.timezone.utc)
    for state, verdict in [("ACT", "permitted"), ("WA", "refused")]:
        question = {"analyst": "ann", "touched": ran("ann", "wide", COLUMNS, at=now, states=[state])["touched"]}
        assert call(key, "POST", "/warehouse/check", question)["permitted"] == (verdict == "permitted")
        report(key, [ran("ann", "wide", COLUMNS[:13], at=now, states=[state])] * 1000, verdict)
        report(key, [ran(name, "wide", COLUMNS, at=now, states=[state]) for name in NAMES[:22]], verdict)

    # These ran before Ann's first loan, so every one of her loans has to be read.
    report(key, [ran("ann", "wide", COLUMNS[:13], states=["ACT"])] * 1000, "refused")

    call(steward, "POST", "/analysts/ann/disable", status=204)
    described = {"columns": COLUMNS[:-1], "sensitive": []}
    call(steward, "PUT", "/tables/wide", described, 409)
    call(steward, "PUT", "/tables/wide", described | {"revoke": True})
    assert count(steward, "/open-requests") == 0

    held = call(steward, "GET", "/analysts/a0/tables/wide")
    wanted = EVERYTHING | {"columns": COLUMNS[:-1]}
    asked = call(steward, "POST", "/analysts/a0/tables/wide/requests", {"needs": wanted, "reason": "x"}, 201)
    terms = {"lasting": True, "widen": held["grants"][0]}
    call(steward, "POST", f"/analysts/a0/tables/wide/requests/{asked['id']}/approve", terms)
    assert len(call(steward, "GET", "/analysts/a0/tables/wide")["grants"]) == 1
