#!/usr/bin/env python3
"""Revokes a column from more of the largest grants and trials than one change can save."""
from service import COLUMNS, call, running, set_up, start_largest_trial

with running():
    steward, key = set_up({"wide": COLUMNS})
    names = [f"a{number}" for number in range(140)]
    for name in names:
        call(steward, "POST", "/analysts", {"name": name, "password": "their password", "tables": []}, 201)
        start_largest_trial(steward, key, name, "wide")
    described = {"columns": COLUMNS[:-1], "sensitive": []}
    call(steward, "PUT", "/tables/wide", described, 409)
    call(steward, "PUT", "/tables/wide", described | {"revoke": True})
    for name in names:
        held = call(steward, "GET", f"/analysts/{name}/tables/wide")
        assert held["open_trial"] is None
        assert [grant["columns"] for grant in held["grants"]] == [COLUMNS[:gap] + COLUMNS[gap + 1 : -1] for gap in range(4)]
