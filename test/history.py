#!/usr/bin/env python3
"""Records more history than fits in the server's memory, and as much as an analyst may add."""
from service import call, count, ran, report, running, set_up

COLUMNS = [f"a_column_of_the_dashboard_{number}" for number in range(20)]
ANNS = "/analysts/ann/tables/listings"

with running(STET_MEMORY="256M"):
    steward, key = set_up({"listings": COLUMNS, "unused": COLUMNS})
    trial = call(steward, "POST", f"{ANNS}/trials", {}, 201)["id"]

    # A dashboard that the trial would refuse goes on running, since a trial takes nothing away.
    for batch in range(120):
        report(key, [ran("ann", "listings", COLUMNS, f"{batch}.{number}") for number in range(1000)], "would_be_refused")
    call(steward, "POST", f"{ANNS}/trials/{trial}/cancel")

with running(STET_MEMORY="256M"):
    assert call(steward, "GET", f"{ANNS}/trials/{trial}")["status"] == "canceled"
    assert count(steward, f"{ANNS}/trials/{trial}/refusals") == 120_000

    # Removing a report frees its place among the 1,000, but not its would-be refusal.
    ann = call(None, "POST", "/login", {"name": "ann", "password": "ann's password"})["token"]
    unused = "/analysts/ann/tables/unused"
    trial = call(steward, "POST", f"{unused}/trials", {}, 201)["id"]
    body = {"title": "x", "cadence": "daily", "needs": {"columns": COLUMNS, "states": ["WA"], "history": "all"}}
    for _ in range(2):
        for id in [call(ann, "POST", f"{unused}/reports", body, 201)["id"] for _ in range(1000)]:
            call(ann, "DELETE", f"{unused}/reports/{id}", status=204)
    call(ann, "POST", f"{unused}/reports", body, 409)
    report(key, [ran("ann", "unused", [])], "would_be_refused")
    call(steward, "POST", f"{unused}/trials/{trial}/cancel")
    call(ann, "POST", f"{unused}/reports", body, 201)
