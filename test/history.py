#!/usr/bin/env python3
"""Records more history than fits in the server's memory."""
from service import NOW, call, report, running, set_up

COLUMNS = [f"a_column_of_the_dashboard_{number}" for number in range(20)]
ANNS = "/analysts/ann/tables/listings"

with running(STET_MEMORY="256M"):
    steward, key = set_up({"listings": COLUMNS})
    trial = call(steward, "POST", f"{ANNS}/trials", {}, 201)["id"]

    # A dashboard that the trial would refuse goes on running, since a trial takes nothing away.
    run = {"analyst": "ann", "ran_at": NOW.isoformat(), "touched": {"table": "listings", "columns": COLUMNS}}
    for batch in range(120):
        report(key, [run | {"id": f"{batch}.{number}"} for number in range(1000)], "would_be_refused")
    call(steward, "POST", f"{ANNS}/trials/{trial}/cancel")

with running(STET_MEMORY="256M"):
    assert call(steward, "GET", f"{ANNS}/trials/{trial}")["status"] == "canceled"
    count, cursor = 0, ""
    while cursor is not None:
        page = call(steward, "GET", f"{ANNS}/trials/{trial}/refusals?limit=200&from={cursor}")
        count, cursor = count + len(page["items"]), page["next"]
    assert count == 120_000
