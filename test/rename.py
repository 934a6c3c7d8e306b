#!/usr/bin/env python3
"""Renames an analyst many times, and reports the largest batches under old and unknown names."""
from service import call, ran, report, running, set_up

with running():
    steward, key = set_up({"listings": ["job"]})
    names = ["ann"] + [f"{number}@jobs.example".rjust(64, "a") for number in range(1000)]
    for old, new in zip(names, names[1:]):
        assert call(steward, "POST", f"/analysts/{old}/rename", {"name": new})["name"] == new
    for too_long in [65, 1_900_000]:
        refusal = call(steward, "POST", f"/analysts/{names[-1]}/rename", {"name": "a" * too_long}, 400)
        assert refusal["error"] == "bad_name"

with running():
    report(key, [ran(name.upper(), "listings", ["job"], name) for name in names[:-1]], "permitted")
    report(key, [ran("\u00c9" * 300, "listings", ["job"])] * 1000, "unknown_analyst")

    # Accents that are out of order are the slowest text to normalize.
    for unknown in ["A" * 1_900_000, "a" + "\u0301\u0316" * 160_000]:
        report(key, [ran(unknown, "listings", ["job"])], "unknown_analyst")
