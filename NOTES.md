# Notes

## Open questions
- **Are the "few tighter grants" alternatives, or one set?** Here they're one set, of at most four, which together replace an analyst's grants on a table. So a sensitive column can be kept for one state and a few months, while ordinary ones stay broad.
- **What if a query was permitted when it ran, and the grants have been cut since?** No proposal could both cover it and stay inside the old grants. Staying inside wins: a "permitted query" is one that the grants being narrowed permit.
- **What if a steward cuts the grants below a registered report?** The cut takes effect, and nothing is proposed for that table until the report is removed or the grants permit it again.
- **Who starts a review, and may a person overrule a refusal?** A data steward starts each trial. The spec only stops a refused narrowing from taking effect *automatically*, so a steward may approve it, unless it would break a registered report.

## Rules that must always hold
1. A proposal covers every permitted query that I ran in the review period, and every report that I've registered.
2. A proposal never lets me read anything that my old grants didn't.
3. A trial takes nothing away from me while it runs.
4. After one would-be refusal, that narrowing never takes effect unless a steward approves it.
5. Silence isn't a clean trial: nothing takes effect by itself until the warehouse has reported the whole trial.
6. Only a steward can give me more access, and no other analyst can see or change my grants, reports or trials.
