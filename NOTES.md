# Notes

## Open questions
- **Does covering a query mean its very dates, or the same reach back?** Here it's the reach, plus 92 days, from the day that it ran. So a query with a fixed start, such as "since 1 July", can pass a trial and be refused 93 days after its last reviewed run, unless it's registered as a report with enough history. The alternative is grants that start on a fixed date, which never give up old rows.
- **Should a trial wait for a quarter's data?** It doesn't. A steward can narrow a new analyst, or anyone on a new installation, before their unregistered quarterly work has run once. Waiting would need the warehouse to say when its reports begin.
- **How does a steward leave?** Nothing disables a steward or resets their password, so one who leaves keeps full control unless they hand over the account. The alternatives are that stewards disable each other, or that the operator does.
- **Should dropping a column from the catalog revoke it?** Here grants keep the name, so a mistaken description is easy to undo. But the warehouse is still told to permit it, even if the name comes back as a sensitive column.
- **Is there just one warehouse?** Here any key's progress speaks for every table, so a second source of queries could pass a trial that the first hasn't finished reporting.
- **Are the "few tighter grants" alternatives, or one set?** Here they're one set, of at most four, which together replace an analyst's grants on a table. So a sensitive column can be kept for one state and a few months, while ordinary ones stay broad.
- **What if a query was permitted when it ran, and the grants have been cut since?** No proposal could both cover it and stay inside the old grants. Staying inside wins: a "permitted query" is one that the grants being narrowed permit. So one that was refused when it ran counts too, once the grants permit it.
- **What if a steward cuts the grants below a registered report?** The cut takes effect, and nothing is proposed for that table until the report is removed or the grants permit it again.
- **Who starts a review, and may a person overrule a refusal?** A data steward starts each trial. The spec only stops a refused narrowing from taking effect *automatically*, so a steward may approve it, unless it would break a registered report.

## Rules that must always hold
1. A proposal covers every permitted query that I ran in the review period, and every report that I've registered.
2. A proposal never lets me read anything that my old grants didn't.
3. A trial takes nothing away from me while it runs.
4. After one would-be refusal, that narrowing never takes effect unless a steward approves it.
5. Silence isn't a clean trial: nothing takes effect by itself until the warehouse has reported the whole trial.
6. Only a steward can give me more access. No other analyst can change my grants, reports or trials, or learn anything about those or my queries.
7. No trial vanishes, and no would-be refusal is lost or rewritten.

## Other rules
- Days begin at midnight in Sydney. A query with no `from` needs all history, and one with no `states` needs all eight. Only the start of its range matters to a grant.
- Tables and columns are named in lower case, and any other spelling gets 400, or 404 in a path. A column or a state that's listed twice gets 400. An analyst's name is matched in any case. A table has at most 500 columns, and an analyst at most 1,000 reports.
- Changing a table's columns leaves its grants as they are, so a column that they don't name is closed until a steward grants it.
- A batch of queries is saved whole or not at all. One that blocks over a hundred very large trials at once may get 413, and has to be split. A time more than five minutes ahead gets 400. An unknown analyst's query is answered `unknown_analyst` and isn't kept, so add analysts before loading their past queries.
- A review doesn't wait for a full period of data. The proposal says how many queries it rests on, and with none and no reports, it removes all access to the table.
- Queries are forgotten after 401 days. Trials and their would-be refusals are kept for good.
- A trial lists one would-be refusal for each id and scope, with the time that was first reported. So a query that reads a table twice may be listed twice, and a repeated batch adds nothing.
- A report can be registered only if the binding grants permit it. Its cadence is for people to read: every report is covered, however seldom it runs.
- A trial is also blocked by a new report that it doesn't cover, by a query from its review period that's reported late, and by one that runs after its last day while it's still open. A report counts whatever the clock says, and removing it doesn't unblock the trial.
- Once a trial lists 2,000 reports as would-be refusals, counting those since removed, another that it doesn't cover gets 409 until the trial is closed. Queries have no such limit.
- A query that's reported after a trial has passed doesn't undo it.
- An analyst has one open trial for each table, and a blocked one stays open until a steward closes it. Setting the grants, or disabling the analyst, supersedes it. No trial starts if nothing tighter was found.
- A disabled analyst can't be given grants, and enabling them doesn't bring the old ones back.
- Disabling an analyst who has more than 50 open trials revokes their grants in several steps. If it doesn't return 204, some may be gone already, so send it again.
