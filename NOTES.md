# Notes

## Open questions
None.

## Rules that must always hold
1. A proposal covers every permitted query that I ran in the review period, and every report that I've registered.
2. A proposal never lets me read anything that my old grants didn't.
3. A trial takes nothing away from me while it runs.
4. After one would-be refusal, that narrowing never takes effect unless a steward approves it.
5. Silence isn't a clean trial. Nothing takes effect by itself until the warehouse has reported the whole trial, and no new trial does until I've been watched for 92 days, counting from my earliest query known at its start, or else from its start.
6. No trial or request vanishes, no request is decided twice, and no would-be refusal is lost or rewritten.
7. Only a steward can give me more access. Asking gives me nothing, and an approval opens only what I asked for, unless the steward names a grant to widen.
8. No other analyst can change my grants, reports or trials, or learn anything about those, my queries or my requests.
9. A loan permits nothing once it's over, and never makes my grants or a proposal wider.
10. Once a column's drop is acknowledged, nobody may read it until a steward grants it again, even if its name returns. While it's gone, my proposal still covers the other columns that my permitted queries read with it.
11. Only a steward can rename me, and that changes nothing that I or anyone else may read.
12. No name that I've ever had is anyone else's. A query that's reported under any of them counts as mine, but a check answers only to my present one.
13. A disabled steward can do nothing, and at least one steward is always enabled.
14. Once my request has succeeded, nothing that I send under its idempotency key changes any analyst's grants, loans or trials, for as long as that key is remembered.

## Other rules

### Tables and columns
- Tables and columns are named in lower case, and any other spelling gets 400, or 404 in a path. A column or a state that's listed twice gets 400. A table has at most 500 columns, and one that's added is closed until a steward grants it.
- Without `revoke`, a description that drops a granted or lent column gets 409 `column_granted` and changes nothing. With it, the rest of each grant stays, even with no columns, and that's a steward's cut for just the analysts whose grants change. A loan that names the column ends whole, and a pending request stays pending.
- A column that was dropped before drops revoked anything stays in the grants until the table's next accepted description, which removes it without `revoke`, even if it brings the name back. Until then, a permitted query that names it is also covered whole, by rule 1, and can block a trial, and widening a grant that names it gets `column_dropped`.

### Queries and reports
- Days begin at midnight in Sydney. A query with no `from` needs all history, and one with no `states` needs all eight. Only the start of its range matters to a grant.
- A batch of queries is saved whole or not at all, and one that blocks over a hundred very large trials at once may get 413, and has to be split.
- There's one warehouse, so any key's progress speaks for every table.
- A report can be registered only if the binding grants permit it, and an analyst has at most 1,000. Its cadence is for people to read: every report is covered, however seldom it runs.
- A steward's cut takes effect even if it goes below a registered report. Nothing is then proposed for that table until the report is removed or the grants permit it again.

### Proposals and trials
- A "permitted query" is one that the grants being narrowed permit, whatever its verdict was when it ran. Loans play no part in that, so a loan's queries count once a grant covers them.
- To a proposal, a column that the table never had is like one that was dropped. Each query counts in `distinct_queries`, even if two now look alike. One that loses all of its columns doesn't count, but one that never had any does.
- With no queries and no reports, a proposal removes all access to the table. No trial starts if nothing tighter was found.
- A trial's end is fixed when it starts: after `trial_days`, or 92 times 24 hours after the earliest `ran_at` ever reported for its analyst, if that's later. That query may be on any table, with any verdict but `unknown_analyst`. Running it again, or forgetting it after 401 days, doesn't move that time. In data from before trials waited, it's the earliest time still kept, of a remembered query or of a would-be refusal.
- A trial is also blocked by a new report that it doesn't cover, by a query from its review period that's reported late, and by one that runs after its last day while it's still open. A report counts whatever the clock says, and removing it doesn't unblock the trial.
- A trial lists one would-be refusal for each id and scope, with the time that was first reported. So a query that reads a table twice may be listed twice, and a repeated batch adds nothing.
- Once a trial lists 2,000 reports as would-be refusals, counting those since removed, another that it doesn't cover gets 409 until the trial is closed. Queries have no such limit.
- An analyst has one open trial for each table, and a blocked one stays open until a steward closes it. Setting the grants, which a steward may do at any time, supersedes it. So does a lasting approval, revoking one of their columns or disabling the analyst.

### Requests and loans
- A request for a table that isn't in the catalog gets 404. It's then refused with the first that applies of `unknown_column`, `analyst_disabled`, `already_permitted` and `too_many_requests`. Only the grants make it `already_permitted`, so a loan can be asked for again before it ends. The last is for a 51st that's pending or lent, over all of an analyst's tables.
- An approval gets 400 for bad terms, and then the first that applies of `request_closed`, `already_permitted`, `column_dropped`, `grants_changed` and `no_room`. A refused one stays pending. `"lasting": false` is the same as leaving it out. A canceled request has no `decided_by` or `decided_at`.
- A lasting approval adds its scope as the last grant, and removes each grant that it covers. `widen` matches a grant whatever the order of its columns and states, and may be used even if there's room.
- A loan is live from its approval until just before `ends_at`, even if the service is down then. Once its end is saved, which takes a few seconds if it ran out by itself, setting the clock back doesn't revive it. Nor does that suspend a live one.
- A reported query that no grant covers is `permitted` if one loan that was live at its `ran_at` covers all of it, however that loan has ended since. One that a grant covers is judged as if there were no loans.
- Loans don't count toward the four grants, can't support a report, and outlast any narrowing of the grants. The reply to setting the grants doesn't list them.

### Accounts and names
- A disabled analyst can't be given grants or have a request made for them, but can be renamed. Enabling them brings back none of their grants, loans or pending requests.
- When a steward disables or enables another, their own password is checked first. A name that isn't a steward's gets 404, and their own gets 409 `own_account`.
- Disabling a steward ends their sessions for good, and their logins until they're enabled. Starting the service with their name doesn't bring them back. The grants and trials that they made go on working.
- An analyst's name is matched in any case. They can be renamed to an old name of their own, or to their present one in any case, and it's then shown as it was just spelled.
- An old name doesn't log in, and gets 404 in a path. Adding or renaming another analyst to it gets 409 `taken`, and starting the service with it adds no steward. So two analysts can't swap names, and a name that's given to the wrong analyst is theirs for good.

### Repeats and steps
- An idempotency key belongs to its caller, and is remembered for a day once its request has succeeded. A different request under it gets 409 `key_reused`. A repeat gets its first reply, with the name that was in use then, except in these cases:
  - One whose path has an old name gets 404, unless it's the rename itself.
  - One whose first reply wasn't kept gets 409 `already_done`, and changes nothing. That's so of adding an analyst, resetting a password and making a warehouse key, though the last gets 403 if the steward's password has changed since. It's also so of any reply over 1 MiB, or over 2,000 bytes if memory was half full or the disk was low on space.
  - Logging in or out, changing one's own password, and disabling or enabling a steward don't remember a key, so a repeat runs again. One that finds the steward already disabled or enabled gets 204.
- Revoking a column from more than 50 analysts or 50 loans takes several steps, and so does disabling an analyst who has more than 50 open trials. The catalog or the account changes in the last. If it's cut short, or gets 409 `grants_left` or `trials_started`, some access may be gone already, so send it again. It starts no more steps once another request has succeeded under its key.
