# Notes

## Open questions
None.

## Rules that must always hold
1. A proposal covers every permitted query that I ran in the review period, and every report that I've registered.
2. A proposal never lets me read anything that my old grants didn't.
3. A trial takes nothing away from me while it runs.
4. After one would-be refusal, that narrowing never takes effect unless a steward approves it.
5. Silence isn't a clean trial: nothing takes effect by itself until the warehouse has reported the whole trial.
6. Only a steward can give me more access. No other analyst can change my grants, reports or trials, or learn anything about those or my queries.
7. No trial vanishes, and no would-be refusal is lost or rewritten.
8. A disabled steward can do nothing, and at least one steward is always enabled.
9. Once a column's drop is acknowledged, nobody may read it until a steward grants it again, even if its name returns.
10. A new trial never takes effect by itself until I've been watched for 92 days, counting from my earliest query known at its start, or else from its start.
11. Asking gives me nothing. A steward's approval opens only what I asked for, unless they name a grant to widen.
12. A loan permits nothing once it's over, and never makes my grants or a proposal wider.
13. No request vanishes, none is decided twice, and no other analyst learns anything about mine.
14. Renaming me changes nothing that I may read, and nothing that anyone else may.
15. Only a steward can rename me, and no two people ever have the same name.
16. An old name of mine never passes to anyone else.
17. A check doesn't answer to an old name.
18. A query that's reported under any name I've ever had counts as mine.
19. While a dropped column is gone, my proposal still covers the other columns that my permitted queries read with it.
20. Once my request has succeeded, nothing that I send under its idempotency key changes any analyst's grants, loans or trials, for as long as that key is remembered.

## Other rules
- A grant's history is a reach back from the day of a query, and never a fixed date. So a query with a fixed start, such as "since 1 July", can pass a trial and be refused 93 days after its last reviewed run, unless it's registered as a report with enough history.
- There's one warehouse, so any key's progress speaks for every table.
- A proposal is one set of at most four grants, which together replace an analyst's grants on a table.
- A "permitted query" is one that the grants being narrowed permit, whatever its verdict was when it ran. Loans play no part in that, so a loan's queries count once a grant covers them.
- A proposal, whether it's shown or put on trial, counts each saved query without the columns that its table then lacks, even ones that it never had. It covers what's left if the grants permit that, with 92 days to spare. Each such query counts in `distinct_queries`, even if two now look alike. One that loses all of its columns doesn't count, but one that never had any does.
- A steward's cut takes effect even if it goes below a registered report. Nothing is then proposed for that table until the report is removed or the grants permit it again.
- A steward starts each trial. At any time, they may set the grants, or approve a blocked trial unless that would break a registered report.
- Days begin at midnight in Sydney. A query with no `from` needs all history, and one with no `states` needs all eight. Only the start of its range matters to a grant.
- Tables and columns are named in lower case, and any other spelling gets 400, or 404 in a path. A column or a state that's listed twice gets 400. An analyst's name is matched in any case. A table has at most 500 columns, and an analyst at most 1,000 reports.
- A column that's added to a table is closed until a steward grants it.
- A description that drops a column which a binding grant or a live loan names gets 409 `column_granted` and changes nothing, unless it has `"revoke": true`. The column then leaves every grant on that table, and the rest of each grant stays, even with no columns. That's a steward's cut, for just the analysts whose grants change. A loan that names the column ends whole, and a pending request stays pending.
- Revoking a column from more than 50 analysts or 50 loans takes several steps, and the catalog changes in the last. If it's cut short, or gets 409 `grants_left`, some may have lost the column already, so send it again.
- A column that was dropped before drops revoked anything stays in the grants until the table's next accepted description. That removes it without `revoke`, even if it brings the name back. Until then, a permitted query that names it is also covered whole, by rule 1, and can block a trial.
- A batch of queries is saved whole or not at all. One that blocks over a hundred very large trials at once may get 413, and has to be split. A time more than five minutes ahead gets 400. An unknown analyst's query is answered `unknown_analyst` and isn't kept, so add analysts before loading their past queries.
- A proposal says how many queries it rests on, and with none and no reports, it removes all access to the table.
- A trial ends after `trial_days`, or 92 times 24 hours after the earliest `ran_at` ever reported for its analyst, if that's later. That query may be on any table, with any verdict. With none, the 92 days count from the trial's start. The end is fixed when the trial starts.
- One old query is enough to end that wait, even if its date is wrong. A query that was answered `unknown_analyst` doesn't start it.
- Running a query again, or forgetting it, doesn't move that earliest time. In data from before this rule, it's the earliest time still kept, of a remembered query or of one that a trial lists as a would-be refusal.
- Queries are forgotten after 401 days. Trials and their would-be refusals are kept for good.
- A trial lists one would-be refusal for each id and scope, with the time that was first reported. So a query that reads a table twice may be listed twice, and a repeated batch adds nothing.
- A report can be registered only if the binding grants permit it. Its cadence is for people to read: every report is covered, however seldom it runs.
- A trial is also blocked by a new report that it doesn't cover, by a query from its review period that's reported late, and by one that runs after its last day while it's still open. A report counts whatever the clock says, and removing it doesn't unblock the trial.
- Once a trial lists 2,000 reports as would-be refusals, counting those since removed, another that it doesn't cover gets 409 until the trial is closed. Queries have no such limit.
- A query that's reported after a trial has passed doesn't undo it.
- An analyst has one open trial for each table, and a blocked one stays open until a steward closes it. Setting the grants, a lasting approval, revoking one of their columns or disabling the analyst supersedes it. No trial starts if nothing tighter was found.
- A disabled analyst can't be given grants or have a request made for them. Disabling them ends their loans and cancels their pending requests, and enabling them brings none of those or their grants back.
- Disabling an analyst who has more than 50 open trials revokes their grants in several steps. If it doesn't return 204, some may be gone already, so send it again.
- A steward disables or enables another with their own password, which is checked first. A name that isn't a steward's gets 404, and their own gets 409 `own_account`. A repeat runs again and gets 204, even under the same idempotency key.
- Disabling a steward ends their sessions for good, and their logins until they're enabled. Starting the service with their name doesn't bring them back. The grants, trials and warehouse keys that they made go on working.
- A request may be for any table in the catalog, and any other gets 404. It's then refused with the first that applies of `unknown_column`, `analyst_disabled`, `already_permitted` and `too_many_requests`. Only the grants make it `already_permitted`, so a loan can be asked for again before it ends.
- An analyst has at most 50 requests that are pending or lent, over all tables. Closed ones have no limit and are kept for good, and a canceled one has no `decided_by` or `decided_at`.
- An approval gets 400 for bad terms, and then the first that applies of `request_closed`, `already_permitted`, `column_dropped`, `grants_changed` and `no_room`. A refused one stays pending. `"lasting": false` is the same as leaving it out.
- A loan is live from its approval until just before `ends_at`, even if the service is down then. Ending it early moves `ends_at` to that moment. Once its end is saved, which takes a few seconds if it ran out by itself, setting the clock back doesn't revive it. Nor does that suspend a live one.
- A reported query that no grant covers is `permitted` if one loan that was live at its `ran_at` covers all of it, however that loan has ended since. One that a grant covers is judged as if there were no loans.
- Loans don't count toward the four grants, can't support a report, and outlast any setting or narrowing of the grants. The reply to setting the grants doesn't list them.
- A lasting approval adds its scope as the last grant, and removes each grant that it covers. `widen` matches a grant whatever the order of its columns and states, and may be used even if there's room. Widening a grant that still names a column from before drops revoked anything gets `column_dropped`.
- A renamed analyst is the same person, with the same password, sessions, grants, loans, requests, reports, trials and past use. A disabled one can be renamed, and stays disabled. Their own name is accepted in any case, and is then shown as it was just spelled.
- An old name doesn't log in, and gets 404 in a path. Checks refuse an analyst from their rename until the warehouse asks by the new name.
- An analyst can take back an old name of their own. Adding or renaming another analyst to it gets 409 `taken`, and starting the service with it adds no steward. So two analysts can't swap names, and a name that's given to the wrong analyst is theirs for good.
- A repeat under an idempotency key gets its first reply, with the name that was in use then. But one whose path has an old name gets 404, unless it's the rename itself.
- A key belongs to its caller, and is remembered for a day once its request has succeeded. A different request under it gets 409 `key_reused`.
- A repeat gets 409 `already_done`, and changes nothing, if its first reply wasn't kept. That's so of adding an analyst, resetting a password and making a warehouse key. It's also so of any reply over 1 MiB, or over 2,000 bytes if memory was half full or the disk was low on space.
- Logging in or out, changing one's own password, and disabling or enabling a steward don't remember a key, so a repeat runs again. A repeat of making a warehouse key gets 403 if the steward's password has changed since.
- If another request succeeds under the key of a disable or a drop that's already taking its steps, that one starts no more of them, and those that it has started stay done.
