# Shrinking unused data access

An HTTP service that trims analysts' data grants to the columns, states and history that they really use.

1. A data steward describes the tables, and adds analysts, who start with broad access.
2. The warehouse reports what each query touched, and analysts register their recurring reports.
3. The service proposes up to four grants that together cover that use, with a quarter's history to spare. Where it has to merge grants, it picks the merge that opens the least sensitive data.
4. The steward starts a trial. The old grants still apply, and whatever the new ones would refuse is recorded. It lasts until at least 92 days after the analyst's earliest reported query, or after its start if there's none.
5. A clean trial becomes binding once the warehouse has reported all of it. One would-be refusal blocks it, and the steward then cancels or approves it.
6. An analyst who needs more asks for it. A steward denies that, lends it for up to 90 days, or grants it for good.

## Running it

    stet build
    STEWARD_NAME=sam STEWARD_PASSWORD='a long password' tmp/main

It listens on `HOST` and `PORT` (127.0.0.1:8080), and keeps its data in the folder `DATA` (data). All of that but past trials, would-be refusals and closed requests has to fit in memory too. To add another steward, start it with a new name and password.

**Closed requests have no limit,** so an analyst who keeps asking and canceling can fill the disk, at up to 70 KB a time.

**Finish loading past queries before starting trials.** One old query ends an analyst's 92-day wait, so a trial that starts midway may be short, and rest on only part of their use.

**After a column is dropped,** a proposal counts each query without it, and so keeps the columns that were read with it. That has two limits. A query that names a dropped column blocks no trial, since it's refused already. And if the name returns, the query counts whole again, so it keeps nothing unless the grants permit all of it.

When a steward leaves, another disables them. Their warehouse keys go on working, so **replace a leaver's keys:** those are the ones whose `creator` is the leaver's `id` in `GET /stewards`. Reset any analyst's password that they know, too.

When a warehouse login changes, **rename the analyst here at the same time,** since checks answer only to the name that they have here. Queries that are reported under an old name still count as theirs, and nobody else can ever take that name. Send again any that were answered `unknown_analyst` because the warehouse had the new name first.

**Upgrading** from a release whose trials didn't wait: the first start works out each analyst's earliest query, and going back then needs a backup. Send each table's description again, to revoke the columns that were dropped before. One that has already come back looks like any other, so set those grants by hand.

Requests, loans and renames need no step to upgrade, but once anyone has asked or been renamed, going back needs a backup.

To try it, in another shell:

```sh
api() { curl -s -X "$2" "127.0.0.1:8080$3" -H "Authorization: Bearer $1" ${4:+--json} ${4:+"$4"}; echo; }
field() { sed "s/.*\"$1\":\"\([^\"]*\)\".*/\1/"; }

sam=$(curl -s 127.0.0.1:8080/login --json '{"name": "sam", "password": "a long password"}' | field token)
api $sam PUT /tables/applications '{"columns": ["job", "stage", "email"], "sensitive": ["email"]}'
api $sam POST /analysts '{"name": "ann", "password": "her first password", "tables": ["applications"]}'
key=$(api $sam POST /warehouse-keys '{"label": "production", "password": "a long password"}' | field key)

api $key POST /warehouse/queries '{"queries": [{"id": "q1", "analyst": "ann", "ran_at": "'$(date -u +%FT%TZ)'",
  "touched": {"table": "applications", "columns": ["job"], "states": ["NSW"], "from": "2027-01-01", "to": "2027-01-06"}}]}'
anns=/analysts/ann/tables/applications
api $sam POST $anns/reports '{"title": "Hires", "cadence": "quarterly",
  "needs": {"columns": ["stage"], "states": ["VIC", "TAS"], "history": {"days": 100}}}'

api $sam GET $anns/proposal   # drops email, five states and most of the history
api $sam POST $anns/trials '{"trial_days": 30}'

api $sam PUT $anns '{"grants": []}'
id=$(api $sam POST $anns/requests '{"reason": "An audit",
  "needs": {"columns": ["email"], "states": ["VIC"], "history": {"days": 30}}}' | field id)
api $sam POST $anns/requests/$id/approve '{"days": 7}'
```

## Routes

A grant, and what a report or a request needs, is a *scope*: `{"columns": […], "states": ["NSW", …], "history": {"days": 90}}`. History counts back from the day of a query, and may be `"all"`. A query is permitted if one grant or one live loan covers all of it. Below, `…` stands for `/analysts/:analyst/tables/:table`.

| Who | Route | What it takes or does |
|-|-|-|
| Anyone | `POST /login` | `name`, `password`. Returns a bearer `token` |
| | `GET /healthz` | |
| Analyst or steward | `POST /logout`, `POST /password` | The second takes `old_password`, `password` |
| | `GET /tables` | The catalog |
| That analyst, or a steward | `GET /analysts/:analyst/tables`, `GET …` | The binding grants, the live `loans`, and the open trial's id |
| | `GET`, `POST …/reports`, `DELETE …/reports/:id` | `title`, `cadence` (daily, weekly, monthly, quarterly or yearly), `needs` |
| | `GET …/proposal?review_days=120` | What a trial would try now, and what that removes |
| | `GET …/trials/:id`, `GET …/past-trials` | `status` is clean or blocked, and then passed, approved, canceled or superseded |
| | `GET …/trials/:id/refusals` | The queries and reports that it would have refused |
| | `POST …/requests` | `needs`, `reason` (1 to 500 characters), for any table in the catalog |
| | `GET …/requests`, `GET …/requests/:id` | Newest first. `status` is pending, denied, canceled, granted, lent or ended |
| | `POST …/requests/:id/cancel` | Cancels a pending request, or ends a loan now |
| Steward | `PUT /tables/:table` | `columns`, `sensitive`. Dropping a column that a grant or a live loan names needs `"revoke": true`, takes it out of every grant, and ends those loans |
| | `GET`, `POST /analysts` | `name` (as the warehouse knows it), `password`, `tables` |
| | `POST /analysts/:analyst/disable`, `/enable`, `PUT /analysts/:analyst/password` | Disabling also revokes their grants, ends their loans and cancels their pending requests |
| | `POST /analysts/:analyst/rename` | `name`. They keep their password, sessions, access and records |
| | `GET /stewards` | Each one's `id`, `name` and `is_disabled` |
| | `POST /stewards/:name/disable`, `/enable` | The caller's own `password`. It has to be another steward |
| | `GET`, `POST /warehouse-keys`, `DELETE /warehouse-keys/:id` | `label`, and the steward's `password` |
| | `PUT …` | `grants`: up to four scopes, which bind at once |
| | `POST …/trials` | `review_days` (92 to 400, default 120), `trial_days` (1 to 400, default 30). It runs longer if the analyst hasn't been watched for 92 days by then |
| | `POST …/trials/:id/cancel`, `/approve`, `GET /open-trials` | Only a blocked trial can be approved |
| | `POST …/requests/:id/approve` | `days` (1 to 90) for a loan, or `"lasting": true` for a grant. With that, `widen` may give a present grant, and the smallest scope that covers both is granted |
| | `POST …/requests/:id/deny`, `GET /open-requests` | The second has everyone's pending and lent ones, oldest first |
| Warehouse | `POST /warehouse/check` | `analyst`, `touched`. Says whether it's `permitted`, and records nothing |
| | `POST /warehouse/queries` | Up to 1,000 `queries`, in 2 MB. Returns a verdict for each, and is safe to repeat |
| | `POST /warehouse/progress` | `reported_through`: every query up to this time has been acknowledged. **No trial passes without it,** so send it regularly, and again while the reply `has_more` |

Lists take `limit`, and `from`, which is the last page's `next`. Go on until that's null, since a page of analysts may be empty. Errors are `{"error": code, "message": text}`, and one about a single field also has its path in `field`.

A query's range of dates may leave out `from` or `to`, but `to` can't be before `from`, and its `ran_at` can't be more than five minutes ahead. One bad query gets its whole batch refused with 400, and `field` names it, as in `queries[1].touched.to` for the second. Nothing was saved, so mend that query or take it out, and **send the rest again** before reporting progress.

## What's proved

The proofs stop at the saved data, and trust the store and the library's word for who is a steward. They don't say that a call is ever accepted, or that what's saved or sent is what the caller meant. Two gaps run through the rules below:

- **Only a saved query is protected.** That each reported query is saved, for the right analyst and with the right time and history, is only tested. One that's answered `unknown_analyst` isn't saved.
- **History is a number of days back, and not a date.** Covering a query means allowing its columns and states, as many days back as it reached when it ran. So one with a fixed start date may be refused when it's run again later.

Of a proposal, as the routes make it (src/reviews.stet):

- The review finds all of the analyst's saved reports on the table, all of their saved queries of it in the period, and no others.
- The proposal covers each of those reports, and each of those queries that the grants permit. It also covers each with 92 more days of history, as far as the old grants did.
- It does the same for what's left of each of those queries without the columns that the table lacks, if that has a column and the grants permit it.
- It permits no query, and shows no value, that the old grants didn't. It has no column or state that none of those queries and reports used, and at most 92 days more history than the longest.

Of the functions that approve a request for good (src/requests.stet) and check a query (`State.may_run`):

- After a lasting approval, the analyst's grants permit exactly what they did before, plus what was asked for. If the steward names a grant to widen, it's one of that analyst's, and what's added is the smallest scope that covers both it and the request. No other analyst's grants change, nor any on another table.
- A check permits a query exactly when one of the analyst's grants or live loans on that table covers it. A loan is live until it's ended or runs out.

Of the function that renames an analyst (`give_name` in src/accounts.stet):

- It changes nobody's grants, loans, requests, reports, trials or past use, so everyone may read just what they could before. That a name leads to the right analyst is only tested.

Of every change that a route or a job can make, including those added later (`State.rules` in src/state.stet):

- A trial starts out covering every saved report, and every saved, permitted query of its review period. It's blocked as soon as one is saved that it would refuse, including a query that ran since it started. So a narrowing that takes effect by itself covers all that were saved by then, provided that the data has kept these rules since the trial began.
- Only a steward starts a trial, and it reviews at least 92 days and is set to run for at least a day. Starting it leaves everyone's grants alone, and the grants on trial stay as they are while it's open.
- A new trial can't take effect by itself until 92 days after the saved time of its analyst's earliest query, or 92 days after its start if there's none.
- An open trial keeps its terms, and a blocked one stays blocked. It ends only by becoming a past trial: passed or approved with its proposal in place, canceled with the grants as they were, or superseded.
- A trial passes only if it's clean, and both the clock and the warehouse's saved progress have reached its end. That the saved progress is no later than the warehouse said is only tested.
- Any other ending of a trial, and any other change of grants, takes a steward. A trial can be approved only if its proposal covers every registered report.
- No would-be refusal or past trial is ever erased or rewritten.
- A change to a table's description leaves no grant naming a column that it drops or brings back. Once an analyst's grants on a table name only columns that it has, they always do.
- No request is erased, and its scope, reason and time never change. It starts out pending, and only a pending one is approved or denied, by a steward who stays on record. Once it has been decided or canceled, the only change is that a loan ends.
- Asking, denying and lending change no grant or trial. A loan on a table that the analyst didn't have adds it to their list, with no grants. Nobody but a steward starts a loan.
- A loan is made for 1 to 90 days. It's never lengthened, and once it's saved as ended, it stays so. Ending it early moves its end to that moment.
- No live loan names a column that its table lacks.
- The copy of pending requests and loans in memory, which checks go by, matches the saved requests.
- Only a steward saves an analyst's old name, and once it's saved, it's never erased or moved to another analyst. That a rename saves it is only tested.

**Checked at run time:** a proposal has at most four grants. On every change:

- A refusal is recorded only for a blocked trial, a blocked trial has one on record, and no new trial takes over another's refusals.
- A trial lists at most 2,000 refused reports, and a change closes at most 50 trials.
- No query is forgotten early, and only the warehouse reports progress.
- A steward who makes a change is still enabled after it.
- The time of an analyst's earliest query only moves back, and only the warehouse or an upgrade sets it.
- Only a steward changes the catalog, and no analyst changes another's reports or trials.
- Only its analyst or a steward changes a request, but for ending a loan that has run out. An analyst has at most 50 that are pending or lent.

**Only tested:**

- That valid requests are accepted, that each reported query is saved with its dates turned into days of history, that `/warehouse/check` is asked about the right analyst, scope and time, that a trial tries the proposal that was shown (spare quarter included), and that it passes once it may. The server is compared with a plain model, in src/model.tests.
- That a request saves what was asked, that a loan lasts just the `days` given, and that a reported query's verdict goes by the loans that were live when it ran. Also that proposals and trials come out as they would with no loan, though it's proved above that a proposal stays inside the grants.
- Who may call what, and that nothing an analyst is told depends on another's grants, queries, reports, trials or requests. For grants, the test finds every route by itself. For the rest, add a new route to `try_everything` in src/main.tests. Neither looks at how long a reply takes.
- That a disabled analyst has no grants, loans or pending requests, that a disabled steward can do nothing, and that one of two stewards who disable each other stays.
- That only a steward renames an analyst, that no two people get the same name, even an old one, and that a query which is reported under an old name counts as that analyst's.
- That a repeat under an idempotency key gets its first reply, but for the exceptions in NOTES.md, and that nothing sent under a used key changes anyone's access. Add a new route to `write_everything` in src/main.tests.
- That a refused batch names a bad query, and that `distinct_queries` is right.
- That a drop needs `revoke` and touches only the grants and loans that name the column, and that a trial ends no later than it should.
- Upgrading. slow/upgrade.py, which `stet test` doesn't run, starts this program on the earlier release's data.
- Surviving crashes, disk faults and races.
- The preference for removing sensitive columns. The search is greedy, so a proposal with less sensitive data may exist.
- Speed. test/run.py reviews 100,000 different queries of one table by one analyst, which takes under a second. Starting a trial gets 422 `over_cpu` at about 600,000, or at about 80,000 if each reads 450 columns. It may take only half as many if they all name a dropped column. Each different query takes about 1 KB of memory for 401 days, or 10 KB with 100 columns, and nothing limits their number.
  Describing a table reads all of its grants while other writes wait. For 4,000 analysts with the largest grants (1.5 GB), that takes about a second, and revoking a column from all of them about 25 seconds, in steps.
  test/loans.py ends 1,100 of the largest loans by dropping a column, in under 2 seconds. A batch of queries that no grant covers reads each loan that may have been live then, which takes about 0.15 s for 1,000 of the largest.
