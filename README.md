# Shrinking unused data access

Analysts at a job board start with broad access to the tables in a data warehouse, and use little of it. This HTTP service learns what each of them really uses, and trims their access to that without breaking their work. A *steward* is a person who manages that access. The warehouse asks the service before it runs a query, and tells it afterward what the query touched.

- A **scope** is a part of one table: some of its columns, in some Australian states, going back some number of days.
- A **grant** is a scope that an analyst may read. They have up to four on each table.
- A **report** is recurring work, such as a quarterly summary. An analyst registers the scope that it needs, so that they keep that access however seldom it runs.
- A **proposal** is a set of tighter grants that covers an analyst's reports and recent queries, with 92 days of history to spare. Where it has to merge grants to get down to four, it picks the merge that opens the least sensitive data.
- A **trial** tries out a proposal while the old grants still apply, and records whatever the proposal would have refused. If there's nothing, the trial is *clean*, and the proposal replaces the grants at its end. One would-be refusal *blocks* it, and a steward then cancels or approves it.
- A **loan** is a scope that an analyst may read for up to 90 days. An analyst who needs more access makes a *request*, which a steward denies, lends, or grants for good.

## Try it

Build the service, and start it with no data and one steward, Sam.

```sh
stet build
DATA=$(mktemp -d) STEWARD_NAME=sam STEWARD_PASSWORD='a long password' tmp/main
```

Run the rest in another shell, with curl 7.82 or later. First, Sam describes a table, adds the analyst Ann, who starts with all of it, and makes a key for the warehouse.

```sh
api() { curl -s -X "$2" "127.0.0.1:8080$3" -H "Authorization: Bearer $1" ${4:+--json} ${4:+"$4"}; echo; }
field() { sed "s/.*\"$1\":\"\([^\"]*\)\".*/\1/"; }

sam=$(curl -s 127.0.0.1:8080/login --json '{"name": "sam", "password": "a long password"}' | field token)
api $sam PUT /tables/applications '{"columns": ["job", "stage", "email"], "sensitive": ["email"]}'
api $sam POST /analysts '{"name": "ann", "password": "her first password", "tables": ["applications"]}'
key=$(api $sam POST /warehouse-keys '{"label": "production", "password": "a long password"}' | field key)
anns=/analysts/ann/tables/applications
```

The warehouse says that Ann has read today's jobs in NSW, and Sam registers a report for her. He then asks for a proposal.

```sh
touched() { echo '"touched": {"table": "applications", "columns": ["'$1'"], "states": ["NSW"], "from": "'$(TZ=Australia/Sydney date +%F)'"}'; }
ran() { api $key POST /warehouse/queries '{"queries": [{"id": "'$1'", "analyst": "ann", "ran_at": "'$(date -u +%FT%TZ)'", '"$(touched $2)"'}]}'; }
may_read() { api $key POST /warehouse/check '{"analyst": "ann", '"$(touched $1)"'}'; }

ran q1 job        # {"verdicts":["permitted"]}
api $sam POST $anns/reports '{"title": "Hires", "cadence": "quarterly",
  "needs": {"columns": ["stage"], "states": ["VIC", "TAS"], "history": {"days": 100}}}'
api $sam GET $anns/proposal
```

The reply's `proposed` has two grants: `stage` in VIC and TAS for 192 days, and `job` in NSW for 92. Its `removed` lists `email` and the other five states. Sam now starts a trial of it. Left alone, that would last 92 days, since Ann's first query was today. But she reads `email`, which blocks it.

```sh
trial=$(api $sam POST $anns/trials '{}' | field id)
may_read email    # {"permitted":true}, since a trial takes nothing away
ran q2 email      # {"verdicts":["would_be_refused"]}
api $sam GET $anns/trials/$trial | field status    # blocked
```

Sam approves the trial anyway, so the two tighter grants replace Ann's broad one. She still needs `email` for a week, so he makes a request for her and lends it.

```sh
api $sam POST $anns/trials/$trial/approve | field status    # approved
may_read email    # {"permitted":false}
may_read job      # {"permitted":true}

request=$(api $sam POST $anns/requests '{"reason": "An audit",
  "needs": {"columns": ["email"], "states": ["NSW"], "history": {"days": 30}}}' | field id)
api $sam POST $anns/requests/$request/approve '{"days": 7}' | field status    # lent
may_read email    # {"permitted":true}
```

## Running it for real

The service listens on `HOST` and `PORT` (127.0.0.1:8080), and keeps its data in the folder `DATA` (data). To add another steward, start it with a new name and password.

- **Finish loading past queries before starting trials.** A trial lasts until at least 92 days after its analyst's earliest reported query, or after its own start if there's none. One old query ends that wait, so a trial that starts midway may be short, and rest on only part of their use.
- **Have the warehouse report its progress regularly.** A clean trial takes effect only once the warehouse has said that it has reported all of it.
- **When a steward leaves, disable them and replace their warehouse keys,** which go on working. Those are the ones whose `creator` is the leaver's `id` in `GET /stewards`. Reset any analyst's password that they know, too.
- **When a warehouse login changes, rename the analyst here at the same time,** since checks answer only to the name that they have here. Queries that are reported under an old name still count as theirs. Send again any that were answered `unknown_analyst` because the warehouse had the new name first.

### Upgrading

The service reads the data of every earlier release, and src/old_data.stet lists the old forms. Take a backup first, since going back may need it. A release from before requests or renames can't start on data that has any.

Only a release from before trials waited 92 days needs a step. Send each table's description again, to revoke the columns that were dropped under that release. One that has already come back looks like any other, so set those grants by hand. The first start works out each analyst's earliest query by itself, and going back then needs the backup.

## Routes

A scope is written as `{"columns": […], "states": ["NSW", …], "history": {"days": 90}}`. History counts back from the day of a query, and may be `"all"`. A query is permitted if one grant or one live loan covers all of it. Below, `…` stands for `/analysts/:analyst/tables/:table`.

| Who | Route | What it takes or does |
|-|-|-|
| Anyone | `POST /login` | `name`, `password`. Returns a bearer `token` |
| | `GET /healthz` | |
| Analyst or steward | `POST /logout`, `POST /password` | The second takes `old_password`, `password` |
| | `GET /tables` | The catalog |
| That analyst, or a steward | `GET /analysts/:analyst/tables`, `GET …` | The binding grants, the live `loans`, and the open trial's id |
| | `GET`, `POST …/reports`, `DELETE …/reports/:id` | `title`, `cadence` (daily, weekly, monthly, quarterly or yearly), `needs` |
| | `GET …/proposal?review_days=120` | What a trial would try now, and what that removes |
| | `GET …/trials/:id`, `GET …/past-trials` | `status` is clean or blocked, and then passed, approved, canceled or superseded |
| | `GET …/trials/:id/refusals` | The queries and reports that it would have refused |
| | `POST …/requests` | `needs`, `reason` (1 to 500 characters), for any table in the catalog |
| | `GET …/requests`, `GET …/requests/:id` | Newest first. `status` is pending, denied, canceled, granted, lent or ended |
| | `POST …/requests/:id/cancel` | Cancels a pending request, or ends a loan now |
| Steward | `PUT /tables/:table` | `columns`, `sensitive`. Dropping a column that a grant or a live loan names needs `"revoke": true`, takes it out of every grant, and ends those loans |
| | `GET`, `POST /analysts` | `name` (as the warehouse knows it), `password`, `tables` |
| | `POST /analysts/:analyst/disable`, `/enable`, `PUT /analysts/:analyst/password` | Disabling also revokes their grants, ends their loans and cancels their pending requests |
| | `POST /analysts/:analyst/rename` | `name`. They keep their password, sessions, access and records |
| | `GET /stewards` | Each one's `id`, `name` and `is_disabled` |
| | `POST /stewards/:name/disable`, `/enable` | The caller's own `password`. It has to be another steward |
| | `GET`, `POST /warehouse-keys`, `DELETE /warehouse-keys/:id` | `label`, and the steward's `password` |
| | `PUT …` | `grants`: up to four scopes, which bind at once |
| | `POST …/trials` | `review_days` (92 to 400, default 120), `trial_days` (1 to 400, default 30). It runs longer if the analyst hasn't been watched for 92 days by then |
| | `POST …/trials/:id/cancel`, `/approve`, `GET /open-trials` | Only a blocked trial can be approved |
| | `POST …/requests/:id/approve` | `days` (1 to 90) for a loan, or `"lasting": true` for a grant. With that, `widen` may give a present grant, and the smallest scope that covers both is granted |
| | `POST …/requests/:id/deny`, `GET /open-requests` | The second has everyone's pending and lent ones, oldest first |
| Warehouse | `POST /warehouse/check` | `analyst`, `touched`. Says whether it's `permitted`, and records nothing |
| | `POST /warehouse/queries` | Up to 1,000 `queries`, in 2 MB. Returns a verdict for each, and is safe to repeat |
| | `POST /warehouse/progress` | `reported_through`: every query up to this time has been acknowledged. **No trial passes without it,** so send it regularly, and again while the reply `has_more` |

`GET /warehouse-keys` gives all of the keys at once. Every other list is paged, and takes a `limit` of 1 to 200, and `from`, which is the last page's `next`. Go on until that's null, since a page of analysts may be empty. Errors are `{"error": code, "message": text}`, and one about a single field also has its path in `field`.

A query's range of dates may leave out `from` or `to`, but `to` can't be before `from`, and its `ran_at` can't be more than five minutes ahead. One bad query gets its whole batch refused with 400, and `field` names it, as in `queries[1].touched.to` for the second. Nothing was saved, so mend that query or take it out, and **send the rest again** before reporting progress.

NOTES.md has the finer rules.

## Limits

These are limits on what a trial protects:

- New access gets no 92-day wait of its own. The wait goes by the analyst's earliest query of any table, so a trial can take away a new grant in a day.
- One query with a wrong, old date ends that wait for good.
- A trial that was open before the upgrade that brought in the wait keeps its end. Cancel it and start another if it should wait.
- History is a number of days back, and never a fixed date. So a query with a fixed start, such as "since 1 July", can pass a trial and be refused 93 days after its last reviewed run, unless it's registered as a report with enough history.
- A query that's reported after its trial has passed doesn't undo the trial. One that's answered `unknown_analyst` isn't saved, so it holds nothing back.
- A proposal counts each query without any column that has been dropped, and so keeps the columns that were read with it. But a query that names a dropped column blocks no trial, since it's refused already. And if the name returns, the query counts whole again, so it keeps nothing unless the grants permit all of it.

These are limits on how much gets taken away:

- A merged grant can let columns be read together that never were, if one old grant allowed that. One query of `job` and one of `email`, on the same rows, give one grant of both.
- The search for a proposal is greedy, so one with less sensitive data may exist, above all when the old grants overlap.
- A report that needs the whole table holds off any narrowing, for as long as it's registered.
- Setting an analyst's grants to none leaves their loans working. Cancel those too, or disable the analyst.

These are limits on the data and its size:

- A journal that's cut short can lose acknowledged changes, and the service may still start. That's the file in `DATA` to which each change is written, so keep backups.
- Everything but past trials, would-be refusals and closed requests has to fit in memory. Each different query takes about 1 KB for 401 days, or 10 KB with 100 columns, and nothing limits their number.
- Closed requests have no limit, so an analyst who keeps asking and canceling can fill the disk, at up to 70 KB a time.
- If two different requests race under one idempotency key, the loser gets 409 `key_reused`. But a large drop or disable works in steps, and those that it had started stay done, even if one lands just after the winner.

These are limits on speed. **The figures depend on the machine,** so measure your own.

- Starting a trial gets 422 `over_cpu` if the analyst has too many different queries of the table. On the machines that we tried, that took 400,000 to 600,000 narrow ones, or 50,000 to 80,000 that each read 450 columns. It takes about half as many if they all name a dropped column: on the slower machine, 20,000 such wide ones worked and 30,000 didn't. Reviewing 100,000 narrow ones takes under a second.
- Describing a table reads all of its grants while other writes wait. For 4,000 analysts with the largest grants (1.5 GB), that takes about a second, and revoking a column from all of them about 25 seconds, in steps. Ending 1,100 of the largest loans by dropping a column takes under 2 seconds.
- A batch of queries that no grant covers reads each loan that may have been live then, which takes about 0.15 seconds for 1,000 of the largest.

## What's proved

The proofs stop at the saved data, and trust the store and the library's word for who is a steward. They don't say that a call is ever accepted, or that what's saved or sent is what the caller meant. Two gaps run through the rules below:

- **Only a saved query is protected.** That each reported query is saved, for the right analyst and with the right time and history, is only tested.
- **History is a number of days back, and not a date.** Covering a query means allowing its columns and states, as many days back as it reached when it ran.

These are proved of a proposal, as the routes make it (src/reviews.stet):

- The review finds all of the analyst's saved reports on the table, all of their saved queries of it in the period, and no others.
- The proposal covers each of those reports, and each of those queries that the grants permit. It also covers each with 92 more days of history, as far as the old grants did.
- It does the same for what's left of each of those queries without the columns that the table lacks, if that has a column and the grants permit it.
- It permits no query, and shows no value, that the old grants didn't. It has no column or state that none of those queries and reports used, and at most 92 days more history than the longest.

These are proved of the functions that approve a request for good (src/requests.stet) and check a query (`State.may_run`):

- After a lasting approval, the analyst's grants permit exactly what they did before, plus what was asked for. If the steward names a grant to widen, it's one of that analyst's, and what's added is the smallest scope that covers both it and the request. No other analyst's grants change, nor any on another table.
- A check permits a query exactly when one of the analyst's grants or live loans on that table covers it. A loan is live until it's ended or runs out.

This is proved of the function that renames an analyst (`give_name` in src/accounts.stet):

- It changes nobody's grants, loans, requests, reports, trials or past use, so everyone may read just what they could before. That a name leads to the right analyst is only tested.

These are proved of every change that a route or a job can make, including those added later (src/rules):

- A trial starts out covering every saved report, and every saved, permitted query of its review period. It's blocked as soon as one is saved that it would refuse, including a query that ran since it started. So a narrowing that takes effect by itself covers all that were saved by then, provided that the data has kept these rules since the trial began.
- Only a steward starts a trial, and it reviews at least 92 days and is set to run for at least a day. Starting it leaves everyone's grants alone, and the grants on trial stay as they are while it's open.
- A new trial can't take effect by itself until 92 days after the saved time of its analyst's earliest query, or 92 days after its start if there's none.
- An open trial keeps its terms, and a blocked one stays blocked. It ends only by becoming a past trial: passed or approved with its proposal in place, canceled with the grants as they were, or superseded.
- A trial passes only if it's clean, and both the clock and the warehouse's saved progress have reached its end. That the saved progress is no later than the warehouse said is only tested.
- Any other ending of a trial, and any other change of grants, takes a steward. A trial can be approved only if its proposal covers every registered report.
- No would-be refusal or past trial is ever erased or rewritten.
- A change to a table's description leaves no grant naming a column that it drops or brings back. Once an analyst's grants on a table name only columns that it has, they always do.
- No request is erased, and its scope, reason and time never change. It starts out pending, and only a pending one is approved or denied, by a steward who stays on record. Once it has been decided or canceled, the only change is that a loan ends.
- Asking, denying and lending change no grant or trial. A loan on a table that the analyst didn't have adds it to their list, with no grants. Nobody but a steward starts a loan.
- A loan is made for 1 to 90 days. It's never lengthened, and once it's saved as ended, it stays so. Ending it early moves its end to that moment.
- No live loan names a column that its table lacks.
- The copy of pending requests and loans in memory, which checks go by, matches the saved requests.
- Only a steward saves an analyst's old name, and once it's saved, it's never erased or moved to another analyst. That a rename saves it is only tested.

## What's checked as it runs

These aren't proved, but the service refuses to break them. It checks that each proposal has at most four grants, and it checks the rest on every change:

- A refusal is recorded only for a blocked trial, a blocked trial has one on record, and no new trial takes over another's refusals.
- A trial lists at most 2,000 refused reports, and a change closes at most 50 trials.
- No query is forgotten early, and only the warehouse reports progress.
- A steward who makes a change is still enabled after it.
- The time of an analyst's earliest query only moves back, and only the warehouse or an upgrade sets it.
- Only a steward changes the catalog, and no analyst changes another's reports or trials.
- Only its analyst or a steward changes a request, but for ending a loan that has run out. An analyst has at most 50 that are pending or lent.

## What's only tested

`stet test --scripts` runs the tests, and `stet prove` the proofs. Nothing below is proved.

- Valid requests are accepted, and each reported query is saved with its dates turned into days of history. `/warehouse/check` looks at the right analyst, scope and time. A trial tries the proposal that was shown, spare quarter included, ends no later than it should, and passes once it may. For all of that, the server is compared with a plain model.
- A request saves what was asked, a loan lasts just the `days` given, and a reported query's verdict goes by the loans that were live when it ran. Proposals and trials come out as they would with no loan, though it's proved above that a proposal stays inside the grants.
- Each route admits only the callers that it should, and nothing that an analyst is told depends on another's grants, queries, reports, trials or requests. The tests don't look at how long a reply takes.
- A disabled analyst has no grants, loans or pending requests. A disabled steward can do nothing, and one of two stewards who disable each other stays.
- Only a steward renames an analyst, and no two people get the same name, even an old one. A query that's reported under an old name counts as that analyst's.
- A repeat under an idempotency key gets its first reply, but for the exceptions in NOTES.md, and nothing that's sent under a used key changes anyone's access.
- A refused batch names a bad query, and a proposal's `distinct_queries` is right.
- A drop needs `revoke`, and touches only the grants and loans that name the column.
- A proposal prefers to remove sensitive columns.
- The service survives crashes, disk faults and races, and handles the largest requests that it allows.
- It reads old data. slow/upgrade.py, which `stet test` doesn't run, starts it on the data of the last release before trials waited.
