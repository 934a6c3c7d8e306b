# Reviews

## 2027-01-08, at 665d932

I found two bugs. Both need an unusual setup.

### Bugs

**1. A query that's reported under an old name is dropped, if that name began with `ext:`, `key:`, `tenant:` or `visitor:`. A trial that it should have blocked then passes.**

- Input: Add the analyst `ext:ann` with the whole of a table (201). Report a query of hers on `job` in NSW, and start a trial. A check for `ext:ann` permits `email` in VIC. Rename her to `ann.lee` (200), and then report that `email` query for `ext:ann`.
- Right answer: `would_be_refused`, and a blocked trial. NOTES.md says that a query reported under an old name "is still that analyst's", and SPEC.md that a would-be refusal stops the narrowing. The old name `corp:jsmith` gets that answer.
- What it did: It answered `unknown_analyst`, also when the query was sent again, and the trial stayed `clean`. In a scene with a simulated clock, such a trial went on to pass, and she lost `email`.

**2. A repeat of an earlier disable takes grants from an analyst who has since been enabled, if they have over 50 open trials.**

- Input: Send `POST /analysts/ann/disable` with `idempotency-key: k1` (204), and enable her again. Give her a grant on each of 51 tables, and start a trial on each. Within a day, send the first request again with the same key.
- Right answer: The first reply, 204, with nothing changed, since it's a repeat (NOTES.md's last rule). That's what happens with 50 trials.
- What it did: It answered 204, erased her grants on 50 tables and closed those trials as `superseded`. She stayed enabled, with one grant. The same loss follows a disable that's refused with 409 `key_reused`, because its key was used to disable Bob.

### For the owner to decide

I saw each of these. Most are in README.md or NOTES.md, and look deliberate.

- **Dropping a column discards the evidence for the columns that were read with it.** Ann's only query read `job` and `email`. Once `email` is dropped, her proposal rests on no queries, and takes `job` away too.
- **A rename of the wrong analyst can't be undone.** Rename Bob to `ann.lee` and back. Ann then gets 409 `taken` for her real login, and queries that are reported under it shape Bob's proposal.
- **Queries that were answered `unknown_analyst` don't hold a trial back.** If the warehouse has a new name first, and nobody sends those again, a trial that they'd have blocked passes. No route shows a steward that any were dropped.
- **A query that's reported after its trial has passed is answered `refused`,** though it was permitted when it ran, and the trial lists no refusal.
- **One bad date ends the 92-day wait for good.** After one query dated 0001-01-01, on a table that doesn't exist, a trial that removes all of Bob's access is set to end in a day.
- **A query with a fixed start date passes its trial, and is refused 93 days after its reviewed run,** even if it has run since.
- **A proposal may let columns be read together that never were.** One query of `job` and one of `email`, on the same rows, give one grant of both, though there's room for two.
- **An analyst can hold off any narrowing.** Ann registers a report that needs the whole table, and a trial gets 409 `nothing_to_trim` for as long as it's there.
- **A disabled steward's warehouse key can still report progress,** and the analysts' passwords that they set still log in.
- **One analyst's different queries can fill the memory.** With 256 MB, about 38,000 of 60 columns did. More then got 507, and that analyst's proposal got 500 or 503. Checks, logins and disabling still worked.
- **Wide queries stop a trial from starting much sooner than README.md said.** With 450 columns each, 60,000 different queries worked, and 80,000 got 422 `over_cpu`. It gave only the figure of 600,000, and now has both.

### What else I tried

These gave the right answers, on the built server or, where days had to pass, in scenes that I didn't commit.

- 1,500 random sets of grants and queries, with their verdicts, proposals and trials compared with a model of my own. In the 750 small ones that began with the whole table, no other grouping opened less sensitive data.
- 40 odd names through renames, paths, logins, checks and reports; dates from year 0 to 9999; query ids with NULs; and malformed scopes.
- Another analyst's page cursors, made-up cursors, and the warehouse's key on people's routes.
- Six decisions of one request at once, two renames to one name at once, and five kills during reporting, which lost none of 1,446 acknowledged refusals.
- A loan that ends while the service is down, and starting the service with an analyst's present or old name.
- An analyst with 1,000 of the largest tables, 200 large past trials in pages, and a batch that blocks 150 of the largest trials (413, and fine in halves).

A repeat of `POST /analysts`, a password reset or a new warehouse key under one idempotency key gets 409 `already_done`, and not the first reply that NOTES.md promises. That's the server library's rule for secrets, and does no harm.

## 2027-01-08, at 4390c10

I looked where the review above didn't, and found one small bug, which loses nothing. I didn't retry that review's two bugs. The code hasn't changed since.

### Bugs

**1. A repeat of a trial's start is refused, if the grants have since been cut below a report.**

- Input: Ann has the whole table, and a report that needs `stage` in NSW. Send `POST /analysts/ann/tables/applications/trials` with `{}` and `idempotency-key: t1` (201). Set her grants to `job`, NSW, 10 days. Send the first request again with the same key.
- Right answer: The first reply, 201 with the trial's id, by NOTES.md's last rule. That's what the repeat gets before the cut.
- What it did: It answered 409 `report_not_permitted`. So a client that lost the first reply is told that its trial was refused, though it had started.

### For the owner to decide

I saw each of these. README.md or NOTES.md allows for most of them.

- **When the old grants overlap, the greedy search can leave a sensitive column wide open, and no later trial narrows it.** Give Ann four grants, each with every state and all history: `email job stage`, `job source`, `stage title` and `views`. One query reads `job` and one `stage`, each in every state with no `from`. Four more read `email`, `source`, `title` and `views`, each in NSW, 5 days back. The proposal keeps `email` in every state for all history, and once those are her grants, a trial gets 409 `nothing_to_trim`. Yet four grants permit all six with `email` in just NSW for 97 days: that one, `job source`, `stage title` and `views`. It's rare: of 1,000 random cases with two to four old grants, 15 opened more sensitive data than the best grouping, and 2 at least twice as much.
- **Access that was just granted gets no 92-day wait.** Ann has an old query on one table, and is granted a request on another for good, for a quarterly audit. A trial that removes all of it can start at once and end in a day. The wait goes by the analyst, and not by the table or the grant.
- **One odd query gets its whole batch refused, and the error may not say which.** A range that ends before it begins, which an analyst can write by mistake, gets 400 with no `field`. So does a time that's too far ahead. A warehouse that then drops the batch loses its would-be refusals, and one that keeps retrying can't report progress. Neither README.md nor NOTES.md gives the rule on ranges.
- **Setting the grants to none leaves a loan working, and the reply doesn't show it.** It was `"grants": []`, while a check still permitted the column that was lent for 90 days.
- **Any key's progress counts,** even that of a key labeled `staging` which has never reported a query.
- **A trial that was open before the upgrade doesn't wait 92 days.** A one-day trial for an analyst with no queries kept its end. README.md's steps for upgrading don't say to cancel those.
- **A data file that's cut short loses acknowledged changes, and the service still starts.** With half of the journal gone, it logged a line and served the older data. That's the store's way with a write that was interrupted. With that file missing or one bit of it flipped, it refused to start.

### What else I tried

These gave the right answers, on the built server.

- Upgrading from the first release (17bd3c1) and from the last one before renames (26303fc), with sessions, keys, refusals, open trials and a dropped column. Going back either worked, or was refused and left the data usable.
- 1,500 sets of up to 120 queries, each built from four known grants, starting with the whole table. No proposal opened 1.5 times as much sensitive data as those, and only 23 opened more at all.
- Three drops of columns at once, in steps, over 130 analysts with trials and loans, while their grants were being set. No grant or loan kept a dropped column, in 15 rounds.
- Batches of 1,000 would-be refusals and nearly 2 MB, against a trial of four 499-column grants (0.6 s at most). Loading 200,000 queries that were mostly too old to keep, and restarting with the memory full.
- Midnight in Sydney on both sides of each change of daylight saving, a leap second, and a time before year 0.
- Resetting and changing the password of an analyst who's named by an email address, and renaming them while they're disabled.
- Lists in pages of 1 to 200, with trials that end at the same moment and refusals that share an id. Another analyst's trial or request id under one's own path, and paths of up to 31 KB.
- A second process on the same data, the example in README.md, and a search of the log for a password, a token and a key.
