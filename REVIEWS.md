# Reviews

## 2027-01-08, at 665d932

I found two bugs. Both need an unusual setup.

### Bugs

**1. A query that's reported under an old name is dropped, if that name began with `ext:`, `key:`, `tenant:` or `visitor:`. A trial that it should have blocked then passes.**

- Input: Add the analyst `ext:ann` with the whole of a table (201). Report a query of hers on `job` in NSW, and start a trial. A check for `ext:ann` permits `email` in VIC. Rename her to `ann.lee` (200), and then report that `email` query for `ext:ann`.
- Right answer: `would_be_refused`, and a blocked trial. NOTES.md says that a query reported under an old name "is still that analyst's", and SPEC.md that a would-be refusal stops the narrowing. The old name `corp:jsmith` gets that answer.
- What it did: It answered `unknown_analyst`, also when the query was sent again, and the trial stayed `clean`. In a scene with a simulated clock, such a trial went on to pass, and she lost `email`.

**2. A repeat of an earlier disable takes grants from an analyst who has since been enabled, if they have over 50 open trials.**

- Input: Send `POST /analysts/ann/disable` with `idempotency-key: k1` (204), and enable her again. Give her a grant on each of 51 tables, and start a trial on each. Within a day, send the first request again with the same key.
- Right answer: The first reply, 204, with nothing changed, since it's a repeat (NOTES.md's last rule). That's what happens with 50 trials.
- What it did: It answered 204, erased her grants on 50 tables and closed those trials as `superseded`. She stayed enabled, with one grant. The same loss follows a disable that's refused with 409 `key_reused`, because its key was used to disable Bob.

### For the owner to decide

I saw each of these. Most are in README.md or NOTES.md, and look deliberate.

- **Dropping a column discards the evidence for the columns that were read with it.** Ann's only query read `job` and `email`. Once `email` is dropped, her proposal rests on no queries, and takes `job` away too.
- **A rename of the wrong analyst can't be undone.** Rename Bob to `ann.lee` and back. Ann then gets 409 `taken` for her real login, and queries that are reported under it shape Bob's proposal.
- **Queries that were answered `unknown_analyst` don't hold a trial back.** If the warehouse has a new name first, and nobody sends those again, a trial that they'd have blocked passes. No route shows a steward that any were dropped.
- **A query that's reported after its trial has passed is answered `refused`,** though it was permitted when it ran, and the trial lists no refusal.
- **One bad date ends the 92-day wait for good.** After one query dated 0001-01-01, on a table that doesn't exist, a trial that removes all of Bob's access is set to end in a day.
- **A query with a fixed start date passes its trial, and is refused 93 days after its reviewed run,** even if it has run since.
- **A proposal may let columns be read together that never were.** One query of `job` and one of `email`, on the same rows, give one grant of both, though there's room for two.
- **An analyst can hold off any narrowing.** Ann registers a report that needs the whole table, and a trial gets 409 `nothing_to_trim` for as long as it's there.
- **A disabled steward's warehouse key can still report progress,** and the analysts' passwords that they set still log in.
- **One analyst's different queries can fill the memory.** With 256 MB, about 38,000 of 60 columns did. More then got 507, and that analyst's proposal got 500 or 503. Checks, logins and disabling still worked.
- **Wide queries stop a trial from starting much sooner than README.md said.** With 450 columns each, 60,000 different queries worked, and 80,000 got 422 `over_cpu`. It gave only the figure of 600,000, and now has both.

### What else I tried

These gave the right answers, on the built server or, where days had to pass, in scenes that I didn't commit.

- 1,500 random sets of grants and queries, with their verdicts, proposals and trials compared with a model of my own. In the 750 small ones that began with the whole table, no other grouping opened less sensitive data.
- 40 odd names through renames, paths, logins, checks and reports; dates from year 0 to 9999; query ids with NULs; and malformed scopes.
- Another analyst's page cursors, made-up cursors, and the warehouse's key on people's routes.
- Six decisions of one request at once, two renames to one name at once, and five kills during reporting, which lost none of 1,446 acknowledged refusals.
- A loan that ends while the service is down, and starting the service with an analyst's present or old name.
- An analyst with 1,000 of the largest tables, 200 large past trials in pages, and a batch that blocks 150 of the largest trials (413, and fine in halves).

A repeat of `POST /analysts`, a password reset or a new warehouse key under one idempotency key gets 409 `already_done`, and not the first reply that NOTES.md promises. That's the server library's rule for secrets, and does no harm.
