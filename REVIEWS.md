# Reviews

Nothing below is still open. The slow limit is fixed, and so are the second review's question 2 and the first's
1, 3 and 4, within the limit that README.md gives for corrections. The owner settled the rest as they are.

## 2027-01-08, a second review, of 15cdc0e

**One bug was found.**

### Bug: lowering a limit can take minutes, or fail every time, and other changes get 503 meanwhile
**Input.** A new database as `stet run` makes it, on Postgres 15 with autovacuum on, and four cores.
1. Add an election with a limit of $1,000, and 30,000 donors who each give $500.
2. Mistype the limit as $10, with `PUT /elections/1/limit` and `{"limit_cents": 1000}`. Put it back to $1,000.
3. Leave the server idle for 130 s. This step is needed: without it, the next takes 4 s.
4. Set the limit to $400. Five seconds later, send `POST /donors`.

**Right answer.** 200 and 30,000 open tasks of $100, in about 4 s, as step 2 took to open as many. README.md
gives 21 s for a limit that puts everyone in excess, with five times as many gifts. The donor is then added.

**What it did.** Step 4 took 258 s, and 141 s in another run. Its tasks were right, and a read was answered,
but the new donor got 503 after 30 s. With 60,000 donors, step 4 got 503 after 301 s and saved nothing, and
so did a retry a minute later. So the treasurer couldn't set that limit, though step 2 took 7 s each way.

It needs no mistyped limit. Each of these made step 4 slow too, in place of steps 2 and 3:
- 500 of the 30,000 give another $600, their $100 tasks are all paid, and the server is idle for 130 s.
  It took 145 s, and 147 s in another run. With 100 in place of 500, it took 5 s.
- There are 150,000 donors, of whom 50,000 gave $1,000. Set the limit to $900, wait 75 s, pay 4,500 of the
  tasks, and wait 75 s. It took 229 s.

The run of 258 s used only the API. The others loaded their first donors and gifts through psql, and analyzed
`donor`, `gift` and `part`. The run of 145 s had the machine to itself, and the other slow ones ran up to
three at a time.

### What else was tried, and held
All of it ran against the built program, and was chosen as what the review below left out.
- 30 random histories, begun on the builds of fb185e0, a431be7 and ec20fca. After the upgrade, and again after
  `pg_dump` and a restore, gifts, tasks, proposals, reports and donors' views read the same, and changes went on.
- 600 gifts, retried under their keys while the database's connections were cut eight times, which left 600.
  Hanging up on a report and on a limit, and sending each again. Repeats under a key after a deletion.
- Dates in the years 0 to 9999, pages of one item, NUL and wildcards in a search, and misspelled fields.
- 150,000 gifts with 36 reports, 4,000 each of merges, marriages and distinctions, 1,500 reattributions and
  2,000 payments. Only a change of limit was slow, at 87 s. Crowds of searches and of lists of duplicates.
- A chain of 199 merges that was cut in the middle, and one donor with 20,000 reported gifts.

### For the owner to decide
1. **A filter that doesn't exist is ignored.** `GET /refunds?donor_id=1` gets 200 with everyone's tasks, though
   `/duplicates` takes that filter, and an unknown field in a body gets 400. Should it be refused too?
2. **A gift's year can be far in the past.** One dated 0026-05-01 is accepted and reported. It counts as
   earlier than the donor's real gifts, so the excess falls on those. Should there be an earliest date?

## 2027-01-08, of c3aadd2

**No bug was found.**

### What was tried
All of it ran against the built program, on Postgres 15.
- 172 random histories, against a model written for this review. They mixed gifts, pledges, limits, merges,
  separations, reattributions, corrections, voids, payments and reports. Refusals, tasks, allowances,
  previews, duplicates and amended reports all agreed with it, and no filed line changed.
- README.md's example, the edges of amounts, dates and the 60 days, malformed bodies and cursors, and names
  in several scripts. A stranger and a volunteer on each of the treasurer's routes.
- Retries with an idempotency key. A payment, a correction, a void, a merge and a marriage racing through
  two copies. 300 gifts, each sent twice while the server was killed three times, which left 300.
- Changes behind a lock that was held for 40 s. Each that got 503 saved nothing, and reads went on.
- Editing gifts, paid refunds and reports through psql, and truncating their tables, which were refused.
- 100,000 records with 150,000 gifts, 20,000 marriages and 30,000 pledges. The times were as README.md says.

### For the owner to decide
These follow README.md and NOTES.md, so they aren't bugs. Each was seen, and could hurt someone. The worst
is first, and the limit is $1,000.

1. **A gift can reach a spouse without their agreement.** Ann and Bo are married, and Ann gives $1,500.
   Correcting it to Bo gets 409 `needs_agreement`. Correcting it to anyone else and then to Bo works, and
   the register doesn't say who did it. A correction that's made before the marriage is recorded works too,
   and undoing it afterward gets the 409. Should corrections have an author, and is the refusal wanted?
   That last is the open question in NOTES.md.
2. **After a mistaken merge, a refund is credited to someone who never got it.** Al gives $800, and Alan
   later gives $500. Merge Alan into Al, pay the $300 task, which goes to Al, and separate them. The report
   says that Alan was refunded $300, and he may give $800 more, which would make $1,300 of his own money.
   Only the refund's `paid_to` shows it. Should such a separation warn, or open a task?
3. **A volunteer can change who a refund goes to.** A donor gives $1,500, which no report covers yet. A
   volunteer replaces the name and the address, and the $500 refund is then paid to those. Nothing in the
   register keeps the old ones. Should a change of details need a treasurer while a task is open?
4. **A reported gift can get a name that the treasurer never saw.** Propose merging a reported record into
   one with no gifts. After the treasurer's preview, a volunteer renames the second. Approval goes ahead,
   and the amendment puts the gift in the new name. Should approval fail if a name has changed?
5. **A check that was really sent can't always be recorded.** Ann has $800 and $500, and her $300 check is
   in the mail when the $800 is corrected to someone else. Paying the task gets 409 `not_open`, so the
   register still holds $500 of hers, and no report will show the refund. Should it take one that's not owed?
6. **A mistake can't be mended once a refund is recorded.** A $1,200 gift is under the wrong namesake, and
   its $200 task is paid. Correcting and voiding it both get 409 `refunded`, so the wrong person keeps the
   gift for good. Should a treasurer be able to reverse a payment?
7. **The list of duplicates misses more than README.md's examples.** "Ann Lee" matches none of "Prof. Ann
   Lee", "Miss Ann Lee", "Ann Lee, Esq." and "Ann Lee-Park". "O'Neil" doesn't match with ‘ or ʼ for its
   apostrophe. And with no addresses, "Ann Lee III" does match "Ann Cole III". A pair was also on neither
   of two pages, when gifts between the two requests put it $800 over. Should the rule be wider?
8. **A person with thousands of records holds up everyone's changes.** With 3,000 "Anonymous" records of
   one gift each, merged into one, a merge took up to 12 s, where 1,000 took 1 s. A volunteer's `PATCH`
   that changed nothing also took 12 s. Would a campaign keep such a person?
