# Reviews

## 2027-01-08, of c3aadd2

**No bug was found.**

### What was tried
All of it ran against the built program, on Postgres 15.
- 172 random histories, against a model written for this review. They mixed gifts, pledges, limits, merges,
  separations, reattributions, corrections, voids, payments and reports. Refusals, tasks, allowances,
  previews, duplicates and amended reports all agreed with it, and no filed line changed.
- README.md's example, the edges of amounts, dates and the 60 days, malformed bodies and cursors, and names
  in several scripts. A stranger and a volunteer on each of the treasurer's routes.
- Retries with an idempotency key. A payment, a correction, a void, a merge and a marriage racing through
  two copies. 300 gifts, each sent twice while the server was killed three times, which left 300.
- Changes behind a lock that was held for 40 s. Each that got 503 saved nothing, and reads went on.
- Editing gifts, paid refunds and reports through psql, and truncating their tables, which were refused.
- 100,000 records with 150,000 gifts, 20,000 marriages and 30,000 pledges. The times were as README.md says.

### For the owner to decide
These follow README.md and NOTES.md, so they aren't bugs. Each was seen, and could hurt someone. The worst
is first, and the limit is $1,000.

1. **A gift can reach a spouse without their agreement.** Ann and Bo are married, and Ann gives $1,500.
   Correcting it to Bo gets 409 `needs_agreement`. Correcting it to anyone else and then to Bo works, and
   the register doesn't say who did it. A correction that's made before the marriage is recorded works too,
   and undoing it afterward gets the 409. Should corrections have an author, and is the refusal wanted?
   That last is the open question in NOTES.md.
2. **After a mistaken merge, a refund is credited to someone who never got it.** Al gives $800, and Alan
   later gives $500. Merge Alan into Al, pay the $300 task, which goes to Al, and separate them. The report
   says that Alan was refunded $300, and he may give $800 more, which would make $1,300 of his own money.
   Only the refund's `paid_to` shows it. Should such a separation warn, or open a task?
3. **A volunteer can change who a refund goes to.** A donor gives $1,500, which no report covers yet. A
   volunteer replaces the name and the address, and the $500 refund is then paid to those. Nothing in the
   register keeps the old ones. Should a change of details need a treasurer while a task is open?
4. **A reported gift can get a name that the treasurer never saw.** Propose merging a reported record into
   one with no gifts. After the treasurer's preview, a volunteer renames the second. Approval goes ahead,
   and the amendment puts the gift in the new name. Should approval fail if a name has changed?
5. **A check that was really sent can't always be recorded.** Ann has $800 and $500, and her $300 check is
   in the mail when the $800 is corrected to someone else. Paying the task gets 409 `not_open`, so the
   register still holds $500 of hers, and no report will show the refund. Should it take one that's not owed?
6. **A mistake can't be mended once a refund is recorded.** A $1,200 gift is under the wrong namesake, and
   its $200 task is paid. Correcting and voiding it both get 409 `refunded`, so the wrong person keeps the
   gift for good. Should a treasurer be able to reverse a payment?
7. **The list of duplicates misses more than README.md's examples.** "Ann Lee" matches none of "Prof. Ann
   Lee", "Miss Ann Lee", "Ann Lee, Esq." and "Ann Lee-Park". "O'Neil" doesn't match with ‘ or ʼ for its
   apostrophe. And with no addresses, "Ann Lee III" does match "Ann Cole III". A pair was also on neither
   of two pages, when gifts between the two requests put it $800 over. Should the rule be wider?
8. **A person with thousands of records holds up everyone's changes.** With 3,000 "Anonymous" records of
   one gift each, merged into one, a merge took up to 12 s, where 1,000 took 1 s. A volunteer's `PATCH`
   that changed nothing also took 12 s. Would a campaign keep such a person?
