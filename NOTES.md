# Notes

## Open questions about the spec
None.

## Rules that must always hold
1. The attributed parts of a gift total its amount, to the cent.
2. Whatever a person has given over a limit, under any of their records, has open refund tasks for
   exactly that much. Nobody is refunded twice.
3. Any excess falls on the latest gifts first.
4. No part of a gift moves to a spouse without their recorded agreement.
5. Only the treasurer sets a limit, or approves a merge, a separation or a reattribution.
6. A filed report never changes.
7. A filed report, read with its amendment entries, says what the register says today.
8. A paid refund is final, including who it was paid to.
9. Each record belongs to one person, whose kept record is the end of its chain of merges.
10. An account has one token that works. Once that's ended, no change is saved under it, even one that
    was already waiting.
11. A payment is accepted only for money that's owed on that part at that moment, and lowers the open
    tasks by exactly its amount.
12. Once a gift is reported, no volunteer alone can put it in another name.
13. While two records are recorded as different, no series of merges makes them one person.
14. Every matching pair of people that could be merged is listed exactly once, and no other.
15. A listed or previewed excess is exactly what approving at that moment would produce, and looking
    changes nothing.
16. A corrected gift counts once, against its new donor's allowance alone.
17. A correction never changes a gift's amount, date or election.
18. No series of corrections takes a gift from a person to their recorded spouse.
19. While a refund is owed or a proposal is pending, no volunteer can change that person's name or address.

## Other rules
- A limit covers one person's gifts to one election, including those already entered.
- Of two gifts on one day, the one entered last is the later. A moved part keeps its gift's date.
  If a merge gives one person two parts of a gift, the one made last is the later. A part that a correction
  took away counts as never made.
- A gift over the limit is accepted, and gets a refund task.
- A refund task's amount never changes. It's canceled, and another is opened.
- A paid refund stays paid, even if the donor turns out not to have been over the limit. They may then
  give that much again.
- A refund counts against its gift's record, whoever it was paid to, and a report's line for it names
  that record's person.
- A refund's `paid_to` is its person's name and any address when the payment was recorded. One that was
  paid before the register kept those has none.
- While a filed report, read with its amendments, has a line for a person, a volunteer who changes the
  name on any of their records gets 403 `name_is_reported`, and none of the request is saved. Sending
  exactly the name that the record has is no change.
- While a person has an open refund task, or a pending proposal names any of their records, a volunteer who
  changes, adds or removes the name or address on any of their records gets 403 `needs_treasurer`, and none
  of the request is saved. `name_is_reported` comes first. Sending exactly what the record has is no change.
- Every donor needs an address, an occupation and an employer. Missing ones block nothing.
- A correction has no recorded author, and there's no quota on them.
- A person has the kept record's name and details. One that it lacks comes from the newest of their
  other records that has it.
- Through a merge, gifts, pledges, marriages and distinctions stay on their own record, and leave with it.
- A separation undoes one merge, so the record takes along those that had been merged into it. It
  records no distinction.
- A merge joins up to 100 duplicates to the kept record. None may be merged into another already, and
  no two may be married to each other or recorded as different. That last gets 409 `distinct`, unless
  another refusal applies.
- Spouses may also be recorded as different. Merges can leave two people with several distinctions, and
  each has to be removed before they can be merged.
- Unicode's format characters (category Cf) are invisible. A text in a body that has only those and white
  space is blank, and gets 400. Any other is saved as sent. A blank one that's already saved still shows,
  doesn't count as a missing detail, and stays through a change to the record's other fields.
- A text's words are its runs of letters and digits, in any script, ignoring case, accents, invisible
  characters and the apostrophes ' and ’. So ø counts as o and ß as ss, and a zero-width space doesn't end
  a word, but a vowel sign of Hindi or Thai is part of its word.
- In a name, the words before the first comma move to the end, and mr, mrs, ms, dr, jr and sr are dropped.
  A name with no word left matches nothing, and one with a single word has it as both first and last.
- In an address, street, avenue and road count as st, ave and rd. One without words counts as missing.
- Two records can match if their own names' last words are equal, and one's first word equals or begins
  the other's. It's `strong` if both have an address with the same words in order, and otherwise `weak` if
  the first words are equal or either address is missing. People have the best match of any of their records.
- A search by name finds a person if the query is part of one record's name, or has words that each begin
  a word of that one name, titles included. The query may have up to 300 characters, and may be blank.
- Each page of duplicates is as of its own moment, so a pair whose match or new excess changes between
  two pages may be on both or on neither.
- A reattribution needs a recorded marriage, and can't move money that has been refunded. Removing the
  marriage later moves nothing back.
- Only the spouse who takes a part has to agree, and there's no deadline.
- An agreement signed more than 60 days before its gift gets 400 `before_gift`. One that's already
  recorded still counts, whatever its date.
- A proposal is checked again at approval. If it no longer fits, that gets 409 and it stays pending.
- A proposal names records, so it goes ahead under the names that they have when it's approved.
- A treasurer may approve their own proposal.
- Only a gift's donor can be corrected. For any other mistake it's voided and entered again, and it can't
  be voided once any of it is refunded.
- A corrected gift is as if it had been entered under its new record, and keeps its id, `entered_by` and
  `pledge_id`. Its earlier refund tasks stay with the old record, and an open one is canceled, even if both
  records are one person's. One of those can be paid only if that record is again owed as much of the gift.
- Correcting a gift's donor gets, in this order: 404 for an unknown gift or record, 409 `void`, 409
  `refunded` if any of it has been, 409 `reattributed` if it has had one approved, even one that was moved
  back, and 409 `needs_agreement` if it would move to another person, who is then married to the person of
  any record that it has ever been under. An agreement covers only its own reattribution. If none of those
  applies, naming the gift's own record changes nothing.
- A gift that was entered under the wrong spouse is reattributed, and not corrected. One that has already
  been corrected to a spouse stays where it is.
- A pledge uses none of the allowance. A gift that names it pays it by the gift's whole amount, whatever
  is later refunded or moved, for as long as both are under one person and the gift isn't void.
- A canceled pledge stays canceled, though a gift may still name it.
- A report lists gifts by the day received, and paid refunds, as negative lines, by the day paid.
- Not only merges amend a report. So do separations, reattributions, voids, corrected details, a gift's
  corrected donor (`corrected_donor`), and gifts or payments that are dated in its period.
- No date but a pledge's may be in the future. A day counts once it has begun in any time zone.
- A date in a request's body that's before 2000-01-01 gets 400, which for `signed_on` and `paid_on` has the
  code `before_gift`. One that's already saved still shows and counts, and such a gift can be voided.
- An amount is at most $1,000,000,000, a text 300 characters, and a request's body 64 KiB.
- A change may get 503 behind a long one, and merging a person of 1,000 records may take seconds.
