# Notes

README.md explains the words that these rules use.

## Rules that must always hold
1. The attributed parts of a gift total its amount, to the cent.
2. Whatever a person has given over a limit, under any of their records, has open refund tasks for
   exactly that much, on their latest gifts first.
3. Nobody is refunded twice. A payment is accepted only for money that's owed on that part at that moment,
   and lowers the open tasks by exactly its amount.
4. A paid refund is final, including who it was paid to.
5. No part of a gift moves to a recorded spouse without their recorded agreement, whether by a
   reattribution or by any series of corrections.
6. A corrected gift keeps its amount, date and election, and counts once, against its new donor alone.
7. A filed report never changes. Read with its amendments, it says what the register says today.
8. Each record belongs to one person, whose kept record is the end of its chain of merges.
9. While two records are recorded as married or as different, no series of merges makes them one person.
10. Every matching pair of people that could be merged is listed exactly once, and no other.
11. A listed or previewed excess is exactly what approving at that moment would produce, and looking
    changes nothing.
12. Only a treasurer sets a limit, or approves a merge, a separation or a reattribution.
13. No volunteer alone can put a reported gift in another name. While a filed report, read with its
    amendments, has a line for a person, a volunteer can't change the name on any of their records
    (403 `name_is_reported`).
14. While a person has an open refund task, or a pending proposal names any of their records, a volunteer
    can't change, add or remove the name or address on any of their records (403 `needs_treasurer`, unless
    rule 13 applies). Under both rules none of the request is saved, and sending exactly what the record
    has is no change.
15. An account has one token that works. Once that's ended, no change is saved under it, even one that
    was already waiting.

## Other rules

### Requests
- An amount is at most $1,000,000,000, a text or a search 300 characters, and a body 64 KiB.
- A text in a body that has only white space and invisible characters (Unicode's category Cf) is blank, and
  gets 400. Any other is saved as sent.
- No date but a pledge's may be in the future. A day counts once it has begun in any time zone.
- A date before 2000-01-01 gets 400, which for `signed_on` and `paid_on` has the code `before_gift`. So does
  a payment that's dated before its gift, or an agreement that's signed more than 60 days before it.
- A text or a date that an earlier release saved shows and counts, even if it would be refused today. So a
  blank detail isn't listed as missing, and stays through a change to the record's other fields.

### People and proposals
- Every donor needs an address, an occupation and an employer, but a missing one blocks nothing. One that
  the kept record lacks comes from the newest of the person's other records that has it.
- A merge joins up to 100 duplicates to the kept record, and none may be merged into another already.
  Joining people who are recorded as different gets 409 `distinct`, unless another refusal applies.
- Through a merge, gifts, pledges, marriages and distinctions stay on their own record, and leave with it.
- A separated record takes along those that had been merged into it. A separation records no distinction.
- Spouses may also be recorded as different. Merges can leave two people with several marriages or
  distinctions, and each has to be removed before they can be merged.
- A reattribution needs a recorded marriage, and can't move money that has been refunded. Removing the
  marriage later moves nothing back.
- A proposal is checked again at approval, and goes ahead under the names that its records then have. If it
  no longer fits, that gets 409 and it stays pending. A treasurer may approve their own.

### Refunds
- Of two gifts on one day, the one entered last is the later. A moved part keeps its gift's date. If a merge
  gives one person two parts of a gift, the one made last is the later. A part that a correction took away
  counts as never made.
- A refund task's amount never changes. It's canceled, and another is opened. A canceled task can still be
  paid, if its part has an open task for at least as much.
- If someone who was refunded turns out not to have been over the limit, they may give that much again.
- A refund's `paid_to` is its person's `name` and any `address` when the payment was recorded. One that was
  paid before the register kept those has none.

### Correcting a gift's donor
- A corrected gift is as if it had been entered under its new record, and keeps its id, `entered_by` and
  `pledge_id`. Its earlier refund tasks stay with the old record's part, and an open one is canceled, even
  if both records are one person's.
- A correction gets, in this order: 404 for an unknown gift or record, 409 `void`, 409 `refunded`, 409
  `reattributed` if the gift has had a reattribution approved, even one that was moved back, and 409
  `needs_agreement` if it would move to another person, who is then married to the person of any record
  that it has ever been under. If none of those applies, naming the gift's own record changes nothing.

### Pledges
- A pledge uses none of the allowance. A gift that names it pays it by the gift's whole amount, whatever
  is later refunded or moved, for as long as both are under one person and the gift isn't void.
- A canceled pledge stays canceled, though a gift may still name it.

### Reports
- A report lists gifts by the day received, and paid refunds, as negative lines, by the day paid. A refund's
  line names the person of its gift's record, whoever it was paid to.
- Not only merges amend a report. So do separations, reattributions, voids, corrected details, a gift's
  corrected donor (`corrected_donor`), and gifts or payments that are dated in its period.

### Matching and search
- A text's words are its runs of letters and digits, in any script, ignoring case, accents, invisible
  characters and the apostrophes ' and ’. So ø counts as o and ß as ss, and a zero-width space doesn't end
  a word, but a vowel sign of Hindi or Thai is part of its word.
- In a name, the words before the first comma move to the end, and mr, mrs, ms, dr, jr and sr are dropped.
  A name with no word left matches nothing, and one with a single word has it as both first and last.
- In an address, street, avenue and road count as st, ave and rd. One without words counts as missing.
- Two records can match if their own names' last words are equal, and one's first word equals or begins
  the other's. It's `strong` if both have an address with the same words in order, and otherwise `weak` if
  the first words are equal or either address is missing. People have the best match of any of their records.
- Each page of duplicates is as of its own moment, so a pair whose match or new excess changes between
  two pages may be on both or on neither.
- A search by name finds a person if the query is part of one record's name, or has words that each begin
  a word of that one name, in any order and titles included. The query may be blank.
