# Reviews

## 2027-01-07, after spare space was added (e416d17)
I found no wrong figure on valid input. There's one bug, in speed.

### What I tried
- 4,000 random ledgers through all four reports of the built command, against a model of my own in
  exact fractions. They had many ties, exact thresholds, the first and last days of periods, amounts
  from a cent to near the limit, and the largest `usable_space`. In 525, space was passed on. Cash,
  spare cents, space passed on and clients' balances matched to the cent, and each earner's space
  was less than a cent from its exact proportion.
- Over 100 odd inputs: forms of amounts and dates, line endings, byte-order marks, quotes, repeated
  columns and keys, odd names, and files that were empty, swapped, doubled or cut short.
- Links, pipes, a full disk, repeated options, and calling the library from another project.
- Two million bookings in three shapes, and 50,000 clients with one publisher.

### Bugs
1. **A run takes minutes when one publisher has most of the deals.**
   - Input: one publisher with 444 exclusive, marginal deals of two tiers, one for each month of 2026
     in each of 37 channels. Two million delivered bookings are spread at random over those, and over
     200 clients.
   - Right answer: README.md says that two million bookings under 450 deals and bonuses take 3 to 12
     seconds and about 800 MB. The same numbers, as 37 publishers with 12 deals each, took 3 seconds
     and 0.9 GB.
   - What it did: `statements` took 59 seconds, `reconcile` 65 and `explain` 84, each in 1.6 GB.
     `statements --payments` took 130 seconds, for one client and with no payment rows. With 60 deals
     at the one publisher, which is likelier, `statements` took 13 seconds and 1.6 GB.

### For the owner to decide
These may be as you want them, but each could hurt a user. The inputs are changes to example/, where
53,750.00 is earned. Every command exits with 0, and gives no warning.

1. **A second `--payments` replaces the first.** Put the payments to clients in paid.csv, and the
   receipts in received.csv. `statements --payments paid.csv --payments received.csv` then says to pay
   Alder Foods 12,750.00, and not 2,750.00. A second `--client` also replaces the first. Should a
   repeated option be refused?
2. **A mistyped publisher counts as an unlisted one.** With "North cast" on B04, 16,250.00 is earned,
   and `balances` says to refund 9,375.00 to Northcast and recover 8,800.00 from Alder Foods. Only
   `reconcile` and `explain` show the stray booking. Should there be a list of allowed publishers, as
   there is for channels?
3. **A payments file that's cut short in its last amount is accepted.** Without its last six bytes,
   6000.00 reads as 60, and Birch Bank is to be paid 4,580.63, and not nothing. Should a file have to
   end with a line break?
4. **A `Statement` value gives access to other clients' figures.** From Alder Foods' statement,
   `entries[0].rebate.distribution().payouts[1]` has Birch Bank's name, contract, spending and
   payment. The printed statement doesn't. Should rule 8 in NOTES.md cover the value too?
5. **Ids that look the same can both count.** Repeat B04 with a zero-width space after its id, and
   94,931.82 is earned. The same goes for an "é" typed as one character in one id and two in another.
   Should those be refused, as padded ids are?
6. **A tier with no rate is accepted, at 0%,** though README.md says that each has one or both. With
   just `{ "from": 1000000 }` as the top tier of TV volume, that deal pays nothing, and 19,062.50 is
   earned. Should it be refused?

I also tried two gaps that you've already settled, and they're as README.md says. B04's amount as
`450.000` earns 16,263.50 in all, and its channel as "tb", with no `channels` list, earns 22,375.00.
The open question in NOTES.md, on a bonus's spare space, still needs your answer. The program does
what that note says.

## 2027-01-07, a second look at the same code (0d4b867)
I looked where the review above didn't, and found no new bug. Its bug and its questions still stand.

### What I tried
- 600 random ledgers of up to 150 clients, each changed in ways that shouldn't matter. Splitting and
  shuffling bookings, and dropping canceled ones, changed no statement. Reordering publishers changed
  no client's totals. Reordering deals and clients changed no publisher's cash beyond rounding.
- Paying each of those in four installments, and doing what `balances` said each time. Nobody was
  asked to repay, no advance was over a cent, and every client ended with just what it earned.
- 600 rebates of space with up to 150 earners, many with no room. Each earner's space was less than a
  cent from its exact proportion.
- Extra CSV columns, text that resembles CSV or a formula, `null` and escaped keys in the terms, names
  in other scripts, wrong command lines, and terms that change after clients have been paid.
- A file replaced or rewritten during a run, signals, a reader and a writer that stall for 75 seconds,
  and the program's output as its input. Each gave a whole, right report, or a failing exit code.
- Library values built by hand in another project, and the working that a caller can read.
- 5,000 clients with 5,000 publishers, 50,000 clients under four bonuses, and two million bookings
  with space passed on. Each report took under 6 seconds. One contrived input took 22: a single cent
  of space, earned by 50,000 clients with no room.

### For the owner to decide
Each could hurt a user, and none gives an error or a warning. Except in 1, the inputs are changes to
example/, where 53,750.00 is earned.

1. **This year's deal can change last year's payments,** since room for space has no period, and deals
   use it before bonuses do. A and B each grow from 50,000 in 2025 to 100,000 in 2026, under a bonus
   of 4% cash and 2% space. A can use 1,000 of space. B can use 5,000, and lets space replace all of
   its cash. The publisher pays in full, and B is rightly paid 1,000.00. Now add a deal of 2% space
   for 2027, and a booking of 50,000 by A under it. A's space from 2026 moves to B, the agency keeps
   that much more cash, and `balances` says to recover B's 1,000.00. Should room be used in order of
   date, or be given for a period?
2. **A new contract applies to rebates that were already paid.** Pay everyone in full, and then raise
   Birch Bank's `agency_percent` to 20 for the next year. `balances` says to recover 1,197.92 from
   it. Should contracts have dates, or README.md say to keep separate files for each year?
3. **Bookings that cover only part of a baseline inflate the bonus.** Without B01 and B02, as in an
   export that starts in July 2025, TV growth is 25,000.00, and not 5,000.00. Without just B03, Cedar
   Motors, whose spending fell, is paid 6,800.00 of it. README.md does say to include those bookings.
   Should the input say which dates it covers, so that at least the first can be refused?
4. **An ignored column can swallow a row, or part of an amount.** Both files below are valid CSV, but
   could come from editing by hand. Should a line break in a cell be refused, and should the second
   case be warned of in README.md?
   - Add a last column, `note`, to the bookings, with a ditto mark (`"`) on B04 and on B05. B05 then
     becomes part of B04's note, and is in no report, not even `explain`. 21,500.00 is earned, and
     `balances` says to recover 6,000.00 from Birch Bank.
   - Add it to the payments, and end P3's row with `10,000.00` and no note. That's read as 10.00, and
     Alder Foods is to be paid 12,740.00, and not 2,750.00.
5. **A bonus can count twice under names that look the same.** Repeat TV growth as "TV growth ", with
   a space at the end, and 58,750.00 is earned. Should such names be refused for deals and bonuses,
   as they are for clients, publishers and channels?
6. **`"channels": null` in a deal means every channel,** though `[]` is refused as unclear. On TV
   volume, it makes 61,250.00 earned. Should it be refused too?
7. **`client_statements` accepts settlements that aren't the ledger's,** as long as their clients are
   listed. Its comment forbids that. Given a ledger without B04, and the settlements from before, it
   pays Alder Foods 27,333.33, and not 1,200.00. Given each settlement twice, it pays double. Should
   it take only the ledger, as `reconcile` and `balances_after` do?
