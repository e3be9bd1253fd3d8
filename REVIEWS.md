# Reviews

## 2027-01-07, after spare space was added (e416d17)
I found no wrong figure on valid input. There's one bug, in speed.

### What I tried
- 4,000 random ledgers through all four reports of the built command, against a model of my own in
  exact fractions. They had many ties, exact thresholds, the first and last days of periods, amounts
  from a cent to near the limit, and the largest `usable_space`. In 525, space was passed on. Cash,
  spare cents, space passed on and clients' balances matched to the cent, and each earner's space
  was less than a cent from its exact proportion.
- Over 100 odd inputs: forms of amounts and dates, line endings, byte-order marks, quotes, repeated
  columns and keys, odd names, and files that were empty, swapped, doubled or cut short.
- Links, pipes, a full disk, repeated options, and calling the library from another project.
- Two million bookings in three shapes, and 50,000 clients with one publisher.

### Bugs
1. **A run takes minutes when one publisher has most of the deals.**
   - Input: one publisher with 444 exclusive, marginal deals of two tiers, one for each month of 2026
     in each of 37 channels. Two million delivered bookings are spread at random over those, and over
     200 clients.
   - Right answer: README.md says that two million bookings under 450 deals and bonuses take 3 to 12
     seconds and about 800 MB. The same numbers, as 37 publishers with 12 deals each, took 3 seconds
     and 0.9 GB.
   - What it did: `statements` took 59 seconds, `reconcile` 65 and `explain` 84, each in 1.6 GB.
     `statements --payments` took 130 seconds, for one client and with no payment rows. With 60 deals
     at the one publisher, which is likelier, `statements` took 13 seconds and 1.6 GB.

### For the owner to decide
These may be as you want them, but each could hurt a user. The inputs are changes to example/, where
53,750.00 is earned. Every command exits with 0, and gives no warning.

1. **A second `--payments` replaces the first.** Put the payments to clients in paid.csv, and the
   receipts in received.csv. `statements --payments paid.csv --payments received.csv` then says to pay
   Alder Foods 12,750.00, and not 2,750.00. A second `--client` also replaces the first. Should a
   repeated option be refused?
2. **A mistyped publisher counts as an unlisted one.** With "North cast" on B04, 16,250.00 is earned,
   and `balances` says to refund 9,375.00 to Northcast and recover 8,800.00 from Alder Foods. Only
   `reconcile` and `explain` show the stray booking. Should there be a list of allowed publishers, as
   there is for channels?
3. **A payments file that's cut short in its last amount is accepted.** Without its last six bytes,
   6000.00 reads as 60, and Birch Bank is to be paid 4,580.63, and not nothing. Should a file have to
   end with a line break?
4. **A `Statement` value gives access to other clients' figures.** From Alder Foods' statement,
   `entries[0].rebate.distribution().payouts[1]` has Birch Bank's name, contract, spending and
   payment. The printed statement doesn't. Should rule 8 in NOTES.md cover the value too?
5. **Ids that look the same can both count.** Repeat B04 with a zero-width space after its id, and
   94,931.82 is earned. The same goes for an "é" typed as one character in one id and two in another.
   Should those be refused, as padded ids are?
6. **A tier with no rate is accepted, at 0%,** though README.md says that each has one or both. With
   just `{ "from": 1000000 }` as the top tier of TV volume, that deal pays nothing, and 19,062.50 is
   earned. Should it be refused?

I also tried two gaps that you've already settled, and they're as README.md says. B04's amount as
`450.000` earns 16,263.50 in all, and its channel as "tb", with no `channels` list, earns 22,375.00.
The open question in NOTES.md, on a bonus's spare space, still needs your answer. The program does
what that note says.
