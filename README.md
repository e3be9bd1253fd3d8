# rebates

A media agency earns rebates when its clients' combined spending passes a publisher's thresholds,
and it has to pass them back. This program works out those rebates from the agency's bookings and
deals. It divides the cash and any free advertising space among the clients under their contracts,
and prints a statement for each. It's a library written in Stet, with a small command that drives it.

## Printing statements
You need two files. The [terms](example/terms.json) hold each client's contract, and each publisher's
deals and growth bonuses. The [bookings](example/bookings.csv) say what the clients spent. From this
folder, these commands build the program and print one client's statement from the example files:

```sh
stet build -o tmp/rebates
tmp/rebates statements example/terms.json example/bookings.csv --client "Birch Bank"
```

The statement shows the working behind each payment. Here are its first rebate and its totals:

```text
Rebate statement for Birch Bank

Northcast: TV volume, 2026-01-01 to 2026-12-31
  Reached the tier from 1,000,000.00: 5% cash, 1% space
  Combined spending that counted                    1,000,000.00
  Combined spending that earned                       925,000.00
  Cash rebate                                          46,250.00
  Free space earned                                     9,250.00
  Your spending that counted                          350,000.00
  Your spending that earned                           275,000.00
  Your share of the cash                               13,750.00
  Less the agency's 10%                                 1,375.00
  Less cash replaced by free space                      3,093.75
  Payment to you                                        9,281.25
  Free space for you                                    5,000.00

...

In all
  Kept by the agency                                    4,635.41
  Payment to you                                       10,781.26
  Free space for you                                    5,000.00
```

Leave out `--client` to print [every client's statement](example/statements.txt). Add
`--payments example/payments.csv` to end each statement with that client's [balance](#balances).

The program prints three other reports, which are for the agency itself:

```sh
tmp/rebates reconcile example/terms.json example/bookings.csv
tmp/rebates explain example/terms.json example/bookings.csv
tmp/rebates balances example/terms.json example/bookings.csv example/payments.csv
```

- `reconcile` shows [where each rebate went](example/reconciliation.txt), and any spending that no
  deal or bonus covers.
- `explain` lists [what each booking did](example/explanation.csv) in each deal and bonus, as CSV.
- `balances` shows [what to collect, pay and recover now](example/balances.txt), given the money that
  has already moved.

Read the [limits](#limits) before you pay anyone from your own files.

## What's proved
Stet proves the following of the figures that the library returns, for any terms, bookings and
payments that it accepts. The proofs begin after the files are read, and end before a report is
printed. They say nothing about a call that panics.

**The size of each rebate**
- Each listed publisher has one rebate for each of its deals and bonuses. Its cash and space are
  exactly what the tiers give on that publisher's delivered bookings, to the nearest cent, as
  [src/rules.stet](src/rules.stet) defines them.
- A deal's cash and its space are each at most the spending that earned. A bonus's are each at most
  the rise in combined spending.

**Who gets it**
- A client that has a delivered booking with a publisher has one payout, which may be zero, in each
  of that publisher's rebates, under its own contract.
- A deal's cash is shared by each client's spending that earned, and a bonus's by each client's
  increase. Each share is less than a cent from its exact proportion.
- Client payments and what the agency keeps add up to the cash rebate, to the cent.
- The agency's fee is the contract's percentage of the share, rounded down.
- The part of a share that the contract requires in cash is paid in cash. Any other part is replaced
  only by space of at least the same value, which that client gets from that rebate.
- Adding a deal or bonus to a publisher, anywhere in its list, changes nobody's payment or earned
  space from a rebate that ended before the new one began.

**Free space**
- No client gets more space from a publisher than it can use, counting what's passed on to it.
- Each rebate's space is shared in the room that's left by those that [go before it](#free-space).
  Some is left over only if every client that earned it ends up with all that it can use.
- Nothing is passed on unless the publisher allows it. If it does, each rebate in turn passes on as
  much as there's room for, to the clients that may have it. Each one's part is less than a cent
  from its proportion of the room.
- The space that's given, passed on and still unused adds up to the space that was earned.
- Passing on space changes nobody's cash, and none of the space that a client earned.

**What never happens** (mostly in [src/promises.stet](src/promises.stet))
- Adding, removing or changing canceled bookings changes no rebate's size, and none of the spending
  or increases that it's shared by. A client that canceled everything with a publisher gets nothing.
- A client whose spending in a bonus's channels fell gets none of that bonus. One whose spending
  stayed the same earns none of it, and can only be passed its spare space.
- No booking earns under a deal that lists its channel as count-only, though it may still earn under
  another deal or a bonus.
- No booking earns under two exclusive deals. A publisher's exclusive deals together pay a client on
  no more than it spent there.
- No booking earns under one exclusive deal when another exclusive deal would pay a better cash rate
  on it. If any of them would pay on a booking, it earns under one.

**Statements**
- Each client has one, which lists only its own payouts.
- Its totals are all that the settlements give that client, including the space that's passed on, so
  a rebate that it leaves out gave the client no cash and no space.
- Over all the statements, payments and what the agency keeps add up to what the publishers owe.

**Balances**
- Every listed publisher and client has one, with the net total of its own payments. No payment's id
  is repeated, its party is listed, and any rebate that it names is that publisher's.
- Every cent received is due to a client, kept by the agency, or to be refunded.
- Receipts are divided among rebates, and then among clients, by the [four steps](#balances) below,
  with each proportion right to within a cent. The agency keeps just what each contract permits.
- A publisher is asked for just what it hasn't paid, and refunded just what it overpaid.
- A client is never due more than its statement's total payment, and is due exactly that once every
  publisher has paid in full.
- Paying and recovering what a balance says leaves the client with what it's due and any advance.
  Only what it was paid beyond what it earned is recovered.
- What one client has been paid changes no other client's balance, and no publisher's.

**The input that's accepted**
- The ledger holds the terms and bookings that it was given.
- No two clients, and no two publishers, have exactly the same name. No booking id is repeated, even
  with other white space around it, and every booking's client has a contract.
- No bonus's baseline and period differ in length by more than seven days.
- If the terms list their channels, no deal, bonus or booking has any other. If they have
  `other_publishers`, every booking's publisher is in that list or in `publishers`.

## What's only tested
- Every line of all four reports is compared with a separate model on random input, which has deals
  of any length and amounts from a cent to near the limit. Each rebate is also worked out again from
  its printed working. Spacing is checked against example/.
- That model also checks who gets the spare cents, and the proportions in which earners get space.
  Where a contract lets space replace cash, those proportions affect the client's payment too.
- Tests check that a statement lists each payout under the right publisher, lists the space that's
  passed on under the right rebates and in order, and ends with the right client's balance.
- Random input is used to check that a publisher's deals together pay the same cash in any order,
  and no less on more spending if no cash rate falls from one tier to the next. Both allow a cent
  for each deal.
- Tests check that valid input is accepted, and that input which could overflow a total is refused.
  They cover the other refusals too, such as of a second spelling, and the wording of them all.
- Reading the files, the command line, the exit codes and use from another project are only tested.
  So is the working that a library caller can read from a rebate, such as the growth tier that was
  reached and each client's spending that counted.
- A script checks that reports are at most three times slower when one publisher has every rebate.

The program also checks as it runs, and stops if a check fails, that each sum fits, no amount is
negative, each tier has a rate, and the spending which earns is within the spending which counts.

## Limits
The program gives no warning of any of these:
- A point is always a decimal point, so `450.000` means 450.00, and not 450,000. Check that your
  export doesn't mark thousands with one.
- A file that's cut short in its last amount is accepted, so 6000.00 could be read as 60.
- An ignored CSV column can swallow a row between two ditto marks (`"`), or the end of an unquoted
  `10,000.00`, which is then read as 10.00.
- Bookings that cover only part of a baseline inflate its bonus, so include all of that period's.
- Ids, or names of deals and bonuses, that only look the same both count. One may have an invisible
  character, for example.
- `"channels": null` is the same as leaving it out, so in a deal or bonus it means every channel.
- Contracts and `usable_space` have no dates, so a change to either reaches back to every rebate in
  the terms, even one that's been paid. Years under different ones need separate files.
- In the library, `client_statements` trusts that its settlements are that ledger's. It stops only
  if they have a client that the ledger doesn't list.
- Each entry of a `Statement` value refers to its whole rebate, with the other clients' names,
  contracts and payouts. **Give a client only the printed statement.**

## Reference
[NOTES.md](NOTES.md) has the rules that must always hold, and finer ones such as those for rounding.

### The command and its files
The command exits with 1 if it refuses the input, 2 for a wrong command line or a file that it can't
read, and 3 if output was lost. An option can be given only once.

All amounts are in one currency, have at most two decimal places apart from extra zeros, and can't be
negative. Free space is measured by its value. Percentages have up to four decimal places. A CSV
file's columns may be in any order, and any extra ones are ignored.

### Bookings
Bookings are CSV, with the columns `id`, `client`, `publisher`, `channel`, `date`, `amount` and
`status`, which is `delivered` or `canceled`. Write a partly canceled booking as two rows.

### Terms
Terms are JSON, with a list of `clients` and a list of `publishers`. Each publisher has a `name`, and
may have `deals`, `growth_bonuses` and [`pass_on_spare_space`](#free-space).

**We recommend giving the terms a top-level `channels` list too,** as the example does. Any channel
that isn't exactly in it is then refused, in a deal, a bonus or any booking, even a canceled one or
one with an unlisted publisher. A listed channel needn't be used. Without the list, a mistyped
channel can miss its deal with no warning.

**We also recommend a top-level `other_publishers` list,** of the names that you book with and have
no terms for. Any booking, even a canceled one, is then refused unless its publisher is exactly in
that list or in `publishers`, so `[]` allows no others. A name needn't be used, and may be in both.
It must be a list of strings, and not `null`. It changes no report, and doesn't make a publisher
listed for payments or `usable_space`. Without it, a mistyped publisher's spending earns nothing, and
only `reconcile` and `explain` show that.

| A client's field | Meaning |
|-|-|
| `name` | As in the bookings |
| `contract` | Required. `{}` passes the client's whole share back in cash |
| `contract.agency_percent` | The part of the client's share that the agency keeps. The default is 0 |
| `contract.space_may_replace_percent` | The part of the rest that free space may replace, value for value. The agency keeps the replaced cash. The default is 0, so space comes on top of the cash |
| `usable_space` | How much free space it can use from each publisher. The default is none |

| A deal's field | Meaning |
|-|-|
| `name`, `period` | A period has `from` and `to`, and includes both days |
| `channels` | The channels that count toward thresholds and earn. The default is all of them |
| `count_only_channels` | Channels that count toward thresholds, and don't earn |
| `tiers` | Lowest first, each with a threshold `from`, and a `cash_percent` or `space_percent` or both. A tier with neither is refused, here or in a bonus, so write 0 for one that pays nothing |
| `method` | `retroactive` pays the highest tier reached on all the spending that earns. `marginal` gives each band of the spending that counts its own rate, and pays the average on the spending that earns |
| `overlap` | A booking earns under every `on_top` deal that covers it, but under only the best `exclusive` one. It counts toward them all |

The best exclusive deal for a booking is the one with the highest cash rate, among those that cover
it, don't list its channel as count-only, and would pay a cent, in cash or space, if all the spending
that counts earned. A tie goes to the highest space rate, and then to the first listed. A deal's rate
is what it would pay if all the spending that counts earned, divided by that spending, before any
rounding. So no amount of space beats a better cash rate, and a deal can take a booking whose own
part rounds to 0.00.

**Where a contract reserves a channel for one deal,** the others must list that channel as
count-only or leave it out. Listing the deal first doesn't reserve it.

A growth bonus has a `name`, a `period`, an earlier `baseline`, optional `channels`, and `tiers` whose
threshold is `from_growth_percent`. It looks only at spending with its own publisher, in its own
channels. The highest tier reached is paid on the net increase in combined spending, on top of any
deal. A bonus is refused if its baseline and period differ in length by more than seven days, which
allows for leap years and 53-week years.

### Free space
A client's room is its `usable_space` with a publisher, less what it has been given so far, earned or
passed on. That publisher's rebates use up the room in order of the last day of their `period`,
earliest first. In a tie, deals go first, as listed, and then bonuses. The reports list deals and then
bonuses, whatever their dates.

Free space goes to the clients that earned it, and what they can't use is normally lost. If a
publisher lets you give that to your other advertisers, give it `"pass_on_spare_space": true` in the
terms. The default is `false`, and any other value is refused.

1. All of that publisher's deals and bonuses are first shared as usual.
2. Then each in turn, in the reports' order, passes on the space that its earners couldn't use. It
   goes to the clients whose delivered spending with that publisher is above zero, on any date and in
   any channel, in proportion to their room. A bonus leaves out a client whose spending in its
   channels fell, though that client can still get the other rebates' spare space.
3. What still doesn't fit stays unused.

Since spare space gets only the room that's left, a new deal or bonus can change what an earlier one
passes on.

A statement lists this space under "Spare space passed on to you", and it's in the client's total of
free space, there and in the reconciliation. For each of that publisher's rebates that had space left
over, the reconciliation also shows how much was passed on, and how much is still unused. `explain`
and `balances` are the same either way.

### Balances
Publishers pay in installments, and clients are paid as the cash arrives. Nothing is saved between
runs, so give all of the payments each time, in one file. **Balances track only cash, and not the
delivery of free space.**

[Payments](example/payments.csv) are CSV, with these columns. The rows may be in any order, and
there may be none.

| Column | Meaning |
|-|-|
| `id` | Unique among the payments. It may be a booking's id too |
| `kind` | `received` from or `refunded` to a publisher, or `paid` to or `recovered` from a client |
| `party` | The publisher or client, exactly as in the terms |
| `rebate` | On a publisher's row, this may name one of its deals or bonuses. Otherwise it's empty |
| `amount` | Never negative. To reverse a payment, add a refund or a recovery |

"Received" is net of refunds, and "Paid" is net of recoveries. Payments are refused if more was
recovered from a client than it was paid, or more was refunded to a publisher than was received from
it with the same `rebate`, where empty counts as a name of its own.

1. Receipts that name a rebate go to it, up to the cash that it earned.
2. Any excess joins that publisher's unnamed receipts. Together they fill its rebates, in proportion
   to what each still lacks, so a new deal or bonus can change what's due so far from an earlier
   one. One publisher's cash never covers another's rebates.
3. Each rebate's collected cash is divided in proportion to the clients' shares on their statements.
4. Each contract applies to its client's part as it would to a whole share: first the fee, and then
   the cash that space may replace, with all the space that the client gets from that rebate.

| Figure | Meaning |
|-|-|
| To collect, To refund | What a publisher's rebates still lack, and what it paid beyond them |
| A client's Earned | Its statement's total payment |
| Due so far | What's left of its parts of the collected cash, after its contract |
| To pay | What's due and hasn't been paid |
| Advanced | What was paid beyond what's due, but within what was earned. It isn't asked back |
| To recover | What was paid beyond what was earned, as after a late cancellation |

### As a library
Add it to another Stet project with `stet add DIR agency/rebates`. [rebates.stet](rebates.stet) lists
all that it offers, and none of that reads files or prints. A caller can build `Terms`, `Booking` and
`Payment` values itself, or read them as this one does:

```stet
import agency/rebates { Amount, Ledger }

fn payments(terms_json: Str, bookings_csv: Str) -> List<(Text, Amount)> {
  books = Ledger.new(rebates.read_terms(terms_json), rebates.read_bookings(bookings_csv))
  settlements = rebates.settle(books)
  rebates.client_statements(books, settlements)
    .map(statement => (statement.client, statement.total(payout => payout.payment)))
}

fn to_pay_now(books: Ledger, payments_csv: Str) -> List<(Text, Amount)> {
  found = rebates.balances_after(books, rebates.read_payments(payments_csv))
  found.clients.map(balance => (balance.client, balance.to_pay()))
}

fn free_space(books: Ledger) -> List<(Text, Amount)> {
  settlements = rebates.settle(books)
  rebates.client_statements(books, settlements)
    .map(statement => (statement.client, statement.free_space()))
}
```

`settle_with_balances` returns what `settle` and `balances_after` do, and settles only once.

A tier's `cash_percent` and `space_percent` are optional, and it must have one. Its `rate(:cash)` and
`rate(:space)` give 0 for one that's left out.

A payout's `space` is only what its client earned. A statement's `passed_on` lists the rest, and
`free_space()` adds up both. A settlement's `passed_on` has a `Placement` for each rebate, or is empty
if the publisher doesn't allow it. That holds what was `given` to each of the settlement's `clients`,
and what's still `unplaced`.

### Speed
Here's what a report took on our test machine, for two million bookings by 200 clients under 444
deals, one for each month in each of 37 channels. `BOOKINGS=2000000` runs test/shapes.py at that size.

| The deals are with | Bookings alone | With two million payments too |
|-|-|-|
| 37 publishers | 2 to 3 seconds, 1.0 GB | 3 to 5 seconds, 1.2 GB |
| One publisher | 2 to 4 seconds, 1.6 GB | 3 to 5 seconds, 1.9 GB |

Time also grows with a publisher's rebates times the pairs of channel and day that are booked with it.
With 444 deals in 444 channels, booked on every day of two years, a report takes 20 to 50 seconds.
