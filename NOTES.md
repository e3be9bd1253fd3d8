# Notes

## Rules that must always hold
1. What clients are paid and what the agency keeps add up to each cash rebate, to the cent.
2. The agency never keeps more than my contract permits.
3. My share of a base rebate follows my spending, and my share of a growth bonus follows my increase.
   If my spending with that publisher fell, in the channels that the bonus covers, I get none of it,
   not even its spare space.
4. A canceled booking earns nothing, and helps nobody over a threshold.
5. I'm never given free space in place of cash that my contract requires.
6. I'm never given more of a publisher's free space than I can use, counting what's passed on to me,
   and none goes missing.
7. No booking earns under two exclusive deals, or under one when another would pay a better cash
   rate on it.
8. My statement has all of my payouts, and nobody else's.
9. A publisher is asked for what its tiers give, and never for more cash, or more space, than was
   spent with it under a deal, or than spending rose under a bonus.
10. The order in which deals are listed never changes the cash that a publisher owes, apart from
    rounding.
11. If no deal's cash rate falls from one tier to the next, more spending never lowers the cash that
    a publisher's deals pay together, apart from rounding.
12. Every cent received is due to a client, kept by the agency within that client's contract, or to
    be refunded.
13. I'm never due more than I earned, and I'm due exactly that once every publisher has paid in full.
14. What another client has been paid never changes my balance.
15. One publisher's cash never covers another's rebates.
16. I'm only asked to repay what I was paid beyond what I earned.
17. Passing on space changes nobody's cash, and takes no space from a client that earned it.
18. Adding a deal or bonus never changes my payment or my earned space from a rebate whose period
    ended before the new one's began.
19. If the terms have `other_publishers`, every accepted booking's publisher is in that list or in
    `publishers`.

## Other rules
Neither SPEC.md nor README.md gives these.

**Input**
- Names are matched exactly, so a payment's `rebate` that holds only a space isn't empty, and is
  refused. Two clients, publishers or channels whose names differ only in case or in surrounding
  spaces are refused, as a likely mistake. Both spellings may be in the top-level `channels` or
  `other_publishers`, but they can't both be used.
- An empty top-level `channels` list allows no channel.
- `other_publishers` may hold any strings, even blank or repeated ones.
- A client and a publisher may have the same name. A payment's kind says which of them it means.
- A booking's id and client are checked even if it's canceled or only in a baseline.
- Two ids that differ only in surrounding white space, which includes tabs and no-break spaces, are
  the same id. Ids that differ in case are distinct. A lone padded id is accepted, and kept as it is.
- Input is refused if a total might be over 92,233,720,368,547,758.07. That limit is on the
  delivered bookings times the most deals and bonuses that one publisher has, and on the payments of
  each kind.
- A bookings or payments file that isn't UTF-8 counts as one that can't be read.
- With `--client`, a mistake in anyone's payments is still refused.

**Rebates and rounding**
- Spending that lands exactly on a threshold passes it.
- There's no growth bonus if nothing was spent in its baseline, since that growth has no percentage.
- A rebate is rounded once, to the nearest cent, with half a cent going up.
- The cash that space may replace is rounded down for each rebate, as the agency's fee is.
- Whenever cash or space is divided, among clients or among rebates, the parts are rounded down. The
  spare cents go to those that lost the most by that, and in a tie to the first listed. They're given
  afresh on each run, so a further receipt can move one from one client to another. If it was already
  paid, it shows as advanced.

**Free space**
- A rebate's earners get its space in the same proportions as its cash, and what one has no room for
  goes to the other earners before any is left over. Once a rebate has used a client's room, space
  isn't moved to make more of it fit.
- Space replaces cash only within the rebate that it was earned in. A client that can't use space
  isn't owed cash for it, and gets its full share of the cash.

**Reports**
- A statement shows the clients' combined spending, so that a client can check its share. It names
  no other client, but if a deal has only two, each can work out the other's spending.
- A statement has no section for a rebate in which its client had no spending, though it names one
  that passed it space.
- `explain` tells a deal that missed its first threshold from one that reached a tier but wouldn't
  pay a cent, as at a rate of 0%, or exactly on a marginal deal's first threshold.
