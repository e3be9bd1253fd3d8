# Notes

## Rules that must always hold
1. What clients are paid and what the agency keeps add up to each cash rebate, to the cent.
2. The agency never keeps more than my contract permits.
3. My share of a base rebate follows my spending, and my share of a growth bonus follows my increase.
   If my spending with that publisher fell, in the channels that the bonus covers, I get none of it,
   not even its spare space.
4. A canceled booking earns nothing, and helps nobody over a threshold.
5. I'm never given free space in place of cash that my contract requires.
6. I'm never given more of a publisher's free space than I can use, counting what's passed on to me,
   and none goes missing.
7. No booking earns under two exclusive deals, or under one when another would pay a better cash
   rate on it.
8. My statement has all of my payouts, and nobody else's.
9. A publisher is asked for what its tiers give, and never for more cash, or more space, than was
   spent with it under a deal, or than spending rose under a bonus.
10. The order in which deals are listed never changes the cash that a publisher owes, apart from
    rounding.
11. If no deal's cash rate falls from one tier to the next, more spending never lowers the cash that
    a publisher's deals pay together, apart from rounding.
12. Every cent received is due to a client, kept by the agency within that client's contract, or to
    be refunded.
13. I'm never due more than I earned, and I'm due exactly that once every publisher has paid in full.
14. What another client has been paid never changes my balance.
15. One publisher's cash never covers another's rebates.
16. I'm only asked to repay what I was paid beyond what I earned.
17. Passing on space changes nobody's cash, and takes no space from a client that earned it.
18. Adding a deal or bonus never changes my payment or my earned space from a rebate whose period
    ended before the new one's began.
19. If the terms have `other_publishers`, every accepted booking's publisher is in that list or in
    `publishers`.

## Other rules
- Names are matched exactly. Two clients, publishers or channels whose names differ only in case or
  in surrounding spaces are refused, as a likely mistake.
- An empty `channels` list at the top of the terms allows no channel. Two spellings of a channel may
  both be in that list, but can't both be used.
- Every booking needs a unique id and a listed client, even if it's canceled or only in a baseline.
  Its publisher needn't be listed, unless the terms have `other_publishers`.
- `other_publishers` may hold any strings, even blank or repeated ones, or two spellings of a name.
  Bookings still can't use a second spelling.
- Two ids that differ only in surrounding white space, which includes tabs and no-break spaces, are
  the same id. Ids that differ in case are distinct. A lone padded id is accepted, and kept as it is.
- Input is refused if its delivered bookings, times the most deals and bonuses that one publisher
  has, come to over 92,233,720,368,547,758.07, since a total might then not fit.
- An amount may have extra zeros after its two decimal places, so `450.000` is read as 450.00.
- A bookings or payments file that isn't UTF-8 counts as one that can't be read, so the exit code
  is 2.
- Spending that lands exactly on a threshold passes it.
- An exclusive deal that would pay a cent on all the spending that counts can take a booking, even
  if that booking's part rounds to 0.00. One that wouldn't takes none, whatever its rate.
- There's no growth bonus if nothing was spent in its baseline, since that growth has no percentage.
- A fall in a client's spending with other publishers, or in channels that a bonus doesn't cover,
  doesn't affect its share of that bonus.
- A rebate is rounded once, to the nearest cent, with half a cent going up.
- Shares are rounded down, and the spare cents go to the clients that lost the most by that. In a
  tie, they go to the client that's listed first.
- Free space replaces cash only if the client's contract gives a percentage for that. The agency
  keeps the replaced cash, as part of its permitted share.
- A client that can't use free space isn't owed cash for it. It gets its full share of the cash.
- Free space goes first to clients that earned some of that rebate, in the same proportions as the
  cash. What one has no room for goes to the other earners. It replaces cash only within the same
  rebate, and never if it was passed on.
- Once a rebate has used a client's room, space isn't moved to make more of it fit. What's left over
  is offered to a client that didn't earn it only if the publisher has `pass_on_spare_space`.
- `pass_on_spare_space` can't be `null`.
- A statement shows the clients' combined spending, so that a client can check its share. It names
  no other client, but if a deal has only two, each can work out the other's spending.
- A statement has no section for a rebate in which its client had no spending, though it names one
  that passed it space.
- `explain` tells a deal that missed its first threshold from one that reached a tier but wouldn't
  pay a cent, as at a rate of 0%, or exactly on a marginal deal's first threshold.
- The agency's fee, and the cash that space may replace, are rounded down for each rebate.
- Payments are refused if the rows of any one kind come to over 92,233,720,368,547,758.07.
- A payment's `rebate` is matched exactly, so one that holds only a space isn't empty, and is refused.
- A client and a publisher may have the same name. A payment's kind says which of them it means.
- With `--client`, a mistake in anyone's payments is still refused.
- Spare cents are given afresh on each run, so a further receipt can move one from one client to
  another. If it was already paid, it shows as advanced.
