// Works out how much of each rebate has been collected, from what its publisher has paid.
import ./cashbook { Receipts }
import ./money { Amount, divide, is_proportional }
import ./payouts { Payout }
import ./rebate { Rebate }
import ./settlement { Settlement }

pub type RebateBalance {
  pub readonly name: Text,
  pub readonly earned: Amount,
  pub readonly collected: Amount,
  pub readonly payouts: List<Payout>,  // Where the collected cash goes.
}
  claim @collected <= @earned
  claim @payouts.sum(payout => payout.share.units) == @collected.units

pub spec fn RebateBalance.is_for(self, rebate: Rebate) -> Bool {
  @name == rebate.name()
    and @earned == rebate.distribution().earned.cash
    and rebate.distribution().is_divided_as(@collected, @payouts)
}

fn RebateBalance.new(rebate: Rebate, collected: Amount) -> RebateBalance {
  claim result.is_for(rebate) and result.collected == collected

  RebateBalance {
    name: rebate.name(),
    earned: rebate.distribution().earned.cash,
    collected,
    payouts: rebate.distribution().so_far(collected),
  }
}

pub type PublisherBalance {
  pub readonly publisher: Text,
  pub readonly rebates: List<RebateBalance>,  // Its deals, and then its bonuses.
  pub readonly earned: Amount,
  pub readonly received: Amount,
  pub readonly to_collect: Amount,
  pub readonly to_refund: Amount,
}
  claim @earned.units == @rebates.sum(rebate => rebate.earned.units)

  // Its rebates are covered by its own cash alone, and none of that goes missing.
  claim @rebates.sum(rebate => rebate.collected.units) + @to_refund.units == @received.units

  // It's asked for just what it hasn't paid, and refunded just what it overpaid.
  claim @to_collect.units == max(@earned.units - @received.units, 0)
  claim @to_refund.units == max(@received.units - @earned.units, 0)

internal spec fn PublisherBalance.is_for(self, settled: Settlement, receipts: Receipts) -> Bool {
  @publisher == settled.publisher
    and @received.units == receipts.cents()
    and @rebates.size == settled.rebates.size
    and every at, rebate in @rebates { rebate.is_for(settled.rebates[at]) }
    and is_allocation(
      @rebates.map(rebate => rebate.collected),
      @rebates.map(rebate => rebate.earned),
      receipts,
    )
}

// Each rebate has the receipts that name it, up to what it's owed. Beyond those, it has a part of
// the rest that's less than a cent from its proportion of what they all lacked.
spec fn is_allocation(collected: [Amount], owed: [Amount], receipts: Receipts) -> Bool {
  if collected.size != owed.size or receipts.named.size != owed.size { return false }
  lacked = range_list(0, owed.size).sum(at => max(owed[at].units - receipts.named[at].units, 0))
  covered = owed.sum(amount => amount.units) - lacked
  filled = collected.sum(amount => amount.units) - covered
  every at, amount in collected {
    direct = min(receipts.named[at].units, owed[at].units)
    direct <= amount.units <= owed[at].units
      and (lacked == 0
        or is_proportional(amount.units - direct, filled, owed[at].units - direct, lacked))
  }
}

// `receipts` must be from the publisher that was settled.
pub fn collect(settled: Settlement, receipts: Receipts) -> PublisherBalance {
  require receipts.named.size == settled.rebates.size

  claim result.is_for(settled, receipts)

  owed = settled.rebates.map(rebate => rebate.distribution().earned.cash)
  collected = allocate(owed, receipts)
  PublisherBalance {
    publisher: settled.publisher,
    rebates: List.filled_by(owed.size, i => RebateBalance.new(settled.rebates[i], collected[i])),
    earned: settled.cash(),
    received: receipts.total(),
    to_collect: settled.cash() - collected.sum(),
    to_refund: receipts.total() - collected.sum(),
  }
}

// Returns the cash that goes to each rebate. Each first gets the receipts that name it, up to what
// it's owed. The other receipts are divided by what each still lacks.
fn allocate(owed: [Amount], receipts: Receipts) -> List<Amount> {
  require receipts.named.size == owed.size

  claim is_allocation(result, owed, receipts)
  claim result.sum(amount => amount.units)
    == min(receipts.cents(), owed.sum(amount => amount.units))

  direct: List<Amount> = List.filled_by(owed.size, i => min(receipts.named[i], owed[i]))
  lacking: List<Amount> = List.filled_by(owed.size, i => owed[i] - direct[i])
  spare: Amount = receipts.total() - direct.sum()
  filled = divide(min(spare, lacking.sum()), lacking)
  List.filled_by(owed.size, i => direct[i] + filled[i])
}
