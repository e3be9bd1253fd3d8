// Works out how much of each rebate has been collected, from what its publisher has paid.
import ./cashbook { Receipts }
import ./money { Amount, divide }
import ./payouts { Payout }
import ./settlement { Rebate, Settlement }

pub type RebateBalance {
  pub readonly name: Text,
  pub readonly earned: Amount,
  pub readonly collected: Amount,
  pub readonly payouts: List<Payout>,  // Where the collected cash goes.
}

fn RebateBalance.new(rebate: Rebate, collected: Amount) -> RebateBalance {
  RebateBalance {
    name: rebate.name(),
    earned: rebate.distribution().earned.cash,
    collected,
    payouts: rebate.distribution().so_far(collected),
  }
}

pub type PublisherBalance {
  pub readonly publisher: Text,
  pub readonly rebates: List<RebateBalance>,  // Its deals, and then its bonuses.
  pub readonly earned: Amount,
  pub readonly received: Amount,
  pub readonly to_collect: Amount,
  pub readonly to_refund: Amount,
}

// `receipts` must be from the publisher that was settled.
pub fn collect(settled: Settlement, receipts: Receipts) -> PublisherBalance {
  require receipts.named.size == settled.rebates.size

  owed = settled.rebates.map(rebate => rebate.distribution().earned.cash)
  collected = allocate(owed, receipts)
  PublisherBalance {
    publisher: settled.publisher,
    rebates: List.filled_by(owed.size, i => RebateBalance.new(settled.rebates[i], collected[i])),
    earned: settled.cash(),
    received: receipts.total(),
    to_collect: settled.cash() - collected.sum(),
    to_refund: receipts.total() - collected.sum(),
  }
}

// Returns the cash that goes to each rebate. Each first gets the receipts that name it, up to what
// it's owed. The other receipts are divided by what each still lacks.
fn allocate(owed: [Amount], receipts: Receipts) -> List<Amount> {
  require receipts.named.size == owed.size

  direct: List<Amount> = List.filled_by(owed.size, i => min(receipts.named[i], owed[i]))
  lacking: List<Amount> = List.filled_by(owed.size, i => owed[i] - direct[i])
  spare: Amount = receipts.total() - direct.sum()
  filled = divide(min(spare, lacking.sum()), lacking)
  List.filled_by(owed.size, i => direct[i] + filled[i])
}
