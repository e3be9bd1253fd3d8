// Divides one rebate among the clients that earned it, and applies their contracts. Only this
// module can make a Payout or a Distribution, so their claims hold of everything that's reported.
import ./clients { Contract }
import ./money { Amount, divide, hundred_percent, is_proportional, percent_of }

// A client's stake in a rebate. `basis` is its spending, or for a growth bonus its increase.
pub data Stake { client: Text, contract: Contract, basis: Amount }

// What one client gets from one rebate.
pub type Payout {
  pub readonly stake: Stake,
  pub readonly share: Amount,  // Its share of the cash, before its contract is applied.
  pub readonly fee: Amount,
  pub readonly payment: Amount,
}
  claim @payment.units + @fee.units == @share.units

  // The agency never keeps more than the contract permits.
  claim @fee.units * hundred_percent <= @share.units * @stake.contract.agency_percent.units

fn Payout.new(stake: Stake, share: Amount) -> Payout {
  claim result.stake == stake and result.share == share

  fee = percent_of(share, stake.contract.agency_percent)
  Payout { stake, share, fee, payment: share - fee }
}

// A whole rebate, and where it goes.
pub type Distribution { pub readonly cash: Amount, pub readonly payouts: List<Payout> }
  // What clients are paid and what the agency keeps add up to the rebate.
  claim @payouts.sum(payout => payout.payment.units + payout.fee.units) == @cash.units

// Returns a payout for each stake, in the same order.
pub fn distribute(cash: Amount, stakes: [Stake]) -> Distribution {
  require cash == 0 or stakes.any(stake => stake.basis > 0)

  spec whole = stakes.sum(stake => stake.basis.units)
  claim result.cash == cash and result.payouts.size == stakes.size
  claim every i, payout in result.payouts { payout.stake == stakes[i] }
  claim every payout in result.payouts {
    if payout.stake.basis == 0 { payout.share == 0 }
  }

  claim every payout in result.payouts {
    whole == 0 or is_proportional(payout.share.units, cash.units, payout.stake.basis.units, whole)
  }

  shares = divide(cash, stakes.map(stake => stake.basis))
  Distribution { cash, payouts: List.filled_by(stakes.size, i => Payout.new(stakes[i], shares[i])) }
}
