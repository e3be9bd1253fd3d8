// Divides one rebate among the clients that earned it, and applies their contracts. Only this
// module can make a Payout or a Distribution, so their claims hold of everything that's reported.
import ./accounts { Account }
import ./clients { Contract }
import ./money { Amount, divide, hundred_percent, is_proportional, percent_of }
import ./space { place }
import ./tiers { Reward }

// A client's stake in a rebate. `basis` is its spending, or for a growth bonus its increase.
pub data Stake { client: Text, contract: Contract, basis: Amount }

// Returns each account's stake. `bases` has an amount for each of them.
pub fn stakes_of(accounts: [Account], bases: [Amount]) -> List<Stake> {
  List.filled_by(bases.size, i => Stake {
    client: accounts[i].client,
    contract: accounts[i].contract,
    basis: bases[i],
  })
}

// What one client gets from one rebate.
pub type Payout {
  pub readonly stake: Stake,
  pub readonly share: Amount,  // Its share of the cash, before its contract is applied.
  pub readonly fee: Amount,
  pub readonly replaced: Amount,  // Cash that the agency keeps because free space took its place.
  pub readonly payment: Amount,
  pub readonly space: Amount,
}
  claim @payment.units + @fee.units + @replaced.units == @share.units

  // The agency's fee is never more than the contract permits.
  claim @fee.units * hundred_percent <= @share.units * @stake.contract.agency_percent.units

  // The part that the contract requires in cash is paid in cash, however much space there is.
  claim @payment.units * hundred_percent
    >= (@share.units - @fee.units)
      * (hundred_percent - @stake.contract.space_may_replace_percent.units)

  // Cash is only replaced by space that the client really gets.
  claim @replaced <= @space

  // Within those limits, the agency keeps all that the contract permits.
  claim @fee.units == @share.units * @stake.contract.agency_percent.units / 1_000_000
  claim @replaced.units == min(
    @space.units,
    (@share.units - @fee.units) * @stake.contract.space_may_replace_percent.units / 1_000_000,
  )

fn Payout.new(stake: Stake, share: Amount, space: Amount) -> Payout {
  claim result.stake == stake and result.share == share and result.space == space

  fee = percent_of(share, stake.contract.agency_percent)
  due: Amount = share - fee
  replaced = min(space, percent_of(due, stake.contract.space_may_replace_percent))
  Payout { stake, share, fee, replaced, payment: due - replaced, space }
}

pub fn Payout.kept_by_agency(self) -> Amount { @fee + @replaced }

// The parts that a payout is made of.
pub type Part = payment | fee | replaced | space

pub spec fn Payout.cents(self, part: Part) -> Int {
  match part {
    :payment => @payment.units
    :fee => @fee.units
    :replaced => @replaced.units
    :space => @space.units
  }
}

// A whole rebate, and where it goes.
pub type Distribution {
  pub readonly earned: Reward,
  pub readonly payouts: List<Payout>,
  pub readonly unplaced_space: Amount,
}
  // What clients are paid and what the agency keeps add up to the cash rebate.
  claim @payouts.sum(payout => payout.payment.units + payout.fee.units + payout.replaced.units)
    == @earned.cash.units

  // No free space goes missing.
  claim @payouts.sum(payout => payout.space.units) + @unplaced_space.units == @earned.space.units

  // A client with no stake gets nothing.
  claim every payout in @payouts {
    if payout.stake.basis == 0 { payout.share == 0 and payout.space == 0 }
  }

  // Shares of the cash follow the stakes, whoever can use free space.
  claim every payout in @payouts {
    whole = @payouts.sum(other => other.stake.basis.units)
    whole == 0
      or is_proportional(payout.share.units, @earned.cash.units, payout.stake.basis.units, whole)
  }

// Says that space is only left over if each client that earned some got all that it had room for.
pub spec fn Distribution.wastes_no_space(self, room: [Amount]) -> Bool {
  @unplaced_space == 0
    or every i, payout in @payouts { payout.stake.basis == 0 or room.get(i) == payout.space }
}

// Says that this is what `distribute` makes of its stakes, when the clients have this much room.
pub spec fn Distribution.is_made_with(self, room: [Amount]) -> Bool {
  opaque
  distributed(@earned, @payouts.map(payout => payout.stake), room) is some(made)
    and identical(made, self)
}

// A spec can't call `distribute` itself. To a proof, this is none if that wouldn't return.
fn distributed(earned: Reward, stakes: [Stake], room: [Amount]) -> Distribution? {
  distribute(earned, stakes, room)
}

// Returns a payout for each stake, in the same order. `room` is how much space each can still use.
pub fn distribute(earned: Reward, stakes: [Stake], room: [Amount]) -> Distribution {
  require room.size == stakes.size
  require earned.cash == 0 or stakes.any(stake => stake.basis > 0)

  claim result.earned == earned and result.payouts.size == stakes.size
  claim every i, payout in result.payouts { payout.stake == stakes[i] and payout.space <= room[i] }
  claim result.wastes_no_space(room)

  weights = stakes.map(stake => stake.basis)
  shares = divide(earned.cash, weights)
  placement = place(earned.space, weights, room)
  payouts = List.filled_by(stakes.size, i => Payout.new(stakes[i], shares[i], placement.given[i]))

  // Without these steps, the proof of the proportions takes a long search.
  spec whole = weights.sum(weight => weight.units)
  prove payouts.sum(payout => payout.stake.basis.units) == whole
  prove every payout in payouts {
    whole == 0
      or is_proportional(payout.share.units, earned.cash.units, payout.stake.basis.units, whole)
  }

  Distribution { earned, payouts, unplaced_space: placement.unplaced }
}

// Says that this is what `whole` becomes when only some of its cash has been collected.
pub spec fn Payout.is_part_of(self, whole: Payout) -> Bool {
  @stake == whole.stake
    and @space == whole.space
    and @share <= whole.share
    and @payment <= whole.payment
}

// Says that these payouts divide `collected` in proportion to the whole shares.
pub spec fn Distribution.is_divided_as(self, collected: Amount, parts: [Payout]) -> Bool {
  parts.size == @payouts.size
    and parts.sum(part => part.share.units) == collected.units
    and every i, whole in @payouts {
      parts[i].is_part_of(whole)
        and (@earned.cash == 0
          or is_proportional(
            parts[i].share.units,
            collected.units,
            whole.share.units,
            @earned.cash.units,
          ))
        and (collected < @earned.cash or parts[i].payment == whole.payment)
    }
}

// Returns the payouts for just the cash that's been collected, in the same order. It's divided by
// the whole shares, and each contract applies to its part with all of that client's space.
pub fn Distribution.so_far(self, collected: Amount) -> List<Payout> {
  require collected <= @earned.cash

  claim @is_divided_as(collected, result)

  parts = divide(collected, @payouts.map(payout => payout.share))
  made = List.filled_by(parts.size, i => Payout.new(@payouts[i].stake, parts[i], @payouts[i].space))

  spec cash = @earned.cash.units
  prove @payouts.sum(payout => payout.share.units) == cash
  prove every i, whole in @payouts {
    cash == 0 or is_proportional(parts[i].units, collected.units, whole.share.units, cash)
  }

  prove every i, whole in @payouts {
    made[i].is_part_of(whole) and (collected < @earned.cash or made[i].payment == whole.payment)
  } by {
    part_is_within_share(parts[i].units, collected.units, whole.share.units, cash)
    less_share_pays_no_more(made[i], whole)
  }

  made
}

proof fn part_is_within_share(part: Int, collected: Int, share: Int, cash: Int) {
  require 0 <= collected <= cash, share >= 0
  require if cash == 0 {
    part == 0 and share == 0
  } else {
    is_proportional(part, collected, share, cash)
  }

  claim part <= share and (collected < cash or part == share)
}

// Rounding the fee and the replaced cash down never lets a smaller share pay more.
proof fn less_share_pays_no_more(part: Payout, whole: Payout) {
  require part.stake == whole.stake, part.space == whole.space, part.share <= whole.share

  claim part.payment <= whole.payment
  claim if part.share == whole.share { part.payment == whole.payment }

  contract = whole.stake.contract
  rest_never_falls(part.share.units, whole.share.units, contract.agency_percent.units)
  rest_never_falls(
    part.share.units - part.fee.units,
    whole.share.units - whole.fee.units,
    contract.space_may_replace_percent.units,
  )
}

proof fn rest_never_falls(less: Int, more: Int, rate: Int) {
  require 0 <= less <= more, 0 <= rate <= 1_000_000

  claim less - less * rate / 1_000_000 <= more - more * rate / 1_000_000
}
