// What one deal or bonus earned, and where that goes.
import ./bookings { Period }
import ./deals { BaseRebate }
import ./growth { GrowthRebate }
import ./money { Amount }
import ./payouts { Distribution, Part }

pub type Rebate = base(BaseRebate) | growth(GrowthRebate)

pub fn Rebate.name(self) -> Str {
  match self {
    :base(rebate) => rebate.standing.deal.name
    :growth(rebate) => rebate.bonus.name
  }
}

pub fn Rebate.distribution(self) -> read Distribution {
  match self {
    :base(rebate) => rebate.distribution
    :growth(rebate) => rebate.distribution
  }
}

pub spec fn Rebate.period(self) -> Period {
  match self {
    :base(rebate) => rebate.standing.deal.period
    :growth(rebate) => rebate.bonus.period
  }
}

pub spec fn Rebate.is_paid_to(self, names: [Text]) -> Bool {
  paid = @distribution().payouts
  paid.size == names.size and every i, payout in paid { payout.stake.client == names[i] }
}

// What a client gets from a rebate. Its payout is found by name, and not by position.
pub spec fn Rebate.cents_for(self, client: Str, part: Part) -> Int {
  @distribution().payouts.sum(payout => {
    if payout.stake.client == client { payout.cents(part) } else { 0 }
  })
}

internal spec fn Rebate.share_for(self, client: Str) -> Int {
  @cents_for(client, :payment) + @cents_for(client, :fee) + @cents_for(client, :replaced)
}

internal spec fn Rebate.space_at(self, at: Int) -> Int {
  @distribution().payouts.get(at)?.space.units else 0
}

// Says that the client at this position is among the earners, and that they left some space unused.
internal spec fn Rebate.has_spare_space_earned_by(self, at: Int) -> Bool {
  @distribution().unplaced_space > 0
    and @distribution().payouts.get(at) is some(payout)
    and payout.stake.basis > 0
}

// Says that this is how the rebate is shared when its clients have these cents of room.
internal spec fn Rebate.is_shared_in(self, cents: [Int]) -> Bool {
  any room: List<Amount> {
    room.map(amount => amount.units) == cents and @distribution().is_made_with(room)
  }
}
