// The money that has already moved, between the agency and its publishers and clients.
import csv
import ./clients { Name }
import ./money { Amount }

// Cash is received from or refunded to a publisher, and paid to or recovered from a client.
pub type PaymentKind = received | refunded | paid | recovered

pub data Payment {
  id: Name,
  kind: PaymentKind,
  party: Text,
  rebate: Text? = none,  // A publisher's row may name one of its deals or bonuses.
  amount: Amount,
}

pub Payment is csv.Csv

// What the payment adds to the cash received from publishers, and to the cash paid to clients.
pub spec fn Payment.cents_received(self) -> Int {
  match @kind {
    :received => @amount.units
    :refunded => -@amount.units
    :paid | :recovered => 0
  }
}

pub spec fn Payment.cents_paid(self) -> Int {
  match @kind {
    :paid => @amount.units
    :recovered => -@amount.units
    :received | :refunded => 0
  }
}

pub spec fn net_received(moved: [Payment], publisher: Str) -> Int {
  moved.sum(one => if one.party == publisher { one.cents_received() } else { 0 })
}

pub spec fn net_received_for(moved: [Payment], publisher: Str, rebate: Text?) -> Int {
  moved.sum(one => if one.party == publisher and one.rebate == rebate {
    one.cents_received()
  } else {
    0
  })
}

pub spec fn net_paid(moved: [Payment], client: Str) -> Int {
  moved.sum(one => if one.party == client { one.cents_paid() } else { 0 })
}
