// The money that has already moved, between the agency and its publishers and clients.
import csv
import ./clients { Name }
import ./money { Amount }

// Cash is received from or refunded to a publisher, and paid to or recovered from a client.
pub type PaymentKind = received | refunded | paid | recovered

pub data Payment {
  id: Name,
  kind: PaymentKind,
  party: Text,
  rebate: Text? = none,  // A publisher's row may name one of its deals or bonuses.
  amount: Amount,
}

pub Payment is csv.Csv
