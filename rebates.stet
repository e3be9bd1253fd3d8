// Divides publishers' volume rebates among an agency's clients. Other projects can use only this
// module, which passes each call on to src/. README.md has a sample.
pub module

import csv
import json
import ./src/accounts
import ./src/balances
import ./src/bookings
import ./src/cashbook
import ./src/clients
import ./src/collection
import ./src/deals
import ./src/explanation
import ./src/growth
import ./src/input
import ./src/ledger
import ./src/money
import ./src/payments
import ./src/payouts
import ./src/rebate
import ./src/reconciliation
import ./src/settlement
import ./src/space
import ./src/statements
import ./src/tiers

// Reads the terms from JSON.
pub fn read_terms(source: [u8]) -> Terms fails json.Error { input.read_terms(source) }

// Reads the bookings from CSV.
pub fn read_bookings(source: Str) -> List<Booking> fails csv.ParseError | csv.RecordError {
  input.read_bookings(source)
}

// Reads the payments from CSV.
pub fn read_payments(source: Str) -> List<Payment> fails csv.ParseError | csv.RecordError {
  input.read_payments(source)
}

// Returns a settlement for each publisher, in the order of the terms.
pub fn settle(books: Ledger) -> List<Settlement> {
  claim if settlement.settle(books) returns settled { identical(result, settled) }

  settlement.settle(books)
}

// Returns a statement for each of the ledger's clients. The settlements must be from that ledger.
pub fn client_statements(books: Ledger, settlements: [Settlement]) -> List<Statement> {
  claim if statements.for_clients(books.terms.clients, settlements) returns made {
    identical(result, made)
  }

  statements.for_clients(books.terms.clients, settlements)
}

// Returns the agency's report of where each rebate went.
pub fn reconcile(books: Ledger) -> Text { reconciliation.text(books, settle(books)) }

// Passes `add` the CSV that says what each booking did, a piece at a time.
pub fn explain<E>(books: Ledger, add: fn([u8]) fails E) fails E {
  explanation.write_csv(books.bookings, settle(books), add)
}

// Returns what each publisher and client should pay or be paid now, after these payments.
pub fn balances_after(books: Ledger, moved: [Payment]) -> Balances fails PaymentProblem {
  claim if succeeds and balances.work_out(books, moved) returns found { identical(result, found) }

  balances.work_out(books, moved)
}

// Returns what `settle` and `balances_after` do, and settles the ledger only once.
pub fn settle_with_balances(books: Ledger, moved: [Payment]) -> (List<Settlement>, Balances)
    fails PaymentProblem {
  claim if succeeds and balances.settle_with_balances(books, moved) returns both {
    identical(result, both)
  }

  balances.settle_with_balances(books, moved)
}

// Returns the agency's report of the balances.
pub fn balances_text(found: Balances) -> Text { balances.report_text(found) }

// ## What Finance supplies

pub type Ledger = ledger.Ledger
pub type Problem = ledger.Problem
pub type Place = ledger.Place
pub type Terms = ledger.Terms
pub type Publisher = ledger.Publisher

pub type Client = clients.Client
pub type Contract = clients.Contract
pub type Name = clients.Name

pub type Booking = bookings.Booking
pub type Status = bookings.Status
pub type Period = bookings.Period
pub type ChannelList = bookings.ChannelList

pub type Payment = payments.Payment
pub type PaymentKind = payments.PaymentKind
pub type PaymentProblem = cashbook.PaymentProblem

pub type Deal = deals.Deal
pub type Overlap = deals.Overlap
pub type Form = tiers.Form
pub type Method = tiers.Method
pub type Tier = tiers.Tier
pub type Tiers = tiers.Tiers

pub type Bonus = growth.Bonus
pub type GrowthTier = growth.GrowthTier
pub type GrowthTiers = growth.GrowthTiers
pub type GrowthPercent = growth.GrowthPercent

pub type Money = money.Money
pub type Amount = money.Amount
pub type Percent = money.Percent

// ## What's worked out

pub type Settlement = settlement.Settlement
pub type Rebate = rebate.Rebate
pub type BaseRebate = deals.BaseRebate
pub type Standing = deals.Standing
pub type GrowthRebate = growth.GrowthRebate
pub type Change = growth.Change
pub type Account = accounts.Account
pub type Reward = tiers.Reward

pub type Distribution = payouts.Distribution
pub type Payout = payouts.Payout
pub type Stake = payouts.Stake
pub type Part = payouts.Part
pub type Placement = space.Placement

pub type Statement = statements.Statement
pub type Entry = statements.Entry
pub type PassedSpace = statements.PassedSpace

pub type Balances = balances.Balances
pub type ClientBalance = balances.ClientBalance
pub type PublisherBalance = collection.PublisherBalance
pub type RebateBalance = collection.RebateBalance
