// Compares every line of the statements, the reconciliation and the explanation with what the model
// says that it should be. balance_model.tests does that for the fourth report, the balances.
// Spacing and blank lines are ignored here, and left to the files in example/.
import ./bookings { Booking }
import ./clients { Client }
import ./explanation
import ./ledger { Ledger, Terms }
import ./model { BonusSource, Cut, DealSource, Outcome, outcomes, total }
import ./money { Percent }
import ./random_input { Scale }
import ./reconciliation
import ./settlement { settle }
import ./statements

test "every statement matches the model" (seed: u32) {
  (agreed, booked) = random_input.generate(seed, each(Scale.all))
  settlements = settle(Ledger.new(agreed, booked))
  printed = statements.for_clients(agreed.clients, settlements).map(one => one.text())
  expected = outcomes(agreed, booked)
  expect printed.size == agreed.clients.size
  for i, client in agreed.clients {
    expect plain_lines(printed[i]) == statement_lines(client, i, expected)
  }
}

test "the reconciliation matches the model" (seed: u32) {
  (agreed, booked) = random_input.generate(seed, each(Scale.all))
  books = Ledger.new(agreed, booked)
  expected = outcomes(agreed, booked)
  expect plain_lines(reconciliation.text(books, settle(books)))
    == ["Rebate reconciliation"]
      + expected.flat_map(outcome => working_lines(outcome) + destination_lines(outcome))
      + total_lines(agreed, expected)
      + uncovered_lines(booked, expected)
}

test "the explanation matches the model" (seed: u32) {
  (agreed, booked) = random_input.generate(seed, each(Scale.all))
  var printed = List<u8>()
  explanation.write_csv(booked, settle(Ledger.new(agreed, booked)), bytes => printed.extend(bytes))
  expected = outcomes(agreed, booked)
  expect plain_lines(printed.utf8_lossy())
    == ["booking,client,publisher,amount,rebate,treatment"]
      + booked.flat_map(booking => explanation_lines(booking, expected))
}

pub fn plain_lines(report: Str) -> List<Text> {
  report.lines().filter(line => not line.is_blank()).map(line => line.words().list().join(" "))
}

pub fn money(cents: Int) -> Text { "{(cents / 100).with_commas()}.{(cents % 100).zero_pad(2)}" }

fn percent(millionths: Int) -> Text {
  digits = "{millionths / 10_000}.{(millionths % 10_000).zero_pad(4)}"
  "{digits.without_trailing_zeros()}%"
}

fn rates(cash_percent: Percent?, space_percent: Percent?) -> Text {
  (cash, space) = (cash_percent else 0, space_percent else 0)
  if space == 0 { return "{percent(cash.units)} cash" }
  "{percent(cash.units)} cash, {percent(space.units)} space"
}

// ## How a rebate was earned

fn working_lines(outcome: Outcome) -> List<Text> {
  pool = outcome.pool
  (period, details) = match pool.source {
    :deal(source) => (source.deal.period, deal_lines(source))
    :bonus(source) => (source.bonus.period, bonus_lines(source, pool.weights))
  }

  var lines: List<Text> = ["{outcome.publisher}: {pool.name}, {period.from} to {period.to}"]
  lines += details + ["Cash rebate {money(pool.cash)}"]
  if pool.space > 0 { lines.push("Free space earned {money(pool.space)}") }
  lines
}

fn deal_lines(source: DealSource) -> List<Text> {
  counted = total(source.counted)
  var lines = List<Text>()
  for tier in source.deal.tiers {
    if counted < tier.from.units { break }
    lines.push("from {money(tier.from.units)}: {rates(tier.cash_percent, tier.space_percent)}")
  }

  if lines.is_empty() {
    lines = ["Didn't reach the first tier, from {money(source.deal.tiers[0].from.units)}"]
  } else if source.deal.method is :retroactive {
    lines = ["Reached the tier {lines[lines.size - 1]}"]
  } else {
    if not lines[0].starts_with("from 0.00:") { lines.insert(0, "from 0.00: 0% cash") }
    lines.insert(0, "Pays the average of these rates over the spending that counted")
  }

  lines.push("Combined spending that counted {money(counted)}")
  lines + ["Combined spending that earned {money(total(source.earning))}"]
}

fn bonus_lines(source: BonusSource, increases: [Int]) -> List<Text> {
  verdict: Text = match source.tier {
    some(tier) => {
      growth = percent(tier.from_growth_percent.units)
      "Reached the tier from {growth} growth: {rates(tier.cash_percent, tier.space_percent)}"
    }
    none if total(source.before) > 0 => "No bonus, since combined spending didn't grow enough"
    none => "No bonus, since nothing was spent in the baseline"
  }

  [
    "Compared with a baseline of {source.bonus.baseline.from} to {source.bonus.baseline.to}",
    verdict,
    "Combined spending in the baseline {money(total(source.before))}",
    "Combined spending in the period {money(total(source.after))}",
    "Increases of the clients that grew {money(increases.sum())}",
  ]
}

// ## Statements

fn statement_lines(client: Client, at: Int, expected: [Outcome]) -> List<Text> {
  var entries = expected.flat_map(outcome => entry_lines(client, at, outcome))
  if entries.is_empty() {
    entries = ["You had no spending under any deal or growth bonus."]
  }

  passing = expected.filter(outcome => outcome.cuts[at].passed_on > 0)
  if passing.size > 0 { entries.push("Spare space passed on to you") }
  for outcome in passing {
    entries.push("{outcome.publisher}: {outcome.pool.name} {money(outcome.cuts[at].passed_on)}")
  }

  cuts = expected.map(outcome => outcome.cuts[at])
  entries.insert(0, "Rebate statement for {client.name}")
  entries + [
    "In all",
    "Kept by the agency {money(cuts.sum(cut => cut.share - cut.payment))}",
    "Payment to you {money(cuts.sum(cut => cut.payment))}",
    "Free space for you {money(cuts.sum(cut => cut.space + cut.passed_on))}",
  ]
}

fn entry_lines(client: Client, at: Int, outcome: Outcome) -> List<Text> {
  var lines = working_lines(outcome)
  match outcome.pool.source {
    :deal(source) => {
      if spent_by(client, source.counted) == 0 { return [] }
      lines.push("Your spending that counted {money(spent_by(client, source.counted))}")
      lines.push("Your spending that earned {money(spent_by(client, source.earning))}")
    }
    :bonus(source) => {
      if spent_by(client, source.before + source.after) == 0 { return [] }
      lines.push("Your spending in the baseline {money(spent_by(client, source.before))}")
      lines.push("Your spending in the period {money(spent_by(client, source.after))}")
      lines.push("Your increase {money(outcome.pool.weights[at])}")
    }
  }

  cut = outcome.cuts[at]
  fee_rate = percent(client.contract.agency_percent.units)
  lines.push("Your share of the cash {money(cut.share)}")
  if cut.fee > 0 { lines.push("Less the agency's {fee_rate} {money(cut.fee)}") }
  if cut.replaced > 0 {
    lines.push("Less cash replaced by free space {money(cut.replaced)}")
  }

  lines.push("Payment to you {money(cut.payment)}")
  if cut.space > 0 { lines.push("Free space for you {money(cut.space)}") }
  lines
}

fn spent_by(client: Client, booked: [Booking]) -> Int {
  total(booked.filter(booking => booking.client == client.name))
}

// ## The reconciliation

fn destination_lines(outcome: Outcome) -> List<Text> {
  Outcome { pool, cuts, .. } = outcome
  given = cuts.sum(cut => cut.space)
  var lines: List<Text> = [
    "Paid to clients {money(cuts.sum(cut => cut.payment))}",
    "Kept by the agency as fees {money(cuts.sum(cut => cut.fee))}",
    "Kept by the agency in place of free space {money(cuts.sum(cut => cut.replaced))}",
    "Free space given to clients {money(given)}",
    "Free space that its earners couldn't use {money(pool.space - given)}",
  ]

  if outcome.may_pass_on and given < pool.space {
    passed = cuts.sum(cut => cut.passed_on)
    lines.push("Of that, passed on to other clients {money(passed)}")
    lines.push("Of that, still unused {money(pool.space - given - passed)}")
  }

  if pool.space > 0 { lines } else { lines[..2] }
}

fn total_lines(agreed: Terms, expected: [Outcome]) -> List<Text> {
  var lines: List<Text> = ["Publisher Cash to collect"]
  for publisher in agreed.publishers {
    own = expected.filter(outcome => outcome.publisher == publisher.name)
    lines.push("{publisher.name} {money(own.sum(outcome => outcome.pool.cash))}")
  }

  lines.push("In all {money(expected.sum(outcome => outcome.pool.cash))}")
  lines.push("Client Payment Kept by the agency Free space")
  for at, client in agreed.clients {
    lines.push(client_line(client.name, expected.map(outcome => outcome.cuts[at])))
  }

  lines + [client_line("In all", expected.flat_map(outcome => outcome.cuts))]
}

fn client_line(label: Str, cuts: [Cut]) -> Text {
  kept = cuts.sum(cut => cut.share - cut.payment)
  space = cuts.sum(cut => cut.space + cut.passed_on)
  "{label} {money(cuts.sum(cut => cut.payment))} {money(kept)} {money(space)}"
}

fn uncovered_lines(booked: [Booking], expected: [Outcome]) -> List<Text> {
  uncovered = booked.filter(booking => {
    booking.status is :delivered and expected.all(outcome => treatment(booking, outcome) is none)
  })

  if uncovered.is_empty() { return [] }
  var lines: List<Text> = ["Publisher Channel Spending outside every deal and bonus"]
  for label, group in uncovered.group_by(booking => "{booking.publisher} {booking.channel}") {
    lines.push("{label} {money(total(group))}")
  }

  lines
}

// ## The explanation

fn explanation_lines(booking: Booking, expected: [Outcome]) -> List<Text> {
  amount = money(booking.amount.units).replace(",", "")
  start = "{booking.id},{booking.client},{booking.publisher},{amount}"
  if booking.status is :canceled { return ["{start},,canceled"] }
  lines =
    expected.filter_map(outcome => "{start},{outcome.pool.name},{try treatment(booking, outcome)}")
  if lines.is_empty() { ["{start},,outside every deal and bonus"] } else { lines }
}

fn treatment(booking: Booking, outcome: Outcome) -> Text? {
  match outcome.pool.source {
    :deal(source) if source.earning.has(booking) => "counts and earns"
    :deal(source) if source.counted.has(booking) => "counts only: {reason(booking, source)}"
    :bonus(source) if source.before.has(booking) => "in the growth baseline"
    :bonus(source) if source.after.has(booking) => "in the growth period"
    else => none
  }
}

fn reason(booking: Booking, source: DealSource) -> Str {
  if source.deal.count_only_channels.has(booking.channel) { return "its channel doesn't earn" }
  if source.deal.tiers.all(tier => total(source.counted) < tier.from.units) {
    return "the deal's threshold wasn't passed"
  }

  if not source.pays { return "the deal reached a tier but pays nothing" }
  "it earns under another exclusive deal"
}
