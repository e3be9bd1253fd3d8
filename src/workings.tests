// Works each rebate out from nothing but its printed working, as a client would. The model in
// reports.tests can't do that job, since it prints the same words whether or not they're true.
import ./layout { workings }
import ./ledger { Ledger }
import ./model { rounded }
import ./money { Money }
import ./random_input { Scale }
import ./settlement { settle }

type Rate = Decimal(4)

test "each rebate follows from its printed working" (seed: u32) {
  (agreed, booked) = random_input.generate(seed, each(Scale.all))
  for settled in settle(Ledger.new(agreed, booked)) {
    for rebate in settled.rebates {
      lines = workings(settled.publisher, rebate).lines().map(line => line.trim())
      expect worked_out(lines, "cash") == cents(lines, "Cash rebate")
      expect worked_out(lines, "space") == (cents(lines, "Free space earned") else 0)
    }
  }
}

fn worked_out(lines: [Str], form: Str) -> Int {
  tier_lines = lines.filter(line => line.contains("% cash"))
  if tier_lines.is_empty() { return 0 }
  if lines.any(line => line.starts_with("Pays the average of these rates")) {
    return at_average_rate(lines, tier_lines, form)
  }

  paid_on = cents(lines, "Combined spending that earned")
    else (combined(lines, "in the period") - combined(lines, "in the baseline"))
  rounded(i128(paid_on) * rate(tier_lines[0], form), 1, 1)
}

// Each rate is weighted by the spending between it and the next.
fn at_average_rate(lines: [Str], bands: [Str], form: Str) -> Int {
  var edges = bands.map(band => read_cents(band.trim_prefix("from ").cut(':').0))
  edges.push(combined(lines, "that counted"))

  var weighted: i128 = 0
  for at, band in bands {
    weighted += i128(edges[at + 1] - edges[at]) * rate(band, form)
  }

  rounded(weighted, combined(lines, "that earned"), edges[bands.size] - edges[0])
}

// Reads a rate from a line such as "from 1,000.00: 5% cash, 1% space", in millionths.
fn rate(line: Str, form: Str) -> Int {
  (before, some(_)) = line.cut_text("% {form}") else return 0
  Rate.read(before.cut_last(' ').1 else "")?.units else panic("{line} has no rate")
}

fn combined(lines: [Str], which: Str) -> Int {
  cents(lines, "Combined spending {which}") else panic("the spending {which} isn't shown")
}

fn cents(lines: [Str], label: Str) -> Int? {
  line = try lines.first_where(line => line.starts_with(label))
  read_cents(line.trim_prefix(label).trim())
}

fn read_cents(text: Str) -> Int {
  Money.read(text.replace(",", ""))?.units else panic("{text} isn't an amount")
}
