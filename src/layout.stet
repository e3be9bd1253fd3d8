// The parts that the printed reports have in common.
import printf
import unicode { Align }
import ./deals { BaseRebate, Deal, Standing }
import ./growth { GrowthRebate }
import ./money { Amount, Percent }
import ./rebate { Rebate }
import ./tiers { Tier, tier_reached }

const label_width = 44
const amount_width = 18

pub fn amount_text(amount: Amount) -> Text { amount.text().with_commas() }

pub fn percent_text(percent: Percent) -> Text { "{percent.text().without_trailing_zeros()}%" }

// Names come from the input, so one could otherwise forge a line of a report.
pub fn heading(text: Str) -> Text { "{printf.replace_control_chars(text)}\n" }

pub fn amount_line(label: Str, amount: Amount) -> Text {
  left = label.pad_end(label_width)
  right = amount_text(amount).pad_start(amount_width)

  // A long name that ends in a digit would otherwise read as part of a long amount.
  gap = if left.ends_with(" ") or right.starts_with(" ") { "" } else { " " }
  "  {left}{gap}{right}\n"
}

// A row of a table, with an amount for each heading but the first.
pub data Row { label: Str, amounts: List<Amount> }

fn Row.cells(self) -> List<Text> {
  label: List<Text> = [@label]
  label + @amounts.map(amount_text)
}

// The table ends with a row that adds up each column.
pub fn table_with_totals(headings: List<Text>, rows: [Row]) -> Text {
  totals: List<Amount> =
    List.filled_by(headings.size - 1, column => rows.sum(row => row.amounts[column]))
  var cells: List<List<Text>> = [headings]
  for row in rows { cells.push(row.cells()) }
  cells.push(Row { label: "In all", amounts: totals }.cells())
  unicode.format_table(cells, [Align.left] + List.filled(totals.size, Align.right))
}

// Shows how the whole rebate was earned. It names no client.
pub fn workings(publisher: Str, rebate: Rebate) -> Text {
  (period, details) = match rebate {
    :base(base) => (base.standing.deal.period, base_workings(base))
    :growth(grown) => (grown.bonus.period, growth_workings(grown))
  }

  earned = rebate.distribution().earned
  var text = heading("{publisher}: {rebate.name()}, {period.from} to {period.to}") + details
  text += amount_line("Cash rebate", earned.cash)
  if earned.space > 0 { text += amount_line("Free space earned", earned.space) }
  text
}

fn base_workings(rebate: BaseRebate) -> Text {
  Standing { deal, counted, .. } = rebate.standing
  tiers_text(deal, counted)
    + amount_line("Combined spending that counted", counted)
    + amount_line("Combined spending that earned", rebate.earning)
}

fn tiers_text(deal: Deal, counted: Amount) -> Text {
  highest = tier_reached(deal.tiers, counted)
    else return "  Didn't reach the first tier, from {amount_text(deal.tiers[0].from)}\n"
  match deal.method {
    :retroactive => "  Reached the tier {tier_text(highest)}\n"
    :marginal => {
      // Spending below the first tier is in the average too, at 0%.
      var bands = deal.tiers.filter(tier => tier.from <= counted)
      if deal.tiers[0].from > 0 { bands.insert(0, Tier { from: 0, cash_percent: 0 }) }
      lines = bands.map(band => "    {tier_text(band)}\n")
      "  Pays the average of these rates over the spending that counted\n{lines.join("")}"
    }
  }
}

fn tier_text(tier: Tier) -> Text {
  "from {amount_text(tier.from)}: {rates_text(tier.rate(:cash), tier.rate(:space))}"
}

fn growth_workings(rebate: GrowthRebate) -> Text {
  outcome = if rebate.tier is some(tier) {
    growth = tier.from_growth_percent.text().without_trailing_zeros()
    "Reached the tier from {growth}% growth: {rates_text(tier.rate(:cash), tier.rate(:space))}"
  } else if rebate.combined.before == 0 {
    "No bonus, since nothing was spent in the baseline"
  } else {
    "No bonus, since combined spending didn't grow enough"
  }

  "  Compared with a baseline of {rebate.bonus.baseline.from} to {rebate.bonus.baseline.to}\n"
    + "  {outcome}\n"
    + amount_line("Combined spending in the baseline", rebate.combined.before)
    + amount_line("Combined spending in the period", rebate.combined.after)
    + amount_line(
      "Increases of the clients that grew",
      rebate.change_by_client.sum(change => change.increase()),
    )
}

fn rates_text(cash: Percent, space: Percent) -> Text {
  "{percent_text(cash)} cash" + if space > 0 { ", {percent_text(space)} space" } else { "" }
}
