// Compares the printed balances with a slow model, on random payments. The model counts in cents.
import random { Rng }
import ./balances { report_text, work_out }
import ./ledger { Ledger, Terms }
import ./model { Outcome, largest_remainders, outcomes, part }
import ./money { Money }
import ./payments { Payment, PaymentKind }
import ./random_input { Scale, pick }
import ./reports { plain_lines }

data Sample { books: Ledger, rebates: List<Outcome>, moved: List<Payment> }

test "the balances match the model, whatever the order of the payments" (seed: u32) {
  Sample { books, rebates, moved } = generate(seed, each(Scale.all))
  expected = model_balances(books.terms, rebates, moved)
  found = work_out(books, moved)
  expect plain_lines(report_text(found)) == report_lines(expected)
  expect found.clients.map(one => plain_lines(one.text())) == expected.clients.map(statement_lines)
  expect report_text(work_out(books, moved.reversed())) == report_text(found)
}

test "the random payments reach each kind of balance, at each scale" {
  scale = each(Scale.all)
  made = List.filled_by(20, seed => {
    Sample { books, rebates, moved } = generate(u32(seed), scale)
    model_balances(books.terms, rebates, moved)
  })

  publishers = made.flat_map(one => one.publishers)
  all_clients = made.flat_map(one => one.clients)
  expect publishers.any(one => 0 < one.received < one.earned)
  expect publishers.any(one => 0 < one.earned < one.received)
  expect all_clients.any(one => 0 < one.paid < one.due < one.earned and one.kept > 0)
  expect all_clients.any(one => 0 < one.due < one.paid < one.earned)
  expect all_clients.any(one => 0 < one.due < one.earned < one.paid)
}

// ## Random payments

fn generate(seed: u32, scale: Scale) -> Sample {
  (agreed, booked) = random_input.generate(seed, scale)
  rebates = outcomes(agreed, booked)
  var rng = random.new(seed), moved = List<Payment>()
  for Outcome { publisher, pool, .. } in rebates {
    rebate: Text? = if rng.below(3) == 0 { none } else { pool.name }
    add_near(edit rng, edit moved, (:received, :refunded), publisher, rebate, pool.cash)
  }

  for publisher in agreed.publishers {
    add_near(edit rng, edit moved, (:received, :refunded), publisher.name, none, scale.step)
  }

  for at, client in agreed.clients {
    earned = rebates.sum(one => one.cuts[at].payment)
    add_near(edit rng, edit moved, (:paid, :recovered), client.name, none, earned)
  }

  rng.shuffle(edit moved)
  Sample { books: Ledger.new(agreed, booked), rebates, moved }
}

// Mostly adds a payment of around `cents` or less, and sometimes reverses some or all of it.
fn add_near(
  edit rng: Rng,
  edit moved: List<Payment>,
  kinds: (PaymentKind, PaymentKind),
  party: Str,
  rebate: Text?,
  cents: Int,
) {
  if rng.below(5) == 0 { return }
  some_of = rng.between(0, cents)
  sent = pick(edit rng, [some_of, some_of, max(cents - 1, 0), cents, cents + 1, cents + some_of])
  moved.push(Payment {
    id: "P{moved.size}",
    kind: kinds.0,
    party,
    rebate,
    amount: Money.units(sent),
  })

  if rng.below(3) > 0 { return }
  back = pick(edit rng, [sent, rng.between(0, sent)])
  moved.push(Payment {
    id: "P{moved.size}",
    kind: kinds.1,
    party,
    rebate,
    amount: Money.units(back),
  })
}

// ## The model

data RebateRow { label: Text, earned: Int, collected: Int }
data PublisherRow { name: Text, earned: Int, received: Int }
data ClientRow { name: Text, earned: Int = 0, due: Int = 0, kept: Int = 0, paid: Int }

data Expected { rebates: List<RebateRow>, publishers: List<PublisherRow>, clients: List<ClientRow> }

fn net(moved: [Payment], is_included: fn(Payment) -> Bool) -> Int {
  moved.filter(is_included).sum(one => if one.kind is :refunded | :recovered {
    -one.amount.units
  } else {
    one.amount.units
  })
}

fn model_balances(agreed: Terms, rebates: [Outcome], moved: [Payment]) -> Expected {
  var expected = Expected {
    rebates: [],
    publishers: [],
    clients: agreed.clients.map(client => ClientRow {
      name: client.name,
      paid: net(moved, one => one.party == client.name),
    }),
  }

  for publisher in agreed.publishers {
    own = rebates.filter(one => one.publisher == publisher.name)
    rows = moved.filter(one => one.party == publisher.name)
    collected = collected_from(rows, own)
    expected.publishers.push(PublisherRow {
      name: publisher.name,
      earned: own.sum(one => one.pool.cash),
      received: net(rows, _ => true),
    })

    for i, Outcome { pool, cuts, .. } in own {
      expected.rebates.push(RebateRow {
        label: "{publisher.name} {pool.name}",
        earned: pool.cash,
        collected: collected[i],
      })

      for at, cents in largest_remainders(collected[i], cuts.map(cut => cut.share)) {
        contract = agreed.clients[at].contract
        fee = part(cents, contract.agency_percent.units)
        replaced = min(cuts[at].space, part(cents - fee, contract.space_may_replace_percent.units))
        expected.clients[at].earned += cuts[at].payment
        expected.clients[at].due += cents - fee - replaced
        expected.clients[at].kept += fee + replaced
      }
    }
  }

  expected
}

fn collected_from(rows: [Payment], own: [Outcome]) -> List<Int> {
  var spare = net(rows, one => one.rebate is none), lacking = List<Int>()
  for rebate in own {
    difference = net(rows, one => one.rebate == rebate.pool.name) - rebate.pool.cash
    spare += max(difference, 0)
    lacking.push(max(-difference, 0))
  }

  filled = if spare >= lacking.sum() { lacking } else { largest_remainders(spare, lacking) }
  List.filled_by(own.size, i => own[i].pool.cash - lacking[i] + filled[i])
}

fn PublisherRow.figures(self) -> List<Int> {
  [@earned, @received, max(@earned - @received, 0), max(@received - @earned, 0)]
}

// Returns what's to pay, advanced and to recover.
fn ClientRow.standing(self) -> (Int, Int, Int) {
  if @paid <= @due { return (@due - @paid, 0, 0) }
  if @paid <= @earned { (0, @paid - @due, 0) } else { (0, @earned - @due, @paid - @earned) }
}

fn ClientRow.figures(self) -> List<Int> {
  (to_pay, advanced, to_recover) = @standing()
  [@earned, @due, @paid, to_pay, advanced, to_recover]
}

fn line(label: Str, figures: [Int]) -> Text { "{label} {figures.map(reports.money).join(" ")}" }

fn report_lines(expected: Expected) -> List<Text> {
  Expected { rebates, publishers, clients: all_clients } = expected
  var lines: List<Text> = ["Rebate balances", "Publisher Rebate Earned Collected"]
  lines += rebates.map(one => line(one.label, [one.earned, one.collected]))
  lines.push("Publisher Earned Received To collect To refund")
  lines += publishers.map(one => line(one.name, one.figures()))
  lines.push(line("In all", List.filled_by(4, i => publishers.sum(one => one.figures()[i]))))
  lines.push("Client Earned Due so far Paid To pay Advanced To recover")
  lines += all_clients.map(one => line(one.name, one.figures()))
  lines.push(line("In all", List.filled_by(6, i => all_clients.sum(one => one.figures()[i]))))
  received = publishers.sum(one => one.received)
  lines + [
    "Where the cash received belongs",
    line("Due to clients so far", [all_clients.sum(one => one.due)]),
    line("Kept by the agency", [all_clients.sum(one => one.kept)]),
    line("To refund to publishers", [received - rebates.sum(one => one.collected)]),
    line("Received in all", [received]),
  ]
}

fn statement_lines(client: ClientRow) -> List<Text> {
  (to_pay, advanced, to_recover) = client.standing()
  var lines: List<Text> = [
    "Your balance",
    line("Due from what publishers have paid so far", [client.due]),
    line("Already paid to you", [client.paid]),
    line("To pay you now", [to_pay]),
  ]

  if advanced != 0 { lines.push(line("Paid to you in advance", [advanced])) }
  if to_recover != 0 { lines.push(line("To be repaid by you", [to_recover])) }
  lines
}
