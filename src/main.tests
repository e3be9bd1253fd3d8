// These tests run the real main on a simulated machine, with the files in example/. The worked
// cases in cases/ run it on inputs of their own, through `run_on`.
import json
import server/scenarios { CommandResult, run_command, write_file }
import ./ledger { Terms }

const example_terms: Str = embed "../example/terms.json"
const example_bookings: Str = embed "../example/bookings.csv"
const example_payments: Str = embed "../example/payments.csv"
const example_statements: Str = embed "../example/statements.txt"
const example_reconciliation: Str = embed "../example/reconciliation.txt"
const example_explanation: Str = embed "../example/explanation.csv"
const example_balances: Str = embed "../example/balances.txt"

with scenarios

// ## Running the command

fn with_files(terms: Str, booked: Str, moved: Str, scene: fn()) {
  files = [("terms", terms.bytes), ("bookings", booked.bytes), ("payments", moved.bytes)]
  scenarios.run(main, autostart: false, files: files, scene)
}

fn with_example(scene: fn()) {
  with_files(example_terms, example_bookings, example_payments, scene)
}

// The bookings and the payments are given without their headers.
pub fn run_on(command: Str, agreed: Terms, booked: Str, moved: Str = "") -> CommandResult {
  run_on_files(
    command,
    json.encode(agreed),
    "id,client,publisher,channel,date,amount,status\n{booked}",
    "id,kind,party,rebate,amount\n{moved}",
  )
}

// The same, with each file's whole text.
pub fn run_on_files(command: Str, terms: Str, booked: Str, moved: Str = "") -> CommandResult {
  var outcome = CommandResult {}
  with_files(terms, booked, moved, () => { outcome = run_command(command) })
  outcome
}

pub fn printed(report: Str) -> CommandResult { CommandResult { stdout: "{report}\n" } }

pub fn failure(exit_code: u8, message: Str) -> CommandResult {
  CommandResult { exit_code, stderr: "rebates: {message}\n" }
}

// ## Reports

test "the example's statements" {
  with_example(() => {
    expect run_command("statements terms bookings") == CommandResult { stdout: example_statements }
  })
}

test "the example's reconciliation" {
  with_example(() => {
    expect run_command("reconcile terms bookings")
      == CommandResult { stdout: example_reconciliation }
  })
}

test "a canceled booking isn't listed as spending outside every deal" {
  with_example(() => {
    write_file("bookings", example_bookings.replace("18500.00,delivered", "18500.00,canceled"))
    report = run_command("reconcile terms bookings").stdout
    expect report.contains("In all") and not report.contains("outside every deal")
  })
}

test "the example's explanation" {
  with_example(() => {
    expect run_command("explain terms bookings") == CommandResult { stdout: example_explanation }
  })
}

test "an explanation shows a missed threshold, and holds no formula for a spreadsheet to run" {
  with_example(() => {
    write_file("terms", example_terms.replace("500000", "999999"))
    write_file("bookings", example_bookings.replace("B04", "=B04").replace("barter", "print"))
    rows = run_command("explain terms bookings").stdout
    start = `"'=B04","Alder Foods","Northcast","450000.00"`
    expect rows.contains(start + `,"TV volume","counts only: the deal's threshold wasn't passed"`)
    expect rows.contains(start + `,"All media","counts and earns"`)
  })
}

test "one client's statement names no other client" {
  with_example(() => {
    statement = run_command("statements terms bookings --client 'Birch Bank'").stdout
    expect statement.starts_with("Rebate statement for Birch Bank\n")
    expect example_statements.contains(statement)
    expect not statement.contains("Alder") and not statement.contains("Cedar")
    expect run_command("statements terms bookings --client Birch")
      == failure(1, `there's no client named "Birch"`)
    expect run_command("statements terms bookings --client 'birch bank'")
      == failure(1, `there's no client named "birch bank"`)
  })
}

// ## Input that's refused, and input that isn't

test "the largest bookings that are accepted can be reported" {
  // With three rebates, the bookings may come to a third of the largest amount.
  booked = """
    id,client,publisher,channel,date,amount,status
    B1,Birch Bank,Northcast,tv,2025-06-01,0.01,delivered
    B2,Birch Bank,Northcast,tv,2026-06-01,30744573456182586.01,delivered
    """
  command = each("statements", "reconcile", "explain")
  with_example(() => {
    write_file(
      "terms",
      example_terms
        .replace(`"cash_percent": 5`, `"cash_percent": 100`)
        .replace(`"cash_percent": 4`, `"cash_percent": 100`)
        .replace("exclusive", "on_top")
        .replace("2.5", "100"),
    )
    write_file("bookings", booked)
    expect run_command("{command} terms bookings").exit_code == 0

    write_file("bookings", booked.replace("586.01", "586.02"))
    expect run_command("{command} terms bookings")
      == failure(1, "the bookings are too large for their rebates to be added up")
  })
}

test "bad input prints a reason, and no report" {
  with_example(() => {
    expect run_command("statements terms x") == failure(2, `"x": no such file or folder`)
    expect run_command("statements x bookings") == failure(2, `"x": no such file or folder`)

    write_file("bad", example_terms.replace("15", "150"))
    expect run_command("statements bad bookings")
      == failure(1, `bad: "clients[2].contract.agency_percent": must be from 0 to 100`)

    write_file("bad", example_bookings.replace("18500", "-18500"))
    expect run_command("statements terms bad")
      == failure(1, "bad: amount: can't be negative, on line 12")

    write_file("bad", example_bookings.replace("B11", "B10"))
    expect run_command("statements terms bad") == failure(1, `booking "B10" is listed twice`)
  })
}

test "a short baseline is refused, since it would pay a client whose spending fell" {
  command = each("statements", "reconcile", "explain")
  with_example(() => {
    write_file("terms", example_terms.replace("2025-12-31", "2025-06-30"))
    expect run_command("{command} terms bookings") == failure(
      1,
      `bonus "TV growth" has a baseline and a period that differ in length by more than 7 days`,
    )
  })
}

test "a booking that's repeated with a padded id is refused" {
  again = "B04 ,Alder Foods,Northcast,tv,2026-03-02,450000.00,delivered\n"
  command = each("statements", "reconcile", "explain")
  with_example(() => {
    write_file("bookings", example_bookings + again)
    expect run_command("{command} terms bookings") == failure(1, `booking "B04 " is listed twice`)
  })
}

test "a mistyped channel is refused" {
  command = each("statements", "reconcile", "explain")
  with_example(() => {
    write_file("bookings", example_bookings.replace("tv,2026-03-02", "tb,2026-03-02"))
    expect run_command("{command} terms bookings")
      == failure(1, `booking "B04" has "tb", which isn't a listed channel`)
  })
}

test "a mistyped publisher is refused" {
  command = each(
    "statements terms bookings",
    "reconcile terms bookings",
    "explain terms bookings",
    "balances terms bookings payments",
  )
  with_example(() => {
    write_file(
      "bookings",
      example_bookings.replace("Northcast,tv,2026-03-02", "North cast,tv,2026-03-02"),
    )
    expect run_command(command) == failure(
      1,
      `booking "B04" is with "North cast", which isn't in publishers or other_publishers`,
    )
  })
}

test "other_publishers changes no report, even with a name that's unused or in both lists" {
  line = `"other_publishers": ["Harbor Press"],`
  replacement = each("", `"other_publishers": ["Harbor Press", "Quay Radio", "Northcast"],`)
  (command, report) = each(
    ("statements terms bookings", example_statements),
    ("reconcile terms bookings", example_reconciliation),
    ("explain terms bookings", example_explanation),
    ("balances terms bookings payments", example_balances),
  )
  expect example_terms.contains(line)
  with_example(() => {
    write_file("terms", example_terms.replace(line, replacement))
    expect run_command(command) == CommandResult { stdout: report }
  })
}

test "a null other_publishers is refused" {
  with_example(() => {
    write_file("terms", example_terms.replace(`["Harbor Press"]`, "null"))
    outcome = run_command("reconcile terms bookings")
    expect outcome.exit_code == 1 and outcome.stdout == ""
    expect outcome.stderr.starts_with(`rebates: terms: "other_publishers": is null`)
  })
}

test "one of the other publishers isn't listed for payments or for space" {
  with_example(() => {
    write_file("payments", example_payments + "P5,2027-01-06,received,Harbor Press,,1.00\n")
    expect run_command("balances terms bookings payments")
      == failure(1, `payment "P5" has "Harbor Press", which isn't a listed publisher`)

    write_file("terms", example_terms.replace(`"Northcast": 3000`, `"Harbor Press": 3000`))
    expect run_command("statements terms bookings") == failure(
      1,
      `"Alder Foods" can use space from "Harbor Press", which isn't a listed publisher`,
    )
  })
}

test "a tier with no rate is refused, in a deal or a bonus" {
  (rates, place) = each(
    (`, "cash_percent": 5, "space_percent": 1`, "deals[0].tiers[1]"),
    (`, "cash_percent": 4`, "growth_bonuses[0].tiers[0]"),
  )
  with_example(() => {
    write_file("terms", example_terms.replace(rates, ""))
    expect run_command("reconcile terms bookings")
      == failure(1, "terms: \"publishers[0].{place}\": needs a cash_percent or space_percent")
  })
}

test "a rate that's written as 0 is accepted" {
  first = `{ "from": 500000,`
  zero = each(`{ "from": 0, "cash_percent": 0 }, `, `{ "from": 0, "space_percent": 0 }, `)
  with_example(() => {
    write_file("terms", example_terms.replace(first, zero + first))
    expect run_command("reconcile terms bookings")
      == CommandResult { stdout: example_reconciliation }
  })
}

// ## The command line

test "a wrong command line prints no report" {
  with_example(() => {
    outcome = run_command("statements terms")
    expect outcome.exit_code == 2 and outcome.stdout == ""
  })
}

test "an option that's given twice is refused, in either spelling, even with the same value" {
  (option, value, other) =
    each(("--payments", "payments", "received"), ("--client", "'Alder Foods'", "'Birch Bank'"))
  first = "{option}{each(" ", "=")}{value}"
  second = "{option}{each(" ", "=")}{each(value, other)}"
  with_example(() => {
    write_file("received", example_payments)
    outcome = run_command("statements terms bookings {first} {second}")
    expect outcome.exit_code == 2 and outcome.stdout == "" and outcome.stderr.contains(option)
  })
}

test "a second --payments is refused with another option between them" {
  with_example(() => {
    rows = example_payments.lines()
    write_file("received", rows[..3].join("\n"))
    write_file("paid", (rows[..1] + rows[3..]).join("\n"))
    outcome = run_command(
      "statements terms bookings --payments paid --client 'Alder Foods' --payments received"
    )
    expect outcome.exit_code == 2 and outcome.stdout == "" and outcome.stderr.contains("--payments")
  })
}

// ## Balances

test "the example's balances" {
  with_example(() => {
    expect run_command("balances terms bookings payments")
      == CommandResult { stdout: example_balances }
  })
}

test "one client's statement is as before, and then has its own balance" {
  command = "statements terms bookings --client 'Birch Bank'"
  balance = """
    Your balance
      Due from what publishers have paid so far             4,640.63
      Already paid to you                                   6,000.00
      To pay you now                                            0.00
      Paid to you in advance                                1,359.37
    """
  with_example(() => {
    before = run_command(command).stdout
    expect run_command("{command} --payments payments")
      == CommandResult { stdout: "{before}\n{balance}\n" }
  })
}

test "bad payments print a reason, and no report" {
  command = each(
    "balances terms bookings",
    "statements terms bookings --payments",
    "statements terms bookings --client 'Alder Foods' --payments",
  )
  with_example(() => {
    expect run_command("{command} x") == failure(2, `"x": no such file or folder`)

    write_file("bad", [0xff])
    expect run_command("{command} bad").exit_code == 2

    write_file("bad", example_payments.replace("6000", "-6000"))
    expect run_command("{command} bad") == failure(1, "bad: amount: can't be negative, on line 5")

    write_file("bad", example_payments.replace("P4", "P1"))
    expect run_command("{command} bad") == failure(1, `payment "P1" is listed twice`)

    write_file("bookings", "")
    expect run_command("{command} x") == failure(2, `"x": no such file or folder`)
  })
}

test "a payments file that can't be read is reported before a mistake in the bookings" {
  with_example(() => {
    write_file("bookings", example_bookings.replace("18500", "-18500"))
    expect run_command("statements terms bookings --payments missing.csv")
      == failure(2, `"missing.csv": no such file or folder`)
  })
}

test "balances list everything in the terms, even with nothing but zeros" {
  with_example(() => {
    write_file("bookings", example_bookings.lines()[0])
    write_file("payments", example_payments.lines()[0])
    report = run_command("balances terms bookings payments").stdout
    expect report.lines().size == example_balances.lines().size
    expect not report.bytes.any(byte => byte is '1'..='9')
  })
}

test "the largest payments that are accepted can be reported" {
  moved = """
    id,kind,party,rebate,amount
    P1,received,Northcast,TV volume,92233720368547758.06
    P2,received,Northcast,,0.01
    P3,paid,Alder Foods,,92233720368547758.06
    P4,paid,Birch Bank,,0.01
    """
  with_example(() => {
    write_file("payments", moved)
    report = run_command("balances terms bookings payments")
    expect report.exit_code == 0 and report.stdout.ends_with("92,233,720,368,547,758.07\n")

    party = each("Northcast", "Birch Bank")
    write_file("payments", moved.replace("{party},,0.01", "{party},,0.02"))
    expect run_command("balances terms bookings payments")
      == failure(1, "the payments are too large to be added up")
  })
}
