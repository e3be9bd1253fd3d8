// These tests run the real main on a simulated machine, with the files in example/.
import server/scenarios { CommandResult, run_command, write_file }

const example_terms: Str = embed "../example/terms.json"
const example_bookings: Str = embed "../example/bookings.csv"
const example_payments: Str = embed "../example/payments.csv"
const example_statements: Str = embed "../example/statements.txt"
const example_reconciliation: Str = embed "../example/reconciliation.txt"
const example_explanation: Str = embed "../example/explanation.csv"
const example_balances: Str = embed "../example/balances.txt"

with scenarios

fn with_example(scene: fn()) {
  files = [("terms", example_terms), ("bookings", example_bookings), ("payments", example_payments)]
  scenarios.run(main, autostart: false, files: files.map(x => (x.0, x.1.bytes)), scene)
}

fn failure(exit_code: u8, message: Str) -> CommandResult {
  CommandResult { exit_code, stderr: "rebates: {message}\n" }
}

test "the example's statements" {
  with_example(() => {
    expect run_command("statements terms bookings") == CommandResult { stdout: example_statements }
  })
}

test "the example's reconciliation" {
  with_example(() => {
    expect run_command("reconcile terms bookings")
      == CommandResult { stdout: example_reconciliation }
  })
}

test "a canceled booking isn't listed as spending outside every deal" {
  with_example(() => {
    write_file("bookings", example_bookings.replace("18500.00,delivered", "18500.00,canceled"))
    report = run_command("reconcile terms bookings").stdout
    expect report.contains("In all") and not report.contains("outside every deal")
  })
}

test "the example's explanation" {
  with_example(() => {
    expect run_command("explain terms bookings") == CommandResult { stdout: example_explanation }
  })
}

test "an explanation shows a missed threshold, and holds no formula for a spreadsheet to run" {
  with_example(() => {
    write_file("terms", example_terms.replace("500000", "999999"))
    write_file("bookings", example_bookings.replace("B04", "=B04").replace("barter", "print"))
    rows = run_command("explain terms bookings").stdout
    start = `"'=B04","Alder Foods","Northcast","450000.00"`
    expect rows.contains(start + `,"TV volume","counts only: the deal's threshold wasn't passed"`)
    expect rows.contains(start + `,"All media","counts and earns"`)
  })
}

test "one client's statement names no other client" {
  with_example(() => {
    statement = run_command("statements terms bookings --client 'Birch Bank'").stdout
    expect statement.starts_with("Rebate statement for Birch Bank\n")
    expect example_statements.contains(statement)
    expect not statement.contains("Alder") and not statement.contains("Cedar")
    expect run_command("statements terms bookings --client Birch")
      == failure(1, `there's no client named "Birch"`)
    expect run_command("statements terms bookings --client 'birch bank'")
      == failure(1, `there's no client named "birch bank"`)
  })
}

test "the largest bookings that are accepted can be reported" {
  // With three rebates, the bookings may come to a third of the largest amount.
  booked = """
    id,client,publisher,channel,date,amount,status
    B1,Birch Bank,Northcast,tv,2025-06-01,0.01,delivered
    B2,Birch Bank,Northcast,tv,2026-06-01,30744573456182586.01,delivered
    """
  command = each("statements", "reconcile", "explain")
  with_example(() => {
    write_file(
      "terms",
      example_terms
        .replace(`"cash_percent": 5`, `"cash_percent": 100`)
        .replace(`"cash_percent": 4`, `"cash_percent": 100`)
        .replace("exclusive", "on_top")
        .replace("2.5", "100"),
    )
    write_file("bookings", booked)
    expect run_command("{command} terms bookings").exit_code == 0

    write_file("bookings", booked.replace("586.01", "586.02"))
    expect run_command("{command} terms bookings")
      == failure(1, "the bookings are too large for their rebates to be added up")
  })
}

test "bad input prints a reason, and no report" {
  with_example(() => {
    expect run_command("statements terms x") == failure(2, `"x": no such file or folder`)
    expect run_command("statements x bookings") == failure(2, `"x": no such file or folder`)

    write_file("bad", example_terms.replace("15", "150"))
    expect run_command("statements bad bookings")
      == failure(1, `bad: "clients[2].contract.agency_percent": must be from 0 to 100`)

    write_file("bad", example_bookings.replace("18500", "-18500"))
    expect run_command("statements terms bad")
      == failure(1, "bad: amount: can't be negative, on line 12")

    write_file("bad", example_bookings.replace("B11", "B10"))
    expect run_command("statements terms bad") == failure(1, `booking "B10" is listed twice`)
  })
}

test "a short baseline is refused, since it would pay a client whose spending fell" {
  command = each("statements", "reconcile", "explain")
  with_example(() => {
    write_file("terms", example_terms.replace("2025-12-31", "2025-06-30"))
    expect run_command("{command} terms bookings") == failure(
      1,
      `bonus "TV growth" has a baseline and a period that differ in length by more than 7 days`,
    )
  })
}

test "a booking that's repeated with a padded id is refused" {
  again = "B04 ,Alder Foods,Northcast,tv,2026-03-02,450000.00,delivered\n"
  command = each("statements", "reconcile", "explain")
  with_example(() => {
    write_file("bookings", example_bookings + again)
    expect run_command("{command} terms bookings") == failure(1, `booking "B04 " is listed twice`)
  })
}

test "a mistyped channel is refused" {
  command = each("statements", "reconcile", "explain")
  with_example(() => {
    write_file("bookings", example_bookings.replace("tv,2026-03-02", "tb,2026-03-02"))
    expect run_command("{command} terms bookings")
      == failure(1, `booking "B04" has "tb", which isn't a listed channel`)
  })
}

test "a wrong command line prints no report" {
  with_example(() => {
    outcome = run_command("statements terms")
    expect outcome.exit_code == 2 and outcome.stdout == ""
  })
}

// ## Balances

test "the example's balances" {
  with_example(() => {
    expect run_command("balances terms bookings payments")
      == CommandResult { stdout: example_balances }
  })
}

test "one client's statement is as before, and then has its own balance" {
  command = "statements terms bookings --client 'Birch Bank'"
  balance = """
    Your balance
      Due from what publishers have paid so far             4,640.63
      Already paid to you                                   6,000.00
      To pay you now                                            0.00
      Paid to you in advance                                1,359.37
    """
  with_example(() => {
    before = run_command(command).stdout
    expect run_command("{command} --payments payments")
      == CommandResult { stdout: "{before}\n{balance}\n" }
  })
}

test "bad payments print a reason, and no report" {
  command = each(
    "balances terms bookings",
    "statements terms bookings --payments",
    "statements terms bookings --client 'Alder Foods' --payments",
  )
  with_example(() => {
    expect run_command("{command} x") == failure(2, `"x": no such file or folder`)

    write_file("bad", [0xff])
    expect run_command("{command} bad").exit_code == 2

    write_file("bad", example_payments.replace("6000", "-6000"))
    expect run_command("{command} bad") == failure(1, "bad: amount: can't be negative, on line 5")

    write_file("bad", example_payments.replace("P4", "P1"))
    expect run_command("{command} bad") == failure(1, `payment "P1" is listed twice`)

    write_file("bookings", "")
    expect run_command("{command} x") == failure(2, `"x": no such file or folder`)
  })
}

test "balances list everything in the terms, even with nothing but zeros" {
  with_example(() => {
    write_file("bookings", example_bookings.lines()[0])
    write_file("payments", example_payments.lines()[0])
    report = run_command("balances terms bookings payments").stdout
    expect report.lines().size == example_balances.lines().size
    expect not report.bytes.any(byte => byte is '1'..='9')
  })
}

test "the largest payments that are accepted can be reported" {
  moved = """
    id,kind,party,rebate,amount
    P1,received,Northcast,TV volume,92233720368547758.06
    P2,received,Northcast,,0.01
    P3,paid,Alder Foods,,92233720368547758.06
    P4,paid,Birch Bank,,0.01
    """
  with_example(() => {
    write_file("payments", moved)
    report = run_command("balances terms bookings payments")
    expect report.exit_code == 0 and report.stdout.ends_with("92,233,720,368,547,758.07\n")

    party = each("Northcast", "Birch Bank")
    write_file("payments", moved.replace("{party},,0.01", "{party},,0.02"))
    expect run_command("balances terms bookings payments")
      == failure(1, "the payments are too large to be added up")
  })
}
