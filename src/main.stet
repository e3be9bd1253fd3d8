// The `rebates` command. It reads the input files, and prints one of the library's reports.
// It imports the library by name, so it can use only what another project could.
import cli
import io
import rebates { Balances, Ledger }
import system

// Divides publishers' volume rebates among an agency's clients.
type Command =
  | statements(terms: cli.File, bookings: cli.File, StatementOptions)  // print client statements
  | reconcile(terms: cli.File, bookings: cli.File)  // show where each rebate went
  | explain(terms: cli.File, bookings: cli.File)  // list what each booking did, as CSV
  | balances(terms: cli.File, bookings: cli.File, payments: cli.File)  // show what to pay now

data StatementOptions {
  client: Text?,        // print only this client's
  payments: cli.File?,  // end each with that client's balance
}

Command is cli.Cli
StatementOptions is cli.Cli { client as "--client NAME", payments as "--payments PAYMENTS" }

// Each case holds the message for the user.
type Failure = refused(Text) | unreadable(Text)

fn load(terms_file: cli.File, bookings_file: cli.File) -> Ledger fails Failure {
  terms_source = io.read(terms_file.path()) catch e { fail :unreadable("{e}") }
  bookings_source = io.read_text(bookings_file.path()) catch e { fail :unreadable("{e}") }
  terms = rebates.read_terms(terms_source) catch e { fail :refused("{terms_file.text()}: {e}") }
  booked = rebates.read_bookings(bookings_source) catch e {
    fail :refused("{bookings_file.text()}: {e}")
  }

  Ledger.new(terms, booked) catch problem { fail :refused("{problem}") }
}

fn load_with_payments(
  terms_file: cli.File,
  bookings_file: cli.File,
  payments_file: cli.File,
) -> (Ledger, Balances) fails Failure {
  // As in `load`, a file that can't be read is reported before any mistake in the others.
  source = io.read_text(payments_file.path()) catch e { fail :unreadable("{e}") }
  books = load(terms_file, bookings_file)
  moved = rebates.read_payments(source) catch e { fail :refused("{payments_file.text()}: {e}") }
  found = rebates.balances_after(books, moved) catch problem { fail :refused("{problem}") }
  (books, found)
}

fn print_statements(books: Ledger, found: Balances?, client: Text?) {
  settlements = rebates.settle(books)
  made = rebates.client_statements(books, settlements)

  // The statements and the balances are both in the order of the terms.
  var chosen = List.filled_by(made.size, at => at)
  if client is some(name) {
    chosen.retain(at => made[at].client == name)
    if chosen.is_empty() { fail Failure.refused("there's no client named \"{name}\"") }
  }

  io.with_stdout(
    add => for i, at in chosen {
      if i > 0 { add("\n\n") }
      add(made[at].text())
      if found is some(balances) { add(balances.clients[at].text()) }
    }
  )
}

fn print_reconciliation(books: Ledger) { io.with_stdout(add => add(rebates.reconcile(books))) }

fn print_explanation(books: Ledger) { io.with_stdout(add => rebates.explain(books, add)) }

fn print_balances(found: Balances) { io.with_stdout(add => add(rebates.balances_text(found))) }

fn run(command: Command) {
  match command {
    :statements(terms, booked, options) => if options.payments is some(moved) {
      (books, found) = load_with_payments(terms, booked, moved)
      print_statements(books, found, options.client)
    } else {
      print_statements(load(terms, booked), none, options.client)
    }
    :reconcile(terms, booked) => print_reconciliation(load(terms, booked))
    :explain(terms, booked) => print_explanation(load(terms, booked))
    :balances(terms, booked, moved) => {
      (_, found) = load_with_payments(terms, booked, moved)
      print_balances(found)
    }
  }
}

fn report_error(exit_code: u8, message: Str) -> u8 {
  io.report(exit_code, "rebates: {system.unquoted_line(message)}")
}

fn main() -> u8 {
  command = cli.read<Command>("rebates", reject_repeats: true) catch e { return cli.report(e) }
  run(command) catch failure {
    return match failure {
      Failure(:refused(message)) => report_error(1, message)
      Failure(:unreadable(message)) => report_error(2, message)
      io.Error(e) => report_error(3, "the output is incomplete: {e}")
    }
  }

  0
}
