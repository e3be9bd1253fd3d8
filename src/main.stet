// The `rebates` command. It reads the input files, and prints one of the library's reports.
// It imports the library by name, so it can use only what another project could.
import cli
import io
import rebates { ClientBalance, Ledger, Payment, PaymentProblem, Problem, Settlement }
import system

// Divides publishers' volume rebates among an agency's clients.
type Command =
  | statements(terms: cli.File, bookings: cli.File, StatementOptions)  // print client statements
  | reconcile(terms: cli.File, bookings: cli.File)  // show where each rebate went
  | explain(terms: cli.File, bookings: cli.File)  // list what each booking did, as CSV
  | balances(terms: cli.File, bookings: cli.File, payments: cli.File)  // show what to pay now

data StatementOptions {
  client: Text?,        // print only this client's
  payments: cli.File?,  // end each with that client's balance
}

Command is cli.Cli
StatementOptions is cli.Cli { client as "--client NAME", payments as "--payments PAYMENTS" }

// Each case holds the message for the user.
type Failure = refused(Text) | unreadable(Text)

// `moved` is none if the command wasn't given a payments file.
data Input { books: Ledger, moved: List<Payment>? }

// Reads every file before it parses any, so one that can't be read is reported before a mistake.
fn load(terms_file: cli.File, bookings_file: cli.File, payments_file: cli.File? = none) -> Input {
  (payments_source, terms_source, bookings_source) = (
    if payments_file is some(file) { io.read_text(file.path()) } else { "" },
    io.read(terms_file.path()),
    io.read_text(bookings_file.path()),
  ) catch e {
    fail Failure.unreadable("{e}")
  }

  terms = parse(terms_file, () => rebates.read_terms(terms_source))
  books = Ledger.new(terms, parse(bookings_file, () => rebates.read_bookings(bookings_source)))
  file = payments_file else return Input { books, moved: none }
  Input { books, moved: parse(file, () => rebates.read_payments(payments_source)) }
}

// Puts the file's name before any mistake that `parser` finds.
fn parse<T, E: Shown>(file: cli.File, parser: fn() -> T fails E) -> T fails Failure {
  parser() catch e { fail :refused("{file.text()}: {e}") }
}

// Returns the settlements, and if there are payments, each client's balance by its name.
fn Input.settle(self) -> (List<Settlement>, Map<Text, ClientBalance>) {
  moved = @moved else return (rebates.settle(@books), Map())
  (settlements, found) = rebates.settle_with_balances(@books, moved)
  (settlements, Map.of(found.clients, balance => (balance.client, balance)))
}

fn print_statements(input: Input, client: Text?) {
  (settlements, balances) = input.settle()
  var made = rebates.client_statements(input.books, settlements)
  if client is some(name) {
    made.retain(statement => statement.client == name)
    if made.is_empty() { fail Failure.refused("there's no client named \"{name}\"") }
  }

  io.with_stdout(
    add => for i, statement in made {
      if i > 0 { add("\n\n") }
      add(statement.text())
      if balances.get(statement.client) is some(balance) { add(balance.text()) }
    }
  )
}

fn print_reconciliation(input: Input) { io.with_stdout(add => add(rebates.reconcile(input.books))) }

fn print_explanation(input: Input) { io.with_stdout(add => rebates.explain(input.books, add)) }

fn print_balances(input: Input) {
  found = rebates.balances_after(input.books, input.moved else panic("the payments were loaded"))
  io.with_stdout(add => add(rebates.balances_text(found)))
}

fn run(command: Command) {
  match command {
    :statements(terms, booked, options) =>
      print_statements(load(terms, booked, options.payments), options.client)
    :reconcile(terms, booked) => print_reconciliation(load(terms, booked))
    :explain(terms, booked) => print_explanation(load(terms, booked))
    :balances(terms, booked, moved) => print_balances(load(terms, booked, moved))
  }
}

fn report_error(exit_code: u8, message: Str) -> u8 {
  io.report(exit_code, "rebates: {system.unquoted_line(message)}")
}

fn main() -> u8 {
  command = cli.read<Command>("rebates", reject_repeats: true) catch e { return cli.report(e) }
  run(command) catch failure {
    return match failure {
      Failure(:refused(message)) => report_error(1, message)
      Problem(problem) => report_error(1, "{problem}")
      PaymentProblem(problem) => report_error(1, "{problem}")
      Failure(:unreadable(message)) => report_error(2, message)
      io.Error(e) => report_error(3, "the output is incomplete: {e}")
    }
  }

  0
}
