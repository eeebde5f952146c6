// The `bounce` command, which keeps one customer's ledger in a file.
import cli
import io
import json
import printf
import system
import time { Date }
import ./clerk_files { AccountFile, BadFile }
import ./inputs { PaymentId, Return }
import ./ledger { Inconsistent, Ledger, Report }
import ./money { TooLarge }
import ./problems { Problem }
import ./statement

// Keeps a customer's ledger, and unwinds a payment that the bank returns.
type Command =
  // add invoices and payments, and charge late fees
  | post(ledger: cli.File, account: cli.File, Post)
  | unwind(ledger: cli.File, payment: Text, Unwind)  // unwind a returned payment
  // change which invoices payments are for
  | remit(ledger: cli.File, advice: cli.File, Remit)
  | waive(ledger: cli.File, entry: Int, Waive)  // forgive the fee that an entry charges
  | show(ledger: cli.File)                      // print every entry and balance

data Post {
  on: Date,  // post through this day
}

data Unwind {
  on: Date,       // when the bank returned it
  reason: Text?,  // the bank's reason
}

data Remit {
  on: Date,  // post through this day
}

data Waive {
  on: Date,       // post through this day
  reason: Text?,  // why the fee is forgiven
}

Command is cli.Cli { unwind as "return" }
Post is cli.Cli { on as "--on DATE" }
Unwind is cli.Cli { on as "--on DATE", reason as "--reason TEXT" }
Remit is cli.Cli { on as "--on DATE" }
Waive is cli.Cli { on as "--on DATE", reason as "--reason TEXT" }

// The request is well formed, but can't be carried out.
data Refusal { message: Text }

const earliest_date = Date { year: 1970, month: 1, day: 1 }

// A mistyped year would charge late fees that aren't due, and a ledger's date can't be put back.
fn checked_date(date: Date) -> Date {
  if date < earliest_date { fail Refusal { message: "{date} is before {earliest_date}" } }

  // No time zone is more than 14 hours ahead of UTC.
  if date > time.date(Clock.now() + 14h) { fail Refusal { message: "{date} hasn't come yet" } }
  date
}

fn load(saved: [u8]) -> Ledger {
  Ledger.load(saved) catch e {
    why = match e {
      json.Error(error) => "{error}"
      Inconsistent(_) | TooLarge(_) => "its entries don't follow from its invoices and payments"
    }

    fail BadFile { message: "the ledger is damaged: {why}" }
  }
}

// Every change is saved here, while other runs wait. `open` is given the file's contents, or none
// if it's missing.
fn update_ledger<E>(
  path: Path,
  open: fn([u8]?) -> Ledger fails E,
  change: fn(edit Ledger) -> Report fails E,
) -> Text {
  var report: Report? = none
  io.update(path, contents => {
    var ledger = open(contents)
    report = change(edit ledger)
    ledger.save().into_bytes()
  })

  statement.of_report(report else panic("an update that succeeds has run its closure"))
}

// Changes a ledger that has to exist already, and returns the statement.
fn change_ledger<E>(file: cli.File, change: fn(edit Ledger) -> Report fails E) -> Text {
  path = file.path()
  update_ledger(path, contents => load(contents else fail io.error(path, :missing)), change)
}

// Only this command may start a ledger. It says if it did, since the name may have been mistyped.
fn post(file: cli.File, account: AccountFile, date: Date) -> Text {
  var is_new = false
  text = update_ledger(
    file.path(),
    contents => {
      is_new = contents is none
      if contents is some(saved) { return load(saved) }
      Ledger.new(account.terms else fail Refusal { message: "a new ledger needs terms" }, date)
    },
    (edit ledger) => {
      if account.terms is some(terms) and terms != ledger.account.terms {
        fail Refusal { message: "these terms differ from the ledger's, which can't be changed" }
      }

      ledger.post(account.invoices, account.payments, date)
    },
  )

  if not is_new { return text }
  "Started a new ledger: {printf.replace_control_chars(file.text())}\n\n{text}"
}

// The date is checked first, then the clerk's file, and then the ledger.
fn run(command: Command) -> Text {
  match command {
    :post(file, account_file, options) => {
      date = checked_date(options.on)
      post(file, clerk_files.read_account(account_file.path()), date)
    }
    :unwind(file, payment, options) => {
      date = checked_date(options.on)
      notice = Return { payment: PaymentId(payment), date, bank_reason: options.reason }
      change_ledger(file, (edit ledger) => ledger.return_payment(notice))
    }
    :remit(file, advice_file, options) => {
      date = checked_date(options.on)
      advice = clerk_files.read_advice(advice_file.path())
      change_ledger(file, (edit ledger) => ledger.remit(advice, date))
    }
    :waive(file, entry, options) => {
      date = checked_date(options.on)
      change_ledger(file, (edit ledger) => ledger.waive(entry, date, options.reason))
    }
    :show(file) => statement.of_ledger(load(io.read(file.path())))
  }
}

fn complain(exit_code: u8, message: Str) -> u8 {
  io.report(exit_code, "bounce: {system.unquoted_line(message)}")
}

fn main() -> u8 {
  command = cli.read<Command>("bounce") catch e { return cli.report(e) }
  output = run(command) catch e {
    return match e {
      Refusal(refusal) => complain(1, refusal.message)
      Problem(problem) => complain(1, problem.text())
      TooLarge(_) => complain(1, "a fee or a total is too large to hold")
      BadFile(bad) => complain(2, bad.message)
      io.Error(error) => complain(2, "{error}")
    }
  }

  io.write_stdout(output) catch e {
    return complain(3, "the command was carried out, but its output was lost: {e}")
  }

  0
}
