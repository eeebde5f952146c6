// The `bounce` command, which keeps one customer's ledger in a file.
import cli
import io
import json
import printf
import system
import time { Date }
import ./clerk_files { BadFile }
import ./inputs { PaymentId, Return }
import ./ledger { Inconsistent, Ledger, Report }
import ./money { TooLarge }
import ./problems { Problem }
import ./statement

// Keeps a customer's ledger, and unwinds a payment that the bank returns.
type Command =
  // add invoices and payments, and charge late fees
  | post(ledger: cli.File, account: cli.File, Post)
  | unwind(ledger: cli.File, payment: Text, Unwind)  // unwind a returned payment
  // change which invoices payments are for
  | remit(ledger: cli.File, advice: cli.File, Post)
  | waive(ledger: cli.File, entry: Int, Waive)  // forgive the fee that an entry charges
  | show(ledger: cli.File)                      // print every entry and balance

data Post {
  on: Date,  // post through this day
}

data Unwind {
  on: Date,       // when the bank returned it
  reason: Text?,  // the bank's reason
}

data Waive {
  on: Date,       // post through this day
  reason: Text?,  // why the fee is forgiven
}

Command is cli.Cli { unwind as "return" }
Post is cli.Cli { on as "--on DATE" }
Unwind is cli.Cli { on as "--on DATE", reason as "--reason TEXT" }
Waive is cli.Cli { on as "--on DATE", reason as "--reason TEXT" }

// The request is well formed, but can't be carried out.
data Refusal { message: Text }

const earliest_date = Date { year: 1970, month: 1, day: 1 }

// A mistyped year would charge late fees that aren't due, and a ledger's date can't be put back.
fn checked_date(date: Date) -> Date {
  if date < earliest_date { fail Refusal { message: "{date} is before {earliest_date}" } }

  // No time zone is more than 14 hours ahead of UTC.
  if date > time.date(Clock.now() + 14h) { fail Refusal { message: "{date} hasn't come yet" } }
  date
}

fn load(saved: [u8]) -> Ledger {
  Ledger.load(saved) catch e {
    why = match e {
      json.Error(error) => "{error}"
      Inconsistent(_) | TooLarge(_) => "its entries don't follow from its invoices and payments"
    }

    fail BadFile { message: "the ledger is damaged: {why}" }
  }
}

// Every change is saved here, while other runs wait. `open` makes the ledger if there's no file.
// Returns what to print, which says if the ledger is new, since its name may have been mistyped.
fn change_ledger<E>(
  file: cli.File,
  open: fn() -> Ledger fails E,
  change: fn(edit Ledger) -> Report fails E,
) -> Text {
  var report: Report? = none, is_new = false
  io.update(file.path(), contents => {
    is_new = contents is none
    var ledger = if contents is some(saved) { load(saved) } else { open() }
    report = change(edit ledger)
    ledger.save().into_bytes()
  })

  text = statement.of_report(report else panic("an update that succeeds has run its closure"))
  if not is_new { return text }
  "Started a new ledger: {printf.replace_control_chars(file.text())}\n\n{text}"
}

fn post(ledger_file: cli.File, account_path: Path, date: Date) -> Text {
  file = clerk_files.read_account(account_path)
  change_ledger(
    ledger_file,
    () => Ledger.new(file.terms else fail Refusal { message: "a new ledger needs terms" }, date),
    (edit ledger) => {
      if file.terms is some(terms) and terms != ledger.account.terms {
        fail Refusal { message: "these terms differ from the ledger's, which can't be changed" }
      }

      ledger.post(file.invoices, file.payments, date)
    },
  )
}

fn unwind(file: cli.File, notice: Return) -> Text {
  change_ledger(
    file,
    () => fail io.error(file.path(), :missing),
    (edit ledger) => ledger.return_payment(notice),
  )
}

fn remit(ledger_file: cli.File, advice_path: Path, date: Date) -> Text {
  advice = clerk_files.read_advice(advice_path)
  change_ledger(
    ledger_file,
    () => fail io.error(ledger_file.path(), :missing),
    (edit ledger) => ledger.remit(advice, date),
  )
}

fn waive(file: cli.File, entry: Int, date: Date, reason: Text?) -> Text {
  change_ledger(
    file,
    () => fail io.error(file.path(), :missing),
    (edit ledger) => ledger.waive(entry, date, reason),
  )
}

fn run(command: Command) -> Text {
  match command {
    :post(ledger, account, options) => post(ledger, account.path(), checked_date(options.on))
    :unwind(ledger, payment, options) => {
      notice = Return {
        payment: PaymentId(payment),
        date: checked_date(options.on),
        bank_reason: options.reason,
      }

      unwind(ledger, notice)
    }
    :remit(ledger, advice, options) => remit(ledger, advice.path(), checked_date(options.on))
    :waive(ledger, entry, options) => waive(ledger, entry, checked_date(options.on), options.reason)
    :show(ledger) => statement.of_ledger(load(io.read(ledger.path())))
  }
}

fn complain(exit_code: u8, message: Str) -> u8 {
  io.report(exit_code, "bounce: {system.unquoted_line(message)}")
}

fn main() -> u8 {
  command = cli.read<Command>("bounce") catch e { return cli.report(e) }
  output = run(command) catch e {
    return match e {
      Refusal(refusal) => complain(1, refusal.message)
      Problem(problem) => complain(1, problem.text())
      TooLarge(_) => complain(1, "a fee or a total is too large to hold")
      BadFile(bad) => complain(2, bad.message)
      io.Error(error) => complain(2, "{error}")
    }
  }

  io.write_stdout(output) catch e {
    return complain(3, "the command was carried out, but its output was lost: {e}")
  }

  0
}
