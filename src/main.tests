// Runs the real main on a simulated machine. The tests in command_tests/ share these helpers.
import server/scenarios { CommandResult, read_file, run_command, write_file }
import ./inputs { Advice, Invoice, Payment }
import ./terms { Terms }
import ./testing/samples { usual_terms }

const example: [u8] = embed "../example/account.json"
const example_advice: [u8] = embed "../example/advice.json"

// Runs a test's commands on a machine that has no files.
pub fn on_new_machine(scene: fn()) { scenarios.run(main, autostart: false, scene) }

// Runs a test's commands on a machine where the example is posted to the file `ledger`.
pub fn with_ledger(scene: fn()) {
  on_new_machine(() => {
    write_file("account", example)
    write_file("advice", example_advice)
    write_file("more", `{"payments": [{"id": "CHK-103", "received": "2025-02-20", "amount": 50}]}`)
    expect run_command("post ledger account --on 2025-01-31").exit_code == 0
    scene()
  })
}

// Entries 16 and 17 are then fees, and the example's advice would reverse the first.
pub fn with_fees(scene: fn()) {
  with_ledger(() => {
    expect run_command("return ledger CHK-101 --on 2025-02-24").exit_code == 0
    scene()
  })
}

pub fn write_account(invoices: [Invoice], payments: [Payment], terms: Terms = usual_terms) {
  write_file("account", json.encode(AccountFile { terms, invoices, payments }))
}

// Replaces a part of the file `account`, to write it in a way that the encoder wouldn't.
pub fn edit_account(encoded: Str, written: Str) {
  text = read_file("account") else panic("it was just written")
  expect text.count(encoded) == 1
  write_file("account", text.replace(encoded, written))
}

// Posts the file `account` to the file `ledger`, and returns the statement.
pub fn post_through(date: Str) -> Text {
  posted = run_command("post ledger account --on {date}")
  expect posted.exit_code == 0
  posted.stdout
}

// Gives the advice for the file `ledger`, and returns the statement.
pub fn remit_on(date: Str, advice: Advice) -> Text {
  write_file("advice", json.encode([advice]))
  advised = run_command("remit ledger advice --on {date}")
  expect advised.exit_code == 0
  advised.stdout
}

// The command prints only this message, and leaves the ledger alone.
pub fn expect_failure(arguments: Str, exit_code: u8, message: Str) {
  before = read_file("ledger")
  expect run_command(arguments) == CommandResult { exit_code, stderr: "bounce: {message}\n" }
  expect read_file("ledger") == before
}

pub fn expect_refusal(date: Str, message: Str) {
  expect_failure("post ledger account --on {date}", 1, message)
}

pub fn expect_advice_fails(items: [Str], date: Str, exit_code: u8, message: Str) {
  write_file("advice", "[{items.join(", ")}]")
  expect_failure("remit ledger advice --on {date}", exit_code, message)
}

// Each command, with the files and the entries that `with_ledger` and `with_fees` provide.
pub table Request  | is_raced: Bool | template: Str {
  post             | false          | "post LEDGER account --on 2025-02-24"
  post_early       | false          | "post LEDGER account --on 2025-01-05"
  post_more        | true           | "post LEDGER more --on 2025-02-24"
  return_first     | true           | "return LEDGER CHK-101 --on 2025-02-24"
  return_second    | true           | "return LEDGER CHK-102 --on 2025-02-24"
  remit            | true           | "remit LEDGER advice --on 2025-02-24"
  waive_late_fee   | true           | "waive LEDGER 16 --on 2025-02-24"
  waive_return_fee | false          | "waive LEDGER 17 --on 2025-02-24"
  show             | true           | "show LEDGER"
}

pub fn Request.arguments(self, ledger: Str = "ledger") -> Text {
  @template.replace("LEDGER", "'{ledger}'")
}
