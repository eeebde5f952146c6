// Runs the real main on a simulated machine. The tests in command_tests/ share these helpers.
import server/scenarios { CommandResult, read_file, run_command, write_file }
import ./terms { LateFee }
import ./testing/samples { check_q, invoice_a, invoice_b, line, naming, redeposit, usual_terms }

const example: [u8] = embed "../example/account.json"
const example_advice: [u8] = embed "../example/advice.json"

// Runs a test's commands on a machine that has no files.
pub fn on_new_machine(scene: fn()) { scenarios.run(main, autostart: false, scene) }

// Runs a test's commands on a machine where the example is posted to the file `ledger`.
pub fn with_ledger(scene: fn()) {
  on_new_machine(() => {
    write_file("account", example)
    write_file("advice", example_advice)
    write_file("more", `{"payments": [{"id": "CHK-103", "received": "2025-02-20", "amount": 50}]}`)
    expect run_command("post ledger account --on 2025-01-31").exit_code == 0
    scene()
  })
}

// Entries 16 and 17 are then fees, and the example's advice would reverse the first.
pub fn with_fees(scene: fn()) {
  with_ledger(() => {
    expect run_command("return ledger CHK-101 --on 2025-02-24").exit_code == 0
    scene()
  })
}

pub fn write_account(invoices: [Invoice], payments: [Payment], terms: Terms = usual_terms) {
  write_file("account", json.encode(AccountFile { terms, invoices, payments }))
}

// Replaces a part of the file `account`, to write it in a way that the encoder wouldn't.
pub fn edit_account(encoded: Str, written: Str) {
  text = read_file("account") else panic("it was just written")
  expect text.count(encoded) == 1
  write_file("account", text.replace(encoded, written))
}

// Posts the file `account` to the file `ledger`, and returns the statement.
pub fn post_through(date: Str) -> Text {
  posted = run_command("post ledger account --on {date}")
  expect posted.exit_code == 0
  posted.stdout
}

// Gives the advice for the file `ledger`, and returns the statement.
pub fn remit_on(date: Str, advice: Advice) -> Text {
  write_file("advice", json.encode([advice]))
  advised = run_command("remit ledger advice --on {date}")
  expect advised.exit_code == 0
  advised.stdout
}

// The command prints only this message, and leaves the ledger alone.
pub fn expect_failure(arguments: Str, exit_code: u8, message: Str) {
  before = read_file("ledger")
  expect run_command(arguments) == CommandResult { exit_code, stderr: "bounce: {message}\n" }
  expect read_file("ledger") == before
}

pub fn expect_refusal(date: Str, message: Str) {
  expect_failure("post ledger account --on {date}", 1, message)
}

pub fn expect_advice_fails(items: [Str], date: Str, exit_code: u8, message: Str) {
  write_file("advice", "[{items.join(", ")}]")
  expect_failure("remit ledger advice --on {date}", exit_code, message)
}

// Each command, with the files and the entries that `with_ledger` and `with_fees` provide.
pub table Request  | is_raced: Bool | template: Str {
  post             | false          | "post LEDGER account --on 2025-02-24"
  post_early       | false          | "post LEDGER account --on 2025-01-05"
  post_more        | true           | "post LEDGER more --on 2025-02-24"
  return_first     | true           | "return LEDGER CHK-101 --on 2025-02-24"
  return_second    | true           | "return LEDGER CHK-102 --on 2025-02-24"
  remit            | true           | "remit LEDGER advice --on 2025-02-24"
  waive_late_fee   | true           | "waive LEDGER 16 --on 2025-02-24"
  waive_return_fee | false          | "waive LEDGER 17 --on 2025-02-24"
  show             | true           | "show LEDGER"
}

pub fn Request.arguments(self, ledger: Str = "ledger") -> Text {
  @template.replace("LEDGER", "'{ledger}'")
}

const too_precise = "must have at most 2 digits after the point"

test "an amount with a third digit after the point is refused, even if it's 0" with scenarios {
  on_new_machine(() => {
    slips: List<(Text, Text, Text)> = [
      ("1470.00", "1.470", "payments[0].amount"),
      ("1470.00", `"1.470"`, "payments[0].amount"),
      ("1470.00", "1470.000", "payments[0].amount"),
      ("1470.00", `"1\u002e470"`, "payments[0].amount"),
      ("1470.00", "1.470e3", "payments[0].amount"),
      ("1500.00", "1.500", "invoices[0].amount"),
      ("10.00", "10.000", "terms.late_fee.flat"),
      ("25.00", "25.000", "terms.return_fee"),
    ]
    for (encoded, written, field) in slips {
      write_account([invoice_b], [check_q()])
      edit_account(encoded, written)
      expect_failure(
        "post ledger account --on 2025-02-28",
        2,
        "the account file is invalid: \"{field}\": {too_precise}",
      )
      expect read_file("ledger") is none
    }
  })
}

test "an amount may have up to two digits after the point, and a percentage more" with scenarios {
  (encoded, written) = each(
    ("1470.00", "1470"),
    ("1470.00", "1470.0"),
    ("1470.00", "1470.00"),
    ("1470.00", `"1470.00"`),
    ("1470.00", "1.47e3"),
    ("2.0000", "2.000"),
    (`"Q"`, `"1.470"`),
  )
  on_new_machine(() => {
    write_account([invoice_b], [check_q()])
    edit_account(encoded, written)
    expect post_through("2025-02-28").contains(": 0.00 owed")
  })
}

test "advice can't have a third digit after the point, though a saved ledger can" with scenarios {
  on_new_machine(() => {
    write_account([invoice_b], [check_q()])
    _ = post_through("2025-01-31")
    slip = `{"payment": "Q", "pays": [{"invoice": "B", "amount": 1.470}]}`
    message = "the advice file is invalid: \"[0].pays[0].amount\": {too_precise}"
    expect_advice_fails([slip], "2025-01-31", 2, message)
    write_file("advice", "[{slip.replace("1.470", "1470.00")}]")
    expect run_command("remit ledger advice --on 2025-01-31").exit_code == 0

    shown = run_command("show ledger")
    saved = read_file("ledger") else panic("the ledger was made")
    write_file("ledger", saved.replace("1470.00", "1470.000"))
    expect read_file("ledger") != saved and run_command("show ledger") == shown
  })
}

// The other tests encode their samples, which wouldn't show a field that had changed its name.
const handwritten_account = `{"terms": {"late_fee": {"flat": 10}, "return_fee": 25},`
  + ` "invoices": [{"id": "A", "issued": "2025-01-02", "due": "2025-02-01", "amount": 1000}],`
  + ` "payments": [{"id": "P2", "received": "2025-02-04", "amount": 980, "redeposit_of": "P",`
  + ` "pays": [{"invoice": "A", "amount": 500}, {"invoice": "B"}]}]}`

test "a file that's written by hand has defaults for what it leaves out" {
  expect json.decode_strict<AccountFile>(handwritten_account) == AccountFile {
    terms: Terms { late_fee: LateFee { flat: 10 }, return_fee: 25 },
    invoices: [Invoice { ..invoice_a, discount: none }],
    payments: [naming(redeposit("P2", 35, 980, "P"), [line("A", 500), line("B")])],
  }

  expect json.decode_strict<AccountFile>(`{"terms": {}}`) == AccountFile { terms: Terms {} }
}

test "terms, or a line's amount, may be null" with scenarios {
  on_new_machine(() => {
    write_account([invoice_b], [check_q()])
    _ = post_through("2025-01-31")
    write_file("advice", `[{"payment": "Q", "pays": [{"invoice": "B", "amount": null}]}]`)
    expect run_command("remit ledger advice --on 2025-01-31").exit_code == 0
    write_file(
      "account",
      `{"terms": null, "payments": [{"id": "Q", "received": "2025-01-24",`
        + ` "amount": 1470, "pays": [{"invoice": "B", "amount": null}]}]}`,
    )
    expect post_through("2025-01-31").contains(": 0.00 owed")
  })
}

// A number in a JSON file, the steps that lead to it, and the name that an error gives it.
data Figure { steps: List<Text>, field: Text, text: Text }

fn figures_in(node: json.Node, steps: List<Text> = []) -> List<Figure> {
  var found = List<Figure>()
  match node.value() {
    :number(text) => found.push(Figure { steps, field: node.error("").path, text })
    :list(items) => for at, item in items.list() { found += figures_in(item, steps + ["{at}"]) }
    :object(members) => for each in members {
      found += figures_in(each.value, steps + ["{each.name}"])
    }
    else => {}
  }

  found
}

type Zeros = Int where 1 <= it <= 20

// Adds zeros to each amount and percentage in turn. They're known by how they're encoded, with two
// places or four, so a field that's added to a file later is tried too.
fn try_zeros(arguments: Str, file: Str, encoded: Str, zeros: Zeros, is_quoted: Bool) {
  write_file(file, encoded)
  usual = run_command(arguments)
  doc = json.parse(encoded)
  for figure in figures_in(doc.root()) {
    places = figure.text.cut('.').1 else continue
    digits = figure.text + "0".repeat(zeros)
    var tree = doc.tree()
    written = json.parse(if is_quoted { json.quote(digits) } else { digits }).tree()
    expect tree.put_at(figure.steps.map(step => step[..]), written)
    write_file(file, tree.json())
    if places.size == 2 {
      expect_failure(arguments, 2, "the {file} file is invalid: \"{figure.field}\": {too_precise}")
    } else {
      expect run_command(arguments).stderr == usual.stderr
    }
  }
}

test "no amount anywhere in a file is taken with more than two places" (
  drawn: AccountFile,
  advice: List<Advice>,
  zeros: Zeros,
  is_quoted: Bool,
) with scenarios {
  set_time_limit(120s)
  var account = drawn
  account.invoices.truncate(2)
  account.payments.truncate(2)
  for edit each in account.payments { each.pays.truncate(2) }
  items = advice.first_items(2).map(each => Advice { ..each, pays: each.pays.first_items(2) })
  on_new_machine(() => {
    try_zeros(
      "post ledger account --on 2025-01-31",
      "account",
      json.encode(account),
      zeros,
      is_quoted,
    )
    try_zeros("remit ledger advice --on 2025-01-31", "advice", json.encode(items), zeros, is_quoted)
  })
}
