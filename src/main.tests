// Runs the real main on a simulated machine. The tests in command_tests/ share these helpers.
import server/scenarios {
  CommandResult, check_all_or_nothing, check_concurrent, read_file, run_command, start_command,
  write_file,
}
import ./account { InvoiceId }
import ./terms { LateFee }
import ./testing/samples {
  check_p, check_q, date_of, invoice, invoice_a, invoice_b, line, naming, payment, redeposit,
  usual_terms,
}

const example: [u8] = embed "../example/account.json"
const example_advice: [u8] = embed "../example/advice.json"

// Runs a test's commands on a machine that has no files.
pub fn on_new_machine(scene: fn()) { scenarios.run(main, autostart: false, scene) }

// Runs a test's commands on a machine where the example is posted to the file `ledger`.
pub fn with_ledger(scene: fn()) {
  on_new_machine(() => {
    write_file("account", example)
    write_file("advice", example_advice)
    write_file("more", `{"payments": [{"id": "CHK-103", "received": "2025-02-20", "amount": 50}]}`)
    expect run_command("post ledger account --on 2025-01-31").exit_code == 0
    scene()
  })
}

// Entries 16 and 17 are then fees, and the example's advice would reverse the first.
pub fn with_fees(scene: fn()) {
  with_ledger(() => {
    expect run_command("return ledger CHK-101 --on 2025-02-24").exit_code == 0
    scene()
  })
}

pub fn write_account(invoices: [Invoice], payments: [Payment], terms: Terms = usual_terms) {
  write_file("account", json.encode(AccountFile { terms, invoices, payments }))
}

// Replaces a part of the file `account`, to write it in a way that the encoder wouldn't.
pub fn edit_account(encoded: Str, written: Str) {
  text = read_file("account") else panic("it was just written")
  expect text.count(encoded) == 1
  write_file("account", text.replace(encoded, written))
}

// Posts the file `account` to the file `ledger`, and returns the statement.
pub fn post_through(date: Str) -> Text {
  posted = run_command("post ledger account --on {date}")
  expect posted.exit_code == 0
  posted.stdout
}

// The command prints only this message, and leaves the ledger alone.
pub fn expect_failure(arguments: Str, exit_code: u8, message: Str) {
  before = read_file("ledger")
  expect run_command(arguments) == CommandResult { exit_code, stderr: "bounce: {message}\n" }
  expect read_file("ledger") == before
}

pub fn expect_refusal(date: Str, message: Str) {
  expect_failure("post ledger account --on {date}", 1, message)
}

pub fn expect_advice_fails(items: [Str], date: Str, exit_code: u8, message: Str) {
  write_file("advice", "[{items.join(", ")}]")
  expect_failure("remit ledger advice --on {date}", exit_code, message)
}

// Each command, with the files and the entries that `with_ledger` and `with_fees` provide.
pub table Request  | is_raced: Bool | template: Str {
  post             | false          | "post LEDGER account --on 2025-02-24"
  post_early       | false          | "post LEDGER account --on 2025-01-05"
  post_more        | true           | "post LEDGER more --on 2025-02-24"
  return_first     | true           | "return LEDGER CHK-101 --on 2025-02-24"
  return_second    | true           | "return LEDGER CHK-102 --on 2025-02-24"
  remit            | true           | "remit LEDGER advice --on 2025-02-24"
  waive_late_fee   | true           | "waive LEDGER 16 --on 2025-02-24"
  waive_return_fee | false          | "waive LEDGER 17 --on 2025-02-24"
  show             | true           | "show LEDGER"
}

pub fn Request.arguments(self, ledger: Str = "ledger") -> Text {
  @template.replace("LEDGER", "'{ledger}'")
}

test "a request that can't be carried out changes nothing" with scenarios {
  with_ledger(() => {
    expect_failure("return ledger CHK-9 --on 2025-02-24", 1, "there's no payment CHK-9")
    expect_failure("return ledger CHK-101 --on 2205-02-24", 1, "2205-02-24 hasn't come yet")
    expect_failure(
      "post ledger account --on 2025-01-30",
      1,
      "the ledger is already posted through 2025-01-31",
    )
    expect_failure(
      "post ledger more --on 2025-02-01",
      1,
      "payment CHK-103 is received after the posting date",
    )
    expect_failure("post new more --on 2025-02-20", 1, "a new ledger needs terms")
    expect read_file("new") is none
    write_file("other", `{"terms": {"return_fee": 30}}`)
    expect_failure(
      "post ledger other --on 2025-02-24",
      1,
      "these terms differ from the ledger's, which can't be changed",
    )
  })
}

test "a file that's missing or isn't right is refused" with scenarios {
  with_ledger(() => {
    expect_failure("return nowhere CHK-101 --on 2025-02-24", 2, `"nowhere": no such file or folder`)
    write_file("bad", `{"payments": [{"id": "P", "received": "2025-01-01", "amount": -1}]}`)
    expect_failure(
      "post ledger bad --on 2025-02-24",
      2,
      `the account file is invalid: "payments[0].amount": must be more than 0`,
    )
    write_file("bad", `{"payments": [{"id": "P", "received": "2025-01-01", "amount": 1.005}]}`)
    expect_failure(
      "post ledger bad --on 2025-02-24",
      2,
      `the account file is invalid: "payments[0].amount": must have at most 2 digits after the point`,
    )
    write_file("bad", `{"terms": {"retrun_fee": 25}}`)
    expect_failure(
      "post ledger bad --on 2025-02-24",
      2,
      `the account file is invalid: "terms": line 1: retrun_fee isn't allowed here. Did you mean return_fee?`,
    )
    write_file("ledger", "\{")
    expect_failure(
      "post ledger account --on 2025-02-24",
      2,
      `the ledger is damaged: must be JSON, but ends too soon`,
    )
  })
}

const too_precise = "must have at most 2 digits after the point"

test "an amount with a third digit after the point is refused, even if it's 0" with scenarios {
  on_new_machine(() => {
    slips: List<(Text, Text, Text)> = [
      ("1470.00", "1.470", "payments[0].amount"),
      ("1470.00", `"1.470"`, "payments[0].amount"),
      ("1470.00", "1470.000", "payments[0].amount"),
      ("1470.00", `"1\u002e470"`, "payments[0].amount"),
      ("1470.00", "1.470e3", "payments[0].amount"),
      ("1500.00", "1.500", "invoices[0].amount"),
      ("10.00", "10.000", "terms.late_fee.flat"),
      ("25.00", "25.000", "terms.return_fee"),
    ]
    for (encoded, written, field) in slips {
      write_account([invoice_b], [check_q()])
      edit_account(encoded, written)
      expect_failure(
        "post ledger account --on 2025-02-28",
        2,
        "the account file is invalid: \"{field}\": {too_precise}",
      )
      expect read_file("ledger") is none
    }
  })
}

test "an amount may have up to two digits after the point, and a percentage more" with scenarios {
  (encoded, written) = each(
    ("1470.00", "1470"),
    ("1470.00", "1470.0"),
    ("1470.00", "1470.00"),
    ("1470.00", `"1470.00"`),
    ("1470.00", "1.47e3"),
    ("2.0000", "2.000"),
    (`"Q"`, `"1.470"`),
  )
  on_new_machine(() => {
    write_account([invoice_b], [check_q()])
    edit_account(encoded, written)
    expect post_through("2025-02-28").contains(": 0.00 owed")
  })
}

test "advice can't have a third digit after the point, though a saved ledger can" with scenarios {
  on_new_machine(() => {
    write_account([invoice_b], [check_q()])
    _ = post_through("2025-01-31")
    slip = `{"payment": "Q", "pays": [{"invoice": "B", "amount": 1.470}]}`
    message = "the advice file is invalid: \"[0].pays[0].amount\": {too_precise}"
    expect_advice_fails([slip], "2025-01-31", 2, message)
    write_file("advice", "[{slip.replace("1.470", "1470.00")}]")
    expect run_command("remit ledger advice --on 2025-01-31").exit_code == 0

    shown = run_command("show ledger")
    saved = read_file("ledger") else panic("the ledger was made")
    write_file("ledger", saved.replace("1470.00", "1470.000"))
    expect read_file("ledger") != saved and run_command("show ledger") == shown
  })
}

// The other tests encode their samples, which wouldn't show a field that had changed its name.
const handwritten_account = `{"terms": {"late_fee": {"flat": 10}, "return_fee": 25},`
  + ` "invoices": [{"id": "A", "issued": "2025-01-02", "due": "2025-02-01", "amount": 1000}],`
  + ` "payments": [{"id": "P2", "received": "2025-02-04", "amount": 980, "redeposit_of": "P",`
  + ` "pays": [{"invoice": "A", "amount": 500}, {"invoice": "B"}]}]}`

test "a file that's written by hand has defaults for what it leaves out" {
  expect json.decode_strict<AccountFile>(handwritten_account) == AccountFile {
    terms: Terms { late_fee: LateFee { flat: 10 }, return_fee: 25 },
    invoices: [Invoice { ..invoice_a, discount: none }],
    payments: [naming(redeposit("P2", 35, 980, "P"), [line("A", 500), line("B")])],
  }

  expect json.decode_strict<AccountFile>(`{"terms": {}}`) == AccountFile { terms: Terms {} }
}

test "terms, or a line's amount, may be null" with scenarios {
  on_new_machine(() => {
    write_account([invoice_b], [check_q()])
    _ = post_through("2025-01-31")
    write_file("advice", `[{"payment": "Q", "pays": [{"invoice": "B", "amount": null}]}]`)
    expect run_command("remit ledger advice --on 2025-01-31").exit_code == 0
    write_file(
      "account",
      `{"terms": null, "payments": [{"id": "Q", "received": "2025-01-24",`
        + ` "amount": 1470, "pays": [{"invoice": "B", "amount": null}]}]}`,
    )
    expect post_through("2025-01-31").contains(": 0.00 owed")
  })
}

// A number in a JSON file, the steps that lead to it, and the name that an error gives it.
data Figure { steps: List<Text>, field: Text, text: Text }

fn figures_in(node: json.Node, steps: List<Text> = []) -> List<Figure> {
  var found = List<Figure>()
  match node.value() {
    :number(text) => found.push(Figure { steps, field: node.error("").path, text })
    :list(items) => for at, item in items.list() { found += figures_in(item, steps + ["{at}"]) }
    :object(members) => for each in members {
      found += figures_in(each.value, steps + ["{each.name}"])
    }
    else => {}
  }

  found
}

type Zeros = Int where 1 <= it <= 20

// Adds zeros to each amount and percentage in turn. They're known by how they're encoded, with two
// places or four, so a field that's added to a file later is tried too.
fn try_zeros(arguments: Str, file: Str, encoded: Str, zeros: Zeros, is_quoted: Bool) {
  write_file(file, encoded)
  usual = run_command(arguments)
  doc = json.parse(encoded)
  for figure in figures_in(doc.root()) {
    places = figure.text.cut('.').1 else continue
    digits = figure.text + "0".repeat(zeros)
    var tree = doc.tree()
    written = json.parse(if is_quoted { json.quote(digits) } else { digits }).tree()
    expect tree.put_at(figure.steps.map(step => step[..]), written)
    write_file(file, tree.json())
    if places.size == 2 {
      expect_failure(arguments, 2, "the {file} file is invalid: \"{figure.field}\": {too_precise}")
    } else {
      expect run_command(arguments).stderr == usual.stderr
    }
  }
}

test "no amount anywhere in a file is taken with more than two places" (
  drawn: AccountFile,
  advice: List<Advice>,
  zeros: Zeros,
  is_quoted: Bool,
) with scenarios {
  set_time_limit(120s)
  var account = drawn
  account.invoices.truncate(2)
  account.payments.truncate(2)
  for edit each in account.payments { each.pays.truncate(2) }
  items = advice.first_items(2).map(each => Advice { ..each, pays: each.pays.first_items(2) })
  on_new_machine(() => {
    try_zeros(
      "post ledger account --on 2025-01-31",
      "account",
      json.encode(account),
      zeros,
      is_quoted,
    )
    try_zeros("remit ledger advice --on 2025-01-31", "advice", json.encode(items), zeros, is_quoted)
  })
}

test "a posting says when it starts a ledger" with scenarios {
  on_new_machine(() => {
    write_account([invoice_b], [])
    expect run_command("post ledger.json account --on 2025-01-14").stdout == ""
    expect run_command("post ledger.json account --on 2025-01-20").stdout == """
      Started a new ledger: ledger.json

      Entry  Issued      Dated        Amount  For
          1  2025-01-20  2025-01-15  1500.00  invoice B

      Debt       Due          Amount  Discount  Paid     Owed
      invoice B  2025-02-14  1500.00      0.00  0.00  1500.00

      As of 2025-01-20: 1500.00 owed (was 0.00), 0.00 unapplied (was 0.00).

      """

    write_account([], [check_q()])
    stray = run_command("post ledgr.json account --on 2025-01-31").stdout
    expect stray.starts_with("Started a new ledger: ledgr.json\n\nEntry ")
    meant = run_command("post ledger.json account --on 2025-01-31").stdout
    expect meant.starts_with("Entry ") and meant.contains(": 0.00 owed")
  })
}

test "a new ledger's name is printed as it was given, but can't add a line" with scenarios {
  (name, printed) =
    each(("././/new", "././/new"), ("Müller & Co", "Müller & Co"), ("a\nb", "a\u{fffd}b"))
  with_ledger(() => {
    posted = run_command("post '{name}' account --on 2025-01-31")
    expect posted.stdout.starts_with("Started a new ledger: {printed}\n\n")
  })
}

// A race is slow to simulate, so requests that are much like another are left out.
type Racer = Request where it.is_raced

test "two commands at once act as if one ran after the other" (first: Racer, second: Racer)
    with scenarios {
  with_ledger(() => check_concurrent(first.arguments(), second.arguments()))
}

test "a waiver and any other command at once act as if one ran after the other" (other: Racer)
    with scenarios {
  with_fees(() => check_concurrent(Request.waive_late_fee.arguments(), other.arguments()))
}

table LedgerName | path: Str {
  meant          | "ledger"
  mistyped       | "ledgr"
  dotted         | "./ledger"
  spaced         | "my ledger"
}

test "a command says that it started a ledger just if it did" (steps: [(Request, LedgerName); 6])
    with scenarios {
  set_time_limit(120s)
  with_ledger(() => {
    for (request, name) in steps {
      file = name.path.trim_prefix("./")
      was_there = read_file(file) is not none
      output = run_command(request.arguments(name.path)).stdout
      if not was_there and read_file(file) is not none {
        expect output.starts_with("Started a new ledger: {name.path}\n\nEntry ")
      } else {
        expect not output.contains("Started")
      }
    }
  })
}

test "two postings that start one ledger at once act as if one ran after the other" with scenarios {
  with_ledger(() => {
    check_concurrent("post new account --on 2025-01-31", "post new account --on 2025-02-24")
  })
}

test "whatever fails, a return is saved whole or not at all" with scenarios {
  with_ledger(() => check_all_or_nothing("return ledger CHK-101 --on 2025-02-24", reads: [
    "show ledger",
  ]))
}

test "whatever fails, advice is saved whole or not at all" with scenarios {
  with_ledger(() => check_all_or_nothing("remit ledger advice --on 2025-02-24", reads: [
    "show ledger",
  ]))
}

test "whatever fails, a waiver is saved whole or not at all" with scenarios {
  with_fees(() => check_all_or_nothing("waive ledger 17 --on 2025-02-25", reads: ["show ledger"]))
}

test "a return is kept even if its output is lost" with scenarios {
  with_ledger(() => {
    process = start_command("return ledger CHK-101 --on 2025-02-24")
    process.close_output()
    expect process.wait_for_exit(1m) == 3
    expect run_command("show ledger").stdout.contains("return fee on CHK-101")
  })
}
