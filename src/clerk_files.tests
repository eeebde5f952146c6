import server/scenarios { read_file, run_command, write_file }
import ./main {
  edit_account, expect_advice_fails, expect_failure, on_new_machine, post_through, write_account,
}
import ./terms { LateFee }
import ./testing/samples { check_q, invoice_a, invoice_b, line, naming, redeposit }

const too_precise = "must have at most 2 digits after the point"

test "an amount with a third digit after the point is refused, even if it's 0" with scenarios {
  on_new_machine(() => {
    slips: List<(Text, Text, Text)> = [
      ("1470.00", "1.470", "payments[0].amount"),
      ("1470.00", `"1.470"`, "payments[0].amount"),
      ("1470.00", "1470.000", "payments[0].amount"),
      ("1470.00", `"1\u002e470"`, "payments[0].amount"),
      ("1470.00", "1.470e3", "payments[0].amount"),
      ("1500.00", "1.500", "invoices[0].amount"),
      ("10.00", "10.000", "terms.late_fee.flat"),
      ("25.00", "25.000", "terms.return_fee"),
    ]
    for (encoded, written, field) in slips {
      write_account([invoice_b], [check_q()])
      edit_account(encoded, written)
      expect_failure(
        "post ledger account --on 2025-02-28",
        2,
        "the account file is invalid: \"{field}\": {too_precise}",
      )
      expect read_file("ledger") is none
    }
  })
}

test "an amount may have up to two digits after the point, and a percentage more" with scenarios {
  (encoded, written) = each(
    ("1470.00", "1470"),
    ("1470.00", "1470.0"),
    ("1470.00", "1470.00"),
    ("1470.00", `"1470.00"`),
    ("1470.00", "1.47e3"),
    ("2.0000", "2.000"),
    (`"Q"`, `"1.470"`),
  )
  on_new_machine(() => {
    write_account([invoice_b], [check_q()])
    edit_account(encoded, written)
    expect post_through("2025-02-28").contains(": 0.00 owed")
  })
}

test "advice can't have a third digit after the point, though a saved ledger can" with scenarios {
  on_new_machine(() => {
    write_account([invoice_b], [check_q()])
    _ = post_through("2025-01-31")
    slip = `{"payment": "Q", "pays": [{"invoice": "B", "amount": 1.470}]}`
    message = "the advice file is invalid: \"[0].pays[0].amount\": {too_precise}"
    expect_advice_fails([slip], "2025-01-31", 2, message)
    write_file("advice", "[{slip.replace("1.470", "1470.00")}]")
    expect run_command("remit ledger advice --on 2025-01-31").exit_code == 0

    shown = run_command("show ledger")
    saved = read_file("ledger") else panic("the ledger was made")
    write_file("ledger", saved.replace("1470.00", "1470.000"))
    expect read_file("ledger") != saved and run_command("show ledger") == shown
  })
}

// The other tests encode their samples, which wouldn't show a field that had changed its name.
const handwritten_account = `{"terms": {"late_fee": {"flat": 10}, "return_fee": 25},`
  + ` "invoices": [{"id": "A", "issued": "2025-01-02", "due": "2025-02-01", "amount": 1000}],`
  + ` "payments": [{"id": "P2", "received": "2025-02-04", "amount": 980, "redeposit_of": "P",`
  + ` "pays": [{"invoice": "A", "amount": 500}, {"invoice": "B"}]}]}`

test "a file that's written by hand has defaults for what it leaves out" {
  expect json.decode_strict<AccountFile>(handwritten_account) == AccountFile {
    terms: Terms { late_fee: LateFee { flat: 10 }, return_fee: 25 },
    invoices: [Invoice { ..invoice_a, discount: none }],
    payments: [naming(redeposit("P2", 35, 980, "P"), [line("A", 500), line("B")])],
  }

  expect json.decode_strict<AccountFile>(`{"terms": {}}`) == AccountFile { terms: Terms {} }
}

test "terms, or a line's amount, may be null" with scenarios {
  on_new_machine(() => {
    write_account([invoice_b], [check_q()])
    _ = post_through("2025-01-31")
    write_file("advice", `[{"payment": "Q", "pays": [{"invoice": "B", "amount": null}]}]`)
    expect run_command("remit ledger advice --on 2025-01-31").exit_code == 0
    write_file(
      "account",
      `{"terms": null, "payments": [{"id": "Q", "received": "2025-01-24",`
        + ` "amount": 1470, "pays": [{"invoice": "B", "amount": null}]}]}`,
    )
    expect post_through("2025-01-31").contains(": 0.00 owed")
  })
}

// A number in a JSON file, the steps that lead to it, and the name that an error gives it.
data Figure { steps: List<Text>, field: Text, text: Text }

fn figures_in(node: json.Node, steps: List<Text> = []) -> List<Figure> {
  var found = List<Figure>()
  match node.value() {
    :number(text) => found.push(Figure { steps, field: node.error("").path, text })
    :list(items) => for at, item in items.list() { found += figures_in(item, steps + ["{at}"]) }
    :object(members) => for each in members {
      found += figures_in(each.value, steps + ["{each.name}"])
    }
    else => {}
  }

  found
}

type Zeros = Int where 1 <= it <= 20

// Adds zeros to each amount and percentage in turn. They're known by how they're encoded, with two
// places or four, so a field that's added to a file later is tried too.
fn try_zeros(arguments: Str, file: Str, encoded: Str, zeros: Zeros, is_quoted: Bool) {
  write_file(file, encoded)
  usual = run_command(arguments)
  doc = json.parse(encoded)
  for figure in figures_in(doc.root()) {
    places = figure.text.cut('.').1 else continue
    digits = figure.text + "0".repeat(zeros)
    var tree = doc.tree()
    written = json.parse(if is_quoted { json.quote(digits) } else { digits }).tree()
    expect tree.put_at(figure.steps.map(step => step[..]), written)
    write_file(file, tree.json())
    if places.size == 2 {
      expect_failure(arguments, 2, "the {file} file is invalid: \"{figure.field}\": {too_precise}")
    } else {
      expect run_command(arguments).stderr == usual.stderr
    }
  }
}

test "no amount anywhere in a file is taken with more than two places" (
  drawn: AccountFile,
  advice: List<Advice>,
  zeros: Zeros,
  is_quoted: Bool,
) with scenarios {
  set_time_limit(120s)
  var account = drawn
  account.invoices.truncate(2)
  account.payments.truncate(2)
  for edit each in account.payments { each.pays.truncate(2) }
  items = advice.first_items(2).map(each => Advice { ..each, pays: each.pays.first_items(2) })
  on_new_machine(() => {
    try_zeros(
      "post ledger account --on 2025-01-31",
      "account",
      json.encode(account),
      zeros,
      is_quoted,
    )
    try_zeros("remit ledger advice --on 2025-01-31", "advice", json.encode(items), zeros, is_quoted)
  })
}
