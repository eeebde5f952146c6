// Which ids a posting may list.
import server/scenarios { read_file, run_command, write_file }
import ../inputs { Invoice, InvoiceId, PaymentId }
import ../main { expect_refusal, on_new_machine, post_through, write_account }
import ../terms { Terms }
import ../testing/samples { invoice, invoice_a, payment }

test "two payments need two ids" with scenarios {
  on_new_machine(() => {
    cash = payment("CASH", 20, 500)
    write_account([invoice_a], [cash, payment("CASH", 20, each(500, 501))])
    expect_refusal("2025-03-31", "payment CASH is listed more than once")
    expect read_file("ledger") is none

    first = payment("CASH-1", 20, 500)
    write_account([invoice_a], [first, payment("CASH-2", 20, 500)])
    posted = post_through("2025-03-31")
    expect not posted.contains("late fee")
    expect posted.ends_with(": 0.00 owed (was 0.00), 0.00 unapplied (was 0.00).\n")
  })
}

test "an invoice that's listed twice is refused" with scenarios {
  on_new_machine(() => {
    write_account([invoice_a, invoice_a], [])
    expect_refusal("2025-01-31", "invoice A is listed more than once")
  })
}

test "what's already posted may be listed again, but only once" with scenarios {
  on_new_machine(() => {
    cash = payment("CASH", 20, 500)
    write_account([invoice_a], [cash])
    expect post_through("2025-01-31").contains(": 500.00 owed")
    saved = read_file("ledger")

    write_account([invoice_a], [cash, cash])
    expect_refusal("2025-03-31", "payment CASH is listed more than once")

    write_account([invoice_a], [cash])
    expect not post_through("2025-01-31").contains("Entry")
    expect read_file("ledger") == saved
  })
}

test "an invoice and a payment may share an id" with scenarios {
  on_new_machine(() => {
    write_account([invoice_a], [payment("A", 20, 1000)])
    expect post_through("2025-03-31").contains(": 0.00 owed")
  })
}

test "a new id can't be empty, or have white space at either end" with scenarios {
  on_new_machine(() => {
    write_account([invoice_a], [payment("CHK-1", 20, 500)])
    expect post_through("2025-01-31").contains(": 500.00 owed")

    for id in ["CHK-1 ", " CHK-1", "CHK-1\t", "CHK-1\u{a0}", " ", ""] {
      fault = "id \"{id}\" is empty, or begins or ends with white space"
      write_account([], [payment(PaymentId(id), 20, 500)])
      expect_refusal("2025-01-31", "payment {fault}")
      write_account([Invoice { ..invoice_a, id: InvoiceId(id) }], [])
      expect_refusal("2025-01-31", "invoice {fault}")
    }

    write_account([], [payment(PaymentId(each("CHK 1", "chk-1")), 20, 500)])
    expect post_through("2025-01-31").contains(": 0.00 owed")
  })
}

test "an id with a zero-width space after it is another id" with scenarios {
  on_new_machine(() => {
    write_account([invoice_a], [payment("CHK-1", 20, 500)])
    expect post_through("2025-01-31").contains(": 500.00 owed")
    write_account([], [payment("CHK-1\u{200b}", 20, 500)])
    expect post_through("2025-01-31").contains(": 0.00 owed")
  })
}

// Saved before there was a rule for ids.
const ledger_with_odd_ids =
  `{"terms":{"pay_order":[],"late_fee":{"grace_days":0,"flat":0.00,"percent":0.0000},`
    + `"return_fee":0.00},"as_of":"2025-01-31",`
    + `"invoices":[{"id":"","issued":"2025-01-02","due":"2025-02-01","amount":100.00}],`
    + `"payments":[{"id":"C ","received":"2025-01-20","amount":100.00}],"returns":[],`
    + `"entries":[{"number":1,"issued":"2025-01-31","item":{"debt":{"invoice":""}},`
    + `"date":"2025-01-02","amount":100.00},{"number":2,"issued":"2025-01-31",`
    + `"item":{"receipt":"C "},"date":"2025-01-20","amount":100.00},{"number":3,`
    + `"issued":"2025-01-31","item":{"application":["C ",{"invoice":""}]},`
    + `"date":"2025-01-20","amount":100.00}]}`

test "an id that a ledger already holds can be listed, named and returned" with scenarios {
  on_new_machine(() => {
    write_file("ledger", ledger_with_odd_ids)
    shown = run_command("show ledger").stdout
    expect shown.lines().count(row => row.contains("  2025-01-31  ")) == 3
    expect shown.ends_with(": 0.00 owed, 0.00 unapplied.\n")

    write_account([invoice("", 2, 100)], [payment("C ", 20, 100)], Terms {})
    expect not post_through("2025-01-31").contains("Entry")

    write_file("advice", `[{"payment": "C ", "pays": [{"invoice": ""}]}]`)
    advised = run_command("remit ledger advice --on 2025-01-31")
    expect advised.exit_code == 0 and not advised.stdout.contains("Entry")
    expect run_command(`return ledger "C " --on 2025-02-03`).stdout.contains(": 100.00 owed")
  })
}
