// What the reason for a late fee says when money moves to another invoice, or is returned.
import server/scenarios { run_command }
import ../main { on_new_machine, post_through, remit_on, write_account }
import ../terms { LateFee, Terms }
import ../testing/samples { advice, check_q, invoice_a, invoice_b, line, payment, usual_terms }

const q_moved = "  1000.00 of Q had reached it before this fee, but now goes elsewhere."

// Q has moved to A, so B loses its discount and draws two fees. Returns what's printed after the
// first sentence of each fee's reason.
fn expect_b_reopened(statement: Str) -> List<Text> {
  expect statement.contains("takes back the 30.00 discount on B:\n")
  expect statement.contains(": 1080.90 owed")
  rows = statement.lines()
  ["2025-02-20", "2025-03-22"].map(date => {
    at = rows.find_where(row => row.ends_with("charges 25.45 as the late fee of {date} on B:"))
      else panic("the fee was charged")
    copy rows[at + 2]
  })
}

test "an invoice that's posted late moves a check, which only the first new fee names"
    with scenarios {
  on_new_machine(() => {
    write_account([invoice_b], [check_q()])
    expect post_through("2025-01-31").contains(": 0.00 owed")
    write_account([invoice_a], [])
    expect expect_b_reopened(post_through("2025-03-31")) == [q_moved, ""]
  })
}

test "advice moves a check, which each new fee names" with scenarios {
  on_new_machine(() => {
    write_account([invoice_a, invoice_b], [check_q([line("B")])])
    expect post_through("2025-01-31").contains(": 1000.00 owed")
    expect expect_b_reopened(remit_on("2025-03-31", advice("Q", []))) == [q_moved, q_moved]
  })
}

test "a flat fee keeps its first reason, though a return changes what was unpaid" with scenarios {
  terms = Terms { ..usual_terms, late_fee: LateFee { ..usual_terms.late_fee, percent: 0 } }
  on_new_machine(() => {
    write_account([invoice_a], [payment("P", 20, 980)], terms)
    expect post_through("2025-02-10").contains(": 30.00 owed")
    returned = run_command("return ledger P --on 2025-02-10").stdout
    expect not returned.cut_text("\nDebt ").0.contains("late fee")
    expect returned.contains(": 1035.00 owed")
    expect run_command("show ledger").stdout.contains(" and 20.00 was still unpaid.")
  })
}
