// The command `return`, and how the reason for a return or a waiver is printed.
import server/scenarios { run_command }
import ../main { expect_failure, on_new_machine, post_through, with_ledger, write_account }
import ../testing/samples { check_p, invoice_a, redeposit }

test "a return is unwound once, and its entries are kept" with scenarios {
  with_ledger(() => {
    unwound = run_command("return ledger CHK-101 --on 2025-02-24 --reason NSF")
    expect unwound.exit_code == 0 and unwound.stdout.contains("unpaid on 2025-02-24 (NSF).")
    expect unwound.stdout.ends_with(
      "As of 2025-02-24: 1080.45 owed (was 0.00), 0.00 unapplied (was 0.00).\n"
    )
    expect_failure(
      "return ledger CHK-101 --on 2025-02-25",
      1,
      "payment CHK-101 was already returned on 2025-02-24",
    )
    shown = run_command("show ledger").stdout
    expect shown.contains("980.00  payment CHK-101")
      and shown.contains("reverses 3: payment CHK-101")
  })
}

// Posts A and P, and returns P. Entry 8 is then the return fee.
fn return_p(reason: Str) -> Text {
  write_account([invoice_a], [check_p()])
  _ = post_through("2025-01-31")
  run_command("return ledger P --on 2025-02-03 --reason '{reason}'").stdout
}

fn has_row(text: Str, id: Str, ending: Str) -> Bool {
  text.lines().any(row => row.starts_with("{id} ") and row.ends_with(ending))
}

test "a returned payment's row gives the bank's reason, fee or no fee" with scenarios {
  on_new_machine(() => {
    _ = return_p("insufficient funds")
    write_account([], [redeposit("P2", 35, 980, "P")])
    _ = post_through("2025-02-04")

    returned = run_command(`return ledger P2 --on 2025-02-05 --reason "account closed"`).stdout
    shown = run_command("show ledger").stdout
    for text in [returned, shown] {
      expect has_row(text, "P2", "returned 2025-02-05 (account closed)")
      expect text.contains(": 1025.00 owed") and not text.contains("return fee on P2")
    }

    expect has_row(shown, "P", "returned 2025-02-03 (insufficient funds)")
  })
}

test "a reason that's empty or all white space prints as if none was given" with scenarios {
  on_new_machine(() => {
    returned = return_p("")
    expect has_row(returned, "P", "returned 2025-02-03")
    expect returned.contains(
      "Entry 8 charges 25.00 as the return fee on P:\n  The bank returned it unpaid on 2025-02-03.\n"
    )
    waived = run_command(`waive ledger 8 --on 2025-02-04 --reason " "`).stdout
    expect waived.contains("\n  The clerk waived it on 2025-02-04.\n")
    expect waived.contains(": 1000.00 owed")
  })
}
