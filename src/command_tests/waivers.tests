// The command `waive`.
import server/scenarios { run_command }
import ../main { expect_failure, on_new_machine, post_through, remit_on, with_fees, write_account }
import ../testing/samples { advice, check_p, check_q, invoice_a, invoice_b, line }

// Entry 12 is then the late fee on A, and entry 13 is the return fee on P.
fn return_named_check() {
  write_account([invoice_a, invoice_b], [check_p([line("A")]), check_q([line("B")])])
  _ = post_through("2025-01-31")
  expect run_command("return ledger P --on 2025-02-24").stdout.contains(": 1050.00 owed")
}

test "a waiver is kept, and shown with its reason" with scenarios {
  on_new_machine(() => {
    return_named_check()
    waived = run_command(`waive ledger 13 --on 2025-02-25 --reason "bank's error"`)
    expect waived.exit_code == 0
    expect waived.stdout.ends_with(": 1025.00 owed (was 1050.00), 0.00 unapplied (was 0.00).\n")
    for text in [waived.stdout, run_command("show ledger").stdout] {
      expect text.contains(" 25.00  waiver of return fee on P\n\n")
      expect text.contains("  The clerk waived it on 2025-02-25 (bank's error).\n")
      expect text.lines().any(row => {
        row.words().list().join(" ") == "return fee on P 2025-02-24 25.00 0.00 0.00 0.00 waived"
      })
    }
  })
}

test "a waiver that's refused leaves the ledger as it was" with scenarios {
  on_new_machine(() => {
    expect_failure("waive ledger 13 --on 2025-02-25", 2, `"ledger": no such file or folder`)
    return_named_check()
    expect_failure("waive ledger 0 --on 2025-02-25", 1, "there's no entry 0")
    expect_failure("waive ledger 99 --on 2025-02-25", 1, "there's no entry 99")
    expect_failure("waive ledger 1 --on 2025-02-25", 1, "entry 1 doesn't charge a fee")
    expect_failure("waive ledger 9 --on 2025-02-25", 1, "entry 9 doesn't charge a fee")
    expect_failure(
      "waive ledger 13 --on 2025-02-23",
      1,
      "the ledger is already posted through 2025-02-24",
    )
    expect_failure("waive ledger 13 --on 2205-02-25", 1, "2205-02-25 hasn't come yet")
    expect run_command("waive ledger twelve --on 2025-02-25").exit_code == 2

    expect run_command("waive ledger 13 --on 2025-02-25").exit_code == 0
    expect_failure(
      "waive ledger 13 --on 2025-02-25",
      1,
      "the fee that entry 13 charges is already waived",
    )
    expect_failure("waive ledger 14 --on 2025-02-25", 1, "entry 14 doesn't charge a fee")
  })
}

test "an entry that advice reversed can't be waived" with scenarios {
  with_fees(() => {
    expect run_command("remit ledger advice --on 2025-02-25").exit_code == 0
    expect_failure("waive ledger 16 --on 2025-02-25", 1, "entry 16 has been reversed")
    expect_failure("waive ledger 20 --on 2025-02-25", 1, "entry 20 doesn't charge a fee")
    expect run_command("waive ledger 23 --on 2025-02-25").stdout.contains(": 1025.00 owed")
  })
}

test "a waiver stays with its own fee, as advice moves a fee between invoices" with scenarios {
  on_new_machine(() => {
    write_account([invoice_a, invoice_b], [check_p(), check_q()])
    _ = post_through("2025-01-31")
    expect run_command("return ledger P --on 2025-02-24").exit_code == 0
    expect run_command("waive ledger 16 --on 2025-02-24").stdout.contains(": 1055.00 owed")

    moved = remit_on("2025-02-25", advice("Q", [line("B")]))
    expect moved.contains("-25.45  reverses 16: late fee of 2025-02-20 on B\n")
    expect moved.contains("-25.45  reverses 18: waiver of late fee of 2025-02-20 on B\n")
    expect moved.contains("charges 25.00 as the late fee of 2025-02-07 on A:\n")
    expect moved.contains(": 1050.00 owed") and not moved.contains("credits")

    back = remit_on("2025-02-25", advice("Q", []))
    expect back.contains("charges 25.45 as the late fee of 2025-02-20 on B:\n")
    expect back.contains(
      "waiver of late fee of 2025-02-20 on B:\n  The clerk waived it on 2025-02-24.\n"
    )
    expect back.contains(": 1055.00 owed")
  })
}
