// Remittances in an account file, and the command `remit`.
import server/scenarios { read_file, run_command }
import ../main {
  edit_account, expect_advice_fails, expect_failure, expect_refusal, on_new_machine, post_through,
  with_ledger, write_account,
}
import ../testing/samples { check_p, check_q, invoice_a, invoice_b, line }

test "a posting with a wrong remittance is refused, and makes no ledger" with scenarios {
  on_new_machine(() => {
    write_account([invoice_a, invoice_b], [check_q([line("Z")])])
    expect_refusal("2025-01-31", "payment Q names invoice Z, which isn't posted")
    write_account([invoice_a, invoice_b], [check_p([line("B")])])
    expect_refusal(
      "2025-01-31",
      "payment P names invoice B, which was issued after it was received",
    )
    write_account([invoice_a, invoice_b], [check_q([line("B"), line("B")])])
    expect_refusal("2025-01-31", "payment Q names invoice B more than once")
    write_account([invoice_a, invoice_b], [check_q([line("A", 0.01), line("B", 1470)])])
    expect_refusal("2025-01-31", "the lines of payment Q add up to more than its amount")
    write_account([invoice_a, invoice_b], [check_q([line("A", 7)])])
    edit_account(`"amount":7.00`, `"amount":0`)
    expect_failure(
      "post ledger account --on 2025-01-31",
      2,
      `the account file is invalid: "payments[0].pays[0].amount": must be more than 0`,
    )
    expect read_file("ledger") is none
  })
}

test "a remittance is saved, and an empty one adds nothing to the file" with scenarios {
  on_new_machine(() => {
    write_account([invoice_a, invoice_b], [check_p(), check_q([line("B")])])
    edit_account(`"amount":980.00`, `"amount":980.00,"pays":[]`)
    _ = post_through("2025-01-31")
    saved = read_file("ledger") else panic("the ledger was made")
    expect saved.contains(`{"id":"P","received":"2025-01-10","amount":980.00}`)
    expect saved.contains(`"amount":1470.00,"pays":[{"invoice":"B"}]}`)
  })
}

test "advice is kept, and its lines are printed" with scenarios {
  with_ledger(() => {
    expect run_command("return ledger CHK-101 --on 2025-02-24").exit_code == 0
    advised = run_command("remit ledger advice --on 2025-02-25")
    row = "\nCHK-102  invoice INV-2          1470.00\n"
    expect advised.exit_code == 0 and advised.stdout.contains(row)
    expect advised.stdout.ends_with(": 1050.00 owed (was 1080.45), 0.00 unapplied (was 0.00).\n")
    expect run_command("show ledger").stdout.contains(row)

    saved = read_file("ledger")
    expect not run_command("remit ledger advice --on 2025-02-25").stdout.contains("CHK-102")
    expect not post_through("2025-02-25").contains("CHK-102")
    expect read_file("ledger") == saved
  })
}

test "advice that's refused leaves the ledger as it was" with scenarios {
  on_new_machine(() => {
    good = `{"payment": "Q", "pays": [{"invoice": "B"}]}`
    expect_advice_fails([good], "2025-02-25", 2, `"ledger": no such file or folder`)
    write_account([invoice_a, invoice_b], [check_p(), check_q()])
    _ = post_through("2025-01-31")

    unknown = `{"payment": "P", "pays": [{"invoice": "Z"}]}`
    expect_advice_fails(
      [good, unknown],
      "2025-02-25",
      1,
      "payment P names invoice Z, which isn't posted",
    )
    expect_advice_fails([`{"payment": "X", "pays": []}`], "2025-02-25", 1, "there's no payment X")
    expect_advice_fails([good, good], "2025-02-25", 1, "payment Q is listed more than once")
    expect_advice_fails([good], "2025-01-30", 1, "the ledger is already posted through 2025-01-31")
    expect_advice_fails([good], "2205-02-25", 1, "2205-02-25 hasn't come yet")
    expect_advice_fails(
      [`{"payment": "Q"}`],
      "2025-02-25",
      2,
      `the advice file is invalid: "[0].pays": is needed`,
    )
  })
}
