// What a command says, and exits with, when it can't do as it's asked.
import server/scenarios { read_file, write_file }
import ../inputs { Invoice, Payment }
import ../main {
  expect_advice_fails, expect_failure, expect_refusal, on_new_machine, post_through, with_ledger,
  write_account,
}
import ../testing/samples { date_of, invoice_a, line, naming, payment }

test "a request that can't be carried out changes nothing" with scenarios {
  with_ledger(() => {
    expect_failure("return ledger CHK-9 --on 2025-02-24", 1, "there's no payment CHK-9")
    expect_failure("return ledger CHK-101 --on 2205-02-24", 1, "2205-02-24 hasn't come yet")
    expect_failure(
      "post ledger account --on 2025-01-30",
      1,
      "the ledger is already posted through 2025-01-31",
    )
    expect_failure(
      "post ledger more --on 2025-02-01",
      1,
      "payment CHK-103 is received after the posting date",
    )
    expect_failure("post new more --on 2025-02-20", 1, "a new ledger needs terms")
    expect read_file("new") is none
    write_file("other", `{"terms": {"return_fee": 30}}`)
    expect_failure(
      "post ledger other --on 2025-02-24",
      1,
      "these terms differ from the ledger's, which can't be changed",
    )
  })
}

test "a file that's missing or isn't right is refused" with scenarios {
  with_ledger(() => {
    expect_failure("return nowhere CHK-101 --on 2025-02-24", 2, `"nowhere": no such file or folder`)
    write_file("bad", `{"payments": [{"id": "P", "received": "2025-01-01", "amount": -1}]}`)
    expect_failure(
      "post ledger bad --on 2025-02-24",
      2,
      `the account file is invalid: "payments[0].amount": must be more than 0`,
    )
    write_file("bad", `{"payments": [{"id": "P", "received": "2025-01-01", "amount": 1.005}]}`)
    expect_failure(
      "post ledger bad --on 2025-02-24",
      2,
      `the account file is invalid: "payments[0].amount": must have at most 2 digits after the point`,
    )
    write_file("bad", `{"terms": {"retrun_fee": 25}}`)
    expect_failure(
      "post ledger bad --on 2025-02-24",
      2,
      `the account file is invalid: "terms": line 1: retrun_fee isn't allowed here. Did you mean return_fee?`,
    )
    write_file("ledger", "\{")
    expect_failure(
      "post ledger account --on 2025-02-24",
      2,
      `the ledger is damaged: must be JSON, but ends too soon`,
    )
  })
}

test "a posting with many faults is refused for the first that's checked" with scenarios {
  on_new_machine(() => {
    write_account([invoice_a], [])
    _ = post_through("2025-01-31")

    other_a = Invoice { ..invoice_a, amount: 999 }
    w = naming(payment("W", 20, 1), [line("Z")])
    v = Payment { id: "V", received: date_of("2004-12-31"), amount: 1 }
    y = payment("Y", 20, 1)
    write_account([other_a], [w, v, y, y, payment("X ", 20, 1)])
    expect_refusal("2025-01-30", "the ledger is already posted through 2025-01-31")
    expect_refusal("2025-01-31", `payment id "X " is empty, or begins or ends with white space`)
    write_account([other_a], [w, v, y, y])
    expect_refusal("2025-01-31", "payment Y is listed more than once")
    write_account([other_a], [w, v])
    expect_refusal(
      "2025-01-31",
      "payment V is received on 2004-12-31, over 20 years before the posting date",
    )
    write_account([other_a], [w])
    expect_refusal("2025-01-31", "invoice A is already posted, with other details")
    write_account([], [w])
    expect_refusal("2025-01-31", "payment W names invoice Z, which isn't posted")
  })
}

test "advice is refused for its date, then for its file, and then for having no ledger"
    with scenarios {
  on_new_machine(() => {
    slip = `{"payment": "Q", "pays": [{"invoice": "B", "amount": "1.470"}]}`
    expect_advice_fails([slip], "1969-12-31", 1, "1969-12-31 is before 1970-01-01")
    expect_advice_fails(
      [slip],
      "2025-01-31",
      2,
      `the advice file is invalid: "[0].pays[0].amount": must have at most 2 digits after the point`,
    )
    mended = slip.replace("1.470", "1470")
    expect_advice_fails([mended], "2025-01-31", 2, `"ledger": no such file or folder`)
    expect read_file("ledger") is none
  })
}
