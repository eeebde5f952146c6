// What a command says, and exits with, when it can't do as it's asked.
import server/scenarios { read_file, write_file }
import ../main { expect_failure, with_ledger }

test "a request that can't be carried out changes nothing" with scenarios {
  with_ledger(() => {
    expect_failure("return ledger CHK-9 --on 2025-02-24", 1, "there's no payment CHK-9")
    expect_failure("return ledger CHK-101 --on 2205-02-24", 1, "2205-02-24 hasn't come yet")
    expect_failure(
      "post ledger account --on 2025-01-30",
      1,
      "the ledger is already posted through 2025-01-31",
    )
    expect_failure(
      "post ledger more --on 2025-02-01",
      1,
      "payment CHK-103 is received after the posting date",
    )
    expect_failure("post new more --on 2025-02-20", 1, "a new ledger needs terms")
    expect read_file("new") is none
    write_file("other", `{"terms": {"return_fee": 30}}`)
    expect_failure(
      "post ledger other --on 2025-02-24",
      1,
      "these terms differ from the ledger's, which can't be changed",
    )
  })
}

test "a file that's missing or isn't right is refused" with scenarios {
  with_ledger(() => {
    expect_failure("return nowhere CHK-101 --on 2025-02-24", 2, `"nowhere": no such file or folder`)
    write_file("bad", `{"payments": [{"id": "P", "received": "2025-01-01", "amount": -1}]}`)
    expect_failure(
      "post ledger bad --on 2025-02-24",
      2,
      `the account file is invalid: "payments[0].amount": must be more than 0`,
    )
    write_file("bad", `{"payments": [{"id": "P", "received": "2025-01-01", "amount": 1.005}]}`)
    expect_failure(
      "post ledger bad --on 2025-02-24",
      2,
      `the account file is invalid: "payments[0].amount": must have at most 2 digits after the point`,
    )
    write_file("bad", `{"terms": {"retrun_fee": 25}}`)
    expect_failure(
      "post ledger bad --on 2025-02-24",
      2,
      `the account file is invalid: "terms": line 1: retrun_fee isn't allowed here. Did you mean return_fee?`,
    )
    write_file("ledger", "\{")
    expect_failure(
      "post ledger account --on 2025-02-24",
      2,
      `the ledger is damaged: must be JSON, but ends too soon`,
    )
  })
}
