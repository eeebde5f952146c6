// Commands that run at the same time, crash or lose their output.
import server/scenarios { check_all_or_nothing, check_concurrent, run_command, start_command }
import ../main { Request, with_fees, with_ledger }

// A race is slow to simulate, so requests that are much like another are left out.
type Racer = Request where it.is_raced

test "two commands at once act as if one ran after the other" (first: Racer, second: Racer)
    with scenarios {
  with_ledger(() => check_concurrent(first.arguments(), second.arguments()))
}

test "a waiver and any other command at once act as if one ran after the other" (other: Racer)
    with scenarios {
  with_fees(() => check_concurrent(Request.waive_late_fee.arguments(), other.arguments()))
}

test "two postings that start one ledger at once act as if one ran after the other" with scenarios {
  with_ledger(() => {
    check_concurrent("post new account --on 2025-01-31", "post new account --on 2025-02-24")
  })
}

test "whatever fails, a return is saved whole or not at all" with scenarios {
  with_ledger(() => check_all_or_nothing("return ledger CHK-101 --on 2025-02-24", reads: [
    "show ledger",
  ]))
}

test "whatever fails, advice is saved whole or not at all" with scenarios {
  with_ledger(() => check_all_or_nothing("remit ledger advice --on 2025-02-24", reads: [
    "show ledger",
  ]))
}

test "whatever fails, a waiver is saved whole or not at all" with scenarios {
  with_fees(() => check_all_or_nothing("waive ledger 17 --on 2025-02-25", reads: ["show ledger"]))
}

test "a return is kept even if its output is lost" with scenarios {
  with_ledger(() => {
    process = start_command("return ledger CHK-101 --on 2025-02-24")
    process.close_output()
    expect process.wait_for_exit(1m) == 3
    expect run_command("show ledger").stdout.contains("return fee on CHK-101")
  })
}
