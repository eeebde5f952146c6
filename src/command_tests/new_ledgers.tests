// `post` says when it starts a ledger, in case its name was mistyped.
import server/scenarios { read_file, run_command }
import ../main { Request, on_new_machine, with_ledger, write_account }
import ../testing/samples { check_q, invoice_b }

test "a posting says when it starts a ledger" with scenarios {
  on_new_machine(() => {
    write_account([invoice_b], [])
    expect run_command("post ledger.json account --on 2025-01-14").stdout == ""
    expect run_command("post ledger.json account --on 2025-01-20").stdout == """
      Started a new ledger: ledger.json

      Entry  Issued      Dated        Amount  For
          1  2025-01-20  2025-01-15  1500.00  invoice B

      Debt       Due          Amount  Discount  Paid     Owed
      invoice B  2025-02-14  1500.00      0.00  0.00  1500.00

      As of 2025-01-20: 1500.00 owed (was 0.00), 0.00 unapplied (was 0.00).

      """

    write_account([], [check_q()])
    stray = run_command("post ledgr.json account --on 2025-01-31").stdout
    expect stray.starts_with("Started a new ledger: ledgr.json\n\nEntry ")
    meant = run_command("post ledger.json account --on 2025-01-31").stdout
    expect meant.starts_with("Entry ") and meant.contains(": 0.00 owed")
  })
}

test "a new ledger's name is printed as it was given, but can't add a line" with scenarios {
  (name, printed) =
    each(("././/new", "././/new"), ("Müller & Co", "Müller & Co"), ("a\nb", "a\u{fffd}b"))
  with_ledger(() => {
    posted = run_command("post '{name}' account --on 2025-01-31")
    expect posted.stdout.starts_with("Started a new ledger: {printed}\n\n")
  })
}

table LedgerName | path: Str {
  meant          | "ledger"
  mistyped       | "ledgr"
  dotted         | "./ledger"
  spaced         | "my ledger"
}

test "a command says that it started a ledger just if it did" (steps: [(Request, LedgerName); 6])
    with scenarios {
  set_time_limit(120s)
  with_ledger(() => {
    for (request, name) in steps {
      file = name.path.trim_prefix("./")
      was_there = read_file(file) is not none
      output = run_command(request.arguments(name.path)).stdout
      if not was_there and read_file(file) is not none {
        expect output.starts_with("Started a new ledger: {name.path}\n\nEntry ")
      } else {
        expect not output.contains("Started")
      }
    }
  })
}
