// Mistyped years, in invoices, in payments and in `--on`.
import time { Date }
import server/scenarios { read_file, run_command, write_file }
import ../inputs { Discount, Invoice, Payment }
import ../ledger { Ledger }
import ../main {
  Request, expect_failure, expect_refusal, on_new_machine, post_through, write_account,
}
import ../terms { Terms }
import ../testing/samples { date_of, invoice_a }

const too_old = "over 20 years before the posting date"
const too_early = "is before 1970-01-01"

const mistyped_a = Invoice {
  id: "A",
  issued: date_of("0025-01-02"),
  due: date_of("0025-02-01"),
  amount: 1000,
}

// An invoice for 100.00 that's due on the day that it's issued.
fn due_at_once(date: Str) -> Invoice {
  Invoice { id: "A", issued: date_of(date), due: date_of(date), amount: 100 }
}

test "a year that's typed as 0025 is refused" with scenarios {
  on_new_machine(() => {
    write_account([mistyped_a], [])
    expect_refusal("2025-01-31", "invoice A is issued on 0025-01-02, {too_old}")
    write_account([invoice_a], [Payment { id: "P", received: date_of("0025-03-20"), amount: 1000 }])
    expect_refusal("2025-03-31", "payment P is received on 0025-03-20, {too_old}")
  })
}

test "an invoice may be from the start of the 20th year back" with scenarios {
  on_new_machine(() => {
    write_account([due_at_once("2005-01-01")], [], Terms {})
    expect post_through("2025-12-31").contains(": 100.00 owed")
  })
}

test "an older invoice has to be posted through an earlier date" with scenarios {
  on_new_machine(() => {
    write_account([due_at_once("2004-12-31")], [], Terms {})
    expect_refusal("2025-01-01", "invoice A is issued on 2004-12-31, {too_old}")
    expect post_through("2024-12-31").contains(": 100.00 owed")
  })
}

test "what a ledger holds is never too old to list again or to return" with scenarios {
  on_new_machine(() => {
    invoice = due_at_once("2000-01-10")
    check = Payment { id: "P", received: invoice.issued, amount: 100 }
    write_account([invoice], [check], Terms { return_fee: 25 })
    _ = post_through("2000-01-31")
    expect not post_through("2025-01-31").contains("Entry")
    expect run_command("return ledger P --on 2025-02-01").stdout.contains(": 125.00 owed")
  })
}

// Saved before there was a limit on an invoice's age.
const ledger_with_year_25 =
  `{"terms":{"pay_order":[],"late_fee":{"grace_days":0,"flat":0.00,"percent":0.0000},`
    + `"return_fee":0.00},"as_of":"2025-01-31",`
    + `"invoices":[{"id":"A","issued":"0025-01-02","due":"0025-02-01","amount":1000.00}],`
    + `"payments":[],"returns":[],"entries":[{"number":1,"issued":"2025-01-31",`
    + `"item":{"debt":{"invoice":"A"}},"date":"0025-01-02","amount":1000.00}]}`

test "a ledger that already holds a mistyped year loads, and may list it again" with scenarios {
  on_new_machine(() => {
    write_file("ledger", ledger_with_year_25)
    shown = run_command("show ledger").stdout
    expect shown.contains("1  2025-01-31  0025-01-02  1000.00  invoice A\n\n")
    expect shown.ends_with(": 1000.00 owed, 0.00 unapplied.\n")

    write_account([mistyped_a], [], Terms {})
    expect not post_through("2025-02-28").contains("Entry")
  })
}

test "a due date and a deadline that are years too late are accepted" with scenarios {
  discount = Discount { percent: 2, deadline: date_of("2052-01-12") }
  mistyped = Invoice { ..invoice_a, due: date_of("2052-02-01"), discount }
  on_new_machine(() => {
    write_account([mistyped], [Payment { id: "P", received: date_of("2025-06-30"), amount: 980 }])
    posted = post_through("2025-06-30")
    expect posted.contains(" 20.00  discount on A\n") and not posted.contains("late fee")
    expect posted.contains(": 0.00 owed")
  })
}

test "a ledger can't be started in the year 0025" with scenarios {
  on_new_machine(() => {
    write_account([mistyped_a], [])
    expect_refusal("0025-01-06", "0025-01-06 {too_early}")
    expect read_file("ledger") is none
  })
}

test "the first day to post through is 1970-01-01" with scenarios {
  on_new_machine(() => {
    write_account([due_at_once("1969-12-31")], [], Terms {})
    expect_refusal("1969-12-31", "1969-12-31 {too_early}")
    expect post_through("1970-01-01").contains(": 100.00 owed")
  })
}

test "the library can start a ledger in the year 0025, and the command can show it" with scenarios {
  date = Date { year: 25, month: 1, day: 6 }
  var early = Ledger.new(Terms {}, date)
  _ = early.post([Invoice { id: "A", issued: date, due: date, amount: 100 }], [], date)
  on_new_machine(() => {
    write_file("ledger", early.save())
    shown = run_command("show ledger").stdout
    expect shown.ends_with("As of 0025-01-06: 100.00 owed, 0.00 unapplied.\n")
  })
}

type PastYear = Int where 0 <= it <= 2024

test "no command acts on a day before 1970, and none refuses a later one as too early" (
  year: PastYear,
  drawn: Date,
) with scenarios {
  set_time_limit(120s)
  date = Date { year, month: drawn.month, day: min(drawn.day, 28) }
  on_new_machine(() => {
    write_file("account", `{"terms": {}}`)
    write_file("more", `{}`)
    write_file("advice", "[]")

    // The ledger is no later than that day, so it has no reason of its own to refuse.
    if each(true, false) { write_file("ledger", Ledger.new(Terms {}, date).save()) }
    for request in Request.all.filter(each => each.template.contains("--on")) {
      arguments = "{request.arguments().cut_text("--on").0}--on {date}"
      if year < 1970 {
        expect_failure(arguments, 1, "{date} {too_early}")
      } else {
        expect not run_command(arguments).stderr.contains(too_early)
      }
    }

    if year >= 1970 {
      expect run_command("show ledger").stdout.starts_with("As of {date}:")
    }
  })
}
