import ./inputs { Return }
import ./terms { LateFee, Terms }
import ./testing/samples {
  advice, day, discounted, invoice, line, naming, notice, payment, redeposit, spaces,
}

test "a return's statement has the corrections, the reasons and what's now owed" {
  var ledger =
    Ledger.new(Terms { late_fee: LateFee { flat: 5, percent: 1.5 }, return_fee: 25 }, day(1))
  invoices = [invoice("old", 1, 10), discounted("A", 2, 100), invoice("B", 3, 98)]
  _ = ledger.post(
    invoices,
    [payment("O", 1, 10), payment("P", 10, 98), payment("Q", 24, 98)],
    day(35),
  )
  report = ledger.return_payment(Return { ..notice("P", 35), bank_reason: "no funds" })
  expect of_report(report) == """
    Entry  Issued      Dated       Amount  For
       11  2025-02-04  2025-01-02   -2.00  reverses 5: discount on A
       12  2025-02-04  2025-01-10  -98.00  reverses 7: payment P
       13  2025-02-04  2025-01-10  -98.00  reverses 8: P applied to invoice A
       14  2025-02-04  2025-01-24  -98.00  reverses 10: Q applied to invoice B
       15  2025-02-04  2025-01-24   98.00  Q applied to invoice A
       16  2025-02-04  2025-02-02    5.03  late fee of 2025-02-02 on A
       17  2025-02-04  2025-02-03    6.47  late fee of 2025-02-03 on B
       18  2025-02-04  2025-02-04   25.00  return fee on P

    Entry 11 takes back the 2.00 discount on A:
      Good money covered 0.00 of the 98.00 needed by 2025-01-12.
      98.00 of P had reached it in time, but that payment was returned.
    Entry 16 charges 5.03 as the late fee of 2025-02-02 on A:
      It was due on 2025-02-01, and 2.00 was still unpaid. The fee is 5.00 plus 1.5% of that.
      98.00 of P had reached it before this fee, but that payment was returned.
    Entry 17 charges 6.47 as the late fee of 2025-02-03 on B:
      It was due on 2025-02-02, and 98.00 was still unpaid. The fee is 5.00 plus 1.5% of that.
      98.00 of Q had reached it before this fee, but now goes elsewhere.
    Entry 18 charges 25.00 as the return fee on P:
      The bank returned it unpaid on 2025-02-04 (no funds).

    Debt                         Due         Amount  Discount   Paid   Owed
    invoice A                    2025-02-01  100.00      0.00  98.00   2.00  reopened, 3 days overdue
    invoice B                    2025-02-02   98.00      0.00   0.00  98.00  reopened, 2 days overdue
    late fee of 2025-02-02 on A  2025-02-02    5.03      0.00   0.00   5.03  2 days overdue
    late fee of 2025-02-03 on B  2025-02-03    6.47      0.00   0.00   6.47  1 day overdue
    return fee on P              2025-02-04   25.00      0.00   0.00  25.00

    Payment  Amount  Applied  Unapplied
    P         98.00     0.00       0.00  returned 2025-02-04 (no funds)

    As of 2025-02-04: 136.50 owed (was 0.00), 0.00 unapplied (was 0.00).

    """
}

test "an empty ledger shows only its totals" {
  expect of_ledger(Ledger.new(Terms {}, day(1))) == "As of 2025-01-01: 0.00 owed, 0.00 unapplied.\n"
}

test "an id, or a bank's or a clerk's words, can't add a line or control the terminal" {
  var ledger = Ledger.new(Terms { return_fee: 25 }, day(1))
  check = naming(payment("P\nforged", 1, 1), [line("A\nforged")])
  _ = ledger.post([invoice("A\nforged", 1, 1)], [check], day(1))
  _ = ledger.return_payment(Return { ..notice("P\nforged", 1), bank_reason: "\u{1b}[2J\nforged" })
  _ = ledger.waive(ledger.journal.entries.size, day(1), "\u{1b}[2J\nforged")
  text = of_ledger(ledger)
  expect not text.contains("\nforged") and not text.contains("\u{1b}")
}

test "a payment that was itself late isn't said to have come in time" {
  var ledger = Ledger.new(Terms { late_fee: LateFee { flat: 5, repeat_days: 30 } }, day(1))
  _ = ledger.post([invoice("A", 1, 100)], [payment("P", 40, 105)], day(70))
  text = of_report(ledger.return_payment(notice("P", 70)))
  expect not text.contains("in time")
  expect text.contains("100.00 of P had reached it before this fee, but that payment was returned.")
}

// Q pays A a second time, and R has money left over.
fn paid_twice() -> Ledger {
  var ledger = Ledger.new(Terms {}, day(1))
  payments = [
    naming(payment("P", 2, 100), [line("A")]),
    naming(payment("Q", 3, 100), [line("A"), line("B", 40)]),
    naming(payment("R", 3, 500), [line("C", 10)]),
    payment("S", 4, 1),
  ]
  invoices = [invoice("A", 1, 100), invoice("B", 1, 100), invoice("C", 1, 100)]
  _ = ledger.post(invoices, payments, day(5))
  ledger
}

test "a ledger shows each payment's lines, and what they took" {
  expect of_ledger(paid_twice()).ends_with("""

    Payment  Names      Amount    Took
    P        invoice A          100.00
    Q        invoice A            0.00
    Q        invoice B   40.00   40.00
    R        invoice C   10.00   10.00

    As of 2025-01-05: 0.00 owed, 401.00 unapplied.

    """)
}

test "a report shows only the payments whose lines, or what they took, changed" {
  var ledger = paid_twice()
  expect not of_report(ledger.post([], [], day(5))).contains("Names")
  expect of_report(ledger.return_payment(notice("P", 5))).ends_with("""

    Payment  Names      Amount   Took
    P        invoice A           0.00
    Q        invoice A          60.00
    Q        invoice B   40.00  40.00

    As of 2025-01-05: 0.00 owed (was 0.00), 301.00 unapplied (was 401.00).

    """)
}

test "a report says when a payment no longer has lines, even if no money moves" {
  var ledger = paid_twice()
  expect of_report(ledger.remit([advice("P", [])], day(5))).contains("\nP        no invoice\n")
}

test "a waiver's statement has its entry, the clerk's reason and the waived fee" {
  var ledger = Ledger.new(Terms { late_fee: LateFee { flat: 5, repeat_days: 30 } }, day(1))
  _ = ledger.post([invoice("A", 1, 100)], [], day(62))
  expect of_report(ledger.waive(2, day(63), "first slip")) == """
    Entry  Issued      Dated       Amount  For
        4  2025-03-04  2025-02-01    5.00  waiver of late fee of 2025-02-01 on A

    Entry 4 credits 5.00 as the waiver of late fee of 2025-02-01 on A:
      The clerk waived it on 2025-03-04 (first slip).

    Debt                         Due         Amount  Discount  Paid    Owed
    invoice A                    2025-01-31  100.00      0.00  0.00  100.00  32 days overdue
    late fee of 2025-02-01 on A  2025-02-01    5.00      0.00  0.00    0.00  waived
    late fee of 2025-03-03 on A  2025-03-03    5.00      0.00  0.00    5.00  1 day overdue

    As of 2025-03-04: 105.00 owed (was 110.00), 0.00 unapplied (was 0.00).

    """

  // The first fee is now closed, and doesn't change.
  next = of_report(ledger.waive(3, day(63)))
  expect next.contains("  The clerk waived it on 2025-03-04.\n") and not next.contains("2025-02-01")

  // The reason is still shown once the fees are gone.
  _ = ledger.post([], [payment("P", 2, 100)], day(63))
  expect of_ledger(ledger).contains("(first slip)")
}

// All that's printed as a check and its redeposit are returned, and any fee is waived.
fn printed_with(reason: Text?, has_fee: Bool) -> List<Text> {
  var ledger = Ledger.new(Terms { return_fee: if has_fee { 25 } else { 0 } }, day(1))
  _ = ledger.post([], [payment("P", 1, 100)], day(1))
  first = ledger.return_payment(Return { ..notice("P", 2), bank_reason: reason })
  _ = ledger.post([], [redeposit("P2", 3, 100, "P")], day(3))
  second = ledger.return_payment(Return { ..notice("P2", 4), bank_reason: reason })
  if has_fee { _ = ledger.waive(3, day(5), reason) }
  [of_report(first), of_report(second), of_ledger(Ledger.load(ledger.save()))]
}

test "the bank's words are printed for every return" (drawn: Text, has_fee: Bool) {
  words = "{drawn.chars.filter(c => not c.is_unsafe_to_print()).map(c => "{c}").join("")}!"
  [first, second, shown] = printed_with(words, has_fee)[..] else panic("there are three")
  for text in [first, shown] { expect text.contains("  returned 2025-01-02 ({words})\n") }
  for text in [second, shown] { expect text.contains("  returned 2025-01-04 ({words})\n") }
}

test "white space alone is no reason, wherever it would be printed" (
  picks: List<u8>,
  has_fee: Bool,
) {
  all = spaces.char_list()
  blank = picks.map(at => "{all[Int(at) % all.size]}").join("")
  expect printed_with(blank, has_fee) == printed_with(none, has_fee)
}
