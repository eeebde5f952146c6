// Fees that the clerk forgives, on the usual account. Day 38 is 02-07, and day 55 is 02-24.
import ./inputs { Waiver }
import ./journal { Entry }
import ./ledger { Ledger, Report }
import ./testing/samples {
  advice, check_p, check_q, day, discounted, line, notice, payment, posted,
}
import ./testing/stories

// P pays A and Q pays B, and then P is returned. If they name those invoices, entry 12 is A's late
// fee and entry 13 is P's return fee, each for 25.00, and 1050.00 is owed.
fn bounced(are_named: Bool = true) -> Ledger {
  named = [check_p([line("A")]), check_q([line("B")])]
  var ledger = posted(if are_named { named } else { [check_p(), check_q()] })
  _ = ledger.return_payment(notice("P", 55))
  ledger
}

fn both_waived() -> Ledger {
  var ledger = bounced()
  _ = ledger.waive(12, day(56))
  _ = ledger.waive(13, day(56))
  ledger
}

// Each new entry, with a minus sign if it's a reversal.
fn entries(report: Report) -> List<Text> {
  report.entries.map(entry => {
    what = match entry.item {
      :debt(debt) => stories.name_of(debt)
      :receipt(id) => "{id}"
      :application(id, debt) => "{id} pays {stories.name_of(debt)}"
      :discount(id) => "{id} discount"
      :waiver(fee) => "{stories.name_of(fee)} waived"
    }

    "{what} {if entry.reverses is none { entry.amount } else { -entry.amount }}"
  })
}

test "a waiver is one entry with the fee's date, and the fee is neither paid nor discounted" {
  var ledger = bounced()
  report = ledger.waive(13, day(56), "bank's error")
  expect report.entries == [
    Entry {
      number: 14,
      issued: day(56),
      item: :waiver(:return_fee("P")),
      date: day(55),
      amount: 25,
      reason: :waived(Waiver {
        fee: :return_fee("P"),
        date: day(56),
        clerk_reason: "bank's error",
      }),
    },
  ]
  expect report.before.owed == 1050 and report.after.owed == 1025
  fee = report.after.debts[3]
  expect fee.debt == :return_fee("P") and fee.amount == 25 and fee.waived == 25
  expect fee.paid == 0 and fee.discount == 0 and fee.owed == 0 and fee.days_overdue == 0
}

test "an unpaid invoice goes on drawing its later fees" {
  var ledger = bounced()
  report = ledger.waive(12, day(56))
  expect entries(report) == ["A late 38 waived 25.00"] and report.entries[0].date == day(38)
  expect report.after.owed == 1025

  later = ledger.post([], [], day(68))
  expect entries(later) == ["A late 68 25.00"] and later.after.owed == 1050
}

test "later money passes over waived fees" {
  var ledger = both_waived()
  expect ledger.balances.owed == 1000
  report = ledger.post([], [payment("W", 57, 1030)], day(57))
  expect entries(report) == ["W 1030.00", "W pays A 1000.00"]
  expect report.after.unapplied == 30 and report.after.owed == 0
}

test "a fee that falls due by the waiver's day is issued with it" {
  var ledger = bounced()
  report = ledger.waive(13, day(69))
  expect entries(report) == ["P fee waived 25.00", "A late 68 25.00"]
  expect report.after.owed == 1050 and report.after.as_of == day(69)
}

test "another return leaves waived fees alone" {
  var ledger = both_waived()
  report = ledger.return_payment(notice("Q", 57))
  expect entries(report)
    == ["B discount -30.00", "Q -1470.00", "Q pays B -1470.00", "B late 51 32.50", "Q fee 25.00"]
  expect report.after.owed == 2557.50
}

test "a refusal says what's wrong with the entry, and changes nothing" {
  var ledger = bounced()
  _ = ledger.waive(13, day(56))
  before = ledger

  // Entry 15 would be the late fee of day 68.
  for number in [0, -1, 15, 99, Int.min_value(), Int.max_value()] {
    expect ledger.waive(number, day(69)) fails :unknown_entry(number)
  }

  for number in [1, 2, 3, 4, 5, 6, 7, 8, 9, 10, 11, 14] {
    expect ledger.waive(number, day(69)) fails :not_a_fee(number)
  }

  expect ledger.waive(13, day(69), "again") fails :already_waived(13)
  expect ledger.waive(12, day(55)) fails :already_posted_through(_)
  expect ledger == before
}

test "a fee that was reversed can't be waived, but the one that took its place can" {
  var ledger = bounced(are_named: false)
  _ = ledger.remit([advice("Q", [line("B")])], day(56))
  expect ledger.journal.entries[15].amount == 25.45 and ledger.journal.entries[19].reverses == 16
  expect ledger.waive(16, day(56)) fails :entry_reversed(16)
  expect ledger.waive(20, day(56)) fails :not_a_fee(20)
  report = ledger.waive(23, day(56))
  expect entries(report) == ["A late 38 waived 25.00"] and report.after.owed == 1025
}

test "money that had paid a waived fee goes to the next debt, or is left unapplied" {
  var ledger = bounced()
  _ = ledger.post([], [payment("W", 56, 1030)], day(56))
  first = ledger.waive(12, day(57))
  expect entries(first) == [
    "W pays A late 38 -25.00",
    "W pays P fee -5.00",
    "A late 38 waived 25.00",
    "W pays P fee 25.00",
  ]
  expect first.after.owed == 0 and first.after.unapplied == 5

  second = ledger.waive(13, day(57))
  expect entries(second) == ["W pays P fee -25.00", "P fee waived 25.00"]
  expect second.after.unapplied == 30
}

test "money that a waiver frees can earn a discount, and remove a later fee" {
  var ledger = bounced()
  _ = ledger.post([discounted("C", 56, 100)], [payment("W", 57, 1123)], day(92))
  expect ledger.balances.owed == 37.41
  report = ledger.waive(13, day(92))
  expect entries(report).has("C discount 2.00") and entries(report).has("C late 92 -10.41")
  expect report.after.owed == 0 and report.after.unapplied == 0
}

test "a waiver follows its fee as that falls and rises, and is never owed" {
  var ledger = both_waived()
  lowered = ledger.post([], [payment("V", 33, 600)], day(57))
  expect entries(lowered) == [
    "A late 38 -25.00",
    "A late 38 waived -25.00",
    "V 600.00",
    "V pays A 600.00",
    "A late 38 16.00",
    "A late 38 waived 16.00",
  ]
  expect lowered.after.owed == 400
  expect lowered.entries[5].reason == ledger.journal.entries[13].reason
  expect ledger.waive(12, day(57)) fails :entry_reversed(12)
  expect ledger.waive(20, day(57)) fails :already_waived(20)

  raised = ledger.return_payment(notice("V", 58))
  expect entries(raised).last_items(3)
    == ["A late 38 25.00", "A late 38 waived 25.00", "V fee 25.00"]
  expect raised.after.owed == 1025
}

test "a waived fee that goes away leaves no credit, and is still waived if it comes back" {
  var ledger = both_waived()
  gone = ledger.post([], [payment("V", 33, 1000)], day(57))
  expect entries(gone)
    == ["A late 38 -25.00", "A late 38 waived -25.00", "V 1000.00", "V pays A 1000.00"]
  expect gone.after.owed == 0 and gone.after.unapplied == 0

  // Advice in between mustn't lose the waiver either.
  _ = ledger.remit([advice("V", [line("A")])], day(57))
  back = ledger.return_payment(notice("V", 58))
  expect entries(back).last_items(3) == ["A late 38 25.00", "A late 38 waived 25.00", "V fee 25.00"]
  expect back.after.owed == 1025
}
