// Worked examples of what a call issues and reports.
import ./money { Money, Rate, TooLarge }
import ./reasons { LostMoney, MissedDiscount, Overdue, Reason }
import ./terms { LateFee }
import ./testing/samples { day, discounted, invoice, notice, payment, three_invoices }
import ./testing/stories

test "a return loses two discounts and makes three invoices late" {
  var ledger = three_invoices()
  report = ledger.return_payment(notice("P", 55))
  expect report.before.owed == 0 and report.after.owed == 129.02
  expect report.after.debts.map(each => {
    "{stories.name_of(each.debt)}: {each.paid} paid, {each.owed} owed, {each.days_overdue} days"
  })
    == [
      "A: 100.00 paid, 0.00 owed, 0 days",
      "B: 98.00 paid, 2.00 owed, 10 days",
      "C: 0.00 paid, 100.00 owed, 5 days",
      "A late 32: 0.00 paid, 0.02 owed, 23 days",
      "B late 46: 0.00 paid, 1.00 owed, 9 days",
      "C late 51: 0.00 paid, 1.00 owed, 4 days",
      "P fee: 0.00 paid, 25.00 owed, 0 days",
    ]
  expect report.entries.all(entry => entry.after_return_of == "P" and entry.issued == day(55))
}

test "each new charge names the money that it lost" {
  var ledger = three_invoices()
  reasons = ledger.return_payment(notice("P", 55)).entries.filter_map(entry => entry.reason)
  bounced = LostMoney { payment: "P", amount: 98, was_returned: true }
  moved = LostMoney { payment: "Q", amount: 98, was_returned: false }
  also_moved = LostMoney { payment: "R", amount: 100, was_returned: false }
  expected: List<Reason> = [
    :missed_discount(MissedDiscount { deadline: day(11), needed: 98, paid: 0, lost: [bounced] }),
    :missed_discount(MissedDiscount { deadline: day(25), needed: 98, paid: 0, lost: [moved] }),
    :overdue(Overdue { due: day(31), unpaid: 2, flat: 0, percent: 1, lost: [bounced] }),
    :overdue(Overdue { due: day(45), unpaid: 100, flat: 0, percent: 1, lost: [moved] }),
    :overdue(Overdue { due: day(50), unpaid: 100, flat: 0, percent: 1, lost: [also_moved] }),
    :returned(notice("P", 55)),
  ]
  expect reasons == expected
}

test "a discount that other good money earns in time needs no correction" {
  var ledger = Ledger.new(Terms {}, day(1))
  _ = ledger.post([discounted("A", 1, 100)], [payment("P", 2, 98), payment("Q", 11, 98)], day(40))
  report = ledger.return_payment(notice("P", 40))
  expect report.entries.all(entry => entry.item is not :discount(_) and entry.reason is none)
  expect report.after.owed == 0 and report.after.debts[0].discount == 2
}

test "a late fee is replaced only if its amount changes" {
  percent = each(0, 10)
  var ledger = Ledger.new(Terms { late_fee: LateFee { flat: 5, percent: Rate(percent) } }, day(1))
  _ = ledger.post([invoice("A", 1, 100)], [payment("P", 2, 60)], day(40))
  fees = ledger.return_payment(notice("P", 40)).entries.filter(entry => entry.item is :debt(_))
  expect fees.map(entry => "{entry.amount} {entry.reverses is none}").join(", ")
    == if percent == 0 { "" } else { "9.00 false, 15.00 true" }
}

test "a daily fee doesn't list every installment again each day" {
  days = 100
  terms = Terms { pay_order: [:invoices_first], late_fee: LateFee { percent: 1, repeat_days: 1 } }
  installments = List.filled_by(days, i => payment(PaymentId("Q{i}"), 31 + i, 10))
  var ledger = Ledger.new(terms, day(1))
  invoices = [invoice("A", 1, 1000), invoice("B", 1, 1000)]
  _ = ledger.post(invoices, [payment("P", 1, 1000)] + installments, day(31 + days))

  // Every installment now goes to A, so each of B's fees is larger.
  report = ledger.return_payment(notice("P", 31 + days))
  named = report.entries.sum(entry => {
    if entry.reason is some(:overdue(late)) {
      late.lost.count(each => each.payment != "P")
    } else {
      0
    }
  })

  expect named == days
}

test "posting the same things again issues nothing" {
  var ledger = three_invoices()
  _ = ledger.return_payment(notice("P", 55))
  again = ledger.post(ledger.account.invoices.values(), ledger.account.payments.values(), day(55))
  expect again.entries.is_empty() and again.before == again.after
}

test "a total that's too large is refused" {
  var ledger = Ledger.new(Terms {}, day(1))
  most = Money.units(Int.max_value())
  expect ledger.post([invoice("A", 1, most), invoice("B", 1, 0.01)], [], day(1)) fails TooLarge {}
  expect ledger.post([], [payment("P", 1, most), payment("Q", 1, 0.01)], day(1)) fails TooLarge {}
  expect ledger.post([invoice("A", 1, most)], [], day(1)).after.owed == most
}
