import ./testing/model { Line }
import ./money { Money, Rate, TooLarge }
import ./reasons { LostMoney, MissedDiscount, Overdue, Reason }
import ./testing/samples {
  advice, day, discounted, invoice, line, notice, payment, redeposit, spaces, three_invoices,
}
import ./terms { LateFee }
import ./testing/stories

test "a return loses two discounts and makes three invoices late" {
  var ledger = three_invoices()
  report = ledger.return_payment(notice("P", 55))
  expect report.before.owed == 0 and report.after.owed == 129.02
  expect report.after.debts.map(each => {
    "{stories.name_of(each.debt)}: {each.paid} paid, {each.owed} owed, {each.days_overdue} days"
  })
    == [
      "A: 100.00 paid, 0.00 owed, 0 days",
      "B: 98.00 paid, 2.00 owed, 10 days",
      "C: 0.00 paid, 100.00 owed, 5 days",
      "A late 32: 0.00 paid, 0.02 owed, 23 days",
      "B late 46: 0.00 paid, 1.00 owed, 9 days",
      "C late 51: 0.00 paid, 1.00 owed, 4 days",
      "P fee: 0.00 paid, 25.00 owed, 0 days",
    ]
  expect report.entries.all(entry => entry.after_return_of == "P" and entry.issued == day(55))
}

test "each new charge names the money that it lost" {
  var ledger = three_invoices()
  reasons = ledger.return_payment(notice("P", 55)).entries.filter_map(entry => entry.reason)
  bounced = LostMoney { payment: "P", amount: 98, was_returned: true }
  moved = LostMoney { payment: "Q", amount: 98, was_returned: false }
  also_moved = LostMoney { payment: "R", amount: 100, was_returned: false }
  expected: List<Reason> = [
    :missed_discount(MissedDiscount { deadline: day(11), needed: 98, paid: 0, lost: [bounced] }),
    :missed_discount(MissedDiscount { deadline: day(25), needed: 98, paid: 0, lost: [moved] }),
    :overdue(Overdue { due: day(31), unpaid: 2, flat: 0, percent: 1, lost: [bounced] }),
    :overdue(Overdue { due: day(45), unpaid: 100, flat: 0, percent: 1, lost: [moved] }),
    :overdue(Overdue { due: day(50), unpaid: 100, flat: 0, percent: 1, lost: [also_moved] }),
    :returned(notice("P", 55)),
  ]
  expect reasons == expected
}

test "a discount that other good money earns in time needs no correction" {
  var ledger = Ledger.new(Terms {}, day(1))
  _ = ledger.post([discounted("A", 1, 100)], [payment("P", 2, 98), payment("Q", 11, 98)], day(40))
  report = ledger.return_payment(notice("P", 40))
  expect report.entries.all(entry => entry.item is not :discount(_) and entry.reason is none)
  expect report.after.owed == 0 and report.after.debts[0].discount == 2
}

test "a late fee is replaced only if its amount changes" {
  percent = each(0, 10)
  var ledger = Ledger.new(Terms { late_fee: LateFee { flat: 5, percent: Rate(percent) } }, day(1))
  _ = ledger.post([invoice("A", 1, 100)], [payment("P", 2, 60)], day(40))
  fees = ledger.return_payment(notice("P", 40)).entries.filter(entry => entry.item is :debt(_))
  expect fees.map(entry => "{entry.amount} {entry.reverses is none}").join(", ")
    == if percent == 0 { "" } else { "9.00 false, 15.00 true" }
}

test "a daily fee doesn't list every installment again each day" {
  days = 100
  terms = Terms { pay_order: [:invoices_first], late_fee: LateFee { percent: 1, repeat_days: 1 } }
  installments = List.filled_by(days, i => payment(PaymentId("Q{i}"), 31 + i, 10))
  var ledger = Ledger.new(terms, day(1))
  invoices = [invoice("A", 1, 1000), invoice("B", 1, 1000)]
  _ = ledger.post(invoices, [payment("P", 1, 1000)] + installments, day(31 + days))

  // Every installment now goes to A, so each of B's fees is larger.
  report = ledger.return_payment(notice("P", 31 + days))
  named = report.entries.sum(entry => {
    if entry.reason is some(:overdue(late)) {
      late.lost.count(each => each.payment != "P")
    } else {
      0
    }
  })

  expect named == days
}

test "posting the same things again issues nothing" {
  var ledger = three_invoices()
  _ = ledger.return_payment(notice("P", 55))
  again = ledger.post(ledger.account.invoices.values(), ledger.account.payments.values(), day(55))
  expect again.entries.is_empty() and again.before == again.after
}

test "a refusal names the id that's listed twice, wherever its lines are" {
  var ledger = three_invoices()
  invoices = [invoice("D", 1, 1), invoice("E", 1, 1), invoice("F", 1, 1), invoice("E", 2, 1)]
  payments = [payment("S", 1, 1), payment("T", 1, 1), payment("U", 1, 1), payment("T", 2, 1)]
  expect ledger.post(invoices, [], day(56)) fails :invoice_listed_twice("E")
  expect ledger.post([], payments, day(56)) fails :payment_listed_twice("T")
}

test "a refusal names the new line that's too old, and its date" {
  long_ago = Date { year: 2004, month: 12, day: 31 }
  old_invoice = Invoice { ..invoice("A", 1, 1), issued: long_ago }
  old_payment = Payment { ..payment("P", 1, 1), received: long_ago }
  var ledger = Ledger.new(Terms {}, long_ago)
  _ = ledger.post([old_invoice], [old_payment], long_ago)

  // Each has an id that the ledger only holds for the other kind of line.
  invoices = [old_invoice, Invoice { ..old_invoice, id: "P" }]
  payments = [old_payment, Payment { ..old_payment, id: "A" }]
  expect ledger.post(invoices, [], day(1)) fails :invoice_too_old("P", long_ago)
  expect ledger.post([], payments, day(1)) fails :payment_too_old("A", long_ago)
}

test "an untidy id that's held for an invoice is still new for a payment, and the other way round" {
  var ledger = Ledger.new(Terms {}, day(1))
  _ = ledger.post([invoice("A_", 1, 1)], [payment("P_", 1, 1)], day(1))
  ledger = Ledger.load(ledger.save().replace(`_"`, ` "`))
  expect ledger.post([invoice("P ", 1, 1)], [], day(1)) fails :bad_invoice_id("P ")
  expect ledger.post([], [payment("A ", 1, 1)], day(1)) fails :bad_payment_id("A ")
}

// These don't show either, but Unicode doesn't call them white space.
const unseen = "\u{1f}\u{ad}\u{180e}\u{200b}\u{2060}\u{feff}"

test "a new id is refused just if it's empty, or has white space at either end" (drawn: Text) {
  set_time_limit(120s)
  for odd in (spaces + unseen).chars {
    for id in [drawn, "{odd}{drawn}", "{drawn}{odd}", "{drawn}{odd}{drawn}"] {
      (bill, check) = (InvoiceId(id), PaymentId(id))
      invoices = [invoice("first", 1, 1), invoice(bill, 1, 1)]
      payments = [payment("first", 1, 1), payment(check, 1, 1)]
      var ledger = Ledger.new(Terms {}, day(1))
      if id.is_empty() or spaces.chars.any(c => id.starts_with("{c}") or id.ends_with("{c}")) {
        expect ledger.post(invoices, [], day(2)) fails :bad_invoice_id(bill)
        expect ledger.post([], payments, day(2)) fails :bad_payment_id(check)
        expect ledger == Ledger.new(Terms {}, day(1))
      } else {
        _ = ledger.post(invoices[1..], payments[1..], day(2))
        expect ledger.account.invoices.keys() == [bill]
          and ledger.account.payments.keys() == [check]
      }
    }
  }
}

// Loads a ledger whose invoice and payment have this id, and uses it in each way that there is.
fn use_held_id(id: Text) -> Text {
  var ledger = Ledger.new(Terms { late_fee: LateFee { flat: 5 }, return_fee: 25 }, day(1))
  _ = ledger.post([invoice("held", 1, 100)], [payment("held", 2, 100)], day(2))
  ledger = Ledger.load(ledger.save().replace(`"held"`, json.quote(id)))

  (bill, check) = (InvoiceId(id), PaymentId(id))
  _ = ledger.post([invoice(bill, 1, 100)], [payment(check, 2, 100)], day(3))
  _ = ledger.remit([advice(check, [line(bill, 60)])], day(4))
  fees = ledger.return_payment(notice(check, 40)).entries.filter(entry => entry.item is :debt(_))
  for fee in fees { _ = ledger.waive(fee.number, day(40)) }
  again = Payment { ..redeposit("again", 41, 100, check), pays: [line(bill)] }
  expect ledger.post([], [again], day(41)).after.owed == 0
  Ledger.load(ledger.save()).save()
}

test "an untidy id that a ledger holds works like any other" (drawn: Text, which: u8) {
  odd = spaces.char_list()[Int(which) % spaces.char_count()]
  for id in ["", "{odd}{drawn}", "{drawn}{odd}"] {
    expect use_held_id(id) == use_held_id("held").replace(`"held"`, json.quote(id))
  }
}

type Lines = List<Line> where it.size <= 4

fn post_lines(edit ledger: Ledger, lines: [Line], date: Date) {
  var invoices = List<Invoice>(), payments = List<Payment>()
  for line in lines {
    amount = Money.units(line.cents)
    dated = Date { year: line.year, month: 6, day: 15 }
    if line.is_invoice {
      invoices.push(Invoice { id: InvoiceId(line.name.name), issued: dated, due: day(1), amount })
    } else {
      payments.push(Payment { id: PaymentId(line.name.name), received: dated, amount })
    }
  }

  _ = ledger.post(invoices, payments, date)
}

test "a posting is refused whole, or else each new line counts" (postings: [Lines; 8]) {
  var ledger = Ledger.new(Terms {}, Date { year: 2020, month: 1, day: 1 }), held = List<Line>()
  for at, lines in postings {
    // Each March and September, while the lines go from all being recent enough to all too old.
    date = Date { year: 2020 + (at + 1) / 2, month: if at % 2 == 0 { 9 } else { 3 }, day: 1 }
    if model.can_post(held, lines, date.year) {
      post_lines(edit ledger, lines, date)
      held.append(lines.filter(line => not held.has(line)))
    } else {
      before = ledger
      expect post_lines(edit ledger, lines, date) fails Problem(_)
      expect ledger == before
    }

    billed = ledger.balances.debts.sum(each => each.amount.units)
    received = ledger.balances.payments.sum(each => each.amount.units)
    expect billed == held.filter(line => line.is_invoice).sum(line => line.cents)
    expect received == held.filter(line => not line.is_invoice).sum(line => line.cents)
  }
}

test "a returned check isn't credited twice by two redeposits" {
  var ledger = three_invoices()
  _ = ledger.return_payment(notice("P", 55))
  once = redeposit("P2", 56, 98, "P")
  twice = redeposit("P3", 57, 98, "P")
  expect ledger.post([], [once, twice], day(57)) fails :already_redeposited("P3", "P2")
  _ = ledger.post([], [once], day(56))
  expect ledger.post([], [twice], day(57)) fails :already_redeposited("P3", "P2")
}

test "another check can't pass for a redeposit, and so escape its return fee" {
  var ledger = three_invoices()
  _ = ledger.return_payment(notice("P", 55))
  other = redeposit("X", 56, 9999, "P")
  expect ledger.post([], [other], day(56)) fails :redeposit_differs("X", "P")
}

test "a total that's too large is refused" {
  var ledger = Ledger.new(Terms {}, day(1))
  most = Money.units(Int.max_value())
  expect ledger.post([invoice("A", 1, most), invoice("B", 1, 0.01)], [], day(1)) fails TooLarge {}
  expect ledger.post([], [payment("P", 1, most), payment("Q", 1, 0.01)], day(1)) fails TooLarge {}
  expect ledger.post([invoice("A", 1, most)], [], day(1)).after.owed == most
}
