// Which postings a ledger refuses, and what it lets pass because it already holds it.
import json
import ./inputs { InvoiceId }
import ./ledger { Ledger }
import ./money { Money }
import ./terms { LateFee, Terms }
import ./testing/model { Document }
import ./testing/samples {
  advice, day, invoice, line, notice, payment, redeposit, spaces, three_invoices,
}

test "a refusal names the id that's listed twice, wherever it comes in the list" {
  var ledger = three_invoices()
  invoices = [invoice("D", 1, 1), invoice("E", 1, 1), invoice("F", 1, 1), invoice("E", 2, 1)]
  payments = [payment("S", 1, 1), payment("T", 1, 1), payment("U", 1, 1), payment("T", 2, 1)]
  expect ledger.post(invoices, [], day(56)) fails :invoice_listed_twice("E")
  expect ledger.post([], payments, day(56)) fails :payment_listed_twice("T")
}

test "a refusal names the new invoice or payment that's too old, and its date" {
  long_ago = Date { year: 2004, month: 12, day: 31 }
  old_invoice = Invoice { ..invoice("A", 1, 1), issued: long_ago }
  old_payment = Payment { ..payment("P", 1, 1), received: long_ago }
  var ledger = Ledger.new(Terms {}, long_ago)
  _ = ledger.post([old_invoice], [old_payment], long_ago)

  // Each has an id that the ledger only holds for the other kind.
  invoices = [old_invoice, Invoice { ..old_invoice, id: "P" }]
  payments = [old_payment, Payment { ..old_payment, id: "A" }]
  expect ledger.post(invoices, [], day(1)) fails :invoice_too_old("P", long_ago)
  expect ledger.post([], payments, day(1)) fails :payment_too_old("A", long_ago)
}

test "an untidy id that's held for an invoice is still new for a payment, and the other way round" {
  var ledger = Ledger.new(Terms {}, day(1))
  _ = ledger.post([invoice("A_", 1, 1)], [payment("P_", 1, 1)], day(1))
  ledger = Ledger.load(ledger.save().replace(`_"`, ` "`))
  expect ledger.post([invoice("P ", 1, 1)], [], day(1)) fails :bad_invoice_id("P ")
  expect ledger.post([], [payment("A ", 1, 1)], day(1)) fails :bad_payment_id("A ")
}

// These don't show either, but Unicode doesn't call them white space.
const unseen = "\u{1f}\u{ad}\u{180e}\u{200b}\u{2060}\u{feff}"

test "a new id is refused just if it's empty, or has white space at either end" (drawn: Text) {
  set_time_limit(120s)
  for odd in (spaces + unseen).chars {
    for id in [drawn, "{odd}{drawn}", "{drawn}{odd}", "{drawn}{odd}{drawn}"] {
      (bill, check) = (InvoiceId(id), PaymentId(id))
      invoices = [invoice("first", 1, 1), invoice(bill, 1, 1)]
      payments = [payment("first", 1, 1), payment(check, 1, 1)]
      var ledger = Ledger.new(Terms {}, day(1))
      if id.is_empty() or spaces.chars.any(c => id.starts_with("{c}") or id.ends_with("{c}")) {
        expect ledger.post(invoices, [], day(2)) fails :bad_invoice_id(bill)
        expect ledger.post([], payments, day(2)) fails :bad_payment_id(check)
        expect ledger == Ledger.new(Terms {}, day(1))
      } else {
        _ = ledger.post(invoices[1..], payments[1..], day(2))
        expect ledger.account.invoices.keys() == [bill]
          and ledger.account.payments.keys() == [check]
      }
    }
  }
}

// Loads a ledger whose invoice and payment have this id, and uses it in each way that there is.
fn use_held_id(id: Text) -> Text {
  var ledger = Ledger.new(Terms { late_fee: LateFee { flat: 5 }, return_fee: 25 }, day(1))
  _ = ledger.post([invoice("held", 1, 100)], [payment("held", 2, 100)], day(2))
  ledger = Ledger.load(ledger.save().replace(`"held"`, json.quote(id)))

  (bill, check) = (InvoiceId(id), PaymentId(id))
  _ = ledger.post([invoice(bill, 1, 100)], [payment(check, 2, 100)], day(3))
  _ = ledger.remit([advice(check, [line(bill, 60)])], day(4))
  fees = ledger.return_payment(notice(check, 40)).entries.filter(entry => entry.item is :debt(_))
  for fee in fees { _ = ledger.waive(fee.number, day(40)) }
  again = Payment { ..redeposit("again", 41, 100, check), pays: [line(bill)] }
  expect ledger.post([], [again], day(41)).after.owed == 0
  Ledger.load(ledger.save()).save()
}

test "an untidy id that a ledger holds works like any other" (drawn: Text, which: u8) {
  odd = spaces.char_list()[Int(which) % spaces.char_count()]
  for id in ["", "{odd}{drawn}", "{drawn}{odd}"] {
    expect use_held_id(id) == use_held_id("held").replace(`"held"`, json.quote(id))
  }
}

type Documents = List<Document> where it.size <= 4

fn post_documents(edit ledger: Ledger, listed: [Document], date: Date) {
  var invoices = List<Invoice>(), payments = List<Payment>()
  for each in listed {
    amount = Money.units(each.cents)
    dated = Date { year: each.year, month: 6, day: 15 }
    if each.is_invoice {
      invoices.push(Invoice { id: InvoiceId(each.name.name), issued: dated, due: day(1), amount })
    } else {
      payments.push(Payment { id: PaymentId(each.name.name), received: dated, amount })
    }
  }

  _ = ledger.post(invoices, payments, date)
}

test "a posting is refused whole, or else each new invoice and payment counts" (
  postings: [Documents; 8],
) {
  var ledger = Ledger.new(Terms {}, Date { year: 2020, month: 1, day: 1 }), held = List<Document>()
  for at, listed in postings {
    // Each March and September, while the documents go from all being recent enough to all too old.
    date = Date { year: 2020 + (at + 1) / 2, month: if at % 2 == 0 { 9 } else { 3 }, day: 1 }
    if model.can_post(held, listed, date.year) {
      post_documents(edit ledger, listed, date)
      held.append(listed.filter(each => not held.has(each)))
    } else {
      before = ledger
      expect post_documents(edit ledger, listed, date) fails Problem(_)
      expect ledger == before
    }

    billed = ledger.balances.debts.sum(each => each.amount.units)
    received = ledger.balances.payments.sum(each => each.amount.units)
    expect billed == held.filter(each => each.is_invoice).sum(each => each.cents)
    expect received == held.filter(each => not each.is_invoice).sum(each => each.cents)
  }
}

test "a returned check isn't credited twice by two redeposits" {
  var ledger = three_invoices()
  _ = ledger.return_payment(notice("P", 55))
  once = redeposit("P2", 56, 98, "P")
  twice = redeposit("P3", 57, 98, "P")
  expect ledger.post([], [once, twice], day(57)) fails :already_redeposited("P3", "P2")
  _ = ledger.post([], [once], day(56))
  expect ledger.post([], [twice], day(57)) fails :already_redeposited("P3", "P2")
}

test "another check can't pass for a redeposit, and so escape its return fee" {
  var ledger = three_invoices()
  _ = ledger.return_payment(notice("P", 55))
  other = redeposit("X", 56, 9999, "P")
  expect ledger.post([], [other], day(56)) fails :redeposit_differs("X", "P")
}

test "a wrong redeposit is only named if the rest of its posting is right" {
  var ledger = three_invoices()
  _ = ledger.return_payment(notice("P", 55))
  payments = [redeposit("X", 56, 9999, "P"), payment("Y", 57, 1)]
  expect ledger.post([], payments, day(56)) fails :payment_in_future("Y")
}
