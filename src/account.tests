import ./inputs { Discount }
import ./testing/samples { day, invoice, line, naming, notice, payment }

test "an invoice that's added twice counts once, and its id can't be reused" {
  var account = Account.new(Terms {}, day(100))
  account.add_invoice(invoice("A", 1, 100))
  account.add_invoice(invoice("A", 1, 100))
  expect account.add_invoice(invoice("A", 1, 101)) fails :invoice_differs("A")
  expect account.invoices.values() == [invoice("A", 1, 100)]
}

test "a payment that's added twice counts once, and its id can't be reused" {
  var account = Account.new(Terms {}, day(100))
  account.add_payment(payment("P", 1, 100))
  account.add_payment(payment("P", 1, 100))
  expect account.add_payment(payment("P", 2, 100)) fails :payment_differs("P")
  expect account.payments.values() == [payment("P", 1, 100)]
}

test "an invoice that contradicts itself is refused" {
  var account = Account.new(Terms {}, day(100))
  plain = invoice("A", 5, 0.01)
  expired = Discount { percent: 2, deadline: day(4) }
  rounds_to_all = Discount { percent: 50, deadline: day(5) }
  expect account.add_invoice(Invoice { ..plain, due: day(4) }) fails :due_before_issued("A")
  expect account.add_invoice(Invoice { ..plain, discount: expired }) fails :deadline_before_issued(
    "A"
  )
  expect account.add_invoice(Invoice {
    ..plain,
    discount: rounds_to_all,
  }) fails :nothing_left_to_pay("A")

  expect account.invoices.is_empty()
}

test "nothing is dated after the account, whose date never goes back" {
  var account = Account.new(Terms {}, day(100))
  expect account.add_invoice(invoice("A", 101, 1)) fails :invoice_in_future("A")
  expect account.add_payment(payment("P", 101, 1)) fails :payment_in_future("P")
  account.advance_to(day(101))
  account.add_invoice(invoice("A", 101, 1))
  account.add_payment(payment("P", 101, 1))
  expect account.advance_to(day(100)) fails :already_posted_through(_)
}

test "a payment can be returned once, after it was received" {
  var account = Account.new(Terms {}, day(100))
  account.add_payment(payment("P", 5, 1))
  expect account.add_return(notice("Q", 5)) fails :unknown_payment("Q")
  expect account.add_return(notice("P", 4)) fails :returned_before_received("P")
  account.add_return(notice("P", 120))
  expect account.add_return(notice("P", 130)) fails :already_returned("P", _)
  expect account.as_of == day(120)
}

test "a redeposit has to follow a return" {
  var account = Account.new(Terms {}, day(100))
  account.add_payment(payment("P", 5, 1))
  again = Payment { ..payment("P2", 9, 1), redeposit_of: "P" }
  expect account.add_payment(again) fails :bad_redeposit("P2")
  account.add_return(notice("P", 9))
  expect account.add_payment(Payment { ..again, received: day(8) }) fails :bad_redeposit("P2")
  account.add_payment(again)
}

// A is issued on day 1, B on day 5 and C on day 6.
fn with_three_invoices() -> Account {
  var account = Account.new(Terms {}, day(100))
  account.add_invoices([invoice("A", 1, 100), invoice("B", 5, 100), invoice("C", 6, 100)])
  account
}

test "a remittance names invoices that exist by then, once each, for no more than the payment" {
  var account = with_three_invoices()
  check = payment("P", 5, 50)
  expect account.add_payment(naming(check, [line("A"), line("Z")])) fails :unknown_invoice("P", "Z")
  expect account.add_payment(naming(check, [line("C")])) fails :named_in_advance("P", "C")
  twice = [line("B", 1), line("A"), line("B")]
  expect account.add_payment(naming(check, twice)) fails :named_twice("P", "B")
  too_much = [line("A", 0.01), line("B", each(50, Money.units(Int.max_value())))]
  expect account.add_payment(naming(check, too_much)) fails :lines_exceed_payment("P")
  expect account.payments.is_empty()
  account.add_payment(naming(check, [line("A", 0.01), line("B", 49.99)]))
}

test "a payment may be repeated with its remittance or with none, but not with another" {
  var account = with_three_invoices()
  held = [naming(payment("P", 9, 50), [line("A"), line("B")]), payment("Q", 9, 50)]
  account.add_payments(held)
  account.add_payments(held)
  account.add_payment(payment("P", 9, 50))
  expect account.add_payment(payment("P", 9, 51)) fails :payment_differs("P")
  others: List<List<RemittanceLine>> = [
    [line("A")],
    [line("B"), line("A")],
    [line("A"), line("B", 1)],
    [line("Z")],
  ]
  for other in others {
    expect account.add_payment(naming(held[0], other)) fails :payment_differs("P")
    expect account.add_payment(naming(held[1], other)) fails :payment_differs("Q")
  }

  expect account.payments.values() == held
}
