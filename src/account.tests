import ./samples { invoice, payment }

test "an invoice that's added twice counts once, and its id can't be reused" {
  var account = Account.new(Terms {})
  account.add_invoice(invoice("A", 1, 100))
  account.add_invoice(invoice("A", 1, 100))
  expect account.add_invoice(invoice("A", 1, 101)) fails :invoice_differs("A")
  expect account.invoices.values() == [invoice("A", 1, 100)]
}

test "a payment that's added twice counts once, and its id can't be reused" {
  var account = Account.new(Terms {})
  account.add_payment(payment("P", 1, 100))
  account.add_payment(payment("P", 1, 100))
  expect account.add_payment(payment("P", 2, 100)) fails :payment_differs("P")
  expect account.payments.values() == [payment("P", 1, 100)]
}
