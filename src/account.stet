// What the clerk supplies about one customer.
import json { Json }
import time { Date }
import ./money { Positive }
import ./terms { Terms }

pub type InvoiceId = distinct Text
pub type PaymentId = distinct Text

pub data Invoice is Json { id: InvoiceId, issued: Date, due: Date, amount: Positive }
  where issued <= due, "an invoice can't be due before it's issued"

pub data Payment is Json { id: PaymentId, received: Date, amount: Positive }

pub type Problem = invoice_differs(InvoiceId) | payment_differs(PaymentId)

// Invoices and payments are kept in the order in which they were added, which breaks ties.
pub type Account {
  pub readonly terms: Terms,
  pub readonly invoices: Map<InvoiceId, Invoice> = Map(),
  pub readonly payments: Map<PaymentId, Payment> = Map(),
}

pub fn Account.new(terms: Terms) -> Account { Account { terms } }

// Adding the same invoice again does nothing. Another with the same id is refused.
pub fn Account.add_invoice(edit self, invoice: Invoice) {
  known = @invoices.get_or_insert(invoice.id, invoice)
  if known != invoice { fail Problem.invoice_differs(invoice.id) }
}

// Adding the same payment again does nothing. Another with the same id is refused.
pub fn Account.add_payment(edit self, payment: Payment) {
  known = @payments.get_or_insert(payment.id, payment)
  if known != payment { fail Problem.payment_differs(payment.id) }
}
