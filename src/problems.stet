// Each reason for which the library refuses a call, and its wording.
import time { Date }
import ./admission { max_years_back }
import ./inputs { InvoiceId, PaymentId }

pub type Problem =
  | bad_invoice_id(InvoiceId)
  | bad_payment_id(PaymentId)
  | invoice_listed_twice(InvoiceId)
  | payment_listed_twice(PaymentId)
  | invoice_differs(InvoiceId)
  | payment_differs(PaymentId)
  | due_before_issued(InvoiceId)
  | deadline_before_issued(InvoiceId)
  | nothing_left_to_pay(InvoiceId)
  | invoice_in_future(InvoiceId)
  | payment_in_future(PaymentId)
  | invoice_too_old(invoice: InvoiceId, issued: Date)
  | payment_too_old(payment: PaymentId, received: Date)
  | already_posted_through(Date)
  | unknown_payment(PaymentId)
  | already_returned(payment: PaymentId, date: Date)
  | returned_before_received(PaymentId)
  | bad_redeposit(PaymentId)
  | redeposit_differs(payment: PaymentId, original: PaymentId)
  | already_redeposited(payment: PaymentId, previous: PaymentId)
  | unknown_invoice(payment: PaymentId, invoice: InvoiceId)
  | named_in_advance(payment: PaymentId, invoice: InvoiceId)
  | named_twice(payment: PaymentId, invoice: InvoiceId)
  | lines_exceed_payment(PaymentId)
  | unknown_entry(Int)
  | not_a_fee(Int)
  | entry_reversed(Int)
  | already_waived(Int)

pub Problem is Shown {
  fn text(self) -> Text {
    match self {
      :bad_invoice_id(id) => "invoice id \"{id}\" is empty, or begins or ends with white space"
      :bad_payment_id(id) => "payment id \"{id}\" is empty, or begins or ends with white space"
      :invoice_listed_twice(id) => "invoice {id} is listed more than once"
      :payment_listed_twice(id) => "payment {id} is listed more than once"
      :invoice_differs(id) => "invoice {id} is already posted, with other details"
      :payment_differs(id) => "payment {id} is already posted, with other details"
      :due_before_issued(id) => "invoice {id} is due before it's issued"
      :deadline_before_issued(id) => "the discount on invoice {id} ends before it's issued"
      :nothing_left_to_pay(id) => "the discount on invoice {id} leaves nothing to pay"
      :invoice_in_future(id) => "invoice {id} is issued after the posting date"
      :payment_in_future(id) => "payment {id} is received after the posting date"
      :invoice_too_old(id, date) =>
        "invoice {id} is issued on {date}, over {max_years_back} years before the posting date"
      :payment_too_old(id, date) =>
        "payment {id} is received on {date}, over {max_years_back} years before the posting date"
      :already_posted_through(date) => "the ledger is already posted through {date}"
      :unknown_payment(id) => "there's no payment {id}"
      :already_returned(id, date) => "payment {id} was already returned on {date}"
      :returned_before_received(id) => "payment {id} can't be returned before it was received"
      :bad_redeposit(id) => "payment {id} redeposits one that hadn't been returned by then"
      :redeposit_differs(id, original) =>
        "payment {id} redeposits {original}, but for another amount"
      :already_redeposited(id, previous) =>
        "payment {id} redeposits the same check as {previous}, which hadn't been returned by then"
      :unknown_invoice(id, invoice) => "payment {id} names invoice {invoice}, which isn't posted"
      :named_in_advance(id, invoice) =>
        "payment {id} names invoice {invoice}, which was issued after it was received"
      :named_twice(id, invoice) => "payment {id} names invoice {invoice} more than once"
      :lines_exceed_payment(id) => "the lines of payment {id} add up to more than its amount"
      :unknown_entry(number) => "there's no entry {number}"
      :not_a_fee(number) => "entry {number} doesn't charge a fee"
      :entry_reversed(number) => "entry {number} has been reversed"
      :already_waived(number) => "the fee that entry {number} charges is already waived"
    }
  }
}
