// What the clerk supplies about one customer, besides the terms.
// A new amount in any of these has to be listed in clerk_files.stet too, or 1.470 is read as 1.47.
import json { Json }
import time { Date }
import ./books { DebtId }
import ./money { Percent, Positive }

pub type InvoiceId = distinct Text
pub type PaymentId = distinct Text

// The customer may keep `percent` of the invoice by paying the rest on or before `deadline`.
pub data Discount is Json { percent: Percent, deadline: Date }

pub data Invoice is Json {
  id: InvoiceId,
  issued: Date,
  due: Date,
  amount: Positive,
  discount: Discount? = none,
}

// A line of a remittance. With no amount, it's for all that the invoice needs.
pub data RemittanceLine is Json { invoice: InvoiceId, amount: Positive? = none }

pub data Payment {
  id: PaymentId,
  received: Date,
  amount: Positive,
  redeposit_of: PaymentId? = none,  // The returned payment that this one presents again.
  pays: List<RemittanceLine> = [],  // Its remittance, which is what the customer says it's for.
}

// A payment with no remittance is saved just as it was before there were any.
pub Payment is Json { omits_defaults = true }

// A remittance that takes the place of a posted payment's. `pays` has no default, so that leaving
// it out by mistake can't erase one.
pub data Advice is Json { payment: PaymentId, pays: List<RemittanceLine> }

// The bank's notice that it sent a payment back unpaid.
pub data Return is Json { payment: PaymentId, date: Date, bank_reason: Text? = none }

// The clerk's decision, on `date`, to forgive a fee. It holds whatever the fee later comes to.
pub data Waiver is Json { fee: DebtId, date: Date, clerk_reason: Text? = none }
