// What it means for the books to agree with an account. `replay` is proved to make such books.
import time { Date }
import ./account { Account }
import ./books { Books, Debt, DebtId, applied_before, is_settled_by, was_spent_before }
import ./inputs { Invoice, InvoiceId, Payment, PaymentId, RemittanceLine, Waiver }
import ./money
import ./terms { LateFee }

// The books hold every good payment as it was received, and no other.
pub spec fn has_good_payments(books: Books, account: Account) -> Bool {
  every id: PaymentId {
    books.funds.get(id)?.payment
      == if account.returns.has(id) { none } else { account.payments.get(id) }
  }
}

pub spec fn is_debt_of(debt: Debt, invoice: Invoice) -> Bool {
  debt.date == invoice.issued
    and debt.due == invoice.due
    and debt.amount == invoice.amount
    and debt.offer?.deadline == invoice.discount?.deadline
    and if debt.offer is some(offer) and invoice.discount is some(discount) {
      money.is_share(offer.amount.units, invoice.amount.units, discount.percent)
    }
}

// The books hold every invoice and no other, with its own dates, amount and percentage off.
spec fn has_invoices(books: Books, account: Account) -> Bool {
  every id: InvoiceId {
    if account.invoices.get(id) is some(invoice) {
      books.debts.get(:invoice(id)) is some(state) and is_debt_of(state.debt, invoice)
    } else {
      not books.debts.has(:invoice(id))
    }
  }
}

// A fee is due at once, with nothing off.
pub spec fn is_fee_of(fee: Debt, date: Date) -> Bool {
  fee.date == date and fee.due == date and fee.offer is none
}

// Only the first deposit of a returned payment draws a fee, and only if the terms set one.
pub spec fn draws_return_fee(account: Account, id: PaymentId) -> Bool {
  account.terms.return_fee > 0
    and account.returns.has(id)
    and account.payments.get(id) is some(payment)
    and payment.redeposit_of is none
}

// A fee that's drawn has the agreed amount and the date of the return, and there's no other.
pub spec fn has_fair_return_fee(books: Books, account: Account, id: PaymentId) -> Bool {
  fee = books.debts.get(:return_fee(id))?.debt else return not draws_return_fee(account, id)
  draws_return_fee(account, id)
    and fee.amount == account.terms.return_fee
    and is_fee_of(fee, account.returns[id].date)
}

pub spec fn has_fair_return_fees(books: Books, account: Account) -> Bool {
  every id: PaymentId { has_fair_return_fee(books, account, id) }
}

// The invoice was past its grace period, and money from before that day hadn't settled it, even
// with a discount that it earned later. The fee is the agreed amount on what was unpaid.
pub spec fn is_fair_late_fee(books: Books, terms: LateFee, id: InvoiceId, fee: Debt) -> Bool {
  invoice = books.debts.get(:invoice(id)) else return false
  unpaid = invoice.debt.amount.units - applied_before(books.applications, :invoice(id), fee.date)
  terms.can_fall_on(fee.date, invoice.debt.due)
    and unpaid > invoice.discount.units
    and money.is_share(fee.amount.units - terms.flat.units, unpaid, terms.percent)
}

pub spec fn has_fair_late_fees(books: Books, terms: LateFee) -> Bool {
  every id: InvoiceId, date: Date {
    if books.debts.get(:late_fee(id, date)) is some(fee) {
      is_fee_of(fee.debt, date) and is_fair_late_fee(books, terms, id, fee.debt)
    }
  }
}

pub spec fn has_no_late_fee_after(books: Books, last_day: Date) -> Bool {
  every id: InvoiceId, date: Date {
    if books.debts.has(:late_fee(id, date)) { date <= last_day }
  }
}

// No money is left unapplied while anything is owed.
pub spec fn has_no_idle_money(books: Books) -> Bool {
  every _, funds in books.funds { funds.unapplied == 0 }
    or every _, state in books.debts { state.owed == 0 }
}

// A customer is never charged a late fee while the books are holding money of theirs.
pub spec fn has_no_fee_despite_credit(books: Books) -> Bool {
  every id: InvoiceId, date: Date {
    if books.debts.has(:late_fee(id, date)) { was_spent_before(books, date) }
  }
}

// The payment has gone to nothing but the invoices that these lines name.
pub spec fn pays_only(books: Books, id: PaymentId, lines: [RemittanceLine]) -> Bool {
  every each in books.applications {
    each.payment != id or lines.any(line => each.debt == :invoice(line.invoice))
  }
}

// The line's invoice was settled by the end of the payment's day. Or else the line took its amount,
// or, if it has none, the whole payment is spent.
pub spec fn is_served(books: Books, payment: Payment, line: RemittanceLine) -> Bool {
  debt = DebtId.invoice(line.invoice)
  if is_settled_by(books, debt, payment.received) { return true }
  amount = line.amount else return books.funds.get(payment.id)?.unapplied == 0
  books.served.get((payment.id, debt))?.took == amount
}

// Each line is served, and if one with no amount left its invoice open, no other debt got a cent.
pub spec fn follows_lines(books: Books, payment: Payment, lines: [RemittanceLine]) -> Bool {
  every line in lines {
    is_served(books, payment, line)
      and (line.amount is not none
        or is_settled_by(books, :invoice(line.invoice), payment.received)
        or pays_only(books, payment.id, lines))
  }
}

pub spec fn follows_remittance(books: Books, account: Account, id: PaymentId) -> Bool {
  opaque
  payment = account.payments.get(id) else return true
  account.returns.has(id) or follows_lines(books, payment, account.remittances.get(id) else [])
}

pub spec fn follows_remittances(books: Books, account: Account) -> Bool {
  every id: PaymentId { follows_remittance(books, account, id) }
}

// The debts that are waived are just those that have a waiver.
pub spec fn follows_waivers(books: Books, waivers: Map<DebtId, Waiver>) -> Bool {
  every id, state in books.debts { (state.waived > 0) == waivers.has(id) }
}

// This much is true all the way through a replay.
pub spec fn is_drawn_from(books: Books, account: Account) -> Bool {
  has_good_payments(books, account)
    and has_invoices(books, account)
    and has_fair_return_fees(books, account)
    and has_fair_late_fees(books, account.terms.late_fee)
    and has_no_late_fee_after(books, account.as_of)
    and has_no_fee_despite_credit(books)
    and follows_waivers(books, account.waivers)
}

pub spec fn agrees_with(books: Books, account: Account) -> Bool {
  is_drawn_from(books, account) and has_no_idle_money(books) and follows_remittances(books, account)
}
