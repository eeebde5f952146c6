// Where each cent of each good payment went. This is the only module that moves money, so the rules
// about money are claims on Books.
import time { Date }
import ./account { InvoiceId, Payment, PaymentId }
import ./money { Money, NonNegative, Positive }

// An invoice draws at most one late fee on any date, and a payment at most one return fee.
pub type DebtId =
  | invoice(InvoiceId)
  | late_fee(invoice: InvoiceId, date: Date)
  | return_fee(PaymentId)

// Something that the customer has to pay.
pub data Debt { date: Date, due: Date, amount: Positive }

// Money from one payment that went to one debt.
pub data Application { payment: PaymentId, debt: DebtId, date: Date, amount: Positive }

pub data Funds { payment: Payment, unapplied: NonNegative }
pub data Standing { debt: Debt, owed: NonNegative }

pub spec fn applied_from(applications: [Application], payment: PaymentId) -> Int {
  applications.sum(each => if each.payment == payment { each.amount.units } else { 0 })
}

pub spec fn applied_to(applications: [Application], debt: DebtId) -> Int {
  applications.sum(each => if each.debt == debt { each.amount.units } else { 0 })
}

pub type Books {
  pub readonly funds: Map<PaymentId, Funds> = Map(),
  pub readonly debts: Map<DebtId, Standing> = Map(),
  pub readonly applications: List<Application> = [],
}
  // Money only goes from a payment in these books to a debt in them.
  claim every each in @applications { @funds.has(each.payment) and @debts.has(each.debt) }

  // Each payment's applied and unapplied cents add up to its amount.
  claim every id, funds in @funds {
    applied_from(@applications, id) + funds.unapplied.units == funds.payment.amount.units
  }

  // No debt is overpaid, and what's owed on it is exactly what hasn't been paid.
  claim every id, standing in @debts {
    applied_to(@applications, id) + standing.owed.units == standing.debt.amount.units
  }

pub fn Books.new() -> Books { Books {} }

pub fn Books.receive(edit self, payment: Payment) {
  require not @funds.has(payment.id)

  @funds[payment.id] = Funds { payment, unapplied: payment.amount }
}

pub fn Books.charge(edit self, id: DebtId, debt: Debt) {
  require not @debts.has(id)

  @debts[id] = Standing { debt, owed: debt.amount }
}

// Pays as much of the debt as the payment can, on the first day that both exist.
pub fn Books.apply(edit self, payment: PaymentId, debt: DebtId) {
  require @funds.has(payment) and @funds[payment].unapplied > 0
  require @debts.has(debt) and @debts[debt].owed > 0

  edit funds = @funds[payment]
  edit standing = @debts[debt]
  date = max(funds.payment.received, standing.debt.date)
  amount = min(funds.unapplied, standing.owed)
  funds.unapplied -= amount
  standing.owed -= amount
  @applications.push(Application { payment, debt, date, amount })
}
