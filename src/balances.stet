// Where each debt and payment stands, as the clerk would want to read it.
import time { Date }
import ./account { Account }
import ./agreement { agrees_with }
import ./books { Books, DebtId, applied_from, applied_to }
import ./inputs { InvoiceId, PaymentId }
import ./money { Money, NonNegative, Positive }

pub data DebtBalance {
  debt: DebtId,
  due: Date,
  amount: Money,
  discount: Money,
  waived: Money = 0,  // The whole amount of a fee that the clerk waived.
  paid: Money,
  owed: Money,
  days_overdue: Int,
}

// A line of a remittance. `took` leaves out what its payment put on the invoice as ordinary money.
pub data LineBalance { invoice: InvoiceId, amount: Positive?, took: Money }

// A returned payment has nothing applied and nothing unapplied, and its lines took nothing.
pub data PaymentBalance {
  payment: PaymentId,
  amount: Money,
  applied: Money = 0,
  unapplied: Money = 0,
  returned: Date? = none,
  bank_reason: Text? = none,     // Why it was returned, just as that was given.
  pays: List<LineBalance> = [],  // The lines that govern it, as they were listed.
}

pub data Balances {
  as_of: Date,
  debts: List<DebtBalance> = [],  // In order of date.
  payments: List<PaymentBalance> = [],
  owed: NonNegative = 0,
  unapplied: NonNegative = 0,
}

spec fn is_true_of_debt(balance: DebtBalance, books: Books, as_of: Date) -> Bool {
  state = books.debts.get(balance.debt) else return false
  days_past_due = as_of.day_number() - state.debt.due.day_number()
  balance.due == state.debt.due
    and balance.amount == state.debt.amount
    and balance.discount == state.discount
    and balance.waived == state.waived
    and balance.paid.units == applied_to(books.applications, balance.debt)
    and balance.owed == state.owed
    and balance.days_overdue == if balance.owed > 0 { max(days_past_due, 0) } else { 0 }
}

spec fn is_true_of_payment(balance: PaymentBalance, account: Account, books: Books) -> Bool {
  payment = account.payments.get(balance.payment) else return false
  balance.amount == payment.amount
    and balance.returned == account.returns.get(balance.payment)?.date
    and balance.bank_reason == account.returns.get(balance.payment)?.bank_reason
    and balance.applied.units == applied_from(books.applications, balance.payment)
    and balance.unapplied == (books.funds.get(balance.payment)?.unapplied else 0)
    and has_true_lines(balance, account, books)
}

spec fn has_true_lines(balance: PaymentBalance, account: Account, books: Books) -> Bool {
  governing = account.remittances.get(balance.payment) else []
  balance.pays.size == governing.size and every at, line in balance.pays {
    line.invoice == governing[at].invoice
      and line.amount == governing[at].amount
      and line.took == books.taken_by_line(balance.payment, line.invoice)
  }
}

spec fn has_true_debts(balances: Balances, books: Books) -> Bool {
  every each in balances.debts { is_true_of_debt(each, books, balances.as_of) }
    and balances.owed.units == balances.debts.sum(each => each.owed.units)
}

spec fn has_true_payments(balances: Balances, account: Account, books: Books) -> Bool {
  every each in balances.payments { is_true_of_payment(each, account, books) }
    and balances.unapplied.units == balances.payments.sum(each => each.unapplied.units)
}

// Each debt and each payment has one balance, it's true, and the balances add up to the totals.
pub spec fn are_true(balances: Balances, account: Account, books: Books) -> Bool {
  balances.as_of == account.as_of
    and has_true_debts(balances, books)
    and has_true_payments(balances, account, books)
    and every id, _ in books.debts { balances.debts.count(each => each.debt == id) == 1 }
    and every id, _ in account.payments { balances.payments.count(each => each.payment == id) == 1 }
}

pub fn balances_of(account: Account, books: Books) -> Balances {
  proved require agrees_with(books, account)

  claim if succeeds { are_true(result, account, books) }

  var balances = Balances { as_of: account.as_of }
  for id, state in books.debts {
    invariant has_true_debts(balances, books)
    invariant every other, _ in books.debts {
      balances.debts.count(each => each.debt == other) == if _rest.has(other) { 0 } else { 1 }
    }

    debt = state.debt
    is_overdue = state.owed > 0 and debt.due < account.as_of
    balances.owed = money.add(balances.owed, state.owed)
    balances.debts.push(DebtBalance {
      debt: id,
      due: debt.due,
      amount: debt.amount,
      discount: state.discount,
      waived: state.waived,
      paid: debt.amount - state.discount - state.waived - state.owed,
      owed: state.owed,
      days_overdue: if is_overdue { time.days_between(debt.due, account.as_of) } else { 0 },
    })
  }

  balances.debts.sort_by(each => books.debts[each.debt].debt.date)

  for id, payment in account.payments {
    invariant has_true_payments(balances, account, books)
    invariant every other, _ in account.payments {
      balances.payments.count(each => each.payment == other) == if _rest.has(other) { 0 } else { 1 }
    }

    var balance = PaymentBalance {
      payment: id,
      amount: payment.amount,
      returned: account.returns.get(id)?.date,
      bank_reason: account.returns.get(id)?.bank_reason,
      pays: account.lines_of(id).map(line => LineBalance {
        invoice: line.invoice,
        amount: line.amount,
        took: books.taken_by_line(id, line.invoice),
      }),
    }

    if books.funds.get(id) is some(funds) {
      balance.applied = payment.amount - funds.unapplied
      balance.unapplied = funds.unapplied
      balances.unapplied = money.add(balances.unapplied, funds.unapplied)
    }

    balances.payments.push(balance)
  }

  balances
}
