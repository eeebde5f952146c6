// Where each debt and payment stands, as the clerk would want to read it.
import time { Date }
import ./account { Account, PaymentId }
import ./books { Books, DebtId }
import ./money { Money, NonNegative }

pub data DebtBalance {
  debt: DebtId,
  due: Date,
  amount: Money,
  discount: Money,
  paid: Money,
  owed: Money,
  days_overdue: Int,
}

// A returned payment has nothing applied and nothing unapplied.
pub data PaymentBalance {
  payment: PaymentId,
  amount: Money,
  applied: Money = 0,
  unapplied: Money = 0,
  returned: Date? = none,
}

pub data Balances {
  as_of: Date,
  debts: List<DebtBalance> = [],  // In order of date.
  payments: List<PaymentBalance> = [],
  owed: NonNegative = 0,
  unapplied: NonNegative = 0,
}

pub fn balances_of(account: Account, books: Books) -> Balances {
  var balances = Balances { as_of: account.as_of }
  for id, standing in books.debts {
    debt = standing.debt
    is_overdue = standing.owed > 0 and debt.due < account.as_of
    balances.owed = money.add(balances.owed, standing.owed)
    balances.debts.push(DebtBalance {
      debt: id,
      due: debt.due,
      amount: debt.amount,
      discount: standing.discount,
      paid: debt.amount - standing.discount - standing.owed,
      owed: standing.owed,
      days_overdue: if is_overdue { time.days_between(debt.due, account.as_of) } else { 0 },
    })
  }

  balances.debts.sort_by(each => books.debts[each.debt].debt.date)

  for id, payment in account.payments {
    var balance = PaymentBalance {
      payment: id,
      amount: payment.amount,
      returned: account.returns.get(id)?.date,
    }

    if books.funds.get(id) is some(funds) {
      balance.applied = payment.amount - funds.unapplied
      balance.unapplied = funds.unapplied
      balances.unapplied = money.add(balances.unapplied, funds.unapplied)
    }

    balances.payments.push(balance)
  }

  balances
}
