// Why a customer is being charged: for a late fee, a return fee, or a discount that's taken back.
import time { Date }
import ./account { Account, InvoiceId, PaymentId, Return }
import ./books { Application, Books, DebtId }
import ./money { Money, Percent }
import ./postings { Item }

pub type Reason = overdue(Overdue) | missed_discount(MissedDiscount) | returned(Return)

// `unpaid` was still owed when the day of the fee began. The fee is `flat` plus `percent` of that.
pub data Overdue { due: Date, unpaid: Money, flat: Money, percent: Percent, lost: List<LostMoney> }

// Good money covered only `paid` of the `needed` by the deadline.
pub data MissedDiscount { deadline: Date, needed: Money, paid: Money, lost: List<LostMoney> }

// Money that had reached the invoice by the discount's deadline, or before the day of the fee, and
// no longer does. If its payment wasn't returned, it now goes to other debts.
pub data LostMoney { payment: PaymentId, amount: Money, was_returned: Bool }

// The books before and after a change, with each debt's applications gathered.
pub type Change {
  account: read Account,
  books: read Books,
  before: Map<DebtId, List<Application>>,
  after: Map<DebtId, List<Application>>,
}

pub fn Change.new(account: Account, before: Books, after: Books) -> Change {
  Change {
    account,
    books: after,
    before: before.applications.group_by(each => each.debt),
    after: after.applications.group_by(each => each.debt),
  }
}

// Whether an entry raises what's owed, other than by an invoice or by the failed payment itself.
pub table is_charge(item: Item, is_reversal: Bool) -> Bool {
  :debt(:late_fee(_, _)) | false => true
  :debt(:return_fee(_))  | false => true
  :discount(_)           | true  => true
  _                      | _     => false
}

pub fn Change.reason_for(self, item: Item, is_reversal: Bool) -> Reason? {
  claim (result is not none) == is_charge(item, is_reversal)

  match item {
    :debt(:late_fee(invoice, date)) if not is_reversal => :overdue(@overdue(invoice, date))
    :debt(:return_fee(payment)) if not is_reversal => :returned(@account.returns[payment])
    :discount(invoice) if is_reversal => :missed_discount(@missed_discount(invoice))
    else => none
  }
}

fn Change.overdue(self, invoice: InvoiceId, fee_date: Date) -> Overdue {
  debt = @books.debts[:invoice(invoice)].debt
  last_day = fee_date.plus_days(-1) else panic("a late fee comes after a due date")
  terms = @account.terms.late_fee
  Overdue {
    due: debt.due,
    unpaid: debt.amount - paid_by(@after, invoice, last_day).values().sum(),
    flat: terms.flat,
    percent: terms.percent,
    lost: @lost_money(invoice, last_day),
  }
}

fn Change.missed_discount(self, invoice: InvoiceId) -> MissedDiscount {
  debt = @books.debts[:invoice(invoice)].debt
  offer = debt.offer else panic("a discount was given, so it was offered")
  MissedDiscount {
    deadline: offer.deadline,
    needed: debt.amount - offer.amount,
    paid: paid_by(@after, invoice, offer.deadline).values().sum(),
    lost: @lost_money(invoice, offer.deadline),
  }
}

fn Change.lost_money(self, invoice: InvoiceId, last_day: Date) -> List<LostMoney> {
  now = paid_by(@after, invoice, last_day)
  paid_by(@before, invoice, last_day).filter_map((payment, was) => {
    amount = was - (now.get(payment) else 0)
    if amount <= 0 { return none }
    LostMoney { payment, amount, was_returned: @account.returns.has(payment) }
  })
}

// What each payment had put toward the invoice by the end of `last_day`.
fn paid_by(
  by_debt: Map<DebtId, List<Application>>,
  invoice: InvoiceId,
  last_day: Date,
) -> Map<PaymentId, Money> {
  var paid = Map<PaymentId, Money>()
  applications = by_debt.get(:invoice(invoice)) else return paid
  for each in applications {
    if each.date <= last_day { paid[each.payment] = each.amount }
  }

  paid
}
