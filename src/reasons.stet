// Why a customer is being charged: for a late fee, a return fee, or a discount that's taken back.
// Or why a fee is forgiven.
import time { Date }
import ./account { Account }
import ./books { Books, DebtId }
import ./inputs { InvoiceId, PaymentId, Return, Waiver }
import ./items { Item }
import ./money { Money, Percent }

pub type Reason =
  | overdue(Overdue)
  | missed_discount(MissedDiscount)
  | returned(Return)
  | waived(Waiver)

// `unpaid` was still owed when the day of the fee began. The fee is `flat` plus `percent` of that.
pub data Overdue { due: Date, unpaid: Money, flat: Money, percent: Percent, lost: List<LostMoney> }

// Good money covered only `paid` of the `needed` by the deadline.
pub data MissedDiscount { deadline: Date, needed: Money, paid: Money, lost: List<LostMoney> }

// Money that had reached the invoice by the discount's deadline, or before the day of the fee, and
// no longer does. If its payment wasn't returned, it now goes to other debts.
pub data LostMoney { payment: PaymentId, amount: Money, was_returned: Bool }

// A debt had been paid `total` in all, once an application of this date was made.
data Progress { date: Date, total: Money }

// `date` is when the money had been applied.
data Loss { date: Date, money: LostMoney }

// Why entries are being issued.
pub type Occasion = posting | return_of(PaymentId) | advice | waiver

// What a change did to each debt. Every list is in order of date, as the books' own are.
pub type Change {
  pub readonly occasion: Occasion,
  pub readonly account: read Account,
  books: read Books,
  progress: Map<DebtId, List<Progress>> = Map(),
  returned: Map<DebtId, List<Loss>> = Map(),
  moved: Map<DebtId, List<Loss>> = Map(),
  new_fees: Map<InvoiceId, List<Date>> = Map(),  // The late fees that need an entry.
}

pub fn Change.new(occasion: Occasion, account: Account, before: Books, after: Books) -> Change {
  var change = Change { occasion, account, books: after }
  for each in after.applications {
    edit progress = change.progress.get_or_insert(each.debt, [])
    progress.push(Progress {
      date: each.date,
      total: (progress.last()?.total else 0) + each.amount,
    })
  }

  now = Map.of(after.applications, each => ((each.payment, each.debt), each.amount))
  for was in before.applications {
    amount = was.amount - (now.get((was.payment, was.debt)) else 0)
    if amount <= 0 { continue }
    was_returned = account.returns.has(was.payment)
    lost = LostMoney { payment: was.payment, amount, was_returned }
    edit losses = if was_returned { change.returned } else { change.moved }
    losses.get_or_insert(was.debt, []).push(Loss { date: was.date, money: lost })
  }

  for id, state in after.debts {
    if id is :late_fee(invoice, date) and before.debts.get(id)?.debt != state.debt {
      change.new_fees.get_or_insert(invoice, []).push(date)
    }
  }

  change
}

// Whether an entry raises what's owed, other than by an invoice or by the failed payment itself,
// or else forgives a fee. A waiver is only reversed along with its fee, so that raises nothing.
pub table needs_reason(item: Item, is_reversal: Bool) -> Bool {
  :debt(:late_fee(_, _)) | false => true
  :debt(:return_fee(_))  | false => true
  :discount(_)           | true  => true
  :waiver(_)             | false => true
  _                      | _     => false
}

pub fn Change.reason_for(self, item: Item, is_reversal: Bool) -> Reason? {
  claim (result is not none) == needs_reason(item, is_reversal)

  match item {
    :debt(:late_fee(invoice, date)) if not is_reversal => :overdue(@overdue(invoice, date))
    :debt(:return_fee(payment)) if not is_reversal => :returned(@account.returns[payment])
    :discount(invoice) if is_reversal => :missed_discount(@missed_discount(invoice))
    :waiver(fee) if not is_reversal => :waived(@account.waivers[fee])
    else => none
  }
}

// Every fee names the returned payment, but only some of the money that moved.
fn Change.overdue(self, invoice: InvoiceId, fee_date: Date) -> Overdue {
  debt = @books.debts[:invoice(invoice)].debt
  last_day = fee_date.plus_days(-1) else panic("a late fee comes after a due date")
  returned = losses_through(@returned, invoice, last_day)
  moved = @moves_to_name(losses_through(@moved, invoice, last_day), invoice, fee_date)
  terms = @account.terms.late_fee
  Overdue {
    due: debt.due,
    unpaid: debt.amount - @paid_by(invoice, last_day),
    flat: terms.flat,
    percent: terms.percent,
    lost: money_of(returned) + money_of(moved),
  }
}

// Of the money that had come before a fee and has now moved, what that fee's reason names. Each is
// only named by the first new fee after it, or a fee that repeats would list the invoice's whole
// history each time. Advice returns no payment to name, so there a fee with nothing new repeats the
// latest.
fn Change.moves_to_name(self, moved: [Loss], invoice: InvoiceId, fee_date: Date) -> [Loss] {
  fees = @new_fees[invoice]
  previous_fee = fees[..fees.partition_point(date => date < fee_date)].last() else return moved
  unnamed = moved[moved.partition_point(each => each.date < previous_fee)..]
  if unnamed.is_empty() and @occasion is :advice { moved.last_items(1) } else { unnamed }
}

fn Change.missed_discount(self, invoice: InvoiceId) -> MissedDiscount {
  debt = @books.debts[:invoice(invoice)].debt
  offer = debt.offer else panic("a discount was given, so it was offered")
  returned = losses_through(@returned, invoice, offer.deadline)
  moved = losses_through(@moved, invoice, offer.deadline)
  MissedDiscount {
    deadline: offer.deadline,
    needed: debt.amount - offer.amount,
    paid: @paid_by(invoice, offer.deadline),
    lost: money_of(returned) + money_of(moved),
  }
}

// What good money had put toward the invoice by the end of `last_day`.
fn Change.paid_by(self, invoice: InvoiceId, last_day: Date) -> Money {
  progress = @progress.get(:invoice(invoice)) else return 0
  progress[..progress.partition_point(each => each.date <= last_day)].last()?.total else 0
}

// What the invoice lost of the money that had been applied to it by the end of `last_day`.
fn losses_through(by_debt: Map<DebtId, List<Loss>>, invoice: InvoiceId, last_day: Date) -> [Loss] {
  losses = by_debt.get(:invoice(invoice)) else return []
  losses[..losses.partition_point(each => each.date <= last_day)]
}

fn money_of(losses: [Loss]) -> List<LostMoney> { losses.map(each => each.money) }
