// Checks the parts of saved entries that the books can't confirm: when and why each was issued.
// Those tell of books that have since changed, so this can only ask whether they're possible.
import ./account { Account }
import ./inputs { Invoice }
import ./journal { Entry }
import ./reasons { LostMoney, MissedDiscount, Overdue, Reason }

pub fn could_be_issued(entries: [Entry], account: Account) -> Bool {
  entries.map(entry => entry.issued).is_sorted()
    and entries.all(entry => is_possible(entry, account))
    and has_each_waiver(entries, account)
}

// A waiver gets an entry on the day that it's made. One without could forgive a fee that's to come.
fn has_each_waiver(entries: [Entry], account: Account) -> Bool {
  entered = Set.of(entries.filter_map(entry => {
    :waived(waiver) = try entry.reason else return none
    if waiver.date == entry.issued { waiver.fee } else { none }
  }))

  account.waivers.all((fee, _) => entered.has(fee))
}

fn is_possible(entry: Entry, account: Account) -> Bool {
  if entry.issued < entry.date or entry.issued > account.as_of { return false }
  if entry.after_return_of is some(id) and not account.was_returned_by(id, entry.issued) {
    return false
  }

  reason = entry.reason else return true
  explains(reason, entry, account)
}

fn explains(reason: Reason, entry: Entry, account: Account) -> Bool {
  match reason {
    :overdue(late) => entry.item is :debt(:late_fee(id, _))
      and account.invoices.get(id) is some(invoice)
      and explains_late_fee(late, entry, invoice, account)
    :missed_discount(missed) => entry.item is :discount(id)
      and account.invoices.get(id) is some(invoice)
      and explains_lost_discount(missed, entry, invoice, account)
    :returned(notice) => entry.item is :debt(:return_fee(id)) and account.returns.get(id) == notice
    :waived(waiver) => entry.item == :waiver(waiver.fee)
      and account.waivers.get(waiver.fee) == waiver
      and waiver.date <= entry.issued
  }
}

fn explains_late_fee(late: Overdue, entry: Entry, invoice: Invoice, account: Account) -> Bool {
  terms = account.terms.late_fee
  (late.due, late.flat, late.percent) == (invoice.due, terms.flat, terms.percent)
    and 0 < late.unpaid <= invoice.amount
    and terms.amount_on(late.unpaid) == entry.amount
    and late.lost.all(lost => could_be_lost(lost, entry, account))
}

fn explains_lost_discount(
  missed: MissedDiscount,
  entry: Entry,
  invoice: Invoice,
  account: Account,
) -> Bool {
  invoice.discount?.deadline == missed.deadline
    and missed.needed == invoice.amount - entry.amount
    and 0 <= missed.paid < missed.needed
    and missed.lost.all(lost => could_be_lost(lost, entry, account))
}

fn could_be_lost(lost: LostMoney, entry: Entry, account: Account) -> Bool {
  account.payments.get(lost.payment) is some(payment)
    and 0 < lost.amount <= payment.amount
    and (not lost.was_returned or account.was_returned_by(lost.payment, entry.issued))
}
