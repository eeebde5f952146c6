// The library's front door: one customer's account, and every entry that's been issued on it.
part saving, rules, proofs/totals

import json { Json }
import time { Date }
import unicode
import ./account { Account, follows, gains_invoices, gains_payments, keeps_payments, takes_advice }
import ./admission { admit }
import ./agreement {
  agrees_with, draws_return_fee, follows_remittance, has_fair_return_fee, pays_only,
}
import ./balances { Balances, DebtBalance, LineBalance, PaymentBalance, are_true, balances_of }
import ./books {
  Application, Books, DebtId, applied_before, applied_by, applied_from, applied_to, is_settled_by,
}
import ./inputs { Advice, Invoice, InvoiceId, Payment, PaymentId, Return, Waiver }
import ./items { Item, dated_amount_in, dated_amounts_of }
import ./journal {
  Entry, Journal, extends, is_standing_fee, net_cents, return_fee_entries, standing,
}
import ./money { TooLarge }
import ./problems { Problem }
import ./reasons { Change, Occasion }
import ./replay { replay }
import ./soundness
import ./terms { Terms }

// What one call changed.
pub data Report { entries: List<Entry>, before: Balances, after: Balances }

pub type Ledger {
  pub readonly account: Account,
  internal readonly books: Books,
  pub readonly journal: Journal,
  pub readonly balances: Balances,
}
  // The books are never out of step with the account, so no returned payment is in them.
  claim agrees_with(@books, @account)

  // The entries that stand are just what the books have, with the same dates and amounts.
  claim every item: Item {
    standing(@journal.entries, item) == dated_amount_in(@books, item)
  }

  // The balances are those of the books.
  claim are_true(@balances, @account, @books)

  // No call changes or removes an issued entry.
  claim every method { extends(@journal.entries, old @journal.entries) }

  // No call changes or forgets what was posted, except that advice can replace a remittance.
  // A forgotten return could be made again.
  claim every pub method { follows(@account, old @account) }
  claim every pub method except [remit] { keeps_payments(@account, old @account) }

  // No call adds an id that's empty, or has white space at either end.
  claim every pub method {
    every id, _ in @account.invoices { (old @account.invoices).has(id) or is_tidy(Text(id)) }
      and every id, _ in @account.payments { (old @account.payments).has(id) or is_tidy(Text(id)) }
  }

  // No other call waives a fee.
  claim every pub method except [waive] { identical(@account.waivers, old @account.waivers) }

// The report has just the entries that a call added, and the balances on either side of it.
spec fn tells(report: Report, before: Ledger, after: Ledger) -> Bool {
  after.journal.entries == before.journal.entries + report.entries
    and report.before == before.balances
    and report.after == after.balances
}

// It prints as something, and can't be another id with white space around it.
spec fn is_tidy(id: Str) -> Bool { not id.is_empty() and unicode.trim(id) == id }

pub fn Ledger.new(terms: Terms, opened: Date) -> Ledger {
  claim result.account.waivers.is_empty()

  Ledger {
    account: Account.new(terms, opened),
    books: Books.new(),
    journal: Journal.new(),
    balances: Balances { as_of: opened },
  }
}

// Adds the invoices and payments that are new, and issues every entry up to the end of `date`.
pub fn Ledger.post(edit self, invoices: [Invoice], payments: [Payment], date: Date) -> Report
    fails Problem | TooLarge {
  claim if fails { identical(self, old self) } else { tells(result, old self, self) }

  // The account gains what it's given, and nothing else.
  claim if succeeds {
    @account.as_of == date
      and identical(@account.returns, old @account.returns)
      and gains_invoices(@account, old @account, invoices)
      and gains_payments(@account, old @account, payments)
  }

  // Nothing that's listed is dropped in favor of another: each new id adds an invoice or a payment.
  claim if succeeds {
    @account.invoices.size - old @account.invoices.size
      == invoices.count(each => not (old @account.invoices).has(each.id))
  }

  claim if succeeds {
    @account.payments.size - old @account.payments.size
      == payments.count(each => not (old @account.payments).has(each.id))
  }

  // An id that's listed twice is refused, even if it's already posted.
  claim if succeeds { invoices.all_distinct(each => each.id) }
  claim if succeeds { payments.all_distinct(each => each.id) }

  // Nothing that the account gains is from more than 20 years before the posting date's year.
  claim every id, invoice in @account.invoices {
    (old @account.invoices).has(id) or invoice.issued.year >= date.year - 20
  }

  claim every id, payment in @account.payments {
    (old @account.payments).has(id) or payment.received.year >= date.year - 20
  }

  // So a mistyped year can't bring centuries of late fees.
  claim every debt, _ in @books.debts {
    if debt is :late_fee(id, day) and not (old @account.invoices).has(id) {
      day.year >= date.year - 20
    }
  }

  account = admit(@account, invoices, payments, date)
  @revise(account, :posting)
}

// Removes a failed payment, reapplies the others, and issues the corrections.
pub fn Ledger.return_payment(edit self, notice: Return) -> Report fails Problem | TooLarge {
  claim if fails { identical(self, old self) } else { tells(result, old self, self) }
  claim if succeeds {
    @account.returns.get(notice.payment) == notice
      and not @books.funds.has(notice.payment)
      and @account.as_of == max(old @account.as_of, notice.date)
  }

  // Nothing else on the account changes.
  claim identical(@account.invoices, old @account.invoices)
  claim identical(@account.payments, old @account.payments)
  claim every id, _ in @account.returns { id == notice.payment or (old @account.returns).has(id) }

  // A second notice for the same payment is refused, so it can't draw a second fee.
  claim if (old self).account.returns.has(notice.payment) { fails }

  var account = @account
  account.add_return(notice)
  @revise(account, :return_of(notice.payment))
}

// Replaces the remittance of each listed payment, and issues every entry up to the end of `date`.
pub fn Ledger.remit(edit self, advice: [Advice], date: Date) -> Report fails Problem | TooLarge {
  claim if fails { identical(self, old self) } else { tells(result, old self, self) }

  // The listed payments get just the lines that they're given, and nothing else on the account
  // changes.
  claim if succeeds {
    @account.as_of == date and takes_advice(@account, old @account, advice)
  }

  claim identical(@account.invoices, old @account.invoices)
  claim identical(@account.returns, old @account.returns)

  // A payment that's listed twice is refused.
  claim if succeeds { advice.all_distinct(each => each.payment) }

  var account = @account
  account.advance_to(date)
  account.remit(advice)
  @revise(account, :advice)
}

// Forgives the fee that entry number `entry` charges, for good, and issues every entry up to the
// end of `date`. Any money that had paid the fee is applied again.
pub fn Ledger.waive(edit self, entry: Int, date: Date, reason: Text? = none) -> Report
    fails Problem | TooLarge {
  claim if fails { identical(self, old self) } else { tells(result, old self, self) }

  // The account gains a waiver of the fee that the entry charges, and of nothing else.
  claim if succeeds {
    (old @journal.entries)[entry - 1].item is :debt(named)
      and not (old @account.waivers).has(named)
      and @account.waivers.get(named) == Waiver { fee: named, date, clerk_reason: reason }
      and every other, _ in @account.waivers { other == named or (old @account.waivers).has(other) }
  }

  claim if succeeds {
    is_standing_fee(old @journal.entries, entry) and @account.as_of == date
  }

  // Nothing else on the account changes.
  claim identical(@account.invoices, old @account.invoices)
  claim identical(@account.payments, old @account.payments)
  claim identical(@account.returns, old @account.returns)

  fee = @journal.fee_charged_by(entry)
  if @account.waivers.has(fee) { fail Problem.already_waived(entry) }

  var account = @account
  account.advance_to(date)
  account.add_waiver(Waiver { fee, date, clerk_reason: reason })
  @revise(account, :waiver)
}

// Everything that can fail comes before the first change.
fn Ledger.revise(edit self, take account: Account, occasion: Occasion) -> Report {
  proved require follows(account, @account)

  claim if fails { identical(self, old self) } else { identical(@account, old account) }
  claim if succeeds { tells(result, old self, self) }

  books = replay(account)
  after = balances_of(account, books)
  issued_before = @journal.entries.size
  @journal.correct(dated_amounts_of(books), Change(occasion, account, @books, books))
  @account = account
  @books = books
  before = replace(edit @balances, after)
  Report { entries: @journal.entries[issued_before..], before, after }
}
