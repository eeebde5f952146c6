// The library's front door: one customer's account, and every entry that's been issued on it.
part saving

import json { Json }
import time { Date }
import ./account { Account, Invoice, Payment, PaymentId, Problem, Return }
import ./balances { Balances, are_true, balances_of }
import ./books { Books }
import ./journal { Entry, Journal, Occasion, extends, standing }
import ./postings { Item, posting_in, postings_of }
import ./reasons { Change }
import ./replay { agrees_with, replay }
import ./terms { Terms }

// What one call changed.
pub data Report { entries: List<Entry>, before: Balances, after: Balances }

pub type Ledger {
  pub readonly account: Account,
  pub readonly books: Books,
  pub readonly journal: Journal,
  pub readonly balances: Balances,
}
  // The books are never out of step with the account, so no returned payment is in them.
  claim agrees_with(@books, @account)

  // The entries that stand are just what the books have, with the same dates and amounts.
  claim every item: Item { standing(@journal.entries, item) == posting_in(@books, item) }

  // The balances are those of the books.
  claim are_true(@balances, @account, @books)

  // No call changes or removes an issued entry.
  claim every method { extends(@journal.entries, old @journal.entries) }

  // No call forgets a return, which would let the same payment be returned again.
  claim every pub method {
    every id, _ in old @account.returns { @account.returns.has(id) }
  }

pub fn Ledger.new(terms: Terms, opened: Date) -> Ledger {
  Ledger {
    account: Account.new(terms, opened),
    books: Books.new(),
    journal: Journal.new(),
    balances: Balances { as_of: opened },
  }
}

// Adds the invoices and payments that are new, and issues every entry up to the end of `date`.
pub fn Ledger.post(edit self, invoices: [Invoice], payments: [Payment], date: Date) -> Report {
  claim if fails { identical(self, old self) }

  var account = @account
  account.advance_to(date)
  for invoice in invoices { account.add_invoice(invoice) }
  for payment in payments { account.add_payment(payment) }
  @revise(account, none)
}

// Removes a failed payment, reapplies the others, and issues the corrections.
pub fn Ledger.return_payment(edit self, notice: Return) -> Report {
  claim if fails { identical(self, old self) }
  claim if succeeds {
    @account.returns.has(notice.payment) and not @books.funds.has(notice.payment)
  }

  // A second notice for the same payment is refused, so it can't draw a second fee.
  claim if (old self).account.returns.has(notice.payment) { fails }

  var account = @account
  account.add_return(notice)
  @revise(account, notice.payment)
}

// Everything that can fail comes before the first change.
fn Ledger.revise(edit self, take account: Account, after_return_of: PaymentId?) -> Report {
  claim if fails { identical(self, old self) } else { identical(@account, old account) }

  books = replay(account)
  after = balances_of(account, books)
  issued_before = @journal.entries.size
  occasion = Occasion { issued: account.as_of, after_return_of }
  @journal.correct(postings_of(books), occasion, Change(account, @books, books))
  @account = account
  @books = books
  before = replace(edit @balances, after)
  Report { entries: @journal.entries[issued_before..], before, after }
}
