// The checks that only a new posting has to pass. A saved ledger may be older than any of them, and
// can't be amended, so loading and advice don't come here. What binds every ledger is in
// account.stet.
import time { Date }
import unicode
import ./account { Account, repeated_id }
import ./inputs { Invoice, Payment, PaymentId }
import ./problems { Problem }

// How far a new invoice's or payment's year may be below that of the posting date.
internal const max_years_back = 20

// Returns the account with the posting added. A posting with several faults is refused for the
// first that's found, so callers can see the order of these steps.
// It's inline so that `Ledger.post` can prove its claims from those of the steps.
internal inline fn admit(
  held: Account,
  invoices: [Invoice],
  payments: [Payment],
  date: Date,
) -> Account {
  // The date comes first, since ages are measured from it.
  var account = held
  account.advance_to(date)

  // These come before anything is added, which would make it look as if it were already held. Ids
  // are first because the other refusals print them unquoted, where a blank one wouldn't show.
  check_ids(account, invoices, payments)
  check_listed_once(invoices, payments)
  check_ages(account, invoices, payments)

  // A payment may name an invoice from the same posting.
  account.add_invoices(invoices)
  account.add_payments(payments)

  // This comes last, since two deposits of one check may be in the same posting.
  check_redeposits(account, held)
  account
}

// An id with a stray space looks like another, so one check could count twice. An id that's already
// held can't be amended, and has to stay usable.
fn check_ids(account: Account, invoices: [Invoice], payments: [Payment]) {
  claim succeeds
    == (invoices.all(each => account.invoices.has(each.id) or not is_bad_id(Text(each.id)))
      and payments.all(each => account.payments.has(each.id) or not is_bad_id(Text(each.id))))

  for invoice in invoices {
    if is_bad_id(Text(invoice.id)) and not account.invoices.has(invoice.id) {
      fail Problem.bad_invoice_id(invoice.id)
    }
  }

  for payment in payments {
    if is_bad_id(Text(payment.id)) and not account.payments.has(payment.id) {
      fail Problem.bad_payment_id(payment.id)
    }
  }
}

fn is_bad_id(id: Str) -> Bool { id.is_empty() or unicode.trim(id) != id }

// A second invoice or payment with the same id would be taken for the first, and its money would be
// lost.
fn check_listed_once(invoices: [Invoice], payments: [Payment]) {
  claim succeeds
    == (invoices.all_distinct(each => each.id) and payments.all_distinct(each => each.id))

  if repeated_id(invoices, each => each.id) is some(id) { fail Problem.invoice_listed_twice(id) }
  if repeated_id(payments, each => each.id) is some(id) { fail Problem.payment_listed_twice(id) }
}

// A mistyped year would be charged for, and can't be amended. What's already held is never too old.
fn check_ages(account: Account, invoices: [Invoice], payments: [Payment]) {
  claim succeeds
    == (invoices.all(
      each => account.invoices.has(each.id) or account.as_of.year - each.issued.year <= 20
    )
      and payments.all(
        each => account.payments.has(each.id) or account.as_of.year - each.received.year <= 20
      ))

  earliest_year = account.as_of.year - max_years_back
  for invoice in invoices {
    if invoice.issued.year < earliest_year and not account.invoices.has(invoice.id) {
      fail Problem.invoice_too_old(invoice.id, invoice.issued)
    }
  }

  for payment in payments {
    if payment.received.year < earliest_year and not account.payments.has(payment.id) {
      fail Problem.payment_too_old(payment.id, payment.received)
    }
  }
}

// A check keeps its amount, and is back from its latest deposit before it goes again. A redeposit
// that was already `held` counts as one of its check's deposits, but isn't judged itself.
fn check_redeposits(account: Account, held: Account) {
  var first_deposits = Map<PaymentId, PaymentId>(), latest_by_first = Map<PaymentId, PaymentId>()
  for id, payment in account.payments {
    original = payment.redeposit_of else continue
    first = first_deposits.get(original) else original
    previous = latest_by_first.get(first) else first
    first_deposits[id] = first
    latest_by_first[first] = id
    if held.payments.has(id) { continue }

    if payment.amount != account.payments[first].amount {
      fail Problem.redeposit_differs(id, first)
    }

    if not account.was_returned_by(previous, payment.received) {
      fail Problem.already_redeposited(id, previous)
    }
  }
}
