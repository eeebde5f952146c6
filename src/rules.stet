// The rules in NOTES.md, for any ledger, in terms of the entries and balances that a clerk reads.
part of ledger

// What the entries, less their reversals, apply from a payment.
pub spec fn entered_from(entries: [Entry], payment: PaymentId) -> Int {
  entries.sum(entry => {
    if entry.item is :application(id, _) and id == payment { entry.signed_cents() } else { 0 }
  })
}

// What the entries, less their reversals, apply to a debt.
pub spec fn entered_to(entries: [Entry], debt: DebtId) -> Int {
  entries.sum(entry => {
    if entry.item is :application(_, id) and id == debt { entry.signed_cents() } else { 0 }
  })
}

// Rules 1 and 3. No cent of a good payment is lost or used twice, and a returned one pays nothing.
pub proof fn payment_adds_up(ledger: Ledger, line: PaymentBalance) {
  require ledger.balances.payments.has(line)

  spec entries = ledger.journal.entries
  spec good_cents = if line.returned is none { line.amount.units } else { 0 }

  claim net_cents(entries, :receipt(line.payment)) == good_cents
  claim entered_from(entries, line.payment) == line.applied.units
  claim line.applied.units + line.unapplied.units == good_cents
  claim line.applied >= 0 and line.unapplied >= 0

  entered_from_is_applied(ledger, line.payment)
}

// Rules 3 and 5. A debt's entries add up to its balance, and it's never overpaid.
pub proof fn debt_adds_up(ledger: Ledger, line: DebtBalance) {
  require ledger.balances.debts.has(line)

  spec entries = ledger.journal.entries

  claim net_cents(entries, :debt(line.debt)) == line.amount.units
  claim entered_to(entries, line.debt) == line.paid.units
  claim line.discount.units
    == if line.debt is :invoice(id) { net_cents(entries, :discount(id)) } else { 0 }
  claim line.paid.units + line.discount.units + line.owed.units == line.amount.units
  claim line.owed >= 0

  entered_to_is_applied(ledger, line.debt)
  match line.debt {
    :invoice(id) => {
      prove standing(entries, :discount(id)) == posting_in(ledger.books, :discount(id))
    }
    :late_fee(id, date) => {
      prove ledger.books.debts[:late_fee(id, date)].debt.offer is none
    }
    :return_fee(id) => { prove has_fair_return_fee(ledger.books, ledger.account, id) }
  }
}
