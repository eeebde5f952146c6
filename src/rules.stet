// Rules 1 to 8 of NOTES.md, for any ledger, in terms of the entries and balances a clerk reads.
part of ledger

// What the entries, less their reversals, apply from a payment.
pub spec fn entered_from(entries: [Entry], payment: PaymentId) -> Int {
  entries.sum(entry => {
    if entry.item is :application(id, _) and id == payment { entry.signed_cents() } else { 0 }
  })
}

// What the entries, less their reversals, apply to a debt.
pub spec fn entered_to(entries: [Entry], debt: DebtId) -> Int {
  entries.sum(entry => {
    if entry.item is :application(_, id) and id == debt { entry.signed_cents() } else { 0 }
  })
}

// Rules 1 and 3. No cent of a good payment is lost or used twice, and a returned one pays nothing.
pub proof fn payment_adds_up(ledger: Ledger, balance: PaymentBalance) {
  require ledger.balances.payments.has(balance)

  spec entries = ledger.journal.entries
  spec good_cents = if balance.returned is none { balance.amount.units } else { 0 }

  claim net_cents(entries, :receipt(balance.payment)) == good_cents
  claim entered_from(entries, balance.payment) == balance.applied.units
  claim balance.applied.units + balance.unapplied.units == good_cents
  claim balance.applied >= 0 and balance.unapplied >= 0

  entered_from_is_applied(ledger, balance.payment)
}

// Rules 3 and 5. A debt's entries add up to its balance, and it's never overpaid.
pub proof fn debt_adds_up(ledger: Ledger, balance: DebtBalance) {
  require ledger.balances.debts.has(balance)

  spec entries = ledger.journal.entries

  claim net_cents(entries, :debt(balance.debt)) == balance.amount.units
  claim entered_to(entries, balance.debt) == balance.paid.units
  claim balance.discount.units
    == if balance.debt is :invoice(id) { net_cents(entries, :discount(id)) } else { 0 }
  claim net_cents(entries, :waiver(balance.debt)) == balance.waived.units
  claim balance.paid.units + balance.discount.units + balance.waived.units + balance.owed.units
    == balance.amount.units
  claim balance.owed >= 0

  entered_to_is_applied(ledger, balance.debt)
  prove standing(entries, :waiver(balance.debt))
    == dated_amount_in(ledger.books, :waiver(balance.debt))
  match balance.debt {
    :invoice(id) => {
      prove standing(entries, :discount(id)) == dated_amount_in(ledger.books, :discount(id))
    }
    :late_fee(id, date) => {
      prove ledger.books.debts[:late_fee(id, date)].debt.offer is none
    }
    :return_fee(id) => { prove has_fair_return_fee(ledger.books, ledger.account, id) }
  }
}

// Rule 2. The discount entries come to the invoice's own percentage, `cents_off`, if good money
// covered the rest by its deadline, and otherwise to nothing.
pub proof fn discount_is_earned(ledger: Ledger, id: InvoiceId, cents_off: Int) {
  require ledger.account.invoices.has(id)

  spec invoice = ledger.account.invoices[id]
  spec given = net_cents(ledger.journal.entries, :discount(id))

  claim if invoice.discount is none { given == 0 }
  claim if invoice.discount is some(terms)
      and money.is_share(cents_off, invoice.amount.units, terms.percent) {
    in_time = applied_by(ledger.books.applications, :invoice(id), terms.deadline)
    given == if in_time + cents_off >= invoice.amount.units { cents_off } else { 0 }
  }

  prove standing(ledger.journal.entries, :discount(id))
    == dated_amount_in(ledger.books, :discount(id))
  prove given == ledger.books.debts[:invoice(id)].discount.units
}

// Rule 4. Of all the entries ever issued, at most one is a payment's return fee. A good payment has
// none, and nor does a redeposit, so a check draws one fee however often it fails.
pub proof fn return_fee_is_issued_once(ledger: Ledger, id: PaymentId) {
  spec account = ledger.account
  spec issued = return_fee_entries(ledger.journal.entries, id)

  claim issued <= 1
  claim if not account.returns.has(id) { issued == 0 }
  claim if account.payments.get(id)?.redeposit_of is not none { issued == 0 }
  claim net_cents(ledger.journal.entries, :debt(:return_fee(id)))
    == if draws_return_fee(account, id) { account.terms.return_fee.units } else { 0 }
}

// Rule 5. If good money had settled an invoice by `paid_on`, no late fee on it stands for any later
// day. If that was within the grace period, none stands at all.
pub proof fn settled_invoice_has_no_late_fee(
  ledger: Ledger,
  id: InvoiceId,
  paid_on: Date,
  fee_date: Date,
) {
  require ledger.account.invoices.has(id)

  spec invoice = ledger.account.invoices[id]
  spec entries = ledger.journal.entries
  spec paid = applied_by(ledger.books.applications, :invoice(id), paid_on)
  spec is_settled = paid + net_cents(entries, :discount(id)) >= invoice.amount.units
  spec days_late = time.days_between(invoice.due, paid_on)

  claim if is_settled
      and (paid_on < fee_date or days_late <= ledger.account.terms.late_fee.grace_days) {
    net_cents(entries, :debt(:late_fee(id, fee_date))) == 0
  }

  prove standing(entries, :discount(id)) == dated_amount_in(ledger.books, :discount(id))
  prove standing(entries, :debt(:late_fee(id, fee_date)))
    == dated_amount_in(ledger.books, :debt(:late_fee(id, fee_date)))
  prove if paid_on < fee_date {
    paid <= applied_before(ledger.books.applications, :invoice(id), fee_date)
  }
}

// Rule 6. Every entry that charges a fee, or takes a discount back, gives a reason.
pub proof fn charge_has_reason(ledger: Ledger, entry: Entry) {
  require ledger.journal.entries.has(entry)

  spec is_fee = entry.item is :debt(:late_fee(_, _)) | :debt(:return_fee(_))

  claim if is_fee and entry.reverses is none { entry.reason is not none }
  claim if entry.item is :discount(_) and entry.reverses is not none { entry.reason is not none }
}

// The money that had come by the end of this day, and any discount, cover the invoice.
spec fn was_settled_by(ledger: Ledger, id: InvoiceId, day: Date) -> Bool {
  paid = applied_by(ledger.books.applications, :invoice(id), day)
  ledger.account.invoices.get(id)?.amount.units
    == paid + net_cents(ledger.journal.entries, :discount(id))
}

// Rule 7. An invoice that a good payment names with an amount gets that amount from it, or is
// settled by the end of the day that it arrived.
pub proof fn named_amount_is_paid(ledger: Ledger, balance: PaymentBalance, line: LineBalance) {
  require ledger.balances.payments.has(balance) and balance.returned is none
  require balance.pays.has(line)

  spec received = ledger.account.payments[balance.payment].received
  spec given =
    net_cents(ledger.journal.entries, :application(balance.payment, :invoice(line.invoice)))

  claim if line.amount is some(amount) and not was_settled_by(ledger, line.invoice, received) {
    line.took == amount and given >= amount.units
  }

  line_is_followed(ledger, balance, line)
  prove standing(ledger.journal.entries, :application(balance.payment, :invoice(line.invoice)))
    == dated_amount_in(ledger.books, :application(balance.payment, :invoice(line.invoice)))
}

// Rule 7. Unless an invoice that a good payment names without an amount is settled by the end of
// the day that it arrived, none of the payment is unapplied, or goes to a debt that it doesn't
// name.
pub proof fn named_invoice_comes_first(
  ledger: Ledger,
  balance: PaymentBalance,
  line: LineBalance,
  debt: DebtId,
) {
  require ledger.balances.payments.has(balance) and balance.returned is none
  require balance.pays.has(line) and line.amount is none

  spec received = ledger.account.payments[balance.payment].received
  spec given = net_cents(ledger.journal.entries, :application(balance.payment, debt))

  claim if not was_settled_by(ledger, line.invoice, received) {
    balance.unapplied == 0
      and (given == 0 or balance.pays.any(each => debt == :invoice(each.invoice)))
  }

  line_is_followed(ledger, balance, line)
  prove standing(ledger.journal.entries, :application(balance.payment, debt))
    == dated_amount_in(ledger.books, :application(balance.payment, debt))
}

// Rule 8. Whatever a waived fee comes to, a waiver with its date and amount stands beside it, and
// no money goes to it. If the fee is gone, so is the credit. No call forgets a waiver.
pub proof fn waived_fee_is_never_owed(ledger: Ledger, fee: DebtId) {
  require ledger.account.waivers.has(fee)

  spec entries = ledger.journal.entries

  claim standing(entries, :waiver(fee)) == standing(entries, :debt(fee))
  claim net_cents(entries, :waiver(fee)) == net_cents(entries, :debt(fee))
  claim entered_to(entries, fee) == 0
  claim every balance in ledger.balances.debts {
    if balance.debt == fee {
      balance.waived == balance.amount
        and balance.owed == 0
        and balance.paid == 0
        and balance.discount == 0
    }
  }

  entered_to_is_applied(ledger, fee)
  prove standing(entries, :waiver(fee)) == dated_amount_in(ledger.books, :waiver(fee))
  prove standing(entries, :debt(fee)) == dated_amount_in(ledger.books, :debt(fee))
}

// Rule 8. Nothing is credited as waived on an invoice, or on a fee that has no waiver. Only
// `Ledger.waive` adds one, for the fee that the clerk names.
pub proof fn only_named_fee_is_forgiven(ledger: Ledger, debt: DebtId) {
  require debt is :invoice(_) or not ledger.account.waivers.has(debt)

  claim net_cents(ledger.journal.entries, :waiver(debt)) == 0
  claim every balance in ledger.balances.debts { balance.debt != debt or balance.waived == 0 }
}
