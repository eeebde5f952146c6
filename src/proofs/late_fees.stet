// Why each late fee that `replay` charges is fair, and stays so as later money is applied.
part of replay

spec fn has_no_late_fees(books: Books) -> Bool {
  every id: InvoiceId, date: Date { not books.debts.has(:late_fee(id, date)) }
}

proof fn unpaid_invoice_draws_fair_fee(books: Books, terms: LateFee, id: InvoiceId, fee: Debt) {
  require books.debts.has(:invoice(id)) and books.debts[:invoice(id)].owed > 0
  require every each in books.applications { each.date < fee.date }
  require terms.can_fall_on(fee.date, books.debts[:invoice(id)].debt.due)
  require money.is_share(
    fee.amount.units - terms.flat.units,
    books.debts[:invoice(id)].owed.units,
    terms.percent,
  )

  claim is_fair_late_fee(books, terms, id, fee)
}

proof fn fair_fee_is_added(earlier: Books, books: Books, terms: LateFee, id: InvoiceId, fee: Debt) {
  require has_fair_late_fees(earlier, terms)
  require is_fair_late_fee(earlier, terms, id, fee) and is_fee_of(fee, fee.date)
  require books.applications == earlier.applications
  require books.debts.get(:late_fee(id, fee.date))?.debt == fee
  require every other: DebtId {
    other == :late_fee(id, fee.date) or books.debts.get(other) == earlier.debts.get(other)
  }

  claim has_fair_late_fees(books, terms)
}

proof fn later_money_keeps_fees_fair(earlier: Books, books: Books, terms: LateFee, today: Date) {
  require has_fair_late_fees(earlier, terms) and has_no_late_fee_after(earlier, today)
  require same_payments_and_debts(books, earlier) and adds_money_on(today, books, earlier)

  claim has_fair_late_fees(books, terms)
}

// A debt from an earlier day is still open, so any money that's waiting only came today.
proof fn open_debt_took_all_money(
  queues: Queues,
  books: Books,
  terms: LateFee,
  id: DebtId,
  today: Date,
) {
  require is_on_schedule(queues, books, terms) and is_partway_through(today, queues, books)
  require tracks_all(queues, books)
  require books.debts.get(id) is some(state) and state.owed > 0 and state.debt.date < today

  claim was_spent_before(books, today)

  prove not awaits(queues, :debt_arises(id))
}
