// What holds as `replay` goes through the days, which shows that its late fees are fair.
part of replay

spec fn has_no_late_fees(books: Books) -> Bool {
  every id: InvoiceId, date: Date { not books.debts.has(:late_fee(id, date)) }
}

// The event has the date that the account gives it.
spec fn is_foreseen(event: Event, account: Account) -> Bool {
  match event.happening {
    :payment_arrives(id) =>
      not account.returns.has(id) and account.payments.get(id)?.received == event.date
    :debt_arises(:invoice(id)) => account.invoices.get(id)?.issued == event.date
    :debt_arises(:return_fee(id)) =>
      draws_return_fee(account, id) and account.returns[id].date == event.date
    :debt_arises(:late_fee(_, _)) => false
    :late_fee_looms(id) => account.invoices.get(id) is some(invoice)
      and account.terms.late_fee.can_fall_on(event.date, invoice.due)
  }
}

// The event has the date that the books give it.
spec fn is_timely(event: Event, books: Books, terms: LateFee) -> Bool {
  match event.happening {
    :payment_arrives(id) => books.funds.get(id)?.payment.received == event.date
    :debt_arises(id) => books.debts.get(id)?.debt.date == event.date
    :late_fee_looms(id) => books.debts.get(:invoice(id)) is some(invoice)
      and terms.can_fall_on(event.date, invoice.debt.due)
  }
}

spec fn is_on_schedule(queues: Queues, books: Books, terms: LateFee) -> Bool {
  is_heap(queues.events.items(), happens_before)
    and every event in queues.events.items() { is_timely(event, books, terms) }
}

// All the waiting money and open debts exist by today, and either the money or the debts are new.
// So whichever two are matched, the application has today's date.
spec fn meet_on(today: Date, queues: Queues, books: Books) -> Bool {
  payments = queues.unspent.items()
  debts = queues.open_debts.items()
  every id in payments {
    books.funds.has(id) and books.funds[id].payment.received <= today
  }
    and every debt in debts {
      books.debts.has(debt.id) and books.debts[debt.id].debt.date <= today
    }
    and (every id in payments { books.funds[id].payment.received == today }
      or every debt in debts { books.debts[debt.id].debt.date == today })
}

// The earlier days are over, and none of today's money has been applied yet.
spec fn is_partway_through(today: Date, queues: Queues, books: Books) -> Bool {
  every event in queues.events.items() { event.date >= today }
    and every each in books.applications { each.date < today }
    and has_no_late_fee_after(books, today)
    and meet_on(today, queues, books)
    and every id in queues.arrivals { books.funds.get(id)?.payment.received == today }
}

// The line's invoice exists by the day that the payment arrives.
spec fn exists_for(books: Books, payment: PaymentId, line: RemittanceLine) -> Bool {
  books.funds.get(payment) is some(funds)
    and books.debts.get(:invoice(line.invoice)) is some(state)
    and state.debt.date <= funds.payment.received
}

// All that has happened since the earlier books is that money was applied today.
spec fn only_moves_money_on(today: Date, books: Books, earlier: Books) -> Bool {
  same_payments_and_debts(books, earlier)
    and adds_money_on(today, books, earlier)
    and every each in books.applications { each.date == today or earlier.applications.has(each) }
    and every day: Date {
      if was_spent_before(earlier, day) { was_spent_before(books, day) }
    }
    and keeps_what_is_final(books, earlier)
}

proof fn moves_more_money(first: Books, second: Books, third: Books, today: Date) {
  require only_moves_money_on(today, second, first) and only_moves_money_on(today, third, second)

  claim only_moves_money_on(today, third, first)

  adds_more_money(first, second, third, today)
}

proof fn moved_money_is_tracked(earlier: Books, books: Books, queues: Queues, today: Date) {
  require only_moves_money_on(today, books, earlier)
  require tracks_all(queues, earlier) and meet_on(today, queues, earlier)
  require has_no_fee_despite_credit(earlier)

  claim tracks_all(queues, books) and meet_on(today, queues, books)
  claim has_no_fee_despite_credit(books)
}

proof fn unpaid_invoice_draws_fair_fee(books: Books, terms: LateFee, id: InvoiceId, fee: Debt) {
  require books.debts.has(:invoice(id)) and books.debts[:invoice(id)].owed > 0
  require every each in books.applications { each.date < fee.date }
  require terms.can_fall_on(fee.date, books.debts[:invoice(id)].debt.due)
  require money.is_share(
    fee.amount.units - terms.flat.units,
    books.debts[:invoice(id)].owed.units,
    terms.percent,
  )

  claim is_fair_late_fee(books, terms, id, fee)
}

proof fn fair_fee_is_added(earlier: Books, books: Books, terms: LateFee, id: InvoiceId, fee: Debt) {
  require has_fair_late_fees(earlier, terms)
  require is_fair_late_fee(earlier, terms, id, fee) and is_fee_of(fee, fee.date)
  require books.applications == earlier.applications
  require books.debts.get(:late_fee(id, fee.date))?.debt == fee
  require every other: DebtId {
    other == :late_fee(id, fee.date) or books.debts.get(other) == earlier.debts.get(other)
  }

  claim has_fair_late_fees(books, terms)
}

proof fn adds_more_money(first: Books, second: Books, third: Books, today: Date) {
  require same_payments_and_debts(second, first) and same_payments_and_debts(third, second)
  require adds_money_on(today, second, first) and adds_money_on(today, third, second)

  claim adds_money_on(today, third, first)
}

proof fn later_money_keeps_fees_fair(earlier: Books, books: Books, terms: LateFee, today: Date) {
  require has_fair_late_fees(earlier, terms) and has_no_late_fee_after(earlier, today)
  require same_payments_and_debts(books, earlier) and adds_money_on(today, books, earlier)

  claim has_fair_late_fees(books, terms)
}

spec fn awaits(queues: Queues, happening: Happening) -> Bool {
  queues.events.items().any(event => event.happening == happening)
}

spec fn awaits_payment(queues: Queues, account: Account, id: PaymentId) -> Bool {
  (account.returns.has(id) or awaits(queues, :payment_arrives(id)))
    and (not draws_return_fee(account, id) or awaits(queues, :debt_arises(:return_fee(id))))
}

// Each payment with money left, and each debt that's owed, is queued, on its way or in hand.
spec fn tracks_all_but(in_hand: Happening?, queues: Queues, books: Books) -> Bool {
  every id: PaymentId {
    if books.funds.get(id) is some(funds) and funds.unapplied > 0 {
      queues.unspent.items().has(id)
        or awaits(queues, :payment_arrives(id))
        or in_hand == Happening.payment_arrives(id)
    }
  }
    and every id: DebtId {
      if books.debts.get(id) is some(state) and state.owed > 0 {
        queues.open_debts.items().any(open => open.id == id)
          or awaits(queues, :debt_arises(id))
          or in_hand == Happening.debt_arises(id)
      }
    }
}

spec fn tracks_all(queues: Queues, books: Books) -> Bool { tracks_all_but(none, queues, books) }

spec fn has_event_by(queues: Queues, date: Date) -> Bool {
  queues.events.peek() is some(next) and next.date <= date
}

proof fn schedule_tracks_all(account: Account, books: Books, queues: Queues) {
  require is_drawn_from(books, account) and has_no_late_fees(books)
  require every _, invoice in account.invoices {
    awaits(queues, :debt_arises(:invoice(invoice.id)))
  }

  require every _, payment in account.payments { awaits_payment(queues, account, payment.id) }

  claim tracks_all(queues, books)

  prove every id: DebtId {
    if books.debts.has(id) { awaits(queues, :debt_arises(id)) }
  }
}

// Nothing in the books is dated after the account, so by then none of it is still on its way.
proof fn leaves_no_idle_money(account: Account, books: Books, queues: Queues) {
  require is_drawn_from(books, account) and tracks_all(queues, books)
  require is_on_schedule(queues, books, account.terms.late_fee)
  require queues.unspent.is_empty() or queues.open_debts.is_empty()

  claim has_event_by(queues, account.as_of) or has_no_idle_money(books)

  heap_root_is_minimum(queues.events.items(), happens_before)
  prove every id: PaymentId {
    if books.funds.get(id) is some(funds) { funds.payment.received <= account.as_of }
  }

  prove every id: DebtId {
    if books.debts.get(id) is some(state) { state.debt.date <= account.as_of }
  } by {
    cases id
  }
}

// A debt from an earlier day is still open, so any money that's waiting only came today.
proof fn open_debt_took_all_money(
  queues: Queues,
  books: Books,
  terms: LateFee,
  id: DebtId,
  today: Date,
) {
  require is_on_schedule(queues, books, terms) and is_partway_through(today, queues, books)
  require tracks_all(queues, books)
  require books.debts.get(id) is some(state) and state.owed > 0 and state.debt.date < today

  claim was_spent_before(books, today)

  prove not awaits(queues, :debt_arises(id))
}
