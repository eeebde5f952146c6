// What holds as `replay` goes through the days: each event comes on its own date, and a day's money
// only moves on that day. The proofs about late fees, idle money and lines all rest on this.
part of replay

// The event has the date that the account gives it.
spec fn is_foreseen(event: Event, account: Account) -> Bool {
  match event.happening {
    :payment_arrives(id) =>
      not account.returns.has(id) and account.payments.get(id)?.received == event.date
    :debt_arises(:invoice(id)) => account.invoices.get(id)?.issued == event.date
    :debt_arises(:return_fee(id)) =>
      draws_return_fee(account, id) and account.returns[id].date == event.date
    :debt_arises(:late_fee(_, _)) => false
    :late_fee_looms(id) => account.invoices.get(id) is some(invoice)
      and account.terms.late_fee.can_fall_on(event.date, invoice.due)
  }
}

// The event has the date that the books give it.
spec fn is_timely(event: Event, books: Books, terms: LateFee) -> Bool {
  match event.happening {
    :payment_arrives(id) => books.funds.get(id)?.payment.received == event.date
    :debt_arises(id) => books.debts.get(id)?.debt.date == event.date
    :late_fee_looms(id) => books.debts.get(:invoice(id)) is some(invoice)
      and terms.can_fall_on(event.date, invoice.debt.due)
  }
}

spec fn is_on_schedule(queues: Queues, books: Books, terms: LateFee) -> Bool {
  is_heap(queues.events.items(), happens_before)
    and every event in queues.events.items() { is_timely(event, books, terms) }
}

// All the waiting money and open debts exist by today, and either the money or the debts are new.
// So whichever two are matched, the application has today's date.
spec fn meet_on(today: Date, queues: Queues, books: Books) -> Bool {
  payments = queues.unspent.items()
  debts = queues.open_debts.items()
  every id in payments {
    books.funds.has(id) and books.funds[id].payment.received <= today
  }
    and every debt in debts {
      books.debts.has(debt.id) and books.debts[debt.id].debt.date <= today
    }
    and (every id in payments { books.funds[id].payment.received == today }
      or every debt in debts { books.debts[debt.id].debt.date == today })
}

// The earlier days are over, and none of today's money has been applied yet.
spec fn is_partway_through(today: Date, queues: Queues, books: Books) -> Bool {
  every event in queues.events.items() { event.date >= today }
    and every each in books.applications { each.date < today }
    and has_no_late_fee_after(books, today)
    and meet_on(today, queues, books)
    and every id in queues.arrivals { books.funds.get(id)?.payment.received == today }
}

// All that has happened since the earlier books is that money was applied today.
spec fn only_moves_money_on(today: Date, books: Books, earlier: Books) -> Bool {
  same_payments_and_debts(books, earlier)
    and adds_money_on(today, books, earlier)
    and every each in books.applications { each.date == today or earlier.applications.has(each) }
    and every day: Date {
      if was_spent_before(earlier, day) { was_spent_before(books, day) }
    }
    and keeps_what_is_final(books, earlier)
}

proof fn moves_more_money(first: Books, second: Books, third: Books, today: Date) {
  require only_moves_money_on(today, second, first) and only_moves_money_on(today, third, second)

  claim only_moves_money_on(today, third, first)

  adds_more_money(first, second, third, today)
}

proof fn adds_more_money(first: Books, second: Books, third: Books, today: Date) {
  require same_payments_and_debts(second, first) and same_payments_and_debts(third, second)
  require adds_money_on(today, second, first) and adds_money_on(today, third, second)

  claim adds_money_on(today, third, first)
}

spec fn awaits(queues: Queues, happening: Happening) -> Bool {
  queues.events.items().any(event => event.happening == happening)
}

spec fn awaits_payment(queues: Queues, account: Account, id: PaymentId) -> Bool {
  (account.returns.has(id) or awaits(queues, :payment_arrives(id)))
    and (not draws_return_fee(account, id) or awaits(queues, :debt_arises(:return_fee(id))))
}

spec fn has_event_by(queues: Queues, date: Date) -> Bool {
  queues.events.peek() is some(next) and next.date <= date
}
