// Why `replay` follows every remittance: each is served on its day, and nothing later can undo
// that.
part of replay

// The line's invoice exists by the day that the payment arrives.
spec fn exists_for(books: Books, payment: PaymentId, line: RemittanceLine) -> Bool {
  books.funds.get(payment) is some(funds)
    and books.debts.get(:invoice(line.invoice)) is some(state)
    and state.debt.date <= funds.payment.received
}

// Each payment's lines have been served, or else it came today, is on its way or is in hand.
spec fn tracks_lines_but(
  in_hand: Happening?,
  queues: Queues,
  books: Books,
  account: Account,
) -> Bool {
  every id: PaymentId {
    follows_remittance(books, account, id)
      or queues.arrivals.has(id)
      or awaits(queues, :payment_arrives(id))
      or in_hand == Happening.payment_arrives(id)
  }
}

proof fn schedule_awaits_all_lines(account: Account, books: Books, queues: Queues) {
  require every _, payment in account.payments { awaits_payment(queues, account, payment.id) }

  claim tracks_lines_but(none, queues, books, account)
}

proof fn leaves_no_line_unserved(account: Account, books: Books, queues: Queues) {
  require is_drawn_from(books, account) and tracks_lines_but(none, queues, books, account)
  require is_on_schedule(queues, books, account.terms.late_fee) and queues.arrivals.is_empty()

  claim has_event_by(queues, account.as_of) or follows_remittances(books, account)

  heap_root_is_minimum(queues.events.items(), happens_before)
}

proof fn untouched_payment_pays_nothing(books: Books, id: PaymentId) {
  require books.funds.get(id) is some(funds) and funds.unapplied == funds.payment.amount

  claim every each in books.applications { each.payment != id }
}

proof fn stays_final(first: Books, second: Books, third: Books) {
  require keeps_what_is_final(second, first) and keeps_what_is_final(third, second)

  claim keeps_what_is_final(third, first)
}

proof fn lines_stay_served(earlier: Books, books: Books, payment: Payment) {
  require keeps_what_is_final(books, earlier)

  claim every line: RemittanceLine {
    if is_served(earlier, payment, line) { is_served(books, payment, line) }
  }
}

proof fn lines_stay_followed(
  earlier: Books,
  books: Books,
  payment: Payment,
  lines: [RemittanceLine],
) {
  require keeps_what_is_final(books, earlier) and follows_lines(earlier, payment, lines)

  claim follows_lines(books, payment, lines)
}

proof fn remittances_stay_followed(earlier: Books, books: Books, account: Account) {
  require keeps_what_is_final(books, earlier)

  claim every id: PaymentId {
    if follows_remittance(earlier, account, id) { follows_remittance(books, account, id) }
  } by {
    if account.payments.get(id) is some(payment) and not account.returns.has(id) {
      lines_stay_followed(earlier, books, payment, account.remittances.get(id) else [])
    }
  }
}
