// Why `replay` leaves no money unapplied while anything is owed: its queues lose track of nothing.
part of replay

// Each payment with money left, and each debt that's owed, is queued, on its way or in hand.
spec fn tracks_all_but(in_hand: Happening?, queues: Queues, books: Books) -> Bool {
  every id: PaymentId {
    if books.funds.get(id) is some(funds) and funds.unapplied > 0 {
      queues.unspent.items().has(id)
        or awaits(queues, :payment_arrives(id))
        or in_hand == Happening.payment_arrives(id)
    }
  }
    and every id: DebtId {
      if books.debts.get(id) is some(state) and state.owed > 0 {
        queues.open_debts.items().any(open => open.id == id)
          or awaits(queues, :debt_arises(id))
          or in_hand == Happening.debt_arises(id)
      }
    }
}

spec fn tracks_all(queues: Queues, books: Books) -> Bool { tracks_all_but(none, queues, books) }

proof fn schedule_tracks_all(account: Account, books: Books, queues: Queues) {
  require is_drawn_from(books, account) and has_no_late_fees(books)
  require every _, invoice in account.invoices {
    awaits(queues, :debt_arises(:invoice(invoice.id)))
  }

  require every _, payment in account.payments { awaits_payment(queues, account, payment.id) }

  claim tracks_all(queues, books)

  prove every id: DebtId {
    if books.debts.has(id) { awaits(queues, :debt_arises(id)) }
  }
}

proof fn moved_money_is_tracked(earlier: Books, books: Books, queues: Queues, today: Date) {
  require only_moves_money_on(today, books, earlier)
  require tracks_all(queues, earlier) and meet_on(today, queues, earlier)
  require has_no_fee_despite_credit(earlier)

  claim tracks_all(queues, books) and meet_on(today, queues, books)
  claim has_no_fee_despite_credit(books)
}

// Nothing in the books is dated after the account, so by then none of it is still on its way.
proof fn leaves_no_idle_money(account: Account, books: Books, queues: Queues) {
  require is_drawn_from(books, account) and tracks_all(queues, books)
  require is_on_schedule(queues, books, account.terms.late_fee)
  require queues.unspent.is_empty() or queues.open_debts.is_empty()

  claim has_event_by(queues, account.as_of) or has_no_idle_money(books)

  heap_root_is_minimum(queues.events.items(), happens_before)
  prove every id: PaymentId {
    if books.funds.get(id) is some(funds) { funds.payment.received <= account.as_of }
  }

  prove every id: DebtId {
    if books.debts.get(id) is some(state) { state.debt.date <= account.as_of }
  } by {
    cases id
  }
}
