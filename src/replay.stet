// Works out the books from an account's whole history, one day at a time.
part proofs/replay, proofs/late_fees, proofs/idle_money, proofs/lines

import time { Date }
import ./account { Account, can_follow, named_cents }
import ./agreement {
  agrees_with, draws_return_fee, has_fair_late_fees, has_fair_return_fee, has_fair_return_fees,
  has_good_payments, has_no_late_fee_after, is_debt_of, is_fair_late_fee, is_fee_of,
  has_no_fee_despite_credit, is_drawn_from, has_no_idle_money, follows_lines, follows_remittance,
  follows_remittances, follows_waivers, is_served, pays_only,
}
import ./books {
  Books, Debt, DebtId, Offer, adds_money_on, same_payments_and_debts, was_spent_before,
  keeps_what_is_final,
}
import ./inputs { Invoice, InvoiceId, Payment, PaymentId, RemittanceLine, Waiver }
import ./money
import ./terms { LateFee, Priority }

type Happening = payment_arrives(PaymentId) | debt_arises(DebtId) | late_fee_looms(InvoiceId)

// `position` is where the clerk listed the invoice or payment that this is about.
type Event { date: Date, position: Int, happening: Happening }

// The debt with the lowest rank is paid first.
type OpenDebt { id: DebtId, rank: List<Int> }

type Queues {
  events: Heap<Event> = Heap(),
  open_debts: Heap<OpenDebt> = Heap(),
  unspent: Deque<PaymentId> = Deque(),  // Oldest first.
  arrivals: List<PaymentId> = [],       // Today's payments, in the order that they were posted.
}

pub fn replay(account: Account) -> Books {
  claim if succeeds { agrees_with(result, account) }

  var books = opening_books(account), queues = schedule(account)
  proof schedule_tracks_all(account, books, queues)
  proof schedule_awaits_all_lines(account, books, queues)
  proof leaves_no_line_unserved(account, books, queues)
  while queues.events.pop(happens_before) is some(event) and event.date <= account.as_of {
    invariant is_drawn_from(books, account)
    invariant tracks_all(queues, books)
    invariant has_event_by(queues, account.as_of) or has_no_idle_money(books)
    invariant tracks_lines_but(none, queues, books, account)
    invariant has_event_by(queues, account.as_of) or follows_remittances(books, account)
    invariant is_on_schedule(queues, books, account.terms.late_fee)
    invariant if queues.events.peek() is some(next) { is_partway_through(next.date, queues, books) }

    prove tracks_all_but(event.happening, queues, books)
    prove tracks_lines_but(event.happening, queues, books, account)
    prove is_timely(event, books, account.terms.late_fee)
    prove is_on_schedule(queues, books, account.terms.late_fee)
    prove is_partway_through(event.date, queues, books)
    match event.happening {
      :payment_arrives(id) => {
        queues.unspent.push_back(id)
        queues.arrivals.push(id)
      }
      :debt_arises(id) => {
        rank = rank_of(id, books.debts[id].debt, event.position, account.terms.pay_order)
        queues.open_debts.push(OpenDebt { id, rank }, is_paid_before)
      }
      :late_fee_looms(id) => {
        spec before = books
        assess_late_fee(edit books, edit queues, account.terms.late_fee, account.waivers, id, event)
        proof remittances_stay_followed(before, books, account)
      }
    }

    prove is_drawn_from(books, account)
    prove tracks_all(queues, books)
    prove is_on_schedule(queues, books, account.terms.late_fee)
    prove is_partway_through(event.date, queues, books)

    // Money is applied at the end of the day, so that all of that day's debts compete for it.
    // It also means that a late fee sees what was owed at the end of the day before.
    if queues.events.peek()?.date != event.date {
      spec before = books
      close_day(edit books, edit queues, account, proof_only(event.date))
      proof later_money_keeps_fees_fair(before, books, account.terms.late_fee, event.date)
      proof if queues.events.peek() is some(next) {
        heap_root_is_minimum(queues.events.items(), happens_before)
      }

      proof leaves_no_idle_money(account, books, queues)

      // If that was the last day, no payment is still on its way, so all the lines have been
      // served.
      proof leaves_no_line_unserved(account, books, queues)
    }
  }

  books
}

// The books with every good payment, invoice and return fee entered, and nothing applied yet.
fn opening_books(account: Account) -> Books {
  claim is_drawn_from(result, account)
  claim result.applications.is_empty() and has_no_late_fees(result)

  var books = Books.new()
  for id, payment in account.payments {
    invariant every other: PaymentId {
      is_left_out = _rest.has(other) or account.returns.has(other)
      books.funds.get(other)?.payment
        == if is_left_out { none } else { account.payments.get(other) }
    }

    invariant every other: PaymentId {
      if _rest.has(other) {
        not books.debts.has(:return_fee(other))
      } else {
        has_fair_return_fee(books, account, other)
      }
    }

    invariant books.applications.is_empty() and has_no_late_fees(books)
    invariant every other: InvoiceId { not books.debts.has(:invoice(other)) }
    invariant follows_waivers(books, account.waivers)

    if not account.returns.has(id) { books.receive(payment) }
    if return_fee_for(account, payment) is some(fee) {
      books.charge(:return_fee(id), fee, is_waived: account.waivers.has(:return_fee(id)))
    }
  }

  for id, invoice in account.invoices {
    invariant books.applications.is_empty() and has_no_late_fees(books)
    invariant has_good_payments(books, account) and has_fair_return_fees(books, account)
    invariant follows_waivers(books, account.waivers)
    invariant every other, entered in account.invoices {
      _rest.has(other)
        or (books.debts.get(:invoice(other)) is some(state) and is_debt_of(state.debt, entered))
    }

    invariant every other: InvoiceId {
      account.invoices.has(other) or not books.debts.has(:invoice(other))
    }

    books.charge(:invoice(id), debt_for(invoice))
  }

  books
}

// A redeposit draws no fee, since the same check drew one when it first failed.
fn return_fee_for(account: Account, payment: Payment) -> Debt? {
  notice = try account.returns.get(payment.id)
  if payment.redeposit_of is not none or account.terms.return_fee == 0 { return none }
  Debt { date: notice.date, due: notice.date, amount: account.terms.return_fee }
}

fn debt_for(invoice: Invoice) -> Debt {
  claim is_debt_of(result, invoice)

  offer = invoice.discount.map(discount => Offer {
    deadline: discount.deadline,
    amount: money.percent_of(invoice.amount, discount.percent),
  })

  Debt { date: invoice.issued, due: invoice.due, amount: invoice.amount, offer }
}

fn schedule(account: Account) -> Queues {
  claim result.unspent.is_empty() and result.open_debts.is_empty() and result.arrivals.is_empty()
  claim is_heap(result.events.items(), happens_before)
  claim every event in result.events.items() { is_foreseen(event, account) }
  claim every _, invoice in account.invoices { awaits(result, :debt_arises(:invoice(invoice.id))) }
  claim every _, payment in account.payments { awaits_payment(result, account, payment.id) }

  var queues = Queues {}
  for position, invoice in account.invoices.values() {
    invariant is_heap(queues.events.items(), happens_before)
    invariant every event in queues.events.items() { is_foreseen(event, account) }
    invariant every done in account.invoices.values()[..position] {
      awaits(queues, :debt_arises(:invoice(done.id)))
    }

    queues.add_event(invoice.issued, position, :debt_arises(:invoice(invoice.id)))
    if account.terms.late_fee.first_date(invoice.due) is some(date) {
      queues.add_event(date, position, :late_fee_looms(invoice.id))
    }
  }

  for position, payment in account.payments.values() {
    invariant is_heap(queues.events.items(), happens_before)
    invariant every event in queues.events.items() { is_foreseen(event, account) }
    invariant every _, invoice in account.invoices {
      awaits(queues, :debt_arises(:invoice(invoice.id)))
    }

    invariant every done in account.payments.values()[..position] {
      awaits_payment(queues, account, done.id)
    }

    if not account.returns.has(payment.id) {
      queues.add_event(payment.received, position, :payment_arrives(payment.id))
    }

    if return_fee_for(account, payment) is some(fee) {
      queues.add_event(fee.date, position, :debt_arises(:return_fee(payment.id)))
    }
  }

  queues
}

fn assess_late_fee(
  edit books: Books,
  edit queues: Queues,
  terms: LateFee,
  waivers: Map<DebtId, Waiver>,
  invoice: InvoiceId,
  event: Event,
) {
  proved require event.happening == :late_fee_looms(invoice) and is_timely(event, books, terms)
  proved require is_on_schedule(queues, books, terms)
    and is_partway_through(event.date, queues, books)
  proved require has_fair_late_fees(books, terms) and tracks_all(queues, books)
  proved require has_no_fee_despite_credit(books)
  proved require books.debts[:invoice(invoice)].debt.date < event.date

  claim has_no_fee_despite_credit(books)
  claim if follows_waivers(old books, waivers) { follows_waivers(books, waivers) }
  claim if succeeds { tracks_all(queues, books) }
  claim if succeeds { is_on_schedule(queues, books, terms) }
  claim if succeeds { is_partway_through(event.date, queues, books) }
  claim if succeeds { has_fair_late_fees(books, terms) }
  claim identical(books.funds, (old books).funds)
  claim keeps_what_is_final(books, old books)
  claim queues.arrivals == (old queues).arrivals
  claim every id: PaymentId {
    if awaits(old queues, :payment_arrives(id)) { awaits(queues, :payment_arrives(id)) }
  }

  claim every id: DebtId {
    id is :late_fee(_, _) or books.debts.get(id) == (old books).debts.get(id)
  }

  // What's owed on an invoice only falls, so once it draws no fee, it never will.
  amount = terms.amount_on(books.debts[:invoice(invoice)].owed) else return
  proof open_debt_took_all_money(queues, books, terms, :invoice(invoice), event.date)
  fee = DebtId.late_fee(invoice, event.date)
  debt = Debt { date: event.date, due: event.date, amount }
  proof unpaid_invoice_draws_fair_fee(books, terms, invoice, debt)
  spec before = books
  books.charge(fee, debt, is_waived: waivers.has(fee))
  proof fair_fee_is_added(before, books, terms, invoice, debt)
  queues.add_event(event.date, event.position, :debt_arises(fee))
  if terms.next_date(event.date) is some(date) {
    queues.add_event(date, event.position, :late_fee_looms(invoice))
  }
}

fn Queues.add_event(edit self, date: Date, position: Int, take happening: Happening) {
  claim every other: Happening {
    awaits(self, other) == (other == old happening or awaits(old self, other))
  }

  @events.push(Event { date, position, happening }, happens_before)
}

fn happens_before(a: Event, b: Event) -> Bool { (a.date, a.position) < (b.date, b.position) }

fn is_paid_before(a: OpenDebt, b: OpenDebt) -> Bool { a.rank < b.rank }

// These settle the ties that the clerk's order leaves, ahead of the order of listing.
const tie_breakers: List<Priority> = [:oldest_first, :invoices_first, :late_fees_first]

fn rank_of(id: DebtId, debt: Debt, position: Int, pay_order: [Priority]) -> List<Int> {
  var rank = (pay_order + tie_breakers).map(priority => sort_key(priority, id, debt))
  rank.push(position)
  rank
}

fn sort_key(priority: Priority, id: DebtId, debt: Debt) -> Int {
  match priority {
    :invoices_first => if id is :invoice(_) { 0 } else { 1 }
    :late_fees_first => if id is :late_fee(_, _) { 0 } else { 1 }
    :return_fees_first => if id is :return_fee(_) { 0 } else { 1 }
    :oldest_first => debt.date.day_number()
    :newest_first => -debt.date.day_number()
    :earliest_due_first => debt.due.day_number()
  }
}

// The lines of today's payments are served before any other money moves.
fn close_day(edit books: Books, edit queues: Queues, account: Account, today: ProofOnly<Date>) {
  proved require is_drawn_from(books, account) and tracks_all(queues, books)
  proved require is_partway_through(today, queues, books)
  proved require tracks_lines_but(none, queues, books, account)

  claim tracks_lines_but(none, queues, books, account)
  claim tracks_all(queues, books) and has_no_fee_despite_credit(books)
  claim same_payments_and_debts(books, old books)
  claim adds_money_on(today, books, old books)
  claim every each in books.applications { each.date <= today }
  claim identical(queues.events, (old queues).events) and queues.arrivals.is_empty()
  claim queues.unspent.is_empty() or queues.open_debts.is_empty()
  claim meet_on(today, queues, books)

  for at, id in queues.arrivals {
    invariant only_moves_money_on(today, books, old books)
    invariant every done in queues.arrivals[..at] { follows_remittance(books, account, done) }

    spec before = books
    serve_lines(edit books, id, account.lines_of(id))
    prove follows_remittance(books, account, id)
    proof moves_more_money(old books, before, books, today)
    proof remittances_stay_followed(before, books, account)
  }

  proof remittances_stay_followed(old books, books, account)
  queues.arrivals.clear()
  proof moved_money_is_tracked(old books, books, queues, today)
  spec served = books
  apply_money(edit books, edit queues, today)
  proof adds_more_money(old books, served, books, today)
  proof remittances_stay_followed(served, books, account)
}

// Lines with an amount go first, so that no other line can take their money.
fn serve_lines(edit books: Books, id: PaymentId, lines: [RemittanceLine]) {
  require books.funds.get(id) is some(funds) and funds.unapplied == funds.payment.amount

  spec payment = (old books).funds[id].payment

  proved require books.funds[id].payment.id == id
  proved require named_cents(lines) <= books.funds[id].payment.amount.units
  proved require every line in lines { exists_for(books, id, line) }
  proved require every each in books.applications { each.date <= books.funds[id].payment.received }

  claim only_moves_money_on(payment.received, books, old books)
  claim follows_lines(books, payment, lines)

  proof untouched_payment_pays_nothing(books, id)
  for at, line in lines {
    invariant only_moves_money_on(payment.received, books, old books)
      and pays_only(books, id, lines)
    invariant books.funds[id].unapplied.units >= named_cents(lines[at..])
    invariant every done in lines[..at] { done.amount is none or is_served(books, payment, done) }

    spec before = books
    if line.amount is not none { serve_line(edit books, id, line) }
    proof moves_more_money(old books, before, books, payment.received)
    proof lines_stay_served(before, books, payment)
  }

  for at, line in lines {
    invariant only_moves_money_on(payment.received, books, old books)
      and pays_only(books, id, lines)
    invariant every each in lines { each.amount is none or is_served(books, payment, each) }
    invariant every done in lines[..at] { is_served(books, payment, done) }

    spec before = books
    if line.amount is none { serve_line(edit books, id, line) }
    proof moves_more_money(old books, before, books, payment.received)
    proof lines_stay_served(before, books, payment)
  }
}

fn serve_line(edit books: Books, id: PaymentId, line: RemittanceLine) {
  proved require exists_for(books, id, line) and books.funds[id].payment.id == id
  proved require every each in books.applications { each.date <= books.funds[id].payment.received }
  proved require books.funds[id].unapplied.units >= (line.amount?.units else 0)

  spec funds = (old books).funds[id]

  claim only_moves_money_on(funds.payment.received, books, old books)
  claim is_served(books, funds.payment, line)
  claim if line.amount is some(amount) {
    books.funds[id].unapplied.units >= funds.unapplied.units - amount.units
  }

  claim every each in books.applications {
    each.debt == :invoice(line.invoice) or (old books).applications.has(each)
  }

  debt = DebtId.invoice(line.invoice)
  if books.can_apply(id, debt) { books.apply(id, debt, line) }
}

// Applies the oldest money to the first debt in order, until the money or the debts run out.
fn apply_money(edit books: Books, edit queues: Queues, today: ProofOnly<Date>) {
  proved require meet_on(today, queues, books)
  proved require every each in books.applications { each.date <= today }
  proved require tracks_all(queues, books)

  claim tracks_all(queues, books)
  claim if has_no_fee_despite_credit(old books) { has_no_fee_despite_credit(books) }
  claim same_payments_and_debts(books, old books)
  claim adds_money_on(today, books, old books)
  claim keeps_what_is_final(books, old books)
  claim every each in books.applications { each.date <= today }
  claim identical(queues.events, (old queues).events) and queues.arrivals == (old queues).arrivals
  claim queues.unspent.is_empty() or queues.open_debts.is_empty()
  claim meet_on(today, queues, books)

  while queues.unspent.first() is some(payment) and queues.open_debts.peek() is some(debt) {
    invariant same_payments_and_debts(books, old books)
    invariant meet_on(today, queues, books)
    invariant if has_no_fee_despite_credit(old books) { has_no_fee_despite_credit(books) }
    invariant tracks_all(queues, books)
    invariant identical(queues.events, (old queues).events)
    invariant adds_money_on(today, books, old books)
    invariant keeps_what_is_final(books, old books)
    invariant every each in books.applications { each.date <= today }

    spec before = books
    prove max(books.funds[payment].payment.received, books.debts[debt.id].debt.date) == today

    // A line may have used up either of them since it was queued, and a fee may be waived.
    if books.can_apply(payment, debt.id) { books.apply(payment, debt.id) }
    proof adds_more_money(old books, before, books, today)
    proof stays_final(old books, before, books)
    is_spent = books.funds[payment].unapplied == 0
    is_settled = books.debts[debt.id].owed == 0
    if is_spent { _ = queues.unspent.pop_front() }
    if is_settled { queues.open_debts.pop(is_paid_before) }
  }
}
