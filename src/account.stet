// All that's known about one customer. The checks here bind every ledger, even one that's loaded,
// so a stricter one could lock a clerk out. A rule for new postings goes in admission.stet.
import time { Date }
import ./books { DebtId }
import ./inputs { Advice, Invoice, InvoiceId, Payment, PaymentId, RemittanceLine, Return, Waiver }
import ./money { Money }
import ./problems { Problem }
import ./terms { Terms }

// Everything that's known up to the end of the day `as_of`.
// Invoices and payments are kept in the order in which they were added, which breaks ties.
pub type Account {
  pub readonly terms: Terms,
  pub readonly as_of: Date,
  pub readonly invoices: Map<InvoiceId, Invoice> = Map(),
  pub readonly payments: Map<PaymentId, Payment> = Map(),
  pub readonly returns: Map<PaymentId, Return> = Map(),
  pub readonly waivers: Map<DebtId, Waiver> = Map(),
  // The lines that govern each payment that has any. A redeposit's may not be its own.
  pub readonly remittances: Map<PaymentId, List<RemittanceLine>> = Map(),
}
  claim every id, invoice in @invoices {
    invoice.id == id and invoice.issued <= min(invoice.due, @as_of)
  }
  claim every id, payment in @payments { payment.id == id and payment.received <= @as_of }
  claim every _, notice in @returns { notice.date <= @as_of }
  claim every fee, waiver in @waivers { waiver.fee == fee and fee is not :invoice(_) }
  // A payment's own remittance governs it. A redeposit with none follows the deposit that it names.
  claim every id, payment in @payments {
    if payment.pays.is_empty() and payment.redeposit_of is some(original) {
      @payments.has(original) and @remittances.get(id) == @remittances.get(original)
    } else {
      (@remittances.get(id) else []) == payment.pays
    }
  }
  claim every _, lines in @remittances { not lines.is_empty() }
  claim every id, lines in @remittances {
    @payments.get(id) is some(payment) and can_follow(payment, lines, @invoices)
  }
  claim every method { follows(self, old self) }
  claim every method except [remit] { keeps_payments(self, old self) }
  claim every method except [add_waiver] { identical(@waivers, old @waivers) }

pub spec fn named_cents(lines: [RemittanceLine]) -> Int {
  lines.sum(line => line.amount?.units else 0)
}

// The lines name invoices that exist by the payment's day, once each, for no more than its amount.
pub spec fn can_follow(
  payment: Payment,
  lines: [RemittanceLine],
  invoices: Map<InvoiceId, Invoice>,
) -> Bool {
  lines.all_distinct(line => line.invoice)
    and named_cents(lines) <= payment.amount.units
    and every line in lines {
      invoices.get(line.invoice) is some(invoice) and invoice.issued <= payment.received
    }
}

// The terms are the same, the date is no earlier, and nothing that was known is lost. Nor is it
// changed, unless it's a remittance.
pub spec fn follows(later: Account, earlier: Account) -> Bool {
  later.terms == earlier.terms
    and later.as_of >= earlier.as_of
    and every id, invoice in earlier.invoices { later.invoices.get(id) == invoice }
    and every id, payment in earlier.payments {
      later.payments.get(id) is some(held) and same_but_for_lines(held, payment)
    }
    and every id, notice in earlier.returns { later.returns.get(id) == notice }
    and every fee, waiver in earlier.waivers { later.waivers.get(fee) == waiver }
}

// Each payment is just as it was, remittance and all.
pub spec fn keeps_payments(later: Account, earlier: Account) -> Bool {
  every id, payment in earlier.payments { later.payments.get(id) == payment }
}

internal fn Account.new(terms: Terms, as_of: Date) -> Account { Account { terms, as_of } }

internal fn Account.advance_to(edit self, date: Date) {
  if date < @as_of { fail Problem.already_posted_through(@as_of) }
  @as_of = date
}

// Adding the same invoice again does nothing. Another with the same id is refused.
internal fn Account.add_invoice(edit self, invoice: Invoice) {
  check_invoice(invoice)
  if invoice.issued > @as_of { fail Problem.invoice_in_future(invoice.id) }
  known = @invoices.get_or_insert(invoice.id, invoice)
  if known != invoice { fail Problem.invoice_differs(invoice.id) }
}

// The later account has each of these invoices, and no other that's new.
pub spec fn gains_invoices(later: Account, earlier: Account, invoices: [Invoice]) -> Bool {
  every invoice in invoices { later.invoices.get(invoice.id) == invoice }
    and every id, invoice in later.invoices { earlier.invoices.has(id) or invoices.has(invoice) }
}

internal fn Account.add_invoices(edit self, invoices: [Invoice]) {
  claim if succeeds { gains_invoices(self, old self, invoices) }
  claim identical(self, Account { ..old self, invoices: @invoices })
  claim if succeeds and invoices.all_distinct(each => each.id) {
    @invoices.size - old @invoices.size == invoices.count(each => not (old @invoices).has(each.id))
  }

  for invoice in invoices { @add_invoice(invoice) }
}

fn check_invoice(invoice: Invoice) {
  if invoice.due < invoice.issued { fail Problem.due_before_issued(invoice.id) }
  discount = invoice.discount else return
  if discount.deadline < invoice.issued { fail Problem.deadline_before_issued(invoice.id) }

  // No payment could earn such a discount, since there would be nothing to pay.
  if money.percent_of(invoice.amount, discount.percent) == invoice.amount {
    fail Problem.nothing_left_to_pay(invoice.id)
  }
}

// Adding the same payment again does nothing, even without its remittance. Another with the same id
// is refused.
internal fn Account.add_payment(edit self, payment: Payment) {
  if payment.received > @as_of { fail Problem.payment_in_future(payment.id) }
  if payment.redeposit_of is some(original) and not @was_returned_by(original, payment.received) {
    fail Problem.bad_redeposit(payment.id)
  }

  if @payments.get(payment.id) is some(known) {
    if not repeats(payment, known) { fail Problem.payment_differs(payment.id) }
    return
  }

  lines = @lines_to_follow(payment)
  @check_remittance(payment, lines)
  if not lines.is_empty() { @remittances[payment.id] = lines }
  @payments[payment.id] = payment
}

// A redeposit with no remittance of its own follows whichever governs the deposit that it names.
fn Account.lines_to_follow(self, payment: Payment) -> List<RemittanceLine> {
  require if payment.redeposit_of is some(original) { @payments.has(original) } else { true }

  if payment.pays.is_empty() and payment.redeposit_of is some(original) {
    @lines_of(original)
  } else {
    payment.pays
  }
}

internal fn Account.lines_of(self, id: PaymentId) -> [RemittanceLine] {
  @remittances.get(id) else []
}

fn repeats(payment: Payment, known: Payment) -> Bool {
  payment == known or payment == Payment { ..known, pays: [] }
}

fn Account.check_remittance(self, payment: Payment, lines: [RemittanceLine]) {
  claim succeeds == can_follow(payment, lines, @invoices)

  if repeated_id(lines, line => line.invoice) is some(id) {
    fail Problem.named_twice(payment.id, id)
  }

  var left: Money = payment.amount
  for at, line in lines {
    invariant left >= 0 and left.units == payment.amount.units - named_cents(lines[..at])

    invoice =
      @invoices.get(line.invoice) else fail Problem.unknown_invoice(payment.id, line.invoice)
    if invoice.issued > payment.received { fail Problem.named_in_advance(payment.id, invoice.id) }
    amount = line.amount else continue
    if amount > left { fail Problem.lines_exceed_payment(payment.id) }
    left -= amount
  }
}

// The two agree in everything but their remittances.
pub spec fn same_but_for_lines(a: Payment, b: Payment) -> Bool {
  (a.id, a.received, a.amount) == (b.id, b.received, b.amount) and a.redeposit_of == b.redeposit_of
}

// The later account has each of these payments, and no other that's new. One that was already held
// may have been listed without its remittance.
pub spec fn gains_payments(later: Account, earlier: Account, payments: [Payment]) -> Bool {
  every payment in payments {
    later.payments.get(payment.id) is some(held)
      and same_but_for_lines(held, payment)
      and (held.pays == payment.pays or payment.pays.is_empty())
  } and every id, payment in later.payments { earlier.payments.has(id) or payments.has(payment) }
}

internal fn Account.add_payments(edit self, payments: [Payment]) {
  claim if succeeds { gains_payments(self, old self, payments) }
  claim identical(self, Account { ..old self, payments: @payments, remittances: @remittances })
  claim if succeeds and payments.all_distinct(each => each.id) {
    @payments.size - old @payments.size == payments.count(each => not (old @payments).has(each.id))
  }

  for payment in payments { @add_payment(payment) }
}

// The later account has the same payments, and only the listed ones have new remittances.
pub spec fn takes_advice(later: Account, earlier: Account, advice: [Advice]) -> Bool {
  every each in advice { later.payments.get(each.payment)?.pays == each.pays }
    and every id, payment in later.payments {
      earlier.payments.get(id) is some(was)
        and (payment == was or advice.any(each => each.payment == id))
    }
}

// Replaces the remittance of each listed payment, as if the payment had arrived with the new one.
internal fn Account.remit(edit self, advice: [Advice]) {
  claim if succeeds { takes_advice(self, old self, advice) }
  claim if succeeds { advice.all_distinct(each => each.payment) }
  claim identical(self, Account { ..old self, payments: @payments, remittances: @remittances })

  if repeated_id(advice, each => each.payment) is some(id) { fail Problem.payment_listed_twice(id) }

  var payments = copy @payments
  for at, each in advice {
    invariant every done in advice[..at] { payments.get(done.payment)?.pays == done.pays }
    invariant every id: PaymentId {
      payments.get(id) == @payments.get(id) or advice.any(listed => listed.payment == id)
    }

    invariant every id: PaymentId {
      if @payments.get(id) is some(was) {
        payments.get(id) is some(now) and same_but_for_lines(now, was)
      } else {
        not payments.has(id)
      }
    }

    edit payment = payments.get(each.payment) else fail Problem.unknown_payment(each.payment)
    payment.pays = each.pays
  }

  // Adding them all again checks the new lines, and passes them on to any redeposits.
  var revised = Account {
    terms: @terms,
    as_of: @as_of,
    invoices: @invoices,
    returns: @returns,
    waivers: @waivers,
  }

  for _, payment in payments {
    invariant every id: PaymentId {
      revised.payments.get(id) == if _rest.has(id) { none } else { payments.get(id) }
    }

    revised.add_payment(payment)
  }

  self = revised
}

internal fn Account.was_returned_by(self, id: PaymentId, date: Date) -> Bool {
  @returns.get(id) is some(notice) and notice.date <= date
}

// Moves the account on to the notice's date, if that's later.
internal fn Account.add_return(edit self, notice: Return) {
  id = notice.payment
  payment = @payments.get(id) else fail Problem.unknown_payment(id)
  if @returns.get(id) is some(earlier) { fail Problem.already_returned(id, earlier.date) }
  if notice.date < payment.received { fail Problem.returned_before_received(id) }
  @returns[id] = notice
  @as_of = max(@as_of, notice.date)
}

internal fn Account.add_waiver(edit self, waiver: Waiver) {
  proved require waiver.fee is not :invoice(_) and not @waivers.has(waiver.fee)

  @waivers[waiver.fee] = waiver
}

// The first id that's listed a second time.
internal fn repeated_id<T, Id: Key + Copy + Owned>(listed: [T], id_of: pure fn(T) -> Id) -> Id? {
  claim (result is none) == listed.all_distinct(id_of)

  var seen = Set<Id>()
  for at, next in listed {
    invariant every id: Id { seen.has(id) == listed[..at].any(each => id_of(each) == id) }

    id = id_of(next)
    if not seen.add(id) { return id }
  }

  none
}
