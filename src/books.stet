// Where each cent of each good payment went. This is the only module that moves money, so the rules
// about money are claims on Books.
import time { Date }
import ./inputs { InvoiceId, Payment, PaymentId, RemittanceLine }
import ./money { Money, NonNegative, Positive }

// An invoice draws at most one late fee on any date, and a payment at most one return fee.
pub type DebtId =
  | invoice(InvoiceId)
  | late_fee(invoice: InvoiceId, date: Date)
  | return_fee(PaymentId)

// `amount` is taken off a debt if the rest is paid on or before `deadline`.
pub data Offer { deadline: Date, amount: NonNegative }

// Something that the customer has to pay.
pub data Debt { date: Date, due: Date, amount: Positive, offer: Offer? = none }
  where if offer is some(offered) { offered.amount < amount } else { true }

// Money from one payment that went to one debt.
pub data Application { payment: PaymentId, debt: DebtId, date: Date, amount: Positive }

// What a line of a remittance took, and the position of the application that this is part of.
pub data ServedLine { took: Positive, position: Int }

pub data Funds { payment: Payment, unapplied: NonNegative }

// `last_change` is the date of the debt's latest application, or its own date until it has one.
pub data DebtState {
  debt: Debt,
  discount: NonNegative,
  waived: NonNegative,
  owed: NonNegative,
  last_change: Date,
}

pub spec fn applied_from(applications: [Application], payment: PaymentId) -> Int {
  applications.sum(each => if each.payment == payment { each.amount.units } else { 0 })
}

pub spec fn applied_to(applications: [Application], debt: DebtId) -> Int {
  applications.sum(each => if each.debt == debt { each.amount.units } else { 0 })
}

pub spec fn applied_by(applications: [Application], debt: DebtId, deadline: Date) -> Int {
  applications.sum(each => {
    if each.debt == debt and each.date <= deadline { each.amount.units } else { 0 }
  })
}

pub spec fn applied_before(applications: [Application], debt: DebtId, date: Date) -> Int {
  applications.sum(each => if each.debt == debt and each.date < date {
    each.amount.units
  } else {
    0
  })
}

// The discount that the applications entitle the customer to, in cents.
pub spec fn discount_earned(applications: [Application], id: DebtId, debt: Debt) -> Int {
  offer = debt.offer else return 0
  is_covered =
    applied_by(applications, id, offer.deadline) + offer.amount.units >= debt.amount.units
  if is_covered { offer.amount.units } else { 0 }
}

pub type Books {
  pub readonly funds: Map<PaymentId, Funds> = Map(),
  pub readonly debts: Map<DebtId, DebtState> = Map(),
  pub readonly applications: List<Application> = [],
  pub readonly served: Map<(PaymentId, DebtId), ServedLine> = Map(),
}
  // Money only goes from a payment in these books to a debt in them.
  claim every each in @applications { @funds.has(each.payment) and @debts.has(each.debt) }

  // Money counts from the day that it arrived, or from the debt's date if it was there first.
  claim every each in @applications {
    each.date == max(@funds[each.payment].payment.received, @debts[each.debt].debt.date)
  }

  // An application uses up its payment or its debt, so the same two only meet again after a line.
  claim every each in @applications {
    @funds[each.payment].unapplied == 0
      or @debts[each.debt].owed == 0
      or @served.has((each.payment, each.debt))
  }

  claim every pair, line in @served {
    @applications.get(line.position) is some(each)
      and (each.payment, each.debt) == pair
      and line.took <= each.amount
  }

  claim @applications.all_distinct(each => (each.payment, each.debt))

  // Each payment's applied and unapplied cents add up to its amount.
  claim every id, funds in @funds {
    applied_from(@applications, id) + funds.unapplied.units == funds.payment.amount.units
  }

  // No debt is overpaid, and what's owed is exactly what hasn't been paid, discounted or waived.
  claim every id, state in @debts {
    applied_to(@applications, id) + state.discount.units + state.waived.units + state.owed.units
      == state.debt.amount.units
  }

  // Only a fee is waived, and only in full.
  claim every id, state in @debts {
    state.waived == 0 or (id is not :invoice(_) and state.waived == state.debt.amount)
  }

  // A discount is given if, and only if, money covered the rest of the debt by its deadline.
  claim every id, state in @debts {
    state.discount.units == discount_earned(@applications, id, state.debt)
  }

  // These two facts let `apply` keep that rule without searching the applications.
  claim every _, state in @debts { state.discount == 0 or state.owed == 0 }
  claim every id, state in @debts {
    if state.debt.offer is some(offer) and state.last_change <= offer.deadline {
      applied_by(@applications, id, offer.deadline) == applied_to(@applications, id)
    }
  }

// Both books hold the same payments and debts, and waive the same, however much of each is left.
pub spec fn same_payments_and_debts(a: Books, b: Books) -> Bool {
  every id: PaymentId { a.funds.get(id)?.payment == b.funds.get(id)?.payment }
    and every id: DebtId { a.debts.get(id)?.debt == b.debts.get(id)?.debt }
    and every id: DebtId { a.debts.get(id)?.waived == b.debts.get(id)?.waived }
}

// All the money that came before this date had gone to debts before it too.
pub spec fn was_spent_before(books: Books, date: Date) -> Bool {
  every _, funds in books.funds { funds.payment.received >= date or funds.unapplied == 0 }
    and every each in books.applications {
      each.date < date or books.funds[each.payment].payment.received >= date
    }
}

// Money was only applied on this date, and a discount was only given along with some of it.
pub spec fn adds_money_on(today: Date, books: Books, earlier: Books) -> Bool {
  every id: DebtId, date: Date {
    if date <= today {
      applied_before(books.applications, id, date) == applied_before(earlier.applications, id, date)
    }
  }
    and every id: DebtId {
      if books.debts.get(id) is some(now) and earlier.debts.get(id)?.discount != now.discount {
        applied_before(earlier.applications, id, today) + now.discount.units < now.debt.amount.units
      }
    }
}

// The debt is settled, and took no money after this day.
pub spec fn is_settled_by(books: Books, debt: DebtId, day: Date) -> Bool {
  books.debts.get(debt)?.owed == 0
    and every each in books.applications { each.debt != debt or each.date <= day }
}

// A spent payment, a settled debt and what a line took are all as they were.
pub spec fn keeps_what_is_final(books: Books, earlier: Books) -> Bool {
  every id: PaymentId {
    if earlier.funds.get(id)?.unapplied == 0 { books.funds.get(id) == earlier.funds.get(id) }
  }
    and every id: DebtId {
      if earlier.debts.get(id)?.owed == 0 { books.debts.get(id) == earlier.debts.get(id) }
    }
    and every pair, line in earlier.served { books.served.get(pair) == line }
    and every each in books.applications {
      earlier.applications.has(each)
        or (earlier.funds.get(each.payment)?.unapplied != 0
          and earlier.debts.get(each.debt)?.owed != 0)
    }
}

proof fn applied_before_grows(applications: [Application], id: DebtId, date: Date, later: Date) {
  require date <= later

  claim applied_before(applications, id, date) <= applied_before(applications, id, later)
  claim applied_before(applications, id, later) <= applied_to(applications, id)
}

pub fn Books.new() -> Books { Books {} }

pub fn Books.receive(edit self, payment: Payment) {
  require not @funds.has(payment.id)

  @funds[payment.id] = Funds { payment, unapplied: payment.amount }
}

// A waived fee is settled from the start, so no money ever goes to it.
pub fn Books.charge(edit self, id: DebtId, debt: Debt, is_waived: Bool = false) {
  require not @debts.has(id)
  require not (is_waived and id is :invoice(_))

  waived: NonNegative = if is_waived { debt.amount } else { 0 }
  @debts[id] = DebtState {
    debt,
    discount: 0,
    waived,
    owed: debt.amount - waived,
    last_change: debt.date,
  }
}

// What the payment's line for this invoice took.
pub fn Books.taken_by_line(self, payment: PaymentId, invoice: InvoiceId) -> Money {
  @served.get((payment, DebtId.invoice(invoice)))?.took else 0
}

pub fn Books.can_apply(self, payment: PaymentId, debt: DebtId) -> Bool {
  @funds[payment].unapplied > 0 and @debts[debt].owed > 0
}

// Pays as much of the debt as the payment can, on the first day that both exist. Calls for one debt
// have to come in order of date. For a `line`, it pays no more than that line's amount.
pub fn Books.apply(edit self, payment: PaymentId, debt: DebtId, line: RemittanceLine? = none) {
  require @funds.has(payment) and @funds[payment].unapplied > 0
  require @debts.has(debt) and @debts[debt].owed > 0
  require max(@funds[payment].payment.received, @debts[debt].debt.date) >= @debts[debt].last_change
  require line is none or not @served.has((payment, debt))

  spec today = max((old @funds)[payment].payment.received, (old @debts)[debt].debt.date)
  spec unspent = (old @funds)[payment].unapplied.units

  claim same_payments_and_debts(self, old self)
  claim every id: PaymentId { id == payment or @funds.get(id) == (old @funds).get(id) }
  claim every id: DebtId { id == debt or @debts.get(id) == (old @debts).get(id) }
  claim adds_money_on(today, self, old self)
  claim keeps_what_is_final(self, old self)
  claim every day: Date {
    if was_spent_before(old self, day) { was_spent_before(self, day) }
  }

  claim every each in @applications { each.date == today or (old @applications).has(each) }
  claim every each in @applications {
    (each.payment, each.debt) == (payment, debt) or (old @applications).has(each)
  }

  // It only stops when the debt is settled, the payment is spent or the line has its amount.
  claim @debts[debt].owed == 0
    or @funds[payment].unapplied == 0
    or line?.amount?.units == unspent - @funds[payment].unapplied.units
  claim if line?.amount is some(limit) { unspent - @funds[payment].unapplied.units <= limit.units }
  claim if line is not none {
    @served.get((payment, debt))?.took.units == unspent - @funds[payment].unapplied.units
  }

  proof applied_before_grows(@applications, debt, today, today)
  edit funds = @funds[payment]
  edit state = @debts[debt]
  date = max(funds.payment.received, state.debt.date)
  available = if line?.amount is some(limit) {
    min(limit, funds.unapplied)
  } else {
    funds.unapplied
  }

  discount = discount_for(state, available, date)
  amount = min(available, state.owed - discount)
  funds.unapplied -= amount
  state.owed -= amount + discount
  state.discount = discount
  state.last_change = date

  // What one payment puts on one debt, by both routes, is one application.
  if @served.get((payment, debt)) is some(earlier) {
    @applications[earlier.position].amount += amount
    return
  }

  if line is not none {
    @served[(payment, debt)] = ServedLine { took: amount, position: @applications.size }
  }

  @applications.push(Application { payment, debt, date, amount })
}

// A discount is all or nothing, so paying part of a debt early earns none of it.
fn discount_for(state: DebtState, available: Money, date: Date) -> NonNegative {
  offer = state.debt.offer else return 0
  if date <= offer.deadline and available >= state.owed - offer.amount { offer.amount } else { 0 }
}
