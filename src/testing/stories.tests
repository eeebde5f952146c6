// Generated stories of what a clerk does, and the translation between the model and the library.
import ../books { Books, DebtId }
import ../inputs {
  Advice, Discount, Invoice, InvoiceId, Payment, PaymentId, RemittanceLine, Return,
}
import ../money { Money, Rate }
import ../terms { LateFee, Terms }
import ./model { Amendment, Ask, Cents, Deal, Deposit, Facts, Rules, Sale, Wait }
import ./samples { day }

pub data Bill { days_ago: Wait, deal: Deal }
pub data Check { days_ago: Wait, cents: Cents, wishes: Wishes = [] }

// A line that a customer might write, for one of the latest invoices.
pub data Wish { which: Pick, cents: Cents? }
pub type Wishes = List<Wish> where it.size <= 3

pub type Bills = List<Bill> where it.size <= 3
pub type Checks = List<Check> where it.size <= 3
pub type Pause = Int where 0 <= it <= 5

// Counts back from the latest of the payments or invoices that a step could be about.
pub type Pick = Int where 0 <= it <= 3

// Any of the fees that stand, whether it's open, paid or already waived.
pub type Choice = Int where 0 <= it <= 40

// Advice about one of the latest payments. Unless it's `careless`, it's made valid first.
pub data Letter { which: Pick, wishes: Wishes, careless: Bool }
pub type Letters = List<Letter> where it.size <= 2

pub type Step =
  | post(after: Pause, bills: Bills, checks: Checks)
  | bounce(which: Pick, after: Wait)  // `after` its deposit, which may be before or after today.
  | redeposit(which: Pick, after: Pause, mistyped: Cents?, wishes: Wishes)  // `after` its return.
  | advise(after: Pause, letters: Letters)
  | waive(which: Choice, after: Pause)
  | reload

pub type Steps = List<Step> where it.size <= 16
pub data Story { rules: Rules, steps: Steps }

pub type Often = Int where 1 <= it <= 3
pub type Installment = Int where 1 <= it <= 8

// Invoices that are paid off in installments while fees repeat, which a plain Story seldom has.
pub data Arrears {
  repeat: Often,
  bills: [Bill; 3],
  first_check: Check,
  installments: [(Pause, Installment); 3],
  sequel: Story,
}

// The first check bounces, and that moves the installments. Then anything may happen.
pub fn Arrears.story(self) -> Story {
  var steps: List<Step> = [:post(0, copy @bills[..], [@first_check])]
  for (after, cents) in @installments {
    steps.push(:post(after, [], [Check { days_ago: 0, cents }]))
  }

  steps.push(:post(5, [], []))
  steps.push(:bounce(3, 0))
  Story {
    rules: Rules { ..@sequel.rules, repeat: @repeat },
    steps: steps + @sequel.steps.first_items(6),
  }
}

// The same account, but first the customer says what each check was for.
pub fn Arrears.advised(self, wishes: [Wishes; 4]) -> Story {
  var story = @story()
  for which, lines in wishes {
    story.steps.insert(5, :advise(1, [Letter { which, wishes: lines, careless: false }]))
  }

  story
}

// The same account, but first some fees are waived. Then a check that's posted late lowers or
// removes them, until it bounces. The story ends with a reload.
pub fn Arrears.forgiven(self, choices: [Choice; 3], late_check: Check) -> Story {
  story = @story()
  waivers = choices.map(which => Step.waive(which, 0))
  upset: List<Step> = [:post(0, [], [late_check]), :bounce(0, 1)]
  sequel = story.steps[5..].first_items(5)
  Story { ..story, steps: story.steps[..5] + waivers + upset + sequel + [:reload] }
}

// Late enough that nothing can be dated before day 1.
pub const first_day = 11

// What the library is asked to do.
pub type Call =
  | post(invoices: List<Invoice>, payments: List<Payment>)
  | refuse(Payment)
  | return_payment(Return)
  | remit(List<Advice>)
  | refuse_advice(List<Advice>)
  | waive(fee: Text)
  | refuse_waiver(fee: Text)
  | reload

// Adds a step to the facts. Returns none if there's no payment or fee for it to be about.
pub fn take_step(edit facts: Facts, step: Step) -> Call? {
  match step {
    :post(after, bills, checks) => {
      facts.today += after
      sales = bills.map(bill => Sale { day: facts.today - bill.days_ago, deal: bill.deal })
      deposits = checks.map(check => {
        deposit = Deposit { day: facts.today - check.days_ago, cents: check.cents }
        with_wishes(deposit, check.wishes, facts.sales + sales)
      })

      post(edit facts, sales, deposits)
    }
    :bounce(which, after) => {
      at = try pick(facts.deposits, which, deposit => deposit.returned_on is none)
      returned_on = facts.deposits[at].day + after
      facts.deposits[at].returned_on = returned_on
      facts.today = max(facts.today, returned_on)
      :return_payment(notice_of(at, returned_on))
    }
    :redeposit(which, after, mistyped, wishes) => {
      at = try pick(facts.deposits, which, deposit => deposit.returned_on is not none)
      failed = facts.deposits[at]
      cents = mistyped else failed.cents
      again = Deposit { day: (try failed.returned_on) + after, cents, again: at }
      deposit = with_wishes(again, wishes, facts.sales)
      if not model.can_deposit(facts.deposits, deposit) {
        return :refuse(payment_of(facts.deposits.size, deposit))
      }

      facts.today = max(facts.today, deposit.day)
      post(edit facts, [], [deposit])
    }
    :advise(after, letters) => {
      amendments = letters.map(letter => amendment_for(facts, letter))
      if not model.can_amend(facts, amendments) { return :refuse_advice(amendments.map(advice_of)) }

      facts.today += after
      for each in amendments { facts.deposits[each.deposit].asks = each.asks }
      :remit(amendments.map(advice_of))
    }
    :waive(which, after) => {
      fees = model.fees(facts)
      if fees.is_empty() { return none }
      fee = fees[which % fees.size]
      if facts.forgiven.has(fee) { return :refuse_waiver(fee) }

      facts.today += after
      facts.forgiven.push(fee)
      :waive(fee)
    }
    :reload => :reload
  }
}

fn amendment_for(facts: Facts, letter: Letter) -> Amendment {
  if not letter.careless and pick(facts.deposits, letter.which, _ => true) is some(at) {
    return Amendment {
      deposit: at,
      asks: with_wishes(facts.deposits[at], letter.wishes, facts.sales).asks,
    }
  }

  Amendment {
    deposit: facts.deposits.size - 1 - letter.which,
    asks: letter.wishes.map(wish => Ask {
      sale: facts.sales.size - 1 - wish.which,
      cents: wish.cents,
    }),
  }
}

fn post(edit facts: Facts, sales: [Sale], deposits: [Deposit]) -> Call {
  invoices = List.filled_by(sales.size, i => invoice_of(facts.sales.size + i, sales[i]))
  payments = List.filled_by(deposits.size, i => payment_of(facts.deposits.size + i, deposits[i]))
  facts.sales.extend(sales)
  facts.deposits.extend(deposits)
  :post(invoices, payments)
}

// Gives the deposit a valid remittance that's as near to the wishes as can be.
pub fn with_wishes(deposit: Deposit, wishes: [Wish], sales: [Sale]) -> Deposit {
  var asks = List<Ask>(), left: Int = deposit.cents
  for wish in wishes {
    sale = pick(sales, wish.which, each => each.day <= deposit.day) else continue
    if asks.any(ask => ask.sale == sale) { continue }
    cents = if wish.cents is some(wanted) { Cents.of(min(wanted, left)) } else { none }
    left -= (cents else 0)
    asks.push(Ask { sale, cents })
  }

  Deposit { ..deposit, asks }
}

fn pick<T>(items: [T], which: Pick, fits: fn(T) -> Bool) -> Int? {
  positions = List.filled_by(items.size, i => i).filter(i => fits(items[i]))
  if positions.is_empty() { return none }
  positions[positions.size - 1 - which % positions.size]
}

pub fn terms_of(rules: Rules) -> Terms {
  late_fee = LateFee {
    grace_days: rules.grace,
    flat: Money.units(rules.flat),
    percent: Rate(rules.percent),
    repeat_days: rules.repeat,
  }

  Terms { pay_order: rules.order, late_fee, return_fee: Money.units(rules.return_fee) }
}

pub fn invoice_of(position: Int, sale: Sale) -> Invoice {
  deal = sale.deal
  Invoice {
    id: InvoiceId("I{position}"),
    issued: day(sale.day),
    due: day(sale.day + deal.days_to_pay),
    amount: Money.units(deal.cents),
    discount: Discount { percent: Rate(deal.percent_off), deadline: day(sale.day + deal.days_off) },
  }
}

pub fn payment_of(position: Int, deposit: Deposit) -> Payment {
  Payment {
    id: PaymentId("P{position}"),
    received: day(deposit.day),
    amount: Money.units(deposit.cents),
    redeposit_of: deposit.again.map(at => PaymentId("P{at}")),
    pays: deposit.asks.map(line_of),
  }
}

pub fn line_of(ask: Ask) -> RemittanceLine {
  RemittanceLine {
    invoice: InvoiceId("I{ask.sale}"),
    amount: if ask.cents is some(cents) { Money.units(cents) } else { none },
  }
}

fn advice_of(amendment: Amendment) -> Advice {
  Advice { payment: PaymentId("P{amendment.deposit}"), pays: amendment.asks.map(line_of) }
}

pub fn notice_of(position: Int, returned_on: Int) -> Return {
  Return { payment: PaymentId("P{position}"), date: day(returned_on) }
}

pub fn name_of(debt: DebtId) -> Text {
  match debt {
    :invoice(id) => "{id}"
    :late_fee(id, date) => "{id} late {date.day_of_year()}"
    :return_fee(id) => "{id} fee"
  }
}

pub fn rows_of(books: Books) -> List<Text> {
  applications = books.applications.map(each => {
    "{each.payment} pays {name_of(each.debt)} {each.amount.units} on {each.date.day_of_year()}"
  })

  debts = books.debts.map((id, each) => {
    "{name_of(id)}: {each.debt.amount.units}, {each.discount.units} off, {each.owed.units} owed"
  })

  waivers = books.debts.filter_map((id, each) => {
    if each.waived > 0 { "{name_of(id)}: {each.waived.units} waived" } else { none }
  })

  funds = books.funds.map((id, each) => "{id}: {each.unapplied.units} unapplied")
  served =
    books.served.map(((id, debt), each) => "{id}'s line for {name_of(debt)} took {each.took.units}")
  (applications + debts + waivers + funds + served).sorted()
}
