// A slow, plain version of the rules, in whole cents and day numbers. It walks the calendar a day
// at a time, and calls nothing of the library's.
import ../terms { Priority }

// The ranges are small so that dates and amounts often tie.
pub type Day = Int where 1 <= it <= 15
pub type Wait = Int where 0 <= it <= 10
pub type Cents = Int where 1 <= it <= 40
pub type Fee = Int where 0 <= it <= 5
pub type Percent = Int where 0 <= it <= 49

pub data Deal { days_to_pay: Wait, cents: Cents, percent_off: Percent, days_off: Wait }
pub data Sale { day: Int, deal: Deal }

// A line of a remittance, which names a sale by its position.
pub data Ask { sale: Int, cents: Cents? }

// `again` is the position of the deposit that this one repeats.
pub data Deposit {
  day: Int,
  cents: Cents,
  returned_on: Int? = none,
  again: Int? = none,
  asks: List<Ask> = [],
}

pub data Rules {
  order: List<Priority>,
  grace: Fee,
  flat: Fee,
  percent: Percent,
  repeat: Day?,
  return_fee: Fee,
}

// All that's known by the end of `today`. Invoices are named I0, I1 and so on, and payments P0, P1.
pub data Facts {
  rules: Rules,
  today: Int,
  sales: List<Sale> = [],
  deposits: List<Deposit> = [],
  forgiven: List<Text> = [],  // The fees that the clerk waived, as in "I0 late 12" or "P1 fee".
}

fn first_deposit(deposits: [Deposit], at: Int) -> Int {
  if deposits[at].again is some(earlier) { first_deposit(deposits, earlier) } else { at }
}

pub fn governing(deposits: [Deposit], at: Int) -> List<Ask> {
  deposit = deposits[at]
  if deposit.asks.is_empty() and deposit.again is some(earlier) {
    governing(deposits, earlier)
  } else {
    deposit.asks
  }
}

// A check has one amount, and can only go to the bank when it's back from every earlier trip.
pub fn can_deposit(deposits: [Deposit], next: Deposit) -> Bool {
  check = first_deposit(deposits, next.again else return true)
  for at, deposit in deposits {
    if first_deposit(deposits, at) != check { continue }
    is_back = deposit.returned_on is some(returned_on) and returned_on <= next.day
    if not is_back or deposit.cents != next.cents { return false }
  }

  true
}

// A remittance names each invoice once, and only those that exist by its deposit's day, for no more
// than the deposit in all.
fn can_ask(facts: Facts, deposit: Deposit, asks: [Ask]) -> Bool {
  for ask in asks {
    sale = facts.sales.get(ask.sale) else return false
    if sale.day > deposit.day or asks.count(other => other.sale == ask.sale) > 1 { return false }
  }

  asks.sum(ask => Int(ask.cents else 0)) <= deposit.cents
}

// New lines for the deposit at a position.
pub data Amendment { deposit: Int, asks: List<Ask> }

pub fn can_amend(facts: Facts, amendments: [Amendment]) -> Bool {
  amendments.all(each => {
    facts.deposits.get(each.deposit) is some(deposit)
      and amendments.count(other => other.deposit == each.deposit) == 1
      and can_ask(facts, deposit, each.asks)
  })
}

pub type Name = a | b | c
pub type FewCents = Int where 1 <= it <= 2
pub type EarlyYear = Int where 2000 <= it <= 2003

// An invoice or a payment in a posting, for which only the id and the details matter.
pub data Document { is_invoice: Bool, name: Name, cents: FewCents, year: EarlyYear }

fn share_id(a: Document, b: Document) -> Bool { a.is_invoice == b.is_invoice and a.name == b.name }

// A posting lists each id once, and may repeat what the ledger holds but not change it. What's new
// can be from up to 20 years before the posting's.
pub fn can_post(held: [Document], listed: [Document], year: Int) -> Bool {
  for each in listed {
    if listed.count(other => share_id(each, other)) > 1 { return false }
    if held.has(each) { continue }
    if held.any(other => share_id(each, other)) or year - each.year > 20 { return false }
  }

  true
}

type Kind = invoice | late_fee | return_fee

data Owing {
  name: Text,
  kind: Kind,
  day: Int,
  due: Int,
  cents: Int,
  sale: Sale? = none,
  paid: Int = 0,
  off: Int = 0,
  waived: Int = 0,
}

data Cash { name: Text, left: Int }

fn share(cents: Int, percent: Int) -> Int { (cents * percent + 50) / 100 }

fn Owing.left(self) -> Int { @cents - @paid - @off - @waived }

fn is_fee_day(rules: Rules, due: Int, today: Int) -> Bool {
  since = today - (due + rules.grace + 1)
  since == 0 or (since > 0 and rules.repeat is some(days) and since % days == 0)
}

fn new_debts(facts: Facts, debts: [Owing], today: Int) -> List<Owing> {
  var found = List<Owing>()
  for i, sale in facts.sales {
    if sale.day != today { continue }
    found.push(Owing {
      name: "I{i}",
      kind: :invoice,
      day: today,
      due: today + sale.deal.days_to_pay,
      cents: sale.deal.cents,
      sale,
    })
  }

  for i in 0..facts.sales.size {
    late = debts.first_where(debt => debt.name == "I{i}") else continue
    if late.left() == 0 or not is_fee_day(facts.rules, late.due, today) { continue }
    cents = facts.rules.flat + share(late.left(), facts.rules.percent)
    found.push(Owing { name: "I{i} late {today}", kind: :late_fee, day: today, due: today, cents })
  }

  for i, deposit in facts.deposits {
    if deposit.returned_on != today or deposit.again is not none { continue }
    found.push(Owing {
      name: "P{i} fee",
      kind: :return_fee,
      day: today,
      due: today,
      cents: facts.rules.return_fee,
    })
  }

  for edit debt in found {
    if facts.forgiven.has(debt.name) { debt.waived = debt.cents }
  }

  found.filter(debt => debt.cents > 0)
}

// Sorts are stable, so sorting by the weakest priority first leaves the strongest in charge.
fn in_paying_order(debts: [Owing], order: [Priority]) -> List<Int> {
  var positions = List.filled_by(debts.size, i => i)
  for priority in order.reversed() {
    match priority {
      :invoices_first => positions.sort_by(i => debts[i].kind != :invoice)
      :late_fees_first => positions.sort_by(i => debts[i].kind != :late_fee)
      :return_fees_first => positions.sort_by(i => debts[i].kind != :return_fee)
      :oldest_first => positions.sort_by(i => debts[i].day)
      :newest_first => positions.sort_by(i => -debts[i].day)
      :earliest_due_first => positions.sort_by(i => debts[i].due)
    }
  }

  positions
}

// Pays one cent at a time, up to any limit, and returns how many it paid.
fn pay(edit cash: Cash, edit debt: Owing, today: Int, limit: Int? = none) -> Int {
  var cents = 0
  while cash.left > 0 and debt.left() > 0 and limit != cents {
    cash.left -= 1
    debt.paid += 1
    cents += 1
    if debt.sale is some(sale) and today <= sale.day + sale.deal.days_off {
      if debt.left() == share(sale.deal.cents, sale.deal.percent_off) { debt.off = debt.left() }
    }
  }

  cents
}

// A row for each application, debt, good payment and line that took money as of today, sorted.
pub fn outcome(facts: Facts) -> List<Text> {
  var debts = List<Owing>(), purse = List<Cash>(), rows = List<Text>()
  for today in 1..=facts.today {
    debts.append(new_debts(facts, debts, today))
    var paid = Map<Text, Int>()
    for i, deposit in facts.deposits {
      if deposit.day != today or deposit.returned_on is not none { continue }
      var cash = Cash { name: "P{i}", left: deposit.cents }
      for ask in governing(facts.deposits, i).sorted_by(ask => ask.cents is none) {
        edit debt = debts.first_where(debt => debt.name == "I{ask.sale}")
          else panic("a line names an invoice that exists by then")
        cents = pay(edit cash, edit debt, today, ask.cents)
        if cents == 0 { continue }
        paid["{cash.name} pays {debt.name}"] = cents
        rows.push("{cash.name}'s line for {debt.name} took {cents}")
      }

      purse.push(cash)
    }

    for i in in_paying_order(debts, facts.rules.order) {
      for edit cash in purse {
        cents = pay(edit cash, edit debts[i], today)
        if cents > 0 {
          paid.get_or_insert("{cash.name} pays {debts[i].name}", 0) += cents
        }
      }
    }

    for flow, cents in paid { rows.push("{flow} {cents} on {today}") }
  }

  for debt in debts {
    rows.push("{debt.name}: {debt.cents}, {debt.off} off, {debt.left()} owed")
    if debt.waived > 0 { rows.push("{debt.name}: {debt.waived} waived") }
  }

  for cash in purse { rows.push("{cash.name}: {cash.left} unapplied") }
  rows.sorted()
}

// The names of the fees that stand today.
pub fn fees(facts: Facts) -> List<Text> {
  names = outcome(facts).filter(row => row.ends_with(" owed")).map(row => copy row.cut(':').0)
  names.filter(name => name.contains(" late ") or name.ends_with(" fee"))
}
