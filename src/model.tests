// A slow, plain version of the rules, in whole cents and day numbers. It walks the calendar a day
// at a time, and calls nothing of the library's.
import ./terms { Priority }

pub const last_day = 30

// The ranges are small so that dates and amounts often tie.
pub type Day = Int where 1 <= it <= 15
pub type Wait = Int where 0 <= it <= 10
pub type Cents = Int where 1 <= it <= 40
pub type Fee = Int where 0 <= it <= 5
pub type Percent = Int where 0 <= it <= 49

pub data Sale { day: Day, days_to_pay: Wait, cents: Cents, percent_off: Percent, days_off: Wait }
pub data Check { day: Day, cents: Cents, bounces_after: Wait? }

pub data Rules {
  order: List<Priority>,
  grace: Fee,
  flat: Fee,
  percent: Percent,
  repeat: Day?,
  return_fee: Fee,
}

// Invoices are named I0, I1 and so on, and payments P0, P1.
pub data Story { rules: Rules, sales: List<Sale>, checks: List<Check> }

type Kind = invoice | late_fee | return_fee

data Owing {
  name: Text,
  kind: Kind,
  day: Int,
  due: Int,
  cents: Int,
  sale: Sale? = none,
  paid: Int = 0,
  off: Int = 0,
}

data Cash { name: Text, left: Int }

fn share(cents: Int, percent: Int) -> Int { (cents * percent + 50) / 100 }

fn Owing.left(self) -> Int { @cents - @paid - @off }

fn is_fee_day(rules: Rules, due: Int, today: Int) -> Bool {
  since = today - (due + rules.grace + 1)
  since == 0 or (since > 0 and rules.repeat is some(days) and since % days == 0)
}

fn new_debts(story: Story, debts: [Owing], today: Int) -> List<Owing> {
  var found = List<Owing>()
  for i, sale in story.sales {
    if sale.day != today { continue }
    found.push(Owing {
      name: "I{i}",
      kind: :invoice,
      day: today,
      due: today + sale.days_to_pay,
      cents: sale.cents,
      sale,
    })
  }

  for i in 0..story.sales.size {
    late = debts.first_where(debt => debt.name == "I{i}") else continue
    if late.left() == 0 or not is_fee_day(story.rules, late.due, today) { continue }
    cents = story.rules.flat + share(late.left(), story.rules.percent)
    found.push(Owing { name: "I{i} late {today}", kind: :late_fee, day: today, due: today, cents })
  }

  for i, check in story.checks {
    wait = check.bounces_after else continue
    if check.day + wait != today { continue }
    found.push(Owing {
      name: "P{i} fee",
      kind: :return_fee,
      day: today,
      due: today,
      cents: story.rules.return_fee,
    })
  }

  found.filter(debt => debt.cents > 0)
}

// Sorts are stable, so sorting by the weakest priority first leaves the strongest in charge.
fn in_paying_order(debts: [Owing], order: [Priority]) -> List<Int> {
  var positions = List.filled_by(debts.size, i => i)
  for priority in order.reversed() {
    match priority {
      :invoices_first => positions.sort_by(i => debts[i].kind != :invoice)
      :late_fees_first => positions.sort_by(i => debts[i].kind != :late_fee)
      :return_fees_first => positions.sort_by(i => debts[i].kind != :return_fee)
      :oldest_first => positions.sort_by(i => debts[i].day)
      :newest_first => positions.sort_by(i => -debts[i].day)
      :earliest_due_first => positions.sort_by(i => debts[i].due)
    }
  }

  positions
}

// Pays one cent at a time, and returns how many it paid.
fn pay(edit cash: Cash, edit debt: Owing, today: Int) -> Int {
  var cents = 0
  while cash.left > 0 and debt.left() > 0 {
    cash.left -= 1
    debt.paid += 1
    cents += 1
    if debt.sale is some(sale) and today <= sale.day + sale.days_off {
      if debt.left() == share(sale.cents, sale.percent_off) { debt.off = debt.left() }
    }
  }

  cents
}

// A line for each application, debt and good payment on the last day, sorted.
pub fn outcome(story: Story) -> List<Text> {
  var debts = List<Owing>(), purse = List<Cash>(), lines = List<Text>()
  for today in 1..=last_day {
    debts.append(new_debts(story, debts, today))
    for i, check in story.checks {
      if check.day == today and check.bounces_after is none {
        purse.push(Cash { name: "P{i}", left: check.cents })
      }
    }

    for i in in_paying_order(debts, story.rules.order) {
      for edit cash in purse {
        cents = pay(edit cash, edit debts[i], today)
        if cents > 0 {
          lines.push("{cash.name} pays {debts[i].name} {cents} on {today}")
        }
      }
    }
  }

  for debt in debts {
    lines.push("{debt.name}: {debt.cents}, {debt.off} off, {debt.left()} owed")
  }

  for cash in purse { lines.push("{cash.name}: {cash.left} unapplied") }
  lines.sorted()
}
