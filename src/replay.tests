import ./testing/model { Cents, Day, Deal, Deposit, Facts, Rules, Sale, Wait }
import ./testing/stories { Wishes }
import ./testing/samples { day, discounted, invoice, notice, payment }
import ./terms { Terms }

// An account as of day 100.
fn account_of(terms: Terms, invoices: [Invoice], payments: [Payment]) -> Account {
  var account = Account.new(terms, day(100))
  for each in invoices { account.add_invoice(each) }
  for each in payments { account.add_payment(each) }
  account
}

// Each application in order, as in "P pays A 10.00".
fn flows(account: Account) -> List<Text> {
  replay(account).applications.map(each => {
    "{each.payment} pays {stories.name_of(each.debt)} {each.amount}"
  })
}

fn first_paid(pay_order: [Priority]) -> Text {
  invoices = [
    invoice("new", 3, 10),
    invoice("old", 1, 10),
    Invoice { ..invoice("urgent", 2, 10), due: day(9) },
  ]
  flows(account_of(Terms { pay_order }, invoices, [payment("P", 5, 10)])).join(", ")
}

test "the clerk's order decides which debt is paid first" {
  expect first_paid([]) == "P pays old 10.00"
  expect first_paid([:oldest_first]) == "P pays old 10.00"
  expect first_paid([:newest_first]) == "P pays new 10.00"
  expect first_paid([:earliest_due_first]) == "P pays urgent 10.00"
  expect first_paid([:late_fees_first, :newest_first, :oldest_first]) == "P pays new 10.00"
}

test "ties go to what was listed first" {
  invoices = [invoice("B", 1, 10), invoice("A", 1, 10)]
  payments = [payment("Q", 1, 15), payment("P", 1, 15)]
  expect flows(account_of(Terms {}, invoices, payments))
    == ["Q pays B 10.00", "Q pays A 5.00", "P pays A 5.00"]
}

test "spare money waits for the next invoice, and the oldest is spent first" {
  account = account_of(Terms {}, [invoice("A", 9, 25)], [payment("Q", 2, 20), payment("P", 1, 20)])
  expect flows(account) == ["P pays A 20.00", "Q pays A 5.00"]
  expect replay(account).applications.all(each => each.date == day(9))
}

test "money isn't held back for an invoice that doesn't exist yet" {
  invoices = [invoice("A", 1, 10), invoice("B", 3, 10)]
  account = account_of(Terms { pay_order: [:newest_first] }, invoices, [payment("P", 2, 10)])
  expect flows(account) == ["P pays A 10.00"]
}

expect flows(account_of(Terms {}, [], [])).is_empty()

// The discount and what's still owed on an invoice for 100.00, with 2% off until day 11.
fn discount_and_owed(payments: [Payment]) -> Text {
  books = replay(account_of(Terms {}, [discounted("A", 1, 100)], payments))
  state = books.debts[:invoice("A")]
  "{state.discount} off, {state.owed} owed"
}

test "a discount takes the whole of the rest, by the end of its last day" {
  expect discount_and_owed([payment("P", 11, 98)]) == "2.00 off, 0.00 owed"
  expect discount_and_owed([payment("P", 12, 98)]) == "0.00 off, 2.00 owed"
  expect discount_and_owed([payment("P", 11, 97.99)]) == "0.00 off, 2.01 owed"
  expect discount_and_owed([payment("P", 2, 50), payment("Q", 11, 48)]) == "2.00 off, 0.00 owed"
  expect discount_and_owed([payment("P", 2, 50), payment("Q", 12, 48)]) == "0.00 off, 2.00 owed"
}

test "money that came before the invoice earns its discount, and keeps the difference" {
  account = account_of(Terms {}, [discounted("A", 5, 100)], [payment("P", 1, 100)])
  expect flows(account) == ["P pays A 98.00"]
  expect replay(account).funds["P"].unapplied == 2
}

// The late fees on an invoice for 100.00 that's due on day 31, by the day that each is charged.
fn late_fees(late_fee: LateFee, payments: [Payment]) -> List<Text> {
  books = replay(account_of(Terms { late_fee }, [invoice("A", 1, 100)], payments))
  books.debts.filter_map((id, state) => {
    :late_fee(_, date) = id else return none
    "day {date.day_of_year()}: {state.debt.amount}"
  })
}

test "a late fee falls on the day after the grace period, on what was then unpaid" {
  terms = LateFee { grace_days: 5, flat: 10, percent: 1.5 }
  expect late_fees(terms, [payment("P", 36, 100)]).is_empty()
  expect late_fees(terms, [payment("P", 37, 100)]) == ["day 37: 11.50"]
  expect late_fees(terms, [payment("P", 36, 60)]) == ["day 37: 10.60"]
}

test "a late fee repeats until the invoice is settled, and draws no fee itself" {
  terms = LateFee { percent: 10, repeat_days: 34 }
  expect late_fees(terms, []) == ["day 32: 10.00", "day 66: 10.00", "day 100: 10.00"]
  expect late_fees(terms, [payment("P", 40, 50), payment("Q", 99, 50)])
    == ["day 32: 10.00", "day 66: 5.00"]
}

test "a date beyond the calendar never comes" {
  expect late_fees(LateFee { flat: 1, grace_days: Int.max_value() }, []).is_empty()
  expect late_fees(LateFee { flat: 1, repeat_days: Int.max_value() }, []) == ["day 32: 1.00"]
}

test "paying fees first can leave the invoice open" {
  terms = Terms { pay_order: [:late_fees_first], late_fee: LateFee { flat: 10 } }
  account = account_of(terms, [invoice("A", 1, 100)], [payment("P", 32, 100)])
  expect flows(account) == ["P pays A late 32 10.00", "P pays A 90.00"]
}

test "a returned payment pays nothing, and later money takes its place" {
  invoices = [invoice("A", 1, 100), invoice("B", 2, 100)]
  payments = [payment("P", 3, 100), payment("Q", 4, 100), payment("R", 20, 100)]
  var account =
    account_of(Terms { pay_order: [:return_fees_first], return_fee: 25 }, invoices, payments)
  expect flows(account) == ["P pays A 100.00", "Q pays B 100.00"]

  // Q came before the return, so it can't go to the fee.
  account.add_return(notice("P", 10))
  expect flows(account) == ["Q pays A 100.00", "R pays P fee 25.00", "R pays B 75.00"]
}

test "a check that fails again when it's redeposited draws no second fee" {
  var account = account_of(Terms { return_fee: 25 }, [], [payment("P", 1, 100)])
  account.add_return(notice("P", 5))
  account.add_payment(Payment { ..payment("P2", 6, 100), redeposit_of: "P" })
  account.add_return(notice("P2", 9))
  expect replay(account).debts.keys() == [:return_fee("P")]
}

test "a waived fee takes no money, and its invoice goes on drawing fees" {
  terms = Terms {
    pay_order: [:late_fees_first],
    late_fee: LateFee { percent: 10, repeat_days: 60 },
  }

  var account = account_of(terms, [invoice("A", 1, 100)], [payment("P", 40, 60)])
  expect flows(account) == ["P pays A late 32 10.00", "P pays A 50.00"]

  account.add_waiver(Waiver { fee: :late_fee("A", day(32)), date: day(100) })
  expect flows(account) == ["P pays A 60.00"]
  expect replay(account).debts.values().map(each => "{each.waived} waived, {each.owed} owed")
    == ["0.00 waived, 40.00 owed", "10.00 waived, 0.00 owed", "0.00 waived, 4.00 owed"]
}

data Check { day: Day, cents: Cents, bounces_after: Wait?, wishes: Wishes }

// These accounts are larger than a story's, and crowd into fewer days.
test "the books match a plain model" (
  rules: Rules,
  sales: List<(Day, Deal)>,
  checks: List<Check>,
  waives: List<Bool>,
) {
  set_time_limit(120s)
  var facts = Facts {
    rules,
    today: 30,
    sales: sales.map(((sold_on, deal)) => Sale { day: sold_on, deal }),
    deposits: checks.map(check => Deposit {
      day: check.day,
      cents: check.cents,
      returned_on: check.bounces_after.map(wait => check.day + wait),
    }),
  }

  for i, check in checks {
    facts.deposits[i] = stories.with_wishes(facts.deposits[i], check.wishes, facts.sales)
  }

  var account = Account.new(stories.terms_of(rules), day(facts.today))
  for i, sale in facts.sales { account.add_invoice(stories.invoice_of(i, sale)) }
  for i, deposit in facts.deposits {
    account.add_payment(stories.payment_of(i, deposit))
    if deposit.returned_on is some(date) { account.add_return(stories.notice_of(i, date)) }
  }

  books = replay(account)
  expect stories.rows_of(books) == model.outcome(facts)

  // Waiving one fee may change a later one, or remove it.
  for at, fee in books.debts.keys().filter(id => id is not :invoice(_)) {
    if waives.get(at) != true { continue }
    account.add_waiver(Waiver { fee, date: day(facts.today) })
    facts.forgiven.push(stories.name_of(fee))
  }

  expect stories.rows_of(replay(account)) == model.outcome(facts)
}

test "debts of one date go invoice, late fee, return fee, unless the clerk says otherwise" {
  terms = Terms { late_fee: LateFee { flat: 2 }, return_fee: 3 }
  payments = [payment("P", 2, 1), payment("Q", 32, 10)]
  var account = account_of(terms, [invoice("A", 1, 1), invoice("B", 32, 4)], payments)
  account.add_return(notice("P", 32))
  expect flows(account)
    == ["Q pays A 1.00", "Q pays B 4.00", "Q pays A late 32 2.00", "Q pays P fee 3.00"]
}
