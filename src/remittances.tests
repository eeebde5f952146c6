// Payments that name their invoices, on the usual account. Day 31 is 01-31, and day 55 is 02-24.
import ./inputs { Payment, PaymentId, RemittanceLine }
import ./journal { Entry }
import ./ledger { Ledger, Report }
import ./money { Positive }
import ./reasons { LostMoney }
import ./terms { LateFee, Terms }
import ./testing/samples {
  advice, check_p, check_q, day, invoice, line, naming, notice, payment, posted, redeposit,
}
import ./testing/stories

fn check_s(amount: Positive, pays: [RemittanceLine]) -> Payment {
  naming(payment("S", 24, amount), pays)
}

// The entries that apply money and haven't been reversed.
fn flows(ledger: Ledger) -> List<Text> {
  entries = ledger.journal.entries
  entries.filter_map(entry => {
    :application(from, debt) = entry.item else return none
    if entry.reverses is not none or entries.any(each => each.reverses == entry.number) {
      return none
    }

    "{from} pays {stories.name_of(debt)} {entry.amount}"
  })
}

fn debts(ledger: Ledger) -> List<Text> {
  ledger.balances.debts.map(each => {
    "{stories.name_of(each.debt)}: {each.discount} off, {each.owed} owed"
  })
}

// What each of the payment's lines took.
fn takings(ledger: Ledger, id: PaymentId) -> List<Text> {
  balance = ledger.balances.payments.first_where(each => each.payment == id)
    else panic("the payment was posted")
  balance.pays.map(each => "{each.invoice} {each.took}")
}

fn touches_q_or_b(entry: Entry) -> Bool {
  match entry.item {
    :debt(debt) | :waiver(debt) => stories.name_of(debt).starts_with("B")
    :receipt(id) => id == "Q"
    :application(id, debt) => id == "Q" or debt == :invoice("B")
    :discount(id) => id == "B"
  }
}

test "a return doesn't drag a later check off the invoice that it names" {
  var ledger = posted([check_p([line("A")]), check_q([line("B")])])
  expect ledger.balances.owed == 0
  report = ledger.return_payment(notice("P", 55))
  expect not report.entries.any(touches_q_or_b)
  expect debts(ledger) == [
    "A: 0.00 off, 1000.00 owed",
    "B: 30.00 off, 0.00 owed",
    "A late 38: 0.00 off, 25.00 owed",
    "P fee: 0.00 off, 25.00 owed",
  ]
  expect report.after.owed == 1050
}

test "a line with an amount goes first, and takes no more than settles its invoice" {
  ledger = posted([check_s(2000, each([line("A"), line("B", 1470)], [line("B", 1500)]))])
  expect flows(ledger) == ["S pays B 1470.00", "S pays A 530.00"]
  expect debts(ledger) == ["A: 0.00 off, 470.00 owed", "B: 30.00 off, 0.00 owed"]
}

test "lines without amounts go as listed" {
  ledger = posted([check_s(2000, [line("A"), line("B")])])
  expect flows(ledger) == ["S pays A 1000.00", "S pays B 1000.00"]
  expect debts(ledger) == ["A: 0.00 off, 0.00 owed", "B: 0.00 off, 500.00 owed"]
}

test "a line and ordinary money make one entry for an invoice" {
  ledger = posted([check_s(1200, [line("A", 300), line("B", 100)])])
  expect flows(ledger) == ["S pays A 1000.00", "S pays B 200.00"]
  expect takings(ledger, "S") == ["A 300.00", "B 100.00"]
  expect ledger.balances.owed == 1300
}

test "a line and ordinary money can earn a discount together" {
  ledger = posted([check_p([line("A", 500)])])
  expect flows(ledger) == ["P pays A 980.00"] and takings(ledger, "P") == ["A 500.00"]
  expect debts(ledger) == ["A: 20.00 off, 0.00 owed", "B: 0.00 off, 1500.00 owed"]
}

test "a line is served before the money of a payment that was listed earlier" {
  ledger = posted([payment("U", 24, 1470), check_q([line("B")])], :newest_first)
  expect flows(ledger) == ["Q pays B 1470.00", "U pays A 1000.00"]
  expect debts(ledger) == ["A: 0.00 off, 0.00 owed", "B: 30.00 off, 0.00 owed"]
  expect ledger.balances.payments[0].unapplied == 470
}

test "a line is served before credit from an earlier day" {
  ledger = posted([payment("U", 10, 3000), naming(payment("V", 15, 1000), [line("B")])])
  expect flows(ledger) == ["U pays A 980.00", "V pays B 1000.00", "U pays B 470.00"]
}

test "a line pays no fees, though its payment's other money may" {
  var ledger = posted([], :late_fees_first)
  _ = ledger.post([], [naming(payment("V", 40, 1010), [line("A", 1010)])], day(40))
  expect flows(ledger) == ["V pays A 1000.00", "V pays A late 38 10.00"]
}

test "a second check for one invoice is ordinary money, until the first is returned" {
  var ledger = posted([check_p([line("A")]), naming(payment("V", 20, 980), [line("A")])])
  expect flows(ledger) == ["P pays A 980.00", "V pays B 980.00"]
  expect takings(ledger, "V") == ["A 0.00"] and ledger.balances.owed == 520

  expect ledger.return_payment(notice("P", 31)).after.owed == 1545
  expect flows(ledger) == ["V pays A 980.00"]
  expect takings(ledger, "V") == ["A 980.00"] and takings(ledger, "P") == ["A 0.00"]
  expect debts(ledger)[..2] == ["A: 0.00 off, 20.00 owed", "B: 0.00 off, 1500.00 owed"]
}

// Q names B and is returned, and R presents it again with no remittance.
fn redeposited() -> Ledger {
  var ledger = posted([check_q([line("B")])])
  _ = ledger.return_payment(notice("Q", 28))
  _ = ledger.post([], [redeposit("R", 30, 1470, "Q")], day(31))
  ledger
}

test "a redeposit with no remittance follows the deposit that it names" {
  ledger = redeposited()
  expect flows(ledger) == ["R pays B 1470.00"] and takings(ledger, "R") == ["B 1470.00"]
  expect debts(ledger)[..2] == ["A: 0.00 off, 1000.00 owed", "B: 0.00 off, 30.00 owed"]
}

test "a check's third deposit follows the one that it names, whichever that is" {
  var ledger = posted([check_q([line("B")])])
  _ = ledger.return_payment(notice("Q", 26))
  _ = ledger.post([], [naming(redeposit("R", 27, 1470, "Q"), [line("B", 500)])], day(31))
  _ = ledger.return_payment(notice("R", 28))
  named = each("Q", "R")
  _ = ledger.post([], [redeposit("T", 29, 1470, PaymentId(named))], day(31))
  expect flows(ledger).join(", ")
    == if named == "Q" { "T pays B 1470.00" } else { "T pays B 500.00, T pays A 970.00" }
}

test "a redeposit can't be repeated with lines that it only follows" {
  var ledger = redeposited()
  again = redeposit("R", 30, 1470, "Q")
  expect ledger.post([], [again], day(31)).entries.is_empty()
  expect ledger.post([], [naming(again, [line("B")])], day(31)) fails :payment_differs("R")
}

// The money that each new late fee's reason names.
fn named_by_fees(report: Report) -> List<List<LostMoney>> {
  report.entries.filter_map(entry => {
    if entry.reason is some(:overdue(late)) { late.lost } else { none }
  })
}

fn moved(id: PaymentId, amount: Positive) -> LostMoney {
  LostMoney { payment: id, amount, was_returned: false }
}

test "late advice corrects the books, and can be given again or taken back" {
  var ledger = posted([check_p(), check_q()])
  expect ledger.return_payment(notice("P", 55)).after.owed == 1080.45

  report = ledger.remit([advice("Q", [line("B")])], day(56))
  expect debts(ledger) == [
    "A: 0.00 off, 1000.00 owed",
    "B: 30.00 off, 0.00 owed",
    "A late 38: 0.00 off, 25.00 owed",
    "P fee: 0.00 off, 25.00 owed",
  ]
  expect report.entries.any(entry => {
    entry.item == :debt(:late_fee("B", day(51)))
      and entry.amount == 25.45
      and entry.reverses is not none
  })

  expect named_by_fees(report) == [[moved("Q", 1000)]] and report.after.owed == 1050
  expect report.entries.all(entry => entry.issued == day(56) and entry.after_return_of is none)

  advised = ledger
  expect ledger.remit([advice("Q", [line("B")])], day(56)).entries.is_empty()
  expect ledger.post([], [check_q()], day(56)).entries.is_empty()
  expect ledger.post([], [check_q([line("B")])], day(56)).entries.is_empty()
  expect ledger.post([], [check_q([line("A")])], day(56)) fails :payment_differs("Q")
  expect ledger == advised

  expect ledger.remit([advice("Q", [])], day(56)).after.owed == 1080.45
  expect ledger.journal.entries.count(entry => entry.item == :debt(:return_fee("P"))) == 1
}

test "advice for a returned payment moves its redeposit, until that has lines of its own" {
  var ledger = redeposited()
  _ = ledger.remit([advice("Q", [line("A")])], day(31))
  expect flows(ledger) == ["R pays A 1000.00", "R pays B 470.00"]
  _ = ledger.remit([advice("R", [line("B")])], day(31))
  expect flows(ledger) == ["R pays B 1470.00"]
  _ = ledger.remit([advice("R", [])], day(31))
  expect takings(ledger, "R") == ["A 1000.00"]
}

test "advice is refused whole, and the refusal says what's at fault" {
  var ledger = posted([check_p(), check_q()])
  before = ledger
  good = advice("Q", [line("B")])
  expect ledger.remit([good, advice("P", [line("Z")])], day(56)) fails :unknown_invoice("P", "Z")
  expect ledger.remit([good, advice("P", [line("B")])], day(56)) fails :named_in_advance("P", "B")
  twice = advice("P", [line("A"), line("A")])
  expect ledger.remit([good, twice], day(56)) fails :named_twice("P", "A")
  too_much = advice("P", [line("A", 980.01)])
  expect ledger.remit([good, too_much], day(56)) fails :lines_exceed_payment("P")
  expect ledger.remit([good, advice("X", [])], day(56)) fails :unknown_payment("X")
  expect ledger.remit([good, good], day(56)) fails :payment_listed_twice("Q")
  expect ledger.remit([good], day(30)) fails :already_posted_through(_)
  expect ledger == before
}

test "every late fee that advice brings names money that moved" {
  var ledger = posted([check_q()])
  _ = ledger.post([], [], day(100))
  report = ledger.remit([advice("Q", [line("B")])], day(100))
  check = moved("Q", 1000)
  expect named_by_fees(report) == [[check], [check], [check]]
}

test "advice for many installments doesn't list them all again for each fee" {
  var ledger = Ledger.new(Terms { late_fee: LateFee { percent: 1, repeat_days: 1 } }, day(1))
  checks = List.filled_by(50, i => naming(payment(PaymentId("Q{i}"), 31 + i, 10), [line("A")]))
  _ = ledger.post([invoice("A", 1, 1000), invoice("B", 1, 1000)], checks, day(90))
  report = ledger.remit(checks.map(each => advice(each.id, [line("B")])), day(90))

  // Each of A's fees is now larger. B's are smaller, and lost nothing.
  named = named_by_fees(report).filter(each => not each.is_empty())
  expect named.size == 59
  for at, each in named { expect each == [moved(checks[min(at, 49)].id, 10)] }
}
