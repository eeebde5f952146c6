// Turns the model's stories into the library's inputs, and its books into the model's lines.
import ./account { Discount, Invoice, InvoiceId, Payment, PaymentId, Return }
import ./books { Books, DebtId }
import ./model { Story }
import ./money { Money, Rate }
import ./samples { day }
import ./terms { LateFee, Terms }

pub fn terms_of(story: Story) -> Terms {
  rules = story.rules
  late_fee = LateFee {
    grace_days: rules.grace,
    flat: Money.units(rules.flat),
    percent: Rate(rules.percent),
    repeat_days: rules.repeat,
  }

  Terms { pay_order: rules.order, late_fee, return_fee: Money.units(rules.return_fee) }
}

pub fn invoices_of(story: Story) -> List<Invoice> {
  List.filled_by(story.sales.size, i => {
    sale = story.sales[i]
    Invoice {
      id: InvoiceId("I{i}"),
      issued: day(sale.day),
      due: day(sale.day + sale.days_to_pay),
      amount: Money.units(sale.cents),
      discount: Discount {
        percent: Rate(sale.percent_off),
        deadline: day(sale.day + sale.days_off),
      },
    }
  })
}

pub fn payments_of(story: Story) -> List<Payment> {
  List.filled_by(story.checks.size, i => {
    check = story.checks[i]
    Payment { id: PaymentId("P{i}"), received: day(check.day), amount: Money.units(check.cents) }
  })
}

pub fn returns_of(story: Story) -> List<Return> {
  var notices = List<Return>()
  for i, check in story.checks {
    wait = check.bounces_after else continue
    notices.push(Return { payment: PaymentId("P{i}"), date: day(check.day + wait) })
  }

  notices
}

pub fn name_of(debt: DebtId) -> Text {
  match debt {
    :invoice(id) => "{id}"
    :late_fee(id, date) => "{id} late {date.day_of_year()}"
    :return_fee(id) => "{id} fee"
  }
}

pub fn lines_of(books: Books) -> List<Text> {
  applications = books.applications.map(each => {
    "{each.payment} pays {name_of(each.debt)} {each.amount.units} on {each.date.day_of_year()}"
  })

  debts = books.debts.map((id, each) => {
    "{name_of(id)}: {each.debt.amount.units}, {each.discount.units} off, {each.owed.units} owed"
  })

  funds = books.funds.map((id, each) => "{id}: {each.unapplied.units} unapplied")
  (applications + debts + funds).sorted()
}
