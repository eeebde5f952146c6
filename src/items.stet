// The items that the journal should have entries for, given the books.
import time { Date }
import ./books { Books, DebtId }
import ./inputs { InvoiceId, PaymentId }
import ./money { Positive }

// What an entry is about. At most one entry stands for each item.
pub type Item =
  | debt(DebtId)
  | receipt(PaymentId)
  | application(payment: PaymentId, debt: DebtId)
  | discount(InvoiceId)
  | waiver(DebtId)

pub data DatedAmount { date: Date, amount: Positive }
pub type DatedAmounts = Map<Item, DatedAmount>

// The date and amount that the books give for an item, if they have it.
pub spec fn dated_amount_in(books: Books, item: Item) -> DatedAmount? {
  match item {
    :debt(id) => {
      debt = (try books.debts.get(id)).debt
      DatedAmount { date: debt.date, amount: debt.amount }
    }
    :receipt(id) => {
      payment = (try books.funds.get(id)).payment
      DatedAmount { date: payment.received, amount: payment.amount }
    }
    :application(payment, debt) => {
      each =
        try books.applications.first_where(each => each.payment == payment and each.debt == debt)
      DatedAmount { date: each.date, amount: each.amount }
    }
    :discount(id) => {
      state = try books.debts.get(:invoice(id))
      if state.discount == 0 { return none }
      DatedAmount { date: state.debt.date, amount: state.discount }
    }
    :waiver(id) => {
      state = try books.debts.get(id)
      if state.waived == 0 { return none }
      DatedAmount { date: state.debt.date, amount: state.waived }
    }
  }
}

spec fn are_in(books: Books, pairs: [(Item, DatedAmount)]) -> Bool {
  every pair in pairs { dated_amount_in(books, pair.0) == pair.1 }
}

// The item is among the pairs, if the books have it.
spec fn is_listed(books: Books, pairs: [(Item, DatedAmount)], item: Item) -> Bool {
  dated_amount_in(books, item) is none or pairs.any(pair => pair.0 == item)
}

// In order of date.
pub fn dated_amounts_of(books: Books) -> DatedAmounts {
  claim every item: Item { result.get(item) == dated_amount_in(books, item) }

  var all = List<(Item, DatedAmount)>()
  for id, state in books.debts {
    invariant every other: DebtId { _rest.has(other) or is_listed(books, all, :debt(other)) }
    invariant every other: DebtId { _rest.has(other) or is_listed(books, all, :waiver(other)) }
    invariant every other: InvoiceId {
      _rest.has(:invoice(other)) or is_listed(books, all, :discount(other))
    }

    // A discount has its invoice's date, so that it needs no correction if other money earns it.
    date = state.debt.date
    all.push((:debt(id), DatedAmount { date, amount: state.debt.amount }))
    if id is :invoice(invoice) and state.discount > 0 {
      all.push((:discount(invoice), DatedAmount { date, amount: state.discount }))
    }

    if state.waived > 0 {
      all.push((:waiver(id), DatedAmount { date, amount: state.waived }))
    }
  }

  for id, funds in books.funds {
    invariant every item: Item {
      item is :receipt(_) | :application(_, _) or is_listed(books, all, item)
    }

    invariant every other: PaymentId { _rest.has(other) or is_listed(books, all, :receipt(other)) }

    all.push(
      (:receipt(id), DatedAmount { date: funds.payment.received, amount: funds.payment.amount })
    )
  }

  for at, each in books.applications {
    invariant are_in(books, all)
    invariant every item: Item { item is :application(_, _) or is_listed(books, all, item) }
    invariant every done in books.applications[..at] {
      is_listed(books, all, :application(done.payment, done.debt))
    }

    all.push(
      (:application(each.payment, each.debt), DatedAmount { date: each.date, amount: each.amount })
    )
  }

  prove every item: Item { is_listed(books, all, item) }
  all.sort_by(((_, dated)) => dated.date)
  Map.of_pairs(all)
}
