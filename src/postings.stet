// What the journal should say, given the books.
import time { Date }
import ./books { Books, DebtId }
import ./inputs { InvoiceId, PaymentId }
import ./money { Positive }

// What an entry is about. At most one entry stands for each item.
pub type Item =
  | debt(DebtId)
  | receipt(PaymentId)
  | application(payment: PaymentId, debt: DebtId)
  | discount(InvoiceId)
  | waiver(DebtId)

pub data Posting { date: Date, amount: Positive }
pub type Postings = Map<Item, Posting>

// The date and amount that the books give for an item, if they have it.
pub spec fn posting_in(books: Books, item: Item) -> Posting? {
  match item {
    :debt(id) => {
      debt = (try books.debts.get(id)).debt
      Posting { date: debt.date, amount: debt.amount }
    }
    :receipt(id) => {
      payment = (try books.funds.get(id)).payment
      Posting { date: payment.received, amount: payment.amount }
    }
    :application(payment, debt) => {
      each =
        try books.applications.first_where(each => each.payment == payment and each.debt == debt)
      Posting { date: each.date, amount: each.amount }
    }
    :discount(id) => {
      standing = try books.debts.get(:invoice(id))
      if standing.discount == 0 { return none }
      Posting { date: standing.debt.date, amount: standing.discount }
    }
    :waiver(id) => {
      standing = try books.debts.get(id)
      if standing.waived == 0 { return none }
      Posting { date: standing.debt.date, amount: standing.waived }
    }
  }
}

spec fn are_in(books: Books, pairs: [(Item, Posting)]) -> Bool {
  every pair in pairs { posting_in(books, pair.0) == pair.1 }
}

// The item is among the pairs, if the books have it.
spec fn is_listed(books: Books, pairs: [(Item, Posting)], item: Item) -> Bool {
  posting_in(books, item) is none or pairs.any(pair => pair.0 == item)
}

// In order of date.
pub fn postings_of(books: Books) -> Postings {
  claim every item: Item { result.get(item) == posting_in(books, item) }

  var all = List<(Item, Posting)>()
  for id, standing in books.debts {
    invariant every other: DebtId { _rest.has(other) or is_listed(books, all, :debt(other)) }
    invariant every other: DebtId { _rest.has(other) or is_listed(books, all, :waiver(other)) }
    invariant every other: InvoiceId {
      _rest.has(:invoice(other)) or is_listed(books, all, :discount(other))
    }

    // A discount has its invoice's date, so that it needs no correction if other money earns it.
    date = standing.debt.date
    all.push((:debt(id), Posting { date, amount: standing.debt.amount }))
    if id is :invoice(invoice) and standing.discount > 0 {
      all.push((:discount(invoice), Posting { date, amount: standing.discount }))
    }

    if standing.waived > 0 {
      all.push((:waiver(id), Posting { date, amount: standing.waived }))
    }
  }

  for id, funds in books.funds {
    invariant every item: Item {
      item is :receipt(_) | :application(_, _) or is_listed(books, all, item)
    }

    invariant every other: PaymentId { _rest.has(other) or is_listed(books, all, :receipt(other)) }

    all.push((:receipt(id), Posting { date: funds.payment.received, amount: funds.payment.amount }))
  }

  for at, each in books.applications {
    invariant are_in(books, all)
    invariant every item: Item { item is :application(_, _) or is_listed(books, all, item) }
    invariant every done in books.applications[..at] {
      is_listed(books, all, :application(done.payment, done.debt))
    }

    all.push(
      (:application(each.payment, each.debt), Posting { date: each.date, amount: each.amount })
    )
  }

  prove every item: Item { is_listed(books, all, item) }
  all.sort_by(((_, posting)) => posting.date)
  Map.of_pairs(all)
}
