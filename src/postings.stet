// What the journal should say, given the books.
import time { Date }
import ./account { InvoiceId, PaymentId }
import ./books { Books, DebtId }
import ./money { Positive }

// What an entry is about. At most one entry stands for each item.
pub type Item =
  | debt(DebtId)
  | receipt(PaymentId)
  | application(payment: PaymentId, debt: DebtId)
  | discount(InvoiceId)

pub data Posting { date: Date, amount: Positive }
pub type Postings = Map<Item, Posting>

// In order of date.
pub fn postings_of(books: Books) -> Postings {
  var all = List<(Item, Posting)>()
  for id, standing in books.debts {
    // A discount has its invoice's date, so that it needs no correction if other money earns it.
    date = standing.debt.date
    all.push((:debt(id), Posting { date, amount: standing.debt.amount }))
    if id is :invoice(invoice) and standing.discount > 0 {
      all.push((:discount(invoice), Posting { date, amount: standing.discount }))
    }
  }

  for id, funds in books.funds {
    all.push((:receipt(id), Posting { date: funds.payment.received, amount: funds.payment.amount }))
  }

  for each in books.applications {
    all.push(
      (:application(each.payment, each.debt), Posting { date: each.date, amount: each.amount })
    )
  }

  all.sort_by(((_, posting)) => posting.date)
  postings = Map.of_pairs(all)
  if postings.size != all.size {
    panic("an application uses up its payment or its debt, so none repeats")
  }

  postings
}
