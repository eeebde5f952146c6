// The entries match the books item by item, so they also match over any group of items.
part of ledger

spec fn item_of(each: Application) -> Item { :application(each.payment, each.debt) }

spec fn entered_among(entries: [Entry], items: [Item]) -> Int {
  entries.sum(entry => if items.has(entry.item) { entry.signed_cents() } else { 0 })
}

spec fn applied_as(applications: [Application], item: Item) -> Int {
  applications.sum(each => if item_of(each) == item { each.amount.units } else { 0 })
}

spec fn applied_among(applications: [Application], items: [Item]) -> Int {
  applications.sum(each => if items.has(item_of(each)) { each.amount.units } else { 0 })
}

proof fn applied_once(applications: [Application], payment: PaymentId, debt: DebtId) {
  require applications.all_distinct(each => (each.payment, each.debt))

  claim applied_as(applications, :application(payment, debt))
    == (applications.first_where(
      each => each.payment == payment and each.debt == debt
    )?.amount.units else 0)
}

proof fn groups_match(entries: [Entry], applications: [Application], items: [Item]) {
  require every item in items { net_cents(entries, item) == applied_as(applications, item) }

  claim entered_among(entries, items) == applied_among(applications, items)

  last = items.last() else return
  rest = items[..items.size - 1]
  groups_match(entries, applications, rest)
  if not rest.has(last) {
    prove entered_among(entries, items) == entered_among(entries, rest) + net_cents(entries, last)
  }
}

proof fn applications_match(ledger: Ledger, items: [Item]) {
  require every item in items { item is :application(_, _) }

  claim entered_among(ledger.journal.entries, items)
    == applied_among(ledger.books.applications, items)

  prove every item in items {
    net_cents(ledger.journal.entries, item) == applied_as(ledger.books.applications, item)
  } by {
    if item is :application(payment, debt) {
      applied_once(ledger.books.applications, payment, debt)
    }
  }

  groups_match(ledger.journal.entries, ledger.books.applications, items)
}

spec fn items_in(ledger: Ledger) -> [Item] {
  claim every entry in ledger.journal.entries { result.has(entry.item) }
  claim every each in ledger.books.applications { result.has(item_of(each)) }

  ledger.journal.entries.map(entry => entry.item) + ledger.books.applications.map(item_of)
}

proof fn entered_from_is_applied(ledger: Ledger, payment: PaymentId) {
  claim entered_from(ledger.journal.entries, payment)
    == applied_from(ledger.books.applications, payment)

  items = items_in(ledger).filter(item => item is :application(id, _) and id == payment)
  applications_match(ledger, items)
  prove entered_from(ledger.journal.entries, payment)
    == entered_among(ledger.journal.entries, items)
  prove applied_from(ledger.books.applications, payment)
    == applied_among(ledger.books.applications, items)
}

proof fn entered_to_is_applied(ledger: Ledger, debt: DebtId) {
  claim entered_to(ledger.journal.entries, debt) == applied_to(ledger.books.applications, debt)

  items = items_in(ledger).filter(item => item is :application(_, id) and id == debt)
  applications_match(ledger, items)
  prove entered_to(ledger.journal.entries, debt) == entered_among(ledger.journal.entries, items)
}

proof fn settled_invoice_is_covered(ledger: Ledger, id: InvoiceId, day: Date) {
  require is_settled_by(ledger.books, :invoice(id), day)

  claim was_settled_by(ledger, id, day)
}

// What the books say of a line in a good payment's balance.
proof fn line_is_followed(ledger: Ledger, balance: PaymentBalance, line: LineBalance) {
  require ledger.balances.payments.has(balance) and balance.returned is none
  require balance.pays.has(line)

  spec id = balance.payment
  spec received = ledger.account.payments[id].received

  claim was_settled_by(ledger, line.invoice, received)
    or if line.amount is some(amount) {
      ledger.books.served.get((id, DebtId.invoice(line.invoice)))?.took == amount
    } else {
      balance.unapplied == 0
        and pays_only(ledger.books, id, ledger.account.remittances.get(id) else [])
    }

  prove follows_remittance(ledger.books, ledger.account, id)
  if is_settled_by(ledger.books, :invoice(line.invoice), received) {
    settled_invoice_is_covered(ledger, line.invoice, received)
  }
}
