// A ledger as JSON. Only the facts and the entries are saved, and the books are worked out again.
part of ledger

data Saved {
  terms: Terms,
  as_of: Date,
  invoices: List<Invoice>,
  payments: List<Payment>,
  returns: List<Return>,
  waivers: List<Waiver> = [],
  entries: List<Entry>,
}

// A ledger with no waiver is saved just as it was before there were any.
Saved is Json {
  is_saved = true
  omits_defaults = true
}

// A saved ledger is well formed, but isn't one that this library could have written.
pub data Inconsistent {}

pub fn Ledger.save(self) -> Text {
  json.encode(Saved {
    terms: @account.terms,
    as_of: @account.as_of,
    invoices: @account.invoices.values(),
    payments: @account.payments.values(),
    returns: @account.returns.values(),
    waivers: @account.waivers.values(),
    entries: @journal.entries,
  })
}

// Refuses a ledger whose entries don't follow from its facts, since the next call would otherwise
// pass the damage on to the customer as corrections.
pub fn Ledger.load(text: [u8]) -> Ledger fails json.Error | Inconsistent | TooLarge {
  saved = json.decode_saved<Saved>(text)
  account = restore_account(saved) catch Problem(_) { fail Inconsistent {} }
  journal = Journal.restore(saved.entries) else fail Inconsistent {}
  if not soundness.could_be_issued(saved.entries, account) { fail Inconsistent {} }
  books = replay(account)
  if not journal.is_up_to_date(dated_amounts_of(books)) { fail Inconsistent {} }
  balances = balances_of(account, books)
  Ledger { account, books, journal, balances }
}

fn restore_account(saved: Saved) -> Account {
  var account = Account.new(saved.terms, saved.as_of)
  account.add_invoices(saved.invoices)

  // A redeposit can only be added after the return that it follows.
  notices = Map.of(saved.returns, notice => (notice.payment, notice))
  for payment in saved.payments {
    account.add_payment(payment)
    if notices.get(payment.id) is some(notice) { account.add_return(notice) }
  }

  for waiver in saved.waivers {
    if waiver.fee is :invoice(_) or account.waivers.has(waiver.fee) { fail Inconsistent {} }
    account.add_waiver(waiver)
  }

  if account.returns.size != saved.returns.size or account.as_of != saved.as_of {
    fail Inconsistent {}
  }

  account
}
