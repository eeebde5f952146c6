import ./account { Account }
import ./books { Books }
import ./testing/samples { day }
import ./terms { Terms }

// Receipts need no reasons, so the change that explains them can be empty.
fn Journal.correct_receipts(edit self, wanted: DatedAmounts) {
  account = Account.new(Terms {}, day(2))
  books = Books.new()
  @correct(wanted, Change(:posting, account, books, books))
}

fn receipts(amounts: [(PaymentId, Positive)]) -> DatedAmounts {
  Map.of(amounts, ((id, amount)) => (Item.receipt(id), DatedAmount { date: day(1), amount }))
}

test "only what changed is reversed and issued again" {
  var journal = Journal.new()
  journal.correct_receipts(receipts([("gone", 1), ("same", 2), ("changed", 3)]))
  journal.correct_receipts(receipts([("new", 4), ("same", 2), ("changed", 5)]))
  expect journal.entries.map(entry => (entry.number, entry.amount.units, entry.reverses else 0))
    == [(1, 100, 0), (2, 200, 0), (3, 300, 0), (4, 100, 1), (5, 300, 3), (6, 400, 0), (7, 500, 0)]
}

test "an item that comes back gets a new entry, and nothing is reversed twice" {
  var journal = Journal.new()
  for wanted in [
    receipts([("P", 1)]),
    receipts([]),
    receipts([]),
    receipts([("P", 1)]),
    receipts([]),
  ] {
    journal.correct_receipts(wanted)
  }

  expect journal.entries.map(entry => entry.reverses else 0) == [0, 1, 0, 3]
}
