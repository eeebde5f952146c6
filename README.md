# When a Payment Bounces

A library that unwinds a customer's payment when the bank sends it back, and a small command,
`bounce`, that drives it. It removes the failed payment and reapplies the others, which may now miss
discounts or leave newer invoices overdue. It gives the correcting entries, the revised balances and
the reason for each new charge.

## The command
Build it with `stet build`, which writes tmp/main. Then:

    tmp/main post tmp/ledger.json example/account.json --on 2025-01-31
    tmp/main return tmp/ledger.json CHK-101 --on 2025-02-24 --reason "insufficient funds"
    tmp/main show tmp/ledger.json

`post` makes the ledger if need be, adds the invoices and payments that are new to it, and issues
entries through that day. `return` unwinds a payment, and `show` prints every entry and balance.
All that this return prints is in [example/return.txt](example/return.txt). Here's one reason:

    Entry 12 takes back the 30.00 discount on INV-2:
      Good money covered 470.00 of the 1470.00 needed by 2025-01-25.
      1000.00 of CHK-102 had reached it in time, but now goes elsewhere.

It exits with 1 if a request is refused, 2 for a bad argument or file, and 3 if the work was saved
but the output was lost.

A ledger is for one customer. The account file is JSON, like
[example/account.json](example/account.json). Amounts have at most two decimal places, and
percentages four. A `?` marks what may be left out.

| Field | What it holds |
|-|-|
| `terms?` | The next three. A new ledger needs it, if only as `{}`. |
| `terms.pay_order?` | Any of `invoices_first`, `late_fees_first`, `return_fees_first`, `oldest_first`, `newest_first` and `earliest_due_first`. Each settles the ties that the earlier ones leave. |
| `terms.late_fee?` | `flat?` plus `percent?` of what's unpaid `grace_days?` after the due date, and again every `repeat_days?` |
| `terms.return_fee?` | The fee for a failed payment |
| `invoices?` | Each has `id`, `issued`, `due`, `amount` and `discount?`, which is a `percent` and a `deadline` |
| `payments?` | Each has `id`, `received`, `amount` and `redeposit_of?`, the id of a returned payment that it presents again |

## The library
Start at `Ledger`, in [src/ledger.stet](src/ledger.stet). This is from
[example/demo.stet](example/demo.stet):

    var ledger = Ledger.new(Terms { late_fee: LateFee { percent: 1.5 }, return_fee: 25 }, march(1))
    invoice = Invoice { id: "INV-1", issued: march(1), due: march(10), amount: 200 }
    check = Payment { id: "CHK-7", received: march(8), amount: 200 }
    _ = ledger.post([invoice], [check], march(8))

    report = ledger.return_payment(Return { payment: "CHK-7", date: march(28) })

A `Report` has the new `entries`, each charge with its `reason`, and the balances `before` and
`after`, which here come to 228.00 owed. `statement.of_report` turns it into text, and
`ledger.save()` and `Ledger.load` keep a ledger as JSON. The library uses no files and no clock.

Each call works out the books again from the whole history (src/replay.stet), and the journal issues
the difference (src/journal.stet). A return among 500,000 invoices and as many payments took 7
seconds and 3.4 GB.

## How far it's checked
**Proved,** for every call that returns:
- The books hold every good payment on the account, and no returned one. Each one's applied and
  unapplied cents add up to its amount, and no debt is overpaid.
- The books give a discount if, and only if, good money covered the rest of the invoice by its
  deadline. Working out the discount from its percentage is only tested.
- The books have a return fee only for the first deposit of a returned payment, once and at the
  agreed amount. A second notice for the same payment is refused.
- Posting or returning never changes or removes an issued entry, and a call that fails changes
  nothing.
- After a correction, each item's entries add up to just the amount that the journal was asked for.
  Copying those amounts from the books is only tested.
- Every entry for a fee, or that takes a discount back, has a reason. What it says is only tested.

**Only tested:**
- The order in which debts are paid, the dates and amounts of late fees, and that a return fee is
  charged at all. The books are compared with a plain model on generated accounts.
- That the reported balances match the entries, by an audit after each call on those accounts.
- Adding invoices and payments, saving and loading, the printed text, two commands at once, and
  crashes during a return.

**Checked at run time:** the inputs, that totals fit in 64 bits of cents, and that the amounts in a
loaded ledger's entries follow from its invoices and payments.
