# When a Payment Bounces

Weeks after a customer's check was applied, the bank can send it back unpaid. The invoices that it
paid are then open again, and the customer's later payments may have to go to them, which can lose
discounts and leave newer invoices overdue.

This program works all of that out for a receivables clerk. It removes the failed payment, reapplies
the others, and gives the correcting entries, the revised balances and the reason for each new
charge. A clerk runs it as a small command, `bounce`, and a programmer can use it as
[a library](#the-library).

A mistake in a ledger often can't be mended, so read [the limits and warnings](#limits-and-warnings)
before you use it on a real account.

## One returned check, step by step
**First, describe the customer's account.** In [example/account.json](example/account.json), the
customer paid two invoices, each with a check that came in time for a 2% discount. The dates are in
2025.

| Invoice | Amount | Due | 2% off if paid by | Check |
|-|-|-|-|-|
| INV-1 | 1,000.00 | February 1 | January 12 | CHK-101, for 980.00 on January 10 |
| INV-2 | 1,500.00 | February 14 | January 25 | CHK-102, for 1,470.00 on January 24 |

The file also has the terms. Money goes to fees first, and then to the oldest invoice. After 5 days'
grace, an unpaid invoice draws a late fee of 10.00 plus 1.5%, and another every 30 days. A returned
check draws a fee of 25.00.

**Next, post the account to a ledger,** which is the file where the command keeps one customer's
entries. Run these from the top of this project. They build the command as tmp/main, remove the
ledger from any earlier try of this example, and post everything through January 31.

```sh
stet build
rm -f tmp/example-ledger.json
tmp/main post tmp/example-ledger.json example/account.json --on 2025-01-31
```

That prints eight entries, and ends by saying that nothing is owed:

```text
As of 2025-01-31: 0.00 owed (was 0.00), 0.00 unapplied (was 0.00).
```

**Then record the return.** On February 24, the bank sends back the first check.

```sh
tmp/main return tmp/example-ledger.json CHK-101 --on 2025-02-24 --reason "insufficient funds"
```

The books are worked out as if CHK-101 had never arrived. So CHK-102 now pays the older invoice,
INV-1, too late for its discount, and only has 470.00 left for INV-2. That invoice loses its
discount too, and draws a late fee for a day that has already passed. No old entry is changed, and
new ones make the corrections:

```text
Entry  Issued      Dated         Amount  For
    9  2025-02-24  2025-01-02    -20.00  reverses 2: discount on INV-1
   10  2025-02-24  2025-01-10   -980.00  reverses 3: payment CHK-101
   11  2025-02-24  2025-01-10   -980.00  reverses 4: CHK-101 applied to invoice INV-1
   12  2025-02-24  2025-01-15    -30.00  reverses 6: discount on INV-2
   13  2025-02-24  2025-01-24  -1470.00  reverses 8: CHK-102 applied to invoice INV-2
   14  2025-02-24  2025-01-24   1000.00  CHK-102 applied to invoice INV-1
   15  2025-02-24  2025-01-24    470.00  CHK-102 applied to invoice INV-2
   16  2025-02-24  2025-02-20     25.45  late fee of 2025-02-20 on INV-2
   17  2025-02-24  2025-02-24     25.00  return fee on CHK-101
```

Each new charge comes with a reason that you can give to the customer, such as this one:

```text
Entry 12 takes back the 30.00 discount on INV-2:
  Good money covered 470.00 of the 1470.00 needed by 2025-01-25.
  1000.00 of CHK-102 had reached it in time, but now goes elsewhere.
```

The revised balances come last. The customer now owes 1,030.00 on INV-2, and the two fees:

```text
As of 2025-02-24: 1080.45 owed (was 0.00), 0.00 unapplied (was 0.00).
```

The whole output is in [example/return.txt](example/return.txt).

## The commands
| Command | What it does |
|-|-|
| `post LEDGER ACCOUNT --on DATE` | It starts the ledger if need be, and adds the invoices and payments that are new to it. |
| `return LEDGER PAYMENT --on DATE` | It unwinds a payment that the bank returned on that day. |
| `remit LEDGER ADVICE --on DATE` | It changes which invoices payments are for. |
| `waive LEDGER ENTRY --on DATE` | It forgives the fee that an entry charges. |
| `show LEDGER` | It prints every entry and balance. |

`post`, `remit` and `waive` also issue every entry that falls due through their day, and `return`
and `waive` take a `--reason`. A returned payment's balance gives the bank's reason, fee or no fee,
as in `returned 2025-02-05 (account closed)`. A reason that's empty or all white space prints as if
none was given.

The command exits with 1 if a request is refused, 2 for a bad argument or file, and 3 if the work
was saved but the output was lost.

## The account file
The account file is JSON, like [example/account.json](example/account.json). A `?` marks what may be
left out. A later posting may repeat what's already posted, once each, and that does nothing.

| Field | What it holds |
|-|-|
| `terms?` | The next three. A new ledger needs it, if only as `{}`. |
| `terms.pay_order?` | Any of `invoices_first`, `late_fees_first`, `return_fees_first`, `oldest_first`, `newest_first` and `earliest_due_first`. Each settles the ties that the earlier ones leave. |
| `terms.late_fee?` | `flat?` plus `percent?` of what's unpaid `grace_days?` after the due date, and again every `repeat_days?` |
| `terms.return_fee?` | The fee for a failed payment |
| `invoices?` | Each has `id`, `issued`, `due`, `amount` and `discount?`, which is a `percent` and a `deadline` |
| `payments?` | Each has `id`, `received`, `amount`, `pays?`, its remittance, and `redeposit_of?`, the id of a returned payment that it presents again |

## Remittances
A payment may say which invoices it's for. Each line of `pays` has an `invoice` and an `amount?`:

    { "id": "CHK-103", "received": "2025-01-24", "amount": 2000.00,
      "pays": [{ "invoice": "INV-1" }, { "invoice": "INV-2", "amount": 1470.00 }] }

At the end of the day, the lines of that day's payments are served before any other money moves, and
within a payment those with an amount go first. A line takes the least of its amount, what's left of
the payment and what settles the invoice, allowing for a discount. It pays no fees. What the lines
don't take is applied in the clerk's order. A redeposit with no `pays` follows whichever
remittance now governs the deposit that it names.

If advice comes late or was mistyped, `remit` replaces the remittance of each payment in a file like
[example/advice.json](example/advice.json), as if it had arrived with the new one. Advice with
`"pays": []` takes a payment's own remittance away.

To go on with the example, suppose that the customer says that CHK-102 was for INV-2:

```sh
tmp/main remit tmp/example-ledger.json example/advice.json --on 2025-02-25
```

INV-2 gets its discount back, and INV-1 is the one that's late:

```text
As of 2025-02-25: 1050.00 owed (was 1080.45), 0.00 unapplied (was 0.00).
```

`show` prints each payment's lines and what they took, and the other commands print them for each
payment where that changed. A good payment's line that took 0.00 may mean that the invoice was paid
twice:

    Payment  Names          Amount    Took
    CHK-101  invoice INV-1          980.00
    CHK-104  invoice INV-1            0.00

## Waivers
`waive` takes the number of the entry that charged a late fee or a return fee. The fee's entry
stands, and a new one with the fee's date credits all of it. The fee's balance is then marked
`waived`, with nothing paid or owed. In the example, entry 17 charged the return fee:

```sh
tmp/main waive tmp/example-ledger.json 17 --on 2025-02-25 --reason "bank's error"
```

All that this prints is in [example/waive.txt](example/waive.txt), which begins:

```text
Entry  Issued      Dated       Amount  For
   24  2025-02-25  2025-02-24   25.00  waiver of return fee on CHK-101

Entry 24 credits 25.00 as the waiver of return fee on CHK-101:
  The clerk waived it on 2025-02-25 (bank's error).
```

Money that had paid the fee is applied again, to other debts or as credit, which may earn a
discount, or lower or remove later fees.

A waiver is refused if the entry doesn't exist, doesn't charge a fee or has been reversed, or if the
fee is already waived. For a fee that was reversed and issued again, name its latest entry.

## Limits and warnings
### What can't be undone
- **Only a remittance can be amended.** There's no way to change the terms, to mend a mistyped
  invoice or payment, or to take back a return or a waiver. A ledger's date never goes back.
- **A ledger doesn't know whose it is.** It's for one customer, but another customer's file will
  post to it, and that can't be undone.
- **Posting to a mistyped name starts a new ledger,** if the account file has terms. The output then
  begins with `Started a new ledger:` and the name that you gave. If you didn't mean to start one,
  check the name.
- **Don't edit a saved ledger.** Loading refuses much damage, but it can't tell whether a reversed
  entry, a reason or a day of issue is the original one. Nor does it notice a change to terms that
  no entry depends on yet.

### Charges that a customer may not expect
- **Waiving the return fee doesn't undo a bank's error.** If a check is wrongly returned and then
  redeposited after a discount's deadline, that discount stays lost. It can't be waived, and it
  draws late fees like any unpaid amount. Under the example's terms, a lost 20.00 draws 10.30 every
  30 days.
- **One cent draws the whole flat fee, every time.** There's no least balance for a late fee. Under
  the example's terms, an invoice that's 0.01 short draws 10.00 every 30 days.
- **A redeposit that isn't marked draws a second return fee** if it fails too. Post it with
  `redeposit_of`, since that mark can't be added later.
- **An invoice that's posted late can cost the customer.** It's treated as if it had been there all
  along, so it may take money that had already gone to other invoices. Those can then lose their
  discounts and draw late fees, though nothing bounced. The reasons only say that the money "now
  goes elsewhere".

### Ids
- **Separate payments need separate ids,** and so do invoices. A second `CASH` with the same date
  and amount, in a later posting, is taken for the first. An invoice and a payment may share an id.
- A posting that lists an invoice id or a payment id more than once is refused, even if the details
  match or the ledger already has it.
- A new invoice or payment is refused if its id is empty, or begins or ends with what Unicode calls
  white space. An id that a ledger already holds can still be used in every way.
- **Other ids are compared exactly,** so `chk-1` isn't `CHK-1`, and a check that's posted as both
  counts twice. A zero-width space isn't white space, so an id with one is another id, though it
  looks the same.

### Dates and amounts
- A new invoice or payment is refused if its year of issue or receipt is more than 20 below the year
  of the posting date, as 0025 is for 2025. Only the years are compared, and what a ledger already
  holds is never too old. To enter older history, post it first, through an earlier date.
- **A nearer slip, such as 2024 for 2025, is accepted,** since it can't be told from a real date.
- **A due date or a deadline that's years too late is accepted,** such as 2052 for 2025, and can't
  be amended.
- The command refuses an `--on` that hasn't yet begun anywhere on Earth, or that's before
  1970-01-01. So it can't enter anything from before 1950. The library takes any date, and a saved
  ledger with an earlier one still loads.
- An amount in an account or advice file is refused if it's written with more than two digits after
  the point, even zeros, since `1.470` may mean 1,470. A percentage has at most four decimal places,
  not counting zeros at its end.
- A call is refused if a fee or a total wouldn't fit in 64 bits of cents.

### Remittances and waivers
- **An invoice can't be named in advance.** It has to be in the ledger or the same posting, and
  issued no later than the day that the payment was received. A remittance is also refused if it
  names an invoice twice, or if its amounts add up to more than the payment.
- Advice with `"pays": []` leaves a redeposit following the deposit that it names.
- A later posting may repeat a payment with its current remittance or with none, which changes
  nothing. Any other is refused, even the one that it was first posted with.
- **A waiver follows its fee.** If a later correction lowers, raises or removes the fee, its waiver
  is corrected to match. So a rise is forgiven too, and a fee that comes back is still waived.
- **Only that fee is waived.** An unpaid invoice goes on drawing its later fees. A waiver doesn't
  pass to a fee on another invoice, even if advice brings that fee in the waived one's place.

### Size
Each call goes through the whole history, so it takes longer as a ledger grows. A return among
500,000 invoices and as many payments took 8 seconds and 3.7 GB, and advice for all of those
payments took 11 seconds and 5.0 GB.

## The library
Add this folder to a project with `stet add DIR scope/bounce`, and then `import scope/bounce`.
[bounce.stet](bounce.stet) lists what that gives you. Start at `Ledger`, in
[src/ledger.stet](src/ledger.stet). This is from [example/demo.stet](example/demo.stet):

    var ledger = Ledger.new(Terms { late_fee: LateFee { percent: 1.5 }, return_fee: 25 }, march(1))
    invoice = Invoice { id: "INV-1", issued: march(1), due: march(10), amount: 200 }
    check = Payment { id: "CHK-7", received: march(8), amount: 200 }
    _ = ledger.post([invoice], [check], march(8))

    report = ledger.return_payment(Return { payment: "CHK-7", date: march(28) })

A `Report` has the new `entries`, each charge with its `reason`, and the balances `before` and
`after`, which here come to 228.00 owed. `ledger.remit(advice, date)` gives one too, and so does
`ledger.waive(entry, date, reason)`, whose reason may be left out. Its four refusals are the
`Problem` cases `unknown_entry`, `not_a_fee`, `entry_reversed` and `already_waived`, each with the
entry's number. `post` refuses a new id that's empty, or has white space at either end, as
`bad_invoice_id` or `bad_payment_id`. `bounce.report_text` turns a report into text, and
`ledger.save()` and `Ledger.load` keep a ledger as JSON. The library uses no files and no clock.

Each call works out the books again from the whole history (src/replay.stet), and the journal issues
the difference (src/journal.stet).

## What's proved, and what's only tested
**The short answer.** These four rules are proved for every ledger that the library makes or loads:
- Each good payment's applied and unapplied cents add up to its amount.
- A discount stands only if the good money applied to its invoice covered the rest by the deadline.
- No call changes or removes an issued entry, and the entries add up to the balances.
- A returned payment draws at most one return fee.

It's only tested that money goes to the right debt, that every late fee that's due is charged, and
that a reason is true. The command, the printed text and the saved file are only tested too.

A payment is *good* if it hasn't been returned, and an entry *stands* if it hasn't been reversed.

### What else is proved
The claims are in [src/rules.stet](src/rules.stet), and on `Ledger` and the types that it holds.
- **Payments.** A returned payment pays for nothing. No debt is overpaid, and no money is left
  unapplied while anything is owed.
- **Remittances.** If a good payment names an invoice that's still open at the end of the day that
  the payment arrived, then that invoice got at least the amount that was named. If no amount was
  named, the whole payment went to invoices that it names.
- **Discounts.** A discount that was earned is always given. It's the invoice's own percentage, to
  the nearest cent.
- **Late fees.** None stands on an invoice that good money settled within its grace period, or for a
  day after it was settled, or for a day when the customer had money unapplied from an earlier one.
  A fee that stands has a date that the terms allow, and is the agreed amount on what was then
  unpaid.
- **Return fees.** If the terms set a fee, a returned payment draws it, dated the day of the return,
  unless it's marked as a redeposit. A good payment draws none. No payment can be returned twice.
- **Waivers.** Nothing is paid or owed on a waived fee, whatever it comes to, and nothing else is
  credited as waived. Only `waive` adds a waiver, for the fee that the named entry charges, and no
  call takes one back.
- **Entries.** A reversal matches an earlier entry, and the entries that stand match the current
  books. Every entry that charges a fee, or takes a discount back, has a reason.
- **Calls.** A call that fails changes nothing. One that succeeds records just the invoices,
  payments, return, advice or waiver that it was given. Its report has just the entries that it
  added, and the balances before and after.
- **Postings.** One that's accepted lists no invoice id or payment id twice, and each new id in it
  adds an invoice or a payment. None of those has an id that's empty or has white space at either
  end, or is issued or received in a year more than 20 below the posting date's. A ledger that's
  loaded may still hold such an id or date.

### Where the proofs stop
- The rules on discounts and late fees count the money that was applied to an invoice. Beyond the
  rule on remittances, they don't show that it was the right invoice.
- They take the clerk's word for which payments are redeposits, and that two ids mean two payments.
- They don't show that a valid call is accepted, that it ends, or that it doesn't panic.
- They don't show that a saved ledger loads, or loads as it was.

### What's only tested
- **Where money goes, and which late fees fall due.** The books are compared with a separate, plain
  model on generated accounts, and after each call of generated stories. These mix invoices,
  payments, remittances, returns, redeposits, advice, waivers and reloads in any order.
- **What a call issues.** Tests check what each reason says, the day on which an entry is issued,
  and that an entry which is still right isn't issued again. They check that a waiver leaves its
  fee's entry standing, and leaves the customer no worse off on any debt.
- **Which calls are accepted, and what a refusal says.** That includes refusing a redeposit that's
  for another amount or would credit its check twice, and still accepting an old date or an untidy
  id that a ledger already holds.
- **Saving.** Tests check that a ledger which was saved and loaded goes on as if it hadn't been, and
  that a damaged one is refused.
- **The command.** Tests cover its printed text, its checks of amounts and `--on`, and its notice of
  a new ledger. They also run two commands at once, crash a return, advice or a waiver, and use the
  library from another project.

### What's checked as it runs
Each call checks its inputs, and that its totals fit. Loading checks that the entries that stand
follow from the ledger's invoices, payments, returns and waivers, that no return fee was reversed,
and that each waiver has an entry. It also refuses some reasons and days of issue as impossible.
