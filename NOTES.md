# Notes

## Rules that must always hold
src/rules.stet cites these by number.

1. No cent of a good payment is lost or used twice: its applied and unapplied cents add up to its
   amount. A returned payment pays for nothing.
2. A discount survives only if good money covered the invoice by its deadline, and is never taken
   away if it did.
3. An issued entry never changes. It's corrected by new entries, after which the entries add up to
   the revised balances.
4. A failed payment draws at most one return fee, and a good one draws none.
5. Nobody pays more on a debt than they owe, or is charged a late fee on an invoice that good money
   settled in time.
6. Every new charge says why it was made.
7. A good payment goes where its remittance says, whichever other payments are returned. Unless an
   invoice that it names is settled by the end of the day that it arrived, that invoice gets the
   amount that was named. If none was, no cent stays unapplied or goes to a debt that isn't named.
8. A fee that the clerk waived is never owed again, and no other debt is forgiven.
9. A posting is taken whole or not at all. If it's accepted, no invoice or payment in it is dropped
   in favor of another. If it's refused, nothing changes, not even the ledger's date.
10. A ledger that once loaded still loads, with the same entries and balances.
11. No amount that's written with more than two decimal places is taken from an account or advice
    file.
12. No new id is blank, or has white space at either end.

## Other rules
These are the ones that neither SPEC.md nor README.md gives.

### Applying money
- One day's remittances are served in the order that their payments were posted. A payment's lines
  with an amount go as listed, and so do those without.
- All other money goes at the end of each day, oldest payment first, to the debts that exist by
  then. What's left waits for the next debt, including a fee, and is never refunded. So a return fee
  only takes an earlier payment's money if some was left.
- Where the clerk's order leaves a tie, the older debt goes first, then invoices, late fees and
  return fees in that order, then whichever invoice or payment was posted first.

### Discounts and fees
- A payment on the day of a deadline, or on the last day of grace, is in time.
- A discount is all or nothing. It's taken whenever the money that reaches the invoice is enough,
  so paying in full early leaves a credit. Only a line can steer money toward a discount.
- A discount's deadline may fall after the grace period. Both terms then apply as written, so one
  invoice can have both the discount and a late fee.
- Percentages round to the nearest cent, and half a cent up.
- An invoice's first late fee is dated the day after the grace period. Fees are due at once, and
  draw no late fees.
- A waiver knows its fee as a payment's return fee, or as an invoice's late fee of one date.

### Entries and reasons
- Entries are issued on the ledger's date. A return with a later date moves that on, and any late
  fee that fell due meanwhile is issued with that return's entries.
- What one payment puts on one invoice, by a line and as ordinary money, is one entry.
- A discount's entry has its invoice's date, and stands if other good money earns it in time.
- An entry whose amount changes is reversed in full and issued again. One that stays the same keeps
  the reason that it was first given, even a flat fee for which a return changes what was unpaid.
- A waiver that's issued again has the clerk's first date and reason. Reversing a waiver's entry
  isn't a charge, and gives no reason.
- A charge's reason names the money that the same call took off its invoice, the returned payment
  first. If the call issues several late fees on one invoice, each names the returned payment, but a
  payment that now goes elsewhere is only named by the first of them that comes after it. After
  advice, a fee that would then name none names the last money that was taken off from before it,
  if any was.

### Refusals
- An invoice or a payment is refused if it's dated after the posting date, or reuses an id for other
  details. A payment that's repeated with lines has to give its own, in their order, and not those
  that it only follows as a redeposit.
- An invoice is refused if it's due, or its discount ends, before it's issued, or if its discount
  leaves nothing to pay.
- A return can't be dated before its payment, or a redeposit before the return that it follows.
- A redeposit may name any returned deposit of its check. A new one is refused if its amount differs
  from the first one's, or if the one that was posted last hadn't been returned by its date.
- A saved ledger may hold a redeposit for less than the deposit that it names. Amounts that it would
  follow but can't cover are refused, naming it. Advice can give it a remittance of its own.
- Advice may be for a returned payment, but is refused if it lists a payment twice, or an unknown
  one. Each item has to give `pays`, so that a slip can't erase a remittance.
- A waiver's entry has to exist before the call. Of README.md's reasons to refuse a waiver, the
  first that applies is given.
- An amount's places are the digits after its point, whatever exponent follows. So `1.470e3` is
  refused, and `1.47e3` and `1470e-3` are read.

### Printing
- The statement for any command but `show` leaves out closed debts and payments that didn't change,
  and says if a payment no longer has any lines.
- A returned payment's balance gives its lines, each of which took 0.00.
- A control character in an id, a reason or a new ledger's name is printed as U+FFFD.
