# Notes

## Rules that must always hold
1. No cent of a good payment is lost or used twice: its applied and unapplied cents add up to its
   amount. A returned payment pays for nothing.
2. A discount survives only if good money covered the invoice by its deadline, and is never taken
   away if it did.
3. An issued entry never changes. It's corrected by new entries, after which the entries add up to
   the revised balances.
4. A failed payment draws at most one return fee, and a good one draws none.
5. Nobody pays more on a debt than they owe, or is charged a late fee on an invoice that good money
   settled in time.
6. Every new charge says why it was made.
7. No invoice or payment of an accepted posting is dropped in favor of another in that posting.
8. A refused posting changes nothing, not even the ledger's date.
9. A ledger that once loaded still loads, with the same entries and balances.
10. An invoice that a good payment names with an amount gets that amount from it, or is settled by
    the end of the day that it arrived, whichever other payments are returned.
11. No cent of a payment goes to a debt that it doesn't name, or stays unapplied, while an invoice
    that it names without an amount is still open.
12. A fee that's been waived is never owed again.
13. No debt is forgiven but a fee that the clerk named.
14. No amount that's written with more than two decimal places is taken from an account or advice
    file.
15. No new id is blank, or has white space at either end.

## Other rules
- Money is applied at the end of each day. First the lines of that day's payments are served, in the
  order that the payments were posted. Within a payment, those with an amount go first, and each
  kind goes as listed.
- A line takes the least of its amount, what's left of the payment, and what settles the invoice,
  allowing for a discount that this earns. It pays no fees.
- All other money goes, oldest payment first, to the debts that exist by then, in the clerk's order.
  What's left waits for the next debt, including a fee. It's never refunded.
- What one payment puts on one invoice, by a line and as ordinary money, is one entry.
- A redeposit with no remittance of its own follows whichever now governs the deposit that it names.
- A remittance is refused if it names an invoice twice, or one that's unknown or was issued after
  the payment was received, or if its amounts add up to more than the payment.
- Advice replaces the remittance of each payment that it lists, returned or not, as if the payment
  had arrived with it. Its date works as a posting's does. It's refused if it lists a payment twice,
  or an unknown one. Each item has to give `pays`, so that a slip can't erase a remittance.
- A posting that repeats a payment may give no lines, which changes nothing, or just the payment's
  own current ones, in their order. Lines that a redeposit only follows aren't its own.
- A saved ledger may hold a redeposit for less than the deposit that it names. Amounts that it would
  follow but can't cover are refused, naming it. Advice can give it a remittance of its own.
- Where the clerk's order leaves a tie, the older debt goes first, then invoices, late fees and
  return fees in that order, then whichever invoice or payment was posted first.
- A payment on the day of a deadline, or on the last day of grace, is in time.
- A discount is all or nothing. It's taken whenever the money that reaches the invoice is enough,
  so paying in full early leaves a credit. Only a line can steer money toward a discount.
- A discount's deadline may fall after the grace period. Both terms then apply as written, so one
  invoice can have both the discount and a late fee.
- A discount's entry has its invoice's date, and stands if other good money earns it in time.
- Percentages round to the nearest cent, and half a cent up.
- A late fee is dated the day after the grace period. Any unpaid amount draws it, even just a lost
  discount. Fees are due at once, and draw no late fees.
- Late fees reach back through the weeks before a return, as if the payment had never arrived.
- A redeposit that fails escapes a second return fee only if it's marked with `redeposit_of`.
- A return fee has the date of the return, so earlier payments go to it only if they had money left.
- A waiver is one entry for the fee's whole amount, with the fee's date. The fee's own entry stands,
  and its invoice goes on drawing later fees. The call's date works as a posting's does.
- A waived fee takes no money. Any that had paid it is applied again as if the fee had never been
  owed, which may earn a discount, or lower or remove later fees.
- A waiver is for a payment's return fee, or for an invoice's late fee of one date, whatever that
  comes to. If the fee is reversed, so is its waiver's entry, which leaves no credit. If the fee is
  issued again, so is the waiver, with the clerk's first date and reason. Reversing a waiver's entry
  isn't a charge, and gives no reason.
- A waiver is refused if its entry doesn't exist before the call, doesn't charge a fee, has been
  reversed, or is for a fee that's already waived. The first of these that applies is given.
- An entry whose amount changes is reversed in full and issued again. One that stays the same keeps
  the reason that it was first given, even a flat fee for which a return changes what was unpaid.
- A charge's reason names the money that the same call took off its invoice, the returned payment
  first. If the call issues several late fees on one invoice, each names the returned payment, but a
  payment that now goes elsewhere is only named by the first of them that comes after it.
- After advice, a new late fee that would name no money names the last that was taken off its
  invoice from before the fee, if any was. A fee that's just lowered by money that came names none.
- Entries are issued on the ledger's date, which never goes back. A return with a later date moves
  it on, and any late fee that fell due meanwhile is issued with that return's entries.
- An invoice or a payment may be posted late, and is corrected for in the same way as a return.
  One that's dated after the posting date is refused, and so is an id that's reused for other
  details.
- Only a remittance can be amended, and not the terms or anything else that's posted. So there's no
  way to mend a mistyped payment, or to withdraw a return or a waiver.
- An invoice is refused if it's due, or its discount ends, before it's issued, or if its discount
  leaves nothing to pay.
- A return can't be dated before its payment, or a redeposit before the return that it follows.
- A redeposit may name any returned deposit of its check. It's refused if its amount differs from
  the first one's, or if the one that was posted last hadn't been returned by its date. Beyond that
  it's taken on the clerk's word, and so is one that a saved ledger already holds.
- A saved ledger is refused as damaged if a return fee was reversed, if a waiver has no entry, or if
  an entry has a reason or a day of issue that it couldn't have been given.
- An amount's places are the digits after its point, whatever exponent follows. So `1.470e3` is
  refused, and `1.47e3` and `1470e-3` are read. A percentage, or an amount in a saved ledger, may
  end in more zeros than it has places.
- A reason is saved, and given to the library's caller, just as it was written, even if it's blank.
- The command refuses a date that hasn't yet begun anywhere on Earth.
- A control character in a new ledger's name is printed as U+FFFD, as one in an id or a reason is.
- The statement for any command but `show` leaves out closed debts and payments that didn't change.
  It gives a payment's lines only if they, or what they took, changed, and says so if a payment no
  longer has any.
- A returned payment's balance still gives its lines, each of which took 0.00.
