# Notes

## Open questions
SPEC.md is a brief, and these answers are mine. Each changes what a customer owes.
- **Are late fees charged for the weeks before the bank sent the check back?** Yes. The account is
  worked out again as if the payment had never arrived, though the customer may not have known.
- **Is a check that's deposited again, and fails again, one failed payment or two?** One, so it
  draws one fee, provided that the clerk marks the second deposit with `redeposit_of`.
- **May a customer say which invoice a payment is for?** No. The clerk's order alone decides.
- **May the terms, an invoice or a payment be amended once posted?** No, that's refused, since it
  would silently price the past again. So there's no way yet to mend a mistyped amount, waive a fee
  or withdraw a return.

## Rules that must always hold
1. No cent of a good payment is lost or used twice: its applied and unapplied cents add up to its
   amount. A returned payment pays for nothing.
2. A discount survives only if good money covered the invoice by its deadline, and is never taken
   away if it did.
3. An issued entry never changes. It's corrected by new entries, after which the entries add up to
   the revised balances.
4. A failed payment draws at most one return fee, and a good one draws none.
5. Nobody pays more on a debt than they owe, or is charged a late fee on an invoice that good money
   settled in time.
6. Every new charge says why it was made.
