# Reviews

## 2027-01-07, at 218133d
**No bug was found.**

### For the owner to decide
Each of these was seen, and could hurt a customer or a clerk. All but the last follow README.md or
NOTES.md. The terms and invoice A (1,000.00, due 02-01, 2% off by 01-12) are those of the waiver
ticket: 5 days' grace, 10.00 plus 1.5% every 30 days, and a return fee of 25.00. Dates are in 2025.

1. **A second payment with the same id, date and amount vanishes without a word.** Post `CASH`,
   490.00 on 01-10, and then another in a later posting. It exits with 0 and 510.00 is still owed,
   so A misses its discount and draws a fee of 17.65. Should `post` say what it took for a repeat?
2. **A slip can't be mended.** A, typed with 2024 for 2025, is accepted on 01-31 with 300.00 of late
   fees. They can be waived one by one, but are then reported as charged and forgiven. A check
   that's posted as `CHK-1` and again as `CHK-1 `, with a space, counts twice, and the two print
   alike. Only a return removes it, and that draws a return fee. Should a clerk be able to void an
   invoice or a payment?
3. **Waiving the return fee doesn't undo a bank's error.** P, 980.00 on 01-10, is returned on 02-03
   and redeposited on 02-04, and its return fee is waived. The lost 20.00 discount can't be waived,
   and draws 10.30 every 30 days, so 133.30 is owed by 12-31. Posting P again under a new id, with
   its first date and no `redeposit_of`, does restore the discount, but README.md doesn't offer
   that. Should a return be withdrawable?
4. **One cent draws the whole flat fee, every time.** Pay 999.99 on A on 01-20, and 110.01 is owed
   by 12-31. Should there be a least balance that draws a fee?
5. **A waiver grows with its fee,** which is the open question in NOTES.md. P, 980.00 on 01-20,
   leaves a late fee of 10.30, which is waived. When P bounces, 25.00 is forgiven, and the new entry
   says that the clerk waived it on the earlier date.
6. **A redeposit that isn't marked draws a second return fee.** Return P, post it as P2 with no
   `redeposit_of`, and return that: 50.00 is charged for one check. The mark can't be added later.
7. **A flat fee's reason can go stale.** With a fee of just 10.00, and P as in 5, `show` still says
   "20.00 was still unpaid" after P bounces, when it was 1,000.00.
8. **Loading doesn't notice a change to both an entry and its reversal.** After P is returned, edit
   its receipt and that entry's reversal from 980.00 to 5.00. `show` prints them so, and exits with
   0. The balances stay right. README.md said more than this, and is corrected.

### What was tried
- 2,000 random stories, with 43,000 commands in all, against a separate model that was written for
  this review. They mixed late postings, remittances, returns, redeposits, advice and waivers, under
  random orders of paying, with many ties. Every entry, balance and figure in a reason agreed, and
  no waiver left a debt worse off.
- 1,200 more that began on one of four earlier builds, from the first on, and ended on this one.
- Extreme and malformed amounts, dates, ids, reasons and entry numbers, and repeated JSON names.
- A ledger that's empty, cut short, linked, piped or given as the account file, and a full disk for
  the output. 60 commands at once, half of them repeats, and 25 returns that were sent a kill.
- 100,000 invoices on one day, one check that names them all, 100,000 installments under a daily
  fee, and 730,000 late fees. No command took 4 seconds, and times grew in step with the input.
- README.md's commands, and the library from another project, up to 9999-12-31.
