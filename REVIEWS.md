# Reviews

## 2027-01-07, at 218133d
**No bug was found.**

### For the owner to decide
Each of these was seen, and could hurt a customer or a clerk. All but the last follow README.md or
NOTES.md. The terms and invoice A (1,000.00, due 02-01, 2% off by 01-12) are those of the waiver
ticket: 5 days' grace, 10.00 plus 1.5% every 30 days, and a return fee of 25.00. Dates are in 2025.

1. **A second payment with the same id, date and amount vanishes without a word.** Post `CASH`,
   490.00 on 01-10, and then another in a later posting. It exits with 0 and 510.00 is still owed,
   so A misses its discount and draws a fee of 17.65. Should `post` say what it took for a repeat?
2. **A slip can't be mended.** A, typed with 2024 for 2025, is accepted on 01-31 with 300.00 of late
   fees. They can be waived one by one, but are then reported as charged and forgiven. A check
   that's posted as `CHK-1` and again as `CHK-1 `, with a space, counts twice, and the two print
   alike. Only a return removes it, and that draws a return fee. Should a clerk be able to void an
   invoice or a payment?
3. **Waiving the return fee doesn't undo a bank's error.** P, 980.00 on 01-10, is returned on 02-03
   and redeposited on 02-04, and its return fee is waived. The lost 20.00 discount can't be waived,
   and draws 10.30 every 30 days, so 133.30 is owed by 12-31. Posting P again under a new id, with
   its first date and no `redeposit_of`, does restore the discount, but README.md doesn't offer
   that. Should a return be withdrawable?
4. **One cent draws the whole flat fee, every time.** Pay 999.99 on A on 01-20, and 110.01 is owed
   by 12-31. Should there be a least balance that draws a fee?
5. **A waiver grows with its fee,** which is the open question in NOTES.md. P, 980.00 on 01-20,
   leaves a late fee of 10.30, which is waived. When P bounces, 25.00 is forgiven, and the new entry
   says that the clerk waived it on the earlier date.
6. **A redeposit that isn't marked draws a second return fee.** Return P, post it as P2 with no
   `redeposit_of`, and return that: 50.00 is charged for one check. The mark can't be added later.
7. **A flat fee's reason can go stale.** With a fee of just 10.00, and P as in 5, `show` still says
   "20.00 was still unpaid" after P bounces, when it was 1,000.00.
8. **Loading doesn't notice a change to both an entry and its reversal.** After P is returned, edit
   its receipt and that entry's reversal from 980.00 to 5.00. `show` prints them so, and exits with
   0. The balances stay right. README.md said more than this, and is corrected.

### What was tried
- 2,000 random stories, with 43,000 commands in all, against a separate model that was written for
  this review. They mixed late postings, remittances, returns, redeposits, advice and waivers, under
  random orders of paying, with many ties. Every entry, balance and figure in a reason agreed, and
  no waiver left a debt worse off.
- 1,200 more that began on one of four earlier builds, from the first on, and ended on this one.
- Extreme and malformed amounts, dates, ids, reasons and entry numbers, and repeated JSON names.
- A ledger that's empty, cut short, linked, piped or given as the account file, and a full disk for
  the output. 60 commands at once, half of them repeats, and 25 returns that were sent a kill.
- 100,000 invoices on one day, one check that names them all, 100,000 installments under a daily
  fee, and 730,000 late fees. No command took 4 seconds, and times grew in step with the input.
- README.md's commands, and the library from another project, up to 9999-12-31.

## 2027-01-07, second review, at e39ec42
**No bug was found.** This one looked where the first didn't, and its eight points still stand.

### For the owner to decide
Each of these was seen, and exits with 0 and no warning. The terms and A are as above. Invoice B is
1,500.00, issued 01-15 and due 02-14, with 2% off by 01-25. P is 980.00, received 01-10, and Q is
1,470.00, received 01-24. Neither names an invoice.

9. **Advice can put a new fee in the place of a waived one.** Post A, B, P and Q, return P on 02-24,
   and waive the late fee of 25.45 on B. Then advise that Q names B. That fee and its waiver are
   reversed, and a late fee of 25.00 on A is owed for the same bounce. A customer who was told that
   the late fee was forgiven is billed one. Should the report say that a waiver has lapsed?
10. **A ledger doesn't know whose it is.** Another customer's file, with B, Q and the same terms,
    posts to the ledger that holds A, and 1,000.00 of their check pays A. That can't be undone. And
    `post` with a mistyped ledger name starts a new ledger if the file has terms, so Q sits there
    while B draws a fee of 32.50 in the real one. Should both files name the customer, and should
    `post` say when it starts a ledger?
11. **The clerk's delay is charged to the customer.** Post B and Q through 01-31, which settles B
    with its discount. Post the forgotten A on 02-24. Q moves to A, so B loses its 30.00 discount
    and draws a fee of 25.45, though nothing bounced. The reasons say only that Q "now goes
    elsewhere". Should an invoice that's posted late take money that's already applied?
12. **A year that's too late is accepted in a due date or a deadline.** A, typed with 2052 for 2025
    in both, and paid with 980.00 on 06-30, gets its discount and no late fee. It can't be amended.
    Should those two dates have a limit, as the date of issue has?
13. **`1.470` is read as 1.47,** though README.md allows two decimal places. That's how much of
    Europe writes 1,470, and the payment can't be amended. Should a third place be refused even if
    it's 0?
14. **The bank's reason is never printed for a return that draws no fee.** Return P, redeposit it,
    and return that with `--reason "account closed"`. The words are saved, but neither the report
    nor `show` gives them, so a clerk may present the check again. Should `show` print them?
15. **`"pays": []` doesn't free a redeposit from the lines that it follows.** The advice is accepted
    and changes nothing. NOTES.md implies that, but README.md says that it takes a remittance away.
    Should `remit` say so, or refuse?
16. **Terms that are edited in a saved ledger load, if no entry depends on them yet.** Post A
    through 01-31, change the flat fee to 100.00 in the file, and 02-07 charges 115.00. This is like
    8. Should a ledger carry a checksum?

### What was tried
- The printed text, in 1,000 random stories with 54,000 commands. After each call, a copy of the
  books that was kept from the reports alone matched `show`, and the printed entries added up to the
  printed debts. Half of the stories were entered again in another order, with the same balances.
- 2,053 saved ledgers, each with one value changed, removed or doubled. None panicked. The 55 that
  loaded had the same totals, and each loaded again after two more returns.
- A save that's cut off by a limit on file size, a refused first posting, file modes, a hard link,
  closed standard streams, and 40 commands that start one ledger at once, half through a link.
- Files with a byte-order mark, CRLF, UTF-16 or Latin-1, `null` in place of a list, amounts as
  strings or with exponents, and a ledger that another tool had reformatted.
- Slips in the arguments, ids that look like options, and today's date in the furthest time zones.
- The library: a trial return on a copy, the years 0000 to 0999, and ten years of daily postings
  with 73 returns and redeposits. Those 3,796 calls took 31 seconds in all.
