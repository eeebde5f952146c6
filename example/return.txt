Entry  Issued      Dated         Amount  For
    9  2025-02-24  2025-01-02    -20.00  reverses 2: discount on INV-1
   10  2025-02-24  2025-01-10   -980.00  reverses 3: payment CHK-101
   11  2025-02-24  2025-01-10   -980.00  reverses 4: CHK-101 applied to invoice INV-1
   12  2025-02-24  2025-01-15    -30.00  reverses 6: discount on INV-2
   13  2025-02-24  2025-01-24  -1470.00  reverses 8: CHK-102 applied to invoice INV-2
   14  2025-02-24  2025-01-24   1000.00  CHK-102 applied to invoice INV-1
   15  2025-02-24  2025-01-24    470.00  CHK-102 applied to invoice INV-2
   16  2025-02-24  2025-02-20     25.45  late fee of 2025-02-20 on INV-2
   17  2025-02-24  2025-02-24     25.00  return fee on CHK-101

Entry 9 takes back the 20.00 discount on INV-1:
  Good money covered 0.00 of the 980.00 needed by 2025-01-12.
  980.00 of CHK-101 had reached it in time, but that payment was returned.
Entry 12 takes back the 30.00 discount on INV-2:
  Good money covered 470.00 of the 1470.00 needed by 2025-01-25.
  1000.00 of CHK-102 had reached it in time, but now goes elsewhere.
Entry 16 charges 25.45 as the late fee of 2025-02-20 on INV-2:
  It was due on 2025-02-14, and 1030.00 was still unpaid. The fee is 10.00 plus 1.5% of that.
  1000.00 of CHK-102 had reached it before this fee, but now goes elsewhere.
Entry 17 charges 25.00 as the return fee on CHK-101:
  The bank returned it unpaid on 2025-02-24 (insufficient funds).

Debt                             Due          Amount  Discount     Paid     Owed
invoice INV-1                    2025-02-01  1000.00      0.00  1000.00     0.00
invoice INV-2                    2025-02-14  1500.00      0.00   470.00  1030.00  reopened, 10 days overdue
late fee of 2025-02-20 on INV-2  2025-02-20    25.45      0.00     0.00    25.45  4 days overdue
return fee on CHK-101            2025-02-24    25.00      0.00     0.00    25.00

Payment  Amount  Applied  Unapplied
CHK-101  980.00     0.00       0.00  returned 2025-02-24 (insufficient funds)

As of 2025-02-24: 1080.45 owed (was 0.00), 0.00 unapplied (was 0.00).
