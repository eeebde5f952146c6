Entry  Issued      Dated       Amount  For
   24  2025-02-25  2025-02-24   25.00  waiver of return fee on CHK-101

Entry 24 credits 25.00 as the waiver of return fee on CHK-101:
  The clerk waived it on 2025-02-25 (bank's error).

Debt                             Due          Amount  Discount  Paid     Owed
invoice INV-1                    2025-02-01  1000.00      0.00  0.00  1000.00  24 days overdue
late fee of 2025-02-07 on INV-1  2025-02-07    25.00      0.00  0.00    25.00  18 days overdue
return fee on CHK-101            2025-02-24    25.00      0.00  0.00     0.00  waived

As of 2025-02-25: 1025.00 owed (was 1050.00), 0.00 unapplied (was 0.00).
