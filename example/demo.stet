// Uses the library without the command.
import bounce { Invoice, LateFee, Ledger, Payment, Return, Terms }
import time { Date }

fn march(day: Int) -> Date { Date.of(2025, 3, day) else panic("March has that day") }

fn main() {
  var ledger = Ledger.new(Terms { late_fee: LateFee { percent: 1.5 }, return_fee: 25 }, march(1))
  invoice = Invoice { id: "INV-1", issued: march(1), due: march(10), amount: 200 }
  check = Payment { id: "CHK-7", received: march(8), amount: 200 }
  _ = ledger.post([invoice], [check], march(8))

  report = ledger.return_payment(Return { payment: "CHK-7", date: march(28) })
  Console.print("{report.entries.size} new entries, and {report.after.owed} owed")
}
