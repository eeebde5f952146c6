#!/bin/sh
# Adds the library to another project, and uses it from there. It runs in an empty folder.
set -eu

library=$(cd "$(dirname "$0")/.." && pwd)
stet new user tool empty
cd user
stet add "$library" acme/bounce

cat > src/main.stet <<'END'
import acme/bounce { Advice, Invoice, Ledger, Payment, Problem, RemittanceLine, Return, Terms }
import time { Date }

fn main() {
  date = Date { year: 2025, month: 3, day: 1 }
  var ledger = Ledger.new(Terms { return_fee: 25 }, date)
  invoice = Invoice { id: "A", issued: date, due: date, amount: 200 }
  _ = ledger.post([invoice], [Payment { id: "P", received: date, amount: 200 }], date)
  notice = Return { payment: "P", date }
  Console.print(bounce.report_text(ledger.return_payment(notice)))
  _ = ledger.return_payment(notice) catch Problem(problem) { Console.print("{problem}") }
  Console.print(bounce.ledger_text(Ledger.load(ledger.save())))
  Console.print("{ledger.journal.entries.size} entries, {ledger.account.returns.size} return")
  advice = Advice { payment: "P", pays: [RemittanceLine { invoice: "A", amount: 50 }] }
  Console.print("its line took {ledger.remit([advice], date).after.payments[0].pays[0].took}")
  debts = ledger.waive(6, date, "goodwill").after.debts
  Console.print("{debts.filter(each => each.debt is :return_fee(_))[0].waived} waived")
  _ = ledger.waive(6, date) catch :already_waived(entry) { Console.print("{entry} was waived") }
}
END

stet run src/main.stet > out
grep -F '225.00 owed (was 0.00)' out
grep -F 'payment P was already returned on 2025-03-01' out
grep -F '225.00 owed, 0.00 unapplied.' out
grep -F '6 entries, 1 return' out
grep -F 'its line took 0.00' out
grep -F '25.00 waived' out
grep -F '6 was waived' out
