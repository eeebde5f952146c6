// Short ways for tests to write their inputs, and the ledgers that worked examples start from.
import time { Date }
import ../inputs {
  Advice, Discount, Invoice, InvoiceId, Payment, PaymentId, RemittanceLine, Return,
}
import ../ledger { Ledger }
import ../money { Positive }
import ../terms { LateFee, Priority, Terms }

// Day 1 is 2025-01-01.
pub fn day(number: Int) -> Date {
  Date { year: 2025, month: 1, day: 1 }.plus_days(number - 1) else panic("tests use nearby days")
}

pub fn date_of(text: Str) -> Date { Date.parse(text) else panic("tests use real dates") }

// An invoice that's due 30 days after it's issued.
pub fn invoice(id: InvoiceId, issued: Int, amount: Positive) -> Invoice {
  Invoice { id, issued: day(issued), due: day(issued + 30), amount }
}

// The same, with 2% off if it's paid within 10 days.
pub fn discounted(id: InvoiceId, issued: Int, amount: Positive) -> Invoice {
  Invoice {
    ..invoice(id, issued, amount),
    discount: Discount { percent: 2, deadline: day(issued + 10) },
  }
}

pub fn payment(id: PaymentId, received: Int, amount: Positive) -> Payment {
  Payment { id, received: day(received), amount }
}

pub fn line(id: InvoiceId, amount: Positive? = none) -> RemittanceLine {
  RemittanceLine { invoice: id, amount }
}

pub fn naming(check: Payment, pays: [RemittanceLine]) -> Payment { Payment { ..check, pays } }

pub fn advice(id: PaymentId, pays: [RemittanceLine]) -> Advice { Advice { payment: id, pays } }

pub fn redeposit(id: PaymentId, received: Int, amount: Positive, original: PaymentId) -> Payment {
  Payment { id, received: day(received), amount, redeposit_of: original }
}

pub fn notice(id: PaymentId, date: Int) -> Return { Return { payment: id, date: day(date) } }

// The usual account has these terms, the invoices A and B, and often the checks P and Q.
pub const usual_terms = Terms {
  pay_order: [:oldest_first],
  late_fee: LateFee { grace_days: 5, flat: 10, percent: 1.5, repeat_days: 30 },
  return_fee: 25,
}

pub const invoice_a = discounted("A", 2, 1000)
pub const invoice_b = discounted("B", 15, 1500)

// P is just enough for A, in time for its discount, and Q is the same for B.
pub fn check_p(pays: [RemittanceLine] = []) -> Payment { naming(payment("P", 10, 980), pays) }
pub fn check_q(pays: [RemittanceLine] = []) -> Payment { naming(payment("Q", 24, 1470), pays) }

// The usual account with these payments, posted through day 31.
pub fn posted(payments: [Payment], order: Priority = :oldest_first) -> Ledger {
  var ledger = Ledger.new(Terms { ..usual_terms, pay_order: [order] }, day(31))
  _ = ledger.post([invoice_a, invoice_b], payments, day(31))
  ledger
}

// Another account: P pays A in time for its discount, Q does the same for B, and R pays C.
pub fn three_invoices() -> Ledger {
  var ledger = Ledger.new(Terms { late_fee: LateFee { percent: 1 }, return_fee: 25 }, day(1))
  invoices = [discounted("A", 1, 100), discounted("B", 15, 100), invoice("C", 20, 100)]
  payments = [payment("P", 10, 98), payment("Q", 24, 98), payment("R", 48, 100)]
  _ = ledger.post(invoices, payments, day(55))
  ledger
}

// All that Unicode calls White_Space.
pub const spaces =
  "\t\n\u{b}\u{c}\r \u{85}\u{a0}\u{1680}\u{2000}\u{2001}\u{2002}\u{2003}\u{2004}\u{2005}"
    + "\u{2006}\u{2007}\u{2008}\u{2009}\u{200a}\u{2028}\u{2029}\u{202f}\u{205f}\u{3000}"
