// Short ways for tests to write their inputs.
import time { Date }
import ../account {
  Advice, Discount, Invoice, InvoiceId, Payment, PaymentId, RemittanceLine, Return,
}
import ../money { Positive }

// Day 1 is 2025-01-01.
pub fn day(number: Int) -> Date {
  Date { year: 2025, month: 1, day: 1 }.plus_days(number - 1) else panic("tests use nearby days")
}

// An invoice that's due 30 days after it's issued.
pub fn invoice(id: InvoiceId, issued: Int, amount: Positive) -> Invoice {
  Invoice { id, issued: day(issued), due: day(issued + 30), amount }
}

// The same, with 2% off if it's paid within 10 days.
pub fn discounted(id: InvoiceId, issued: Int, amount: Positive) -> Invoice {
  Invoice {
    ..invoice(id, issued, amount),
    discount: Discount { percent: 2, deadline: day(issued + 10) },
  }
}

pub fn payment(id: PaymentId, received: Int, amount: Positive) -> Payment {
  Payment { id, received: day(received), amount }
}

pub fn line(id: InvoiceId, amount: Positive? = none) -> RemittanceLine {
  RemittanceLine { invoice: id, amount }
}

pub fn naming(check: Payment, pays: [RemittanceLine]) -> Payment { Payment { ..check, pays } }

pub fn advice(id: PaymentId, pays: [RemittanceLine]) -> Advice { Advice { payment: id, pays } }

pub fn redeposit(id: PaymentId, received: Int, amount: Positive, original: PaymentId) -> Payment {
  Payment { id, received: day(received), amount, redeposit_of: original }
}

pub fn notice(id: PaymentId, date: Int) -> Return { Return { payment: id, date: day(date) } }

// All that Unicode calls White_Space.
pub const spaces =
  "\t\n\u{b}\u{c}\r \u{85}\u{a0}\u{1680}\u{2000}\u{2001}\u{2002}\u{2003}\u{2004}\u{2005}"
    + "\u{2006}\u{2007}\u{2008}\u{2009}\u{200a}\u{2028}\u{2029}\u{202f}\u{205f}\u{3000}"
