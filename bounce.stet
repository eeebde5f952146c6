// Unwinds a returned customer payment. Start at Ledger.

pub module

import ./src/account
import ./src/balances
import ./src/books
import ./src/inputs
import ./src/items
import ./src/journal
import ./src/ledger
import ./src/money
import ./src/problems
import ./src/reasons
import ./src/statement
import ./src/terms

pub type Ledger = ledger.Ledger

// What the clerk supplies.
pub type Account = account.Account
pub type Invoice = inputs.Invoice
pub type InvoiceId = inputs.InvoiceId
pub type Discount = inputs.Discount
pub type Payment = inputs.Payment
pub type PaymentId = inputs.PaymentId
pub type RemittanceLine = inputs.RemittanceLine
pub type Advice = inputs.Advice
pub type Return = inputs.Return
pub type Waiver = inputs.Waiver
pub type Terms = terms.Terms
pub type Priority = terms.Priority
pub type LateFee = terms.LateFee
pub type GraceDays = terms.GraceDays
pub type RepeatDays = terms.RepeatDays

// What comes back.
pub type Report = ledger.Report
pub type Journal = journal.Journal
pub type Entry = journal.Entry
pub type Item = items.Item
pub type DebtId = books.DebtId
pub type Reason = reasons.Reason
pub type Overdue = reasons.Overdue
pub type MissedDiscount = reasons.MissedDiscount
pub type LostMoney = reasons.LostMoney
pub type Balances = balances.Balances
pub type DebtBalance = balances.DebtBalance
pub type PaymentBalance = balances.PaymentBalance
pub type LineBalance = balances.LineBalance

// Amounts and percentages.
pub type Money = money.Money
pub type NonNegative = money.NonNegative
pub type Positive = money.Positive
pub type Rate = money.Rate
pub type Percent = money.Percent

// Failures.
pub type Problem = problems.Problem
pub type TooLarge = money.TooLarge
pub type Inconsistent = ledger.Inconsistent

// A statement of what one call changed.
pub fn report_text(report: Report) -> Text { statement.of_report(report) }

// A statement of every entry and balance.
pub fn ledger_text(ledger: Ledger) -> Text { statement.of_ledger(ledger) }
