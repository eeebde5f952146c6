// The terms that apply to a customer's whole account.
import json { Json }

// One way to choose which of two debts is paid first.
pub type Priority =
  | invoices_first
  | late_fees_first
  | return_fees_first
  | oldest_first
  | newest_first
  | earliest_due_first

pub data Terms is Json {
  // Each priority settles the ties that the earlier ones leave.
  pay_order: List<Priority> = [],
}
