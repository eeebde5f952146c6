// The terms that apply to a customer's whole account.
// A new amount in these has to be listed in clerk_files.stet too, or 1.470 is read as 1.47.
import json { Json }
import time { Date }
import ./money { NonNegative, Percent, Positive }

// One way to choose which of two debts is paid first.
pub type Priority =
  | invoices_first
  | late_fees_first
  | return_fees_first
  | oldest_first
  | newest_first
  | earliest_due_first

pub type GraceDays = Int where it >= 0, "can't be negative"
pub type RepeatDays = Int where it >= 1, "must be at least 1"

// A late fee is `flat` plus `percent` of what's unpaid on the invoice. By default there's none.
pub data LateFee is Json {
  grace_days: GraceDays = 0,
  flat: NonNegative = 0,
  percent: Percent = 0,
  repeat_days: RepeatDays? = none,
}

pub data Terms is Json {
  // Each priority settles the ties that the earlier ones leave.
  pay_order: List<Priority> = [],
  late_fee: LateFee = LateFee {},
  return_fee: NonNegative = 0,
}

// A fee can fall on the day after the grace period, and then only at each repeat.
pub spec fn LateFee.can_fall_on(self, date: Date, due: Date) -> Bool {
  since = date.day_number() - (due.day_number() + @grace_days + 1)
  since == 0 or (since > 0 and @repeat_days is some(days) and since % days == 0)
}

// The day after the grace period ends, or none if that's beyond the calendar.
internal fn LateFee.first_date(self, due: Date) -> Date? {
  claim if result is some(date) { @can_fall_on(date, due) }

  (try due.plus_days(@grace_days)).plus_days(1)
}

internal fn LateFee.next_date(self, previous: Date) -> Date? {
  claim if result is some(date) {
    date > previous and every due: Date {
      if @can_fall_on(previous, due) { @can_fall_on(date, due) }
    }
  }

  previous.plus_days(try @repeat_days)
}

// Returns none if there's nothing to charge.
internal fn LateFee.amount_on(self, unpaid: NonNegative) -> Positive? {
  // A settled invoice never draws a fee, even a flat one.
  claim if succeeds and unpaid == 0 { result is none }
  claim if succeeds and result is some(fee) {
    money.is_share(fee.units - @flat.units, unpaid.units, @percent)
  }

  if unpaid == 0 { return none }
  fee = money.add(@flat, money.percent_of(unpaid, @percent))
  if fee > 0 { fee } else { none }
}
