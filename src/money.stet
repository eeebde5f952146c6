// Exact amounts of money, and percentages of them.

pub type Money = Decimal(2)
pub type NonNegative = Money where it >= 0, "can't be negative"
pub type Positive = Money where it > 0, "must be more than 0"

pub type Rate = Decimal(4)
pub type Percent = Rate where 0 <= it <= 100, "must be 0 to 100"

const units_in_100_percent = 1_000_000

// A total or a fee doesn't fit in Money.
pub data TooLarge {}

// Whether `cents` is the nearest to that percentage of `whole_cents`, with half a cent rounded up.
pub spec fn is_share(cents: Int, whole_cents: Int, percent: Percent) -> Bool {
  millionths = whole_cents * percent.units
  cents * 1_000_000 - 500_000 <= millionths < cents * 1_000_000 + 500_000
}

pub fn percent_of(amount: NonNegative, percent: Percent) -> NonNegative {
  claim is_share(result.units, amount.units, percent)
  claim result <= amount

  cents = amount.units.mul_div(percent.units, units_in_100_percent, :half_up)
    else panic("a share is no more than the whole")
  Money.units(cents)
}

pub fn add(a: NonNegative, b: NonNegative) -> NonNegative {
  claim if succeeds { result == a + b }

  Money.checked_add(a, b) else fail TooLarge {}
}

expect percent_of(123.45, 2) == 2.47
expect percent_of(0.25, 2) == 0.01
expect percent_of(0.24, 2) == 0
expect percent_of(Money.units(Int.max_value()), 100).units == Int.max_value()
expect add(Money.units(Int.max_value()), 0.01) fails TooLarge {}
