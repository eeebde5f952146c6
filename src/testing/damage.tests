// Ways to make a saved entry impossible, while the entries still add up.
import time { Date }
import ../journal { Entry }
import ../money { Money }
import ../reasons { LostMoney, Reason }
import ./samples { day, notice }

pub type Damage =
  | issued_early
  | issued_late
  | unknown_return
  | other_kind_of_reason
  | wrong_date
  | wrong_terms
  | too_little
  | too_much
  | lost_unknown_payment
  | lost_nothing
  | lost_too_much

const most = Money.units(Int.max_value())

fn next_day(date: Date) -> Date { day(date.day_of_year() + 1) }

// Leaves the entry as it is if it lacks the part to damage.
pub fn damaged(entries: [Entry], at: Int, damage: Damage, as_of: Date) -> Entry {
  var entry = entries[at]
  earliest = max(entry.date, entries.get(at - 1)?.issued else entry.date)
  match damage {
    :issued_early => entry.issued = day(earliest.day_of_year() - 1)
    :issued_late => entry.issued = next_day(entries.get(at + 1)?.issued else as_of)
    :unknown_return => entry.after_return_of = "nobody"
    else => if edit entry.reason is some(reason) { damage_reason(edit reason, damage) }
  }

  entry
}

fn damage_reason(edit reason: Reason, damage: Damage) {
  if damage is :other_kind_of_reason {
    reason = :returned(notice("P0", 1))
    return
  }

  match edit reason {
    :overdue(late) => match damage {
      :wrong_date => late.due = next_day(late.due)
      :wrong_terms => late.flat += 0.01
      :too_little => late.unpaid = -late.unpaid
      :too_much => late.unpaid = most
      else => damage_lost(edit late.lost, damage)
    }
    :missed_discount(missed) => match damage {
      :wrong_date => missed.deadline = next_day(missed.deadline)
      :wrong_terms => missed.needed = most
      :too_little => missed.paid = -0.01
      :too_much => missed.paid = missed.needed
      else => damage_lost(edit missed.lost, damage)
    }
    :returned(returned) => if damage is :wrong_date { returned.date = next_day(returned.date) }
    :waived(waiver) => if damage is :wrong_date { waiver.date = next_day(waiver.date) }
  }
}

fn damage_lost(edit lost: List<LostMoney>, damage: Damage) {
  cent = LostMoney { payment: "P0", amount: 0.01, was_returned: false }
  lost.push(match damage {
    :lost_unknown_payment => LostMoney { ..cent, payment: "nobody" }
    :lost_nothing => LostMoney { ..cent, amount: 0 }
    else => LostMoney { ..cent, amount: most }
  })
}
