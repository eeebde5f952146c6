// Checks a story's entries and reasons by adding them up again, apart from the library's own sums.
import time { Date }
import ../balances { Balances }
import ../books { DebtId }
import ../inputs { InvoiceId, Payment, PaymentId, RemittanceLine }
import ../items { Item }
import ../journal { Entry }
import ../ledger { Ledger, Report }
import ../money { Money }
import ../reasons { LostMoney }
import ./model
import ./player { play }
import ./samples { day }
import ./stories { Story }

// After each call, audits the entries, and compares the books with the model.
pub fn audit_each_call(story: Story) {
  var reported = List<Entry>(), balances = Balances { as_of: day(stories.first_day) }
  _ = play(story, (ledger, report, facts) => {
    reported.extend(report.entries)
    expect reported == ledger.journal.entries
    expect report.before == balances and report.after == ledger.balances
    balances = report.after
    audit_totals(ledger)
    audit_lines(ledger)
    audit_waivers(ledger, facts.forgiven)
    outcome = model.outcome(facts)
    expect stories.rows_of(ledger.books) == outcome
    for at, balance in balances.payments {
      lines =
        balance.pays.map(each => RemittanceLine { invoice: each.invoice, amount: each.amount })
      expect lines == model.governing(facts.deposits, at).map(stories.line_of)
      for each in balance.pays {
        took = "{balance.payment}'s line for {each.invoice} took "
        expect outcome.filter_map(text => text.strip_prefix(took)?.to_int()).sum()
          == each.took.units
      }
    }
  })
}

// Checks the rules from the entries alone, as an auditor would.
fn audit_totals(ledger: Ledger) {
  entries = ledger.journal.entries
  var net = Map<Item, Int>()
  for entry in entries {
    if entry.reverses is some(number) {
      original = entries[number - 1]
      expect number < entry.number and original.reverses is none
      expect (original.item, original.date, original.amount)
        == (entry.item, entry.date, entry.amount)
    }

    net.get_or_insert(entry.item, 0) += if entry.reverses is none {
      entry.amount.units
    } else {
      -entry.amount.units
    }
  }

  for each in ledger.balances.payments {
    applied = net
      .map((item, cents) => if item is :application(id, _) and id == each.payment {
        cents
      } else {
        0
      })
      .sum()
    received = net.get(:receipt(each.payment)) else 0
    expect received == if each.returned is none { each.amount.units } else { 0 }
    expect applied == each.applied.units and applied + each.unapplied.units == received
    fees = entries.count(entry => entry.item == :debt(:return_fee(each.payment)))
    is_first_failure =
      each.returned is not none and ledger.account.payments[each.payment].redeposit_of is none
    expect fees == if is_first_failure and ledger.account.terms.return_fee > 0 { 1 } else { 0 }
  }

  for each in ledger.balances.debts {
    paid = net
      .map((item, cents) => if item is :application(_, id) and id == each.debt { cents } else { 0 })
      .sum()
    discount = if each.debt is :invoice(id) { net.get(:discount(id)) else 0 } else { 0 }
    expect paid == each.paid.units and discount == each.discount.units
    waived = net.get(:waiver(each.debt)) else 0
    expect waived == each.waived.units
    expect net[:debt(each.debt)] == paid + discount + waived + each.owed.units
  }

  balance = net.map((item, cents) => match item {
    :debt(_) => cents
    :receipt(_) | :discount(_) | :waiver(_) => -cents
    :application(_, _) => 0
  })

  expect balance.sum() == ledger.balances.owed.units - ledger.balances.unapplied.units
}

// Checks from the entries that each good payment went where the customer asked.
fn audit_lines(ledger: Ledger) {
  entries = ledger.journal.entries
  for balance in ledger.balances.payments.filter(each => each.returned is none) {
    received = ledger.account.payments[balance.payment].received
    gave = balance.pays.map(each => {
      entered_by(entries, each.invoice, received).get(balance.payment) else 0
    })

    for at, each in balance.pays {
      debt = ledger.balances.debts.first_where(debt => debt.debt == :invoice(each.invoice))
        else panic("a line names a posted invoice")
      paid = entered_by(entries, each.invoice, received).values().sum()
      if paid + debt.discount == debt.amount { continue }
      expect if each.amount is some(amount) {
        gave[at] >= amount
      } else {
        gave.sum() == balance.amount
      }
    }
  }
}

// Checks that the entries forgive all of each fee that the clerk named, and nothing else.
fn audit_waivers(ledger: Ledger, forgiven: [Text]) {
  var unforgiven = Map<DebtId, Money>()
  for entry in ledger.journal.entries {
    amount = if entry.reverses is none { entry.amount } else { -entry.amount }
    if entry.item is :debt(id) and forgiven.has(stories.name_of(id)) {
      unforgiven.get_or_insert(id, 0) += amount
    }

    if entry.item is :waiver(id) {
      expect forgiven.has(stories.name_of(id))
      unforgiven.get_or_insert(id, 0) -= amount
    }
  }

  expect unforgiven.all((_, amount) => amount == 0)
}

// Checks that the figures in each reason justify its entry.
pub fn audit_figures(story: Story) {
  _ = play(story, (_, report, _) => {
    for entry in report.entries {
      reason = entry.reason else continue
      match reason {
        :overdue(late) => {
          expect late.unpaid > 0
            and entry.date.day_of_year() > late.due.day_of_year() + story.rules.grace
          expect entry.amount.units
            == story.rules.flat + (late.unpaid.units * story.rules.percent + 50) / 100
        }
        :missed_discount(missed) => {
          expect missed.paid < missed.needed
          expect missed.paid + missed.lost.sum(each => each.amount) >= missed.needed
        }
        :returned(returned) => {
          expect entry.item == :debt(:return_fee(returned.payment)) and entry.date == returned.date
        }
        :waived(waiver) => {
          expect entry.item == :waiver(waiver.fee)
          expect waiver.clerk_reason == stories.name_of(waiver.fee)
        }
      }
    }
  })
}

// Checks that each reason has the amounts that the entries give, and names the money that it
// should.
pub fn audit_reasons(story: Story) {
  var held = List<Payment>()
  _ = play(story, (ledger, report, _) => {
    is_advice = held.any(each => ledger.account.payments[each.id] != each)
    held = ledger.account.payments.values()
    var named = Set<(InvoiceId, PaymentId)>()
    for entry in report.entries {
      if entry.item is :debt(:late_fee(id, date)) and entry.reason is some(:overdue(late)) {
        eve = day(date.day_of_year() - 1)
        paid = entered_by(ledger.journal.entries, id, eve).values().sum()
        expect late.unpaid == ledger.account.invoices[id].amount - paid
        taken = taken_off(ledger, report, id, eve)
        news = taken.filter(each => each.was_returned or not named.has((id, each.payment)))
        if is_advice and news.is_empty() and not taken.is_empty() {
          expect late.lost.size == 1 and taken.has(late.lost[0])
        } else {
          expect late.lost.size == news.size and news.all(each => late.lost.has(each))
        }

        for each in news { named.add((id, each.payment)) }
      }

      if entry.item is :discount(id) and entry.reason is some(:missed_discount(missed)) {
        expect missed.paid == entered_by(ledger.journal.entries, id, missed.deadline).values().sum()
        taken = taken_off(ledger, report, id, missed.deadline)
        expect missed.lost.size == taken.size and taken.all(each => missed.lost.has(each))
      }
    }
  })
}

// What the entries, less their reversals, apply to the invoice from each payment by `last_day`.
fn entered_by(entries: [Entry], id: InvoiceId, last_day: Date) -> Map<PaymentId, Money> {
  var net = Map<PaymentId, Money>()
  for entry in entries {
    :application(from, :invoice(to)) = entry.item else continue
    if to != id or entry.date > last_day { continue }
    net.get_or_insert(from, 0) += if entry.reverses is none { entry.amount } else { -entry.amount }
  }

  net
}

// What the report's entries take off the invoice, of the money that had come by `last_day`.
fn taken_off(ledger: Ledger, report: Report, id: InvoiceId, last_day: Date) -> List<LostMoney> {
  entered_by(report.entries, id, last_day).filter_map((from, net) => {
    if net >= 0 { return none }
    LostMoney { payment: from, amount: -net, was_returned: ledger.account.returns.has(from) }
  })
}
