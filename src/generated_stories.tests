// Rules that have to hold after each call of any story that's generated.
import time { Date }
import ./balances { Balances }
import ./journal { Entry }
import ./ledger { Ledger, Report }
import ./statement
import ./terms { Terms }
import ./testing/auditors { audit_each_call, audit_figures, audit_reasons }
import ./testing/model { Cents, Rules, Wait }
import ./testing/player { entry_for, play }
import ./testing/stories { Arrears, Check, Choice, Pause, Pick, Step, Story, Wishes }

test "after each call, the entries pass an audit and the books match the model" (story: Story) {
  set_time_limit(120s)
  audit_each_call(story)
}

test "an account in arrears passes the audit and matches the model" (arrears: Arrears) {
  set_time_limit(120s)
  audit_each_call(arrears.story())
}

test "an account that's given advice passes the audit and matches the model" (
  arrears: Arrears,
  wishes: [Wishes; 4],
) {
  set_time_limit(120s)
  audit_each_call(arrears.advised(wishes))
}

test "an account whose waived fees change passes the audit and matches the model" (
  arrears: Arrears,
  choices: [Choice; 3],
  late: Check,
) {
  set_time_limit(120s)
  audit_each_call(arrears.forgiven(choices, late))
}

test "a waiver never leaves the customer worse off on any debt" (arrears: Arrears, which: Choice) {
  set_time_limit(120s)
  var text = ""
  _ = play(arrears.story(), (ledger, _, _) => { text = ledger.save() })
  var ledger = Ledger.load(text)
  fees = ledger.balances.debts.filter(each => each.debt is not :invoice(_) and each.waived == 0)
  if fees.is_empty() { return }

  fee = fees[which % fees.size]
  report = ledger.waive(entry_for(ledger, stories.name_of(fee.debt)), ledger.account.as_of)
  Report { entries, before, after } = take report
  expect after.owed - after.unapplied <= before.owed - before.unapplied - fee.amount
  for now in after.debts {
    expect before.debts.any(was => {
      was.debt == now.debt
        and now.amount <= was.amount
        and now.discount >= was.discount
        and now.owed <= was.owed
    })
  }

  expect entries.all(entry => entry.item != :debt(fee.debt))
  if fee.paid == 0 {
    expect entries.map(entry => entry.item) == [:waiver(fee.debt)]
  }
}

test "a check draws one return fee, however often it's deposited and fails" (story: Story) {
  set_time_limit(120s)

  // Whatever else happens, the story ends with a check that fails three times.
  deposit = Step.post(0, [], [Check { days_ago: 0, cents: 9 }])
  failures: List<Step> = [
    :bounce(0, 1),
    :redeposit(0, 1, none, []),
    :bounce(0, 1),
    :redeposit(0, 0, none, []),
    :bounce(0, 2),
  ]
  steps = story.steps.first_items(10) + [deposit] + failures
  _ = play(Story { ..story, steps }, (ledger, _, facts) => {
    failed_checks =
      facts.deposits.count(each => each.again is none and each.returned_on is not none)
    fees = ledger.journal.entries.filter(entry => entry.item is :debt(:return_fee(_)))
    expect fees.sum(entry => entry.amount.units) == failed_checks * story.rules.return_fee
  })
}

data Retry { which: Pick, after: Pause, mistyped: Cents?, fails_after: Wait? }

test "a check is credited at most once, however it's redeposited" (
  rules: Rules,
  retries: [Retry; 6],
) {
  set_time_limit(120s)
  var steps: List<Step> = [:post(0, [], [Check { days_ago: 0, cents: 9 }]), :bounce(0, 1)]
  for retry in retries {
    steps.push(:redeposit(retry.which, retry.after, retry.mistyped, []))
    if retry.fails_after is some(days) { steps.push(:bounce(0, days)) }
  }

  _ = play(Story { rules, steps }, (ledger, _, _) => {
    credited = ledger.balances.payments.sum(each => each.applied + each.unapplied)
    expect credited == 0 or credited == 0.09
  })
}

test "the figures in each reason justify its charge" (story: Story) {
  set_time_limit(120s)
  audit_figures(story)
}

test "reasons hold up as waived fees change" (arrears: Arrears, choices: [Choice; 3], late: Check) {
  set_time_limit(120s)
  story = arrears.forgiven(choices, late)
  audit_figures(story)
  audit_reasons(story)
}

test "reasons agree with the entries, and name moved money once for an invoice's fees" (
  arrears: Arrears,
) {
  set_time_limit(120s)
  audit_reasons(arrears.story())
}

test "after advice, each fee that lost money names some" (arrears: Arrears, wishes: [Wishes; 4]) {
  set_time_limit(120s)
  audit_reasons(arrears.advised(wishes))
}

// The last day on which a payment for the entry's invoice counts as in time.
fn last_day_in_time(entry: Entry, terms: Terms) -> Date? {
  match try entry.reason {
    :overdue(late) => late.due.plus_days(terms.late_fee.grace_days)
    :missed_discount(missed) => missed.deadline
    :returned(_) | :waived(_) => none
  }
}

test "a statement only says that a payment came in time if it did" (story: Story) {
  set_time_limit(120s)
  _ = play(story, (ledger, report, _) => {
    empty = Balances { as_of: ledger.account.as_of }
    for entry in report.entries {
      last_day = last_day_in_time(entry, ledger.account.terms) else continue
      text = statement.of_report(Report { entries: [entry], before: empty, after: empty })
      for id, each in ledger.account.payments {
        if text.contains(" of {id} had reached it in time") { expect each.received <= last_day }
      }
    }
  })
}
