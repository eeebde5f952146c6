// Entries, reasons and balances as text for a clerk.
import printf
import unicode
import ./balances { Balances, DebtBalance, PaymentBalance }
import ./books { DebtId }
import ./items { Item }
import ./journal { Entry }
import ./ledger { Ledger, Report }
import ./reasons { LostMoney, Overdue, Reason }

// Leaves out the debts and payments that are closed and didn't change.
pub fn of_report(report: Report) -> Text {
  before = report.before
  after = report.after
  join_sections([
    entry_table(report.entries),
    reason_list(report.entries),
    debt_table(after.debts, before.debts),
    payment_table(after.payments, before.payments),
    line_table(after.payments, before.payments),
    "As of {after.as_of}: {after.owed} owed (was {before.owed}), "
      + "{after.unapplied} unapplied (was {before.unapplied}).\n",
  ])
}

pub fn of_ledger(ledger: Ledger) -> Text {
  now = ledger.balances
  join_sections([
    entry_table(ledger.journal.entries),
    reason_list(ledger.journal.entries),
    debt_table(now.debts, before: []),
    payment_table(now.payments, before: []),
    line_table(now.payments, before: []),
    "As of {now.as_of}: {now.owed} owed, {now.unapplied} unapplied.\n",
  ])
}

fn join_sections(sections: [Text]) -> Text {
  sections.filter(each => not each.is_empty()).join("\n")
}

fn titled_table(titles: List<Text>, rows: [List<Text>], alignments: [unicode.Align]) -> Text {
  if rows.is_empty() { "" } else { unicode.format_table([titles] + rows, alignments) }
}

fn entry_table(entries: [Entry]) -> Text {
  rows = entries.map(entry => {
    (amount, what) = if entry.reverses is some(number) {
      ("-{entry.amount}", "reverses {number}: {item_name(entry.item)}")
    } else {
      ("{entry.amount}", item_name(entry.item))
    }

    row: List<Text> = ["{entry.number}", "{entry.issued}", "{entry.date}", amount, what]
    row
  })

  titled_table(["Entry", "Issued", "Dated", "Amount", "For"], rows, [:right, :left, :left, :right])
}

fn item_name(item: Item) -> Text {
  match item {
    :debt(debt) => debt_name(debt)
    :receipt(payment) => "payment {payment}"
    :application(payment, debt) => "{payment} applied to {debt_name(debt)}"
    :discount(invoice) => "discount on {invoice}"
    :waiver(fee) => "waiver of {debt_name(fee)}"
  }
}

fn debt_name(debt: DebtId) -> Text {
  match debt {
    :invoice(invoice) => "invoice {invoice}"
    :late_fee(invoice, date) => "late fee of {date} on {invoice}"
    :return_fee(payment) => "return fee on {payment}"
  }
}

fn reason_list(entries: [Entry]) -> Text {
  var text = ""
  for entry in entries {
    reason = entry.reason else continue
    verb = if reason is :waived(_) {
      "credits {entry.amount} as the"
    } else if entry.reverses is none {
      "charges {entry.amount} as the"
    } else {
      "takes back the {entry.amount}"
    }

    heading = "Entry {entry.number} {verb} {item_name(entry.item)}:"
    text.add("{printf.replace_control_chars(heading)}\n")
    for sentence in sentences(reason) { text.add("  {printf.replace_control_chars(sentence)}\n") }
  }

  text
}

fn sentences(reason: Reason) -> List<Text> {
  match reason {
    :overdue(late) => [
      "It was due on {late.due}, and {late.unpaid} was still unpaid. The fee is {fee_formula(late)}.",
    ] + late.lost.map(lost => lost_sentence(lost, "before this fee"))
    :missed_discount(missed) => [
      "Good money covered {missed.paid} of the {missed.needed} needed by {missed.deadline}.",
    ] + missed.lost.map(lost => lost_sentence(lost, "in time"))
    :returned(notice) => [
      "The bank returned it unpaid on {notice.date}{aside(notice.bank_reason)}.",
    ]
    :waived(waiver) => ["The clerk waived it on {waiver.date}{aside(waiver.clerk_reason)}."]
  }
}

// The bank's or the clerk's words, if they said anything.
fn aside(reason: Text?) -> Text {
  if reason is some(words) and not unicode.trim(words).is_empty() { " ({words})" } else { "" }
}

fn fee_formula(late: Overdue) -> Text {
  share = "{late.percent.text().without_trailing_zeros()}% of that"
  if late.percent == 0 {
    "{late.flat}"
  } else if late.flat == 0 {
    share
  } else {
    "{late.flat} plus {share}"
  }
}

fn lost_sentence(lost: LostMoney, when: Str) -> Text {
  fate = if lost.was_returned { "that payment was returned" } else { "now goes elsewhere" }
  "{lost.amount} of {lost.payment} had reached it {when}, but {fate}."
}

fn debt_table(debts: [DebtBalance], before: [DebtBalance]) -> Text {
  earlier = Map.of(before, each => (each.debt, each))
  rows = debts.filter_map(each => {
    was = earlier.get(each.debt)
    if each.owed == 0 and was == each { return none }

    var notes = List<Text>()
    if each.owed > 0 and was is some(closed) and closed.owed == 0 { notes.push("reopened") }
    if each.waived > 0 { notes.push("waived") }
    if each.days_overdue > 0 {
      notes.push("{each.days_overdue.with_noun("day", "days")} overdue")
    }

    row: List<Text> = [
      debt_name(each.debt),
      "{each.due}",
      "{each.amount}",
      "{each.discount}",
      "{each.paid}",
      "{each.owed}",
      notes.join(", "),
    ]
    row
  })

  titled_table(["Debt", "Due", "Amount", "Discount", "Paid", "Owed"], rows, [
    :left,
    :left,
    :right,
    :right,
    :right,
    :right,
  ])
}

fn payment_table(payments: [PaymentBalance], before: [PaymentBalance]) -> Text {
  earlier = Map.of(before, each => (each.payment, each))
  rows = payments.filter_map(each => {
    if each.unapplied == 0 and earlier.get(each.payment) == each { return none }

    note = if each.returned is some(date) { "returned {date}{aside(each.bank_reason)}" } else { "" }
    row: List<Text> = [
      "{each.payment}",
      "{each.amount}",
      "{each.applied}",
      "{each.unapplied}",
      note,
    ]
    row
  })

  titled_table(["Payment", "Amount", "Applied", "Unapplied"], rows, [:left, :right, :right, :right])
}

// The lines of each payment whose lines, or what they took, changed.
fn line_table(payments: [PaymentBalance], before: [PaymentBalance]) -> Text {
  earlier =
    Map.of(before.filter(each => not each.pays.is_empty()), each => (each.payment, each.pays))
  var rows = List<List<Text>>()
  for each in payments {
    if each.pays == (earlier.get(each.payment) else []) { continue }
    if each.pays.is_empty() { rows.push(["{each.payment}", "no invoice"]) }
    for line in each.pays {
      amount = if line.amount is some(named) { "{named}" } else { "" }
      rows.push(["{each.payment}", "invoice {line.invoice}", amount, "{line.took}"])
    }
  }

  titled_table(["Payment", "Names", "Amount", "Took"], rows, [:left, :left, :right, :right])
}
