// Ledgers that load as they were saved, and ones that are refused as damaged.
import ./money { TooLarge }
import ./testing/damage { Damage }
import ./testing/player { play }
import ./testing/samples { advice, day, invoice, line, notice, payment, redeposit, three_invoices }
import ./testing/stories { Arrears, Story }
import ./terms { LateFee }

test "a saved ledger loads as it was" (story: Story) {
  set_time_limit(120s)
  _ = play(story, (ledger, _, _) => { expect Ledger.load(ledger.save()) == ledger })
}

// Has the payment's lines name invoices that the ledger holds.
fn aimed_at(ledger: Ledger, take check: Payment) -> Payment {
  ids = ledger.account.invoices.keys()
  check.pays.truncate(ids.size)
  for at, edit each in check.pays { each.invoice = ids[at] }
  check
}

test "a ledger with extreme dates, amounts and ids loads as it was" (
  drawn: Terms,
  bills: List<Invoice>,
  checks: List<Payment>,
  date: Date,
  bank_reason: Text?,
) {
  set_time_limit(120s)

  // These dates span millennia, over which a frequent fee would make millions of entries.
  var terms = drawn
  terms.late_fee.repeat_days = drawn.late_fee.repeat_days.map(days => max(days, 100_000))

  // The brackets keep an id from being refused as untidy.
  invoices = bills.map(each => Invoice { ..each, id: InvoiceId("[{each.id}]") })
  payments = checks.map(each => Payment { ..each, id: PaymentId("[{each.id}]") })

  // Each is posted on its own day, so that none is too old.
  days = (invoices.map(each => each.issued) + payments.map(each => each.received)).filter(
    each => each <= date
  )
  var ledger = Ledger.new(terms, days.min() else date)
  for today in Set.of(days.sorted()) {
    for each in invoices.filter(each => each.issued == today) {
      _ = ledger.post([each], [], today) catch _ { continue }
    }

    // A drawn remittance is seldom valid, so each payment is tried without it too.
    for each in payments.filter(each => each.received == today) {
      _ = ledger.post([], [aimed_at(ledger, each)], today) catch _ {}
      _ = ledger.post([], [Payment { ..each, pays: [] }], today) catch _ { continue }
    }
  }

  _ = ledger.post([], [], date) catch TooLarge(_) {}
  for each in payments.first_items(3) {
    _ = ledger.return_payment(Return { payment: each.id, date, bank_reason }) catch _ { continue }
  }

  for entry in copy ledger.journal.entries.last_items(3) {
    _ = ledger.waive(entry.number, date, bank_reason) catch _ { continue }
  }

  expect Ledger.load(ledger.save()) == ledger
}

test "a ledger that was saved and loaded goes on as if it hadn't been" (story: Story) {
  set_time_limit(120s)
  unbroken = Story { ..story, steps: story.steps.filter(step => step is not :reload) }
  expect play(story, (_, _, _) => {}) == play(unbroken, (_, _, _) => {})
}

test "a ledger with a redeposit loads" {
  var ledger = three_invoices()
  _ = ledger.return_payment(notice("P", 55))
  _ = ledger.post([], [redeposit("P2", 56, 98, "P")], day(56))
  _ = ledger.return_payment(notice("P2", 60))
  expect Ledger.load(ledger.save()) == ledger
}

test "a ledger that already holds wrong redeposits loads, and they can be returned" {
  var ledger = three_invoices()
  _ = ledger.return_payment(notice("P", 55))
  _ = ledger.post([], [payment("P2", 56, 98), payment("P3", 56, 50)], day(56))
  var saved = json.decode_saved<Saved>(ledger.save())
  for edit each in saved.payments[3..] { each.redeposit_of = "P" }

  ledger = Ledger.load(json.encode(saved))
  expect ledger.post([], saved.payments, day(56)).entries.is_empty()
  _ = ledger.return_payment(notice("P2", 56))
  expect ledger.return_payment(notice("P3", 56)).after.owed == 129.02
}

test "a wrong redeposit that a ledger holds can't follow amounts that it doesn't cover" {
  var ledger = three_invoices()
  _ = ledger.return_payment(notice("P", 55))
  _ = ledger.post([], [payment("P2", 56, 50)], day(56))
  var saved = json.decode_saved<Saved>(ledger.save())
  saved.payments[3].redeposit_of = "P"

  ledger = Ledger.load(json.encode(saved))
  in_full = advice("P", [line("A", 98)])
  expect ledger.remit([in_full], day(56)) fails :lines_exceed_payment("P2")
  expect ledger.remit([in_full, advice("P2", [line("A")])], day(56)) succeeds
}

test "a saved ledger that lists an id twice loads, since only a posting is refused for that" {
  ledger = three_invoices()
  var saved = json.decode_saved<Saved>(ledger.save())
  saved.invoices.push(saved.invoices[0])
  saved.payments.push(saved.payments[0])
  expect Ledger.load(json.encode(saved)) == ledger
}

test "a ledger that was tampered with is refused" {
  var ledger = three_invoices()
  _ = ledger.return_payment(notice("P", 55))
  var saved = json.decode_saved<Saved>(ledger.save())
  last = saved.entries.size - 1
  match each(0..8) {
    0 => saved.entries.truncate(last)
    1 => saved.entries.push(Entry { ..saved.entries[last], number: last + 2 })
    2 => saved.entries[0].amount = 1
    3 => saved.entries[last].reason = none
    4 => saved.returns.clear()
    5 => saved.returns.push(notice("nobody", 55))
    6 => saved.as_of = day(54)
    else => saved.invoices[2].amount = 99
  }

  expect Ledger.load(json.encode(saved)) fails Inconsistent {}
}

test "a ledger whose return fee was issued twice is refused, though its entries add up" {
  var ledger = three_invoices()
  _ = ledger.return_payment(notice("P", 55))
  var saved = json.decode_saved<Saved>(ledger.save())
  fee = saved.entries.first_where(entry => entry.item == :debt(:return_fee("P")))
    else panic("P drew a fee")
  count = saved.entries.size
  saved.entries.push(Entry { ..fee, number: count + 1, reverses: fee.number, reason: none })
  saved.entries.push(Entry { ..fee, number: count + 2 })
  expect Ledger.load(json.encode(saved)) fails Inconsistent {}
}

// The return fee is waived. So is A's late fee, which a payment that's posted late then removes.
fn with_waivers() -> Ledger {
  var ledger = Ledger.new(Terms { late_fee: LateFee { flat: 5 }, return_fee: 25 }, day(1))
  _ = ledger.post([invoice("A", 1, 100), invoice("B", 30, 100)], [payment("P", 2, 100)], day(40))
  fees = ledger.return_payment(notice("P", 40)).entries.filter(entry => entry.item is :debt(_))
  for fee in fees { _ = ledger.waive(fee.number, day(41), "bank's error") }
  _ = ledger.post([], [payment("Q", 3, 100)], day(42))
  ledger
}

test "a saved ledger keeps its waivers, even of a fee that has gone" {
  ledger = with_waivers()
  expect ledger.account.waivers.size == 2 and not ledger.books.debts.has(:late_fee("A", day(32)))
  expect Ledger.load(ledger.save()) == ledger
  expect not three_invoices().save().contains("waive")
}

test "a ledger whose waivers were tampered with is refused" {
  var saved = json.decode_saved<Saved>(with_waivers().save())
  at = each(0, 1)
  waiver = saved.waivers[at]
  match each(0..7) {
    0 => _ = saved.waivers.remove(at)
    1 => saved.waivers.push(waiver)
    2 => saved.waivers.push(Waiver { ..waiver, fee: :invoice("B") })
    3 => saved.waivers.push(Waiver { ..waiver, fee: :late_fee("B", day(61)) })
    4 => saved.waivers.push(Waiver { ..waiver, fee: :return_fee("Q") })
    5 => saved.waivers[at].clerk_reason = none
    else => {
      saved.waivers[at].date = day(40)
      for edit entry in saved.entries {
        if entry.reason == :waived(waiver) { entry.reason = :waived(saved.waivers[at]) }
      }
    }
  }

  expect Ledger.load(json.encode(saved)) fails Inconsistent {}
}

test "a ledger with an impossible reason or day of issue is refused" {
  var ledger = three_invoices()
  _ = ledger.return_payment(notice("P", 55))
  var saved = json.decode_saved<Saved>(ledger.save())
  return_fee = saved.entries.size - 1
  match each(0..2) {
    0 => saved.entries[0].issued = day(9999)
    else => saved.entries[return_fee].reason = saved.entries[return_fee - 1].reason
  }

  expect Ledger.load(json.encode(saved)) fails Inconsistent {}
}

test "a ledger is refused, whichever entry is damaged and how" (arrears: Arrears, which: u16) {
  set_time_limit(120s)
  var text = ""
  _ = play(arrears.story(), (ledger, _, _) => { text = ledger.save() })
  sound = json.decode_saved<Saved>(text)
  charges = sound.entries.filter(entry => entry.reason is not none)
  for candidates in [sound.entries, charges] {
    if candidates.is_empty() { continue }
    at = candidates[Int(which) % candidates.size].number - 1
    for kind in Damage.all {
      var saved = copy sound
      saved.entries[at] = damage.damaged(sound.entries, at, kind, sound.as_of)
      if saved != sound { expect Ledger.load(json.encode(saved)) fails Inconsistent {} }
    }
  }

  expect Ledger.load(text) succeeds
}
