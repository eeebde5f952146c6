// The entries that have been issued. They never change: a wrong one is reversed by a new entry.
import json { Json }
import time { Date }
import ./books { DebtId }
import ./inputs { PaymentId }
import ./items { Item, DatedAmount, DatedAmounts }
import ./money { Positive }
import ./problems { Problem }
import ./reasons { Change, Reason, needs_reason }

pub data Entry is Json {
  number: Int,  // Counts from 1.
  issued: Date,
  item: Item,
  date: Date,  // When the item took effect.
  amount: Positive,
  reverses: Int? = none,  // The number of the entry that this one cancels in full.
  after_return_of: PaymentId? = none,
  reason: Reason? = none,  // Every charge has one, and so does every waiver.
}

// The fields that all of one call's entries share.
data Stamp { issued: Date, after_return_of: PaymentId? }

// An entry that hasn't been reversed.
data StandingEntry { number: Int, dated: DatedAmount }

pub spec fn Entry.signed_cents(self) -> Int {
  if @reverses is none { @amount.units } else { -@amount.units }
}

// What the entries for an item add up to, in cents.
pub spec fn net_cents(entries: [Entry], item: Item) -> Int {
  entries.sum(entry => if entry.item == item { entry.signed_cents() } else { 0 })
}

// How many entries are about this payment's return fee, counting any reversal.
pub spec fn return_fee_entries(entries: [Entry], id: PaymentId) -> Int {
  entries.count(entry => entry.item == :debt(:return_fee(id)))
}

// The date and amount of an item's latest entry, unless that's a reversal.
pub spec fn standing(entries: [Entry], item: Item) -> DatedAmount? {
  entry = try entries.last()
  if entry.item != item { return standing(entries[..entries.size - 1], item) }
  if entry.reverses is none { DatedAmount { date: entry.date, amount: entry.amount } } else { none }
}

// Entry `number` records just this for the item, and isn't a reversal.
spec fn records(entries: [Entry], number: Int, item: Item, dated: DatedAmount) -> Bool {
  entries.get(number - 1) is some(entry)
    and entry.reverses is none
    and entry.item == item
    and entry.date == dated.date
    and entry.amount == dated.amount
}

pub type Journal {
  pub readonly entries: List<Entry> = [],
  standing: Map<Item, StandingEntry> = Map(),
}
  // The map `standing` says no more than the entries do.
  claim every item: Item { @standing.get(item)?.dated == standing(@entries, item) }
  claim every item, entry in @standing { records(@entries, entry.number, item, entry.dated) }

  // Once reversals are taken off, all that's left for an item is its one standing entry, if any.
  claim every item: Item {
    net_cents(@entries, item) == (standing(@entries, item)?.amount.units else 0)
  }

  // Entries are numbered in order, and a reversal names an earlier one that it cancels in full.
  claim every at, entry in @entries {
    entry.number == at + 1
      and if entry.reverses is some(number) {
        number <= at and records(@entries, number, entry.item, DatedAmount {
          date: entry.date,
          amount: entry.amount,
        })
      }
  }

  // Every charge and every waiver has a reason.
  claim every entry in @entries {
    (entry.reason is not none) == needs_reason(entry.item, entry.reverses is not none)
  }

  // A return fee is issued at most once, and is never reversed to be issued again.
  claim every id: PaymentId {
    return_fee_entries(@entries, id) == if @standing.has(:debt(:return_fee(id))) { 1 } else { 0 }
  }

  // An issued entry is never changed or removed.
  claim every method { extends(@entries, old @entries) }

pub spec fn extends(entries: [Entry], earlier: [Entry]) -> Bool {
  entries.size >= earlier.size and entries[..earlier.size] == earlier
}

// Every return fee that has been issued is still wanted, just as it is.
spec fn keeps_return_fees(entries: [Entry], wanted: DatedAmounts) -> Bool {
  every id: PaymentId {
    if standing(entries, :debt(:return_fee(id))) is some(fee) {
      wanted.get(:debt(:return_fee(id))) == fee
    }
  }
}

internal fn Journal.new() -> Journal { Journal {} }

// Issues saved entries again. Returns none if they aren't what a journal could have issued.
internal fn Journal.restore(entries: [Entry]) -> Journal? {
  var journal = Journal.new()
  for entry in entries {
    is_reversal = entry.reverses is not none
    if journal.standing.has(entry.item) != is_reversal { return none }
    if (entry.reason is not none) != needs_reason(entry.item, is_reversal) { return none }
    if is_reversal and entry.item is :debt(:return_fee(_)) { return none }

    stamp = Stamp { issued: entry.issued, after_return_of: entry.after_return_of }
    if is_reversal {
      journal.reverse(entry.item, stamp, entry.reason)
    } else {
      journal.issue(
        entry.item,
        DatedAmount { date: entry.date, amount: entry.amount },
        stamp,
        entry.reason,
      )
    }

    if journal.entries.last() != entry { return none }
  }

  journal
}

// Entry `number` exists, charges a late fee or a return fee, and hasn't been reversed.
pub spec fn is_standing_fee(entries: [Entry], number: Int) -> Bool {
  entries.get(number - 1) is some(entry)
    and entry.item is :debt(:late_fee(_, _)) | :debt(:return_fee(_))
    and entry.reverses is none
    and every other in entries { other.reverses != number }
}

// The fee that an entry charges, as long as that entry stands.
internal fn Journal.fee_charged_by(self, number: Int) -> DebtId {
  claim succeeds == is_standing_fee(@entries, number)
  claim if succeeds { @entries[number - 1].item == :debt(result) }

  if not (1 <= number <= @entries.size) { fail Problem.unknown_entry(number) }
  entry = @entries[number - 1]
  :debt(fee) = entry.item else fail Problem.not_a_fee(number)
  if fee is :invoice(_) or entry.reverses is not none { fail Problem.not_a_fee(number) }
  if @entries.any(each => each.reverses == number) { fail Problem.entry_reversed(number) }
  fee
}

// Whether `correct` would have nothing to do.
internal fn Journal.is_up_to_date(self, wanted: DatedAmounts) -> Bool {
  claim if result {
    every item: Item { standing(@entries, item) == wanted.get(item) }
  }

  if not @standing.all((item, entry) => wanted.get(item) == entry.dated) { return false }
  proof pigeonhole(@standing.keys(), item => item, wanted.keys())
  @standing.size == wanted.size
}

// Reverses each standing entry that isn't wanted, and then issues what's missing.
internal fn Journal.correct(edit self, wanted: DatedAmounts, change: Change) {
  proved require keeps_return_fees(@entries, wanted)

  claim every item: Item { standing(@entries, item) == wanted.get(item) }
  claim every item: Item {
    net_cents(@entries, item) == (wanted.get(item)?.amount.units else 0)
  }

  stamp = stamp_for(change)
  @reverse_unwanted(wanted, stamp, change)
  for item, dated in wanted {
    invariant every other, entry in @standing { wanted.get(other) == entry.dated }
    invariant every other, _ in wanted { _rest.has(other) or @standing.has(other) }

    if not @standing.has(item) {
      @issue(item, dated, stamp, change.reason_for(item, is_reversal: false))
    }
  }
}

fn Journal.reverse_unwanted(edit self, wanted: DatedAmounts, stamp: Stamp, change: Change) {
  proved require keeps_return_fees(@entries, wanted)

  claim every item, entry in @standing { wanted.get(item) == entry.dated }

  // These are in the order in which they were issued.
  items = @standing.keys().sorted_by(item => @standing[item].number)
  for at, item in items {
    invariant keeps_return_fees(@entries, wanted)
    invariant every other, entry in @standing {
      items[at..].has(other) or wanted.get(other) == entry.dated
    }

    if wanted.get(item) != @standing[item].dated {
      @reverse(item, stamp, change.reason_for(item, is_reversal: true))
    }
  }
}

fn Journal.issue(edit self, item: Item, dated: DatedAmount, stamp: Stamp, reason: Reason?) {
  require (reason is not none) == needs_reason(item, is_reversal: false)
  require not @standing.has(item)

  claim @standing.get(item)?.dated == dated
  claim every other: Item {
    other == item or @standing.get(other) == (old @standing).get(other)
  }

  entry = Entry { ..next_entry(@entries, item, dated, stamp), reason }
  @standing[item] = StandingEntry { number: entry.number, dated }
  @entries.push(entry)
}

fn Journal.reverse(edit self, item: Item, stamp: Stamp, reason: Reason?) {
  require (reason is not none) == needs_reason(item, is_reversal: true)
  proved require item is not :debt(:return_fee(_))

  claim not @standing.has(item)
  claim every other: Item {
    other == item or @standing.get(other) == (old @standing).get(other)
  }

  original = @standing.swap_remove(item) else panic("only a standing entry is reversed")
  @entries.push(Entry {
    ..next_entry(@entries, item, original.dated, stamp),
    reverses: original.number,
    reason,
  })
}

fn stamp_for(change: Change) -> Stamp {
  after_return_of = if change.occasion is :return_of(payment) { payment } else { none }
  Stamp { issued: change.account.as_of, after_return_of }
}

fn next_entry(entries: [Entry], item: Item, dated: DatedAmount, stamp: Stamp) -> Entry {
  Entry {
    number: entries.size + 1,
    issued: stamp.issued,
    item,
    date: dated.date,
    amount: dated.amount,
    after_return_of: stamp.after_return_of,
  }
}
