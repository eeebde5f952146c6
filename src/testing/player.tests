// Plays a generated story in the library and in the model, side by side.
import ../ledger { Ledger, Report }
import ../problems { Problem }
import ./model { Facts }
import ./samples { day }
import ./stories { Story }

// The number of the latest entry for a fee that stands.
pub fn entry_for(ledger: Ledger, fee: Str) -> Int {
  ledger.journal.entries.last_where(
    entry => entry.item is :debt(id) and stories.name_of(id) == fee
  )?.number else panic("the fee was charged")
}

// Takes each step of the story, in the library and in the model's facts. Returns the reports.
pub fn play(story: Story, after_each: fn(Ledger, Report, Facts)) -> List<Report> {
  var facts = Facts { rules: story.rules, today: stories.first_day }, reports = List<Report>()
  var ledger = Ledger.new(stories.terms_of(story.rules), day(facts.today))
  for step in story.steps {
    call = stories.take_step(edit facts, step) else continue
    report = match call {
      :post(invoices, payments) => ledger.post(invoices, payments, day(facts.today))
      :refuse(wrong) => {
        expect ledger.post([], [wrong], max(wrong.received, day(facts.today))) fails Problem(_)
        continue
      }
      :return_payment(returned) => ledger.return_payment(returned)
      :remit(items) => ledger.remit(items, day(facts.today))
      :refuse_advice(items) => {
        expect ledger.remit(items, day(facts.today + 1)) fails Problem(_)
        continue
      }
      :waive(fee) => ledger.waive(entry_for(ledger, fee), day(facts.today), fee)
      :refuse_waiver(fee) => {
        number = entry_for(ledger, fee)
        expect ledger.waive(number, day(facts.today + 1)) fails :already_waived(number)
        continue
      }
      :reload => {
        ledger = Ledger.load(ledger.save())
        continue
      }
    }

    after_each(ledger, report, facts)
    reports.push(report)
  }

  reports
}
