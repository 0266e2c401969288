// The coordinator closes the deal, which fixes the rule that its statement follows.
part of file

// Closes the deal on the totals that the coordinator is settling with. They're refused if they
// aren't the statement's `at_closing`, as when a repair was finished after that was read.
pub fn File.close(edit self, who: Int, credit_total: Usd, holdback_total: Usd, now: Moment) {
  claim succeeds
    == old (@closed_at is none
      and who == @deal.coordinator_id
      and @open_amendment() is none
      and every each in @defects { @ends_at_closing(each) }
      and credit_total.units == @closing_cents(:credit)
      and holdback_total.units == @closing_cents(:holdback))
  claim if fails { identical(self, old self) }
  claim if succeeds { @closed_at == now }

  // No defect is left hanging in the closed file.
  claim if succeeds {
    every each in @defects { @ends_at_closing(each) }
  }

  // The closed deal's statement has the totals that it was closed on.
  claim if succeeds {
    statement.of(self).credit_total == credit_total
      and statement.of(self).holdback_total == holdback_total
  }

  @check_not_closed()
  if who != @deal.coordinator_id { fail Refusal.only(:coordinator) }

  final = statement.of(self)

  // What the statement shows as hanging is just what wouldn't end at closing.
  prove every each in final.undecided { not @ends_at_closing(@defects[each.line - 1]) }
  prove every open in final.open_repairs {
    @ends_at_closing(@defects[open.line - 1]) == (open.fallback?.status == :due)
  }

  if final.open_amendment is some(number) { fail Refusal.amendment_open(number) }
  if final.undecided.first() is some(each) { fail Refusal.undecided(each.line) }
  if final.open_repairs.first_where(each => each.fallback?.status != :due) is some(open) {
    fail Refusal.repair_open(open.line)
  }

  // With none of those left, every defect ends at closing.
  prove every each in @defects { @ends_at_closing(each) }
  if final.at_closing != (Totals { credit_total, holdback_total }) { fail Refusal.wrong_totals }

  @closed_at = now
  @spared_done_work = true

  // The same fallbacks are due as before, so they come to the same totals.
  prove every owed in in_force(@amendments) {
    fallbacks.falls_due(self, owed) == fallbacks.falls_due(old self, owed)
  }

  prove every remedy: Remedy { @closing_cents(remedy) == (old self).closing_cents(remedy) }
}

// Whether a repair that was found done waits for its receipt, instead of costing its fallback. A
// closed deal keeps the rule that it closed on, and so its statement.
pub fn File.spares_done_work(self) -> Bool {
  claim result == if @closed_at is none { true } else { @spared_done_work }

  @closed_at is none or @spared_done_work
}
