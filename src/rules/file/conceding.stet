// The seller's agent accepts that repairs are unfinished.
part of file

// Accepts that some repairs are unfinished, which makes their fallbacks due. Returns the
// concession's number.
pub fn File.concede(edit self, who: Int, new: NewConcession, now: Moment) -> Int {
  claim succeeds
    == old (@closed_at is none
      and who == @deal.seller_agent_id
      and @concessions.size < 200
      and every line in new.lines { @can_concede(line) })
  claim if fails { identical(self, old self) }
  claim if succeeds { @has_acted_for(who, :seller) }

  // One concession is added, as it was sent, in the name of the account that sent it.
  claim if succeeds {
    @concessions.last() is some(made)
      and @concessions == old @concessions + [made]
      and made.number == result
      and made.lines == new.lines
      and made.conceded_by == who
      and made.conceded_at == now
  }

  // It's for the terms that are in force.
  claim every owed in in_force(@amendments) {
    every line in new.lines {
      if succeeds { fallbacks.has_conceded(self, owed, line) }
    }
  }

  @check_not_closed()
  if @deal.side_of(who) != :seller { fail Refusal.only(:seller_agent) }
  check_quota(:concessions, @concessions.size + 1)
  @check_can_concede(new.lines)

  number = @concessions.size + 1
  @concessions.push(Concession {
    number,
    lines: new.lines,
    conceded_by: who,
    conceded_at: now,
    after_amendment: if @open_amendment() is some(open) {
      open.number - 1
    } else {
      @amendments.size
    },
  })

  number
}

fn File.check_can_concede(self, lines: [Line]) {
  claim succeeds == every line in lines { @can_concede(line) }

  agreed = obligations.agreed(@amendments)
  for line in lines {
    repair = @defect_at(line)
    owed = obligations.of_line(agreed, line) else fail Refusal.not_a_repair(line)
    if owed.term.remedy is not :repair { fail Refusal.not_a_repair(line) }
    if @is_finished(repair) { fail Refusal.already_repaired(line) }
    if owed.term.fallback is none { fail Refusal.no_fallback(line) }
    if fallbacks.is_conceded(@concessions, owed, line) { fail Refusal.already_conceded(line) }
  }
}
