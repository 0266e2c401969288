// The terms in which claims speak of a file. Some look like the code that they check, and are kept
// apart from it so that one slip can't change both.
part of file

// ## Sides

// The side of one of the deal's two agents.
spec fn File.own_side(self, agent_id: Int) -> Side {
  if agent_id == @deal.buyer_agent_id { :buyer } else { :seller }
}

// Whether anything on file shows this account acting for this side. The code has its own copy, in
// `has_acted_for_seller` and `has_acted_for_buyer`, so that a slip in either is noticed.
spec fn File.has_acted_for(self, account_id: Int, side: Side) -> Bool {
  if side is :seller {
    any each in @amendments { each.seller_signature?.account_id == account_id }
      or any each in @amendments { each.offered_by is :buyer and each.declined_by == account_id }
      or any each in @receipts { each.filed_by == account_id or each.voided_by == account_id }
      or any each in @concessions { each.conceded_by == account_id }
  } else {
    any each in @amendments { each.buyer_signature?.account_id == account_id }
      or any each in @amendments {
        each.offered_by is :seller and each.declined_by == account_id
      }
      or any each in @defects { each.requested_by == account_id }
      or any each in @walkthroughs { each.recorded_by == account_id }
      or any each in @drops { each.dropped_by == account_id }
  }
}

// ## Lines

// Whether this remedy is in force for this line.
pub spec fn File.is_agreed(self, remedy: Remedy, line: Line) -> Bool {
  any each in in_force(@amendments) { each.term.remedy == remedy and each.term.lines.has(line) }
}

spec fn File.are_repairs(self, lines: [Line]) -> Bool {
  every line in lines { line <= @defects.size and @is_agreed(:repair, line) }
}

pub spec fn File.has_dropped(self, line: Line) -> Bool {
  any each in @drops { each.line == line }
}

// Whether no repair, credit or holdback is in force for this line.
pub spec fn File.owes_nothing(self, line: Line) -> Bool {
  every each in in_force(@amendments) {
    if each.term.lines.has(line) { each.term.remedy is :waive }
  }
}

// ## Amendments

// Whether the amendment with this number is open, and it's for `who` to answer.
spec fn File.awaits(self, who: Int, number: Int) -> Bool {
  @closed_at is none
    and @open_amendment() is some(open)
    and open.number == number
    and who
      == (if open.offered_by is :buyer { @deal.seller_agent_id } else { @deal.buyer_agent_id })
}

spec fn File.offers_left(self, side: Side) -> Int {
  100 - @amendments.count(each => each.offered_by == side)
}

// Whether each line of the terms was requested and isn't repaired or dropped, and no sum would be
// split.
spec fn File.can_amend(self, terms: [Term]) -> Bool {
  obligations.replaces_whole(in_force(@amendments), terms) and every term in terms {
    every line in term.lines {
      line <= @defects.size and not @is_finished(@defects[line - 1]) and not @has_dropped(line)
    }
  }
}

// ## Receipts and concessions

// Whether the work was done no more than 90 days before each of these lines was requested.
spec fn File.is_recent(self, completed_on: Date, lines: [Line]) -> Bool {
  every line in lines {
    line <= @defects.size
      and completed_on.day_number() + 90 >= time.date(@defects[line - 1].requested_at).day_number()
  }
}

// Whether the line is an unfinished repair whose present term has a fallback, and isn't conceded.
spec fn File.can_concede(self, line: Line) -> Bool {
  line <= @defects.size
    and not @is_finished(@defects[line - 1])
    and any owed in in_force(@amendments) {
      owed.covers(line)
        and owed.term.remedy is :repair
        and owed.term.fallback is not none
        and not fallbacks.has_conceded(self, owed, line)
    }
}

// ## Closing

// Whether the defect was dropped, or has an agreed term that leaves no repair open at closing.
spec fn File.ends_at_closing(self, requested: Defect) -> Bool {
  if @has_dropped(requested.line) and @owes_nothing(requested.line) { return true }

  any agreed in in_force(@amendments) {
    agreed.covers(requested.line)
      and (agreed.term.remedy is not :repair
        or @is_finished(requested)
        or fallbacks.is_due(self, agreed, requested))
  }
}

// What closing comes to in credits or in holdbacks: those in force, and the fallbacks that are due.
pub spec fn File.closing_cents(self, remedy: Remedy) -> Int {
  obligations.cents(in_force(@amendments), remedy)
    + fallbacks.due_cents(self, in_force(@amendments), remedy)
}
