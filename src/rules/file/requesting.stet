// The buyer's agent adds lines to the request, and takes them back.
part of file

// Adds defects to the buyer's list, and returns their line numbers.
pub fn File.request(edit self, who: Int, new: [NewDefect], now: Moment) -> List<Int> {
  claim succeeds
    == old (@closed_at is none and who == @deal.buyer_agent_id and @defects.size + new.size <= 200)
  claim if fails { identical(self, old self) }
  claim if succeeds and not new.is_empty() { @has_acted_for(who, :buyer) }

  // Each defect that was sent is filed as it was sent, in the caller's name, on the line that
  // they're told.
  claim if succeeds {
    @defects.size == old @defects.size + new.size
      and result.size == new.size
      and every at, sent in new {
        result[at] == old @defects.size + at + 1
          and @defects[result[at] - 1].description == sent.description
          and @defects[result[at] - 1].trade == sent.trade
          and @defects[result[at] - 1].requested_by == who
          and @defects[result[at] - 1].requested_at == now
      }
  }

  @check_not_closed()
  if @deal.side_of(who) != :buyer { fail Refusal.only(:buyer_agent) }
  check_quota(:defects, @defects.size + new.size)

  lines = List.filled_by(new.size, at => @defects.size + at + 1)
  for at, each in new {
    @defects.push(Defect {
      line: lines[at],
      description: each.description,
      trade: each.trade,
      requested_by: who,
      requested_at: now,
    })
  }

  lines
}

// Takes a line back for good, which waives it with no amendment.
pub fn File.drop_line(edit self, who: Int, line: Int, now: Moment) {
  claim succeeds
    == old (@closed_at is none
      and who == @deal.buyer_agent_id
      and 1 <= line <= @defects.size
      and not @has_dropped(line)
      and @owes_nothing(line))
  claim if fails { identical(self, old self) }
  claim if succeeds { @has_acted_for(who, :buyer) }

  // One drop is added, of that line, in the name of the account that sent it.
  claim if succeeds {
    @drops.last() is some(made)
      and @drops == old @drops + [made]
      and made.line == line
      and made.dropped_by == who
      and made.dropped_at == now
  }

  @check_not_closed()
  if @deal.side_of(who) != :buyer { fail Refusal.only(:buyer_agent) }
  requested = @defects.first_where(each => each.line == line) else fail Refusal.no_such_number
  if @is_dropped(requested.line) { fail Refusal.already_dropped(line) }

  // One side can't end an obligation that both have signed for.
  remedy = obligations.remedy(obligations.agreed(@amendments), requested.line)
  if remedy is some(:repair | :credit | :holdback) { fail Refusal.already_agreed(line) }

  @drops.push(Drop { line: requested.line, dropped_by: who, dropped_at: now })
}

pub fn File.is_dropped(self, line: Line) -> Bool { @drops.any(each => each.line == line) }
