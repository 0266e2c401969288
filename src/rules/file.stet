// A deal's file, and every action that can change it. An action takes the account that's acting as
// `who`, and fails with a Refusal if the rules don't allow it.
import ./deal { Deal }
import ./defect { Defect, NewDefect }
import ./refusal { Refusal }

pub type File { pub readonly deal: Deal, pub readonly defects: List<Defect> }
  // A defect is never removed or reworded, and keeps the trade that it was requested with.
  claim every method {
    @defects.size >= old @defects.size and @defects[..old @defects.size] == old @defects
  }

// Returns a file as it was stored. The lists are in the order of their numbers.
pub fn File.restore(take deal: Deal, take defects: List<Defect>) -> File { File { deal, defects } }

// Adds defects to the buyer's list, and returns their line numbers.
pub fn File.request(edit self, who: Int, new: [NewDefect], now: Moment) -> List<Int> {
  if @deal.side_of(who) != :buyer { fail Refusal.only_buyer_agent }
  if @defects.size + new.size > defect.max_lines { fail Refusal.too_many_defects }

  lines = List.filled_by(new.size, at => @defects.size + at + 1)
  for at, each in new {
    @defects.push(Defect {
      line: lines[at],
      description: each.description,
      trade: each.trade,
      requested_at: now,
    })
  }

  lines
}
