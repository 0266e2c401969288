// Why an action on a deal's file is refused, and what its caller is told.
import error
import ./defect

pub type Refusal =
  | only(Allowed)
  | over_quota(Quota)
  | changed_sides
  | no_such_number
  | no_such_line(Int)
  | already_dropped(Int)
  | already_agreed(Int)
  | must_counter(Int)
  | not_open
  | left_behind(Int)
  | already_repaired(Int)
  | not_a_repair(Int)
  | no_fallback(Int)
  | already_conceded(Int)
  | work_in_future
  | work_too_old(Int)
  | already_void
  | amendment_open(Int)
  | undecided(Int)
  | repair_open(Int)
  | wrong_totals
  | closed

// Who may take the action.
pub type Allowed =
  | agents
  | buyer_agent
  | seller_agent
  | other_side
  | offering_side
  | seller_agent_or_coordinator
  | coordinator

// These bound the size of a file, which is read whole for each request. Each side has its own
// offers, so that neither can use up the other's.
pub table Quota | most: Int {
  defects       | defect.max_lines
  offers        | 100
  receipts      | 500
  walkthroughs  | 200
  concessions   | 200
}

pub fn Refusal.to_error(self) -> error.Error {
  match self {
    :only(:agents) => error.forbidden("only the deal's agents may do that")
    :only(:buyer_agent) => error.forbidden("only the buyer's agent may do that")
    :only(:seller_agent) => error.forbidden("only the seller's agent may do that")
    :only(:other_side) => error.forbidden("only the side that received the offer may do that")
    :only(:offering_side) => error.forbidden("only the side that made the offer may do that")
    :only(:seller_agent_or_coordinator) =>
      error.forbidden("only the seller's agent or the coordinator may do that")
    :only(:coordinator) => error.forbidden("only the coordinator may do that")
    :over_quota(:offers) =>
      error.conflict("a side can make {Quota.offers.most} offers", code: "over_quota")
    :over_quota(quota) => error.conflict("a deal can have {quota.most} {quota}", code: "over_quota")
    :changed_sides => error.conflict(
      "an agent who has acted for one side can't join the other",
      code: "changed_sides",
    )
    :no_such_number => error.not_found()
    :no_such_line(line) => error.conflict("line {line} wasn't requested", code: "no_such_line")
    :already_dropped(line) =>
      error.conflict("line {line} has been dropped", code: "already_dropped")
    :already_agreed(line) => error.conflict(
      "both sides have signed for line {line}, so it takes an amendment to waive it",
      code: "already_agreed",
    )
    :must_counter(number) => error.conflict(
      "amendment {number} is open, so a new one has to name it in `counters`",
      code: "must_counter",
    )
    :not_open => error.conflict("that amendment isn't open", code: "not_open")
    :left_behind(line) => error.conflict(
      "line {line} shares a sum with a line that's being amended, so it needs a term too",
      code: "line_left_behind",
    )
    :already_repaired(line) =>
      error.conflict("line {line} has been repaired", code: "already_repaired")
    :not_a_repair(line) =>
      error.conflict("line {line} isn't an agreed repair", code: "not_a_repair")
    :no_fallback(line) => error.conflict("line {line} has no fallback", code: "no_fallback")
    :already_conceded(line) =>
      error.conflict("line {line} has been conceded", code: "already_conceded")
    :work_in_future => error.with_field(error.bad_request("can't be in the future"), "completed_on")
    :work_too_old(line) => error.with_field(
      error.bad_request("is more than 90 days before line {line} was requested"),
      "completed_on",
    )
    :already_void => error.conflict("that receipt is already void", code: "already_void")
    :amendment_open(number) =>
      error.conflict("amendment {number} hasn't been answered", code: "amendment_open")
    :undecided(line) => error.conflict("nothing is agreed for line {line}", code: "undecided")
    :repair_open(line) => error.conflict("the repair of line {line} is open", code: "repair_open")
    :wrong_totals => error.conflict("those aren't the statement's totals", code: "wrong_totals")
    :closed => error.conflict("the deal has closed", code: "closed")
  }
}
