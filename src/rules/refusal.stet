// Why an action on a deal's file is refused, and what its caller is told.
import error
import ./defect

pub type Refusal = only_buyer_agent | too_many_defects

pub fn Refusal.to_error(self) -> error.Error {
  match self {
    :only_buyer_agent => error.forbidden("only the buyer's agent may do that")
    :too_many_defects =>
      error.conflict("a deal can have {defect.max_lines} defects", code: "too_many_defects")
  }
}
