// When an unfinished repair costs the seller the fallback that was agreed with it.
import json { Json }
import ./amendment { Term }
import ./defect { Defect }
import ./evidence
import ./file { File }
import ./obligations { Obligation }

pub type Status = due | awaiting_walkthrough | disputed
pub Status is Json

// Where the fallback stands for a repair that isn't finished.
pub fn status(from: File, repair: Defect) -> Status {
  if evidence.latest_finding(from.walkthroughs, repair.line) is :not_seen {
    return :awaiting_walkthrough
  }

  if evidence.has_receipt(from.receipts, repair) { :disputed } else { :due }
}

// Returns the obligations as closing leaves them, with each due fallback in its repair's place.
pub fn applied(from: File, agreed: [Obligation]) -> List<Obligation> {
  agreed.map(each => apply(from, each))
}

fn apply(from: File, owed: Obligation) -> Obligation {
  fallback = owed.term.fallback else return owed
  is_due = from.defects.any(repair => {
    owed.covers(repair.line) and not from.is_finished(repair) and status(from, repair) is :due
  })

  if not is_due { return owed }
  term = Term { remedy: fallback.remedy, lines: owed.term.lines, amount: fallback.amount }
  Obligation { amendment: owed.amendment, term, is_fallback: true }
}
