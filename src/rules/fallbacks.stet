// When an unfinished repair costs the seller the fallback that was agreed with it.
import json { Json }
import sql { Row }
import ./amendment { Term }
import ./defect { Defect, Line, Lines }
import ./evidence
import ./file { File }
import ./obligations { Obligation }

// ## Concessions

// The repairs that the seller accepts are unfinished.
pub data NewConcession { lines: Lines } where not lines.is_empty(), "needs a line"
pub NewConcession is Json

pub data Concession {
  number: Int,
  lines: Lines,
  conceded_by: Int,
  conceded_at: Moment,

  // The latest amendment that was no longer open. The concession isn't for a later one's terms.
  // Times can't tell that, since a clock may be set back.
  after_amendment: Int,
}

pub Concession is Row

// Whether the seller has conceded this line under `owed`, which is its present term.
pub fn is_conceded(concessions: [Concession], owed: Obligation, line: Line) -> Bool {
  concessions.any(each => each.after_amendment >= owed.amendment and each.lines.has(line))
}

// ## What's due

pub type Status = due | awaiting_walkthrough | disputed
pub Status is Json

// Where the fallback stands for a repair that isn't finished.
pub fn status(from: File, owed: Obligation, repair: Defect) -> Status {
  if is_conceded(from.concessions, owed, repair.line) { return :due }
  if evidence.latest_finding(from.walkthroughs, repair.line) is :not_seen {
    return :awaiting_walkthrough
  }

  if evidence.has_receipt(from.receipts, repair) { :disputed } else { :due }
}

// Returns the obligations as closing leaves them, with each due fallback in its repair's place.
pub fn applied(from: File, agreed: [Obligation]) -> List<Obligation> {
  agreed.map(each => apply(from, each))
}

fn apply(from: File, owed: Obligation) -> Obligation {
  fallback = owed.term.fallback else return owed
  is_due = from.defects.any(repair => {
    owed.covers(repair.line) and not from.is_finished(repair) and status(from, owed, repair) is :due
  })

  if not is_due { return owed }
  term = Term { remedy: fallback.remedy, lines: owed.term.lines, amount: fallback.amount }
  Obligation { amendment: owed.amendment, term, is_fallback: true }
}
