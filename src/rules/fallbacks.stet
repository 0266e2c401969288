// When an unfinished repair costs the seller the fallback that was agreed with it.
import json { Json }
import sql { Row }
import ./amendment { Remedy, Term }
import ./defect { Defect, Line, Lines }
import ./evidence
import ./file { File }
import ./obligations { Obligation, cents }

// ## Concessions

// The repairs that the seller accepts are unfinished.
pub data NewConcession { lines: Lines } where not lines.is_empty(), "needs a line"
pub NewConcession is Json

pub data Concession {
  number: Int,
  lines: Lines,
  conceded_by: Int,
  conceded_at: Moment,

  // The latest amendment that was no longer open. The concession isn't for a later one's terms.
  // Times can't tell that, since a clock may be set back. The default is only there so that JSON
  // can skip this field.
  after_amendment: Int = 0,
}

pub Concession is Json { skip after_amendment }
pub Concession is Row

// Whether the seller has conceded this line under `owed`, which is its present term.
pub fn is_conceded(concessions: [Concession], owed: Obligation, line: Line) -> Bool {
  concessions.any(each => each.after_amendment >= owed.amendment and each.lines.has(line))
}

// ## What's due

pub type Status = due | awaiting_walkthrough | awaiting_receipt | disputed
pub Status is Json

// Where the fallback stands for a repair that isn't finished.
pub fn status(from: File, owed: Obligation, repair: Defect) -> Status {
  claim result == status_for(from, owed, repair)

  if is_conceded(from.concessions, owed, repair.line) { return :due }

  finding = from.finding(repair.line)
  if finding is :not_seen { return :awaiting_walkthrough }
  if finding is :done and from.spares_done_work() { return :awaiting_receipt }
  if evidence.has_receipt(from.receipts, repair) { :disputed } else { :due }
}

// Returns the obligations as closing leaves them, with each due fallback in its repair's place.
pub fn applied(from: File, agreed: [Obligation]) -> List<Obligation> {
  claim result.size == agreed.size and every at, owed in agreed { becomes(from, owed, result[at]) }
  claim every line: Line {
    result.count(each => each.covers(line)) == agreed.count(each => each.covers(line))
  }

  claim every remedy: Remedy {
    cents(result, remedy) == cents(agreed, remedy) + due_cents(from, agreed, remedy)
  }

  agreed.map(each => apply(from, each))
}

fn apply(from: File, owed: Obligation) -> Obligation {
  claim becomes(from, owed, result)

  fallback = owed.term.fallback else return owed
  has_come_due = from.defects.any(repair => {
    owed.covers(repair.line) and not from.is_finished(repair) and status(from, owed, repair) is :due
  })

  if not has_come_due { return owed }
  term = Term { remedy: fallback.remedy, lines: owed.term.lines, amount: fallback.amount }
  Obligation { amendment: owed.amendment, term, is_fallback: true }
}

// ## Terms for the claims

pub spec fn has_conceded(from: File, owed: Obligation, line: Line) -> Bool {
  any each in from.concessions {
    each.lines.has(line) and owed.amendment <= each.after_amendment
  }
}

pub spec fn receipt_stands(from: File, repair: Defect) -> Bool {
  any receipt in from.receipts {
    receipt.lines.has(repair.line)
      and receipt.voided_at is none
      and (repair.trade is none or receipt.trade == repair.trade)
  }
}

pub spec fn status_for(from: File, owed: Obligation, repair: Defect) -> Status {
  if has_conceded(from, owed, repair.line) {
    :due
  } else if from.finding(repair.line) is :not_seen {
    :awaiting_walkthrough
  } else if from.finding(repair.line) is :done and from.spares_done_work() {
    :awaiting_receipt
  } else if receipt_stands(from, repair) {
    :disputed
  } else {
    :due
  }
}

// Whether `owed` is for this defect, which isn't repaired, and has a fallback that's due.
pub spec fn is_due(from: File, owed: Obligation, repair: Defect) -> Bool {
  owed.covers(repair.line)
    and owed.term.fallback is not none
    and not from.is_finished(repair)
    and status_for(from, owed, repair) is :due
}

pub spec fn falls_due(from: File, owed: Obligation) -> Bool {
  any repair in from.defects { is_due(from, owed, repair) }
}

pub spec fn due_cents(from: File, agreed: [Obligation], remedy: Remedy) -> Int {
  agreed.sum(owed => {
    if owed.term.fallback is some(fallback)
        and fallback.remedy == remedy
        and falls_due(from, owed) {
      fallback.amount.units
    } else {
      0
    }
  })
}

// Whether closing leaves `owed` as `final`.
pub spec fn becomes(from: File, owed: Obligation, final: Obligation) -> Bool {
  if owed.term.fallback is some(fallback) and falls_due(from, owed) {
    final.is_fallback
      and final.amendment == owed.amendment
      and final.term.lines == owed.term.lines
      and final.term.remedy == fallback.remedy
      and final.term.amount == fallback.amount
  } else {
    final == owed
  }
}
