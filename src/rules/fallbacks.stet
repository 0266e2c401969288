// When an unfinished repair costs the seller the fallback that was agreed with it.
import json { Json }
import ./defect { Defect }
import ./evidence
import ./file { File }

pub type Status = due | awaiting_walkthrough | disputed
pub Status is Json

// Where the fallback stands for a repair that isn't finished.
pub fn status(from: File, repair: Defect) -> Status {
  if evidence.latest_finding(from.walkthroughs, repair.line) is :not_seen {
    return :awaiting_walkthrough
  }

  if evidence.has_receipt(from.receipts, repair) { :disputed } else { :due }
}
