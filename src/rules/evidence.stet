// What shows that a repair was made.
import json { Json }
import sql { Row }
import ./defect { Defect, Line, Lines, Trade }
import ./storable { StorableDate, StorableText }

// ## Receipts

pub type Label = StorableText
  where not it.is_blank() and it.char_count() <= 100, "must have 1 to 100 characters"

// A license isn't looked up, but this keeps out stand-ins such as "n/a".
pub type License = Label where it.bytes.any(byte => byte.is_digit()), "must have a digit"

// `trade` is the one that the contractor is licensed in, and `invoice` is their own number for the
// receipt.
pub data NewReceipt {
  contractor: Label,
  trade: Trade? = none,
  license: License? = none,
  invoice: Label,
  completed_on: StorableDate,
  lines: Lines,
}
  where not lines.is_empty(), "needs a line",
    (trade is none) == (license is none), "a trade and a license go together"

pub NewReceipt is Json

pub data Receipt {
  number: Int,
  contractor: Label,
  trade: Trade?,
  license: Label?,  // An old receipt's may have no digit.
  invoice: Label,
  completed_on: StorableDate,
  lines: Lines,
  filed_by: Int,
  filed_at: Moment,
  voided_at: Moment?,
  voided_by: Int?,  // It's none if the receipt was voided before this was kept.
} where (trade is none) == (license is none), voided_by is none or voided_at is not none

pub Receipt is Json { writes_null = true }
pub Receipt is Row { keyed_by = ["number"] }

pub spec fn Receipt.is_copy_of(self, sent: NewReceipt) -> Bool {
  @contractor == sent.contractor
    and @trade == sent.trade
    and @license == sent.license
    and @invoice == sent.invoice
    and @completed_on == sent.completed_on
    and @lines == sent.lines
}

// Whether a receipt stands for the repair. Anyone's will do, unless it needs a licensed trade.
pub fn has_receipt(receipts: [Receipt], repair: Defect) -> Bool {
  receipts.any(receipt => {
    (repair.trade is none or receipt.trade == repair.trade)
      and receipt.voided_at is none
      and receipt.lines.has(repair.line)
  })
}

// Whether the defect needs a licensed trade, and no receipt of that trade's stands for it.
pub fn lacks_trade_receipt(receipts: [Receipt], repair: Defect) -> Bool {
  repair.trade is not none and not has_receipt(receipts, repair)
}

// ## Walkthroughs

pub type Note = StorableText where it.char_count() <= 2000, "can have up to 2000 characters"

// The repairs that the buyer found done and not done. Others weren't looked at.
pub data NewWalkthrough { done: Lines = [], not_done: Lines = [], note: Note = "" }
  where done.size + not_done.size > 0, "needs a line",
    every line in done { not not_done.has(line) }, "a line can't be both done and not done"

pub NewWalkthrough is Json

pub data Walkthrough {
  number: Int,
  done: Lines,
  not_done: Lines,
  note: Note,
  recorded_by: Int,
  recorded_at: Moment,
}

pub Walkthrough is Json
pub Walkthrough is Row

pub type Finding = not_seen | not_done | done
pub Finding is Json

// Returns what the buyer found when they last looked at this line.
pub fn latest_finding(walkthroughs: [Walkthrough], line: Line) -> Finding {
  // A repair is done just if one walkthrough says so, and neither it nor a later one says
  // otherwise.
  claim (result is :done) == any at, visit in walkthroughs {
    visit.done.has(line)
      and every later in at..walkthroughs.size { not walkthroughs[later].not_done.has(line) }
  }

  claim (result is :not_seen)
    == every visit in walkthroughs { not visit.done.has(line) and not visit.not_done.has(line) }

  for visit in reverse walkthroughs {
    if visit.not_done.has(line) { return :not_done }
    if visit.done.has(line) { return :done }
  }

  :not_seen
}
