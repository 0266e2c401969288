// What shows that a repair was made.
import json { Json }
import sql { Row }
import time { Date }
import ./defect { Lines, Trade }

pub type Label = Text
  where not it.is_blank() and it.char_count() <= 100, "must have 1 to 100 characters"

// `trade` is the one that the contractor is licensed in, and `invoice` is their own number for the
// receipt.
pub data NewReceipt {
  contractor: Label,
  trade: Trade? = none,
  license: Label? = none,
  invoice: Label,
  completed_on: Date,
  lines: Lines,
}
  where not lines.is_empty(), "needs a line",
    (trade is none) == (license is none), "a trade and a license go together"

pub NewReceipt is Json

pub data Receipt {
  number: Int,
  contractor: Label,
  trade: Trade?,
  license: Label?,
  invoice: Label,
  completed_on: Date,
  lines: Lines,
  filed_by: Int,
  filed_at: Moment,
  voided_at: Moment?,
} where (trade is none) == (license is none)

pub Receipt is Json { writes_null = true }
pub Receipt is Row { keyed_by = ["number"] }
