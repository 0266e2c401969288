// The buyer's list of defects. Each has a line number, by which everything else names it.
import json { Json }
import sql { Row }
import ./storable { StorableText }

pub const max_lines = 200

pub type Line = Int where 1 <= it <= max_lines

pub type Lines = List<Line>
  where it.size <= max_lines and every line in it { it.count(each => each == line) == 1 },
    "can't name a line twice"

pub type Description = StorableText
  where not it.is_blank() and it.char_count() <= 500, "must have 1 to 500 characters"

// The trades that take a license. They're a closed list, so that a receipt can't miss its repair
// by a spelling.
pub type Trade =
  | asbestos
  | chimney
  | electrical
  | gas
  | general_contracting
  | hvac
  | lead
  | mold
  | pest_control
  | plumbing
  | pool
  | radon
  | roofing
  | septic
  | structural
  | well

pub Trade is Json
pub Trade is Row

// `trade` is the licensed trade that has to make the repair, or none if anyone may.
pub data NewDefect is Json { description: Description, trade: Trade? = none }

pub data Defect {
  line: Line,
  description: Description,
  trade: Trade?,
  requested_by: Int?,  // It's none if the defect was requested before this was kept.
  requested_at: Moment,
}

pub Defect is Json { writes_null = true }
pub Defect is Row

// The buyer's taking back of a line. It's kept beside the defect, which stays as it was sent.
pub data Drop { line: Line, dropped_by: Int, dropped_at: Moment }
pub Drop is Row
