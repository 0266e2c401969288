// What the closing coordinator is given: where each defect stands, and the money.
import json { Json }
import ./amendment { Amount, Remedy, Usd }
import ./defect { Defect, Description, Line, Lines, Trade }
import ./evidence { Finding }
import ./fallbacks { falls_due, is_due }
import ./file { File }
import ./obligations { Obligation, cents, in_force }

// An agreed repair that isn't finished, and what it still lacks.
pub data OpenRepair {
  line: Line,
  description: Description,
  trade: Trade?,
  needs_receipt: Bool,
  walkthrough: Finding,
  fallback: OpenFallback?,
}

pub OpenRepair is Json { writes_null = true }

pub data OpenFallback is Json { remedy: Remedy, amount: Amount, status: fallbacks.Status }

// A credit or a holdback. `amount` is for all of its lines together.
pub data Sum is Json { amendment: Int, lines: Lines, amount: Amount, fallback: Bool }

pub data Totals is Json { credit_total: Usd, holdback_total: Usd }

pub data Statement {
  undecided: List<Defect>,
  open_repairs: List<OpenRepair>,
  repaired: List<Line>,
  waived: List<Line>,
  credits: List<Sum>,
  holdbacks: List<Sum>,
  credit_total: Usd,
  holdback_total: Usd,
  at_closing: Totals,  // Those two, plus the fallbacks that are due.
  open_amendment: Int?,
  closed_at: Moment?,
}

pub Statement is Json { writes_null = true }

pub fn of(from: File) -> Statement {
  // Each defect is in exactly one place.
  claim every each in from.defects { places(result, each.line) == 1 }

  // No list has a defect twice, or one that wasn't requested.
  claim is_in_order(result.undecided.map(each => each.line), from)
  claim is_in_order(result.open_repairs.map(each => each.line), from)
  claim is_in_order(result.repaired, from)
  claim is_in_order(result.waived, from)

  // A repair that needs a licensed trade is open unless a receipt of that trade's stands for it, or
  // closing has turned it into money.
  claim every each in from.defects {
    if from.is_agreed(:repair, each.line)
        and each.trade is some(trade)
        and not is_paid(from, each) {
      result.open_repairs.any(open => open.line == each.line) or any receipt in from.receipts {
        receipt.lines.has(each.line)
          and receipt.trade == trade
          and receipt.license is not none
          and receipt.voided_at is none
      }
    }
  }

  // A defect is undecided just when it isn't dropped and no signed term covers it, and open just
  // when its agreed repair isn't finished or paid for.
  claim every each in from.defects {
    result.undecided.any(found => found.line == each.line)
      == (not from.has_dropped(each.line)
        and not in_force(from.amendments).any(term => term.covers(each.line)))
  }

  claim every each in from.defects {
    result.open_repairs.any(open => open.line == each.line)
      == (from.is_agreed(:repair, each.line)
        and not from.is_finished(each)
        and not is_paid(from, each))
  }

  // A defect is repaired or waived just when the agreed terms, the evidence and the drops say so.
  claim every each in from.defects {
    result.repaired.has(each.line)
      == (from.is_agreed(:repair, each.line) and from.is_finished(each))
  }

  claim every each in from.defects {
    result.waived.has(each.line)
      == (from.is_agreed(:waive, each.line)
        or (from.has_dropped(each.line) and from.owes_nothing(each.line)))
  }

  // And so is one that's credited or held for.
  claim every each in from.defects {
    result.credits.any(sum => sum.lines.has(each.line))
      == (from.is_agreed(:credit, each.line) or is_paid_by(from, :credit, each))
  }

  claim every each in from.defects {
    result.holdbacks.any(sum => sum.lines.has(each.line))
      == (from.is_agreed(:holdback, each.line) or is_paid_by(from, :holdback, each))
  }

  // The seller pays nothing for a repair that's finished, or before closing. Nor do they for one
  // that has a receipt, whatever the buyer says, unless they've conceded it.
  claim every each in from.defects {
    if from.is_agreed(:repair, each.line)
        and (from.is_finished(each)
          or from.closed_at is none
          or (fallbacks.receipt_stands(from, each)
            and not from.concessions.any(made => made.lines.has(each.line)))) {
      not result.credits.any(sum => sum.lines.has(each.line))
        and not result.holdbacks.any(sum => sum.lines.has(each.line))
    }
  }

  // Nor do they pay for work that the buyer last found done, unless they've conceded it.
  claim every each in from.defects {
    if is_passed(from, each) and from.spares_done_work() {
      not result.credits.any(sum => sum.lines.has(each.line))
        and not result.holdbacks.any(sum => sum.lines.has(each.line))
    }
  }

  // Each sum has the lines and the amount that were signed for, and its amendment's number.
  claim every sum in result.credits { is_owed(sum, from, :credit) }
  claim every sum in result.holdbacks { is_owed(sum, from, :holdback) }

  // An open repair is a requested defect, and says what it still lacks.
  claim every open in result.open_repairs {
    any each in from.defects { describes(open, from, each) }
  }

  // It shows its term's fallback, and where that stands.
  claim every open in result.open_repairs {
    every owed in in_force(from.amendments) {
      if owed.covers(open.line) {
        shows_fallback(open.fallback, from, owed, from.defects[open.line - 1])
      }
    }
  }

  claim result.open_amendment == from.open_amendment()?.number
    and result.closed_at == from.closed_at

  // The totals count each credit and holdback that's in force, once. `at_closing` adds each
  // fallback that's due, once, and so do a closed deal's totals.
  claim result.at_closing.credit_total.units == from.closing_cents(:credit)
  claim result.at_closing.holdback_total.units == from.closing_cents(:holdback)
  claim if from.closed_at is none {
    result.credit_total.units == cents(in_force(from.amendments), :credit)
      and result.holdback_total.units == cents(in_force(from.amendments), :holdback)
  } else {
    result.credit_total == result.at_closing.credit_total
      and result.holdback_total == result.at_closing.holdback_total
  }

  claim result.credit_total == result.credits.sum(each => each.amount)
  claim result.holdback_total == result.holdbacks.sum(each => each.amount)

  // Nothing in a closed file changes, so what was due at closing can be worked out again, by the
  // rules that it closed on.
  signed = obligations.agreed(from.amendments)
  final = fallbacks.applied(from, signed)
  agreed = if from.closed_at is none { signed } else { final }

  undecided = defects_in(from, agreed, :undecided)
  open_repairs = defects_in(from, agreed, :open).map(each => open_repair(from, agreed, each))
  repaired = defects_in(from, agreed, :repaired).map(each => each.line)
  waived = defects_in(from, agreed, :waived).map(each => each.line)
  credits = sums(agreed, :credit)
  holdbacks = sums(agreed, :holdback)

  prove every open in open_repairs {
    from.defects.get(open.line - 1) is some(repair)
      and describes(open, from, repair)
      and obligations.of_line(agreed, open.line) is some(owed)
      and owed.term.remedy is :repair
      and shows_fallback(open.fallback, from, owed, repair)
  }

  // Each list has just the defects that are in one state.
  prove every each in from.defects {
    open_repairs.any(open => open.line == each.line) == (state_of(from, agreed, each) is :open)
  }

  prove every each in from.defects {
    repaired.has(each.line) == (state_of(from, agreed, each) is :repaired)
  }

  prove every each in from.defects {
    waived.has(each.line) == (state_of(from, agreed, each) is :waived)
  }

  prove every each in from.defects {
    credits.count(sum => sum.lines.has(each.line))
      == (if state_of(from, agreed, each) is :credited { 1 } else { 0 })
  } by {
    count_of_line(agreed, :credit, each.line)
  }

  prove every each in from.defects {
    holdbacks.count(sum => sum.lines.has(each.line))
      == (if state_of(from, agreed, each) is :held { 1 } else { 0 })
  } by {
    count_of_line(agreed, :holdback, each.line)
  }

  // And the remedy that a state goes by is the only one agreed for that line.
  prove every line: Line, remedy: Remedy {
    from.is_agreed(remedy, line) == (obligations.remedy(signed, line) == remedy)
  } by {
    count_of_line(signed, remedy, line)
  }

  // Closing changes that only where a fallback is due.
  prove every each in from.defects { is_settled(from, agreed, each) } by {
    settles(from, signed, final, each)
  }

  prove every open in open_repairs {
    every owed in signed {
      if owed.covers(open.line) { obligations.of_line(agreed, open.line) == owed }
    }
  } by {
    only_one(signed, open.line)
  }

  // And none is due for work that was found done and isn't conceded.
  prove every each in from.defects {
    if is_passed(from, each) and from.spares_done_work() { not is_paid(from, each) }
  }

  Statement {
    undecided,
    open_repairs,
    repaired,
    waived,
    credit_total: credits.sum(each => each.amount),
    holdback_total: holdbacks.sum(each => each.amount),
    credits,
    holdbacks,
    at_closing: Totals {
      credit_total: sums(final, :credit).sum(each => each.amount),
      holdback_total: sums(final, :holdback).sum(each => each.amount),
    },
    open_amendment: from.open_amendment()?.number,
    closed_at: from.closed_at,
  }
}

type State = undecided | open | repaired | credited | held | waived

fn state_of(from: File, agreed: [Obligation], requested: Defect) -> State {
  remedy = obligations.remedy(agreed, requested.line) else {
    return if from.is_dropped(requested.line) { :waived } else { :undecided }
  }

  match remedy {
    :repair => if from.is_finished(requested) { :repaired } else { :open }
    :credit => :credited
    :holdback => :held
    :waive => :waived
  }
}

fn defects_in(from: File, agreed: [Obligation], state: State) -> List<Defect> {
  claim every each in from.defects {
    result.any(found => found.line == each.line) == (state_of(from, agreed, each) == state)
  }

  claim is_in_order(result.map(each => each.line), from)
  claim every found in result { from.defects.get(found.line - 1) == found }

  from.defects.filter(each => state_of(from, agreed, each) == state)
}

fn open_repair(from: File, agreed: [Obligation], repair: Defect) -> OpenRepair {
  claim describes(result, from, repair)
  claim if obligations.of_line(agreed, repair.line) is some(owed) {
    shows_fallback(result.fallback, from, owed, repair)
  }

  OpenRepair {
    line: repair.line,
    description: repair.description,
    trade: repair.trade,
    needs_receipt: evidence.lacks_trade_receipt(from.receipts, repair),
    walkthrough: from.finding(repair.line),
    fallback: open_fallback(from, agreed, repair),
  }
}

fn open_fallback(from: File, agreed: [Obligation], repair: Defect) -> OpenFallback? {
  owed = try obligations.of_line(agreed, repair.line)
  fallback = try owed.term.fallback
  status = fallbacks.status(from, owed, repair)
  OpenFallback { remedy: fallback.remedy, amount: fallback.amount, status }
}

fn sums(agreed: [Obligation], remedy: Remedy) -> List<Sum> {
  require remedy.is_money
  claim every line: Line {
    result.count(each => each.lines.has(line))
      == agreed.count(each => each.term.remedy == remedy and each.covers(line))
  }

  claim every sum in result { is_signed_for(sum, agreed, remedy) }
  claim result.sum(each => each.amount.units) == cents(agreed, remedy)

  agreed.filter(each => each.term.remedy == remedy).map(each => Sum {
    amendment: each.amendment,
    lines: each.term.lines,
    amount: each.term.amount else panic("a term for money has an amount"),
    fallback: each.is_fallback,
  })
}

// ## Terms for the claims

// How many of the statement's lists of defects have this line, plus how many of its sums do.
spec fn places(statement: Statement, line: Line) -> Int {
  [
    statement.undecided.any(each => each.line == line),
    statement.open_repairs.any(each => each.line == line),
    statement.repaired.has(line),
    statement.waived.has(line),
  ].count(is_there => is_there)
    + statement.credits.count(each => each.lines.has(line))
    + statement.holdbacks.count(each => each.lines.has(line))
}

// Whether each line is one of the file's, and is higher than those before it.
spec fn is_in_order(lines: [Line], from: File) -> Bool {
  every at, line in lines {
    line <= from.defects.size and every earlier in 0..at { lines[earlier] < line }
  }
}

spec fn is_signed_for(sum: Sum, agreed: [Obligation], remedy: Remedy) -> Bool {
  any each in agreed {
    each.amendment == sum.amendment
      and each.term.remedy == remedy
      and each.term.lines == sum.lines
      and each.term.amount == sum.amount
      and each.is_fallback == sum.fallback
  }
}

// Whether the sum is a term that's in force, or else a fallback that was due when the deal closed.
spec fn is_owed(sum: Sum, from: File, remedy: Remedy) -> Bool {
  if not sum.fallback { return is_signed_for(sum, in_force(from.amendments), remedy) }

  from.closed_at is not none and any owed in in_force(from.amendments) {
    owed.amendment == sum.amendment
      and owed.term.lines == sum.lines
      and owed.term.fallback?.remedy == remedy
      and owed.term.fallback?.amount == sum.amount
      and falls_due(from, owed)
  }
}

// Whether this is an agreed repair that was last found done, and whose term isn't conceded.
spec fn is_passed(from: File, repair: Defect) -> Bool {
  from.finding(repair.line) is :done and any owed in in_force(from.amendments) {
    owed.covers(repair.line)
      and owed.term.remedy is :repair
      and not fallbacks.has_conceded(from, owed, repair.line)
  }
}

// Whether the deal has closed with this repair's fallback due.
spec fn is_paid(from: File, repair: Defect) -> Bool {
  from.closed_at is not none
    and any owed in in_force(from.amendments) { is_due(from, owed, repair) }
}

spec fn is_paid_by(from: File, remedy: Remedy, repair: Defect) -> Bool {
  from.closed_at is not none and any owed in in_force(from.amendments) {
    is_due(from, owed, repair) and owed.term.fallback?.remedy == remedy
  }
}

spec fn shows_fallback(shown: OpenFallback?, from: File, owed: Obligation, repair: Defect) -> Bool {
  fallback = owed.term.fallback else return shown is none
  shown is some(open)
    and open.remedy == fallback.remedy
    and open.amount == fallback.amount
    and open.status == fallbacks.status_for(from, owed, repair)
}

spec fn describes(open: OpenRepair, from: File, repair: Defect) -> Bool {
  has_receipt = any receipt in from.receipts {
    receipt.trade == repair.trade and receipt.lines.has(repair.line) and receipt.voided_at is none
  }

  open.line == repair.line
    and open.description == repair.description
    and open.trade == repair.trade
    and open.needs_receipt == (repair.trade is not none and not has_receipt)
    and open.walkthrough == from.finding(repair.line)
}

// A line has at most one obligation, so the first that's found is the only one.
proof fn count_of_line(agreed: [Obligation], remedy: Remedy, line: Line) {
  require agreed.count(each => each.covers(line)) <= 1
  claim agreed.count(each => each.term.remedy == remedy and each.covers(line))
    == if obligations.remedy(agreed, line) == remedy { 1 } else { 0 }
  claim (obligations.remedy(agreed, line) == remedy)
    == any each in agreed { each.term.remedy == remedy and each.covers(line) }
}

// Whether `agreed` has for this defect the term that was signed, or else the fallback that was
// paid.
spec fn is_settled(from: File, agreed: [Obligation], requested: Defect) -> Bool {
  signed = obligations.of_line(in_force(from.amendments), requested.line)
  found = obligations.of_line(agreed, requested.line)
  if is_paid(from, requested) {
    signed?.term.remedy == :repair
      and signed?.term.fallback is some(fallback)
      and found?.term.remedy == fallback.remedy
      and is_paid_by(from, :credit, requested) == (fallback.remedy is :credit)
      and is_paid_by(from, :holdback, requested) == (fallback.remedy is :holdback)
  } else {
    found == signed
  }
}

proof fn settles(from: File, signed: [Obligation], final: [Obligation], requested: Defect) {
  require signed == in_force(from.amendments) and from.defects.has(requested)
  require final.size == signed.size
    and every at, owed in signed { fallbacks.becomes(from, owed, final[at]) }
  claim is_settled(from, if from.closed_at is none { signed } else { final }, requested)

  prove every at, owed in signed {
    final[at].covers(requested.line) == owed.covers(requested.line)
  }

  only_one(signed, requested.line)
  prove every owed in signed {
    if owed.covers(requested.line) { falls_due(from, owed) == is_due(from, owed, requested) }
  }
}

proof fn only_one(agreed: [Obligation], line: Line) {
  require agreed.count(each => each.covers(line)) <= 1
  claim every each in agreed {
    if each.covers(line) { obligations.of_line(agreed, line) == each }
  }
}
