// Receipts and walkthroughs, and when they show that a repair is finished.
part of file

// ## Receipts

// The service doesn't know the home's time zone, so a date has come once it has come anywhere.
const furthest_ahead_of_utc = 14h

// Work may be done a little before it's requested.
const most_days_before_request = 90

// Returns the receipt's number.
pub fn File.add_receipt(edit self, who: Int, new: NewReceipt, now: Moment) -> Int {
  claim succeeds
    == old (@closed_at is none
      and (who == @deal.seller_agent_id or who == @deal.coordinator_id)
      and new.completed_on <= time.date(now + 14h)
      and @receipts.size < 500
      and @are_repairs(new.lines)
      and @is_recent(new.completed_on, new.lines))
  claim if fails { identical(self, old self) }
  claim if succeeds { @has_acted_for(who, :seller) }

  // One receipt is added, as it was sent, in the name of the account that sent it.
  claim if succeeds {
    @receipts.last() is some(filed)
      and @receipts == old @receipts + [filed]
      and filed.number == result
      and filed.is_copy_of(new)
      and filed.filed_by == who
      and filed.filed_at == now
      and filed.voided_at is none
      and filed.voided_by is none
  }

  @check_not_closed()
  @check_keeps_receipts(who)
  if new.completed_on > time.date(now + furthest_ahead_of_utc) { fail Refusal.work_in_future }
  check_quota(:receipts, @receipts.size + 1)
  @check_are_repairs(new.lines)
  @check_is_recent(new.completed_on, new.lines)

  number = @receipts.size + 1
  @receipts.push(Receipt {
    number,
    contractor: new.contractor,
    trade: new.trade,
    license: new.license,
    invoice: new.invoice,
    completed_on: new.completed_on,
    lines: new.lines,
    filed_by: who,
    filed_at: now,
    voided_at: none,
    voided_by: none,
  })

  number
}

// For a receipt that was mistaken or false. It stays on file, and no longer counts.
pub fn File.void_receipt(edit self, who: Int, number: Int, now: Moment) {
  claim succeeds
    == old (@closed_at is none
      and (who == @deal.seller_agent_id or who == @deal.coordinator_id)
      and 1 <= number <= @receipts.size
      and @receipts[number - 1].voided_at is none)
  claim if fails { identical(self, old self) }
  claim if succeeds { @has_acted_for(who, :seller) }

  // The receipt with that number is voided in the caller's name, and nothing else about any receipt
  // changes.
  claim if succeeds {
    @receipts.size == old @receipts.size and every at, was in old @receipts {
      @receipts[at]
        == if was.number == number {
          Receipt { ..was, voided_at: now, voided_by: who }
        } else {
          was
        }
    }
  }

  @check_not_closed()
  @check_keeps_receipts(who)
  edit receipt =
    @receipts.first_where(each => each.number == number) else fail Refusal.no_such_number

  if receipt.voided_at is not none { fail Refusal.already_void }
  receipt.voided_at = now
  receipt.voided_by = who
}

fn File.check_keeps_receipts(self, who: Int) {
  if who != @deal.seller_agent_id and who != @deal.coordinator_id {
    fail Refusal.only(:seller_agent_or_coordinator)
  }
}

fn File.check_is_recent(self, completed_on: Date, lines: [Line]) {
  claim succeeds == @is_recent(completed_on, lines)

  for line in lines {
    requested_on = time.date(@defect_at(line).requested_at)
    if time.days_between(completed_on, requested_on) > most_days_before_request {
      fail Refusal.work_too_old(line)
    }
  }
}

// ## Walkthroughs

// Returns the walkthrough's number.
pub fn File.add_walkthrough(edit self, who: Int, new: NewWalkthrough, now: Moment) -> Int {
  claim succeeds
    == old (@closed_at is none
      and who == @deal.buyer_agent_id
      and @walkthroughs.size < 200
      and @are_repairs(new.done)
      and @are_repairs(new.not_done))
  claim if fails { identical(self, old self) }
  claim if succeeds { @has_acted_for(who, :buyer) }

  // One walkthrough is added, as it was sent, in the name of the account that sent it.
  claim if succeeds {
    @walkthroughs.last() is some(visit)
      and @walkthroughs == old @walkthroughs + [visit]
      and visit.number == result
      and visit.done == new.done
      and visit.not_done == new.not_done
      and visit.note == new.note
      and visit.recorded_by == who
      and visit.recorded_at == now
  }

  // It decides the lines that it names, and no others.
  claim every line: Line {
    @finding(line)
      == if succeeds and new.done.has(line) {
        :done
      } else if succeeds and new.not_done.has(line) {
        :not_done
      } else {
        (old self).finding(line)
      }
  }

  @check_not_closed()
  if @deal.side_of(who) != :buyer { fail Refusal.only(:buyer_agent) }
  check_quota(:walkthroughs, @walkthroughs.size + 1)
  @check_are_repairs(new.done + new.not_done)

  number = @walkthroughs.size + 1
  @walkthroughs.push(Walkthrough {
    number,
    done: new.done,
    not_done: new.not_done,
    note: new.note,
    recorded_by: who,
    recorded_at: now,
  })

  number
}

// Returns what the buyer last found of this line since its present term was signed.
pub fn File.finding(self, line: Line) -> Finding {
  source =
    @amendments.last_where(each => each.status is :agreed and amendment.names(each.terms, line))
  evidence.latest_finding(@walkthroughs[(source?.earlier_walkthroughs else 0)..], line)
}

// ## Both together

// Whether the receipts and walkthroughs show that this defect has been put right. A receipt alone
// doesn't finish a repair, and the buyer's word doesn't stand in for a license.
pub fn File.is_finished(self, repair: Defect) -> Bool {
  claim result
    == (@finding(repair.line) is :done
      and (repair.trade is none or any receipt in @receipts {
        receipt.trade == repair.trade
          and receipt.lines.has(repair.line)
          and receipt.voided_at is none
      }))

  @finding(repair.line) is :done and not evidence.lacks_trade_receipt(@receipts, repair)
}

fn File.check_are_repairs(self, lines: [Line]) {
  claim succeeds == @are_repairs(lines)

  agreed = obligations.agreed(@amendments)
  for line in lines {
    _ = @defect_at(line)
    if obligations.remedy(agreed, line) != :repair { fail Refusal.not_a_repair(line) }
  }
}
