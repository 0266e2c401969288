// A deal's file, and every action that can change it. An action takes the account that's acting as
// `who`, and fails with a Refusal if the rules don't allow it. Its first claim says just when that
// is, with its own copy of each limit, so that a slip in either is noticed.
import time { Date }
import ./amendment { Amendment, Remedy, Signature, Term, Terms, Usd }
import ./deal { Deal, Revision, Side }
import ./defect { Defect, Drop, Line, NewDefect }
import ./evidence { Finding, NewReceipt, NewWalkthrough, Receipt, Walkthrough }
import ./fallbacks { Concession, NewConcession }
import ./obligations { in_force }
import ./refusal { Quota, Refusal }
import ./statement { Totals }

pub type File {
  pub readonly deal: Deal,
  pub readonly closed_at: Moment?,

  // Such a build charged the fallback of a repair that was found done but lacked its receipt, and
  // the deal keeps the statement that it closed on.
  pub readonly was_closed_by_older_build: Bool,

  pub readonly defects: List<Defect>,
  pub readonly drops: List<Drop>,
  pub readonly amendments: List<Amendment>,
  pub readonly receipts: List<Receipt>,
  pub readonly walkthroughs: List<Walkthrough>,
  pub readonly concessions: List<Concession>,

  // Those made since the file was loaded. Revisions have no quota, so the stored ones aren't read.
  pub readonly new_revisions: List<Revision> = [],
}
  // Each list is in the order of its numbers, so the last in a list is the latest.
  claim every at, each in @defects { each.line == at + 1 }
  claim every at, each in @amendments { each.number == at + 1 }
  claim every at, each in @receipts { each.number == at + 1 }
  claim every at, each in @walkthroughs { each.number == at + 1 }
  claim every at, each in @concessions { each.number == at + 1 }

  // Only the latest amendment can be open.
  claim every at, each in @amendments { each.status is not :offered or at == @amendments.size - 1 }

  // An open amendment is signed by whoever is now its side's agent, so they can't also answer it.
  claim every each in @amendments {
    each.status is not :offered or each.is_offer_of(@deal.agent_for(each.offered_by))
  }

  // No concession is for an amendment that's still open, or yet to be made.
  claim every each in @concessions { has_ended_up_to(@amendments, each.after_amendment) }

  // No amendment is after a walkthrough that's yet to be made.
  claim every each in @amendments { each.earlier_walkthroughs <= @walkthroughs.size }

  // A defect is never removed or reworded, and keeps the trade that it was requested with.
  claim every method {
    @defects.size >= old @defects.size and @defects[..old @defects.size] == old @defects
  }

  // An amendment keeps its terms and its signatures, and once it's no longer open it doesn't
  // change at all.
  claim every method {
    @amendments.size >= old @amendments.size and every at, was in old @amendments {
      @amendments[at].terms == was.terms
        and @amendments[at].offered_by == was.offered_by
        and (was.buyer_signature is none or @amendments[at].buyer_signature == was.buyer_signature)
        and (was.seller_signature is none
          or @amendments[at].seller_signature == was.seller_signature)
        and (was.status is :offered or @amendments[at] == was)
    }
  }

  // No other action makes or ends an offer.
  claim every method except [offer, sign, decline, withdraw, revise, end_open_amendment] {
    @amendments == old @amendments
  }

  // Only making an offer counts against a side's offers.
  claim every method except [offer] {
    every side: Side { @offers_left(side) == old @offers_left(side) }
  }

  // Nothing but the second signature changes an obligation.
  claim every method except [sign] { in_force(@amendments) == in_force(old @amendments) }

  // Only `revise` changes who is on the deal.
  claim every method except [revise] { @deal == old @deal }

  // Each change to the deal adds one revision, which has both versions and names the coordinator
  // who made it. Nothing else adds, changes or removes one.
  claim every method {
    if @deal == old @deal {
      @new_revisions == old @new_revisions
    } else {
      @new_revisions.last() is some(added)
        and @new_revisions == old @new_revisions + [added]
        and added.before == old @deal
        and added.after == @deal
        and added.revised_by == (old @deal).coordinator_id
    }
  }

  // Each action that an agent can take claims to leave them on file as having acted for their side,
  // and nothing clears that.
  claim every method {
    every account_id: Int, side: Side {
      if (old self).has_acted_for(account_id, side) { @has_acted_for(account_id, side) }
    }
  }

  // Nobody who has acted for one side is moved to the other.
  claim every method {
    every side: Side {
      @deal.agent_for(side) == (old @deal).agent_for(side)
        or not @has_acted_for(@deal.agent_for(side), side.other())
    }
  }

  // No action leaves a side with an agent who has acted for the other, unless it had one already. A
  // file doesn't know that a coordinator, who may file receipts, is never an agent.
  claim every method {
    every side: Side {
      if @has_acted_for(@deal.agent_for(side), side.other()) {
        (old self).has_acted_for((old @deal).agent_for(side), side.other())
          or @deal.agent_for(side) == @deal.coordinator_id
      }
    }
  }

  // What decides whether a repair is finished changes only by the action that's meant for it.
  claim every method except [request] { @defects == old @defects }
  claim every method except [add_receipt, void_receipt] { @receipts == old @receipts }
  claim every method except [add_walkthrough] { @walkthroughs == old @walkthroughs }

  // Only a walkthrough or a new term changes what a line was found to be.
  claim every method except [add_walkthrough, sign] {
    every line: Line { @finding(line) == (old self).finding(line) }
  }

  // Only conceding adds a concession, and nothing takes one back.
  claim every method except [concede] { @concessions == old @concessions }

  // Only dropping a line adds a drop, and nothing undoes one.
  claim every method except [drop_line] { @drops == old @drops }

  // Nothing is owed for a line when it's dropped, or ever after.
  claim every method {
    every line: Line {
      if @has_dropped(line)
          and (not (old self).has_dropped(line) or (old self).owes_nothing(line)) {
        @owes_nothing(line)
      }
    }
  }

  // A receipt that any action adds names a trade only with a license that has a digit.
  claim every method {
    every at, each in @receipts {
      if at >= old @receipts.size and each.trade is not none {
        each.license is some(license) and any byte in license.bytes { '0' <= byte <= '9' }
      }
    }
  }

  // And its work is recent enough for every line that it's to count for.
  claim every method {
    every at, each in @receipts {
      if at >= old @receipts.size { @is_recent(each.completed_on, each.lines) }
    }
  }

  // The seller never both repairs a defect and pays for it. One only comes to count as finished
  // while it's an agreed repair, and it stays one for as long as it counts.
  claim every method {
    every each in old @defects {
      if @is_finished(each)
          and (not (old self).is_finished(each) or (old self).is_agreed(:repair, each.line)) {
        @is_agreed(:repair, each.line)
      }
    }
  }

  // Once the deal has closed, nothing changes.
  claim every method {
    if old @closed_at is not none { identical(self, old self) }
  }

  // And only `close` closes it.
  claim every method except [close] { @closed_at == old @closed_at }

  // A deal that's open follows today's rules, and closes on them.
  claim @closed_at is not none or not @was_closed_by_older_build
  claim every method { @was_closed_by_older_build == old @was_closed_by_older_build }

// Returns a file as it was stored. Each numbered list is in the order of its numbers, from 1.
pub fn File.restore(
  take deal: Deal,
  closed_at: Moment?,
  was_closed_by_older_build: Bool,
  take defects: List<Defect>,
  take drops: List<Drop>,
  take amendments: List<Amendment>,
  take receipts: List<Receipt>,
  take walkthroughs: List<Walkthrough>,
  take concessions: List<Concession>,
) -> File {
  require closed_at is not none or not was_closed_by_older_build
  require every at, each in defects { each.line == at + 1 }
  require every at, each in amendments { each.number == at + 1 }
  require every at, each in receipts { each.number == at + 1 }
  require every at, each in walkthroughs { each.number == at + 1 }
  require every at, each in concessions { each.number == at + 1 }
  require every at, each in amendments { each.status is not :offered or at == amendments.size - 1 }
  require every each in amendments {
    each.status is not :offered or each.is_offer_of(deal.agent_for(each.offered_by))
  }

  require every each in concessions { has_ended_up_to(amendments, each.after_amendment) }
  require every each in amendments { each.earlier_walkthroughs <= walkthroughs.size }

  File {
    deal,
    closed_at,
    was_closed_by_older_build,
    defects,
    drops,
    amendments,
    receipts,
    walkthroughs,
    concessions,
  }
}

// Whether there are this many amendments, and none of those is open.
fn has_ended_up_to(amendments: [Amendment], number: Int) -> Bool {
  amendments.get(number - 1) is some(last) and last.status is not :offered
}

// ## The deal

// Changes the address, the closing day or the people. An agent's open offer ends with their place
// on the deal.
pub fn File.revise(edit self, who: Int, revised: Deal, now: Moment) {
  claim succeeds
    == old (@closed_at is none and who == @deal.coordinator_id and every side: Side {
      revised.agent_for(side) == @deal.agent_for(side)
        or not @has_acted_for(revised.agent_for(side), side.other())
    })

  claim if fails { identical(self, old self) }
  claim if succeeds { @deal == revised }
  claim if @deal != old @deal {
    @new_revisions.last() is some(added) and added.revised_by == who and added.revised_at == now
  }

  claim if @open_amendment() is some(open) {
    @deal.agent_for(open.offered_by) == (old @deal).agent_for(open.offered_by)
  }

  // It withdraws the offer of an agent who is replaced, and leaves any other alone.
  claim if (old self).open_amendment() is some(open) and succeeds {
    if open.is_offer_of(revised.agent_for(open.offered_by)) {
      @amendments == old @amendments
    } else {
      @amendments[open.number - 1].status is :withdrawn
    }
  }

  @check_not_closed()
  if who != @deal.coordinator_id { fail Refusal.only(:coordinator) }

  // An agent who stays isn't checked, since one in an old deal may have acted for both sides.
  (buyer, seller) = (revised.buyer_agent_id, revised.seller_agent_id)
  if (buyer != @deal.buyer_agent_id and @has_acted_for_seller(buyer))
      or (seller != @deal.seller_agent_id and @has_acted_for_buyer(seller)) {
    fail Refusal.changed_sides
  }

  if @open_amendment()?.offered_by is some(side)
      and revised.agent_for(side) != @deal.agent_for(side) {
    @end_open_amendment(:withdrawn)
  }

  if revised != @deal {
    @new_revisions.push(Revision {
      revised_by: who,
      revised_at: now,
      before: @deal,
      after: revised,
    })
  }

  @deal = revised
}

fn File.has_acted_for_seller(self, account_id: Int) -> Bool {
  @amendments.any(each => each.seller_signature?.account_id == account_id)
    or @amendments.any(each => each.offered_by is :buyer and each.declined_by == account_id)
    or @receipts.any(each => each.filed_by == account_id or each.voided_by == account_id)
    or @concessions.any(each => each.conceded_by == account_id)
}

fn File.has_acted_for_buyer(self, account_id: Int) -> Bool {
  @amendments.any(each => each.buyer_signature?.account_id == account_id)
    or @amendments.any(each => each.offered_by is :seller and each.declined_by == account_id)
    or @defects.any(each => each.requested_by == account_id)
    or @walkthroughs.any(each => each.recorded_by == account_id)
    or @drops.any(each => each.dropped_by == account_id)
}

// ## The request

// Adds defects to the buyer's list, and returns their line numbers.
pub fn File.request(edit self, who: Int, new: [NewDefect], now: Moment) -> List<Int> {
  claim succeeds
    == old (@closed_at is none and who == @deal.buyer_agent_id and @defects.size + new.size <= 200)
  claim if fails { identical(self, old self) }
  claim if succeeds and not new.is_empty() { @has_acted_for(who, :buyer) }

  // Each defect that was sent is filed as it was sent, in the caller's name, on the line that
  // they're told.
  claim if succeeds {
    @defects.size == old @defects.size + new.size
      and result.size == new.size
      and every at, sent in new {
        result[at] == old @defects.size + at + 1
          and @defects[result[at] - 1].description == sent.description
          and @defects[result[at] - 1].trade == sent.trade
          and @defects[result[at] - 1].requested_by == who
          and @defects[result[at] - 1].requested_at == now
      }
  }

  @check_not_closed()
  if @deal.side_of(who) != :buyer { fail Refusal.only(:buyer_agent) }
  check_quota(:defects, @defects.size + new.size)

  lines = List.filled_by(new.size, at => @defects.size + at + 1)
  for at, each in new {
    @defects.push(Defect {
      line: lines[at],
      description: each.description,
      trade: each.trade,
      requested_by: who,
      requested_at: now,
    })
  }

  lines
}

// Takes a line back for good, which waives it with no amendment.
pub fn File.drop_line(edit self, who: Int, line: Int, now: Moment) {
  claim succeeds
    == old (@closed_at is none
      and who == @deal.buyer_agent_id
      and 1 <= line <= @defects.size
      and not @has_dropped(line)
      and @owes_nothing(line))
  claim if fails { identical(self, old self) }
  claim if succeeds { @has_acted_for(who, :buyer) }

  // One drop is added, of that line, in the name of the account that sent it.
  claim if succeeds {
    @drops.last() is some(made)
      and @drops == old @drops + [made]
      and made.line == line
      and made.dropped_by == who
      and made.dropped_at == now
  }

  @check_not_closed()
  if @deal.side_of(who) != :buyer { fail Refusal.only(:buyer_agent) }
  requested = @defects.first_where(each => each.line == line) else fail Refusal.no_such_number
  if @is_dropped(requested.line) { fail Refusal.already_dropped(line) }

  // One side can't end an obligation that both have signed for.
  remedy = obligations.remedy(obligations.agreed(@amendments), requested.line)
  if remedy is some(:repair | :credit | :holdback) { fail Refusal.already_agreed(line) }

  @drops.push(Drop { line: requested.line, dropped_by: who, dropped_at: now })
}

pub fn File.is_dropped(self, line: Line) -> Bool { @drops.any(each => each.line == line) }

// ## Amendments

pub fn File.open_amendment(self) -> Amendment? {
  claim (result is none) == @amendments.all(each => each.status is not :offered)

  last = try @amendments.last()
  if last.status is :offered { last } else { none }
}

// Adds an amendment that `who` has signed for their side, and returns its number. If one is open,
// `counters` has to name it, so that two offers which cross can't end one that nobody has read.
pub fn File.offer(edit self, who: Int, terms: Terms, counters: Int?, now: Moment) -> Int {
  claim succeeds
    == old (@closed_at is none
      and (who == @deal.buyer_agent_id or who == @deal.seller_agent_id)
      and counters == @open_amendment()?.number
      and @offers_left(@own_side(who)) > 0
      and @can_amend(terms))
  claim if fails { identical(self, old self) }
  claim if succeeds { @has_acted_for(who, @own_side(who)) }

  // Nobody can use up another side's offers, and so leave a defect with no way to end.
  claim every party: Side {
    who == @deal.agent_for(party) or @offers_left(party) == old @offers_left(party)
  }

  // An agent signs only for their own side.
  claim if succeeds {
    @amendments.last() is some(made)
      and made.number == result
      and made.terms == terms
      and who
        == (if made.offered_by is :buyer { @deal.buyer_agent_id } else { @deal.seller_agent_id })
      and (made.buyer_signature is none or who == @deal.buyer_agent_id)
      and (made.seller_signature is none or who == @deal.seller_agent_id)
  }

  // The offer is added, open, and signed in the name of the account that made it.
  claim if succeeds {
    @amendments.size == old @amendments.size + 1
      and @open_amendment() is some(made)
      and (made.buyer_signature else made.seller_signature)
        == Signature { account_id: who, at: now }
  }

  // It ends the amendment that was open.
  claim if succeeds and (old self).open_amendment() is some(earlier) {
    @amendments[earlier.number - 1].status is :countered
  }

  @check_not_closed()
  side = @agent_side(who)
  open = @open_amendment()?.number
  if counters is not none and counters != open { fail Refusal.not_open }
  if open is some(number) and counters is none { fail Refusal.must_counter(number) }
  check_quota(:offers, @amendments.count(each => each.offered_by == side) + 1)
  @check_terms(terms)

  @end_open_amendment(:countered)
  number = @amendments.size + 1
  @amendments.push(amendment.offer(number, side, terms, Signature { account_id: who, at: now }))
  number
}

// Adds the second signature to the open amendment, which puts its terms in force.
pub fn File.sign(edit self, who: Int, number: Int, now: Moment) {
  claim succeeds == old (@awaits(who, number) and @can_amend(@amendments[number - 1].terms))
  claim if fails { identical(self, old self) }
  claim if succeeds { @has_acted_for(who, @own_side(who)) }

  // The amendment is then signed by both, and no other is added or changed.
  claim if succeeds {
    @amendments.last() is some(signed)
      and signed.is_signed_by_both()
      and @amendments == (old @amendments)[..old @amendments.size - 1] + [signed]
  }

  // The new signature names the account that signed.
  claim if succeeds {
    @amendments.last() is some(signed)
      and (if signed.offered_by is :buyer {
        signed.seller_signature
      } else {
        signed.buyer_signature
      }) == Signature { account_id: who, at: now }
  }

  // Nobody is bound without their own agent's signature, and no one account gives both.
  claim if succeeds {
    @amendments.last() is some(signed)
      and signed.buyer_signature?.account_id == @deal.buyer_agent_id
      and signed.seller_signature?.account_id == @deal.seller_agent_id
      and @deal.buyer_agent_id != @deal.seller_agent_id
  }

  // Nobody loses an obligation unless the amendment says what becomes of each of its lines.
  claim every was in in_force(old @amendments) {
    in_force(@amendments).has(was)
      or (@amendments.last() is some(signed)
        and every line in was.term.lines { signed.terms.any(term => term.lines.has(line)) })
  }

  // A new term starts unconceded.
  claim every each in in_force(@amendments) {
    in_force(old @amendments).has(each)
      or every line in each.term.lines { not fallbacks.has_conceded(self, each, line) }
  }

  // It also starts unseen, and every other line keeps its finding.
  claim every line: Line {
    @finding(line)
      == if succeeds and amendment.names(@amendments[number - 1].terms, line) {
        :not_seen
      } else {
        (old self).finding(line)
      }
  }

  // The seller doesn't take on anything new for a defect that they've already repaired.
  claim every fixed in @defects {
    every each in in_force(@amendments) {
      if (old self).is_finished(fixed) and each.covers(fixed.line) {
        in_force(old @amendments).has(each)
      }
    }
  }

  @check_not_closed()
  side = @agent_side(who)
  open = @find_open(number)
  if side == open.offered_by { fail Refusal.only(:other_side) }

  // They were checked when they were offered, but a repair may have been finished since.
  @check_terms(open.terms)

  @amendments[@amendments.size - 1] =
    open.countersigned(Signature { account_id: who, at: now }, @walkthroughs.size)
  prove every was in in_force(old @amendments) {
    in_force(@amendments).has(was) or amendment.touches(open.terms, was.term)
  }
}

// Turns down the other side's open amendment, without a counteroffer.
pub fn File.decline(edit self, who: Int, number: Int) {
  claim succeeds == old @awaits(who, number)
  claim if fails { identical(self, old self) }
  claim if succeeds { @has_acted_for(who, @own_side(who)) }
  claim if succeeds {
    @amendments.size == number == old @amendments.size
      and @amendments[number - 1].status is :declined
      and @amendments[number - 1].declined_by == who
  }

  @check_not_closed()
  side = @agent_side(who)
  open = @find_open(number)
  if side == open.offered_by { fail Refusal.only(:other_side) }
  @amendments[@amendments.size - 1] = Amendment { ..open, status: :declined, declined_by: who }
}

// Takes back one's own open amendment.
pub fn File.withdraw(edit self, who: Int, number: Int) {
  claim succeeds
    == old (@closed_at is none
      and @open_amendment() is some(open)
      and open.number == number
      and open.is_offer_of(who))
  claim if fails { identical(self, old self) }
  claim if succeeds { @has_acted_for(who, @own_side(who)) }
  claim if succeeds {
    @amendments.size == number == old @amendments.size
      and @amendments[number - 1].status is :withdrawn
  }

  @check_not_closed()
  side = @agent_side(who)
  if side != @find_open(number).offered_by { fail Refusal.only(:offering_side) }
  @end_open_amendment(:withdrawn)
}

fn File.find_open(self, number: Int) -> Amendment {
  if @open_amendment() is some(open) and open.number == number { return open }
  if 1 <= number <= @amendments.size { fail Refusal.not_open }
  fail Refusal.no_such_number
}

fn File.end_open_amendment(edit self, status: amendment.Status) {
  require status is :countered | :withdrawn and @closed_at is none

  open = @open_amendment() else return
  @amendments[@amendments.size - 1] = Amendment { ..open, status }
}

fn File.check_terms(self, terms: Terms) {
  claim succeeds == @can_amend(terms)

  for at, term in terms {
    invariant every earlier in terms[..at] {
      every line in earlier.lines { line <= @defects.size }
    }

    for line in term.lines { _ = @defect_at(line) }
  }

  for each in @defects {
    if amendment.names(terms, each.line) and @is_finished(each) {
      fail Refusal.already_repaired(each.line)
    }
  }

  if obligations.left_behind(obligations.agreed(@amendments), terms) is some(line) {
    fail Refusal.left_behind(line)
  }

  for each in @drops {
    if amendment.names(terms, each.line) { fail Refusal.already_dropped(each.line) }
  }
}

// ## Evidence

// The service doesn't know the home's time zone, so a date has come once it has come anywhere.
const furthest_ahead_of_utc = 14h

// Work may be done a little before it's requested.
const most_days_before_request = 90

// Returns the receipt's number.
pub fn File.add_receipt(edit self, who: Int, new: NewReceipt, now: Moment) -> Int {
  claim succeeds
    == old (@closed_at is none
      and (who == @deal.seller_agent_id or who == @deal.coordinator_id)
      and new.completed_on <= time.date(now + 14h)
      and @receipts.size < 500
      and @are_repairs(new.lines)
      and @is_recent(new.completed_on, new.lines))
  claim if fails { identical(self, old self) }
  claim if succeeds { @has_acted_for(who, :seller) }

  // One receipt is added, as it was sent, in the name of the account that sent it.
  claim if succeeds {
    @receipts.last() is some(filed)
      and @receipts == old @receipts + [filed]
      and filed.number == result
      and filed.is_copy_of(new)
      and filed.filed_by == who
      and filed.filed_at == now
      and filed.voided_at is none
      and filed.voided_by is none
  }

  @check_not_closed()
  @check_keeps_receipts(who)
  if new.completed_on > time.date(now + furthest_ahead_of_utc) { fail Refusal.work_in_future }
  check_quota(:receipts, @receipts.size + 1)
  @check_are_repairs(new.lines)
  @check_is_recent(new.completed_on, new.lines)

  number = @receipts.size + 1
  @receipts.push(Receipt {
    number,
    contractor: new.contractor,
    trade: new.trade,
    license: new.license,
    invoice: new.invoice,
    completed_on: new.completed_on,
    lines: new.lines,
    filed_by: who,
    filed_at: now,
    voided_at: none,
    voided_by: none,
  })

  number
}

// For a receipt that was mistaken or false. It stays on file, and no longer counts.
pub fn File.void_receipt(edit self, who: Int, number: Int, now: Moment) {
  claim succeeds
    == old (@closed_at is none
      and (who == @deal.seller_agent_id or who == @deal.coordinator_id)
      and 1 <= number <= @receipts.size
      and @receipts[number - 1].voided_at is none)
  claim if fails { identical(self, old self) }
  claim if succeeds { @has_acted_for(who, :seller) }

  // The receipt with that number is voided in the caller's name, and nothing else about any receipt
  // changes.
  claim if succeeds {
    @receipts.size == old @receipts.size and every at, was in old @receipts {
      @receipts[at]
        == if was.number == number {
          Receipt { ..was, voided_at: now, voided_by: who }
        } else {
          was
        }
    }
  }

  @check_not_closed()
  @check_keeps_receipts(who)
  edit receipt =
    @receipts.first_where(each => each.number == number) else fail Refusal.no_such_number

  if receipt.voided_at is not none { fail Refusal.already_void }
  receipt.voided_at = now
  receipt.voided_by = who
}

// Returns the walkthrough's number.
pub fn File.add_walkthrough(edit self, who: Int, new: NewWalkthrough, now: Moment) -> Int {
  claim succeeds
    == old (@closed_at is none
      and who == @deal.buyer_agent_id
      and @walkthroughs.size < 200
      and @are_repairs(new.done)
      and @are_repairs(new.not_done))
  claim if fails { identical(self, old self) }
  claim if succeeds { @has_acted_for(who, :buyer) }

  // One walkthrough is added, as it was sent, in the name of the account that sent it.
  claim if succeeds {
    @walkthroughs.last() is some(visit)
      and @walkthroughs == old @walkthroughs + [visit]
      and visit.number == result
      and visit.done == new.done
      and visit.not_done == new.not_done
      and visit.note == new.note
      and visit.recorded_by == who
      and visit.recorded_at == now
  }

  // It decides the lines that it names, and no others.
  claim every line: Line {
    @finding(line)
      == if succeeds and new.done.has(line) {
        :done
      } else if succeeds and new.not_done.has(line) {
        :not_done
      } else {
        (old self).finding(line)
      }
  }

  @check_not_closed()
  if @deal.side_of(who) != :buyer { fail Refusal.only(:buyer_agent) }
  check_quota(:walkthroughs, @walkthroughs.size + 1)
  @check_are_repairs(new.done + new.not_done)

  number = @walkthroughs.size + 1
  @walkthroughs.push(Walkthrough {
    number,
    done: new.done,
    not_done: new.not_done,
    note: new.note,
    recorded_by: who,
    recorded_at: now,
  })

  number
}

// Returns what the buyer last found of this line since its present term was signed.
pub fn File.finding(self, line: Line) -> Finding {
  source =
    @amendments.last_where(each => each.status is :agreed and amendment.names(each.terms, line))
  evidence.latest_finding(@walkthroughs[(source?.earlier_walkthroughs else 0)..], line)
}

// Whether the receipts and walkthroughs show that this defect has been put right. A receipt alone
// doesn't finish a repair, and the buyer's word doesn't stand in for a license.
pub fn File.is_finished(self, repair: Defect) -> Bool {
  claim result
    == (@finding(repair.line) is :done
      and (repair.trade is none or any receipt in @receipts {
        receipt.trade == repair.trade
          and receipt.lines.has(repair.line)
          and receipt.voided_at is none
      }))

  @finding(repair.line) is :done and not evidence.lacks_trade_receipt(@receipts, repair)
}

fn File.check_keeps_receipts(self, who: Int) {
  if who != @deal.seller_agent_id and who != @deal.coordinator_id {
    fail Refusal.only(:seller_agent_or_coordinator)
  }
}

fn File.check_are_repairs(self, lines: [Line]) {
  claim succeeds == @are_repairs(lines)

  agreed = obligations.agreed(@amendments)
  for line in lines {
    _ = @defect_at(line)
    if obligations.remedy(agreed, line) != :repair { fail Refusal.not_a_repair(line) }
  }
}

fn File.check_is_recent(self, completed_on: Date, lines: [Line]) {
  claim succeeds == @is_recent(completed_on, lines)

  for line in lines {
    requested_on = time.date(@defect_at(line).requested_at)
    if time.days_between(completed_on, requested_on) > most_days_before_request {
      fail Refusal.work_too_old(line)
    }
  }
}

// ## Concessions

// Accepts that some repairs are unfinished, which makes their fallbacks due. Returns the
// concession's number.
pub fn File.concede(edit self, who: Int, new: NewConcession, now: Moment) -> Int {
  claim succeeds
    == old (@closed_at is none
      and who == @deal.seller_agent_id
      and @concessions.size < 200
      and every line in new.lines { @can_concede(line) })
  claim if fails { identical(self, old self) }
  claim if succeeds { @has_acted_for(who, :seller) }

  // One concession is added, as it was sent, in the name of the account that sent it.
  claim if succeeds {
    @concessions.last() is some(made)
      and @concessions == old @concessions + [made]
      and made.number == result
      and made.lines == new.lines
      and made.conceded_by == who
      and made.conceded_at == now
  }

  // It's for the terms that are in force.
  claim every owed in in_force(@amendments) {
    every line in new.lines {
      if succeeds { fallbacks.has_conceded(self, owed, line) }
    }
  }

  @check_not_closed()
  if @deal.side_of(who) != :seller { fail Refusal.only(:seller_agent) }
  check_quota(:concessions, @concessions.size + 1)
  @check_can_concede(new.lines)

  number = @concessions.size + 1
  @concessions.push(Concession {
    number,
    lines: new.lines,
    conceded_by: who,
    conceded_at: now,
    after_amendment: if @open_amendment() is some(open) {
      open.number - 1
    } else {
      @amendments.size
    },
  })

  number
}

fn File.check_can_concede(self, lines: [Line]) {
  claim succeeds == every line in lines { @can_concede(line) }

  agreed = obligations.agreed(@amendments)
  for line in lines {
    repair = @defect_at(line)
    owed = obligations.of_line(agreed, line) else fail Refusal.not_a_repair(line)
    if owed.term.remedy is not :repair { fail Refusal.not_a_repair(line) }
    if @is_finished(repair) { fail Refusal.already_repaired(line) }
    if owed.term.fallback is none { fail Refusal.no_fallback(line) }
    if fallbacks.is_conceded(@concessions, owed, line) { fail Refusal.already_conceded(line) }
  }
}

// ## Closing

// Closes the deal on the totals that the coordinator is settling with. They're refused if they
// aren't the statement's `at_closing`, as when a repair was finished after that was read.
pub fn File.close(edit self, who: Int, credit_total: Usd, holdback_total: Usd, now: Moment) {
  claim succeeds
    == old (@closed_at is none
      and who == @deal.coordinator_id
      and @open_amendment() is none
      and every each in @defects { @ends_at_closing(each) }
      and credit_total.units == @closing_cents(:credit)
      and holdback_total.units == @closing_cents(:holdback))
  claim if fails { identical(self, old self) }
  claim if succeeds { @closed_at == now }

  // No defect is left hanging in the closed file.
  claim if succeeds {
    every each in @defects { @ends_at_closing(each) }
  }

  // The closed deal's statement has the totals that it was closed on.
  claim if succeeds {
    statement.of(self).credit_total == credit_total
      and statement.of(self).holdback_total == holdback_total
  }

  @check_not_closed()
  if who != @deal.coordinator_id { fail Refusal.only(:coordinator) }

  final = statement.of(self)

  // What the statement shows as hanging is just what wouldn't end at closing.
  prove every each in final.undecided { not @ends_at_closing(@defects[each.line - 1]) }
  prove every open in final.open_repairs {
    @ends_at_closing(@defects[open.line - 1]) == (open.fallback?.status == :due)
  }

  if final.open_amendment is some(number) { fail Refusal.amendment_open(number) }
  if final.undecided.first() is some(each) { fail Refusal.undecided(each.line) }
  if final.open_repairs.first_where(each => each.fallback?.status != :due) is some(open) {
    fail Refusal.repair_open(open.line)
  }

  // With none of those left, every defect ends at closing.
  prove every each in @defects { @ends_at_closing(each) }
  if final.at_closing != (Totals { credit_total, holdback_total }) { fail Refusal.wrong_totals }

  @closed_at = now
}

// ## Checks that several actions make

fn File.check_not_closed(self) {
  if @closed_at is not none { fail Refusal.closed }
}

fn File.agent_side(self, who: Int) -> Side { @deal.side_of(who) else fail Refusal.only(:agents) }

fn File.defect_at(self, line: Line) -> read Defect {
  @defects.get(line - 1) else fail Refusal.no_such_line(line)
}

fn check_quota(quota: Quota, count: Int) {
  if count > quota.most { fail Refusal.over_quota(quota) }
}

// ## Terms for the claims

// Whether this remedy is in force for this line.
pub spec fn File.is_agreed(self, remedy: Remedy, line: Line) -> Bool {
  any each in in_force(@amendments) { each.term.remedy == remedy and each.term.lines.has(line) }
}

pub spec fn File.has_dropped(self, line: Line) -> Bool {
  any each in @drops { each.line == line }
}

// Whether no repair, credit or holdback is in force for this line.
pub spec fn File.owes_nothing(self, line: Line) -> Bool {
  every each in in_force(@amendments) {
    if each.term.lines.has(line) { each.term.remedy is :waive }
  }
}

// Whether the amendment with this number is open, and it's for `who` to answer.
spec fn File.awaits(self, who: Int, number: Int) -> Bool {
  @closed_at is none
    and @open_amendment() is some(open)
    and open.number == number
    and who
      == (if open.offered_by is :buyer { @deal.seller_agent_id } else { @deal.buyer_agent_id })
}

// Whether anything on file shows this account acting for this side. The code has its own copy, in
// `has_acted_for_seller` and `has_acted_for_buyer`, so that a slip in either is noticed.
spec fn File.has_acted_for(self, account_id: Int, side: Side) -> Bool {
  if side is :seller {
    any each in @amendments { each.seller_signature?.account_id == account_id }
      or any each in @amendments { each.offered_by is :buyer and each.declined_by == account_id }
      or any each in @receipts { each.filed_by == account_id or each.voided_by == account_id }
      or any each in @concessions { each.conceded_by == account_id }
  } else {
    any each in @amendments { each.buyer_signature?.account_id == account_id }
      or any each in @amendments {
        each.offered_by is :seller and each.declined_by == account_id
      }
      or any each in @defects { each.requested_by == account_id }
      or any each in @walkthroughs { each.recorded_by == account_id }
      or any each in @drops { each.dropped_by == account_id }
  }
}

// The side of one of the deal's two agents.
spec fn File.own_side(self, agent_id: Int) -> Side {
  if agent_id == @deal.buyer_agent_id { :buyer } else { :seller }
}

spec fn File.offers_left(self, side: Side) -> Int {
  100 - @amendments.count(each => each.offered_by == side)
}

// Whether each line of the terms was requested and isn't repaired or dropped, and no sum would be
// split.
spec fn File.can_amend(self, terms: [Term]) -> Bool {
  obligations.replaces_whole(in_force(@amendments), terms) and every term in terms {
    every line in term.lines {
      line <= @defects.size and not @is_finished(@defects[line - 1]) and not @has_dropped(line)
    }
  }
}

spec fn File.are_repairs(self, lines: [Line]) -> Bool {
  every line in lines { line <= @defects.size and @is_agreed(:repair, line) }
}

// Whether the work was done no more than 90 days before each of these lines was requested.
spec fn File.is_recent(self, completed_on: Date, lines: [Line]) -> Bool {
  every line in lines {
    line <= @defects.size
      and completed_on.day_number() + 90 >= time.date(@defects[line - 1].requested_at).day_number()
  }
}

// Whether the line is an unfinished repair whose present term has a fallback, and isn't conceded.
spec fn File.can_concede(self, line: Line) -> Bool {
  line <= @defects.size
    and not @is_finished(@defects[line - 1])
    and any owed in in_force(@amendments) {
      owed.covers(line)
        and owed.term.remedy is :repair
        and owed.term.fallback is not none
        and not fallbacks.has_conceded(self, owed, line)
    }
}

// Whether the defect was dropped, or has an agreed term that leaves no repair open at closing.
spec fn File.ends_at_closing(self, requested: Defect) -> Bool {
  if @has_dropped(requested.line) and @owes_nothing(requested.line) { return true }

  any agreed in in_force(@amendments) {
    agreed.covers(requested.line)
      and (agreed.term.remedy is not :repair
        or @is_finished(requested)
        or fallbacks.is_due(self, agreed, requested))
  }
}

// What closing comes to in credits or in holdbacks: those in force, and the fallbacks that are due.
pub spec fn File.closing_cents(self, remedy: Remedy) -> Int {
  obligations.cents(in_force(@amendments), remedy)
    + fallbacks.due_cents(self, in_force(@amendments), remedy)
}
