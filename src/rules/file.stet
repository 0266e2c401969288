// A deal's file, and the rules that every change to it keeps. The actions that change it are File's
// methods, which are in this module's parts, and so are all under the claims below.
//
// An action takes the account that's acting as `who`, and fails with a Refusal if the rules don't
// allow it. Its first claim says just when that is, with its own copy of each limit, so that a slip
// in either is noticed.
part file/revising, file/requesting, file/amending, file/recording, file/conceding, file/closing
part file/claim_terms

import time { Date }
import ./amendment { Amendment, Remedy, Signature, Term, Terms, Usd }
import ./deal { Deal, Revision, Side }
import ./defect { Defect, Drop, Line, NewDefect }
import ./evidence { Finding, NewReceipt, NewWalkthrough, Receipt, Walkthrough }
import ./fallbacks { Concession, NewConcession }
import ./obligations { in_force }
import ./refusal { Quota, Refusal }
import ./statement { Totals }

pub type File {
  pub readonly deal: Deal,
  pub readonly closed_at: Moment?,

  // Whether the deal closed under the rule that work which was found done costs nothing unless it's
  // conceded. It's false for an open deal, and for one that closed before there was such a rule.
  pub readonly spared_done_work: Bool,

  pub readonly defects: List<Defect>,
  pub readonly drops: List<Drop>,
  pub readonly amendments: List<Amendment>,
  pub readonly receipts: List<Receipt>,
  pub readonly walkthroughs: List<Walkthrough>,
  pub readonly concessions: List<Concession>,

  // Those made since the file was loaded. Revisions have no quota, so the stored ones aren't read.
  pub readonly new_revisions: List<Revision> = [],
}
  // Each list is in the order of its numbers, so the last in a list is the latest.
  claim every at, each in @defects { each.line == at + 1 }
  claim every at, each in @amendments { each.number == at + 1 }
  claim every at, each in @receipts { each.number == at + 1 }
  claim every at, each in @walkthroughs { each.number == at + 1 }
  claim every at, each in @concessions { each.number == at + 1 }

  // Only the latest amendment can be open.
  claim every at, each in @amendments { each.status is not :offered or at == @amendments.size - 1 }

  // An open amendment is signed by whoever is now its side's agent, so they can't also answer it.
  claim every each in @amendments {
    each.status is not :offered or each.is_offer_of(@deal.agent_for(each.offered_by))
  }

  // No concession is for an amendment that's still open, or yet to be made.
  claim every each in @concessions { has_ended_up_to(@amendments, each.after_amendment) }

  // No amendment is after a walkthrough that's yet to be made.
  claim every each in @amendments { each.earlier_walkthroughs <= @walkthroughs.size }

  // A defect is never removed or reworded, and keeps the trade that it was requested with.
  claim every method {
    @defects.size >= old @defects.size and @defects[..old @defects.size] == old @defects
  }

  // An amendment keeps its terms and its signatures, and once it's no longer open it doesn't
  // change at all.
  claim every method {
    @amendments.size >= old @amendments.size and every at, was in old @amendments {
      @amendments[at].terms == was.terms
        and @amendments[at].offered_by == was.offered_by
        and (was.buyer_signature is none or @amendments[at].buyer_signature == was.buyer_signature)
        and (was.seller_signature is none
          or @amendments[at].seller_signature == was.seller_signature)
        and (was.status is :offered or @amendments[at] == was)
    }
  }

  // No other action makes or ends an offer.
  claim every method except [offer, sign, decline, withdraw, revise, end_open_amendment] {
    @amendments == old @amendments
  }

  // Only making an offer counts against a side's offers.
  claim every method except [offer] {
    every side: Side { @offers_left(side) == old @offers_left(side) }
  }

  // Nothing but the second signature changes an obligation.
  claim every method except [sign] { in_force(@amendments) == in_force(old @amendments) }

  // Only `revise` changes who is on the deal.
  claim every method except [revise] { @deal == old @deal }

  // Each change to the deal adds one revision, which has both versions and names the coordinator
  // who made it. Nothing else adds, changes or removes one.
  claim every method {
    if @deal == old @deal {
      @new_revisions == old @new_revisions
    } else {
      @new_revisions.last() is some(added)
        and @new_revisions == old @new_revisions + [added]
        and added.before == old @deal
        and added.after == @deal
        and added.revised_by == (old @deal).coordinator_id
    }
  }

  // Each action that an agent can take claims to leave them on file as having acted for their side,
  // and nothing clears that.
  claim every method {
    every account_id: Int, side: Side {
      if (old self).has_acted_for(account_id, side) { @has_acted_for(account_id, side) }
    }
  }

  // Nobody who has acted for one side is moved to the other.
  claim every method {
    every side: Side {
      @deal.agent_for(side) == (old @deal).agent_for(side)
        or not @has_acted_for(@deal.agent_for(side), side.other())
    }
  }

  // No action leaves a side with an agent who has acted for the other, unless it had one already. A
  // file doesn't know that a coordinator, who may file receipts, is never an agent.
  claim every method {
    every side: Side {
      if @has_acted_for(@deal.agent_for(side), side.other()) {
        (old self).has_acted_for((old @deal).agent_for(side), side.other())
          or @deal.agent_for(side) == @deal.coordinator_id
      }
    }
  }

  // What decides whether a repair is finished changes only by the action that's meant for it.
  claim every method except [request] { @defects == old @defects }
  claim every method except [add_receipt, void_receipt] { @receipts == old @receipts }
  claim every method except [add_walkthrough] { @walkthroughs == old @walkthroughs }

  // Only a walkthrough or a new term changes what a line was found to be.
  claim every method except [add_walkthrough, sign] {
    every line: Line { @finding(line) == (old self).finding(line) }
  }

  // Only conceding adds a concession, and nothing takes one back.
  claim every method except [concede] { @concessions == old @concessions }

  // Only dropping a line adds a drop, and nothing undoes one.
  claim every method except [drop_line] { @drops == old @drops }

  // Nothing is owed for a line when it's dropped, or ever after.
  claim every method {
    every line: Line {
      if @has_dropped(line)
          and (not (old self).has_dropped(line) or (old self).owes_nothing(line)) {
        @owes_nothing(line)
      }
    }
  }

  // A receipt that any action adds names a trade only with a license that has a digit.
  claim every method {
    every at, each in @receipts {
      if at >= old @receipts.size and each.trade is not none {
        each.license is some(license) and any byte in license.bytes { '0' <= byte <= '9' }
      }
    }
  }

  // And its work is recent enough for every line that it's to count for.
  claim every method {
    every at, each in @receipts {
      if at >= old @receipts.size { @is_recent(each.completed_on, each.lines) }
    }
  }

  // The seller never both repairs a defect and pays for it. One only comes to count as finished
  // while it's an agreed repair, and it stays one for as long as it counts.
  claim every method {
    every each in old @defects {
      if @is_finished(each)
          and (not (old self).is_finished(each) or (old self).is_agreed(:repair, each.line)) {
        @is_agreed(:repair, each.line)
      }
    }
  }

  // Once the deal has closed, nothing changes.
  claim every method {
    if old @closed_at is not none { identical(self, old self) }
  }

  // And only `close` closes it.
  claim every method except [close] {
    @closed_at == old @closed_at and @spared_done_work == old @spared_done_work
  }

  // A deal closes on the rule that it followed while it was open.
  claim every method { @spares_done_work() == (old self).spares_done_work() }

// Returns a file as it was stored. Each numbered list is in the order of its numbers, from 1.
pub fn File.restore(
  take deal: Deal,
  closed_at: Moment?,
  spared_done_work: Bool,
  take defects: List<Defect>,
  take drops: List<Drop>,
  take amendments: List<Amendment>,
  take receipts: List<Receipt>,
  take walkthroughs: List<Walkthrough>,
  take concessions: List<Concession>,
) -> File {
  require every at, each in defects { each.line == at + 1 }
  require every at, each in amendments { each.number == at + 1 }
  require every at, each in receipts { each.number == at + 1 }
  require every at, each in walkthroughs { each.number == at + 1 }
  require every at, each in concessions { each.number == at + 1 }
  require every at, each in amendments { each.status is not :offered or at == amendments.size - 1 }
  require every each in amendments {
    each.status is not :offered or each.is_offer_of(deal.agent_for(each.offered_by))
  }

  require every each in concessions { has_ended_up_to(amendments, each.after_amendment) }
  require every each in amendments { each.earlier_walkthroughs <= walkthroughs.size }

  File {
    deal,
    closed_at,
    spared_done_work,
    defects,
    drops,
    amendments,
    receipts,
    walkthroughs,
    concessions,
  }
}

// Whether there are this many amendments, and none of those is open.
fn has_ended_up_to(amendments: [Amendment], number: Int) -> Bool {
  amendments.get(number - 1) is some(last) and last.status is not :offered
}

// ## Checks that several actions make

fn File.check_not_closed(self) {
  if @closed_at is not none { fail Refusal.closed }
}

fn File.agent_side(self, who: Int) -> Side { @deal.side_of(who) else fail Refusal.only(:agents) }

fn File.defect_at(self, line: Line) -> read Defect {
  @defects.get(line - 1) else fail Refusal.no_such_line(line)
}

fn check_quota(quota: Quota, count: Int) {
  if count > quota.most { fail Refusal.over_quota(quota) }
}
