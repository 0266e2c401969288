// The agents offer amendments, and sign, decline or withdraw them.
part of file

pub fn File.open_amendment(self) -> Amendment? {
  claim (result is none) == @amendments.all(each => each.status is not :offered)

  last = try @amendments.last()
  if last.status is :offered { last } else { none }
}

// Adds an amendment that `who` has signed for their side, and returns its number. If one is open,
// `counters` has to name it, so that two offers which cross can't end one that nobody has read.
pub fn File.offer(edit self, who: Int, terms: Terms, counters: Int?, now: Moment) -> Int {
  claim succeeds
    == old (@closed_at is none
      and (who == @deal.buyer_agent_id or who == @deal.seller_agent_id)
      and counters == @open_amendment()?.number
      and @offers_left(@own_side(who)) > 0
      and @can_amend(terms))
  claim if fails { identical(self, old self) }
  claim if succeeds { @has_acted_for(who, @own_side(who)) }

  // Nobody can use up another side's offers, and so leave a defect with no way to end.
  claim every party: Side {
    who == @deal.agent_for(party) or @offers_left(party) == old @offers_left(party)
  }

  // An agent signs only for their own side.
  claim if succeeds {
    @amendments.last() is some(made)
      and made.number == result
      and made.terms == terms
      and who
        == (if made.offered_by is :buyer { @deal.buyer_agent_id } else { @deal.seller_agent_id })
      and (made.buyer_signature is none or who == @deal.buyer_agent_id)
      and (made.seller_signature is none or who == @deal.seller_agent_id)
  }

  // The offer is added, open, and signed in the name of the account that made it.
  claim if succeeds {
    @amendments.size == old @amendments.size + 1
      and @open_amendment() is some(made)
      and (made.buyer_signature else made.seller_signature)
        == Signature { account_id: who, at: now }
  }

  // It ends the amendment that was open.
  claim if succeeds and (old self).open_amendment() is some(earlier) {
    @amendments[earlier.number - 1].status is :countered
  }

  @check_not_closed()
  side = @agent_side(who)
  open = @open_amendment()?.number
  if counters is not none and counters != open { fail Refusal.not_open }
  if open is some(number) and counters is none { fail Refusal.must_counter(number) }
  check_quota(:offers, @amendments.count(each => each.offered_by == side) + 1)
  @check_terms(terms)

  @end_open_amendment(:countered)
  number = @amendments.size + 1
  @amendments.push(amendment.offer(number, side, terms, Signature { account_id: who, at: now }))
  number
}

// Adds the second signature to the open amendment, which puts its terms in force.
pub fn File.sign(edit self, who: Int, number: Int, now: Moment) {
  claim succeeds == old (@awaits(who, number) and @can_amend(@amendments[number - 1].terms))
  claim if fails { identical(self, old self) }
  claim if succeeds { @has_acted_for(who, @own_side(who)) }

  // The amendment is then signed by both, and no other is added or changed.
  claim if succeeds {
    @amendments.last() is some(signed)
      and signed.is_signed_by_both()
      and @amendments == (old @amendments)[..old @amendments.size - 1] + [signed]
  }

  // The new signature names the account that signed.
  claim if succeeds {
    @amendments.last() is some(signed)
      and (if signed.offered_by is :buyer {
        signed.seller_signature
      } else {
        signed.buyer_signature
      }) == Signature { account_id: who, at: now }
  }

  // Nobody is bound without their own agent's signature, and no one account gives both.
  claim if succeeds {
    @amendments.last() is some(signed)
      and signed.buyer_signature?.account_id == @deal.buyer_agent_id
      and signed.seller_signature?.account_id == @deal.seller_agent_id
      and @deal.buyer_agent_id != @deal.seller_agent_id
  }

  // Nobody loses an obligation unless the amendment says what becomes of each of its lines.
  claim every was in in_force(old @amendments) {
    in_force(@amendments).has(was)
      or (@amendments.last() is some(signed)
        and every line in was.term.lines { signed.terms.any(term => term.lines.has(line)) })
  }

  // A new term starts unconceded.
  claim every each in in_force(@amendments) {
    in_force(old @amendments).has(each)
      or every line in each.term.lines { not fallbacks.has_conceded(self, each, line) }
  }

  // It also starts unseen, and every other line keeps its finding.
  claim every line: Line {
    @finding(line)
      == if succeeds and amendment.names(@amendments[number - 1].terms, line) {
        :not_seen
      } else {
        (old self).finding(line)
      }
  }

  // The seller doesn't take on anything new for a defect that they've already repaired.
  claim every fixed in @defects {
    every each in in_force(@amendments) {
      if (old self).is_finished(fixed) and each.covers(fixed.line) {
        in_force(old @amendments).has(each)
      }
    }
  }

  @check_not_closed()
  side = @agent_side(who)
  open = @find_open(number)
  if side == open.offered_by { fail Refusal.only(:other_side) }

  // They were checked when they were offered, but a repair may have been finished since.
  @check_terms(open.terms)

  @amendments[@amendments.size - 1] =
    open.countersigned(Signature { account_id: who, at: now }, @walkthroughs.size)
  prove every was in in_force(old @amendments) {
    in_force(@amendments).has(was) or amendment.touches(open.terms, was.term)
  }
}

// Turns down the other side's open amendment, without a counteroffer.
pub fn File.decline(edit self, who: Int, number: Int) {
  claim succeeds == old @awaits(who, number)
  claim if fails { identical(self, old self) }
  claim if succeeds { @has_acted_for(who, @own_side(who)) }
  claim if succeeds {
    @amendments.size == number == old @amendments.size
      and @amendments[number - 1].status is :declined
      and @amendments[number - 1].declined_by == who
  }

  @check_not_closed()
  side = @agent_side(who)
  open = @find_open(number)
  if side == open.offered_by { fail Refusal.only(:other_side) }
  @amendments[@amendments.size - 1] = Amendment { ..open, status: :declined, declined_by: who }
}

// Takes back one's own open amendment.
pub fn File.withdraw(edit self, who: Int, number: Int) {
  claim succeeds
    == old (@closed_at is none
      and @open_amendment() is some(open)
      and open.number == number
      and open.is_offer_of(who))
  claim if fails { identical(self, old self) }
  claim if succeeds { @has_acted_for(who, @own_side(who)) }
  claim if succeeds {
    @amendments.size == number == old @amendments.size
      and @amendments[number - 1].status is :withdrawn
  }

  @check_not_closed()
  side = @agent_side(who)
  if side != @find_open(number).offered_by { fail Refusal.only(:offering_side) }
  @end_open_amendment(:withdrawn)
}

fn File.find_open(self, number: Int) -> Amendment {
  if @open_amendment() is some(open) and open.number == number { return open }
  if 1 <= number <= @amendments.size { fail Refusal.not_open }
  fail Refusal.no_such_number
}

fn File.end_open_amendment(edit self, status: amendment.Status) {
  require status is :countered | :withdrawn and @closed_at is none

  open = @open_amendment() else return
  @amendments[@amendments.size - 1] = Amendment { ..open, status }
}

fn File.check_terms(self, terms: Terms) {
  claim succeeds == @can_amend(terms)

  for at, term in terms {
    invariant every earlier in terms[..at] {
      every line in earlier.lines { line <= @defects.size }
    }

    for line in term.lines { _ = @defect_at(line) }
  }

  for each in @defects {
    if amendment.names(terms, each.line) and @is_finished(each) {
      fail Refusal.already_repaired(each.line)
    }
  }

  if obligations.left_behind(obligations.agreed(@amendments), terms) is some(line) {
    fail Refusal.left_behind(line)
  }

  for each in @drops {
    if amendment.names(terms, each.line) { fail Refusal.already_dropped(each.line) }
  }
}
