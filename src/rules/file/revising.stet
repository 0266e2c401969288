// The coordinator's changes to the deal's details and its people.
part of file

// Changes the address, the closing day or the people. An agent's open offer ends with their place
// on the deal.
pub fn File.revise(edit self, who: Int, revised: Deal, now: Moment) {
  claim succeeds
    == old (@closed_at is none and who == @deal.coordinator_id and every side: Side {
      revised.agent_for(side) == @deal.agent_for(side)
        or not @has_acted_for(revised.agent_for(side), side.other())
    })

  claim if fails { identical(self, old self) }
  claim if succeeds { @deal == revised }
  claim if @deal != old @deal {
    @new_revisions.last() is some(added) and added.revised_by == who and added.revised_at == now
  }

  claim if @open_amendment() is some(open) {
    @deal.agent_for(open.offered_by) == (old @deal).agent_for(open.offered_by)
  }

  // It withdraws the offer of an agent who is replaced, and leaves any other alone.
  claim if (old self).open_amendment() is some(open) and succeeds {
    if open.is_offer_of(revised.agent_for(open.offered_by)) {
      @amendments == old @amendments
    } else {
      @amendments[open.number - 1].status is :withdrawn
    }
  }

  @check_not_closed()
  if who != @deal.coordinator_id { fail Refusal.only(:coordinator) }

  // An agent who stays isn't checked, since one in an old deal may have acted for both sides.
  (buyer, seller) = (revised.buyer_agent_id, revised.seller_agent_id)
  if (buyer != @deal.buyer_agent_id and @has_acted_for_seller(buyer))
      or (seller != @deal.seller_agent_id and @has_acted_for_buyer(seller)) {
    fail Refusal.changed_sides
  }

  if @open_amendment()?.offered_by is some(side)
      and revised.agent_for(side) != @deal.agent_for(side) {
    @end_open_amendment(:withdrawn)
  }

  if revised != @deal {
    @new_revisions.push(Revision {
      revised_by: who,
      revised_at: now,
      before: @deal,
      after: revised,
    })
  }

  @deal = revised
}

fn File.has_acted_for_seller(self, account_id: Int) -> Bool {
  @amendments.any(each => each.seller_signature?.account_id == account_id)
    or @amendments.any(each => each.offered_by is :buyer and each.declined_by == account_id)
    or @receipts.any(each => each.filed_by == account_id or each.voided_by == account_id)
    or @concessions.any(each => each.conceded_by == account_id)
}

fn File.has_acted_for_buyer(self, account_id: Int) -> Bool {
  @amendments.any(each => each.buyer_signature?.account_id == account_id)
    or @amendments.any(each => each.offered_by is :seller and each.declined_by == account_id)
    or @defects.any(each => each.requested_by == account_id)
    or @walkthroughs.any(each => each.recorded_by == account_id)
    or @drops.any(each => each.dropped_by == account_id)
}
