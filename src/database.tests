// The database's own rules, which also hold against other programs.
import keys
import sql
import server/scenarios
import ./helpers {
  Sale, add_person, receipt, refused_by, repair, repair_or, waive, with_request, with_server,
  write_directly,
}

with scenarios
with Keys, keys.KeyChecks = helpers.test_keys()

test "an amendment needs two signers to be agreed, and is then final" {
  with_request(sale => {
    sale.agree([repair(1)])
    _ = sale.offer(sale.seller, [waive(2)])

    expect refused_by("update amendment set status = 'agreed' where number = 2") == "agreed_by_both"
    expect refused_by("""
      update amendment
      set status = 'agreed', buyer_signed_by = seller_signed_by, buyer_signed_at = now()
      where number = 2
      """)
      == "two_signers"
    expect refused_by("update amendment set terms = '[]' where number = 2") == "amendment_is_final"
    expect refused_by("update amendment set offered_by = 'buyer' where number = 1")
      == "amendment_is_final"
    expect refused_by("delete from amendment where number = 1") == "amendment_is_kept"
    expect refused_by("update amendment set declined_by = 1 where number = 2")
      == "declined_by_is_of_a_declining"
    write_directly("update amendment set status = 'declined' where number = 2")
    expect refused_by("update amendment set declined_by = 1 where number = 2")
      == "amendment_is_final"
  })
}

test "only the deal's own two agents can be the signers" {
  is_by_buyer = each(false, true)
  with_request(sale => {
    _ = sale.offer(if is_by_buyer { sale.buyer } else { sale.seller }, [waive(1)])
    stranger = add_person("di", "agent").id

    expect refused_by("""
      update amendment set status = 'agreed',
        buyer_signed_by = coalesce(buyer_signed_by, {stranger}),
        buyer_signed_at = coalesce(buyer_signed_at, now()),
        seller_signed_by = coalesce(seller_signed_by, {stranger}),
        seller_signed_at = coalesce(seller_signed_at, now())
      """)
      == "agreed_by_the_agents"
    expect refused_by(
      if is_by_buyer {
        "update deal set buyer_agent_id = {stranger}"
      } else {
        "update deal set seller_agent_id = {stranger}"
      }
    ) == "open_offer_is_the_agents"
    expect refused_by("""
      update amendment set buyer_signed_at = buyer_signed_at - interval '1 day',
        seller_signed_at = seller_signed_at - interval '1 day'
      """)
      == "offer_is_only_answered"
    expect refused_by("update amendment set number = 2") == "offer_is_only_answered"
    expect refused_by(
      "insert into amendment values (1, 2, 'buyer', '[]', 'agreed', 1, now(), 2, now())"
    ) == "amendment_starts_open"
  })
}

// Runs `scene` on a revised deal whose first line was conceded and then repaired, and whose second
// was dropped, before and after it closes.
fn with_repair(scene: fn()) {
  is_closed = each(false, true)
  with_request(sale => {
    sale.agree([repair_or(1, :credit, 400), waive(2), waive(3), waive(4)])
    _ = sale.concede([1])
    _ = sale.drop_line(2)
    _ = sale.post(sale.seller, "receipts", receipt([1], :electrical))
    _ = sale.walk(done: [1])
    _ = sale.coordinator.client.patch(sale.path, `{"closing_on":"2027-04-15"}`)
    if is_closed { expect sale.close().status() == 204 }
    scene()
  })
}

test "a defect or a walkthrough can't be changed or deleted" {
  with_repair(() => {
    expect refused_by("update defect set trade = null") == "defect_is_final"
    expect refused_by("delete from defect where line = 4") == "defect_is_kept"
    expect refused_by("update walkthrough set done = array[1, 2]") == "walkthrough_is_final"
    expect refused_by("delete from walkthrough") == "walkthrough_is_kept"
  })
}

test "a receipt can't be deleted" {
  with_repair(() => {
    expect refused_by("delete from receipt") == "receipt_is_kept"
  })
}

test "a revision can't be changed or deleted" {
  with_repair(() => {
    expect refused_by("update revision set before = after") == "revision_is_final"
    expect refused_by("delete from revision") == "revision_is_kept"
  })
}

test "a concession can't be changed or deleted" {
  with_repair(() => {
    expect refused_by("update concession set after_amendment = 0") == "concession_is_final"
    expect refused_by("delete from concession") == "concession_is_kept"
  })
}

test "a drop can't be changed or deleted" {
  with_repair(() => {
    expect refused_by("update dropped_line set dropped_by = 2") == "drop_is_final"
    expect refused_by("delete from dropped_line") == "drop_is_kept"
  })
}

test "a line can't be dropped before it's requested" {
  with_request(_ => {
    expect refused_by("insert into dropped_line values (1, 5, 1, now())") == "drop_is_of_a_defect"
  })
}

type ReceiptChange {}

test "a receipt can be voided once, and can't change in any other way" {
  with_request(sale => {
    sale.agree([repair(1)])
    _ = sale.post(sale.seller, "receipts", receipt([1], :plumbing))
    _ = Sale("oak")

    changes: List<sql.Fragment<ReceiptChange>> = [
      "deal_id = 2",
      "number = 2",
      "contractor = 'Other'",
      "trade = 'electrical'",
      "trade = null, license = null",
      "license = 'L-2'",
      "invoice = 'A-101'",
      "completed_on = completed_on - 1",
      "lines = array[1, 2]",
      "filed_by = 3",
      "filed_at = filed_at - interval '1 day'",
    ]

    for change in changes {
      expect refused_by("update receipt set {change}") == "receipt_is_only_voided"
      expect refused_by("update receipt set {change}, voided_at = now()")
        == "receipt_is_only_voided"
    }

    expect refused_by("update receipt set voided_by = 2") == "voided_by_is_of_a_voiding"
    write_directly("update receipt set voided_at = now()")
    expect refused_by("update receipt set voided_by = 2") == "receipt_is_only_voided"
    expect refused_by("update receipt set voided_at = null") == "receipt_is_only_voided"
  })
}

test "a closed deal can't be reopened or added to" {
  with_request(sale => {
    sale.agree([repair(1), waive(2), waive(3), waive(4)])
    write_directly("insert into defect values (1, 5, 'Crack', null, now())")
    sale.agree([waive(5)])
    _ = sale.post(sale.seller, "receipts", receipt([1], :electrical))
    _ = sale.walk(done: [1])
    expect sale.close().status() == 204

    expect refused_by("update deal set closed_at = null") == "closed_deal_is_final"
    expect refused_by("insert into defect values (1, 6, 'Crack', null, now())")
      == "no_defect_after_closing"
    expect refused_by("insert into amendment values (1, 3, 'buyer', '[]', 'offered', 1, now())")
      == "no_amendment_after_closing"
    expect refused_by(
      "insert into receipt values (1, 2, 'Ace', null, null, 'A', now(), array[1], 2, now())"
    ) == "no_receipt_after_closing"
    expect refused_by("update receipt set voided_at = now()") == "no_voiding_after_closing"
    expect refused_by("insert into walkthrough values (1, 2, array[1], array[2], '', 1, now())")
      == "no_walkthrough_after_closing"
    expect refused_by("insert into revision values (1, 1, 3, now(), '[]', '[]')")
      == "no_revision_after_closing"
    expect refused_by("insert into concession values (1, 1, array[1], 2, now(), 1)")
      == "no_concession_after_closing"
    expect refused_by("insert into dropped_line values (1, 2, 1, now())") == "no_drop_after_closing"
  })
}

test "an offer can't be answered once another program has closed its deal" {
  with_request(sale => {
    _ = sale.offer(sale.seller, [waive(1)])
    write_directly("update deal set closed_at = now()")
    expect refused_by("update amendment set status = 'declined'") == "no_answer_after_closing"
  })
}

test "a closed deal can't be deleted, even if nothing was requested" {
  with_server(() => {
    expect Sale().close().status() == 204
    expect refused_by("delete from deal") == "closed_deal_is_kept"
  })
}
