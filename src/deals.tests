import keys
import server/scenarios
import ./helpers {
  Sale, add_person, admin, credit, deal_body, outcome, race, receipt, repair, waive,
  with_equal_holdbacks, with_fallbacks, with_plain_repairs, with_request, with_server,
  write_directly,
}

with scenarios
with Keys, keys.KeyChecks = helpers.test_keys()

test "only a deal's three people see it" {
  with_server(() => {
    (sale, other) = (Sale("elm"), Sale("oak"))
    for person in [sale.buyer, sale.seller, sale.coordinator] {
      expect person.client.get(sale.path).text_at("address") == "1 elm Street"
      expect person.client.get("/deals").int_at("items.size") == 1
      expect person.client.get(other.path).status() == 404
    }

    expect admin().get(sale.path).status() == 404
    expect admin().get("/deals").status() == 403
  })
}

test "open deals come 100 at a time, and a closed one takes no place on a page" {
  with_equal_holdbacks(sale => {
    others = List.filled_by(102, _ => sale.another())
    expect others[0].path == "/deals/2" and outcome(others[0].close(0, 0)) == "204"

    first = sale.buyer.client.get("/deals?closed=false")
    expect first.int_at("items.size") == 100 and first.int_at("items.0.id") == 1
    for at in 1..100 { expect first.int_at("items.{at}.id") == at + 2 }

    last = sale.buyer.client.get("/deals?closed=false&after={first.text_at("next")}")
    expect last.int_at("items.size") == 2 and not last.contains(`"next"`)
    expect last.int_at("items.0.id") == 102 and last.int_at("items.1.id") == 103
  })
}

test "the office opens a deal, with two different agents and a coordinator" {
  with_server(() => {
    (ann, bo) = (add_person("ann", "agent"), add_person("bo", "agent"))
    cy = add_person("cy", "coordinator")
    expect ann.client.post("/deals", deal_body("1 Elm", ann.id, bo.id, cy.id)).status() == 403
    expect admin().post("/deals", deal_body("1 Elm", ann.id, bo.id, cy.id)).status() == 201

    expect cy.client.post("/deals", deal_body("1 Elm", ann.id, ann.id, cy.id)).status() == 400
    for (body, field) in [
      (deal_body("1 Elm", cy.id, bo.id, cy.id), "buyer_agent_id"),
      (deal_body("1 Elm", ann.id, 99, cy.id), "seller_agent_id"),
      (deal_body("1 Elm", ann.id, bo.id, ann.id), "coordinator_id"),
    ] {
      reply = cy.client.post("/deals", body)
      expect reply.status() == 400 and reply.text_at("field") == field
    }
  })
}

test "the coordinator moves the closing day, which leaves an offer open" {
  with_request(sale => {
    _ = sale.offer(sale.seller, [repair(1)])
    later = `{"closing_on":"2027-04-15"}`
    expect outcome(sale.buyer.client.patch(sale.path, later)) == "403"
    expect outcome(sale.coordinator.client.patch(sale.path, later)) == "204"
    expect sale.buyer.client.get(sale.path).text_at("closing_on") == "2027-04-15"
    expect outcome(sale.sign(sale.buyer, 1)) == "204"
  })
}

test "a deal can't be given one agent for both sides, or someone who isn't an agent" {
  with_request(sale => {
    for id in [sale.seller.id, sale.coordinator.id, 99] {
      expect outcome(sale.coordinator.client.patch(sale.path, "\{\"buyer_agent_id\":{id}}"))
        == "400"
    }

    expect sale.buyer.client.get(sale.path).int_at("buyer_agent_id") == sale.buyer.id
  })
}

test "an agent who is replaced loses the deal, and can't sign their own offer from the other side" {
  with_request(sale => {
    _ = sale.offer(sale.seller, [repair(1)])
    new_agent = add_person("di", "agent")
    moved = deal_body("1 elm Street", sale.seller.id, new_agent.id, sale.coordinator.id)
    expect outcome(sale.coordinator.client.patch(sale.path, moved)) == "changed_sides"
    expect outcome(sale.sign(sale.seller, 1)) == "403"

    expect outcome(sale.seat(sale.buyer, new_agent)) == "204"
    expect outcome(sale.seller.client.get(sale.path)) == "404"
    expect outcome(sale.sign(sale.buyer, 1)) == "not_open"
    expect sale.get("amendments/1").text_at("status") == "withdrawn"
  })
}

// The access test can't tell a deal's id from an account's on this route, so it leaves it out.
test "a coordinator can't revise another's deal" {
  with_server(() => {
    (sale, other) = (Sale("elm"), Sale("oak"))
    takeover = deal_body("1 elm Street", sale.buyer.id, sale.seller.id, other.coordinator.id)
    expect outcome(other.coordinator.client.patch(sale.path, takeover)) == "404"
    expect sale.buyer.client.get(sale.path).int_at("coordinator_id") == sale.coordinator.id
  })
}

test "when an offer is signed as its agent is replaced, just one of them decides it" {
  with_request(sale => {
    _ = sale.offer(sale.seller, [credit([1], 100)])
    replaced = json.object().put("seller_agent_id", add_person("di", "agent").id).finish()
    outcomes =
      race(() => sale.sign(sale.buyer, 1), () => sale.coordinator.client.patch(sale.path, replaced))

    status = sale.get("amendments/1").text_at("status")
    expect outcomes == ["204", "204"] or outcomes == ["not_open", "204"]
    expect status == if outcomes[0] == "204" { "agreed" } else { "withdrawn" }
  })
}

// ## Revisions

test "a change to the deal is kept once, with who made it and what it replaced" {
  with_plain_repairs(sale => {
    (ann, bo, cy) = (sale.buyer, sale.seller, sale.coordinator)
    for _ in 0..2 {
      expect outcome(cy.client.patch(sale.path, `{"address":"99 Oak Avenue"}`)) == "204"
    }

    listed = ann.client.get("{sale.path}/revisions")
    expect listed.status() == 200 and listed.int_at("items.size") == 1
    expect listed.int_at("items.0.number") == 1 and listed.int_at("items.0.revised_by") == cy.id
    expect listed.is_time_near("items.0.revised_at", 0s)
    expect listed.json_at("items.0.before") == deal_body("1 elm Street", ann.id, bo.id, cy.id)
    expect listed.json_at("items.0.after") == deal_body("99 Oak Avenue", ann.id, bo.id, cy.id)
    expect outcome(add_person("di", "agent").client.get("{sale.path}/revisions")) == "404"
  })
}

test "revisions are for the deal's present people, even after closing" {
  with_server(() => {
    sale = Sale()
    (di, ed) = (add_person("di", "agent"), add_person("ed", "coordinator"))
    body = deal_body("1 elm Street", sale.buyer.id, di.id, ed.id)
    expect outcome(sale.coordinator.client.patch(sale.path, body)) == "204"
    expect outcome(sale.close(by: ed)) == "204"

    path = "{sale.path}/revisions"
    for person in [sale.buyer, di, ed] {
      expect person.client.get(path).int_at("items.0.revised_by") == sale.coordinator.id
    }

    for client in [sale.seller.client, sale.coordinator.client, admin()] {
      expect outcome(client.get(path)) == "404"
    }
  })
}

test "revisions come 100 at a time, oldest first" {
  with_server(() => {
    sale = Sale()
    for number in 1..=101 {
      _ = sale.coordinator.client.patch(sale.path, "\{\"address\":\"{number} Oak Avenue\"}")
    }

    first = sale.get("revisions")
    expect first.int_at("items.size") == 100
    for at in 0..100 { expect first.int_at("items.{at}.number") == at + 1 }

    last = sale.get("revisions?after={first.text_at("next")}")
    expect last.int_at("items.size") == 1 and not last.contains(`"next"`)
    expect last.text_at("items.0.before.address") == "100 Oak Avenue"
  })
}

test "when two changes arrive at once, the second revision starts from the first" {
  with_request(sale => {
    outcomes = race(
      () => sale.coordinator.client.patch(sale.path, `{"address":"99 Oak Avenue"}`),
      () => sale.coordinator.client.patch(sale.path, `{"closing_on":"2027-04-15"}`),
    )

    listed = sale.get("revisions")
    expect outcomes == ["204", "204"] and listed.int_at("items.size") == 2
    expect listed.json_at("items.1.before") == listed.json_at("items.0.after")
    expect listed.text_at("items.1.after.address") == "99 Oak Avenue"
    expect listed.text_at("items.1.after.closing_on") == "2027-04-15"
  })
}

test "a change is never saved without its revision, whatever failed" {
  with_request(sale => {
    _ = simulate(() => sale.coordinator.client.patch(sale.path, `{"address":"99 Oak Avenue"}`))
    is_saved = sale.buyer.client.get(sale.path).text_at("address") == "99 Oak Avenue"
    expect sale.get("revisions").int_at("items.size") == if is_saved { 1 } else { 0 }
  })
}

// ## Changing sides

test "the seller's agent can't be moved to the buyer's side to pass their own repairs" {
  with_plain_repairs(sale => {
    (ann, bo) = (sale.buyer, sale.seller)
    _ = sale.post(bo, "receipts", receipt([1], :electrical))
    _ = sale.walk(not_done: [1, 2])
    _ = sale.offer(bo, [credit([1], 400)])
    before = ann.client.get(sale.path).body

    expect outcome(sale.seat(buyer: bo, seller: ann)) == "changed_sides"
    expect ann.client.get(sale.path).body == before
    expect sale.get("amendments/2").text_at("status") == "offered"
    expect sale.get("revisions").json_at("items") == "[]"
    expect outcome(sale.post(bo, "walkthroughs", `{"done":[1,2]}`)) == "403"
  })
}

test "an agent who has left can return only to their own side, and one who did nothing can move" {
  with_plain_repairs(sale => {
    (ann, bo, di) = (sale.buyer, sale.seller, add_person("di", "agent"))
    expect outcome(sale.seat(buyer: ann, seller: di)) == "204"
    expect outcome(sale.seat(buyer: bo, seller: di)) == "changed_sides"
    expect outcome(sale.seat(buyer: ann, seller: bo)) == "204"
    expect outcome(sale.seat(buyer: di, seller: bo)) == "204"
    expect sale.get("revisions").int_at("items.size") == 3
  })
}

test "an agent can be moved across until they act, and a withdrawn offer counts as acting" {
  with_request(sale => {
    (ann, bo, di) = (sale.buyer, sale.seller, add_person("di", "agent"))
    expect outcome(sale.seat(buyer: bo, seller: di)) == "204"
    expect outcome(sale.offer(bo, [waive(2)])) == "201"
    expect outcome(sale.post(bo, "amendments/1/withdraw")) == "204"
    expect outcome(sale.seat(buyer: ann, seller: bo)) == "changed_sides"
  })
}

test "an agent who requested the defects, or declined an offer, can't cross over" {
  with_request(sale => {
    (ann, bo, di) = (sale.buyer, sale.seller, add_person("di", "agent"))
    expect outcome(sale.seat(buyer: di, seller: ann)) == "changed_sides"
    for at in 0..4 {
      expect sale.get("defects").int_at("items.{at}.requested_by") == ann.id
      expect sale.get("statement").int_at("undecided.{at}.requested_by") == ann.id
    }

    _ = sale.offer(ann, [credit([1, 2, 3], 9000)])
    expect sale.get("amendments/1").json_at("declined_by") == "null"
    expect outcome(sale.post(bo, "amendments/1/decline")) == "204"
    expect sale.get("amendments/1").int_at("declined_by") == bo.id
    expect outcome(sale.seat(buyer: bo, seller: di)) == "changed_sides"
    expect outcome(sale.drop_line(1, by: bo)) == "403"

    empty = Sale("oak")
    expect outcome(empty.seat(buyer: empty.seller, seller: empty.buyer)) == "204"
  })
}

test "an agent who voided a receipt can't cross over" {
  with_fallbacks(sale => {
    (ann, bo, di) = (sale.buyer, sale.seller, add_person("di", "agent"))
    _ = sale.post(bo, "receipts", receipt([3]))
    expect outcome(sale.seat(buyer: ann, seller: di)) == "204"
    expect outcome(sale.post(di, "receipts/1/void")) == "204"
    expect outcome(sale.seat(buyer: ann, seller: bo)) == "204"
    expect outcome(sale.seat(buyer: di, seller: bo)) == "changed_sides"
  })
}

type Deed =
  | offer
  | sign
  | receipt
  | voided_receipt
  | walkthrough
  | concession
  | drop
  | request
  | decline
  | void

test "whatever an agent does ties them to that side, and to no other" {
  deed = each(Deed.all)
  with_plain_repairs(sale => {
    (ann, bo, di) = (sale.buyer, sale.seller, add_person("di", "agent"))
    sale.agree([helpers.repair_or(1, :credit, 400)])
    _ = sale.post(bo, "receipts", receipt([2]))
    _ = sale.offer(bo, [waive(2)])

    // Di stands in for one of them, and does just one thing.
    is_for_buyer = deed is :sign | :walkthrough | :drop | :request | :decline
    _ = if is_for_buyer { sale.seat(di, bo) } else { sale.seat(ann, di) }
    done = match deed {
      :offer => sale.offer(di, [waive(1)])
      :sign => sale.sign(di, 3)
      :receipt | :voided_receipt => sale.post(di, "receipts", receipt([2]))
      :walkthrough => sale.post(di, "walkthroughs", `{"not_done":[1]}`)
      :concession => sale.concede([1], by: di)
      :drop => sale.drop_line(3, by: di)
      :request => sale.request_one(by: di)
      :decline => sale.post(di, "amendments/3/decline")
      :void => sale.post(di, "receipts/1/void")
    }

    expect done.status() < 300
    if deed is :voided_receipt { expect outcome(sale.post(di, "receipts/2/void")) == "204" }

    moved = if is_for_buyer { sale.seat(ann, di) } else { sale.seat(di, bo) }
    expect outcome(moved) == "changed_sides"

    expect outcome(sale.seat(ann, bo)) == "204"
    expect outcome(if is_for_buyer { sale.seat(di, bo) } else { sale.seat(ann, di) }) == "204"
  })
}

test "any other refusal of a swap comes first" {
  with_plain_repairs(sale => {
    (ann, bo, cy) = (sale.buyer, sale.seller, sale.coordinator)
    swapped = deal_body("1 elm Street", bo.id, ann.id, cy.id)
    expect outcome(bo.client.patch(sale.path, swapped)) == "403"
    expect outcome(cy.client.patch(sale.path, deal_body("12 Elm", bo.id, ann.id, 99))) == "400"

    sale.agree([waive(1), waive(2), waive(3), waive(4)])
    _ = sale.close()
    expect outcome(cy.client.patch(sale.path, swapped)) == "closed"
  })
}

test "an agent who changed sides in an old deal may stay, but can't come back after leaving" {
  with_plain_repairs(sale => {
    (ann, bo, di) = (sale.buyer, sale.seller, add_person("di", "agent"))
    write_directly("update deal set buyer_agent_id = {bo.id}, seller_agent_id = {ann.id}")
    expect outcome(sale.post(bo, "walkthroughs", `{"done":[2]}`)) == "201"

    expect outcome(sale.seat(buyer: bo, seller: di)) == "204"
    expect outcome(sale.seat(buyer: ann, seller: di)) == "204"
    expect outcome(sale.seat(buyer: bo, seller: di)) == "changed_sides"
    expect outcome(sale.seat(buyer: ann, seller: bo)) == "changed_sides"
  })
}

test "when an agent declines as they're moved across, just one of them happens" {
  with_request(sale => {
    (bo, di) = (sale.seller, add_person("di", "agent"))
    _ = sale.offer(sale.buyer, [credit([1], 9000)])
    outcomes = race(() => sale.post(bo, "amendments/1/decline"), () => sale.seat(bo, di))
    expect outcomes == ["204", "changed_sides"] or outcomes == ["not_open", "204"]
  })
}

test "when an agent is moved across as they make a first offer, it's for the side they end on" {
  with_request(sale => {
    (bo, di) = (sale.seller, add_person("di", "agent"))
    outcomes = race(() => sale.offer(bo, [waive(1)]), () => sale.seat(buyer: bo, seller: di))

    expect outcomes == ["201", "204"] or outcomes == ["201", "changed_sides"]
    side = if outcomes[1] == "204" { "buyer" } else { "seller" }
    expect sale.get("amendments/1").text_at("offered_by") == side
    expect bo.client.get(sale.path).int_at("{side}_agent_id") == bo.id
  })
}
