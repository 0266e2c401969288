// What an unfinished repair costs, from the statement to the closing.
import keys
import server/scenarios { kill, move_clock, start }
import ./helpers {
  add_person, credit, holdback, outcome, race, receipt, repair, repair_or, with_equal_holdbacks,
  with_fallbacks,
}

with scenarios
with Keys, keys.KeyChecks = helpers.test_keys()

test "a fallback awaits a walkthrough of its own line, even if a receipt stands" {
  with_fallbacks(sale => {
    _ = sale.post(sale.seller, "receipts", receipt([1], :electrical))
    _ = sale.walk(not_done: [2])
    expect sale.open_repairs() == "1 awaiting_walkthrough, 2 due, 3 awaiting_walkthrough"
    expect sale.get("statement").contains(
      `"walkthrough":"not_done","fallback":{"remedy":"holdback","amount":1800.00,"status":"due"}}`
    )
  })
}

test "any trade's receipt disputes a repair that needs none, and only its own one that does" {
  with_fallbacks(sale => {
    _ = sale.walk(not_done: [1, 2, 3])
    _ = sale.post(sale.seller, "receipts", receipt([1, 2, 3], :plumbing))
    expect sale.open_repairs() == "1 due, 2 disputed, 3 disputed"

    _ = sale.post(sale.seller, "receipts/1/void")
    expect sale.open_repairs() == "1 due, 2 due, 3 due"
  })
}

test "a fallback counts once both sides sign, and goes with its term" {
  with_fallbacks(sale => {
    _ = sale.walk(not_done: [1, 2, 3])
    before = sale.get("statement").json_at("open_repairs")
    _ = sale.offer(sale.buyer, [repair_or(1, :holdback, 900), repair(2)])
    expect sale.get("statement").json_at("open_repairs") == before

    _ = sale.sign(sale.seller, 2)
    expect sale.open_repairs() == "1 awaiting_walkthrough, 2 null, 3 due"
    _ = sale.walk(not_done: [1, 2])
    expect sale.open_repairs() == "1 due, 2 null, 3 due"
    expect sale.get("statement").contains(`{"remedy":"holdback","amount":900.00,"status":"due"}`)
  })
}

// ## Closing

test "closing turns each due fallback into its own credit or holdback" {
  with_fallbacks(sale => {
    expect sale.open_repairs()
      == "1 awaiting_walkthrough, 2 awaiting_walkthrough, 3 awaiting_walkthrough"
    expect sale.at_closing() == (250, 0) and outcome(sale.close(250, 0)) == "repair_open"

    _ = sale.post(sale.seller, "receipts", receipt([1], :electrical))
    _ = sale.walk(done: [1], not_done: [2, 3])
    expect sale.open_repairs() == "2 due, 3 due"
    expect sale.totals() == (250, 0) and sale.at_closing() == (400.50, 1800)
    expect outcome(sale.close(250, 0)) == "wrong_totals"
    expect outcome(sale.close(400.50, 1800)) == "204"

    closed = sale.get("statement")
    expect closed.json_at("open_repairs") == "[]" and closed.json_at("repaired") == "[1]"
    expect closed.contains(
      `"credits":[{"amendment":1,"lines":[3],"amount":150.50,"fallback":true},`
        + `{"amendment":1,"lines":[4],"amount":250.00,"fallback":false}],`
        + `"holdbacks":[{"amendment":1,"lines":[2],"amount":1800.00,"fallback":true}]`
    )
    expect sale.totals() == (400.50, 1800) and sale.at_closing() == (400.50, 1800)

    kill()
    start([])
    expect sale.get("statement").body == closed.body
  })
}

test "a due repair that's finished before closing costs nothing" {
  with_fallbacks(sale => {
    _ = sale.walk(done: [2, 3], not_done: [1])
    _ = sale.post(sale.seller, "receipts", receipt([1, 2], :plumbing))
    expect sale.get("statement").json_at("repaired") == "[2,3]"
    expect sale.open_repairs() == "1 due" and sale.at_closing() == (650, 0)

    _ = sale.post(sale.seller, "receipts", receipt([1], :electrical))
    _ = sale.walk(done: [1])
    expect sale.get("statement").json_at("repaired") == "[1,2,3]"
    expect outcome(sale.close(650, 0)) == "wrong_totals"
    expect outcome(sale.close(250, 0)) == "204"
    expect sale.totals() == (250, 0)
  })
}

test "while a receipt stands, the buyer's word doesn't make a fallback due" {
  with_fallbacks(sale => {
    _ = sale.walk(not_done: [1, 2, 3])
    expect sale.at_closing() == (800.50, 1800)

    _ = sale.post(sale.seller, "receipts", receipt([2, 3]))
    expect sale.open_repairs() == "1 due, 2 due, 3 disputed" and sale.at_closing() == (650, 1800)
    refused = sale.close(650, 1800)
    expect outcome(refused) == "repair_open" and refused.contains("line 3")

    _ = sale.walk(not_done: [3])
    expect sale.open_repairs() == "1 due, 2 due, 3 disputed"

    _ = sale.post(sale.coordinator, "receipts/1/void")
    expect sale.open_repairs() == "1 due, 2 due, 3 due"
    expect outcome(sale.close(800.50, 1800)) == "204"
  })
}

test "a closed deal's sums are in the order of their amendments, and then of their terms" {
  with_fallbacks(sale => {
    _ = sale.walk(not_done: [1, 2, 3])
    sale.agree([credit([4], 40), repair_or(2, :credit, 20), credit([1], 10)])
    _ = sale.walk(not_done: [2])
    expect outcome(sale.close(220.50, 0)) == "204"
    expect sale.get("statement").contains(
      `"credits":[{"amendment":1,"lines":[3],"amount":150.50,"fallback":true},`
        + `{"amendment":2,"lines":[4],"amount":40.00,"fallback":false},`
        + `{"amendment":2,"lines":[2],"amount":20.00,"fallback":true},`
        + `{"amendment":2,"lines":[1],"amount":10.00,"fallback":false}],"holdbacks":[]`
    )
  })
}

test "closing goes by the totals, and not by which repairs they were for when they were read" {
  with_equal_holdbacks(sale => {
    _ = sale.post(sale.seller, "receipts", receipt([1], :electrical))
    _ = sale.walk(done: [1, 3], not_done: [2])
    expect sale.at_closing() == (0, 500)

    _ = sale.walk(done: [2], not_done: [3])
    expect outcome(sale.close(0, 500)) == "204"
    closed = sale.get("statement")
    expect closed.json_at("repaired") == "[1,2]"
    expect closed.contains(
      `"holdbacks":[{"amendment":1,"lines":[3],"amount":500.00,"fallback":true}]`
    )

    // Even then, a stray body is refused first.
    expect outcome(sale.post(sale.buyer, "amendments/1/sign", `{"amount": 1}`)) == "400"
    expect outcome(sale.post(sale.buyer, "amendments/1/sign", `{}`)) == "closed"
  })
}

test "due fallbacks don't get a deal past any other refusal" {
  with_fallbacks(sale => {
    _ = sale.walk(not_done: [1, 2, 3])
    _ = sale.request_one()
    expect outcome(sale.close(800.50, 1800)) == "undecided"

    _ = sale.offer(sale.seller, [holdback([5], 200)])
    expect outcome(sale.close(800.50, 1800)) == "amendment_open"

    _ = sale.sign(sale.buyer, 2)
    expect outcome(sale.close(800.50, 2000, by: sale.buyer)) == "403"
    expect outcome(sale.close(800.50, 200)) == "wrong_totals"
    expect outcome(sale.close(250, 2000)) == "wrong_totals"
    expect outcome(sale.close(800.50, 2000)) == "204"
  })
}

test "when a deal is closed as a due repair's receipt arrives, just one of them happens" {
  is_found_done = each(false, true)
  with_fallbacks(sale => {
    _ = if is_found_done { sale.walk([1], [2, 3]) } else { sale.walk(not_done: [1, 2, 3]) }
    if is_found_done { _ = sale.concede([1]) }
    outcomes = race(
      () => sale.close(800.50, 1800),
      () => sale.post(sale.seller, "receipts", receipt([1], :electrical)),
    )

    refusal = if is_found_done { "wrong_totals" } else { "repair_open" }
    expect outcomes == ["204", "closed"] or outcomes == [refusal, "201"]
    expect sale.totals() == if outcomes[0] == "204" { (800.50, 1800) } else { (250, 0) }
  })
}

// ## Work that was found done

test "a repair that was found done waits for its receipt, unless it's conceded" {
  with_fallbacks(sale => {
    _ = sale.post(sale.seller, "receipts", receipt([2], :general_contracting))
    _ = sale.walk(done: [1, 2, 3])
    expect sale.get("statement").json_at("repaired") == "[3]"
    expect sale.open_repairs() == "1 awaiting_receipt, 2 awaiting_receipt"
    expect sale.at_closing() == (250, 0)
    expect outcome(sale.close(650, 1800)) == "repair_open"
    expect outcome(sale.close(250, 0)) == "repair_open"

    _ = sale.post(sale.seller, "receipts", receipt([1], :electrical))
    expect sale.get("statement").json_at("repaired") == "[1,3]"
    expect outcome(sale.concede([2])) == "201" and sale.open_repairs() == "2 due"
    expect outcome(sale.close(250, 1800)) == "204"

    closed = sale.get("statement").body
    kill()
    start([])
    expect sale.get("statement").body == closed and sale.totals() == (250, 1800)
  })
}

test "voiding a finished repair's receipt doesn't make its fallback due" {
  with_fallbacks(sale => {
    _ = sale.post(sale.seller, "receipts", receipt([1], :electrical))
    _ = sale.post(sale.seller, "receipts", receipt([2], :plumbing))
    _ = sale.walk(done: [1, 2, 3])
    expect outcome(sale.post(sale.coordinator, "receipts/1/void")) == "204"
    expect sale.open_repairs() == "1 awaiting_receipt"
    expect outcome(sale.close(650, 0)) == "repair_open"

    _ = sale.walk(not_done: [1])
    expect sale.open_repairs() == "1 due" and outcome(sale.close(650, 0)) == "204"
  })
}

// ## Walkthroughs and new terms

test "a new term waits for a new walkthrough, even if it was on offer during the last" {
  with_fallbacks(sale => {
    _ = sale.walk(not_done: [1, 2, 3])
    expect sale.at_closing() == (800.50, 1800)
    _ = sale.offer(sale.seller, [repair_or(1, :credit, 900)])
    _ = sale.walk(not_done: [1])
    expect outcome(sale.sign(sale.buyer, 2)) == "204"

    expect sale.get("statement").text_at("open_repairs.0.walkthrough") == "not_seen"
    expect sale.open_repairs() == "1 awaiting_walkthrough, 2 due, 3 due"
    expect sale.at_closing() == (400.50, 1800)
      and outcome(sale.close(1300.50, 1800)) == "repair_open"

    _ = sale.walk(not_done: [1])
    expect outcome(sale.close(1300.50, 1800)) == "204"
  })
}

test "work that's agreed again isn't passed by the walkthrough of the earlier work" {
  with_fallbacks(sale => {
    _ = sale.walk(done: [1])
    sale.agree([credit([1], 900)])
    sale.agree([repair(1)])
    _ = sale.post(sale.seller, "receipts", receipt([1], :electrical))
    expect sale.get("statement").json_at("open_repairs.0")
      == `{"line":1,"description":"Double-tapped breaker","trade":"electrical",`
        + `"needs_receipt":false,"walkthrough":"not_seen","fallback":null}`

    _ = sale.walk(done: [1])
    expect sale.get("statement").json_at("repaired") == "[1]"
    listed = sale.get("walkthroughs")
    expect listed.int_at("items.size") == 2
    for number in 1..=2 {
      expect listed.contains("\"number\":{number},\"done\":[1],\"not_done\":[],\"note\":\"\",")
    }
  })
}

test "a receipt still counts when its line is credited and then becomes a repair again" {
  with_equal_holdbacks(sale => {
    _ = sale.post(sale.seller, "receipts", receipt([1], :electrical))
    sale.agree([credit([1], 900)])
    sale.agree([repair_or(1, :credit, 700)])
    expect sale.open_repairs().starts_with("1 awaiting_walkthrough")
    expect sale.get("statement").json_at("open_repairs.0.needs_receipt") == "false"

    _ = sale.walk(not_done: [1])
    expect sale.open_repairs().starts_with("1 disputed")

    _ = sale.walk(done: [1])
    expect sale.get("statement").json_at("repaired") == "[1]"
    expect sale.get("receipts").int_at("items.size") == 1
  })
}

test "a term that's repeated word for word starts unseen too, whatever the clock says" {
  with_fallbacks(sale => {
    _ = sale.walk(done: [1], not_done: [2, 3])
    _ = sale.offer(sale.seller, [repair_or(3, :credit, 150.50)])
    _ = sale.post(sale.buyer, "amendments/2/decline")
    move_clock(-1h)
    sale.agree([repair_or(1, :credit, 400), repair_or(2, :holdback, 1800)])
    expect sale.open_repairs() == "1 awaiting_walkthrough, 2 awaiting_walkthrough, 3 due"

    move_clock(-1h)
    _ = sale.walk(not_done: [2])
    expect sale.open_repairs() == "1 awaiting_walkthrough, 2 due, 3 due"
  })
}

test "when a line is found done as its new term is signed, the order decides which term it's for" {
  with_fallbacks(sale => {
    _ = sale.offer(sale.seller, [repair_or(3, :credit, 900)])
    outcomes = race(() => sale.walk(done: [3]), () => sale.sign(sale.buyer, 2))

    // If the walkthrough came first, it finished the repair, which then can't be amended.
    expect outcomes == ["201", "204"] or outcomes == ["201", "already_repaired"]
    expect sale.get("statement").json_at("repaired") == "[3]"
  })
}

// ## Concessions

test "a conceded repair is due whatever the evidence says, until it's finished" {
  with_fallbacks(sale => {
    _ = sale.post(sale.seller, "receipts", receipt([1], :electrical))
    _ = sale.walk(not_done: [1])
    expect sale.open_repairs() == "1 disputed, 2 awaiting_walkthrough, 3 awaiting_walkthrough"

    conceded = sale.concede([1, 2])
    expect conceded.status() == 201 and conceded.int_at("number") == 1
    expect sale.open_repairs() == "1 due, 2 due, 3 awaiting_walkthrough"
    expect sale.at_closing() == (650, 1800)
    refused = sale.close(650, 1800)
    expect outcome(refused) == "repair_open" and refused.contains("line 3")

    _ = sale.walk(done: [1, 3])
    expect sale.get("statement").json_at("repaired") == "[1,3]"
    expect outcome(sale.close(250, 1800)) == "204"
    expect outcome(sale.concede([2])) == "closed"
  })
}

test "a line's new term starts unconceded" {
  with_fallbacks(sale => {
    _ = sale.concede([3])
    expect sale.at_closing() == (400.50, 0)
    _ = sale.offer(sale.buyer, [repair_or(3, :credit, 300)])
    expect sale.at_closing() == (400.50, 0)

    _ = sale.sign(sale.seller, 2)
    expect sale.open_repairs().ends_with("3 awaiting_walkthrough") and sale.at_closing() == (250, 0)
    _ = sale.walk(not_done: [3])
    expect sale.at_closing() == (550, 0)

    sale.agree([repair(3)])
    expect sale.open_repairs().ends_with("3 null") and sale.at_closing() == (250, 0)
    expect outcome(sale.concede([3])) == "no_fallback"
  })
}

test "a concession isn't for an offer that's open, whatever the clock says" {
  with_fallbacks(sale => {
    _ = sale.offer(sale.seller, [repair_or(1, :credit, 400)])
    expect outcome(sale.concede([1, 2])) == "201"

    move_clock(-1h)
    _ = sale.sign(sale.buyer, 2)
    expect sale.open_repairs() == "1 awaiting_walkthrough, 2 due, 3 awaiting_walkthrough"
    expect outcome(sale.concede([1, 2])) == "already_conceded"
    expect sale.concede([1]).int_at("number") == 2
    expect sale.open_repairs() == "1 due, 2 due, 3 awaiting_walkthrough"
  })
}

test "only the seller's agent concedes, and the first line that can't be conceded stops them all" {
  with_fallbacks(sale => {
    expect outcome(sale.concede([1], by: sale.buyer)) == "403"
    expect outcome(sale.concede([1], by: sale.coordinator)) == "403"
    expect outcome(sale.concede([1], by: add_person("di", "agent"))) == "404"
    expect outcome(sale.concede([4, 9])) == "not_a_repair"
    expect outcome(sale.concede([9])) == "no_such_line"
    expect outcome(sale.concede([9, 4])) == "no_such_line"
    malformed: List<List<Int>> = [[], [1, 1], [0], [201]]
    for lines in malformed { expect outcome(sale.concede(lines)) == "400" }

    _ = sale.walk(done: [3])
    expect outcome(sale.concede([2, 3])) == "already_repaired"
    expect sale.get("concessions").json_at("items") == "[]"

    conceded = sale.concede([2])
    expect conceded.status() == 201 and conceded.int_at("number") == 1
    expect outcome(sale.concede([2])) == "already_conceded"
  })
}

test "a line that's repaired gets that refusal first, and an undecided one isn't a repair" {
  with_fallbacks(sale => {
    _ = sale.request_one()
    expect outcome(sale.concede([5])) == "not_a_repair"

    sale.agree([repair(5)])
    _ = sale.concede([3])
    _ = sale.walk(done: [3, 5])
    for line in [3, 5] { expect outcome(sale.concede([line])) == "already_repaired" }
  })
}

test "a concession outlasts its agent, and ties them to the seller's side" {
  with_fallbacks(sale => {
    (ann, bo, di) = (sale.buyer, sale.seller, add_person("di", "agent"))
    _ = sale.seat(ann, di)
    expect outcome(sale.concede([1], by: di)) == "201"
    _ = sale.seat(ann, bo)
    expect sale.open_repairs().starts_with("1 due")
    expect outcome(sale.seat(di, bo)) == "changed_sides"

    _ = sale.concede([3, 2])
    for person in [ann, bo, sale.coordinator] {
      listed = person.client.get("{sale.path}/concessions")
      (first, second) =
        (listed.text_at("items.0.conceded_at"), listed.text_at("items.1.conceded_at"))
      expect listed.is_time_near("items.0.conceded_at", 0s)
      expect listed.json_at("items")
        == "[\{\"number\":1,\"lines\":[1],\"conceded_by\":{di.id},\"conceded_at\":\"{first}\"},"
          + "\{\"number\":2,\"lines\":[3,2],\"conceded_by\":{bo.id},\"conceded_at\":\"{second}\"}]"
    }
  })
}

test "a concession is still good if its repair is finished and then reopened" {
  with_fallbacks(sale => {
    _ = sale.concede([1])
    _ = sale.post(sale.seller, "receipts", receipt([1], :electrical))
    _ = sale.walk(done: [1])
    expect sale.at_closing() == (250, 0)

    _ = sale.walk(not_done: [1])
    expect sale.open_repairs().starts_with("1 due") and sale.at_closing() == (650, 0)
  })
}

test "a concession makes work that was found done due, once its receipt is voided" {
  with_equal_holdbacks(sale => {
    _ = sale.concede([1])
    _ = sale.post(sale.seller, "receipts", receipt([1], :electrical))
    _ = sale.walk(done: [1, 2, 3])
    expect sale.get("statement").json_at("repaired") == "[1,2,3]" and sale.at_closing() == (0, 0)

    expect outcome(sale.post(sale.coordinator, "receipts/1/void")) == "204"
    expect sale.open_repairs() == "1 due"
    expect sale.get("statement").text_at("open_repairs.0.walkthrough") == "done"
    expect outcome(sale.close(0, 0)) == "wrong_totals"
    expect outcome(sale.close(400, 0)) == "204"
  })
}

test "when a line is conceded as its new term is signed, the order decides which term it's for" {
  with_fallbacks(sale => {
    _ = sale.offer(sale.seller, [repair_or(3, :credit, 300)])
    expect race(() => sale.concede([3]), () => sale.sign(sale.buyer, 2)) == ["201", "204"]

    // Either way the statement and the next concession agree, and the old price is gone.
    at_closing = sale.at_closing()
    next = outcome(sale.concede([3]))
    expect (at_closing, next) == ((250, 0), "201")
      or (at_closing, next) == ((550, 0), "already_conceded")
  })
}

test "when two concessions of a line arrive at once, just one is filed" {
  with_fallbacks(sale => {
    outcomes = race(() => sale.concede([1, 2]), () => sale.concede([2, 3]))
    expect outcomes.sorted() == ["201", "already_conceded"]
    expect sale.get("concessions").int_at("items.size") == 1
  })
}

test "when an agent concedes as they're moved across, just one of them happens" {
  with_fallbacks(sale => {
    (ann, bo, di) = (sale.buyer, sale.seller, add_person("di", "agent"))
    _ = sale.seat(ann, di)
    outcomes = race(() => sale.concede([1], by: di), () => sale.seat(di, bo))
    expect outcomes == ["201", "changed_sides"] or outcomes == ["403", "204"]
  })
}
