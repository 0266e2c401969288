import keys
import server/scenarios
import ./helpers { credit, holdback, outcome, race, receipt, repair, waive, with_request }

with scenarios
with Keys, keys.KeyChecks = helpers.test_keys()

test "an offer changes nothing on the statement until it's signed" {
  with_request(sale => {
    _ = sale.offer(sale.seller, [repair(1), credit([2], 450.50), waive(3)])
    offered = sale.get("statement")
    expect offered.int_at("undecided.size") == 4 and offered.int_at("open_amendment") == 1
    expect offered.contains(`"credit_total":0.00`)

    _ = sale.sign(sale.buyer, 1)
    agreed = sale.get("statement")
    expect agreed.int_at("undecided.size") == 1 and agreed.int_at("undecided.0.line") == 4
    expect agreed.int_at("open_repairs.0.line") == 1 and agreed.json_at("waived") == "[3]"
    expect agreed.contains(`"credit_total":450.50`) and agreed.json_at("open_amendment") == "null"
  })
}

test "one credit for several lines counts once, and what it replaced doesn't count" {
  with_request(sale => {
    sale.agree([credit([1], 100), repair(2), holdback([3], 75), credit([4], 0.10)])
    sale.agree([credit([1, 2, 3], 1200.20)])

    shown = sale.get("statement")
    expect shown.contains(
      `"credits":[{"amendment":1,"lines":[4],"amount":0.10,"fallback":false},`
        + `{"amendment":2,"lines":[1,2,3],"amount":1200.20,"fallback":false}]`
    )
    expect shown.contains(`"holdbacks":[],"credit_total":1200.30,"holdback_total":0.00`)
    expect shown.json_at("open_repairs") == "[]"
  })
}

test "a licensed repair stays open without that trade's receipt for that line" {
  with_request(sale => {
    sale.agree([repair(1), repair(2)])
    _ = sale.walk(done: [1])
    for other in [receipt([1]), receipt([1], :plumbing), receipt([2], :electrical)] {
      expect sale.post(sale.seller, "receipts", other).status() == 201
      expect sale.get("statement").json_at("open_repairs.0")
        == `{"line":1,"description":"Double-tapped breaker","trade":"electrical",`
          + `"needs_receipt":true,"walkthrough":"done","fallback":null}`
    }

    _ = sale.post(sale.seller, "receipts", receipt([1], :electrical))
    expect sale.get("statement").json_at("repaired") == "[1]"

    _ = sale.post(sale.coordinator, "receipts/4/void")
    expect sale.get("statement").json_at("repaired") == "[]"
  })
}

test "a repair needs the buyer's latest walkthrough to find it done" {
  with_request(sale => {
    sale.agree([repair(1), repair(3)])
    _ = sale.post(sale.seller, "receipts", receipt([1, 3], :electrical))
    expect sale.get("statement").text_at("open_repairs.0.walkthrough") == "not_seen"

    _ = sale.walk(done: [1, 3])
    expect sale.get("statement").json_at("repaired") == "[1,3]"

    _ = sale.walk(not_done: [1])
    shown = sale.get("statement")
    expect shown.json_at("repaired") == "[3]"
    expect shown.text_at("open_repairs.0.walkthrough") == "not_done"
  })
}

test "unfinished work keeps a deal from closing until it's turned into agreed money" {
  with_request(sale => {
    sale.agree([repair(1), repair(2), repair(3)])
    expect outcome(sale.close()) == "undecided"

    sale.agree([waive(4)])
    _ = sale.post(sale.seller, "receipts", receipt([1], :electrical))
    _ = sale.walk(done: [1, 2], not_done: [3])
    expect outcome(sale.close()) == "repair_open"

    _ = sale.offer(sale.buyer, [holdback([2], 1500), credit([3], 80)])
    expect outcome(sale.close(credits: 80, held: 1500)) == "amendment_open"

    _ = sale.sign(sale.seller, 3)
    expect outcome(sale.close(credits: 80, held: 1500, by: sale.seller)) == "403"
    expect outcome(sale.close(credits: 80)) == "wrong_totals"
    expect outcome(sale.close(held: 1500)) == "wrong_totals"
    expect sale.buyer.client.get("/deals?closed=true").int_at("items.size") == 0
    expect outcome(sale.close(credits: 80, held: 1500)) == "204"

    expect sale.get("statement").is_time_near("closed_at", 0s)
    expect sale.buyer.client.get("/deals?closed=true").int_at("items.size") == 1
    expect sale.buyer.client.get("/deals?closed=false").int_at("items.size") == 0
  })
}

test "nothing changes once a deal has closed" {
  with_request(sale => {
    sale.agree([repair(1), credit([2, 3, 4], 500)])
    _ = sale.post(sale.seller, "receipts", receipt([1], :electrical))
    _ = sale.walk(done: [1])
    expect outcome(sale.close(credits: 500)) == "204"

    final = sale.get("statement").body
    for reply in [
      sale.coordinator.client.patch(sale.path, `{"closing_on":"2027-04-15"}`),
      sale.request_four(),
      sale.offer(sale.buyer, [credit([2, 3, 4], 900)]),
      sale.post(sale.seller, "receipts", receipt([1])),
      sale.post(sale.seller, "receipts/1/void"),
      sale.walk(not_done: [1]),
      sale.close(credits: 500),
    ] {
      expect outcome(reply) == "closed"
    }

    expect sale.get("statement").body == final
  })
}

test "when a deal is closed as a repair is found undone, just one of them happens" {
  with_request(sale => {
    sale.agree([credit([1, 2, 4], 500), repair(3)])
    _ = sale.walk(done: [3])
    outcomes = race(() => sale.close(credits: 500), () => sale.walk(not_done: [3]))

    expect outcomes == ["204", "closed"] or outcomes == ["repair_open", "201"]
  })
}

test "when a deal is closed as a licensed repair's receipt is voided, just one of them happens" {
  with_request(sale => {
    sale.agree([repair(1), credit([2, 3, 4], 500)])
    _ = sale.post(sale.seller, "receipts", receipt([1], :electrical))
    _ = sale.walk(done: [1])
    outcomes = race(() => sale.close(credits: 500), () => sale.post(sale.seller, "receipts/1/void"))
    expect outcomes == ["204", "closed"] or outcomes == ["repair_open", "204"]
  })
}
