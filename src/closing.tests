import keys
import server/scenarios
import ./helpers { credit, holdback, receipt, repair, waive, with_request }

with scenarios
with Keys, keys.KeyChecks = helpers.test_keys()

test "an offer changes nothing on the statement until it's signed" {
  with_request(sale => {
    _ = sale.offer(sale.seller, [repair(1), credit([2], 450.50), waive(3)])
    offered = sale.get("statement")
    expect offered.int_at("undecided.size") == 4 and offered.int_at("open_amendment") == 1
    expect offered.contains(`"credit_total":0.00`)

    _ = sale.sign(sale.buyer, 1)
    agreed = sale.get("statement")
    expect agreed.int_at("undecided.size") == 1 and agreed.int_at("undecided.0.line") == 4
    expect agreed.int_at("open_repairs.0.line") == 1 and agreed.json_at("waived") == "[3]"
    expect agreed.contains(`"credit_total":450.50`) and agreed.json_at("open_amendment") == "null"
  })
}

test "one credit for several lines counts once, and what it replaced doesn't count" {
  with_request(sale => {
    sale.agree([credit([1], 100), repair(2), holdback([3], 75), credit([4], 0.10)])
    sale.agree([credit([1, 2, 3], 1200.20)])

    shown = sale.get("statement")
    expect shown.contains(
      `"credits":[{"amendment":1,"lines":[4],"amount":0.10},`
        + `{"amendment":2,"lines":[1,2,3],"amount":1200.20}]`
    )
    expect shown.contains(`"holdbacks":[],"credit_total":1200.30,"holdback_total":0.00`)
    expect shown.json_at("open_repairs") == "[]"
  })
}

test "a licensed repair stays open without that trade's receipt for that line" {
  with_request(sale => {
    sale.agree([repair(1), repair(2)])
    _ = sale.walk(done: [1])
    for other in [receipt([1]), receipt([1], :plumbing), receipt([2], :electrical)] {
      expect sale.post(sale.seller, "receipts", other).status() == 201
      expect sale.get("statement").json_at("open_repairs.0")
        == `{"line":1,"description":"Double-tapped breaker","trade":"electrical",`
          + `"needs_receipt":true,"walkthrough":"done"}`
    }

    _ = sale.post(sale.seller, "receipts", receipt([1], :electrical))
    expect sale.get("statement").json_at("repaired") == "[1]"

    _ = sale.post(sale.coordinator, "receipts/4/void")
    expect sale.get("statement").json_at("repaired") == "[]"
  })
}

test "a repair needs the buyer's latest walkthrough to find it done" {
  with_request(sale => {
    sale.agree([repair(1), repair(3)])
    _ = sale.post(sale.seller, "receipts", receipt([1, 3], :electrical))
    expect sale.get("statement").text_at("open_repairs.0.walkthrough") == "not_seen"

    _ = sale.walk(done: [1, 3])
    expect sale.get("statement").json_at("repaired") == "[1,3]"

    _ = sale.walk(not_done: [1])
    shown = sale.get("statement")
    expect shown.json_at("repaired") == "[3]"
    expect shown.text_at("open_repairs.0.walkthrough") == "not_done"
  })
}
