// What an unfinished repair costs, from the statement to the closing.
import keys
import server/scenarios
import ./helpers { receipt, repair, repair_or, with_fallbacks }

with scenarios
with Keys, keys.KeyChecks = helpers.test_keys()

test "a fallback awaits a walkthrough of its own line, even if a receipt stands" {
  with_fallbacks(sale => {
    _ = sale.post(sale.seller, "receipts", receipt([1], :electrical))
    _ = sale.walk(not_done: [2])
    expect sale.open_repairs() == "1 awaiting_walkthrough, 2 due, 3 awaiting_walkthrough"
    expect sale.get("statement").contains(
      `"walkthrough":"not_done","fallback":{"remedy":"holdback","amount":1800.00,"status":"due"}}`
    )
  })
}

test "any trade's receipt disputes a repair that needs none, and only its own one that does" {
  with_fallbacks(sale => {
    _ = sale.walk(not_done: [1, 2, 3])
    _ = sale.post(sale.seller, "receipts", receipt([1, 2, 3], :plumbing))
    expect sale.open_repairs() == "1 due, 2 disputed, 3 disputed"

    _ = sale.post(sale.seller, "receipts/1/void")
    expect sale.open_repairs() == "1 due, 2 due, 3 due"
  })
}

test "a fallback counts once both sides sign, and goes with its term" {
  with_fallbacks(sale => {
    _ = sale.walk(not_done: [1, 2, 3])
    before = sale.get("statement").json_at("open_repairs")
    _ = sale.offer(sale.buyer, [repair_or(1, :holdback, 900), repair(2)])
    expect sale.get("statement").json_at("open_repairs") == before

    _ = sale.sign(sale.seller, 2)
    expect sale.open_repairs() == "1 due, 2 null, 3 due"
    expect sale.get("statement").contains(`{"remedy":"holdback","amount":900.00,"status":"due"}`)
  })
}
