import keys
import server/scenarios { move_clock }
import ./helpers { credit, outcome, race, repair, repair_or, waive, with_request }

with scenarios
with Keys, keys.KeyChecks = helpers.test_keys()

test "an offer has one side's signature, and only the other side can add the second" {
  with_request(sale => {
    expect outcome(sale.offer(sale.coordinator, [repair(1)])) == "403"
    expect sale.offer(sale.seller, [repair(1), credit([2], 450.50), waive(3)]).int_at("number") == 1

    offered = sale.get("amendments/1")
    expect offered.text_at("status") == "offered" and offered.json_at("buyer_signature") == "null"
    expect offered.int_at("seller_signature.account_id") == sale.seller.id
    expect offered.contains(`{"remedy":"credit","lines":[2],"amount":450.50}`)

    expect outcome(sale.sign(sale.seller, 1)) == "403"
    expect outcome(sale.sign(sale.coordinator, 1)) == "403"
    expect outcome(sale.sign(sale.buyer, 2)) == "404"
    expect outcome(sale.sign(sale.buyer, 1)) == "204"
    expect outcome(sale.sign(sale.buyer, 1)) == "not_open"

    agreed = sale.get("amendments/1")
    expect agreed.text_at("status") == "agreed"
    expect agreed.int_at("buyer_signature.account_id") == sale.buyer.id
    expect agreed.json_at("seller_signature") == offered.json_at("seller_signature")
  })
}

test "each signature names the agent who gave it, and when" {
  with_request(sale => {
    _ = sale.offer(sale.buyer, [repair(1)])
    move_clock(3h)
    expect outcome(sale.sign(sale.seller, 1)) == "204"

    agreed = sale.get("amendments/1")
    expect agreed.int_at("buyer_signature.account_id") == sale.buyer.id
    expect agreed.int_at("seller_signature.account_id") == sale.seller.id
    expect agreed.is_time_near("buyer_signature.at", -3h)
    expect agreed.is_time_near("seller_signature.at", 0s)
  })
}

test "an amendment doesn't show how many walkthroughs came before it" {
  with_request(sale => {
    sale.agree([repair(1)])
    expect sale.get("amendments/1").body.ends_with(`"},"declined_by":null}`)
  })
}

test "a counteroffer names the open amendment, which then can't be signed" {
  with_request(sale => {
    _ = sale.offer(sale.seller, [credit([1], 100)])
    expect outcome(sale.offer(sale.buyer, [credit([1], 300)])) == "must_counter"
    expect outcome(sale.offer(sale.buyer, [credit([1], 300)], counters: 7)) == "not_open"
    expect sale.offer(sale.buyer, [credit([1], 300)], counters: 1).int_at("number") == 2

    expect sale.get("amendments").text_at("items.0.status") == "countered"
    expect outcome(sale.sign(sale.buyer, 1)) == "not_open"
    expect outcome(sale.sign(sale.seller, 2)) == "204"
    expect outcome(sale.offer(sale.buyer, [credit([1], 400)], counters: 2)) == "not_open"
  })
}

test "an amendment names requested lines, each once, and all of a shared credit's" {
  with_request(sale => {
    expect outcome(sale.offer(sale.seller, [repair(5)])) == "no_such_line"
    expect outcome(sale.offer(sale.seller, [repair(1), credit([1, 2], 50)])) == "400"

    sale.agree([credit([1, 2], 900)])
    expect outcome(sale.offer(sale.seller, [repair(1)])) == "line_left_behind"
    sale.agree([repair(1), credit([2], 500)])
  })
}

test "an amendment shows a repair's fallback as it was sent" {
  with_request(sale => {
    sale.agree([repair_or(1, :credit, 0.01), repair(2), repair_or(3, :holdback, 100_000_000)])
    expect sale.get("amendments/1").contains(
      `"terms":[{"remedy":"repair","lines":[1],"fallback":{"remedy":"credit","amount":0.01}},`
        + `{"remedy":"repair","lines":[2]},`
        + `{"remedy":"repair","lines":[3],"fallback":{"remedy":"holdback","amount":100000000.00}}]`
    )
  })
}

test "only a repair has a fallback, which is a credit or a holdback within the usual limits" {
  with_request(sale => {
    (a_repair, fair) = (`"remedy":"repair"`, `{"remedy":"credit","amount":400}`)
    for (term, fallback, expected) in [
      (`"remedy":"credit","amount":250`, fair, "400"),
      (`"remedy":"holdback","amount":250`, fair, "400"),
      (`"remedy":"waive"`, fair, "400"),
      (a_repair, `{"remedy":"waive","amount":400}`, "400"),
      (a_repair, `{"remedy":"waive"}`, "400"),
      (a_repair, `{"remedy":"repair","amount":400}`, "400"),
      (a_repair, `{"remedy":"credit"}`, "400"),
      (a_repair, `{"amount":400}`, "400"),
      (a_repair, `{"remedy":"credit","amount":0}`, "400"),
      (a_repair, `{"remedy":"credit","amount":-5}`, "400"),
      (a_repair, `{"remedy":"credit","amount":5.005}`, "400"),
      (a_repair, `{"remedy":"holdback","amount":100000000.01}`, "400"),
      (a_repair, `{"remedy":"credit","amount":400,"lines":[2]}`, "400"),
      (a_repair, fair, "201"),
    ] {
      body = "\{\"terms\":[\{{term},\"lines\":[1],\"fallback\":{fallback}}]}"
      expect (body, outcome(sale.post(sale.seller, "amendments", body))) == (body, expected)
    }
  })
}

test "an offer is withdrawn by its own side, and declined by the other" {
  with_request(sale => {
    _ = sale.offer(sale.seller, [waive(1)])
    expect outcome(sale.post(sale.buyer, "amendments/1/withdraw")) == "403"
    expect outcome(sale.post(sale.seller, "amendments/1/decline")) == "403"
    expect outcome(sale.post(sale.buyer, "amendments/1/decline")) == "204"
    expect outcome(sale.sign(sale.buyer, 1)) == "not_open"

    _ = sale.offer(sale.buyer, [repair(1)])
    expect outcome(sale.post(sale.buyer, "amendments/2/withdraw")) == "204"
    expect outcome(sale.sign(sale.seller, 2)) == "not_open"

    listed = sale.get("amendments")
    expect listed.text_at("items.0.status") == "declined"
    expect listed.text_at("items.1.status") == "withdrawn"
  })
}

test "when an offer is signed and withdrawn at once, just one of them happens" {
  with_request(sale => {
    _ = sale.offer(sale.seller, [credit([1], 100)])
    outcomes =
      race(() => sale.sign(sale.buyer, 1), () => sale.post(sale.seller, "amendments/1/withdraw"))

    expect outcomes.sorted() == ["204", "not_open"]
    status = sale.get("amendments/1").text_at("status")
    expect status == if outcomes[0] == "204" { "agreed" } else { "withdrawn" }
  })
}

test "when two offers cross, the later one has to counter the earlier" {
  with_request(sale => {
    outcomes =
      race(() => sale.offer(sale.buyer, [repair(1)]), () => sale.offer(sale.seller, [repair(1)]))
    expect outcomes.sorted() == ["201", "must_counter"]
    expect sale.get("amendments").int_at("items.size") == 1
  })
}

test "a retry doesn't make a second offer, whatever failed" {
  with_request(sale => {
    seller = helpers.Person {
      id: sale.seller.id,
      client: sale.seller.client.with_header("idempotency-key", "first offer"),
    }

    _ = simulate(() => sale.offer(seller, [repair(1)]))
    expect sale.offer(seller, [repair(1)]).int_at("number") == 1
    expect sale.get("amendments").int_at("items.size") == 1
  })
}

test "a side that has used up its offers can still sign the other's, so the deal can close" {
  set_time_limit(120s)
  is_buyer_spent = each(false, true)
  with_request(sale => {
    spent = if is_buyer_spent { sale.buyer } else { sale.seller }
    other = if is_buyer_spent { sale.seller } else { sale.buyer }

    var made = sale.offer(spent, [waive(1)]).int_at("number")
    while sale.offer(spent, [waive(1)], counters: made).status() == 201 { made += 1 }
    expect made == 100
    expect outcome(sale.post(spent, "amendments/{made}/withdraw")) == "204"
    expect outcome(sale.offer(spent, [waive(1)])) == "over_quota"

    expect outcome(sale.offer(other, [credit([1, 2, 3, 4], 500)])) == "201"
    expect outcome(sale.sign(spent, made + 1)) == "204"
    expect outcome(sale.close(credits: 500)) == "204"
  })
}
