// The buyer's agent takes a line back.
import json { Json }
import keys
import server/scenarios { kill, move_clock, start, wait }
import ./helpers {
  Sale, add_person, credit, holdback, outcome, race, receipt, repair, repair_or, waive,
  with_request,
}

with scenarios
with Keys, keys.KeyChecks = helpers.test_keys()

const not_dropped: Str = `"dropped_by":null,"dropped_at":null}`

data ShownLine is Json { line: Int }

fn undecided(sale: Sale) -> List<Int> {
  json.decode<List<ShownLine>>(sale.get("statement").json_at("undecided")).map(each => each.line)
}

fn waived(sale: Sale) -> Text { sale.get("statement").json_at("waived") }

test "a dropped line is waived at once, and stays on file with who dropped it" {
  with_request(sale => {
    sent = sale.get("defects")
    expect sent.text_at("items.2.description") == "Torn screen"
    wait(1h)
    expect outcome(sale.drop_line(3)) == "204"

    listed = sale.get("defects")
    expect listed.int_at("items.size") == 4 and listed.is_time_near("items.2.dropped_at", 0s)
    for at in [0, 1, 3] {
      expect listed.json_at("items.{at}") == sent.json_at("items.{at}")
    }

    for at in 0..4 { expect sent.json_at("items.{at}").ends_with(not_dropped) }

    expect listed.json_at("items.2")
      == sent.json_at("items.2").trim_suffix(not_dropped)
        + "\"dropped_by\":{sale.buyer.id},\"dropped_at\":{listed.json_at("items.2.dropped_at")}}"

    for _ in 0..2 {
      expect undecided(sale) == [1, 2, 4] and waived(sale) == "[3]"
      expect not sale.get("statement").contains("dropped")
      expect sale.get("amendments").json_at("items") == "[]"
      expect sale.get("defects").body == listed.body
      kill()
      start([])
    }

    expect sale.request_one().json_at("lines") == "[5]"
  })
}

test "a dropped line no longer keeps the deal from closing" {
  with_request(sale => {
    sale.agree([repair_or(1, :credit, 400), credit([2], 250), waive(4)])
    _ = sale.walk(not_done: [1])
    expect outcome(sale.close(650, 0)) == "undecided"

    expect outcome(sale.drop_line(3)) == "204" and waived(sale) == "[3,4]"
    expect outcome(sale.close(650, 0)) == "204" and waived(sale) == "[3,4]"
    expect outcome(sale.drop_line(3)) == "closed"
  })
}

test "only the buyer's agent drops a line, and only once" {
  with_request(sale => {
    expect outcome(sale.drop_line(2, by: sale.seller)) == "403"
    expect outcome(sale.drop_line(2, by: sale.coordinator)) == "403"
    expect outcome(sale.drop_line(2, by: add_person("di", "agent"))) == "404"
    expect outcome(sale.drop_line(9)) == "404"
    expect undecided(sale) == [1, 2, 3, 4]

    expect outcome(sale.drop_line(2)) == "204"
    listed = sale.get("defects").body
    move_clock(1h)
    expect outcome(sale.drop_line(2)) == "already_dropped"
    expect outcome(sale.drop_line(2, by: sale.seller)) == "403"
    expect sale.get("defects").body == listed
  })
}

test "a drop is refused as closed, then for who sent it, and then for an unknown line" {
  with_request(sale => {
    unknown = [5, 0, -1, 201, Int.max_value(), Int.min_value()]
    for line in unknown {
      expect outcome(sale.drop_line(line)) == "404"
      expect outcome(sale.drop_line(line, by: sale.seller)) == "403"
    }

    for line in [4, 2, 3, 1] { _ = sale.drop_line(line) }
    expect waived(sale) == "[1,2,3,4]" and outcome(sale.close()) == "204"
    for line in unknown {
      expect outcome(sale.drop_line(line, by: sale.seller)) == "closed"
    }
  })
}

test "a drop can't end a repair, a credit or a holdback that both sides signed for" {
  money = each(credit([3, 4], 300), holdback([3, 4], 300))
  with_request(sale => {
    sale.agree([repair_or(1, :credit, 400), repair(2), money])
    _ = sale.post(sale.seller, "receipts", receipt([2], :plumbing))
    _ = sale.walk(done: [2], not_done: [1])
    before = (sale.get("statement").body, sale.get("defects").body)
    for line in 1..=4 { expect outcome(sale.drop_line(line)) == "already_agreed" }
    expect (sale.get("statement").body, sale.get("defects").body) == before
  })
}

test "a line that both sides have waived can be dropped, whatever they'd agreed before" {
  with_request(sale => {
    sale.agree([credit([2], 100)])
    sale.agree([waive(2)])
    expect outcome(sale.drop_line(2)) == "204" and waived(sale) == "[2]"
    expect sale.get("defects").int_at("items.1.dropped_by") == sale.buyer.id
  })
}

test "a dropped line isn't a repair" {
  with_request(sale => {
    _ = sale.drop_line(2)
    expect outcome(sale.post(sale.seller, "receipts", receipt([2]))) == "not_a_repair"
    expect outcome(sale.walk(done: [2])) == "not_a_repair"
    expect outcome(sale.concede([2])) == "not_a_repair"
  })
}

// ## Amendments

test "an offer stays open when one of its lines is dropped, but can't be signed" {
  with_request(sale => {
    (ann, bo) = (sale.buyer, sale.seller)
    _ = sale.offer(bo, [credit([2, 3], 300)])
    expect outcome(sale.drop_line(3)) == "204"
    expect sale.get("statement").int_at("open_amendment") == 1
    expect outcome(sale.sign(ann, 1)) == "already_dropped"
    expect outcome(sale.offer(ann, [credit([3, 4], 500)], 1)) == "already_dropped"

    expect sale.offer(ann, [credit([2], 200)], 1).int_at("number") == 2
    expect outcome(sale.sign(bo, 2)) == "204"
    expect sale.totals() == (200, 0) and waived(sale) == "[3]" and undecided(sale) == [1, 4]
  })
}

test "neither side can offer any term for a dropped line" {
  with_request(sale => {
    _ = sale.drop_line(3)
    for agent in [sale.buyer, sale.seller] {
      for term in [repair(3), waive(3), credit([3], 5), holdback([4, 3], 5)] {
        expect outcome(sale.offer(agent, [waive(1), term])) == "already_dropped"
      }
    }
  })
}

test "any other refusal of an amendment comes before a dropped line" {
  with_request(sale => {
    (ann, bo) = (sale.buyer, sale.seller)
    sale.agree([repair(2), credit([3, 4], 300)])
    _ = sale.offer(bo, [waive(1), waive(2)])
    _ = sale.drop_line(1)
    _ = sale.post(bo, "receipts", receipt([2], :plumbing))
    _ = sale.walk(done: [2])

    expect outcome(sale.sign(bo, 2)) == "403"
    expect outcome(sale.sign(ann, 2)) == "already_repaired"
    expect outcome(sale.offer(ann, [waive(1)])) == "must_counter"
    expect outcome(sale.offer(ann, [waive(1), waive(9)], 2)) == "no_such_line"
    expect outcome(sale.offer(ann, [waive(1), waive(2)], 2)) == "already_repaired"
    expect outcome(sale.offer(ann, [waive(1), waive(3)], 2)) == "line_left_behind"
  })
}

test "the buyer's agent alone can end an offer that a drop has left unsignable, and then close" {
  is_by_buyer = each(false, true)
  with_request(sale => {
    _ = sale.offer(if is_by_buyer { sale.buyer } else { sale.seller }, [repair(3)])
    for line in 1..=4 { _ = sale.drop_line(line) }
    expect outcome(sale.close()) == "amendment_open"

    answer = if is_by_buyer { "withdraw" } else { "decline" }
    expect outcome(sale.post(sale.buyer, "amendments/1/{answer}")) == "204"
    expect outcome(sale.close()) == "204"
  })
}

test "when a line is dropped as its credit is signed, just one of them happens" {
  with_request(sale => {
    _ = sale.offer(sale.buyer, [credit([2, 3], 300)])
    outcomes = race(() => sale.drop_line(3), () => sale.sign(sale.seller, 1))
    if outcomes[0] == "204" {
      expect outcomes[1] == "already_dropped" and sale.totals() == (0, 0) and waived(sale) == "[3]"
    } else {
      expect outcomes == ["already_agreed", "204"]
      expect sale.totals() == (300, 0) and waived(sale) == "[]"
    }
  })
}

// ## Who dropped it

test "a drop outlasts its agent's place on the deal, and ties them to the buyer's side" {
  with_request(sale => {
    (ann, bo, di) = (sale.buyer, sale.seller, add_person("di", "agent"))
    _ = sale.seat(di, bo)
    expect outcome(sale.drop_line(2, by: ann)) == "404"
    expect outcome(sale.drop_line(2, by: di)) == "204"

    _ = sale.seat(ann, bo)
    expect waived(sale) == "[2]" and outcome(sale.drop_line(2, by: ann)) == "already_dropped"
    expect sale.get("defects").int_at("items.1.dropped_by") == di.id
    expect outcome(sale.seat(ann, di)) == "changed_sides"
    expect outcome(sale.seat(di, bo)) == "204"
  })
}

// Di hasn't acted yet, so nothing but the drop can tie her to the buyer's side.
test "when an agent drops a line as they're moved across, just one of them happens" {
  with_request(sale => {
    (ann, bo, di) = (sale.buyer, sale.seller, add_person("di", "agent"))
    expect outcome(sale.seat(di, bo)) == "204"
    outcomes = race(() => sale.drop_line(2, by: di), () => sale.seat(ann, di))
    expect outcomes == ["204", "changed_sides"] or outcomes == ["403", "204"]
    expect waived(sale) == if outcomes[0] == "204" { "[2]" } else { "[]" }
  })
}

test "of a drop and a move across that come one after the other, the first happens" {
  is_drop_first = each(false, true)
  with_request(sale => {
    (ann, bo, di) = (sale.buyer, sale.seller, add_person("di", "agent"))
    expect outcome(sale.seat(di, bo)) == "204"
    if is_drop_first {
      expect outcome(sale.drop_line(2, by: di)) == "204"
      expect outcome(sale.seat(ann, di)) == "changed_sides"
    } else {
      expect outcome(sale.seat(ann, di)) == "204"
      expect outcome(sale.drop_line(2, by: di)) == "403"
    }
  })
}

test "when two drops of a line arrive at once, just one is filed" {
  with_request(sale => {
    outcomes = race(() => sale.drop_line(2), () => sale.drop_line(2))
    expect outcomes.sorted() == ["204", "already_dropped"] and waived(sale) == "[2]"
  })
}

test "when a waived line is dropped as the deal closes, it's filed first or not at all" {
  with_request(sale => {
    sale.agree([waive(1), waive(2), waive(3), waive(4)])
    outcomes = race(() => sale.drop_line(1), () => sale.close())
    is_dropped = not sale.get("defects").json_at("items.0").ends_with(not_dropped)
    expect outcomes == [if is_dropped { "204" } else { "closed" }, "204"]
  })
}
