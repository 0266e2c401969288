import keys
import server/scenarios { move_clock }
import ./helpers {
  Sale, bad_field, credit, outcome, race, receipt, repair, with_equal_holdbacks, with_plain_repairs,
  with_request, with_server,
}

with scenarios
with Keys, keys.KeyChecks = helpers.test_keys()

test "the seller's agent or the coordinator files a receipt, for agreed repairs only" {
  with_request(sale => {
    sale.agree([repair(1), credit([2], 300)])
    _ = sale.offer(sale.seller, [repair(3)])

    for lines in [[1, 2], [1, 3], [1, 4]] {
      expect outcome(sale.post(sale.seller, "receipts", receipt(lines))) == "not_a_repair"
    }

    expect outcome(sale.post(sale.seller, "receipts", receipt([5]))) == "no_such_line"
    expect outcome(sale.post(sale.buyer, "receipts", receipt([1]))) == "403"
    expect sale.post(sale.seller, "receipts", receipt([1], :electrical)).int_at("number") == 1
    expect sale.post(sale.coordinator, "receipts", receipt([1])).int_at("number") == 2

    listed = sale.get("receipts")
    expect listed.text_at("items.0.trade") == "electrical"
    expect listed.json_at("items.0.lines") == "[1]"
    expect listed.int_at("items.1.filed_by") == sale.coordinator.id
  })
}

// The clock starts on 2027-03-01.
test "a trade needs a license, and an estimate for future work isn't a receipt" {
  with_request(sale => {
    sale.agree([repair(1)])
    body = receipt([1], :electrical)
    expect outcome(sale.post(sale.seller, "receipts", body.replace(`"L-1"`, "null"))) == "400"
    expect outcome(sale.post(sale.seller, "receipts", body.replace("L-1", " "))) == "400"
    expect outcome(sale.post(sale.seller, "receipts", body.replace("03-01", "03-02"))) == "400"
  })
}

test "a receipt may be dated tomorrow once that day has begun somewhere" {
  with_equal_holdbacks(sale => {
    move_clock(9h)  // It's 18:00 UTC.
    expect outcome(sale.post(sale.seller, "receipts", receipt([2], none, "2027-03-02"))) == "201"
    expect bad_field(sale.post(sale.seller, "receipts", receipt([2], none, "2027-03-03")))
      == "completed_on"
  })
}

test "a license needs a digit" {
  with_plain_repairs(sale => {
    body = receipt([1], :electrical)

    // The third is invisible, and the last is an Arabic digit.
    for license in ["n/a", "-", `\u3164`, `\u0663`] {
      expect bad_field(sale.post(sale.seller, "receipts", body.replace("L-1", license)))
        == "license"
      expect sale.get("statement").json_at("open_repairs.0.needs_receipt") == "true"
    }

    filed = sale.post(sale.seller, "receipts", body.replace("L-1", "E-40117"))
    expect filed.status() == 201 and filed.int_at("number") == 1
    expect outcome(sale.post(sale.seller, "receipts", receipt([2]))) == "201"
  })
}

test "work may be up to 90 days older than the request of each of its lines" {
  with_server(() => {
    move_clock(-51 * 24h)
    sale = Sale()
    _ = sale.request_four()
    sale.agree([repair(1), repair(3)])
    expect sale.get("defects").text_at("items.0.requested_at").starts_with("2027-01-09")

    in_time = receipt([1], :electrical, "2026-10-11")
    expect outcome(sale.post(sale.seller, "receipts", in_time)) == "201"
    for day in ["2026-10-10", "1999-01-01", "0027-01-01"] {
      too_old = receipt([1], :electrical, day)
      expect bad_field(sale.post(sale.seller, "receipts", too_old)) == "completed_on"
    }

    move_clock(3 * 24h)
    _ = sale.request_one()
    sale.agree([repair(5)])
    for lines in [[3, 5], [5, 3]] {
      too_old = receipt(lines, none, "2026-10-11")
      expect bad_field(sale.post(sale.seller, "receipts", too_old)) == "completed_on"
    }

    expect outcome(sale.post(sale.seller, "receipts", receipt([3], none, "2026-10-11"))) == "201"
  })
}

test "the 90 days count back from the request's date in UTC, whenever the receipt is filed" {
  (after_nine, last_refused, first_accepted) =
    each((14h + 50m, "2026-11-30", "2026-12-01"), (15h + 10m, "2026-12-01", "2026-12-02"))

  with_server(() => {
    move_clock(after_nine)  // That's just before or just after midnight.
    sale = Sale()
    _ = sale.request_four()
    sale.agree([repair(3)])
    move_clock(400 * 24h)
    expect outcome(sale.post(sale.seller, "receipts", receipt([3], none, last_refused))) == "400"
    expect outcome(sale.post(sale.seller, "receipts", receipt([3], none, first_accepted))) == "201"
  })
}

test "any other refusal of a receipt for old work comes first" {
  with_request(sale => {
    sale.agree([repair(1), credit([2, 3, 4], 500)])
    for (person, lines, expected) in [
      (sale.buyer, [1, 2], "403"),
      (sale.seller, [1, 2], "not_a_repair"),
      (sale.seller, [1, 5], "no_such_line"),
    ] {
      expect outcome(sale.post(person, "receipts", receipt(lines, none, "1999-01-01"))) == expected
    }

    sale.agree([credit([1], 100)])
    _ = sale.close(credits: 600)
    expect outcome(sale.post(sale.seller, "receipts", receipt([1], none, "1999-01-01"))) == "closed"
  })
}

test "a receipt is voided once, and stays on file" {
  with_request(sale => {
    sale.agree([repair(1)])
    _ = sale.post(sale.seller, "receipts", receipt([1]))
    expect outcome(sale.post(sale.buyer, "receipts/1/void")) == "403"
    expect outcome(sale.post(sale.coordinator, "receipts/2/void")) == "404"
    expect outcome(sale.post(sale.coordinator, "receipts/1/void")) == "204"
    expect outcome(sale.post(sale.seller, "receipts/1/void")) == "already_void"
    expect sale.get("receipts").is_time_near("items.0.voided_at", 0s)
  })
}

test "a void receipt says who voided it" {
  with_plain_repairs(sale => {
    _ = sale.post(sale.seller, "receipts", receipt([1], :electrical))
    expect sale.get("receipts").json_at("items.0.voided_by") == "null"

    _ = sale.post(sale.coordinator, "receipts/1/void")
    expect outcome(sale.post(sale.seller, "receipts/1/void")) == "already_void"
    listed = sale.get("receipts")
    expect listed.int_at("items.0.filed_by") == sale.seller.id
    expect listed.int_at("items.0.voided_by") == sale.coordinator.id
  })
}

test "voiding a false receipt reopens its repair, and leaves later receipts standing" {
  with_request(sale => {
    sale.agree([repair(1), repair(2)])
    _ = sale.post(sale.seller, "receipts", receipt([1], :electrical))
    _ = sale.post(sale.seller, "receipts", receipt([2], :plumbing))
    _ = sale.walk(done: [1, 2])

    expect outcome(sale.post(sale.coordinator, "receipts/1/void")) == "204"
    expect sale.get("statement").json_at("repaired") == "[2]"
    expect sale.get("receipts").json_at("items.1.voided_at") == "null"
  })
}

test "a receipt and a walkthrough are read back as they were sent, in their sender's name" {
  with_request(sale => {
    sale.agree([repair(1), repair(3), repair(4)])
    paper = `"contractor":"Bright Electric","trade":"electrical","license":"E-40117",`
      + `"invoice":"2291","completed_on":"2027-02-26","lines":[4,1]`

    _ = sale.post(sale.seller, "receipts", "\{{paper}}")
    expect sale.get("receipts").contains("\"number\":1,{paper},\"filed_by\":{sale.seller.id},")
    expect sale.get("receipts").is_time_near("items.0.filed_at", 0s)

    visit = `"done":[4,1],"not_done":[3],"note":"Still torn."`
    _ = sale.post(sale.buyer, "walkthroughs", "\{{visit}}")
    listed = sale.get("walkthroughs")
    expect listed.contains("\"number\":1,{visit},\"recorded_by\":{sale.buyer.id},")
    expect listed.is_time_near("items.0.recorded_at", 0s)
  })
}

test "the buyer's agent records a walkthrough of the agreed repairs" {
  with_request(sale => {
    sale.agree([repair(1), credit([2], 300), repair(3)])
    expect outcome(sale.post(sale.seller, "walkthroughs", `{"done":[1]}`)) == "403"
    expect outcome(sale.post(sale.coordinator, "walkthroughs", `{"done":[1]}`)) == "403"
    expect outcome(sale.walk(done: [1], not_done: [1])) == "400"
    expect outcome(sale.walk()) == "400"
    expect outcome(sale.walk(done: [2])) == "not_a_repair"
    expect outcome(sale.walk(not_done: [4])) == "not_a_repair"

    expect sale.walk(done: [1], not_done: [3]).int_at("number") == 1
    expect sale.get("walkthroughs").json_at("items.0.not_done") == "[3]"
  })
}

test "a finished repair can't be credited too, even by an offer that was made earlier" {
  with_request(sale => {
    sale.agree([repair(3), repair(4)])
    _ = sale.offer(sale.seller, [credit([3, 4], 200)])
    _ = sale.walk(done: [3], not_done: [4])

    expect outcome(sale.sign(sale.buyer, 2)) == "already_repaired"
    expect outcome(sale.offer(sale.buyer, [credit([3], 50)], counters: 2)) == "already_repaired"
    expect outcome(sale.offer(sale.buyer, [credit([4], 150)], counters: 2)) == "201"
  })
}

test "when a last receipt and a credit for the same repair arrive at once, only one counts" {
  with_request(sale => {
    sale.agree([repair(1)])
    _ = sale.walk(done: [1])
    _ = sale.offer(sale.seller, [credit([1], 200)])

    outcomes = race(
      () => sale.sign(sale.buyer, 2),
      () => sale.post(sale.coordinator, "receipts", receipt([1], :electrical)),
    )

    expect outcomes == ["204", "not_a_repair"] or outcomes == ["already_repaired", "201"]
  })
}
