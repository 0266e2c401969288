// How a file is read back from its tables.
import keys
import sim
import server/scenarios { move_clock }
import ./helpers { credit, outcome, receipt, refused_by, repair, waive, with_request }

with scenarios
with Keys, keys.KeyChecks = helpers.test_keys()

// Two copies of the server may disagree on the time, and a clock may be set back.
test "the latest record is the one with the highest number, whatever the clock said" {
  with_request(sale => {
    move_clock(2h)
    sale.agree([repair(1), credit([2], 100), repair(3)])
    _ = sale.post(sale.seller, "receipts", receipt([1], :electrical))
    _ = sale.walk(done: [1, 3])

    move_clock(-1h)
    sale.agree([credit([2], 250)])
    _ = sale.post(sale.seller, "receipts", receipt([3]))
    _ = sale.walk(not_done: [3])
    _ = sale.post(sale.buyer, "defects", `{"defects":[{"description":"Loose stair rail"}]}`)

    shown = sale.get("statement")
    expect shown.json_at("repaired") == "[1]" and shown.int_at("open_repairs.0.line") == 3
    expect shown.contains(`"credit_total":250.00`) and shown.int_at("undecided.1.line") == 5
    for part in ["amendments", "receipts", "walkthroughs"] {
      expect sale.get(part).int_at("items.1.number") == 2
    }
  })
}

// The proofs take the numbering for granted, so such a file mustn't get as far as the rules.
test "a file with a gap in its numbers isn't used" {
  sim.allow_panics(2)  // Each request is stopped by a `require` of `File.restore`.
  stray = each(0..4)
  with_request(sale => {
    sale.agree([waive(1), waive(2), waive(3), waive(4)])
    expect refused_by(match stray {
      0 => "insert into defect values (1, 6, 'Crack', null, now())"
      1 => """
        insert into amendment
        select 1, 3, 'buyer', terms, 'offered', buyer_signed_by, now(), null, null from amendment
        """
      2 => "insert into receipt values (1, 2, 'Ace', null, null, 'A', now(), array[1], 2, now())"
      else => "insert into walkthrough values (1, 2, array[1], array[2], '', 1, now())"
    }) is none

    expect outcome(sale.get("statement")) == "500"
    expect outcome(sale.close()) == "500"
  })
}
