// How a file is read back from its tables.
import keys
import sim
import server/scenarios { move_clock }
import server/test_db
import ./database
import ./helpers {
  Person, Sale, admin, credit, outcome, receipt, repair, repair_or, waive, with_request,
  write_directly,
}
import ./main

with scenarios
with Keys, keys.KeyChecks = helpers.test_keys()

// Two copies of the server may disagree on the time, and a clock may be set back.
test "the latest record is the one with the highest number, whatever the clock said" {
  with_request(sale => {
    move_clock(2h)
    sale.agree([repair(1), credit([2], 100), repair(3)])
    _ = sale.post(sale.seller, "receipts", receipt([1], :electrical))
    _ = sale.walk(done: [1, 3])

    move_clock(-1h)
    sale.agree([credit([2], 250)])
    _ = sale.post(sale.seller, "receipts", receipt([3]))
    _ = sale.walk(not_done: [3])
    _ = sale.request_one()

    shown = sale.get("statement")
    expect shown.json_at("repaired") == "[1]" and shown.int_at("open_repairs.0.line") == 3
    expect shown.contains(`"credit_total":250.00`) and shown.int_at("undecided.1.line") == 5
    for part in ["amendments", "receipts", "walkthroughs"] {
      expect sale.get(part).int_at("items.1.number") == 2
    }
  })
}

// The proofs take the numbering for granted, so such a file mustn't get as far as the rules.
test "a file with a gap in its numbers isn't used" {
  sim.allow_panics(2)  // Each request is stopped by a `require` of `File.restore`.
  stray = each(0..5)
  with_request(sale => {
    sale.agree([waive(1), waive(2), waive(3), waive(4)])
    write_directly(match stray {
      0 => "insert into defect values (1, 6, 'Crack', null, now())"
      1 => """
        insert into amendment
        select 1, 3, 'buyer', terms, 'offered', buyer_signed_by, now(), null, null from amendment
        """
      2 => "insert into receipt values (1, 2, 'Ace', null, null, 'A', now(), array[1], 2, now())"
      3 => "insert into walkthrough values (1, 2, array[1], array[2], '', 1, now())"
      else => "insert into concession values (1, 2, array[1], 2, now(), 1)"
    })

    expect outcome(sale.get("statement")) == "500"
    expect outcome(sale.close()) == "500"
  })
}

test "a file isn't used if a concession is for an amendment that's open, or yet to be made" {
  sim.allow_panics(1)
  after_amendment = each(2, 3)
  with_request(sale => {
    sale.agree([repair_or(1, :credit, 400)])
    _ = sale.offer(sale.buyer, [repair_or(1, :credit, 900)])
    write_directly("insert into concession values (1, 1, array[1], 2, now(), {after_amendment})")
    expect outcome(sale.get("statement")) == "500"
  })
}

test "a file isn't used if an amendment is after a walkthrough that's yet to be made" {
  sim.allow_panics(1)
  with_request(sale => {
    _ = sale.offer(sale.buyer, [repair(1)])
    write_directly("update amendment set earlier_walkthroughs = 1")
    expect outcome(sale.get("statement")) == "500"
  })
}

// ## What an older build stored

// Each build is named for the first thing that it lacked, and had run this many migrations.
table Build               | migrations: Int {
  before_revisions        | 29
  before_fallbacks        | 34
  before_drops            | 39
  before_awaiting_receipt | 43
}

// Three deals with no lines. Ann, who is 1, is for the buyer, and Bo, who is 2, is for the seller.
const opened_deals: Sql = """
  insert into account (name, role, token_hash)
  values ('Ann', 'agent', 'a'), ('Bo', 'agent', 'b'), ('Cy', 'coordinator', 'c');
  insert into deal (address, closing_on, buyer_agent_id, seller_agent_id, coordinator_id)
  select '12 Elm Street', '2027-03-31', 1, 2, 3 from generate_series(1, 3)
  """

fn stored_person(name: Str, id: Int) -> Person {
  token = admin().post("/accounts/{id}/token", "").text_at("token")
  Person { id, client: helpers.with_token(name, token) }
}

// Starts today's server on a database in which `build` opened those deals, and then wrote `rows`.
fn after_upgrade_from(build: Build, rows: [Sql], scene: fn(Sale, Sale, Sale)) {
  steps = database.Migrations.steps[..build.migrations]
  test_db.run(main.main, steps, inserts: [opened_deals] + rows, () => {
    (ann, bo, cy) = (stored_person("ann", 1), stored_person("bo", 2), stored_person("cy", 3))
    sales =
      [1, 2, 3].map(id => Sale { path: "/deals/{id}", buyer: ann, seller: bo, coordinator: cy })
    scene(sales[0], sales[1], sales[2])
  })
}

// The first deal has two repairs, whose receipts would now be refused for their license and dates.
const doubtful_receipts: Sql = """
  insert into defect values (1, 1, 'Bad breaker', 'electrical', now()), (1, 2, 'Torn screen', null, now());
  insert into amendment values (1, 1, 'seller',
    '[\{"remedy": "repair", "lines": [1]}, \{"remedy": "repair", "lines": [2]}]',
    'offered', null, null, 2, now());
  update amendment set status = 'agreed', buyer_signed_by = 1, buyer_signed_at = now();
  insert into receipt values
    (1, 1, 'Ace', 'electrical', 'n/a', 'A', '1999-01-01', array[1], 2, now(), null),
    (1, 2, 'Ace', null, null, 'B', '1999-01-01', array[2], 2, now(), now())
  """

// The agents then swapped sides, and Bo passed his own repairs.
const swapped_sides: Sql = """
  update deal set buyer_agent_id = 2, seller_agent_id = 1;
  insert into walkthrough values (1, 1, array[1, 2], array[]::bigint[], '', 2, now())
  """

test "a deal that an older build stored still counts its repairs, and can be revised and closed" {
  after_upgrade_from(:before_revisions, [doubtful_receipts, swapped_sides], (sale, _, _) => {
    expect sale.get("statement").json_at("repaired") == "[1,2]"
    receipts = sale.get("receipts")
    expect receipts.text_at("items.0.license") == "n/a"
    expect receipts.json_at("items.1.voided_at") != "null"
    expect receipts.json_at("items.1.voided_by") == "null"
    expect sale.get("revisions").json_at("items") == "[]"

    expect outcome(sale.coordinator.client.patch(sale.path, `{"closing_on":"2027-04-15"}`)) == "204"
    expect outcome(sale.close()) == "204"
    expect sale.get("revisions").int_at("items.0.number") == 1
  })
}

// Ann found the repair of the first deal's one line not done.
const unfinished_repair: Sql = """
  insert into defect values (1, 1, 'Torn screen', null, now());
  insert into amendment values
    (1, 1, 'seller', '[\{"remedy": "repair", "lines": [1]}]', 'offered', null, null, 2, now());
  update amendment set status = 'agreed', buyer_signed_by = 1, buyer_signed_at = now();
  insert into walkthrough values (1, 1, array[]::bigint[], array[1], '', 1, now())
  """

test "a repair that an older build stored has no fallback until both sides sign one" {
  after_upgrade_from(:before_fallbacks, [unfinished_repair], (sale, _, _) => {
    expect sale.get("statement").json_at("open_repairs.0.fallback") == "null"
    expect sale.at_closing() == (0, 0) and outcome(sale.close()) == "repair_open"

    sale.agree([repair_or(1, :holdback, 900)])
    _ = sale.walk(not_done: [1])
    expect sale.open_repairs() == "1 due" and outcome(sale.close(held: 900)) == "204"
    expect sale.get("statement").int_at("holdbacks.0.amendment") == 2
  })
}

// Nothing has been offered for the first deal's one line.
const undecided_line: Sql = """
  insert into defect values (1, 1, 'Torn screen', null, '2027-02-01T10:00:00Z')
  """

test "a line that an older build stored can be dropped" {
  after_upgrade_from(:before_drops, [undecided_line], (sale, _, _) => {
    expect sale.get("defects").json_at("items")
      == `[{"line":1,"description":"Torn screen","trade":null,"requested_by":null,`
        + `"requested_at":"2027-02-01T10:00:00.000Z","dropped_by":null,"dropped_at":null}]`
    expect outcome(sale.drop_line(1)) == "204" and outcome(sale.close(0, 0)) == "204"
  })
}

// Each deal has three agreed repairs that have fallbacks.
const agreed_fallbacks: Sql = """
  insert into defect select id, 1, 'Bad breaker', 'electrical', now() from deal;
  insert into defect select id, 2, 'Roof leaks', 'roofing', now() from deal;
  insert into defect select id, 3, 'Torn screen', null, now() from deal;
  insert into amendment select id, 1, 'seller', '[
    \{"remedy": "repair", "lines": [1], "fallback": \{"remedy": "credit", "amount": 400}},
    \{"remedy": "repair", "lines": [2], "fallback": \{"remedy": "holdback", "amount": 5000}},
    \{"remedy": "repair", "lines": [3], "fallback": \{"remedy": "credit", "amount": 150}}]',
    'offered', null, null, 2, now() from deal;
  update amendment set status = 'agreed', buyer_signed_by = 1, buyer_signed_at = now()
  """

// Ann found every line of the first two deals done, with no receipts, and the first closed.
const found_done: Sql = """
  insert into walkthrough select id, 1, array[1, 2, 3], array[]::bigint[], '', 1, now() from deal where id < 3;
  update deal set closed_at = '2027-02-01T10:00:00Z' where id = 1
  """

test "a deal that closed on work found done keeps its statement, and an open one waits" {
  rows = [agreed_fallbacks, found_done]
  after_upgrade_from(:before_awaiting_receipt, rows, (closed, open, _) => {
    expect closed.get("statement").body
      == `{"undecided":[],"open_repairs":[],"repaired":[3],"waived":[],`
        + `"credits":[{"amendment":1,"lines":[1],"amount":400.00,"fallback":true}],`
        + `"holdbacks":[{"amendment":1,"lines":[2],"amount":5000.00,"fallback":true}],`
        + `"credit_total":400.00,"holdback_total":5000.00,`
        + `"at_closing":{"credit_total":400.00,"holdback_total":5000.00},`
        + `"open_amendment":null,"closed_at":"2027-02-01T10:00:00.000Z"}`

    expect open.get("statement").json_at("repaired") == "[3]"
    expect open.open_repairs() == "1 awaiting_receipt, 2 awaiting_receipt"
    expect open.at_closing() == (0, 0) and outcome(open.close(400, 5000)) == "repair_open"
  })
}

// In the first deal, Di stood in for Ann, requested a line and declined an offer. In the second,
// she stood in for Bo, and voided a receipt.
const stood_in: Sql = """
  insert into account (name, role, token_hash) values ('Di', 'agent', 'd');
  insert into defect values (1, 4, 'Gate sags', null, now());
  insert into amendment values
    (1, 2, 'seller', '[\{"remedy": "waive", "lines": [4]}]', 'offered', null, null, 2, now());
  update amendment set status = 'declined' where number = 2;
  insert into receipt values (2, 1, 'Ace', null, null, 'A', now(), array[3], 2, now(), now(), 4)
  """

test "what an older build stored counts for whoever it names, and otherwise for nobody" {
  after_upgrade_from(:before_awaiting_receipt, [agreed_fallbacks, stood_in], (first, second, _) => {
    di = stored_person("di", 4)
    for at in 0..4 {
      expect first.get("defects").json_at("items.{at}.requested_by") == "null"
    }

    expect first.get("statement").json_at("undecided.0.requested_by") == "null"
    declined = first.get("amendments/2")
    expect declined.text_at("status") == "declined" and declined.json_at("declined_by") == "null"

    expect outcome(first.seat(buyer: first.buyer, seller: di)) == "204"
    expect outcome(second.seat(buyer: di, seller: second.seller)) == "changed_sides"
  })
}

// In each deal, Ann found line 1 not done, and Bo then offered to repair it or else credit $900.
// Ann signed in the first and the third. The first then closed, with its other lines found not
// done.
const second_chances: Sql = """
  insert into walkthrough select id, 1, array[]::bigint[], array[1], '', 1, now() from deal;
  insert into amendment select id, 2, 'seller',
    '[\{"remedy": "repair", "lines": [1], "fallback": \{"remedy": "credit", "amount": 900}}]',
    'offered', null, null, 2, now() from deal;
  update amendment set status = 'agreed', buyer_signed_by = 1, buyer_signed_at = now()
  where number = 2 and deal_id <> 2;
  insert into walkthrough values (1, 2, array[]::bigint[], array[2, 3], '', 1, now());
  update deal set closed_at = now() where id = 1
  """

test "an older build's walkthrough counts for terms signed before the upgrade, and not after" {
  rows = [agreed_fallbacks, second_chances]
  after_upgrade_from(:before_awaiting_receipt, rows, (closed, on_offer, signed) => {
    expect closed.totals() == (1050, 5000) and closed.open_repairs() == ""

    expect on_offer.open_repairs().starts_with("1 due")
    expect outcome(on_offer.sign(on_offer.buyer, 2)) == "204"
    expect on_offer.open_repairs().starts_with("1 awaiting_walkthrough")

    expect signed.open_repairs().starts_with("1 due") and signed.at_closing() == (900, 0)
    signed.agree([waive(3)])
    expect signed.open_repairs().starts_with("1 due")
    signed.agree([repair_or(1, :credit, 900)])
    expect signed.open_repairs().starts_with("1 awaiting_walkthrough")
  })
}
