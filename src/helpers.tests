// What the scenes share. Each runs main beside a new database, on a simulated network and clock.
import json { Json }
import keys { FakeKeys }
import sql
import tasks
import server/db { Db, Schema }
import server/scenarios { Reply, TestClient, as_user }
import server/test_db
import ./database
import ./main
import ./rules/amendment { Amount, Fallback, Remedy, Term, Usd }
import ./rules/defect { Line, Lines, NewDefect, Trade }

const admin_token: Str = "the admin's token for tests"

// The test database accepts any client, so its password is empty.
pub fn test_keys() -> FakeKeys {
  FakeKeys.with_keys([("DATABASE_URL", "".bytes), ("ADMIN_TOKEN", admin_token.bytes)])
}

pub fn with_server(scene: fn()) { test_db.run(main.main, database.Migrations.steps, scene) }

pub fn with_token(name: Str, token: Str) -> TestClient {
  as_user(name).with_header("authorization", "Bearer {token}")
}

pub fn admin() -> TestClient { with_token("admin", admin_token) }

pub data Person { id: Int, client: TestClient }

pub fn add_person(name: Str, role: Str) -> Person {
  added = admin().post("/accounts", json.object().put("name", name).put("role", role).finish())
  Person { id: added.int_at("id"), client: with_token(name, added.text_at("token")) }
}

// A deal's path and its people.
pub data Sale { path: Text, buyer: Person, seller: Person, coordinator: Person }

pub fn deal_body(address: Str, buyer_id: Int, seller_id: Int, coordinator_id: Int) -> Text {
  json.object()
    .put("address", address)
    .put("closing_on", "2027-03-31")
    .put("buyer_agent_id", buyer_id)
    .put("seller_agent_id", seller_id)
    .put("coordinator_id", coordinator_id)
    .finish()
}

// The coordinator opens a deal for these three.
pub fn Sale.open(address: Str, buyer: Person, seller: Person, coordinator: Person) -> Sale {
  body = deal_body(address, buyer.id, seller.id, coordinator.id)
  id = coordinator.client.post("/deals", body).int_at("id")
  Sale { path: "/deals/{id}", buyer, seller, coordinator }
}

// A deal with three new people, and no lines yet.
pub fn Sale.new(name: Str = "elm") -> Sale {
  buyer = add_person("{name} buyer", "agent")
  seller = add_person("{name} seller", "agent")
  Sale.open("1 {name} Street", buyer, seller, add_person("{name} coordinator", "coordinator"))
}

// Another deal for the same three people.
pub fn Sale.another(self) -> Sale { Sale.open("2 Ash Lane", @buyer, @seller, @coordinator) }

pub fn Sale.get(self, part: Str) -> Reply { @coordinator.client.get("{@path}/{part}") }

pub fn Sale.post(self, person: Person, part: Str, body: Str = "") -> Reply {
  person.client.post("{@path}/{part}", body)
}

// The coordinator makes these two the deal's agents.
pub fn Sale.seat(self, buyer: Person, seller: Person) -> Reply {
  agents = json.object().put("buyer_agent_id", buyer.id).put("seller_agent_id", seller.id)
  @coordinator.client.patch(@path, agents.finish())
}

// A conflict's code, or else the status.
pub fn outcome(reply: Reply) -> Text {
  if reply.status() == 409 { reply.text_at("code") } else { "{reply.status()}" }
}

// The field that a 400 names.
pub fn bad_field(reply: Reply) -> Text {
  expect reply.status() == 400
  reply.text_at("field")
}

// Sends two requests at once, and returns their outcomes. The test is run again for other orders
// of the server's steps.
pub fn race(first: concurrent fn() -> Reply, second: concurrent fn() -> Reply) -> List<Text> {
  simulate(
    only: [],
    () => tasks.map_index(2, i => outcome(if i == 0 { first() } else { second() })),
  )
}

// Writes straight to the database, as another program might. It fails unless a row is changed.
pub fn write_directly(write: sql.Statement) {
  with db.Pool = db.new_pool(), Db = test_db.of_scene() {
    db.transaction(tx => tx.must_change(write))
  }
}

// Returns the name of the rule or the constraint that refuses such a write.
pub fn refused_by(write: sql.Statement) -> Text {
  write_directly(write) catch e {
    if e.cause is :constraint(name) | :foreign_key(name) { return name }
    return "{e}".trim_prefix("it broke the rule ")
  }

  panic("the database took the write")
}

// ## The request

const breaker = NewDefect { description: "Double-tapped breaker", trade: :electrical }
const heater = NewDefect { description: "Water heater leaks", trade: :plumbing }
const screen = NewDefect { description: "Torn screen" }
const gate = NewDefect { description: "Gate sags" }

pub fn Sale.request(self, defects: [NewDefect], by: Person? = none) -> Reply {
  @post(by else @buyer, "defects", json.object().put("defects", defects).finish())
}

// Line 1 needs an electrician, line 2 a plumber, and lines 3 and 4 no trade.
pub fn Sale.request_four(self) -> Reply { @request([breaker, heater, screen, gate]) }

// The new line needs no trade.
pub fn Sale.request_one(self, by: Person? = none) -> Reply {
  @request([NewDefect { description: "Loose stair rail" }], by)
}

pub fn Sale.drop_line(self, line: Int, by: Person? = none) -> Reply {
  @post(by else @buyer, "defects/{line}/drop")
}

// ## Amendments

pub fn repair(line: Line) -> Term { Term { remedy: :repair, lines: [line] } }
pub fn waive(line: Line) -> Term { Term { remedy: :waive, lines: [line] } }
pub fn credit(lines: Lines, amount: Amount) -> Term { Term { remedy: :credit, lines, amount } }
pub fn holdback(lines: Lines, amount: Amount) -> Term { Term { remedy: :holdback, lines, amount } }

pub fn repair_or(line: Line, remedy: Remedy, amount: Amount) -> Term {
  Term { remedy: :repair, lines: [line], fallback: Fallback { remedy, amount } }
}

data Offer is Json { terms: List<Term>, counters: Int? }

pub fn Sale.offer(self, person: Person, terms: List<Term>, counters: Int? = none) -> Reply {
  @post(person, "amendments", json.encode(Offer { terms, counters }))
}

pub fn Sale.sign(self, person: Person, number: Int) -> Reply {
  @post(person, "amendments/{number}/sign")
}

// The seller's agent offers these terms, and the buyer's signs them.
pub fn Sale.agree(self, terms: List<Term>) {
  expect @sign(@buyer, @offer(@seller, terms).int_at("number")).status() == 204
}

// ## Evidence

pub fn receipt(lines: [Int], trade: Trade? = none, completed_on: Str = "2027-03-01") -> Text {
  var body = json.object()
    .put("contractor", "Ace Home Services")
    .put("invoice", "A-100")
    .put("completed_on", completed_on)
    .put("lines", lines)

  if trade is some(licensed) { body = body.put("trade", licensed).put("license", "L-1") }
  body.finish()
}

pub fn Sale.walk(self, done: [Int] = [], not_done: [Int] = []) -> Reply {
  @post(@buyer, "walkthroughs", json.object().put("done", done).put("not_done", not_done).finish())
}

pub fn Sale.concede(self, lines: [Int], by: Person? = none) -> Reply {
  @post(by else @seller, "concessions", json.object().put("lines", lines).finish())
}

// ## Closing

data Totals is Json { credit_total: Usd, holdback_total: Usd }

fn pair(totals: Str) -> (Usd, Usd) {
  shown = json.decode<Totals>(totals)
  (shown.credit_total, shown.holdback_total)
}

// The statement's credit total and holdback total.
pub fn Sale.totals(self) -> (Usd, Usd) { pair(@get("statement").body) }
pub fn Sale.at_closing(self) -> (Usd, Usd) { pair(@get("statement").json_at("at_closing")) }

data ShownFallback { status: Text }
data ShownRepair is Json { line: Int, fallback: ShownFallback? }

// Each open repair's line, and the status of its fallback.
pub fn Sale.open_repairs(self) -> Text {
  open = json.decode<List<ShownRepair>>(@get("statement").json_at("open_repairs"))
  open.map(each => "{each.line} {each.fallback?.status else "null"}").join(", ")
}

pub fn Sale.close(self, credits: Usd = 0, held: Usd = 0, by: Person? = none) -> Reply {
  totals = json.object().put("credit_total", credits).put("holdback_total", held)
  @post(by else @coordinator, "close", totals.finish())
}

// ## Deals to start from

// The deal has the lines of `request_four`, and nothing has been offered.
pub fn with_request(scene: fn(Sale)) {
  with_server(() => {
    sale = Sale()
    expect sale.request_four().status() == 201
    scene(sale)
  })
}

// Lines 1 and 2 are then agreed repairs that have no fallbacks. Lines 3 and 4 are undecided.
pub fn with_plain_repairs(scene: fn(Sale)) {
  with_request(sale => {
    sale.agree([repair(1), repair(2)])
    scene(sale)
  })
}

// Or lines 1 to 3 are agreed repairs that have fallbacks, and line 4 is credited.
pub fn with_fallbacks(scene: fn(Sale)) {
  with_request(sale => {
    sale.agree([
      repair_or(1, :credit, 400),
      repair_or(2, :holdback, 1800),
      repair_or(3, :credit, 150.50),
      credit([4], 250),
    ])

    scene(sale)
  })
}

// This deal has just three lines, and only line 1 needs a trade. All are agreed repairs, and lines
// 2 and 3 have the same fallback, so the totals can't tell them apart.
pub fn with_equal_holdbacks(scene: fn(Sale)) {
  with_server(() => {
    sale = Sale()
    expect sale.request([breaker, screen, gate]).status() == 201
    sale.agree([
      repair_or(1, :credit, 400),
      repair_or(2, :holdback, 500),
      repair_or(3, :holdback, 500),
    ])

    scene(sale)
  })
}
