// What the database can't store, or a route wouldn't use, is refused as the body is read.
import keys
import time { Date }
import server/scenarios { TestClient, anonymous, checkpoint, fill_in_path, served_routes }
import server/test_db
import ./helpers {
  Sale, add_person, admin, bad_field, credit, deal_body, outcome, receipt, with_plain_repairs,
}

with scenarios
with Keys, keys.KeyChecks = helpers.test_keys()

test "a NUL or the year 0000 is pointed out, and never gets to the database" {
  with_plain_repairs(sale => {
    since = checkpoint()
    described = `{"defects":[{"description":"a\u0000b"}]}`
    expect bad_field(sale.post(sale.buyer, "defects", described)) == "defects[0].description"

    named = receipt([2]).replace("Ace Home Services", `a\u0000b`)
    expect bad_field(sale.post(sale.seller, "receipts", named)) == "contractor"

    dated = `{"closing_on":"0000-01-01"}`
    expect bad_field(sale.coordinator.client.patch(sale.path, dated)) == "closing_on"
    expect not since.was_logged("postgres")
  })
}

// Returns who may call a route that writes, and a body that it accepts, with every text filled in.
// A route that's added later fails the test below until it's listed here.
fn good_request(sale: Sale, route: Str) -> (TestClient, Text)? {
  (buyer, seller, coordinator) = (sale.buyer.client, sale.seller.client, sale.coordinator.client)
  match route.replace("/deals/:deal_id", "")[..] {
    "POST /accounts" => (admin(), `{"name":"Di","role":"agent"}`)
    "POST /deals" | "PATCH " =>
      (coordinator, deal_body("9 Oak", sale.buyer.id, sale.seller.id, sale.coordinator.id))
    "POST /defects" => (buyer, `{"defects":[{"description":"Leak","trade":"plumbing"}]}`)
    "POST /amendments" => (seller, `{"terms":[{"remedy":"waive","lines":[2]}]}`)
    "POST /receipts" => (seller, receipt([1], :electrical))
    "POST /walkthroughs" => (buyer, `{"not_done":[1],"note":"Still loose."}`)

    // These take no text.
    "POST /accounts/:id/token" | "POST /close" | "POST /receipts/:number/void" => none
    "POST /amendments/:number/sign" | "POST /amendments/:number/decline" => none
    "POST /amendments/:number/withdraw" | "POST /concessions" => none
    "POST /defects/:line/drop" => none
    else => panic("{route} isn't listed")
  }
}

// Returns each text member of a body that has no escapes, as its name and its value.
fn texts_in(body: Str) -> List<(Text, Text)> {
  pieces = body.split('"').list()
  var found = List<(Text, Text)>()
  for at, piece in pieces {
    if piece == ":" { found.push((pieces[at - 1], pieces[at + 1])) }
  }

  found
}

test "every text and date in every route's body is named if it can't be stored" {
  with_plain_repairs(sale => {
    since = checkpoint()
    for (method, pattern) in served_routes() {
      if method == "GET" { continue }
      (client, body) = good_request(sale, "{method} {pattern}") else continue
      path = fill_in_path(pattern, ["1"])[0]

      expect not texts_in(body).is_empty()
      for (name, value) in texts_in(body) {
        var spoiled: List<Text> = [`\u0000` + value, value + `\u0000`]
        if Date.parse(value) is not none { spoiled.append(["0000-01-01", "0000-12-31"]) }
        for bad in spoiled {
          sent = body.replace("\"{name}\":\"{value}\"", "\"{name}\":\"{bad}\"")
          expect bad_field(client.call(method, path, sent)).split('.').last() == name
        }
      }

      expect client.call(method, path, body).status() < 300
    }

    expect not since.was_logged("postgres")
  })
}

// ## Bodies that would be ignored

test "a signing or a drop that says something else is refused" {
  with_plain_repairs(sale => {
    ann = sale.buyer
    _ = sale.offer(sale.seller, [credit([4], 300)])
    expect bad_field(sale.post(ann, "amendments/2/sign", `{"amount": 900}`)) == "amount"
    expect bad_field(sale.post(ann, "defects/3/drop", `{"line": 4}`)) == "line"
    shown = sale.get("statement")
    expect shown.int_at("open_amendment") == 2 and shown.int_at("undecided.size") == 2

    expect outcome(sale.post(ann, "amendments/2/sign", `{}`)) == "204"
    expect outcome(sale.drop_line(3)) == "204"
  })
}

// No route has a use for any of these.
const stray_bodies: [Str] = [
  `{"stray":1}`,
  `{"stray":null}`,
  `{"":{}}`,
  `[]`,
  `null`,
  `0`,
  `""`,
  `{`,
  `{}{}`,
  " ",
  "a=1",
]

test "every POST refuses a body that it has no use for, once it has let its caller in" {
  with_plain_repairs(sale => {
    outsider = add_person("di", "agent").client
    for (method, pattern) in served_routes() {
      if method != "POST" { continue }
      path = fill_in_path(pattern, ["1"])[0]
      is_under_deal = pattern.starts_with("/deals/")
      caller = if is_under_deal { sale.coordinator.client } else { admin() }
      for body in stray_bodies {
        expect (path, body, caller.post(path, body).status()) == (path, body, 400)
        expect anonymous().post(path, body).status() == 401
        expect outsider.post(path, body).status() == if is_under_deal { 404 } else { 403 }
      }
    }
  })
}

test "a POST that takes no body accepts an empty one or an empty object, and no other acts" {
  nothing = each("", `{}`, " \{ }\n")
  with_plain_repairs(sale => {
    (ann, bo) = (sale.buyer.client, sale.seller.client)
    _ = sale.post(sale.seller, "receipts", receipt([2]))
    for (client, path) in [
      (ann, "{sale.path}/amendments/2/sign"),
      (ann, "{sale.path}/amendments/3/decline"),
      (bo, "{sale.path}/amendments/4/withdraw"),
      (bo, "{sale.path}/receipts/1/void"),
      (ann, "{sale.path}/defects/3/drop"),
      (admin(), "/accounts/{sale.buyer.id}/token"),
    ] {
      if path.contains("amendments") { _ = sale.offer(sale.seller, [credit([4], 300)]) }
      before = test_db.read_rows()
      for body in stray_bodies {
        expect (path, body, client.post(path, body).status()) == (path, body, 400)
      }

      expect test_db.read_rows() == before
      expect client.post(path, nothing).status() < 300
      expect test_db.read_rows() != before
    }
  })
}
