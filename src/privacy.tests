// Only a deal's three people can see it or act on it, and nothing in one deal touches another.
import json
import keys
import server/scenarios { Reply }
import server/two_worlds
import ./helpers {
  Person, Sale, add_person, credit, deal_body, outcome, receipt, repair, repair_or, waive,
  with_request, with_server,
}

with scenarios
with Keys, keys.KeyChecks = helpers.test_keys()

// Adds a row to each of the file's tables, and closes the deal.
fn go_to_closing(sale: Sale) -> Reply {
  _ = sale.coordinator.client.patch(sale.path, `{"closing_on":"2027-04-01"}`)
  _ = sale.request_four()
  _ = sale.drop_line(4)
  sale.agree([repair_or(1, :credit, 400), credit([2, 3], 500)])
  _ = sale.concede([1])
  _ = sale.post(sale.seller, "receipts", receipt([1], :plumbing))
  _ = sale.post(sale.seller, "receipts/1/void")
  _ = sale.post(sale.seller, "receipts", receipt([1], :electrical))
  _ = sale.walk(done: [1])
  sale.close(credits: 500)
}

// The outsiders are an agent and a coordinator, who have signed in.
fn keep_a_deal_secret(edit worlds: two_worlds.Worlds) {
  (buyer, seller) = (add_person("ann", "agent"), add_person("bo", "agent"))
  coordinator = add_person("cy", "coordinator")
  outsiders = [add_person("di", "agent").client, add_person("ed", "coordinator").client]
  secret = worlds.secretly(owner: buyer.client, outsiders, () => {
    sale = Sale.open("1 Elm", buyer, seller, coordinator)
    expect go_to_closing(sale).status() == 204
    coordinator.client.get(sale.path)
  })

  // The test finds the other writes by itself.
  path = "/deals/{secret.int_at("id")}"
  for outsider in outsiders {
    _ = outsider.patch(path, `{"closing_on":"2027-04-15"}`)
    _ = outsider.post("{path}/defects/4/drop", "")
    _ = outsider.post("{path}/amendments/1/decline", "")
    _ = outsider.post("{path}/amendments/1/withdraw", "")
  }

  worlds.also_get(["/deals?closed=true", "/deals?closed=false"])
}

test "an outsider can't tell that a deal exists, or what happened in it" {
  set_time_limit(5m)

  // Deals are numbered in order, so a new one's id tells a coordinator how many there are.
  two_worlds.run(with_server, keep_a_deal_secret, except: ["POST /deals"])
}

test "an agent who was replaced can't get a reply by repeating a request" {
  with_request(sale => {
    seller = Person {
      id: sale.seller.id,
      client: sale.seller.client.with_header("idempotency-key", "offer"),
    }

    expect outcome(sale.offer(seller, [repair(1)])) == "201"

    replaced = json.object().put("seller_agent_id", add_person("di", "agent").id).finish()
    expect outcome(sale.coordinator.client.patch(sale.path, replaced)) == "204"

    // That says only that their own write was saved.
    expect outcome(sale.offer(seller, [repair(1)])) == "already_done"
    expect outcome(sale.offer(sale.seller, [repair(1)])) == "404"
  })
}

fn whole_file(sale: Sale) -> List<Text> {
  [
    "defects", "amendments", "receipts", "walkthroughs", "concessions", "revisions", "statement",
  ].map(part => sale.get(part).body)
}

// The same people may reach both deals, whose rows have the same numbers.
test "work on one deal leaves alone another of the same three people" {
  with_request(first => {
    first.agree([repair_or(1, :holdback, 900)])
    _ = first.concede([1])
    _ = first.drop_line(3)
    _ = first.post(first.seller, "receipts", receipt([1], :plumbing))
    _ = first.walk(not_done: [1])
    _ = first.offer(first.seller, [waive(2)])
    _ = first.coordinator.client.patch(first.path, `{"closing_on":"2027-04-15"}`)
    before = whole_file(first)

    second = first.another()
    expect go_to_closing(second).status() == 204
    expect second.get("revisions").int_at("items.0.number") == 1
    expect second.get("concessions").int_at("items.0.number") == 1
    expect whole_file(first) == before
  })
}
