// Tests of every route at once, including any that are added later.
import keys
import server/access_test { Customer }
import server/request_search
import server/scenarios
import server/test_db
import ./helpers { Sale, credit, holdback, receipt, repair, repair_or, waive, with_server }

with scenarios
with Keys, keys.KeyChecks = helpers.test_keys()

// A customer is one deal's three people. The deal has been through each kind of step, and they
// have a second that has closed.
fn set_up_deal(name: Str) -> Customer {
  sale = Sale(name)
  _ = sale.coordinator.client.patch(sale.path, `{"closing_on":"2027-04-15"}`)
  _ = sale.request_four()
  _ = sale.request_four()
  _ = sale.drop_line(5)
  _ = sale.offer(sale.seller, [waive(1)])
  _ = sale.post(sale.buyer, "amendments/1/decline")
  _ = sale.offer(sale.buyer, [repair(4)])
  _ = sale.post(sale.buyer, "amendments/2/withdraw")
  sale.agree([repair_or(1, :credit, 400), repair_or(2, :holdback, 900), credit([3, 4], 100)])
  _ = sale.concede([1, 2])
  _ = sale.post(sale.seller, "receipts", receipt([1, 2], :plumbing))
  _ = sale.post(sale.seller, "receipts/1/void")
  _ = sale.post(sale.seller, "receipts", receipt([1], :electrical))
  _ = sale.walk(not_done: [1, 2])
  _ = sale.walk(done: [1, 2])
  _ = sale.offer(sale.buyer, [holdback([2], 500)])

  _ = sale.another().close()

  (buyer, seller, coordinator) = (sale.buyer.client, sale.seller.client, sale.coordinator.client)
  Customer {
    people: [coordinator, buyer, seller],
    never_changes: [
      ([buyer, seller], "select * from deal"),
      ([buyer, seller], "select * from revision"),
      ([seller, coordinator], "select * from defect"),
      ([seller, coordinator], "select * from dropped_line"),
      ([seller, coordinator], "select * from walkthrough"),
      ([buyer], "select * from receipt"),
      ([buyer, coordinator], "select * from concession"),
      ([coordinator], "select * from amendment where status = 'agreed'"),
    ],
  }
}

test "each route keeps deals apart, and each person to their part" {
  set_time_limit(5m)
  access_test.run(with_server, set_up_deal, read_rows: test_db.rows, except: [
    :untested("/accounts/*"),  // These are the whole brokerage's. accounts.tests has them.

    // Any of the brokerage's people may be put on a deal.
    :shared_input("POST /deals", "buyer_agent_id"),
    :shared_input("POST /deals", "seller_agent_id"),
    :shared_input("POST /deals", "coordinator_id"),
    :shared_input("PATCH /deals/:deal_id", "buyer_agent_id"),
    :shared_input("PATCH /deals/:deal_id", "seller_agent_id"),
    :shared_input("PATCH /deals/:deal_id", "coordinator_id"),
  ])
}

// A run takes a minute or more, so trying all 128 of the search's seeds would take too long.
type Seed = request_search.Seed where it < 2

test "no sequence of requests breaks a rule or gets a 500" (seed: Seed) {
  set_time_limit(10m)
  request_search.run(
    with_server,
    seed,
    set_up_deal,
    except: ["POST /accounts", "POST /accounts/:id/token"],
    requests: 100,
  )
}
