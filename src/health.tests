// What a monitor is told while the database comes and goes.
import keys
import server/scenarios { anonymous, set_peer, wait }
import ./helpers { with_three_repairs }

with scenarios
with Keys, keys.KeyChecks = helpers.test_keys()

fn health() -> Int { anonymous().get("/healthz").status() }

test "the server isn't healthy while its database is cut off" {
  with_three_repairs(sale => {
    expect health() == 200

    set_peer("sql", :down)
    wait(5s)
    expect health() == 503

    set_peer("sql", :ok)
    wait(5s)
    expect health() == 200 and sale.get("statement").status() == 200
  })
}
