// What a monitor is told while the database comes and goes.
import keys
import tasks
import server/scenarios { PeerResponse, anonymous, set_peer, wait }
import ./helpers { with_fallbacks }

with scenarios
with Keys, keys.KeyChecks = helpers.test_keys()

fn health() -> Int { anonymous().get("/healthz").status() }

test "the server isn't healthy while its database is cut off" {
  with_fallbacks(sale => {
    expect health() == 200

    set_peer("sql", :down)
    wait(5s)
    expect health() == 503

    set_peer("sql", :ok)
    wait(5s)
    expect health() == 200 and sale.get("statement").status() == 200
  })
}

// A database may refuse connections, or fall silent. Nobody need be watching when that begins or
// ends, and the pool may be full of connections that it has spoiled.
test "within five seconds, the answer follows any outage and any return" {
  outage: PeerResponse = each(:down, :stall, :drop)
  (lasts, is_watched) = (each(6s, 2m), each(false, true))
  with_fallbacks(sale => {
    for _ in 0..2 {
      _ = tasks.map_index(20, _ => sale.get("statement").status())
      for (database, period, expected) in [(outage, lasts, 503), (PeerResponse.ok, 6s, 200)] {
        set_peer("sql", database)
        began = Clock.monotonic()
        if not is_watched { wait(5s) }
        while Clock.monotonic() - began < period {
          asked = Clock.monotonic()
          status = health()
          answered = Clock.monotonic()
          expect answered - asked < 5s and (status == expected or answered - began < 5s)
          wait(500ms)
        }
      }

      expect sale.get("statement").status() == 200
    }
  })
}
