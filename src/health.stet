// What /healthz goes by. It has to follow the database's loss and return within five seconds.
import tasks
import server/db { Db }

// After an outage the pool's connections can stay silent for longer than that, so a new one gets a
// try too.
pub fn can_reach(database: db.Database) -> Bool {
  if answers_within(2s) { return true }
  with db.Pool = db.new_pool(), Db = database { answers_within(1s) }
}

fn answers_within(limit: Duration) -> Bool {
  _ = tasks.limit_waits(limit, () => db.one<Int>("select 1")) catch _ { return false }
  true
}
