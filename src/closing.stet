// The coordinator's statement, and the closing.
import json { Json }
import server/db { Tx }
import server/http
import server/verbs { Verbs }
import ./access { Party }
import ./rules/amendment { Usd }
import ./rules/statement { Statement }
import ./storage

pub fn add_routes(edit router: http.Router<Text>) {
  router.query("GET /deals/:deal_id/statement", show_statement)
  router.change("POST /deals/:deal_id/close", close)
}

fn show_statement(party: Party, edit tx: Tx) -> Statement {
  statement.of(storage.load(edit tx, party))
}

data Totals is Json { credit_total: Usd, holdback_total: Usd }

fn close(party: Party, edit tx: Tx, totals: Totals) {
  now = Clock.now()
  storage.change(edit tx, party, file => {
    file.close(party.account_id, totals.credit_total, totals.holdback_total, now)
  })
}
