// The coordinator's statement.
import server/db { Tx }
import server/http
import server/verbs { Verbs }
import ./access { Party }
import ./rules/statement { Statement }
import ./storage

pub fn add_routes(edit router: http.Router<Text>) {
  router.query("GET /deals/:deal_id/statement", show_statement)
}

fn show_statement(party: Party, edit tx: Tx) -> Statement {
  statement.of(storage.load(edit tx, party))
}
