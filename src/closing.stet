// The coordinator's statement, and the closing.
import server/db { Tx }
import server/http
import server/verbs { Verbs }
import ./access { Login, Party }
import ./rules/file { File }
import ./rules/statement { Statement, Totals }
import ./storage

pub fn add_routes(edit router: http.Router<Login>) {
  router.query("GET /deals/:deal_id/statement", show_statement)
  router.change("POST /deals/:deal_id/close", close)
}

fn show_statement(party: Party, edit tx: Tx) -> Statement {
  claim if succeeds {
    any storage.load returned stored { result == statement.of(stored) }
  }

  statement.of(storage.load(edit tx, party))
}

fn close(party: Party, edit tx: Tx, totals: Totals) {
  claim before File.close(_, who, credits, held, _) {
    who == party.account_id and credits == totals.credit_total and held == totals.holdback_total
  }

  claim if succeeds { File.close returned _ }

  now = Clock.now()
  storage.change(edit tx, party, file => {
    file.close(party.account_id, totals.credit_total, totals.holdback_total, now)
  })
}
