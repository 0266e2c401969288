// The buyer's list of requested repairs.
import format
import json { Json }
import server/db { Tx }
import server/http { Created }
import server/verbs { Verbs }
import ./access { Login, Party }
import ./inputs { NoBody }
import ./replies { Items }
import ./rules/defect { Defect, NewDefect }
import ./rules/file { File }
import ./storage

pub fn add_routes(edit router: http.Router<Login>) {
  // There's room for a full list of the longest descriptions, however they're escaped.
  router.with(http.Options { max_body: 2_000_000 }, group => {
    group.change("POST /deals/:deal_id/defects", request_repairs)
  })

  router.query("GET /deals/:deal_id/defects", list_defects)
  router.change("POST /deals/:deal_id/defects/:line/drop", drop_line)
}

type NewDefects = List<NewDefect> where not it.is_empty(), "can't be empty"
data Request is Json { defects: NewDefects }
data Requested is Json { lines: List<Int> }

fn request_repairs(party: Party, edit tx: Tx, request: Request) -> Created<Requested> {
  claim before File.request(_, who, sent, _) { who == party.account_id and sent == request.defects }
  claim if succeeds { File.request returned _ }

  now = Clock.now()
  lines =
    storage.change(edit tx, party, file => { file.request(party.account_id, request.defects, now) })

  Created(Requested { lines })
}

data ShownDefect { defect: format.Flat<Defect>, dropped_by: Int?, dropped_at: Moment? }
ShownDefect is Json { writes_null = true }

fn list_defects(party: Party, edit tx: Tx) -> Items<ShownDefect> {
  file = storage.load(edit tx, party)
  items = file.defects.map(requested => {
    drop = file.drops.first_where(each => each.line == requested.line)
    ShownDefect {
      defect: format.Flat(requested),
      dropped_by: drop?.dropped_by,
      dropped_at: drop?.dropped_at,
    }
  })

  Items { items }
}

fn drop_line(party: Party, edit tx: Tx, line: Int, _body: NoBody) {
  claim before File.drop_line(_, who, named, _) { who == party.account_id and named == line }
  claim if succeeds { File.drop_line returned _ }

  now = Clock.now()
  storage.change(edit tx, party, file => file.drop_line(party.account_id, line, now))
}
