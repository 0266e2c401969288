// The buyer's list of requested repairs.
import json { Json }
import server/db { Tx }
import server/http { Created }
import server/verbs { Verbs }
import ./access { Login, Party }
import ./rules/defect { Defect, NewDefect }
import ./rules/file { File }
import ./storage

pub fn add_routes(edit router: http.Router<Login>) {
  // There's room for a full list of the longest descriptions, however they're escaped.
  router.with(http.Options { max_body: 2_000_000 }, group => {
    group.change("POST /deals/:deal_id/defects", request_repairs)
  })

  router.query("GET /deals/:deal_id/defects", list_defects)
}

type NewDefects = List<NewDefect> where not it.is_empty(), "can't be empty"
data Request is Json { defects: NewDefects }
data Requested is Json { lines: List<Int> }

fn request_repairs(party: Party, edit tx: Tx, request: Request) -> Created<Requested> {
  claim before File.request(_, who, sent, _) { who == party.account_id and sent == request.defects }
  claim if succeeds { File.request returned _ }

  now = Clock.now()
  lines =
    storage.change(edit tx, party, file => { file.request(party.account_id, request.defects, now) })

  Created(Requested { lines })
}

data Listed is Json { items: List<Defect> }

fn list_defects(party: Party, edit tx: Tx) -> Listed {
  Listed { items: storage.load(edit tx, party).defects }
}
