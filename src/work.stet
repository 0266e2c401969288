// The records of what was done: contractors' receipts, the buyer's walkthroughs and the seller's
// concessions.
import server/db { Tx }
import server/http { Created }
import server/verbs { Verbs }
import ./access { Login, Party }
import ./inputs { NoBody }
import ./replies { Added, Items }
import ./rules/evidence { NewReceipt, NewWalkthrough, Receipt, Walkthrough }
import ./rules/fallbacks { Concession, NewConcession }
import ./rules/file { File }
import ./storage

pub fn add_routes(edit router: http.Router<Login>) {
  router.change("POST /deals/:deal_id/receipts", add_receipt)
  router.query("GET /deals/:deal_id/receipts", list_receipts)
  router.change("POST /deals/:deal_id/receipts/:number/void", void_receipt)
  router.change("POST /deals/:deal_id/walkthroughs", add_walkthrough)
  router.query("GET /deals/:deal_id/walkthroughs", list_walkthroughs)
  router.change("POST /deals/:deal_id/concessions", concede)
  router.query("GET /deals/:deal_id/concessions", list_concessions)
}

fn add_receipt(party: Party, edit tx: Tx, new: NewReceipt) -> Created<Added> {
  claim before File.add_receipt(_, who, sent, _) { who == party.account_id and sent == new }
  claim if succeeds { File.add_receipt returned _ }

  now = Clock.now()
  number = storage.change(edit tx, party, file => file.add_receipt(party.account_id, new, now))
  Created(Added { number })
}

fn list_receipts(party: Party, edit tx: Tx) -> Items<Receipt> {
  Items { items: storage.load(edit tx, party).receipts }
}

fn void_receipt(party: Party, edit tx: Tx, number: Int, _body: NoBody) {
  claim before File.void_receipt(_, who, named, _) { who == party.account_id and named == number }
  claim if succeeds { File.void_receipt returned _ }

  now = Clock.now()
  storage.change(edit tx, party, file => file.void_receipt(party.account_id, number, now))
}

fn add_walkthrough(party: Party, edit tx: Tx, new: NewWalkthrough) -> Created<Added> {
  claim before File.add_walkthrough(_, who, sent, _) { who == party.account_id and sent == new }
  claim if succeeds { File.add_walkthrough returned _ }

  now = Clock.now()
  number = storage.change(edit tx, party, file => file.add_walkthrough(party.account_id, new, now))
  Created(Added { number })
}

fn list_walkthroughs(party: Party, edit tx: Tx) -> Items<Walkthrough> {
  Items { items: storage.load(edit tx, party).walkthroughs }
}

fn concede(party: Party, edit tx: Tx, new: NewConcession) -> Created<Added> {
  claim before File.concede(_, who, sent, _) { who == party.account_id and sent == new }
  claim if succeeds { File.concede returned _ }

  now = Clock.now()
  number = storage.change(edit tx, party, file => file.concede(party.account_id, new, now))
  Created(Added { number })
}

fn list_concessions(party: Party, edit tx: Tx) -> Items<Concession> {
  Items { items: storage.load(edit tx, party).concessions }
}
