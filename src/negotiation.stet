// The agents' offers, counteroffers and signatures.
import error
import json { Json }
import server/db { Tx }
import server/http { Created }
import server/verbs { Verbs }
import ./access { Login, Party }
import ./inputs { NoBody }
import ./replies { Added, Items }
import ./rules/amendment { Amendment, Terms }
import ./rules/file { File }
import ./storage

pub fn add_routes(edit router: http.Router<Login>) {
  router.change("POST /deals/:deal_id/amendments", offer)
  router.query("GET /deals/:deal_id/amendments", list_amendments)
  router.query("GET /deals/:deal_id/amendments/:number", show_amendment)
  router.change("POST /deals/:deal_id/amendments/:number/sign", sign)
  router.change("POST /deals/:deal_id/amendments/:number/decline", decline)
  router.change("POST /deals/:deal_id/amendments/:number/withdraw", withdraw)
}

data Offer is Json { terms: Terms, counters: Int? = none }

fn offer(party: Party, edit tx: Tx, new: Offer) -> Created<Added> {
  claim before File.offer(_, who, terms, counters, _) {
    who == party.account_id and terms == new.terms and counters == new.counters
  }

  claim if succeeds { File.offer returned _ }

  now = Clock.now()
  number = storage.change(edit tx, party, file => {
    file.offer(party.account_id, new.terms, new.counters, now)
  })

  Created(Added { number })
}

fn list_amendments(party: Party, edit tx: Tx) -> Items<Amendment> {
  Items { items: storage.load(edit tx, party).amendments }
}

fn show_amendment(party: Party, edit tx: Tx, number: Int) -> Amendment {
  file = storage.load(edit tx, party)
  error.found(file.amendments.first_where(each => each.number == number))
}

fn sign(party: Party, edit tx: Tx, number: Int, _body: NoBody) {
  claim before File.sign(_, who, named, _) { who == party.account_id and named == number }
  claim if succeeds { File.sign returned _ }

  now = Clock.now()
  storage.change(edit tx, party, file => file.sign(party.account_id, number, now))
}

fn decline(party: Party, edit tx: Tx, number: Int, _body: NoBody) {
  claim before File.decline(_, who, named) { who == party.account_id and named == number }
  claim if succeeds { File.decline returned _ }

  storage.change(edit tx, party, file => file.decline(party.account_id, number))
}

fn withdraw(party: Party, edit tx: Tx, number: Int, _body: NoBody) {
  claim before File.withdraw(_, who, named) { who == party.account_id and named == number }
  claim if succeeds { File.withdraw returned _ }

  storage.change(edit tx, party, file => file.withdraw(party.account_id, number))
}
