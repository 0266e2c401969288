// Opening and revising a deal, and finding the deals that one is on.
import error
import format
import json { Json }
import sql { Row }
import server/db { Page, Tx }
import server/http { Created }
import server/owned
import server/row
import server/verbs { Verbs }
import ./access { Login, Member, Office, Party }
import ./rules/deal { Deal }
import ./rules/file { File }
import ./storage { RevisionRow }

pub fn add_routes(edit router: http.Router<Login>) {
  router.change("POST /deals", open_deal)
  router.query("GET /deals", list_deals)
  router.query("GET /deals/:deal_id", show_deal)
  router.change("PATCH /deals/:deal_id", revise_deal)
  router.query("GET /deals/:deal_id/revisions", list_revisions)
}

data Opened is Json, Row { id: Int }

fn open_deal(office: Office, edit tx: Tx, new: Deal) -> Created<Opened> {
  check_people(edit tx, new)
  Created(row.required(tx.execute_one<Opened>("""
    insert into {access.deals_to_open(office)}
      (address, closing_on, buyer_agent_id, seller_agent_id, coordinator_id)
    values ({new.address}, {new.closing_on}, {new.buyer_agent_id}, {new.seller_agent_id},
      {new.coordinator_id})
    returning id
    """)))
}

fn revise_deal(party: Party, edit tx: Tx, patch: http.Patch<Deal>) {
  claim before File.revise(_, who, _, _) { who == party.account_id }
  claim if succeeds { File.revise returned _ }

  current = storage.load(edit tx, party).deal
  revised = patch.applied_to(current)

  // An agent is refused below, without learning which accounts exist.
  if party.account_id == current.coordinator_id { check_people(edit tx, revised) }

  now = Clock.now()
  storage.change(edit tx, party, file => file.revise(party.account_id, revised, now))
}

fn list_revisions(party: Party, edit tx: Tx, paging: owned.Wanted<100>) -> Page<RevisionRow> {
  tx.page<RevisionRow>(party.revisions(), "number", paging.page())
}

fn check_people(edit tx: Tx, new: Deal) {
  if not access.has_role(edit tx, new.buyer_agent_id, :agent) {
    fail error.with_field(error.bad_request("must be an agent's id"), "buyer_agent_id")
  }

  if not access.has_role(edit tx, new.seller_agent_id, :agent) {
    fail error.with_field(error.bad_request("must be an agent's id"), "seller_agent_id")
  }

  if not access.has_role(edit tx, new.coordinator_id, :coordinator) {
    fail error.with_field(error.bad_request("must be a coordinator's id"), "coordinator_id")
  }
}

data ShownDeal is Row { id: Int, deal: format.Flat<Deal>, closed_at: Moment? }
ShownDeal is Json { writes_null = true }

data Filter is http.Query { closed: Bool? = none }

fn list_deals(
  member: Member,
  edit tx: Tx,
  filter: Filter,
  paging: owned.Wanted<100>,
) -> Page<ShownDeal> {
  var rows = member.deals()
  if filter.closed is some(closed) { rows = rows.where("(closed_at is not null) = {closed}") }
  tx.page<ShownDeal>(rows, "id", paging.page())
}

fn show_deal(party: Party, edit tx: Tx) -> ShownDeal {
  error.found(tx.find<ShownDeal>(party.deal(), party.deal_id))
}
