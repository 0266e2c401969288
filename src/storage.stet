// Reads a deal's file from its tables, and saves what an action changed.
import error
import json { Json }
import sql { Row }
import server/db { Tx }
import ./access { Party }
import ./rules/amendment { Amendment, Signature, Status, Terms }
import ./rules/deal { Deal, Revision, Side }
import ./rules/defect { Defect, Drop }
import ./rules/evidence { Receipt, Walkthrough }
import ./rules/fallbacks { Concession }
import ./rules/file { File }
import ./rules/refusal { Refusal }

pub fn load(edit tx: Tx, party: Party) -> File {
  row = error.found(tx.find<DealRow>(party.deal(), party.deal_id))
  File.restore(
    deal: row.deal,
    closed_at: row.closed_at,
    spared_done_work: row.spared_done_work,
    defects: tx.all<Defect>("select * from {party.defects()} order by line"),
    drops: tx.all<Drop>("select * from {party.drops()} order by line"),
    amendments: tx.all<AmendmentRow>("select * from {party.amendments()} order by number")
      .map(from_row),
    receipts: tx.all<Receipt>("select * from {party.receipts()} order by number"),
    walkthroughs: tx.all<Walkthrough>("select * from {party.walkthroughs()} order by number"),
    concessions: tx.all<Concession>("select * from {party.concessions()} order by number"),
  )
}

// Every change to a deal's file goes through here. Returns what `action` returns.
pub fn change<T: Owned>(edit tx: Tx, party: Party, action: fn(edit File) -> T fails Refusal) -> T {
  claim if succeeds { save returned _ }

  before = load(edit tx, party)
  var after = copy before
  outcome = action(edit after) catch refusal { fail refusal.to_error() }
  save(edit tx, party, before, after)
  outcome
}

fn save(edit tx: Tx, party: Party, before: File, after: File) {
  tx.save(party.deal(), deal_row(party, before), deal_row(party, after))
  for added in after.new_revisions {
    latest = tx.one<Int>("select number from {party.revisions()} order by number desc limit 1")
    tx.insert(party.revisions(), revision_row((latest else 0) + 1, added))
  }

  _ = tx.insert_all(party.defects(), after.defects[before.defects.size..])
  _ = tx.insert_all(party.drops(), after.drops[before.drops.size..])

  // An amendment that was countered has to end before the next is added, as only one may be open.
  for at, was in before.amendments {
    now = after.amendments[at]
    if now != was { tx.save(party.amendments(), to_row(was), to_row(now)) }
  }

  for added in after.amendments[before.amendments.size..] {
    tx.insert(party.amendments(), to_row(added))
  }

  for at, was in before.receipts { tx.save(party.receipts(), was, after.receipts[at]) }
  _ = tx.insert_all(party.receipts(), after.receipts[before.receipts.size..])
  _ = tx.insert_all(party.walkthroughs(), after.walkthroughs[before.walkthroughs.size..])
  _ = tx.insert_all(party.concessions(), after.concessions[before.concessions.size..])
}

// ## Rows

data DealRow is Row { id: Int, deal: Deal, closed_at: Moment?, spared_done_work: Bool }

fn deal_row(party: Party, from: File) -> DealRow {
  DealRow {
    id: party.deal_id,
    deal: from.deal,
    closed_at: from.closed_at,
    spared_done_work: from.spared_done_work,
  }
}

pub data RevisionRow is Json, Row {
  number: Int,
  revised_by: Int,
  revised_at: Moment,
  before: json.AsText<Deal>,
  after: json.AsText<Deal>,
}

fn revision_row(number: Int, from: Revision) -> RevisionRow {
  RevisionRow {
    number,
    revised_by: from.revised_by,
    revised_at: from.revised_at,
    before: json.AsText(from.before),
    after: json.AsText(from.after),
  }
}

data AmendmentRow {
  number: Int,
  offered_by: Side,
  terms: json.AsText<Terms>,
  status: Status,
  buyer_signed_by: Int?,
  buyer_signed_at: Moment?,
  seller_signed_by: Int?,
  seller_signed_at: Moment?,
  declined_by: Int?,
  earlier_walkthroughs: Size,
}

AmendmentRow is Row { keyed_by = ["number"] }

fn to_row(from: Amendment) -> AmendmentRow {
  AmendmentRow {
    number: from.number,
    offered_by: from.offered_by,
    terms: json.AsText(from.terms),
    status: from.status,
    buyer_signed_by: from.buyer_signature?.account_id,
    buyer_signed_at: from.buyer_signature?.at,
    seller_signed_by: from.seller_signature?.account_id,
    seller_signed_at: from.seller_signature?.at,
    declined_by: from.declined_by,
    earlier_walkthroughs: from.earlier_walkthroughs,
  }
}

// An amendment's row holds all of it.
pub proof fn reads_back(saved: Amendment) { claim from_row(to_row(saved)) == saved }

fn from_row(row: AmendmentRow) -> Amendment {
  Amendment {
    number: row.number,
    offered_by: row.offered_by,
    terms: row.terms.value,
    status: row.status,
    buyer_signature: signature(row.buyer_signed_by, row.buyer_signed_at),
    seller_signature: signature(row.seller_signed_by, row.seller_signed_at),
    declined_by: row.declined_by,
    earlier_walkthroughs: row.earlier_walkthroughs,
  }
}

fn signature(account_id: Int?, at: Moment?) -> Signature? {
  Signature { account_id: try account_id, at: try at }
}
