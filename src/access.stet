// Who is calling, and which rows they may reach. A statement takes each table from one of these
// functions, so a handler can't forget to narrow it.

import error
import json { Json }
import keys
import sql { Row }
import server/auth
import server/db { Tx }
import server/http { SignedIn, Staff }
import server/tables
import server/verbs

// ## Callers

// The library knows a role by its rank.
pub table Role | rank: Int {
  agent        | 0
  coordinator  | 1
}

pub Role is Json
pub Role is Row

// The admin has no account, and so can't be on a deal.
pub const admin_rank = 2

// Whom a request's token belonged to when its headers arrived.
pub type Login = admin | account(id: Int, token_hash: [u8; 32])

// The library keeps each caller's idempotency keys under this name.
fn Login.name(self) -> Text {
  match self {
    :admin => "admin"
    :account(id, _) => "{id}"
  }
}

data TokenOwner is Row { id: Int, role: Role }

// The admin's token is a setting. Every other is stored, as its hash.
pub fn sign_in(request: http.SignInRequest, admin_token: keys.Key) -> auth.SignIn<Login> {
  proof = auth.verify_key("ADMIN_TOKEN", request.bearer(), admin_token) catch e {
    return auth.key_unavailable(e)
  }

  if proof is not none {
    return auth.by_proof_lookup_with_id(proof, _ => :found(Login.admin, admin_rank), Login.name)
  }

  auth.by_hash_with_id(request.bearer(), find_login, Login.name)
}

fn find_login(take hash: [u8; 32]) -> auth.LookupResult<Login> {
  owner = Accounts.whole().find_by_token<TokenOwner>("token_hash", hash) else return :unknown
  :found(:account(owner.id, hash), owner.role.rank)
}

// Returns the caller's account, or none for the admin. A client can hold back the rest of a request
// until its token has been replaced, so each `admit` below checks that again, in the transaction.
fn current_account(edit tx: Tx, login: Login) -> Int? {
  claim if succeeds and result is some(found) { login is :account(id, _) and id == found }

  :account(id, hash) = login else return none
  owner = tx.one<Int>("select id from {Accounts.rows()} where token_hash = {hash}")
  if owner != id { fail error.new(401, "sign in to do this") }
  id
}

// An agent or a coordinator.
pub check Member { account_id: Int }

pub Member is verbs.Caller<Login> {
  checks = ["has an account"]

  fn admit(take by: SignedIn<Login>, _given: (), edit tx: Tx) -> Member {
    account_id =
      current_account(edit tx, by.id) else fail error.forbidden("the admin isn't on any deal")
    Member { account_id }
  }
}

// A coordinator or the admin.
pub check Office {}

pub Office is verbs.Caller<Login> {
  checks = ["in the office"]
  role = Role.coordinator.rank

  fn admit(take by: SignedIn<Login>, _given: (), edit tx: Tx) -> Office {
    _ = current_account(edit tx, by.id)
    Office {}
  }
}

// Someone who is on the deal in the path. To anyone else, that deal doesn't exist.
pub check Party { pub readonly deal_id: Int, pub readonly account_id: Int }

data InDeal { deal_id: Int }

pub Party is verbs.Caller<Login> {
  checks = ["on the deal"]

  fn admit(take by: SignedIn<Login>, given: InDeal, edit tx: Tx) -> Party {
    claim if succeeds { by.id is :account(id, _) and id == result.account_id }

    account_id = error.found(current_account(edit tx, by.id))
    deal_id = tx.one<Int>("select id from {deals_with(account_id)} where id = {given.deal_id}")
    Party { deal_id: error.found(deal_id), account_id }
  }
}

// ## Tables

pub type Accounts {}

Accounts is tables.Shared {
  name = "account"
  fixed = ["role"]
}

pub fn accounts_for_admin(_admin: Staff<Login>) -> sql.Writable<Accounts, sql.Everyone> {
  Accounts.rows()
}

pub fn directory(_office: Office) -> sql.Rows<Accounts> { Accounts.rows().read_only() }

pub fn has_role(edit tx: Tx, account_id: Int, role: Role) -> Bool {
  tx.one<Role>("select role from {Accounts.rows()} where id = {account_id}") == role
}

pub type Deals {}
Deals is tables.Shared { name = "deal" }

fn deals_with(account_id: Int) -> sql.Writable<Deals, sql.Everyone> {
  Deals.rows().where_any([
    "buyer_agent_id = {account_id}",
    "seller_agent_id = {account_id}",
    "coordinator_id = {account_id}",
  ])
}

pub fn Member.deals(self) -> sql.Rows<Deals> { deals_with(@account_id).read_only() }

// These can be added to, and have no rows to read or change.
pub fn deals_to_open(_office: Office) -> sql.Writable<Deals, sql.Everyone> {
  Deals.rows().where("false")
}

pub fn Party.deal(self) -> sql.Writable<Deals, sql.Everyone> {
  Deals.rows().where("id = {@deal_id}")
}

// ## A deal's file

pub type Defects {}

Defects is tables.OfParent {
  Parent = Deals
  name = "defect"
  parent_column = "deal_id"
}

pub fn Party.defects(self) -> sql.Writable<Defects> {
  Defects.under(@deal().as_parents()).writable().under_parent(@deal_id)
}

pub type Drops {}

Drops is tables.OfParent {
  Parent = Deals
  name = "dropped_line"
  parent_column = "deal_id"
  mentions = ["line"]
}

pub fn Party.drops(self) -> sql.Writable<Drops> {
  Drops.under(@deal().as_parents()).writable().under_parent(@deal_id)
}

pub type Amendments {}

Amendments is tables.OfParent {
  Parent = Deals
  name = "amendment"
  parent_column = "deal_id"
}

pub fn Party.amendments(self) -> sql.Writable<Amendments> {
  Amendments.under(@deal().as_parents()).writable().under_parent(@deal_id)
}

pub type Receipts {}

Receipts is tables.OfParent {
  Parent = Deals
  name = "receipt"
  parent_column = "deal_id"
}

pub fn Party.receipts(self) -> sql.Writable<Receipts> {
  Receipts.under(@deal().as_parents()).writable().under_parent(@deal_id)
}

pub type Walkthroughs {}

Walkthroughs is tables.OfParent {
  Parent = Deals
  name = "walkthrough"
  parent_column = "deal_id"
}

pub fn Party.walkthroughs(self) -> sql.Writable<Walkthroughs> {
  Walkthroughs.under(@deal().as_parents()).writable().under_parent(@deal_id)
}

pub type Concessions {}

Concessions is tables.OfParent {
  Parent = Deals
  name = "concession"
  parent_column = "deal_id"
}

pub fn Party.concessions(self) -> sql.Writable<Concessions> {
  Concessions.under(@deal().as_parents()).writable().under_parent(@deal_id)
}

pub type Revisions {}

Revisions is tables.OfParent {
  Parent = Deals
  name = "revision"
  parent_column = "deal_id"
}

pub fn Party.revisions(self) -> sql.Writable<Revisions> {
  Revisions.under(@deal().as_parents()).writable().under_parent(@deal_id)
}
