// The tables.
import server/db
import server/idempotency_sql

pub type Migrations {}

// At startup the server runs any of these that it hasn't run before. To change a table, add a step
// at the end, and never edit one that has run.
pub Migrations is db.Schema {
  steps = [
    db.app_id("44150dfd5381c7e9"),
    idempotency_sql.create_table,
    db.step(
      "create_account",
      """
        create table account (
          id bigserial primary key,
          name text not null,
          role text not null check (role in ('agent', 'coordinator')),
          token_hash bytea not null unique)
        """,
    ),
    db.step(
      "create_deal",
      """
        create table deal (
          id bigserial primary key,
          address text not null,
          closing_on date not null,
          buyer_agent_id bigint not null references account,
          seller_agent_id bigint not null references account,
          coordinator_id bigint not null references account,
          constraint one_agent_a_side check (buyer_agent_id <> seller_agent_id));
        create index deal_by_buyer_agent on deal (buyer_agent_id, id);
        create index deal_by_seller_agent on deal (seller_agent_id, id);
        create index deal_by_coordinator on deal (coordinator_id, id)
        """,
    ),
    db.step(
      "create_defect",
      """
        create table defect (
          deal_id bigint not null references deal,
          line bigint not null,
          description text not null,
          trade text,
          requested_at timestamptz not null,
          primary key (deal_id, line))
        """,
    ),
  ]
}
