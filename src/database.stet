// The tables.
import server/db
import server/db_rules
import server/idempotency_sql

const deal_is_open: Literal =
  "exists (select 1 from deal where deal.id = new.deal_id and deal.closed_at is null)"

pub type Migrations {}

// At startup the server runs any of these that it hasn't run before. To change a table, add a step
// at the end, and never edit one that has run.
pub Migrations is db.Schema {
  steps = [
    db.app_id("44150dfd5381c7e9"),
    idempotency_sql.create_table,
    db.step(
      "create_account",
      """
        create table account (
          id bigserial primary key,
          name text not null,
          role text not null check (role in ('agent', 'coordinator')),
          token_hash bytea not null unique)
        """,
    ),
    db.step(
      "create_deal",
      """
        create table deal (
          id bigserial primary key,
          address text not null,
          closing_on date not null,
          buyer_agent_id bigint not null references account,
          seller_agent_id bigint not null references account,
          coordinator_id bigint not null references account,
          constraint one_agent_a_side check (buyer_agent_id <> seller_agent_id));
        create index deal_by_buyer_agent on deal (buyer_agent_id, id);
        create index deal_by_seller_agent on deal (seller_agent_id, id);
        create index deal_by_coordinator on deal (coordinator_id, id)
        """,
    ),
    db.step(
      "create_defect",
      """
        create table defect (
          deal_id bigint not null references deal,
          line bigint not null,
          description text not null,
          trade text,
          requested_at timestamptz not null,
          primary key (deal_id, line))
        """,
    ),
    db.step(
      "create_amendment",
      """
        create table amendment (
          deal_id bigint not null references deal,
          number bigint not null,
          offered_by text not null,
          terms jsonb not null,
          status text not null,
          buyer_signed_by bigint references account,
          buyer_signed_at timestamptz,
          seller_signed_by bigint references account,
          seller_signed_at timestamptz,
          primary key (deal_id, number),
          check ((buyer_signed_by is null) = (buyer_signed_at is null)),
          check ((seller_signed_by is null) = (seller_signed_at is null)),
          constraint two_signers check (buyer_signed_by <> seller_signed_by),
          constraint agreed_by_both check (
            (status = 'agreed') = (buyer_signed_by is not null and seller_signed_by is not null)));
        create unique index one_open_amendment on amendment (deal_id) where status = 'offered'
        """,
    ),
    db_rules.on_update(
      "amendment_is_final",
      "amendment",
      "old.status = 'offered' and new.terms = old.terms",
    ),
    db_rules.on_delete("amendment_is_kept", "amendment", "false"),
    db.step(
      "create_receipt",
      """
        create table receipt (
          deal_id bigint not null references deal,
          number bigint not null,
          contractor text not null,
          trade text,
          license text,
          invoice text not null,
          completed_on date not null,
          lines bigint[] not null,
          filed_by bigint not null references account,
          filed_at timestamptz not null,
          voided_at timestamptz,
          primary key (deal_id, number),
          constraint trade_has_license check ((trade is null) = (license is null)))
        """,
    ),
    db.step(
      "create_walkthrough",
      """
        create table walkthrough (
          deal_id bigint not null references deal,
          number bigint not null,
          done bigint[] not null,
          not_done bigint[] not null,
          note text not null,
          recorded_by bigint not null references account,
          recorded_at timestamptz not null,
          primary key (deal_id, number))
        """,
    ),
    db.step("add_closed_at", "alter table deal add column closed_at timestamptz"),
    db_rules.on_update("closed_deal_is_final", "deal", "old.closed_at is null"),
    db_rules.on_insert("no_defect_after_closing", "defect", deal_is_open),
    db_rules.on_insert("no_amendment_after_closing", "amendment", deal_is_open),
    db_rules.on_insert("no_receipt_after_closing", "receipt", deal_is_open),
    db_rules.on_update("no_voiding_after_closing", "receipt", deal_is_open),
    db_rules.on_insert("no_walkthrough_after_closing", "walkthrough", deal_is_open),
    db_rules.on_delete("closed_deal_is_kept", "deal", "old.closed_at is null").ignorable(),
    db_rules.on_update("defect_is_final", "defect", "false").ignorable(),
    db_rules.on_delete("defect_is_kept", "defect", "false").ignorable(),
    db_rules.on_update(
      "receipt_is_only_voided",
      "receipt",
      """
        old.voided_at is null
          and (new.deal_id, new.number, new.contractor, new.trade, new.license, new.invoice,
            new.completed_on, new.lines, new.filed_by, new.filed_at)
          is not distinct from (old.deal_id, old.number, old.contractor, old.trade, old.license,
            old.invoice, old.completed_on, old.lines, old.filed_by, old.filed_at)
        """,
    ).ignorable(),
    db_rules.on_delete("receipt_is_kept", "receipt", "false").ignorable(),
    db_rules.on_update("walkthrough_is_final", "walkthrough", "false").ignorable(),
    db_rules.on_delete("walkthrough_is_kept", "walkthrough", "false").ignorable(),
    db_rules.on_insert("amendment_starts_open", "amendment", "new.status = 'offered'").ignorable(),
    db_rules.on_update(
      "offer_is_only_answered",
      "amendment",
      """
        (new.deal_id, new.number, new.offered_by) = (old.deal_id, old.number, old.offered_by)
          and case old.offered_by
            when 'buyer' then
              (new.buyer_signed_by, new.buyer_signed_at) = (old.buyer_signed_by, old.buyer_signed_at)
            else
              (new.seller_signed_by, new.seller_signed_at) = (old.seller_signed_by, old.seller_signed_at)
          end
        """,
    ).ignorable(),
    db_rules.on_update(
      "agreed_by_the_agents",
      "amendment",
      """
        new.status <> 'agreed' or exists (
          select 1 from deal
          where deal.id = new.deal_id
            and deal.buyer_agent_id = new.buyer_signed_by
            and deal.seller_agent_id = new.seller_signed_by)
        """,
    ).ignorable(),
    db_rules.always(
      "open_offer_is_the_agents",
      "deal",
      """
        not exists (
          select 1 from amendment
          where amendment.deal_id = deal.id and amendment.status = 'offered'
            and case amendment.offered_by
              when 'buyer' then amendment.buyer_signed_by is distinct from deal.buyer_agent_id
              else amendment.seller_signed_by is distinct from deal.seller_agent_id
            end)
        """,
    ).ignorable(),
    db_rules.on_update("no_answer_after_closing", "amendment", deal_is_open).ignorable(),
    db.step(
      "add_voided_by",
      """
        alter table receipt
          add column voided_by bigint references account,
          add constraint voided_by_is_of_a_voiding check (voided_by is null or voided_at is not null)
        """,
    ),
    db.step(
      "create_revision",
      """
        create table revision (
          deal_id bigint not null references deal,
          number bigint not null,
          revised_by bigint not null references account,
          revised_at timestamptz not null,
          before jsonb not null,
          after jsonb not null,
          primary key (deal_id, number))
        """,
    ),
    db_rules.on_update("revision_is_final", "revision", "false").ignorable(),
    db_rules.on_delete("revision_is_kept", "revision", "false").ignorable(),
    db_rules.on_insert("no_revision_after_closing", "revision", deal_is_open).ignorable(),

    // An older build would show an offer without its fallbacks, and let an agent sign it.
    db.step("terms_have_fallbacks", "select 1 as terms_have_fallbacks").block_rollback(),
    db.step(
      "create_concession",
      """
        create table concession (
          deal_id bigint not null references deal,
          number bigint not null,
          lines bigint[] not null,
          conceded_by bigint not null references account,
          conceded_at timestamptz not null,
          after_amendment bigint not null,
          primary key (deal_id, number))
        """,
    ),
    db_rules.on_update("concession_is_final", "concession", "false").ignorable(),
    db_rules.on_delete("concession_is_kept", "concession", "false").ignorable(),
    db_rules.on_insert("no_concession_after_closing", "concession", deal_is_open).ignorable(),

    // An older build would show a dropped line as undecided, and let the agents sign for it.
    db.step(
      "create_dropped_line",
      """
        create table dropped_line (
          deal_id bigint not null references deal,
          line bigint not null,
          dropped_by bigint not null references account,
          dropped_at timestamptz not null,
          primary key (deal_id, line),
          constraint drop_is_of_a_defect foreign key (deal_id, line) references defect)
        """,
    ).block_rollback(),
    db_rules.on_update("drop_is_final", "dropped_line", "false").ignorable(),
    db_rules.on_delete("drop_is_kept", "dropped_line", "false").ignorable(),
    db_rules.on_insert("no_drop_after_closing", "dropped_line", deal_is_open).ignorable(),

    // An older build would charge for work that was found done.
    db.step(
      "add_spared_done_work",
      "alter table deal add column spared_done_work boolean not null default false",
    ).block_rollback(),

    // An older build would let an agent who has only requested or declined change sides.
    db.step(
      "add_requested_by",
      "alter table defect add column requested_by bigint references account",
    ).block_rollback(),
    db.step(
      "add_declined_by",
      """
        alter table amendment
          add column declined_by bigint references account,
          add constraint declined_by_is_of_a_declining check (declined_by is null or status = 'declined')
        """,
    ).block_rollback(),

    // An older build would let a walkthrough decide a term that was signed after it.
    db.step(
      "add_earlier_walkthroughs",
      "alter table amendment add column earlier_walkthroughs bigint not null default 0",
    ).block_rollback(),
  ]
}
