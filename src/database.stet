// The tables.
import server/db
import server/db_group
import server/idempotency_sql

pub type Migrations {}

// At startup the server runs any of these that it hasn't run before. To change a table, add a step
// at the end, and never edit one that has run.
pub Migrations is db.Schema {
  steps = [
    // Another app has another id, so neither starts on the other's database.
    db.app_id("dc0d7caf174a86a1"),
    idempotency_sql.create_table,
    db_group.create_table,
    db.step(
      "create_vendor",
      "create table vendor (id bigserial primary key, name text not null unique)",
    ),
    db.step(
      "create_account",
      """
        create table account (
          id bigserial primary key,
          name text not null,
          role text not null,
          vendor_id bigint references vendor,
          token_hash bytea unique,
          check ((role = 'vendor') = (vendor_id is not null)));
        insert into account (name, role) values ('admin', 'admin')
        """,
    ),
    db.step(
      "create_sequence",
      """
        create table sequence (id bigserial primary key, name text not null unique)
        """,
    ),
    db.step(
      "create_shot",
      """
        create table shot (
          id bigserial primary key,
          sequence_id bigint not null references sequence,
          code text not null unique);
        create index shot_by_sequence on shot (sequence_id, code)
        """,
    ),
    db.step(
      "create_stage",
      """
        create table stage (
          id bigserial primary key,
          shot_id bigint not null references shot,
          name text not null,
          vendor_id bigint not null references vendor,
          awarded_by bigint not null references account,
          awarded_at timestamptz not null default now(),
          price_cents bigint not null,
          included_rounds bigint not null,
          extra_round_cents bigint not null,
          cancel_percent_before_delivery bigint not null,
          cancel_percent_after_delivery bigint not null,
          accepted_version bigint,
          accepted_by bigint references account,
          cancelled_by bigint references account,
          status text not null,
          open_notes bigint not null,
          answered_notes bigint not null,
          pending_rounds bigint not null,
          base_cents bigint not null,
          approved_cents bigint not null,
          pending_cents bigint not null);
        create index stage_by_status on stage (status, id);
        create unique index stage_awarded_once on stage (shot_id, name) where cancelled_by is null;
        create index stage_by_shot on stage (shot_id);
        create index stage_by_vendor on stage (vendor_id, id)
        """,
    ),
    db.step(
      "create_version",
      """
        create table version (
          stage_id bigint not null references stage,
          number bigint not null,
          media text not null,
          answers jsonb not null,
          delivered_by bigint not null references account,
          delivered_at timestamptz not null default now(),
          primary key (stage_id, number))
        """,
    ),
    db.step(
      "create_round",
      """
        create table round (
          stage_id bigint not null references stage,
          number bigint not null,
          cost text not null,
          is_closed boolean not null,
          decision text,
          decided_by bigint references account,
          primary key (stage_id, number))
        """,
    ),
    db.step(
      "create_note",
      """
        create table note (
          stage_id bigint not null references stage,
          number bigint not null,
          round bigint not null,
          version bigint not null,
          kind text not null,
          text text not null,
          status text not null,
          is_withdrawn boolean not null,
          settled_by bigint references account,
          given_by bigint not null references account,
          given_at timestamptz not null default now(),
          primary key (stage_id, number),
          foreign key (stage_id, round) references round,
          foreign key (stage_id, version) references version);
        create index unsettled_note on note (stage_id, number) where status in ('open', 'answered')
        """,
    ),
    db.step(
      "create_invoice",
      """
        create table invoice (
          stage_id bigint primary key references stage,
          base_cents bigint not null,
          extra_cents bigint not null,
          total_cents bigint not null check (total_cents = base_cents + extra_cents),
          invoiced_by bigint not null references account,
          invoiced_at timestamptz not null default now())
        """,
    ),
    db.step(
      "create_payment",
      """
        create table payment (
          stage_id bigint primary key references invoice,
          reference text not null,
          paid_by bigint not null references account,
          paid_at timestamptz not null default now())
        """,
    ),
    // A token that was stored for account 1 would outlast a change of ADMIN_TOKEN.
    db.step(
      "store_no_admin_token",
      """
        update account set token_hash = null where id = 1;
        alter table account add constraint admin_token_is_a_setting
          check (id <> 1 or token_hash is null)
        """,
    ).ignorable(),
    // An older build would take a stage that has gone back for one that isn't accepted.
    db.step("add_accepted_instead_of", "alter table stage add column accepted_instead_of bigint")
      .block_rollback(),
    // An older build would invoice a fee that has been waived.
    db.step(
      "add_fee_waived_by",
      "alter table stage add column fee_waived_by bigint references account",
    ).block_rollback(),
    // An older build would treat a change order as any other chargeable round.
    db.step(
      "add_change_orders",
      "alter table stage add column change_orders boolean not null default false",
    ).block_rollback(),
    db.step(
      "add_is_change_order",
      "alter table round add column is_change_order boolean not null default false",
    ).block_rollback(),
    // An older build would invoice the flat price for an approved quote.
    db.step(
      "add_quote",
      """
        alter table round add column quote_cents bigint, add column quoted_by bigint references account
        """,
    ).block_rollback(),
    // An older build would leave this count as it was.
    db.step(
      "add_unquoted_rounds",
      "alter table stage add column unquoted_rounds bigint not null default 0",
    ).block_rollback(),
    // An older build would hide from the vendor that a note was re-marked.
    db.step(
      "add_marking",
      """
        alter table note add column original_kind text, add column marked_by bigint references account
        """,
    ).block_rollback(),
  ]
}
