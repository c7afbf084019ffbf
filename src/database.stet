// The tables, and the rules that the database keeps whichever route writes to them.
import server/db
import server/db_rules
import server/idempotency_sql

pub type Migrations {}

// At startup the server runs any of these that it hasn't run before. To change a table, add a step
// at the end, and never edit one that has run.
pub Migrations is db.Schema {
  steps = [
    // Another app has another id, so neither starts on the other's database. Only change it if you
    // copy this project to begin a new app.
    db.app_id("30b06cc897d14208"),
    idempotency_sql.create_table,
    db.step(
      "create_account",
      """
        create table account (
          id bigserial primary key,
          name text not null,
          role text not null,
          token_hash bytea unique);
        insert into account (name, role) values ('admin', 'manager')
        """,
    ),
    db.step(
      "create_supply",
      """
        create table supply (
          id bigserial primary key,
          name text not null unique,
          units_per_case bigint not null check (units_per_case > 0),
          case_litres numeric(7, 2) not null check (case_litres > 0),
          must_not_freeze boolean not null,
          shelf_life_days bigint,
          sea_freight numeric(8, 2) not null,
          air_freight numeric(8, 2) not null,
          estimated_monthly_use bigint,
          is_discontinued boolean not null)
        """,
    ),
    db.step(
      "create_receipt",
      """
        create table receipt (
          id bigserial primary key,
          supply_id bigint not null references supply,
          via text not null,
          received_on date not null,
          units bigint not null check (units > 0),
          remaining bigint not null check (remaining between 0 and units),
          expires_on date,
          freight_paid numeric(10, 2),
          recorded_by bigint not null references account);
        create index receipt_by_supply on receipt (supply_id, received_on);
        create index receipt_on_hand on receipt (supply_id) where remaining > 0
        """,
    ),
    // A draw is the part of a removal that came out of one receipt's lot.
    db.step(
      "create_removal",
      """
        create table removal (
          id bigserial primary key,
          supply_id bigint not null references supply,
          reason text not null,
          removed_on date not null,
          units bigint not null check (units > 0),
          recorded_by bigint not null references account);
        create index removal_by_supply on removal (supply_id, reason, removed_on);
        create table draw (
          removal_id bigint not null references removal,
          receipt_id bigint not null references receipt,
          units bigint not null check (units > 0),
          primary key (removal_id, receipt_id));
        create index draw_by_receipt on draw (receipt_id)
        """,
    ),
    db_rules.always(
      "receipt_adds_up",
      "receipt",
      "units - remaining = (select coalesce(sum(units), 0) from draw where receipt_id = receipt.id)",
    ),
    db_rules.always(
      "removal_adds_up",
      "removal",
      "units = (select coalesce(sum(units), 0) from draw where removal_id = removal.id)",
    ),
    db.step(
      "create_station",
      """
        create table station (
          id bigint primary key check (id = 1),
          heated_litres numeric(9, 2) not null check (heated_litres >= 0),
          ship_on date not null,
          following_ship_on date not null check (following_ship_on > ship_on))
        """,
    ),
    // The document is the order's JSON, exactly as it was served.
    db.step(
      "create_saved_order",
      """
        create table saved_order (
          id bigserial primary key,
          made_on date not null,
          ship_on date not null,
          saved_by bigint not null references account,
          document text not null)
        """,
    ),
    // The admin's token is a setting, and changing that has to shut out whoever had the last one.
    db.step(
      "forbid_stored_admin_token",
      """
        update account set token_hash = null where id = 1;
        alter table account add constraint admin_has_no_stored_token
          check (id <> 1 or token_hash is null)
        """,
    ).ignorable(),
    db.step(
      "add_station_reserve",
      """
        alter table station
          add column reserve_weeks bigint not null default 0 check (reserve_weeks between 0 and 13)
        """,
    ),
    db.step(
      "add_supply_reserve",
      "alter table supply add column reserve_weeks bigint check (reserve_weeks between 0 and 13)",
    ),
    db.step(
      "add_supply_crate",
      """
        alter table supply add column
          cases_per_crate bigint not null default 1 check (cases_per_crate between 1 and 1000)
        """,
    ),
  ]
}
