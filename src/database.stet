// The tables, and the rules that the database keeps about them.
import server/db
import server/idempotency_sql

pub type Migrations {}

// At startup the server runs any of these that it hasn't run before. To change a table, add a step
// at the end, and never edit one that has run.
pub Migrations is db.Schema {
  steps = [
    db.app_id("14aa2906f65ab114"),
    idempotency_sql.create_table,
    db.step(
      "create_valley",
      """
        create table valley (
          id bigserial primary key,
          name text not null unique,
          plants_on date not null)
        """,
    ),
    db.step(
      "create_catalog",
      """
        create table product (
          id bigserial primary key,
          name text not null unique,
          bag_kg integer not null,
          nitrogen_percent numeric(4, 1) not null,
          phosphorus_percent numeric(4, 1) not null);
        create table crop (
          id bigserial primary key,
          name text not null unique,
          nitrogen_kg_per_ha numeric(5, 1) not null,
          phosphorus_kg_per_ha numeric(5, 1) not null)
        """,
    ),
    db.step(
      "create_cooperative",
      """
        create table cooperative (
          id bigserial primary key,
          name text not null,
          valley_id bigint not null references valley,
          travel_days integer not null,
          unique (valley_id, name))
        """,
    ),
    db.step(
      "create_account",
      """
        create table account (
          id bigserial primary key,
          name text not null,
          role text not null,
          cooperative_id bigint references cooperative,
          token_hash bytea unique,
          check ((role = 'clerk') = (cooperative_id is not null)));
        insert into account (name, role) values ('admin', 'officer')
        """,
    ),
    db.step(
      "create_crop_area",
      """
        create table crop_area (
          cooperative_id bigint not null references cooperative,
          crop_id bigint not null references crop,
          hectares numeric(8, 2) not null,
          primary key (cooperative_id, crop_id))
        """,
    ),
  ]
}
