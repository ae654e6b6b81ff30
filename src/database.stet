// The tables, and the rules that the database keeps about them.
import server/db
import server/db_rules
import server/idempotency_sql

pub type Migrations {}

// At startup the server runs any of these that it hasn't run before. To change a table, add a step
// at the end, and never edit one that has run.
pub Migrations is db.Schema {
  steps = [
    db.app_id("14aa2906f65ab114"),
    idempotency_sql.create_table,
    db.step(
      "create_valley",
      """
        create table valley (
          id bigserial primary key,
          name text not null unique,
          plants_on date not null)
        """,
    ),
    db.step(
      "create_catalog",
      """
        create table product (
          id bigserial primary key,
          name text not null unique,
          bag_kg integer not null,
          nitrogen_percent numeric(4, 1) not null,
          phosphorus_percent numeric(4, 1) not null);
        create table crop (
          id bigserial primary key,
          name text not null unique,
          nitrogen_kg_per_ha numeric(5, 1) not null,
          phosphorus_kg_per_ha numeric(5, 1) not null)
        """,
    ),
    db.step(
      "create_cooperative",
      """
        create table cooperative (
          id bigserial primary key,
          name text not null,
          valley_id bigint not null references valley,
          travel_days integer not null,
          season integer not null default 1,
          unique (valley_id, name))
        """,
    ),
    db.step(
      "create_account",
      """
        create table account (
          id bigserial primary key,
          name text not null,
          role text not null,
          cooperative_id bigint references cooperative,
          token_hash bytea unique,
          check ((role = 'clerk') = (cooperative_id is not null)));
        insert into account (name, role) values ('admin', 'officer')
        """,
    ),
    db.step(
      "create_crop_area",
      """
        create table crop_area (
          cooperative_id bigint not null references cooperative,
          crop_id bigint not null references crop,
          hectares numeric(8, 2) not null,
          primary key (cooperative_id, crop_id))
        """,
    ),
    db.step(
      "create_stock",
      """
        create table stock (
          cooperative_id bigint not null references cooperative,
          product_id bigint not null references product,
          on_hand bigint not null default 0 check (on_hand >= 0),
          sold bigint not null default 0 check (sold >= 0),
          primary key (cooperative_id, product_id))
        """,
    ),
    db.step(
      "create_lot",
      """
        create table lot (
          id bigserial primary key,
          reference text not null unique,
          product_id bigint not null references product,
          bags bigint not null check (bags >= 0),
          unique (id, product_id));
        create table shipment (
          id bigserial primary key,
          lot_id bigint,
          giver_id bigint check (giver_id <> cooperative_id),
          cooperative_id bigint not null,
          product_id bigint not null,
          bags bigint not null check (bags > 0),
          in_transit bigint not null check (in_transit >= 0),
          recalled bigint not null default 0 check (recalled >= 0),
          sent_on date not null,
          due_on date not null,
          check ((lot_id is null) <> (giver_id is null)),
          unique (id, cooperative_id, product_id),
          foreign key (lot_id, product_id) references lot (id, product_id),
          foreign key (giver_id, product_id) references stock,
          foreign key (cooperative_id, product_id) references stock);
        create index shipment_by_lot on shipment (lot_id);
        create index shipment_by_giver on shipment (giver_id, product_id);
        create index shipment_by_stock on shipment (cooperative_id, product_id)
        """,
    ),
    db.step(
      "create_entry",
      """
        create table entry (
          id bigserial primary key,
          cooperative_id bigint not null,
          product_id bigint not null,
          shipment_id bigint,
          kind text not null,
          bags bigint not null check (bags > 0),
          season integer not null,
          recorded_by bigint not null references account,
          recorded_at timestamptz not null default now(),
          voided_by bigint references account,
          foreign key (cooperative_id, product_id) references stock,
          foreign key (shipment_id, cooperative_id, product_id)
            references shipment (id, cooperative_id, product_id),
          check ((kind in ('received', 'lost')) = (shipment_id is not null)));
        create index entry_by_shipment on entry (shipment_id);
        create index entry_by_stock on entry (cooperative_id, product_id);
        create index entry_by_cooperative on entry (cooperative_id, id)
        """,
    ),
    db_rules.always(
      "lot_covers_shipments",
      "lot",
      "bags >= (select coalesce(sum(bags - recalled), 0) from shipment where lot_id = lot.id)",
    ),
    db_rules.always(
      "stock_adds_up",
      "stock",
      """
        on_hand = (
          select coalesce(sum(case when kind in ('sold', 'damaged') then -bags else bags end), 0)
          from entry
          where cooperative_id = stock.cooperative_id and product_id = stock.product_id
            and kind <> 'lost' and voided_by is null
        ) - (
          select coalesce(sum(bags - recalled), 0) from shipment
          where giver_id = stock.cooperative_id and product_id = stock.product_id)
        """,
    ),
    db_rules.always(
      "sales_add_up",
      "stock",
      """
        sold = (
          select coalesce(sum(entry.bags), 0)
          from entry join cooperative on cooperative.id = entry.cooperative_id
          where entry.cooperative_id = stock.cooperative_id and entry.product_id = stock.product_id
            and entry.season = cooperative.season and entry.kind = 'sold'
            and entry.voided_by is null)
        """,
    ),
    db_rules.always(
      "shipment_adds_up",
      "shipment",
      """
        bags = in_transit + recalled + (
          select coalesce(sum(bags), 0) from entry
          where shipment_id = shipment.id and voided_by is null)
        """,
    ),
    db.step(
      "admin_has_no_stored_token",
      """
        update account set token_hash = null where id = 1;
        alter table account
          add constraint admin_has_no_stored_token check (id <> 1 or token_hash is null)
        """,
    ),
    db.step(
      "create_announcement",
      """
        create table announcement (
          id bigserial primary key,
          reference text not null unique,
          product_id bigint not null references product,
          bags bigint not null check (bags >= 0),
          expected_on date not null,
          unique (id, product_id))
        """,
    ),
    db.step(
      "lot_names_announcement",
      """
        alter table lot
          add column announcement_id bigint,
          add foreign key (announcement_id, product_id) references announcement (id, product_id);
        create index lot_by_announcement on lot (announcement_id)
        """,
    ),
    db.step(
      "stock_needs_season",
      "alter table stock add column needs_season boolean not null default false",
    ),
  ]
}
