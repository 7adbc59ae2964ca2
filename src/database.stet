// The tables.
import server/db
import server/idempotency_sql

pub type Migrations {}

// At startup the server runs any of these that it hasn't run before. To change a table, add a step
// at the end, and never edit one that has run.
pub Migrations is db.Schema {
  steps = [
    // Another app has another id, so neither starts on the other's database.
    db.app_id("0dcbfc929f1e7118"),
    idempotency_sql.create_table,
    db.step(
      "create_pitch",
      """
        create table pitch (
          number bigint primary key,
          people bigint not null,
          vehicles bigint not null,
          dogs bigint not null,
          hookups bigint not null)
        """,
    ),
    db.step(
      "create_price_list",
      """
        create table price_list (
          is_the_only_row boolean primary key default true check (is_the_only_row),
          booking_fee numeric(7, 2) not null,
          pitch numeric(7, 2) not null,
          adult numeric(7, 2) not null,
          child numeric(7, 2) not null,
          vehicle numeric(7, 2) not null,
          dog numeric(7, 2) not null,
          hookup numeric(7, 2) not null)
        """,
    ),
    db.step(
      "create_stay",
      """
        create table stay (id bigserial primary key, guest text not null, booking_fee numeric(7, 2));
        create table night (
          stay_id bigint not null references stay on delete cascade,
          date date not null,
          pitch_number bigint not null references pitch,
          party jsonb not null,
          usual_party jsonb not null,
          rates jsonb not null,
          primary key (stay_id, date),
          constraint one_party_per_pitch unique (date, pitch_number))
        """,
    ),
    db.step(
      "create_closure",
      """
        create table closure (
          id bigserial primary key,
          pitch bigint not null references pitch,
          first date not null,
          last date not null,
          reason text);
        create index closure_by_last on closure (last)
        """,
    ),
    db.step(
      "add_long_stay_rate",
      """
        alter table price_list
          add column long_stay_nights bigint,
          add column long_stay_pitch numeric(7, 2),
          add constraint long_stay_is_whole
            check ((long_stay_nights is null) = (long_stay_pitch is null))
        """,
    ),
  ]
}
