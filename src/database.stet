// The tables.
import server/db
import server/idempotency_sql

pub type Migrations {}

// At startup the server runs any of these that it hasn't run before. To change a table, add a step
// at the end, and never edit one that has run.
pub Migrations is db.Schema {
  steps = [
    // Another app has another id, so neither starts on the other's database.
    db.app_id("0dcbfc929f1e7118"),
    idempotency_sql.create_table,
    db.step(
      "create_pitch",
      """
        create table pitch (
          number bigint primary key,
          people bigint not null,
          vehicles bigint not null,
          dogs bigint not null,
          hookups bigint not null)
        """,
    ),
    db.step(
      "create_price_list",
      """
        create table price_list (
          is_the_only_row boolean primary key default true check (is_the_only_row),
          booking_fee numeric(7, 2) not null,
          pitch numeric(7, 2) not null,
          adult numeric(7, 2) not null,
          child numeric(7, 2) not null,
          vehicle numeric(7, 2) not null,
          dog numeric(7, 2) not null,
          hookup numeric(7, 2) not null)
        """,
    ),
  ]
}
