// The tables.
import server/db
import server/idempotency_sql

pub type Migrations {}

// At startup the server runs any of these that it hasn't run before. To change a table, add a step
// at the end, and never edit one that has run.
pub Migrations is db.Schema {
  steps = [
    // Another app has another id, so neither starts on the other's database.
    db.app_id("0dcbfc929f1e7118"),
    idempotency_sql.create_table,
    db.step(
      "create_pitch",
      """
        create table pitch (
          number bigint primary key,
          people bigint not null,
          vehicles bigint not null,
          dogs bigint not null,
          hookups bigint not null)
        """,
    ),
  ]
}
