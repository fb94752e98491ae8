// The tables.
import server/db
import server/idempotency_sql

pub type Migrations {}

// At startup the server runs any of these that it hasn't run before. To change a table, add a step
// at the end, and never edit one that has run.
pub Migrations is db.Schema {
  steps = [
    // Another app has another id, so neither starts on the other's database.
    db.app_id("4902e1da34a79340"),
    idempotency_sql.create_table,
    db.step(
      "create_account",
      """
        create table account (
          id bigserial primary key,
          name text not null,
          role text not null,
          contact text not null,
          token_hash bytea unique);
        insert into account (name, role, contact) values ('admin', 'staff', '')
        """,
    ),
    db.step(
      "create_directory",
      """
        create table body (id bigserial primary key, name text not null);
        create unique index body_once on body (lower(name));
        create table premises (
          id bigserial primary key,
          name text not null,
          address text not null);
        create unique index premises_once on premises (lower(name), lower(address))
        """,
    ),
  ]
}
