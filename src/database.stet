// The tables, and the rules that the database enforces on every write.
import server/db
import server/idempotency_sql

pub type Migrations {}

// At startup the server runs any of these that it hasn't run before. To change a table, add a step
// at the end, and never edit one that has run.
pub Migrations is db.Schema {
  steps = [
    // Another app has another id, so neither starts on the other's database. Only change it if you
    // copy this project to begin a new app.
    db.app_id("5f431e42dfb2a346"),
    idempotency_sql.create_table,
    db.step(
      "create_account",
      """
        create table account (
          id bigserial primary key,
          name text not null,
          role text not null,
          token_hash bytea unique);
        insert into account (name, role) values ('admin', 'admin')
        """,
    ),
    db.step(
      "create_telescope",
      """
        create table telescope (id bigserial primary key, name text not null);
        create unique index telescope_name on telescope (lower(name))
        """,
    ),
    db.step(
      "create_position",
      """
        create table position (
          id bigserial primary key,
          telescope_id bigint not null references telescope,
          name text not null,
          accepts text[] not null,
          checks text[] not null,
          needs_calibration boolean not null,
          may_be_empty boolean not null);
        create unique index position_name on position (telescope_id, lower(name))
        """,
    ),
    db.step(
      "create_part",
      """
        create table part (id bigserial primary key, model text not null, serial text not null);
        create unique index part_serial on part (lower(serial), lower(model))
        """,
    ),
  ]
}
