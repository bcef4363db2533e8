// The tables, and the rules that the database enforces on them.
import server/db
import server/idempotency_sql

pub type Migrations {}

// At startup the server runs any of these that it hasn't run before. To change a table, add a step
// at the end, and never edit one that has run.
pub Migrations is db.Schema {
  steps = [
    // Another app has another id, so neither starts on the other's database.
    db.app_id("ddc59913645b004b"),
    idempotency_sql.create_table,
    db.step(
      "create_account",
      """
        create table account (
          id bigserial primary key,
          name text not null,
          role text not null,
          token_hash bytea unique);
        insert into account (name, role) values ('admin', 'admin')
        """,
    ),
    db.step(
      "create_branch",
      "create table branch (id bigserial primary key, name text not null unique)",
    ),
    db.step(
      "add_account_branch",
      """
        alter table account
          add column branch_id bigint references branch,
          add constraint only_cashiers_have_branches
            check ((role = 'cashier') = (branch_id is not null))
        """,
    ),
    db.step(
      "create_bank",
      "create table bank (id bigserial primary key, name text not null unique)",
    ),
    db.step(
      "create_denomination",
      """
        create table denomination (
          id bigserial primary key,
          face_value numeric(15, 2) not null unique,
          bundle_size bigint not null,
          batch_size bigint not null,
          reserve_percent numeric(4, 1) not null,
          yearly_growth_percent numeric(4, 1) not null,
          assumed_life_days bigint not null)
        """,
    ),
  ]
}
