// The tables. `stet test` checks every statement in the program against them.
import server/db
import server/idempotency_sql

pub type Migrations {}

// At startup the server runs any of these that it hasn't run before. To change a table, add a step
// at the end, and never edit one that has run. For a rule that spans rows, such as a total, add a
// step from server/db_rules (`stet doc SQL-RULES.checked`).
pub Migrations is db.Schema {
  steps = [
    // Another app has another id, so neither starts on the other's database. Only change it if you
    // copy this project to begin a new app.
    db.app_id("b82b7a886eb493af"),
    idempotency_sql.create_table,
    db.step(
      "create_account",
      """
        create table account (
          id bigserial primary key,
          name text not null,
          role text not null check (role in ('employee', 'payroll')),
          token_hash bytea unique);
        insert into account (name, role) values ('admin', 'payroll')
        """,
    ),
    db.step(
      "create_department",
      "create table department (id bigserial primary key, name text not null unique)",
    ),
    db.step(
      "create_supervisor",
      """
        create table supervisor (
          department_id bigint not null references department,
          account_id bigint not null references account,
          primary key (account_id, department_id));
        create index supervisor_by_department on supervisor (department_id)
        """,
    ),
  ]
}
