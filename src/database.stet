// The tables.
import server/db
import server/idempotency_sql

pub type Migrations {}

// At startup the server runs any of these that it hasn't run before. To change a table, add a step
// at the end, and never edit one that has run.
pub Migrations is db.Schema {
  steps = [
    // Another app has another id, so neither starts on the other's database.
    db.app_id("652fd3156dd5da0c"),
    idempotency_sql.create_table,
    db.step(
      "create_account",
      """
        create table account (
          id bigserial primary key,
          name text not null,
          role text not null check (role in ('reseller', 'manager')),
          token_hash bytea unique);
        insert into account (name, role) values ('admin', 'manager')
        """,
    ),
    db.step(
      "create_product_line",
      "create table product_line (id bigserial primary key, name text not null unique)",
    ),
    db.step(
      "create_company_and_site",
      """
        create table company (
          id bigserial primary key,
          name text not null,
          parent_id bigint references company check (parent_id <> id));
        create index company_by_parent on company (parent_id, id);
        create table site (
          id bigserial primary key,
          name text not null,
          company_id bigint not null references company);
        create index site_by_company on site (company_id, id)
        """,
    ),
  ]
}
