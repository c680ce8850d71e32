// The tables.
import server/api_keys_sql
import server/db
import server/idempotency_sql
import server/jobs_sql
import server/members_sql
import server/session_sql

pub type Migrations {}

// At startup the server runs any of these that it hasn't run before. To change a table, add a step
// at the end, and never edit one that has run.
pub Migrations is db.Schema {
  steps = [
    db.app_id("9e0bf8a8fd8d5469"),
    idempotency_sql.create_table,
    members_sql.create_table,
    session_sql.create_table,
    db.step(
      "create_print_user",
      """
        create table print_user (
          id text primary key references st_member,
          kind text not null check (kind in ('student', 'staff')))
        """,
    ),
    members_sql.create_reset_table,
    jobs_sql.create_calls_table,
    db.step(
      "create_term",
      """
        create table term (
          id bigserial primary key,
          name text not null,
          starts_at timestamptz not null,
          ends_at timestamptz not null,
          student_pages bigint not null,
          staff_pages bigint not null,
          check (starts_at < ends_at),
          constraint one_term_at_a_time exclude using gist (tstzrange(starts_at, ends_at) with &&))
        """,
    ),
    api_keys_sql.create_table,
    db.step(
      "create_printer",
      """
        create table printer (
          id bigserial primary key,
          name text not null,
          is_retired boolean not null default false);
        create unique index printer_by_name on printer (name) where not is_retired
        """,
    ),
  ]
}
