// The tables.
import server/api_keys_sql
import server/db
import server/db_group
import server/db_rules
import server/idempotency_sql
import server/jobs_sql
import server/members_sql
import server/session_sql

pub type Migrations {}

// At startup the server runs any of these that it hasn't run before. To change a table, add a step
// at the end, and never edit one that has run.
pub Migrations is db.Schema {
  steps = [
    db.app_id("9e0bf8a8fd8d5469"),
    idempotency_sql.create_table,
    members_sql.create_table,
    session_sql.create_table,
    db.step(
      "create_print_user",
      """
        create table print_user (
          id text primary key references st_member,
          kind text not null check (kind in ('student', 'staff')))
        """,
    ),
    members_sql.create_reset_table,
    jobs_sql.create_calls_table,
    db.step(
      "create_term",
      """
        create table term (
          id bigserial primary key,
          name text not null,
          starts_at timestamptz not null,
          ends_at timestamptz not null,
          student_pages bigint not null,
          staff_pages bigint not null,
          check (starts_at < ends_at),
          constraint one_term_at_a_time exclude using gist (tstzrange(starts_at, ends_at) with &&))
        """,
    ),
    api_keys_sql.create_table,
    db.step(
      "create_printer",
      """
        create table printer (
          id bigserial primary key,
          name text not null,
          is_retired boolean not null default false);
        create unique index printer_by_name on printer (name) where not is_retired
        """,
    ),
    db_group.create_table,
    db.step(
      "create_quota",
      """
        create table quota (
          user_id text not null references print_user,
          term_id bigint not null references term,
          allowance bigint not null,
          used bigint not null default 0 check (used >= 0),
          held bigint not null default 0 check (held >= 0),
          primary key (user_id, term_id),
          constraint within_quota check (used + held <= allowance));
        create index quota_by_term on quota (term_id)
        """,
    ),
    db.step(
      "create_print_job",
      """
        create table print_job (
          id bigserial primary key,
          user_id text not null,
          term_id bigint not null,
          printer_id bigint not null references printer,
          title text not null,
          pages bigint not null,
          copies bigint not null,
          hold bigint not null check (hold = pages * copies),
          printed bigint not null check (printed between 0 and hold),
          state text not null,
          sent_at timestamptz not null,
          foreign key (user_id, term_id) references quota);
        create index print_job_by_quota on print_job (user_id, term_id, id)
        """,
    ),
    db.step("index_print_job_by_user", "create index print_job_by_user on print_job (user_id, id)"),
    db.step(
      "add_printing",
      """
        alter table print_job add column overrun bigint not null default 0;
        create index print_job_by_printer on print_job (printer_id, id)
          where state in ('queued', 'printing', 'cancelling')
        """,
    ),
    db.step(
      "add_expiry",
      """
        alter table print_job add column expires_at timestamptz;
        update print_job set expires_at = now() + interval '24 hours'
          where state in ('queued', 'printing', 'cancelling');
        create index print_job_by_expiry on print_job (expires_at, id) where expires_at is not null
        """,
    ),
    db.step(
      "create_page_grant",
      """
        create table page_grant (
          id bigserial primary key,
          user_id text not null,
          term_id bigint not null,
          pages bigint not null check (pages > 0),
          reason text not null,
          granted_by text not null,
          granted_at timestamptz not null,
          foreign key (user_id, term_id) references quota);
        create index page_grant_by_quota on page_grant (user_id, term_id, id);
        alter table quota
          add column granted bigint not null default 0,
          drop constraint within_quota,
          add constraint within_quota check (used + held <= allowance + granted)
        """,
    ),

    // The proofs in ledger_rules.stet don't cover a migration, an operator or a lost lock, so the
    // database checks the main rules too. Earlier builds keep them all, so it's safe to go back.
    db.step(
      "check_job_state",
      """
        alter table print_job
          add constraint known_state check (state in
            ('queued', 'printing', 'cancelling', 'completed', 'stopped', 'cancelled', 'expired')),
          add constraint open_jobs_expire check (
            (state in ('queued', 'printing', 'cancelling')) = (expires_at is not null))
        """,
    ).ignorable(),
    db_rules.always(
      "held_adds_up",
      "quota",
      """
        held = (select coalesce(sum(hold), 0) from print_job
          where user_id = quota.user_id and term_id = quota.term_id
            and state in ('queued', 'printing', 'cancelling'))
        """,
    ).ignorable(),
    db_rules.always(
      "used_adds_up",
      "quota",
      """
        used = (select coalesce(sum(printed), 0) from print_job
          where user_id = quota.user_id and term_id = quota.term_id
            and state not in ('queued', 'printing', 'cancelling'))
        """,
    ).ignorable(),
    db_rules.always(
      "granted_adds_up",
      "quota",
      """
        granted = (select coalesce(sum(pages), 0) from page_grant
          where user_id = quota.user_id and term_id = quota.term_id)
        """,
    ).ignorable(),
    db_rules.on_update("allowance_is_fixed", "quota", "new.allowance = old.allowance").ignorable(),
    db_rules.on_update(
      "ended_job_is_final",
      "print_job",
      "old.state in ('queued', 'printing', 'cancelling')",
    ).ignorable(),
    db_rules.on_update(
      "job_keeps_its_pages",
      "print_job",
      """
        new.user_id = old.user_id and new.term_id = old.term_id and new.printer_id = old.printer_id
          and new.hold = old.hold and new.printed >= old.printed
        """,
    ).ignorable(),
    db_rules.on_delete("job_is_kept", "print_job", "false").ignorable(),
    db_rules.on_update("grant_is_final", "page_grant", "false").ignorable(),
    db_rules.on_delete("grant_is_kept", "page_grant", "false").ignorable(),

    // An earlier build can't read a waiting job, or change any quota that has one.
    db.step(
      "add_waiting",
      """
        alter table print_job
          alter column printer_id drop not null,
          drop constraint known_state,
          add constraint known_state check (state in ('waiting', 'queued', 'printing', 'cancelling',
            'completed', 'stopped', 'cancelled', 'expired')),
          drop constraint open_jobs_expire,
          add constraint open_jobs_expire check (
            (state in ('waiting', 'queued', 'printing', 'cancelling')) = (expires_at is not null)),
          add constraint waits_without_printer check (
            state in ('cancelled', 'expired') or (state = 'waiting') = (printer_id is null))
        """,
    ).block_rollback(),

    // These rules take over from those that didn't count a waiting job as open, or let one move.
    db_rules.always(
      "held_adds_up_2",
      "quota",
      """
        held = (select coalesce(sum(hold), 0) from print_job
          where user_id = quota.user_id and term_id = quota.term_id
            and state in ('waiting', 'queued', 'printing', 'cancelling'))
        """,
    ),
    db_rules.always(
      "used_adds_up_2",
      "quota",
      """
        used = (select coalesce(sum(printed), 0) from print_job
          where user_id = quota.user_id and term_id = quota.term_id
            and state not in ('waiting', 'queued', 'printing', 'cancelling'))
        """,
    ),
    db_rules.on_update(
      "ended_job_is_final_2",
      "print_job",
      "old.state in ('waiting', 'queued', 'printing', 'cancelling')",
    ),
    db_rules.on_update(
      "job_keeps_its_pages_2",
      "print_job",
      """
        new.user_id = old.user_id and new.term_id = old.term_id
          and new.hold = old.hold and new.printed >= old.printed
        """,
    ),
    db_rules.on_update(
      "job_moves_only_until_begun",
      "print_job",
      """
        case when new.state in ('waiting', 'queued')
          then old.state in ('waiting', 'queued')
            and (new.printer_id is not distinct from old.printer_id or new.expires_at = old.expires_at)
          else new.printer_id is not distinct from old.printer_id end
        """,
    ),
    db_rules.drop("held_adds_up"),
    db_rules.drop("used_adds_up"),
    db_rules.drop("ended_job_is_final"),
    db_rules.drop("job_keeps_its_pages"),
    db.step(
      "add_card",
      """
        alter table print_user add column card text;
        create unique index print_user_by_card on print_user (card) where card is not null
        """,
    ),

    // These take over from the rule that fixed a job's hold, which is always its pages × copies.
    // The last build keeps them too, so it's safe to go back.
    db_rules.on_update(
      "job_keeps_its_pages_3",
      "print_job",
      """
        new.user_id = old.user_id and new.term_id = old.term_id
          and new.pages = old.pages and new.printed >= old.printed
        """,
    ).ignorable(),
    db_rules.on_update(
      "copies_change_only_until_begun",
      "print_job",
      """
        new.copies = old.copies
          or (old.state in ('waiting', 'queued') and new.state = old.state
            and new.printer_id is not distinct from old.printer_id and new.expires_at = old.expires_at)
        """,
    ).ignorable(),
    db_rules.drop("job_keeps_its_pages_2").ignorable(),
    db.step(
      "create_tap",
      """
        create table tap (
          id bigserial primary key,
          printer_id bigint not null references printer,
          key_hash bytea not null,
          card_hash bytea not null,
          released bigint not null,
          tapped_at timestamptz not null);
        create index tap_by_printer on tap (printer_id, id)
        """,
    ).ignorable(),
  ]
}
