// Loads and saves a ledger, under its lock. In between, each change goes through ledger_rules.stet.
import error
import sql { Row }
import server/auth
import server/db { Tx }
import server/db_group
import server/row
import ./access { LockedJobs, Term }
import ./ledger { Job, Ledger }
import ./ledger_rules
import ./terms

fn key_of(user: auth.Owner, term_id: Int) -> db_group.Key {
  db_group.owned_tables(access.writable_quotas(user))
    .with_table(access.writable_jobs(user))
    .with_table(access.writable_grants(user))
    .key(["{term_id}"])
}

// Call this once the ledger is locked. Every copy then goes by one clock, and a change can't find a
// job in time after an earlier one has found it overdue.
fn current_time(edit tx: Tx) -> Moment { row.required(tx.one<Moment>("select clock_timestamp()")) }

fn update(
  edit tx: Tx,
  user: auth.Owner,
  term_id: Int,
  change: pure fn(edit Ledger, Moment) fails error.Error,
) -> Ledger {
  // The group has a lock of its own, but the time can't be read between that and the change.
  tx.execute(
    "select 1 from {access.writable_quotas(user)} where term_id = {term_id} for no key update"
  )
  now = current_time(edit tx)
  (_, saved) = db_group.update(
    edit tx,
    key_of(user, term_id),
    Ledger.empty(),
    Ledger.tables,
    Ledger.is_sound,
    ledger => ledger_rules.apply(edit ledger, now, change),
  )
  saved
}

// Changes the user's ledger for this term, and starts it if this is its first change.
pub fn update_term(
  edit tx: Tx,
  user: auth.Owner,
  term: Term,
  change: pure fn(edit Ledger, Moment) fails error.Error,
) -> Ledger {
  allowance = terms.allowance(edit tx, user, term)
  tx.execute("""
    insert into {access.writable_quotas(user)} (term_id, allowance) values ({term.id}, {allowance})
    on conflict (user_id, term_id) do nothing
    """)
  update(edit tx, user, term.id.value, change)
}

// Ends the user's overdue jobs for this term, as any other change would.
pub fn expire_term(edit tx: Tx, user: auth.Owner, term_id: Int) {
  _ = update(edit tx, user, term_id, (_, _) => {})
}

pub data StoredJob is Row { id: Int, term_id: Int, job: Job }

// Changes the ledger that has this job of the user's, and returns the job as it then is.
pub fn update_job(
  edit tx: Tx,
  user: auth.Owner,
  id: Int,
  change: pure fn(edit Ledger, Moment) fails error.Error,
) -> StoredJob {
  term_id = error.found(tx.find<StoredJob>(access.jobs(user), id)).term_id
  StoredJob { id, term_id, job: update(edit tx, user, term_id, change).jobs[id] }
}

// Makes a change to each of these jobs that `is_wanted` still picks, whichever ledgers they're in,
// and returns their number.
pub fn update_jobs(
  edit tx: Tx,
  locked: [LockedJobs],
  is_wanted: pure fn(Job) -> Bool,
  change: pure fn(edit Ledger, Int) fails error.Error,
) -> Int {
  now = current_time(edit tx)
  items = locked.map(jobs => (key_of(jobs.user, jobs.term_id), jobs.ids))
  counts = db_group.update_each(
    edit tx,
    items,
    Ledger.empty(),
    (ledger, groups, (key, _)) => groups.add(key, edit ledger, Ledger.tables, Ledger.is_sound),
    (ledger, (_, ids)) => ledger_rules.apply_to_jobs(edit ledger, now, ids, is_wanted, change),
  )
  counts.sum()
}
