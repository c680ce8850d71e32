// Locks a ledger, loads it, makes a change by way of ledger_rules.stet, and saves it. A ledger's
// lock is its quota's row, and no caller needs to take that first.
import error
import sql { Row }
import server/auth
import server/db { Tx }
import server/db_group
import server/row
import ./access { JobsToMove, Term }
import ./ledger { Job, Ledger }
import ./ledger_rules
import ./terms

// ## Locking

// `db_group` has a lock of its own, but the time can't be read between that and the change.
fn lock_ledger(edit tx: Tx, user: auth.Owner, term_id: Int) {
  tx.execute(
    "select 1 from {access.writable_quotas(user)} where term_id = {term_id} for no key update"
  )
}

data JobsInLedger is Row { user_id: Text, term_id: Int, ids: List<Int> }

// Locks each ledger that has any of these jobs, in order, so that two callers can't deadlock.
fn lock_ledgers_with(edit tx: Tx, which: JobsToMove) -> List<JobsInLedger> {
  jobs = access.jobs_to_move(which)
  tx.all<JobsInLedger>("""
    select user_id, term_id, ids
    from {access.all_quotas()}
    join (select user_id, term_id, array_agg(id) as ids from {jobs} group by user_id, term_id) found
      using (user_id, term_id)
    order by user_id, term_id for no key update of quota
    """)
}

// Call this once the ledger is locked. Every copy then goes by one clock, and a change can't find a
// job in time after an earlier one has found it overdue.
fn current_time(edit tx: Tx) -> Moment { row.required(tx.one<Moment>("select clock_timestamp()")) }

// ## Changing

fn key_of(user: auth.Owner, term_id: Int) -> db_group.Key {
  db_group.owned_tables(access.writable_quotas(user))
    .with_table(access.writable_jobs(user))
    .with_table(access.writable_grants(user))
    .key(["{term_id}"])
}

fn lock_and_update(
  edit tx: Tx,
  user: auth.Owner,
  term_id: Int,
  change: pure fn(edit Ledger, Moment) fails error.Error,
) -> Ledger {
  lock_ledger(edit tx, user, term_id)
  now = current_time(edit tx)
  (_, saved) = db_group.update(
    edit tx,
    key_of(user, term_id),
    Ledger.empty(),
    Ledger.tables,
    Ledger.is_sound,
    ledger => ledger_rules.apply(edit ledger, now, change),
  )
  saved
}

// Changes the user's ledger for this term, and starts it if this is its first change.
pub fn lock_and_update_term(
  edit tx: Tx,
  user: auth.Owner,
  term: Term,
  change: pure fn(edit Ledger, Moment) fails error.Error,
) -> Ledger {
  allowance = terms.allowance(edit tx, user, term)
  tx.execute("""
    insert into {access.writable_quotas(user)} (term_id, allowance) values ({term.id}, {allowance})
    on conflict (user_id, term_id) do nothing
    """)
  lock_and_update(edit tx, user, term.id.value, change)
}

// Ends the user's overdue jobs for this term, as any other change would.
pub fn lock_and_expire_term(edit tx: Tx, user: auth.Owner, term_id: Int) {
  _ = lock_and_update(edit tx, user, term_id, (_, _) => {})
}

pub data StoredJob is Row { id: Int, term_id: Int, job: Job }

// Changes the ledger that has this job of the user's, and returns the job as it then is.
pub fn lock_and_update_job(
  edit tx: Tx,
  user: auth.Owner,
  id: Int,
  change: pure fn(edit Ledger, Moment) fails error.Error,
) -> StoredJob {
  term_id = error.found(tx.find<StoredJob>(access.jobs(user), id)).term_id
  StoredJob { id, term_id, job: lock_and_update(edit tx, user, term_id, change).jobs[id] }
}

// A job that was found may have moved or ended during the wait for its ledger's lock.
fn is_still_among(which: JobsToMove, job: Job) -> Bool {
  match which {
    :waiting_for(_) => job.state is :waiting
    :queued_at(printer_id) => job.state is :queued and job.printer_id == some(printer_id)
  }
}

// Changes each of these jobs, whichever ledgers they're in, and returns their number.
pub fn lock_and_update_jobs(
  edit tx: Tx,
  which: JobsToMove,
  change: pure fn(edit Ledger, Int) fails error.Error,
) -> Int {
  locked = lock_ledgers_with(edit tx, which)
  now = current_time(edit tx)
  items = locked.map(row => (key_of(access.owner_of_quota(row.user_id), row.term_id), row.ids))
  counts = db_group.update_each(
    edit tx,
    items,
    Ledger.empty(),
    (ledger, groups, (key, _)) => groups.add(key, edit ledger, Ledger.tables, Ledger.is_sound),
    (ledger, (_, ids)) => {
      ledger_rules.apply_to_jobs(edit ledger, now, ids, job => is_still_among(which, job), change)
    },
  )
  counts.sum()
}
