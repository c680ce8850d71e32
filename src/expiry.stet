// Releases the hold of a job that its printer never picked up, or has stopped reporting on. Any
// change to its ledger does that too, so this is for the ledgers that nobody changes.
import sql { Row }
import server/auth
import server/db { Tx }
import server/jobs
import server/jobs_sql
import ./access
import ./ledger_store

// A backlog leaves some of the pool for requests, and a copy that dies is soon taken over.
const options = jobs.Options { max_concurrent: 8, lease: 5s }

// A turn is for a whole ledger, so one user's thousands of jobs don't hold up anyone else's, and it
// waits in line for that ledger's lock. It calls no other service, so `call` and `save` are empty.
pub fn run() {
  jobs_sql.run_due_as_owner(
    "expiry",
    access.quotas_with_overdue_jobs,

    // A quota has no column for a time. Those rows are only the overdue ones, so all are due now.
    due: none,

    // The library needs a column that tells a row's calls apart. We make none, so any will do.
    once_per: "term_id",
    begin: expire,
    call: (_, _) => {},
    save: (_, _, _, _) => {},
    options: options,

    // A quota has no id. Its user is its owner, and its term tells it from their others.
    key: "term_id",
  )
}

data InTerm is Row { term_id: Int }

// Returning none tells the library that the row has been dealt with, and needs no call.
fn expire(user: auth.Owner, edit tx: Tx, quota: InTerm, _was_cut_short: Bool) -> ()? {
  ledger_store.lock_and_expire_term(edit tx, user, quota.term_id)
  none
}
