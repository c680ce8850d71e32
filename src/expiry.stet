// Releases the hold of a job that its printer never picked up, or has stopped reporting on. Any
// change to its ledger does that too, so this is for the ledgers that nobody changes.
import sql { Row }
import server/auth
import server/db { Tx }
import server/jobs
import server/jobs_sql
import ./access
import ./ledger_store

// A backlog leaves some of the pool for requests, and a copy that dies is soon taken over.
const options = jobs.Options { max_concurrent: 8, lease: 5s }

// A turn is for a whole ledger, so one user's thousands of jobs don't hold up anyone else's, and it
// waits in line for that ledger's lock. It calls no other service, so the last two steps are empty.
pub fn run() {
  jobs_sql.run_due_as_owner(
    "expiry",
    access.quotas_with_overdue_jobs,
    none,
    once_per: "term_id",
    expire,
    (_, _) => {},
    (_, _, _, _) => {},
    options,
    key: "term_id",
  )
}

data InTerm is Row { term_id: Int }

fn expire(user: auth.Owner, edit tx: Tx, quota: InTerm, _was_cut_short: Bool) -> ()? {
  ledger_store.lock_and_expire_term(edit tx, user, quota.term_id)
  none
}
