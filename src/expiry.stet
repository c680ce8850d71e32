// Releases the hold of a job that its printer never picked up, or has stopped reporting on.
import server/auth
import server/db { Tx }
import ./access
import ./ledger_store

pub fn run() { access.job_expiries().when_due_as_owner(expire) }

// The job's row is locked, and its time has been checked again since.
fn expire(user: auth.Owner, edit tx: Tx, key: Str) {
  id = key.to_int() else panic("a job's id is a number")
  _ = ledger_store.update_job(edit tx, user, id, book => book.expire(id))
}
