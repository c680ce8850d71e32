// Releases the hold of a job that its printer never picked up, or has stopped reporting on.
import server/auth
import server/db { Tx }
import server/row
import ./access
import ./ledger_store

pub fn run() { access.job_expiries().when_due_as_owner(expire) }

// The job's row is locked, and its time has been checked again since.
fn expire(user: auth.Owner, edit tx: Tx, key: Str) {
  id = key.to_int() else panic("a job's id is a number")

  // It's the database's clock that found the job due, and this server's may be behind that.
  now = row.required(tx.one<Moment>("select now()"))
  _ = ledger_store.update_job(edit tx, user, id, now, (book, at) => book.expire(id, at))
}
