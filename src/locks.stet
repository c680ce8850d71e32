// A transaction keeps each lock until it ends. It takes any that it needs in this order, so that no
// two can deadlock:
// 1. A printer's key, in `access.lock_printer`.
// 2. That printer's remembered taps, in `lock_taps`.
// 3. A printer's queue, in `lock_queue`.
// 4. A card's user, in `taps.lock_user_with`.
// 5. Ledgers, in ledger_store.stet. A job's row is only written under its ledger's lock.
import server/db { Tx }

pub type Mode = shared | exclusive

// Every running copy has to use the same names.
fn lock_by_name(edit tx: Tx, name: Str, mode: Mode) {
  match mode {
    :shared => tx.execute("select pg_advisory_xact_lock_shared(hashtextextended({name}, 0))")
    :exclusive => tx.execute("select pg_advisory_xact_lock(hashtextextended({name}, 0))")
  }
}

pub fn lock_taps(edit tx: Tx, printer_id: Int) {
  lock_by_name(edit tx, "taps {printer_id}", :exclusive)
}

// This isn't a lock on the printer's row, since those who share one go ahead of whoever is waiting.
// A stream of jobs could then keep a printer from being recalled or deleted.
pub fn lock_queue(edit tx: Tx, printer_id: Int, mode: Mode) {
  lock_by_name(edit tx, "queue {printer_id}", mode)
}
