// A printer's queue as a whole. Whoever adds to one shares its lock, and a recall takes that alone,
// so it misses no job that's on its way in.
//
// Locks are taken in this order: a printer's key, its taps, its queue, a card's user, and then
// ledgers. A job's row is only written under its ledger's lock.
import error
import json { Json }
import server/db { Tx }
import server/http { Request, SignedIn, Staff }
import server/verbs { Verbs }
import ./access { Card, Printer, SignedInPrinter }
import ./ledger_store
import ./taps

// These succeed however often they're repeated, so keeping each key would let a caller fill the
// disk. A tap keeps only its printer's latest keys, in taps.stet.
pub fn add_routes(edit router: http.Router<Text>) {
  router.change("POST /printers/:id/recall", recall_for_staff, key: :ignored)
  router.with(access.for_printers, group => {
    group.change("POST /printer/release", tap, key: :ignored)
    group.change("POST /printer/recall", recall_for_printer, key: :ignored)
  })
}

// This isn't a lock on the printer's row, since those who share one go ahead of whoever is waiting.
// A stream of jobs could then keep a printer from being recalled or deleted.
fn lock_name(printer_id: Int) -> Text { "queue {printer_id}" }

// Call this before adding a job to a queue. The printer then can't be deleted until the commit.
pub fn join(edit tx: Tx, printer_id: Int) {
  tx.execute("select pg_advisory_xact_lock_shared(hashtextextended({lock_name(printer_id)}, 0))")
  printer = tx.find<Printer>(access.printers(), printer_id)
  _ = error.check_field("printer_id", printer, "isn't a printer")
}

// Makes all of the printer's queued jobs wait, and returns their number.
pub fn recall(edit tx: Tx, printer_id: Int) -> Int {
  tx.execute("select pg_advisory_xact_lock(hashtextextended({lock_name(printer_id)}, 0))")
  queued = access.lock_queued_jobs(edit tx, printer_id)
  ledger_store.update_jobs(
    edit tx,
    queued,
    job => job.state is :queued and job.printer_id == some(printer_id),
    (ledger, id) => ledger.recall(id),
  )
}

data Tap is Json { card: Card }
data Released is Json { released: Int }

fn tap(caller: SignedIn<Text>, edit tx: Tx, request: Request, sent: Tap) -> Released {
  printer = access.lock_printer(edit tx, caller)
  released = if request.header_bytes("idempotency-key") is some(key) and not key.is_empty() {
    taps.once(
      edit tx,
      printer,
      key,
      sent.card,
      same => release_waiting(edit same, printer, sent.card),
    )
  } else {
    release_waiting(edit tx, printer, sent.card)
  }

  Released { released }
}

fn release_waiting(edit tx: Tx, printer: SignedInPrinter, card: Card) -> Int {
  join(edit tx, printer.id)
  waiting = access.lock_waiting_jobs(edit tx, printer, card)
  ledger_store.update_jobs(
    edit tx,
    waiting,
    job => job.state is :waiting,
    (ledger, id) => ledger.release(id, printer.id),
  )
}

data Recalled is Json { recalled: Int }

fn recall_for_staff(_: Staff<Text>, edit tx: Tx, id: Int) -> Recalled {
  recalled = recall(edit tx, id)

  // This comes second, since the printer may have been deleted during the wait for its lock.
  _ = error.found(tx.find<Printer>(access.printers(), id))
  Recalled { recalled }
}

fn recall_for_printer(caller: SignedIn<Text>, edit tx: Tx) -> Recalled {
  printer = access.lock_printer(edit tx, caller)
  Recalled { recalled: recall(edit tx, printer.id) }
}
