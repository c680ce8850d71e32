// A printer's queue as a whole. Whoever adds to one shares its lock, and a recall takes that alone,
// so it misses no job that's on its way in.
import error
import json { Json }
import server/db { Tx }
import server/http { SignedIn, Staff }
import server/verbs { Verbs }
import ./access { Printer }
import ./ledger_store
import ./locks

// These succeed however often they're repeated, so keeping each key would let a caller fill the
// disk.
pub fn add_routes(edit router: http.Router<Text>) {
  router.change("POST /printers/:id/recall", recall_for_staff, key: :ignored)
  router.with(access.for_printers, group => {
    group.change("POST /printer/recall", recall_for_printer, key: :ignored)
  })
}

// Call this before adding a job to a queue. The printer then can't be deleted until the commit.
pub fn join(edit tx: Tx, printer_id: Int) {
  locks.lock_queue(edit tx, printer_id, :shared)
  printer = tx.find<Printer>(access.printers(), printer_id)
  _ = error.check_field("printer_id", printer, "isn't a printer")
}

// Makes all of the printer's queued jobs wait, and returns their number.
pub fn recall(edit tx: Tx, printer_id: Int) -> Int {
  locks.lock_queue(edit tx, printer_id, :exclusive)
  ledger_store.lock_and_update_jobs(edit tx, :queued_at(printer_id), (ledger, id) => {
    ledger.recall(id)
  })
}

data Recalled is Json { recalled: Int }

fn recall_for_staff(_: Staff<Text>, edit tx: Tx, id: Int) -> Recalled {
  recalled = recall(edit tx, id)

  // This comes second, since the printer may have been deleted during the wait for its lock.
  _ = error.found(tx.find<Printer>(access.printers(), id))
  Recalled { recalled }
}

fn recall_for_printer(caller: SignedIn<Text>, edit tx: Tx) -> Recalled {
  printer = access.lock_printer(edit tx, caller)
  Recalled { recalled: recall(edit tx, printer.id) }
}
