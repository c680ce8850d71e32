// A user's side of a print job.
import error
import format { Flat }
import json { Json }
import server/db { Tx }
import server/db_group
import server/http { Created, SignedIn }
import server/row_ids { Id }
import server/verbs { Verbs }
import ./access { Jobs, Printer }
import ./ledger { Job, NewJob }
import ./ledger_store
import ./terms

pub fn add_routes(edit router: http.Router<Text>) { router.change("POST /jobs", send) }

pub data JobView is Json { id: Id<Jobs>, term_id: Int, job: Flat<Job> }

fn send(user: SignedIn<Text>, edit tx: Tx, new: NewJob) -> Created<JobView> {
  printer = tx.find<Printer>(access.printers(), new.printer_id)
  _ = error.check_field("printer_id", printer, "isn't a printer")
  now = Clock.now()
  term = terms.running_at(edit tx, now)
  id = db_group.next_id(edit tx, "print_job (id)")
  saved = ledger_store.update_term(edit tx, user.owner(), term, book => book.send(id, new, now))
  Created(JobView { id: Id(id), term_id: term.id.value, job: Flat(saved.jobs[id]) })
}
