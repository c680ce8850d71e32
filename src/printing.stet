// A printer's side of a print job.
import server/db { Page, Tx }
import server/http { SignedIn }
import server/verbs { Verbs }
import ./access
import ./jobs { JobView, Paging }
import ./ledger { Report }
import ./ledger_store { StoredJob }

pub fn add_routes(edit router: http.Router<Text>) {
  router.with(access.for_printers, group => {
    group.read("GET /printer/jobs", list_open_jobs)

    // These are safe to repeat, and a repeat has to show whether the job has since been cancelled.
    group.change("POST /printer/jobs/:id/pickup", pick_up, key: :ignored)
    group.change("POST /printer/jobs/:id/report", report, key: :ignored)
  })
}

fn list_open_jobs(caller: SignedIn<Text>, paging: Paging) -> Page<JobView> {
  rows = access.jobs_at(access.signed_in_printer(caller))
  open = rows.where("state in ('queued', 'printing', 'cancelling')")
  jobs.view_page(db.page<StoredJob>(open, "id", paging.page()))
}

fn pick_up(caller: SignedIn<Text>, edit tx: Tx, id: Int) -> JobView {
  printer = access.lock_printer(edit tx, caller)
  owner = access.job_owner_at(edit tx, printer, id)
  saved = ledger_store.lock_and_update_job(edit tx, owner, id, (ledger, now) => {
    ledger.pick_up(id, printer.id, now)
  })

  jobs.view(saved)
}

fn report(caller: SignedIn<Text>, edit tx: Tx, id: Int, sent: Report) -> JobView {
  printer = access.lock_printer(edit tx, caller)
  owner = access.job_owner_at(edit tx, printer, id)
  saved = ledger_store.lock_and_update_job(edit tx, owner, id, (ledger, now) => {
    ledger.report(id, printer.id, sent, now)
  })

  jobs.view(saved)
}
