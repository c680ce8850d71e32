// A user's side of a print job.
import error
import format { Flat }
import json { Json }
import server/auth
import server/db { Page, Tx }
import server/db_group
import server/http { Created, MaybeStaff, SignedIn, Staff }
import server/owned
import server/row_ids { Id }
import server/verbs { Verbs }
import ./access { Jobs }
import ./ledger { Count, Job, NewJob, State }
import ./ledger_store { StoredJob }
import ./queues
import ./terms

pub fn add_routes(edit router: http.Router<Text>) {
  router.change("POST /jobs", send)
  router.query("GET /jobs", list_own_jobs)
  router.query("GET /users/:id/jobs", list_users_jobs)
  router.query("GET /jobs/:id", show_job)

  // These succeed however often they're repeated, so keeping each key would let a user fill the
  // disk.
  router.change("POST /jobs/:id/cancel", cancel, key: :ignored)
  router.change("POST /jobs/:id/release", release, key: :ignored)
  router.change("PATCH /jobs/:id", set_copies, key: :ignored)
}

pub data JobView is Json {
  id: Id<Jobs>,
  term_id: Int,
  printer_id: Int??,
  job: Flat<Job>,
  refund: Int?,
}

pub fn view(stored: StoredJob) -> JobView {
  StoredJob { id, term_id, job } = stored
  JobView {
    id: Id(id),
    term_id,
    printer_id: some(job.printer_id),
    job: Flat(job),
    refund: job.refund(),
  }
}

pub fn view_page(page: Page<StoredJob>) -> Page<JobView> {
  Page { items: page.items.map(view), next: page.next }
}

fn send(user: SignedIn<Text>, edit tx: Tx, new: NewJob) -> Created<JobView> {
  if new.printer_id is some(printer_id) { queues.join(edit tx, printer_id) }
  term = terms.running(edit tx)
  id = db_group.next_id(edit tx, "print_job (id)")
  saved = ledger_store.lock_and_update_term(edit tx, user.owner(), term, (ledger, now) => {
    ledger.send(id, new, now)
  })

  Created(view(StoredJob { id, term_id: term.id.value, job: saved.jobs[id] }))
}

pub type Paging = owned.Wanted<100>

data InState is http.Query { state: State? }

fn list_jobs(edit tx: Tx, user: auth.Owner, wanted: InState, paging: Paging) -> Page<JobView> {
  var rows = access.jobs(user)
  if wanted.state is some(state) { rows = rows.where("state = {state}") }
  view_page(tx.page<StoredJob>(rows, "id desc", paging.page()))
}

fn list_own_jobs(
  user: SignedIn<Text>,
  edit tx: Tx,
  wanted: InState,
  paging: Paging,
) -> Page<JobView> {
  list_jobs(edit tx, user.owner(), wanted, paging)
}

fn list_users_jobs(
  staff: Staff<Text>,
  edit tx: Tx,
  id: Str,
  wanted: InState,
  paging: Paging,
) -> Page<JobView> {
  user = access.user_for_staff(edit tx, staff, id)
  list_jobs(edit tx, user, wanted, paging)
}

fn show_job(user: MaybeStaff<Text>, edit tx: Tx, id: Int) -> JobView {
  owner = access.job_owner(edit tx, user, id)
  view(error.found(tx.find<StoredJob>(access.jobs(owner), id)))
}

fn cancel(user: MaybeStaff<Text>, edit tx: Tx, id: Int) -> JobView {
  owner = access.job_owner(edit tx, user, id)
  view(ledger_store.lock_and_update_job(edit tx, owner, id, (ledger, _) => ledger.cancel(id)))
}

// The job's user, who has to be the caller. The help desk can see anyone's job, so they get 403
// where other users get 404.
fn owner_if_caller(
  edit tx: Tx,
  user: MaybeStaff<Text>,
  id: Int,
  refusal: error.Sentence,
) -> auth.Owner {
  owner = access.job_owner(edit tx, user, id)
  _ = error.found(tx.find<StoredJob>(access.jobs(owner), id))
  if owner.id != user.caller.id { fail error.forbidden(refusal) }
  owner
}

data Destination is Json { printer_id: Int }

fn release(user: MaybeStaff<Text>, edit tx: Tx, id: Int, to: Destination) -> JobView {
  // Whoever chooses the printer can read the pages, so nobody does that for someone else.
  claim before ledger_store.lock_and_update_job(_, owner, _, _) { owner.id == user.caller.id }

  owner = owner_if_caller(edit tx, user, id, "only its user can release a job")
  queues.join(edit tx, to.printer_id)
  saved = ledger_store.lock_and_update_job(edit tx, owner, id, (ledger, _) => {
    ledger.release(id, to.printer_id)
  })

  view(saved)
}

data JobChanges is Json { copies: Count }

fn set_copies(user: MaybeStaff<Text>, edit tx: Tx, id: Int, changes: JobChanges) -> JobView {
  // More copies spend the user's pages, so nobody changes them for someone else.
  claim before ledger_store.lock_and_update_job(_, owner, _, _) { owner.id == user.caller.id }

  owner = owner_if_caller(edit tx, user, id, "only its user can change a job's copies")
  saved = ledger_store.lock_and_update_job(edit tx, owner, id, (ledger, _) => {
    ledger.set_copies(id, changes.copies)
  })

  view(saved)
}
