// One user's quota and jobs for one term, and each change that can be made to them. Nothing here
// reads the database or the clock.
import error
import json { Json }
import maps
import sql { Row }

// A cancelled job costs no pages but is kept, and each change loads all of the term's jobs.
pub const max_jobs = 5_000

pub const max_pages = 1_000_000_000

pub type Pages = Int where 0 <= it <= max_pages
pub type Count = Int where 1 <= it <= 1_000_000
pub type Title = Text where 1 <= it.char_count() <= 200

// ## Jobs

pub table State | is_open: Bool {
  queued        | true
  cancelled     | false
}

pub State is Json, Row

pub data NewJob is Json { printer_id: Int, title: Title, pages: Count, copies: Count = 1 }

// `hold` is what was held for the job when it was sent. It only counts while the job is open.
pub data Job is Json, Row {
  printer_id: Int,
  title: Text,
  pages: Count,
  copies: Count,
  hold: Pages,
  printed: Pages,
  state: State,
  sent_at: Moment,
}

pub fn Job.refund(self) -> Int? {
  if @state.is_open { none } else { @hold - @printed }
}

// ## The ledger

pub data Quota is Row { allowance: Pages, used: Pages = 0, held: Pages = 0 }

pub fn Quota.total(self) -> Int { @allowance }
pub fn Quota.available(self) -> Int { @total() - @used - @held }

pub data Ledger { quota: Quota, jobs: Map<Int, Job> = Map() }

pub fn Ledger.is_sound(self) -> Bool {
  @quota.used + @quota.held <= @quota.allowance
    and @quota.held == maps.sum(@jobs, job => if job.state.is_open { job.hold } else { 0 })
    and @quota.used == maps.sum(@jobs, job => if job.state.is_open { 0 } else { job.printed })
    and every _, job in @jobs { job.printed <= job.hold == job.pages * job.copies }
}

pub fn Ledger.send(edit self, id: Int, new: NewJob, now: Moment) {
  // A job is taken exactly if its pages fit, and they're all held at once.
  claim succeeds
    == (new.pages * new.copies <= (old @quota).available()
      and (old @jobs).size < max_jobs
      and not (old @jobs).has(id))
  claim if succeeds {
    @quota.held == old @quota.held + new.pages * new.copies and @quota.used == old @quota.used
  }

  claim if succeeds {
    @jobs.get(id) is some(job) and job.state is :queued and job.printed == 0
  }

  NewJob { printer_id, title, pages, copies } = new
  (hold, available) = (pages * copies, @quota.available())
  if hold > available {
    fail error.conflict("that needs {hold} pages, and {available} are left", code: "over_quota")
  }

  if @jobs.size >= max_jobs {
    fail error.conflict("a user can send {max_jobs} jobs in a term", code: "too_many_jobs")
  }

  job = Job { printer_id, title, pages, copies, hold, printed: 0, state: :queued, sent_at: now }
  maps.insert(edit @jobs, id, job)
  @quota.held += hold
}

// The one way for a job to end. Its hold is released, and its printed pages are charged.
fn Ledger.close(edit self, id: Int, ending: State) {
  require not ending.is_open, @jobs.get(id) is some(open) and open.state.is_open

  edit job = @jobs[id]
  job.state = ending
  @quota.held -= job.hold
  @quota.used += job.printed
}

// Cancelling twice is harmless, so a client can retry.
pub fn Ledger.cancel(edit self, id: Int) {
  claim if (old @jobs).get(id) is some(job) and job.state is :queued {
    succeeds and @jobs[id] == Job { ..job, state: :cancelled }
  }

  match error.found(@jobs.get(id)).state {
    :queued => @close(id, :cancelled)
    :cancelled => {}
  }
}
