// One user's quota, jobs and grants for one term, and each change that can be made to them. Nothing
// here reads the database or the clock.
import error
import json { Json }
import maps
import sql { Row }
import server/db_group

// A cancelled job costs no pages but is kept, and each change loads all of the term's jobs.
pub const max_jobs = 5_000

// How long a job waits to be picked up, and then for each report of a new page.
pub const patience = 24h

pub const max_pages = 1_000_000_000

pub type Pages = Int where 0 <= it <= max_pages
pub type Count = Int where 1 <= it <= 1_000_000
pub type Title = Text where 1 <= it.char_count() <= 200

// ## Jobs

// A job is `waiting` while it has no printer. It's `cancelling` if its user has cancelled it and
// its printer has yet to say how far it got. It's `stopped` if its printer gave up partway, as
// after a jam, and `expired` if it wasn't picked up or its printer went silent.
pub table State | is_open: Bool {
  waiting       | true
  queued        | true
  printing      | true
  cancelling    | true
  completed     | false
  stopped       | false
  cancelled     | false
  expired       | false
}

pub State is Json, Row

// The other claims go by this column, so it has one of its own.
claim every state: State {
  state.is_open == (state is :waiting | :queued | :printing | :cancelling)
}

pub data NewJob is Json { printer_id: Int?, title: Title, pages: Count, copies: Count = 1 }

// `hold` is the job's pages × copies. It only counts against the quota while the job is open.
// `overrun` is the pages that came out beyond the hold. They aren't in `printed`, and aren't
// charged.
pub data Job is Row {
  printer_id: Int? = none,
  title: Text,
  pages: Count,
  copies: Count,
  hold: Pages,
  printed: Pages,
  overrun: Pages = 0,
  state: State,
  sent_at: Moment,
  expires_at: Moment?,
}

// A reply leaves out any field that's none, so `JobView` has the printer, to show it as null.
pub Job is Json { skip printer_id }

pub fn Job.refund(self) -> Int? {
  if @state.is_open { none } else { @hold - @printed }
}

fn Job.is_at(self, printer_id: Int) -> Bool {
  @state is not :waiting and @printer_id == some(printer_id)
}

fn Job.begin(edit self, now: Moment) {
  @state = :printing
  @expires_at = now + patience
}

fn begun() -> error.Error {
  error.conflict("a printer has begun that job", code: "begun")
}

fn ended() -> error.Error { error.conflict("that job has ended", code: "ended") }

// ## The ledger

pub data Quota is Row { allowance: Pages, granted: Pages = 0, used: Pages = 0, held: Pages = 0 }

pub fn Quota.total(self) -> Int { @allowance + @granted }

pub fn Quota.available(self) -> Int {
  // Each page of the quota is used, held or available.
  claim @used + @held + result == @allowance + @granted

  @total() - @used - @held
}

pub data Grant is Json, Row { pages: Count, reason: Text, granted_by: Text, granted_at: Moment }

// Other modules can only change it by its methods, so their claims can't be sidestepped.
pub type Ledger {
  pub readonly quota: Quota,
  pub readonly jobs: Map<Int, Job> = Map(),
  pub readonly grants: Map<Int, Grant> = Map(),
}

pub Ledger is Equal

pub fn Ledger.empty() -> Ledger { Ledger { quota: Quota { allowance: 0 } } }

pub fn Ledger.tables(edit self, edit all: db_group.Tables) {
  all.required_row("quota (user_id, term_id)", edit @quota)
  all.rows("print_job (user_id, term_id, id)", edit @jobs)
  all.rows("page_grant (user_id, term_id, id)", edit @grants)
}

pub fn Ledger.is_sound(self) -> Bool {
  @quota.used + @quota.held <= @quota.allowance + @quota.granted
    and @quota.granted == maps.sum(@grants, grant => grant.pages)
    and @quota.held == maps.sum(@jobs, job => if job.state.is_open { job.hold } else { 0 })
    and @quota.used == maps.sum(@jobs, job => if job.state.is_open { 0 } else { job.printed })
    and every _, job in @jobs { job.printed <= job.hold == job.pages * job.copies }
    and every _, job in @jobs { job.state.is_open == (job.expires_at is not none) }
    and every _, job in @jobs { job.state is not :waiting | :queued or job.printed == 0 }
}

pub fn Ledger.grant(edit self, id: Int, grant: Grant) {
  claim succeeds == ((old @quota).total() + grant.pages <= max_pages and not (old @grants).has(id))
  claim if succeeds { @quota.available() == (old @quota).available() + grant.pages }
  claim identical(@jobs, old @jobs)

  if @quota.total() + grant.pages > max_pages {
    fail error.conflict("a quota can't be over {max_pages} pages", code: "quota_too_large")
  }

  maps.insert(edit @grants, id, grant)
  @quota.granted += grant.pages
}

pub fn Ledger.send(edit self, id: Int, new: NewJob, now: Moment) {
  // A job is taken exactly if its pages fit, and they're all held at once.
  claim succeeds
    == (new.pages * new.copies <= (old @quota).available()
      and (old @jobs).size < 5_000
      and not (old @jobs).has(id))
  claim if succeeds {
    @quota.held == old @quota.held + new.pages * new.copies and @quota.used == old @quota.used
  }

  claim if succeeds {
    @jobs.get(id) is some(job)
      and job.state == (if new.printer_id is none { State.waiting } else { :queued })
      and job.printed == 0
      and (job.printer_id, job.pages, job.copies) == (new.printer_id, new.pages, new.copies)
  }

  claim @quota.total() == (old @quota).total()
  claim every other: Int { other == id or @jobs.get(other) == (old @jobs).get(other) }

  NewJob { printer_id, title, pages, copies } = new
  (hold, available) = (pages * copies, @quota.available())
  if hold > available {
    fail error.conflict("that needs {hold} pages, and {available} are left", code: "over_quota")
  }

  if @jobs.size >= max_jobs {
    fail error.conflict("a user can send {max_jobs} jobs in a term", code: "too_many_jobs")
  }

  job = Job {
    printer_id,
    title,
    pages,
    copies,
    hold,
    printed: 0,
    state: if printer_id is none { :waiting } else { :queued },
    sent_at: now,
    expires_at: now + patience,
  }

  maps.insert(edit @jobs, id, job)
  @quota.held += hold
}

// If this job has just ended, its user got back its held pages minus the pages printed, and that's
// the refund that it shows. Otherwise they got nothing back. No other job has changed, and nor has
// the size of the quota.
spec fn is_refund_exact(before: Ledger, after: Ledger, id: Int) -> Bool {
  was = before.jobs.get(id) else return identical(before, after)
  job = after.jobs.get(id) else return false
  returned = (before.quota.used + before.quota.held) - (after.quota.used + after.quota.held)
  is_exact = if was.state.is_open and not job.state.is_open {
    returned == was.hold - job.printed and job.refund() is some(shown) and shown == returned
  } else {
    returned == 0
  }

  is_exact and after.quota.total() == before.quota.total() and every other: Int {
    other == id or after.jobs.get(other) == before.jobs.get(other)
  }
}

// The one way for a job to end. Its hold is released, and its printed pages are charged.
fn Ledger.close(edit self, id: Int, ending: State) {
  require not ending.is_open, @jobs.get(id) is some(open) and open.state.is_open
  claim if (old self).is_sound() { @is_sound() }

  edit job = @jobs[id]
  job.state = ending
  job.expires_at = none
  @quota.held -= job.hold
  @quota.used += job.printed
}

// A printer that has begun may be ahead of its reports, so that job stays open until its last one.
// Cancelling twice is harmless, so a client can retry.
pub fn Ledger.cancel(edit self, id: Int) {
  claim is_refund_exact(old self, self, id)
  claim if (old @jobs).get(id) is some(job) and job.state is :waiting | :queued {
    succeeds and @jobs[id] == Job { ..job, state: :cancelled, expires_at: none }
  }

  // Cancelling doesn't refund pages that may be coming out.
  claim if (old @jobs).get(id) is some(job) and job.state is :printing {
    succeeds and @jobs[id] == Job { ..job, state: :cancelling } and @quota == old @quota
  }

  // Otherwise nothing changes, and it's refused unless the job had been cancelled already.
  claim if (old @jobs).get(id) is some(job) and job.state is not :waiting | :queued | :printing {
    identical(self, old self) and succeeds == (job.state is :cancelling | :cancelled)
  }

  match error.found(@jobs.get(id)).state {
    :waiting | :queued => @close(id, :cancelled)
    :printing => @jobs[id].state = :cancelling
    :cancelling | :cancelled => {}
    :completed | :stopped | :expired => fail ended()
  }
}

// Queues a job at this printer, wherever it was. Releasing twice is harmless, so a client can
// retry.
pub fn Ledger.release(edit self, id: Int, printer_id: Int) {
  claim is_refund_exact(old self, self, id) and @quota == old @quota
  claim succeeds
    == ((old @jobs).get(id) is some(job)
      and (job.state is :waiting | :queued
        or (job.state is :printing and job.printer_id == some(printer_id))))
  claim match (old @jobs).get(id) {
    some(was) if was.state is :waiting | :queued => @jobs[id]
      == Job { ..was, state: :queued, printer_id }
    else => identical(self, old self)
  }

  edit job = @jobs.get(id) else fail error.not_found()
  match job.state {
    :waiting | :queued => {
      job.state = :queued
      job.printer_id = printer_id
    }
    :printing if job.is_at(printer_id) => {}
    :printing | :cancelling => fail begun()
    :completed | :stopped | :cancelled | :expired => fail ended()
  }
}

// Takes a queued job away from its printer. One that the printer has begun stays.
pub fn Ledger.recall(edit self, id: Int) {
  claim is_refund_exact(old self, self, id) and @quota == old @quota
  claim succeeds == ((old @jobs).get(id) is some(job) and job.state is :queued)
  claim if succeeds {
    @jobs[id] == Job { ..(old @jobs)[id], state: :waiting, printer_id: none }
  }

  claim if fails { identical(self, old self) }

  edit job = @jobs.get(id) else fail error.not_found()
  if job.state is not :queued { fail error.other("job {id} isn't queued") }
  job.state = :waiting
  job.printer_id = none
}

// Only the difference is held or given back, so a job's own hold counts toward its new one.
pub fn Ledger.set_copies(edit self, id: Int, copies: Count) {
  claim succeeds
    == ((old @jobs).get(id) is some(job)
      and job.state is :waiting | :queued
      and job.pages * copies - job.hold <= (old @quota).available())
  claim if succeeds and (old @jobs).get(id) is some(was) {
    @jobs[id].hold == was.pages * copies
      and @jobs[id] == Job { ..was, copies, hold: @jobs[id].hold }
      and @quota.held == old @quota.held + @jobs[id].hold - was.hold
  }

  claim if fails { identical(self, old self) }
  claim @quota.used == old @quota.used and @quota.total() == (old @quota).total()
  claim every other: Int { other == id or @jobs.get(other) == (old @jobs).get(other) }

  // Nobody is stuck with copies that they don't want, however full their quota is.
  claim if (old self).is_sound()
      and (old @jobs).get(id) is some(was)
      and was.state is :waiting | :queued
      and copies <= was.copies {
    succeeds and @quota.available() >= (old @quota).available()
  }

  // The number that it already has changes nothing.
  claim if (old self).is_sound() and (old @jobs).get(id) is some(was) and copies == was.copies {
    @jobs[id] == was and @quota == old @quota
  }

  available = @quota.available()
  edit job = @jobs.get(id) else fail error.not_found()
  if not job.state.is_open { fail ended() }
  if job.state is :printing | :cancelling { fail begun() }

  hold = job.pages * copies
  extra = hold - job.hold
  if extra > available {
    fail error.conflict(
      "that needs {extra} more pages, and {available} are left",
      code: "over_quota",
    )
  }

  job.copies = copies
  job.hold = hold
  @quota.held += extra
}

// A printer may print a job only if this succeeds.
pub fn Ledger.pick_up(edit self, id: Int, printer_id: Int, now: Moment) {
  claim is_refund_exact(old self, self, id)
  claim succeeds
    == ((old @jobs).get(id) is some(job)
      and job.state is :queued | :printing
      and job.printer_id == some(printer_id))
  claim if succeeds {
    @jobs[id].state is :printing and @jobs[id].printed == (old @jobs)[id].printed
  }

  // The first pickup gives the printer a day, and a repeat gives it nothing.
  claim if fails { identical(self, old self) }
  claim if succeeds and (old @jobs).get(id) is some(was) {
    @jobs[id].expires_at == if was.state is :queued { some(now + 24h) } else { was.expires_at }
  }

  edit job = @jobs.get(id) else fail error.not_found()
  if not job.is_at(printer_id) { fail error.not_found() }
  match job.state {
    :queued => job.begin(now)
    :printing => {}
    else => fail error.conflict("that job is no longer to be printed", code: "not_wanted")
  }
}

// `printed` counts all of the job's pages that have come out so far, so a report can be repeated,
// or arrive after a later one. `is_final` says that no more will come out.
pub data Report is Json { printed: Pages, is_final: Bool = false }

spec fn state_after_report(was: Job, report: Report) -> State {
  if max(was.printed, report.printed) >= was.hold { return :completed }
  match (was.state, report.is_final) {
    (:cancelling, false) => :cancelling
    (:cancelling, true) => :cancelled
    (_, false) => :printing
    (_, true) => :stopped
  }
}

pub fn Ledger.report(edit self, id: Int, printer_id: Int, report: Report, now: Moment) {
  claim is_refund_exact(old self, self, id)
  claim succeeds
    == ((old @jobs).get(id) is some(job)
      and job.state is not :waiting
      and job.printer_id == some(printer_id))
  claim if fails { identical(self, old self) }
  claim if (old self).is_sound() { @is_sound() }

  // A report for a job that has ended changes nothing at all.
  claim if (old @jobs).get(id) is some(was) and not was.state.is_open { identical(self, old self) }

  // Nobody pays for a page that wasn't reported, and each reported page of the hold is counted.
  claim if succeeds and (old @jobs).get(id) is some(was) and was.state.is_open {
    @jobs[id].printed <= max(was.printed, report.printed)
      and @jobs[id].printed >= min(report.printed, was.hold)
  }

  // The job ends just when its printer is done, or its hold is used up.
  claim if succeeds and (old @jobs).get(id) is some(was) and was.state.is_open {
    @jobs[id].state.is_open == (not report.is_final and @jobs[id].printed < was.hold)
  }

  // The state that it's left in.
  claim if succeeds and (old @jobs).get(id) is some(was) and was.state.is_open {
    @jobs[id].state == state_after_report(was, report)
  }

  // Pages beyond the hold are recorded.
  claim if succeeds and (old @jobs).get(id) is some(was) and was.state.is_open {
    @jobs[id].overrun
      == if report.printed > was.hold { report.printed - was.hold } else { was.overrun }
  }

  edit job = @jobs.get(id) else fail error.not_found()
  if not job.is_at(printer_id) { fail error.not_found() }
  if not job.state.is_open { return }
  if job.state is :queued { job.begin(now) }

  if report.printed > job.hold {
    job.overrun = report.printed - job.hold
    job.printed = job.hold
  } else if report.printed > job.printed {
    job.printed = report.printed
    job.expires_at = now + patience
  }

  prove if (old self).is_sound() { @is_sound() }
  if job.printed >= job.hold {
    @close(id, :completed)
  } else if report.is_final {
    @close(id, if job.state is :cancelling { :cancelled } else { :stopped })
  }
}

// Ends a job whose `expires_at` has come. It pays for the pages that were reported.
pub fn Ledger.expire(edit self, id: Int, now: Moment) {
  claim is_refund_exact(old self, self, id)
  claim if fails { identical(self, old self) }
  claim if (old @jobs).get(id) is some(was) {
    fails == (was.expires_at is some(due) and now < due) and @jobs[id].printed == was.printed
  }

  claim if succeeds and (old @jobs).get(id) is some(was) {
    @jobs[id].state == match was.state {
      :waiting | :queued | :printing => :expired
      :cancelling => :cancelled
      :completed | :stopped | :cancelled | :expired => was.state
    }
  }

  Job { state, expires_at, .. } = error.found(@jobs.get(id))
  if expires_at is some(due) and now < due { fail error.other("job {id} isn't due to expire") }
  if state.is_open {
    @close(id, if state is :cancelling { :cancelled } else { :expired })
  }
}
