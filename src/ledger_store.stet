// Loads and saves a ledger, under its lock. Every change to a quota or a job passes through
// `keep_rules`, so its claims are proved for each route and job, including any that's added later.
import error
import sql { Row }
import server/auth
import server/db { Tx }
import server/db_group
import server/row
import ./access { LockedJobs, Term }
import ./ledger { Job, Ledger, State }
import ./terms

// A job that a printer has begun never waits or is queued again, and is only cancelled by way of
// `cancelling`. One that its user has cancelled is never given back to be printed.
spec fn may_become(was: State, next: State) -> Bool {
  match was {
    :waiting => next is :waiting | :queued | :cancelled | :expired
    :queued => true
    :printing => next is not :waiting | :queued | :cancelled
    :cancelling => next is :cancelling | :cancelled | :completed
    :completed | :stopped | :cancelled | :expired => next == was
  }
}

// A job is `completed` just if all of its pages came out, and none of a waiting or queued one's
// have. An open job is `waiting` just if it has no printer.
spec fn is_state_true(job: Job) -> Bool {
  (job.state is :completed) == (job.printed >= job.hold)
    and (job.state is not :waiting | :queued or job.printed == 0)
    and (not job.state.is_open or (job.state is :waiting) == (job.printer_id is none))
}

// A job can be picked up once, and has only so many pages, so this can't go on for ever.
spec fn has_advanced(was: Job, job: Job) -> Bool {
  (was.state is :queued and job.state is not :waiting | :queued) or job.printed > was.printed
}

// A change that needs the time has to use the one that it's given, since the claims go by that.
fn keep_rules(
  edit book: Ledger,
  now: Moment,
  change: pure fn(edit Ledger, Moment) fails error.Error,
) {
  // The totals agree with the jobs, and stay within the quota.
  claim if succeeds and (old book).is_sound() { book.is_sound() }

  // A job is never lost, and keeps its pages.
  claim every id: Int {
    if succeeds and (old book).jobs.get(id) is some(was) {
      book.jobs.get(id) is some(job) and job.pages == was.pages
    }
  }

  // A job's copies and hold only change before it's begun. Nothing else about it changes with them,
  // and nor do the pages used or any other job.
  claim every id: Int {
    if succeeds
        and (old book).jobs.get(id) is some(was)
        and book.jobs.get(id) is some(job)
        and (job.copies != was.copies or job.hold != was.hold) {
      was.state is :waiting | :queued
        and job == Job { ..was, copies: job.copies, hold: job.hold }
        and book.quota.used == (old book).quota.used
        and every other: Int {
          other == id or book.jobs.get(other) == (old book).jobs.get(other)
        }
    }
  }

  // A job only changes printer before it's begun, and that changes neither its time nor the quota.
  claim every id: Int {
    if succeeds
        and (old book).jobs.get(id) is some(was)
        and book.jobs.get(id) is some(job)
        and job.printer_id != was.printer_id {
      was.state is :waiting | :queued
        and job.state is :waiting | :queued
        and job.expires_at == was.expires_at
        and book.quota == (old book).quota
    }
  }

  // A page that was printed stays counted.
  claim every id: Int {
    if succeeds and (old book).is_sound() and (old book).jobs.get(id) is some(was) {
      book.jobs.get(id) is some(job) and job.printed >= was.printed
    }
  }

  // A job that has ended never changes.
  claim every id: Int {
    if succeeds and (old book).jobs.get(id) is some(was) and not was.state.is_open {
      book.jobs.get(id) == some(was)
    }
  }

  // A job starts out waiting or queued, and once it's begun it only moves forward.
  claim every id: Int {
    if succeeds and book.jobs.get(id) is some(job) {
      match (old book).jobs.get(id) {
        some(was) => may_become(was.state, job.state)
        none => job.state is :waiting | :queued and is_state_true(job)
      }
    }
  }

  claim every id: Int {
    if succeeds and (old book).jobs.get(id) is some(was) and is_state_true(was) {
      book.jobs.get(id) is some(job) and is_state_true(job)
    }
  }

  // An open job expires a day after it was sent, was picked up or last had a new page. Nothing else
  // moves that time.
  claim every id: Int {
    if succeeds and book.jobs.get(id) is some(job) and job.state.is_open {
      job.expires_at == match (old book).jobs.get(id) {
        some(was) if not has_advanced(was, job) => was.expires_at
        else => some(now + 24h)
      }
    }
  }

  // No job expires before its time.
  claim every id: Int {
    if succeeds
        and (old book).jobs.get(id) is some(was)
        and was.expires_at is some(due)
        and now < due {
      book.jobs.get(id) is some(job) and (job.state is not :expired or was.state is :expired)
    }
  }

  // A quota never shrinks, and only grows by a grant, which is final.
  claim if succeeds {
    book.quota.allowance == (old book).quota.allowance
      and book.quota.granted >= (old book).quota.granted
  }

  claim every id: Int {
    if succeeds and (old book).grants.get(id) is some(grant) { book.grants.get(id) == some(grant) }
  }

  // A new table won't compile until it's listed here. Decide what its rules are then.
  Ledger { quota: _, jobs: _, grants: _ } = book
  change(edit book, now)
}

// What an open job becomes when its time is up.
spec fn timed_out(job: Job) -> Job {
  Job {
    ..job,
    state: if job.state is :cancelling { :cancelled } else { :expired },
    expires_at: none,
  }
}

spec fn as_of(job: Job, now: Moment) -> Job {
  if job.state.is_open and job.expires_at is some(due) and due <= now {
    timed_out(job)
  } else {
    job
  }
}

fn expire_overdue(edit book: Ledger, now: Moment) {
  // It ends just the jobs whose time is up, and can't be the reason that a request is refused.
  claim succeeds
  claim every id: Int {
    book.jobs.get(id) == (old book).jobs.get(id).map(was => as_of(was, now))
  }

  claim if (old book).is_sound() { book.is_sound() }

  ids = book.jobs.keys()
  for done, id in ids {
    invariant every other: Int {
      book.jobs.get(other) == (old book).jobs.get(other)
        .map(was => if ids[..done].has(other) { as_of(was, now) } else { was })
    }

    if book.jobs[id].expires_at is some(due) and due <= now {
      keep_rules(edit book, now, (same, at) => same.expire(id, at))
    }
  }
}

// All that's done to a ledger between its load and its save. The timer may be late, so overdue jobs
// are ended here, and `change` never meets one.
fn change_at<T: Owned>(
  edit book: Ledger,
  now: Moment,
  change: pure fn(edit Ledger) -> T fails error.Error,
) -> T {
  // Once a job's time is up, nothing begins it, moves it, charges more for it or leaves it open.
  claim every id: Int {
    if succeeds
        and (old book).jobs.get(id) is some(was)
        and was.state.is_open
        and was.expires_at is some(due)
        and due <= now {
      book.jobs.get(id) == some(timed_out(was))
    }
  }

  // Only open jobs' pages are held, so its pages aren't kept from its user.
  claim if succeeds and (old book).is_sound() { book.is_sound() }

  expire_overdue(edit book, now)
  change(edit book)
}

fn key_of(user: auth.Owner, term_id: Int) -> db_group.Key {
  db_group.owned_tables(access.writable_quotas(user))
    .with_table(access.writable_jobs(user))
    .with_table(access.writable_grants(user))
    .key(["{term_id}"])
}

// Call this once the ledger is locked. Every copy then goes by one clock, and a change can't find a
// job in time after an earlier one has found it overdue.
fn current_time(edit tx: Tx) -> Moment { row.required(tx.one<Moment>("select clock_timestamp()")) }

fn update(
  edit tx: Tx,
  user: auth.Owner,
  term_id: Int,
  change: pure fn(edit Ledger, Moment) fails error.Error,
) -> Ledger {
  // The group has a lock of its own, but the time can't be read between that and the change.
  tx.execute(
    "select 1 from {access.writable_quotas(user)} where term_id = {term_id} for no key update"
  )
  now = current_time(edit tx)
  (_, saved) = db_group.update(
    edit tx,
    key_of(user, term_id),
    Ledger.empty(),
    Ledger.tables,
    Ledger.is_sound,
    loaded => change_at(edit loaded, now, book => keep_rules(edit book, now, change)),
  )
  saved
}

// Changes the user's ledger for this term, and starts it if this is its first change.
pub fn update_term(
  edit tx: Tx,
  user: auth.Owner,
  term: Term,
  change: pure fn(edit Ledger, Moment) fails error.Error,
) -> Ledger {
  allowance = terms.allowance(edit tx, user, term)
  tx.execute("""
    insert into {access.writable_quotas(user)} (term_id, allowance) values ({term.id}, {allowance})
    on conflict (user_id, term_id) do nothing
    """)
  update(edit tx, user, term.id.value, change)
}

// Ends the user's overdue jobs for this term, as any other change would.
pub fn expire_term(edit tx: Tx, user: auth.Owner, term_id: Int) {
  _ = update(edit tx, user, term_id, (_, _) => {})
}

pub data StoredJob is Row { id: Int, term_id: Int, job: Job }

// Changes the ledger that has this job of the user's, and returns the job as it then is.
pub fn update_job(
  edit tx: Tx,
  user: auth.Owner,
  id: Int,
  change: pure fn(edit Ledger, Moment) fails error.Error,
) -> StoredJob {
  term_id = error.found(tx.find<StoredJob>(access.jobs(user), id)).term_id
  StoredJob { id, term_id, job: update(edit tx, user, term_id, change).jobs[id] }
}

// Makes a change to each of these jobs that `is_wanted` still picks, whichever ledgers they're in,
// and returns their number.
pub fn update_jobs(
  edit tx: Tx,
  locked: [LockedJobs],
  is_wanted: pure fn(Job) -> Bool,
  change: pure fn(edit Ledger, Int) fails error.Error,
) -> Int {
  now = current_time(edit tx)
  items = locked.map(jobs => (key_of(jobs.user, jobs.term_id), jobs.ids))
  counts = db_group.update_each(
    edit tx,
    items,
    Ledger.empty(),
    (book, groups, (key, _)) => groups.add(key, edit book, Ledger.tables, Ledger.is_sound),
    (loaded, (_, ids)) => change_at(edit loaded, now, book => {
      wanted = ids.filter(id => is_wanted(book.jobs[id]))
      for id in wanted {
        keep_rules(edit book, now, (same, _) => change(edit same, id))
      }

      wanted.size
    }),
  )
  counts.sum()
}
