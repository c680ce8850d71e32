// The rules for every change to a ledger, including any that's added later. They're in two places:
// - `change_at` ends the overdue jobs first, and claims that the change leaves them ended.
// - `keep_rules` has all of the other claims. Each of those expiries passes through it too.
//
// ledger_store.stet only saves what `apply` or `apply_to_jobs` has done, so the claims are proved
// for each route and for the timer. Nothing here reads the database or the clock.
import error
import ./ledger { Job, Ledger, State }

// Ends the overdue jobs, and then makes the change.
pub fn apply(
  edit ledger: Ledger,
  now: Moment,
  change: pure fn(edit Ledger, Moment) fails error.Error,
) {
  change_at(edit ledger, now, it => keep_rules(edit it, now, change))
}

// Ends the overdue jobs, and then changes each of these jobs that `is_wanted` picks. Returns their
// number.
pub fn apply_to_jobs(
  edit ledger: Ledger,
  now: Moment,
  ids: [Int],
  is_wanted: pure fn(Job) -> Bool,
  change: pure fn(edit Ledger, Int) fails error.Error,
) -> Int {
  change_at(edit ledger, now, it => change_each(edit it, now, ids, is_wanted, change))
}

fn change_each(
  edit ledger: Ledger,
  now: Moment,
  ids: [Int],
  is_wanted: pure fn(Job) -> Bool,
  change: pure fn(edit Ledger, Int) fails error.Error,
) -> Int {
  wanted = ids.filter(id => is_wanted(ledger.jobs[id]))
  for id in wanted { keep_rules(edit ledger, now, (it, _) => change(edit it, id)) }
  wanted.size
}

// ## Overdue jobs

// What an open job becomes when its time is up.
spec fn timed_out(job: Job) -> Job {
  Job {
    ..job,
    state: if job.state is :cancelling { :cancelled } else { :expired },
    expires_at: none,
  }
}

spec fn as_of(job: Job, now: Moment) -> Job {
  if job.state.is_open and job.expires_at is some(due) and due <= now {
    timed_out(job)
  } else {
    job
  }
}

fn expire_overdue(edit ledger: Ledger, now: Moment) {
  // It ends just the jobs whose time is up, and can't be the reason that a request is refused.
  claim succeeds
  claim every id: Int {
    ledger.jobs.get(id) == (old ledger).jobs.get(id).map(was => as_of(was, now))
  }

  claim if (old ledger).is_sound() { ledger.is_sound() }

  ids = ledger.jobs.keys()
  for done, id in ids {
    invariant every other: Int {
      ledger.jobs.get(other) == (old ledger).jobs.get(other)
        .map(was => if ids[..done].has(other) { as_of(was, now) } else { was })
    }

    if ledger.jobs[id].expires_at is some(due) and due <= now {
      keep_rules(edit ledger, now, (it, at) => it.expire(id, at))
    }
  }
}

// All that's done to a ledger between its load and its save. The timer may be late, so overdue jobs
// are ended here, and `change` never meets one.
fn change_at<T: Owned>(
  edit ledger: Ledger,
  now: Moment,
  change: pure fn(edit Ledger) -> T fails error.Error,
) -> T {
  // Once a job's time is up, nothing begins it, moves it, charges more for it or leaves it open.
  claim every id: Int {
    if succeeds
        and (old ledger).jobs.get(id) is some(was)
        and was.state.is_open
        and was.expires_at is some(due)
        and due <= now {
      ledger.jobs.get(id) == some(timed_out(was))
    }
  }

  // Only open jobs' pages are held, so its pages aren't kept from its user.
  claim if succeeds and (old ledger).is_sound() { ledger.is_sound() }

  expire_overdue(edit ledger, now)
  change(edit ledger)
}

// ## Every other rule

// A job that a printer has begun never waits or is queued again, and is only cancelled by way of
// `cancelling`. One that its user has cancelled is never given back to be printed.
spec fn may_become(was: State, next: State) -> Bool {
  match was {
    :waiting => next is :waiting | :queued | :cancelled | :expired
    :queued => true
    :printing => next is not :waiting | :queued | :cancelled
    :cancelling => next is :cancelling | :cancelled | :completed
    :completed | :stopped | :cancelled | :expired => next == was
  }
}

// A job is `completed` just if all of its pages came out, and none of a waiting or queued one's
// have. An open job is `waiting` just if it has no printer.
spec fn is_state_true(job: Job) -> Bool {
  (job.state is :completed) == (job.printed >= job.hold)
    and (job.state is not :waiting | :queued or job.printed == 0)
    and (not job.state.is_open or (job.state is :waiting) == (job.printer_id is none))
}

// A job can be picked up once, and has only so many pages, so this can't go on for ever.
spec fn has_advanced(was: Job, job: Job) -> Bool {
  (was.state is :queued and job.state is not :waiting | :queued) or job.printed > was.printed
}

// A change that needs the time has to use the one that it's given, since the claims go by that.
fn keep_rules(
  edit ledger: Ledger,
  now: Moment,
  change: pure fn(edit Ledger, Moment) fails error.Error,
) {
  // The totals agree with the jobs, and stay within the quota.
  claim if succeeds and (old ledger).is_sound() { ledger.is_sound() }

  // A job is never lost, and keeps its pages.
  claim every id: Int {
    if succeeds and (old ledger).jobs.get(id) is some(was) {
      ledger.jobs.get(id) is some(job) and job.pages == was.pages
    }
  }

  // A job's copies and hold only change before it's begun. Nothing else about it changes with them,
  // and nor do the pages used or any other job.
  claim every id: Int {
    if succeeds
        and (old ledger).jobs.get(id) is some(was)
        and ledger.jobs.get(id) is some(job)
        and (job.copies != was.copies or job.hold != was.hold) {
      was.state is :waiting | :queued
        and job == Job { ..was, copies: job.copies, hold: job.hold }
        and ledger.quota.used == (old ledger).quota.used
        and every other: Int {
          other == id or ledger.jobs.get(other) == (old ledger).jobs.get(other)
        }
    }
  }

  // A job only changes printer before it's begun, and that changes neither its time nor the quota.
  claim every id: Int {
    if succeeds
        and (old ledger).jobs.get(id) is some(was)
        and ledger.jobs.get(id) is some(job)
        and job.printer_id != was.printer_id {
      was.state is :waiting | :queued
        and job.state is :waiting | :queued
        and job.expires_at == was.expires_at
        and ledger.quota == (old ledger).quota
    }
  }

  // A page that was printed stays counted.
  claim every id: Int {
    if succeeds and (old ledger).is_sound() and (old ledger).jobs.get(id) is some(was) {
      ledger.jobs.get(id) is some(job) and job.printed >= was.printed
    }
  }

  // A job that has ended never changes.
  claim every id: Int {
    if succeeds and (old ledger).jobs.get(id) is some(was) and not was.state.is_open {
      ledger.jobs.get(id) == some(was)
    }
  }

  // A job starts out waiting or queued, and once it's begun it only moves forward.
  claim every id: Int {
    if succeeds and ledger.jobs.get(id) is some(job) {
      match (old ledger).jobs.get(id) {
        some(was) => may_become(was.state, job.state)
        none => job.state is :waiting | :queued and is_state_true(job)
      }
    }
  }

  claim every id: Int {
    if succeeds and (old ledger).jobs.get(id) is some(was) and is_state_true(was) {
      ledger.jobs.get(id) is some(job) and is_state_true(job)
    }
  }

  // An open job expires a day after it was sent, was picked up or last had a new page. Nothing else
  // moves that time.
  claim every id: Int {
    if succeeds and ledger.jobs.get(id) is some(job) and job.state.is_open {
      job.expires_at == match (old ledger).jobs.get(id) {
        some(was) if not has_advanced(was, job) => was.expires_at
        else => some(now + 24h)
      }
    }
  }

  // No job expires before its time.
  claim every id: Int {
    if succeeds
        and (old ledger).jobs.get(id) is some(was)
        and was.expires_at is some(due)
        and now < due {
      ledger.jobs.get(id) is some(job) and (job.state is not :expired or was.state is :expired)
    }
  }

  // A quota never shrinks, and only grows by a grant, which is final.
  claim if succeeds {
    ledger.quota.allowance == (old ledger).quota.allowance
      and ledger.quota.granted >= (old ledger).quota.granted
  }

  claim every id: Int {
    if succeeds and (old ledger).grants.get(id) is some(grant) {
      ledger.grants.get(id) == some(grant)
    }
  }

  // A new table won't compile until it's listed here. Decide what its rules are then.
  Ledger { quota: _, jobs: _, grants: _ } = ledger
  change(edit ledger, now)
}
