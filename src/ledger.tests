const noon = Moment.from_seconds(1_803_902_400)

fn with_quota(allowance: Pages) -> Ledger { Ledger { quota: Quota { allowance } } }

fn essay(pages: Count, copies: Count = 1) -> NewJob {
  NewJob { printer_id: 1, title: "Essay", pages, copies }
}

test "a job holds pages times copies, down to the last page" {
  var ledger = with_quota(100)
  ledger.send(1, essay(30, 3), noon)
  expect ledger.quota.held == 90 and ledger.quota.available() == 10
  expect ledger.send(2, essay(11), noon) fails error.Error { code: "over_quota", .. }
  ledger.send(2, essay(5, 2), noon)
  expect ledger.quota.available() == 0 and ledger.is_sound()
}

test "the largest job is refused, and doesn't overflow" {
  var ledger = with_quota(max_pages)
  expect ledger.send(1, essay(1_000_000, 1_000_000), noon) fails error.Error {
    code: "over_quota",
    ..,
  }
}

test "the most copies of the longest job are refused, and don't overflow" {
  var ledger = with_quota(max_pages)
  ledger.send(1, essay(1_000_000), noon)
  expect ledger.set_copies(1, 1_000_000) fails error.Error { code: "over_quota", .. }
  ledger.set_copies(1, 1_000)
  expect ledger.quota.held == max_pages and ledger.is_sound()
}

test "a term has room for only so many jobs" {
  var ledger = with_quota(max_pages)
  for id in 0..max_jobs { ledger.send(id, essay(1), noon) }
  expect ledger.send(max_jobs, essay(1), noon) fails error.Error { code: "too_many_jobs", .. }
}

test "a count that's lower than an earlier one doesn't lower the charge" {
  var ledger = with_quota(100)
  ledger.send(1, essay(20), noon)
  ledger.report(1, printer_id: 1, report: Report { printed: 9 }, now: noon)
  ledger.report(
    1,
    printer_id: 1,
    report: Report { printed: 4, is_final: each(false, true) },
    now: noon,
  )
  expect ledger.jobs[1].printed == 9 and ledger.is_sound()
}

test "pages beyond the hold are recorded, and not charged" {
  var ledger = with_quota(20)
  ledger.send(1, essay(20), noon)
  ledger.report(1, printer_id: 1, report: Report { printed: 23 }, now: noon)
  expect ledger.jobs[1].overrun == 3 and ledger.jobs[1].refund() == some(0)
  expect ledger.quota == Quota { allowance: 20, used: 20, held: 0 }
}

test "a job expires at its time, and not a moment before" {
  var ledger = with_quota(100)
  ledger.send(1, essay(20), noon)
  ledger.report(1, printer_id: 1, report: Report { printed: 3 }, now: noon + 5h)
  expect ledger.expire(1, noon + 29h - 1us) fails error.Error { status: 500, .. }
  ledger.expire(1, noon + 29h)
  expect ledger.jobs[1].state == :expired and ledger.jobs[1].refund() == some(17)
}

test "grants stop at the largest quota" {
  var ledger = with_quota(max_pages - 5)
  grant = Grant { pages: 5, reason: "Thesis", granted_by: "desk", granted_at: noon }
  ledger.grant(1, grant)
  expect ledger.grant(2, grant) fails error.Error { code: "quota_too_large", .. }
  expect ledger.quota.available() == max_pages and ledger.is_sound()
}

test "a job that has moved is unknown to its old printer" {
  var ledger = with_quota(100)
  ledger.send(1, essay(20), noon)
  ledger.release(1, printer_id: 2)
  expect ledger.pick_up(1, printer_id: 1, now: noon) fails error.Error { status: 404, .. }
  expect ledger.report(
    1,
    printer_id: 1,
    report: Report { printed: 5 },
    now: noon,
  ) fails error.Error { status: 404, .. }
  expect ledger.jobs[1].state == :queued and ledger.jobs[1].printed == 0
}
