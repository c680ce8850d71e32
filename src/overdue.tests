// Requests that reach a job once its time is up, and before the timer does.
import keys { KeyChecks }
import tasks
import server/scenarios { Reply, becomes_true, wait }
import ./scenes {
  Campus, cancel, jump_to_expiry, outcome, pick_up, place, queue_of, report, send, send_to_wait,
  set_copies, used_and_held, with_campus,
}

with scenarios
with Keys, KeyChecks = scenes.database_password()

// An ended job's state, printed pages and refund.
fn ending(job: Reply) -> (Text, Int, Int) {
  (job.text_at("state"), job.int_at("printed"), job.int_at("refund"))
}

test "a job's pages are free from its time, even if someone else's jobs were due first" {
  with_campus((Campus { admin, ann, printer, .. }) => {
    ida = scenes.enrol(admin, "ida", "staff")
    for _ in 0..20 { _ = send(ida.client, printer.id, 1) }
    ids = [50, 50].map(pages => send(ann.client, printer.id, pages).int_at("id"))
    jump_to_expiry(ids[1])

    expect outcome(send(ann.client, printer.id, 1)) == "201"
    expect outcome(pick_up(printer, ids[0])) == "409 not_wanted"
    expect ending(report(printer, ids[0], 50)) == ("expired", 0, 50)
    expect becomes_true(10s, () => used_and_held(ida.client) == (0, 0))
    for id in ids {
      expect ending(ann.client.get("/jobs/{id}")) == ("expired", 0, 50)
    }

    expect used_and_held(ann.client) == (0, 1)
  })
}

test "setting a job's copies over and over doesn't keep it from expiring" {
  set_time_limit(5m)
  with_campus((Campus { ann, printer, .. }) => {
    id = send(ann.client, printer.id, 10).int_at("id")
    jump_to_expiry(id, early_by: 300ms)
    due = Clock.monotonic() + 300ms
    _ = tasks.map_index(16, _ => {
      while used_and_held(ann.client) != (0, 0) {
        expect Clock.monotonic() < due + 10s
        is_late = Clock.monotonic() >= due
        answer = outcome(set_copies(ann.client, id, 1))
        expect answer == "409 ended" or (answer == "200" and not is_late)
      }
    })

    expect outcome(pick_up(printer, id)) == "409 not_wanted" and queue_of(printer).is_empty()
    expect ending(ann.client.get("/jobs/{id}")) == ("expired", 0, 10)
  })
}

test "a report that comes after a job's time charges nothing more" {
  state = each("expired", "cancelled")
  with_campus((Campus { ann, printer, .. }) => {
    id = send(ann.client, printer.id, 10).int_at("id")
    _ = report(printer, id, 1)
    if state == "cancelled" { _ = cancel(ann.client, id) }
    jump_to_expiry(id)

    expect report(printer, id, 5).int_at("printed") == 1
    expect ending(report(printer, id, 1)) == (state, 1, 9) and used_and_held(ann.client) == (1, 0)
  })
}

test "a job that's due can't be moved or cancelled, and its pages can go to more copies" {
  first = each(0..5)
  with_campus((Campus { admin, ann, printer, .. }) => {
    lab = scenes.add_printer(admin, "Lab")
    _ = scenes.set_card(admin, ann.id, "A")
    waiting = send_to_wait(ann.client, 60).int_at("id")
    queued = send(ann.client, printer.id, 30).int_at("id")
    scenes.skip(1h)
    later = send_to_wait(ann.client, 10).int_at("id")
    jump_to_expiry(queued)

    for turn in first..first + 5 {
      match turn % 5 {
        0 => expect outcome(scenes.release(ann.client, waiting, printer.id)) == "409 ended"
        1 => expect outcome(cancel(ann.client, waiting)) == "409 ended"
        2 => expect scenes.recall_own(printer).body == `{"recalled":0}`
        3 => expect scenes.tap(lab, "A").body == `{"released":1}`
        else => expect set_copies(ann.client, later, 10).int_at("hold") == 100
      }
    }

    expect [waiting, queued, later].map(id => place(ann.client.get("/jobs/{id}")))
      == ["expired at null", "expired at 1", "queued at 2"]
  })
}

test "a pickup just as a job comes due, and a job that needs its pages, don't both succeed" {
  set_time_limit(5m)
  early_by = each(0ms, 10ms, 20ms, 40ms, 1s)
  with_campus((Campus { ann, printer, .. }) => {
    id = send(ann.client, printer.id, 100).int_at("id")
    jump_to_expiry(id, early_by)
    (pickup, sent, seen) = simulate(
      only: [],
      () => tasks.all(
        () => pick_up(printer, id),
        () => send(ann.client, printer.id, 100),
        () => ann.client.get("/jobs/{id}"),
      ),
    )

    wait(5s)
    job = ann.client.get("/jobs/{id}")
    if pickup.status() == 200 {
      expect early_by > 0s and outcome(sent) == "409 over_quota"
      expect place(job) == "printing at 1" and job.text_at("expires_at").starts_with("2027-03-03")
      expect seen.text_at("state") != "expired"
    } else {
      expect outcome(pickup) == "409 not_wanted" and ending(job) == ("expired", 0, 100)
    }
  })
}
