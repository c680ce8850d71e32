// When a job's time is up, and what becomes of it, whether the timer or a request gets there first.
import keys { KeyChecks }
import tasks
import server/scenarios { Reply, TestClient, becomes_true, wait }
import ./model { Action, Model }
import ./scenes {
  Campus, available, cancel, jump_to_expiry, outcome, pick_up, place, queue_of, quota_used_and_held,
  release, report, send, send_to_wait, set_copies, skip, sleep_through, used_and_held, with_campus,
}
import ./world { World, answer_to, in_turn, with_first_held_up, with_set_up }

with scenarios
with Keys, KeyChecks = scenes.database_password()

// ## How long a job has

test "a job that's never picked up is refunded after a day, and not before" {
  with_campus((Campus { ann, printer, .. }) => {
    id = send(ann.client, printer.id, 20).int_at("id")
    sleep_through(24h - 30s)
    wait(20s)
    expect used_and_held(ann.client) == (0, 20)
    expect becomes_true(20s, () => used_and_held(ann.client) == (0, 0))

    expired = ann.client.get("/jobs/{id}")
    expect expired.text_at("state") == "expired" and expired.int_at("refund") == 20
    expect pick_up(printer, id).status() == 409
    expect report(printer, id, 20).body == expired.body
  })
}

test "a pickup or a new page gives the printer another day, and a repeat doesn't" {
  with_campus((Campus { ann, printer, .. }) => {
    [picked_up, advanced, stuck] = [20, 30, 40].map(
      pages => send(ann.client, printer.id, pages).int_at("id")
    ) else panic("there are three")
    for id in [advanced, stuck] { _ = report(printer, id, 3) }

    sleep_through(20h)
    _ = pick_up(printer, picked_up)
    _ = report(printer, advanced, 4)
    _ = pick_up(printer, stuck)
    _ = report(printer, stuck, 3)
    expect cancel(ann.client, advanced).status() == 200

    sleep_through(20h)
    wait(10s)
    expect used_and_held(ann.client) == (3, 50)

    sleep_through(5h)
    expect becomes_true(10s, () => used_and_held(ann.client) == (7, 0))
    expect ann.client.get("/jobs/{advanced}").text_at("state") == "cancelled"
  })
}

test "a job has a day from its sending to be picked up, wherever it has been" {
  with_campus((Campus { admin, ann, printer, .. }) => {
    dee = scenes.enrol_at_help_desk(admin, "dee").client
    lab = scenes.add_printer(admin, "Lab")
    ids = [1, 2, 3].map(_ => send_to_wait(ann.client, 10).int_at("id"))

    skip(11h)
    expect release(ann.client, ids[1], printer.id).status() == 200
    expect scenes.recall(dee, printer.id).int_at("recalled") == 1
    expect release(ann.client, ids[1], lab.id).status() == 200

    skip(12h)
    expect release(ann.client, ids[2], printer.id).status() == 200
    expect pick_up(printer, ids[2]).status() == 200
    expect used_and_held(ann.client) == (0, 30)

    skip(2h)
    jobs = ids.map(id => ann.client.get("/jobs/{id}"))
    expect jobs.map(place) == ["expired at null", "expired at 2", "printing at 1"]
    expect jobs[0].int_at("refund") == 10 and jobs[1].int_at("refund") == 10
    expect used_and_held(ann.client) == (0, 10)
  })
}

test "changing a job's copies gives it no more time, wherever it has been" {
  with_campus((Campus { admin, ann, printer, .. }) => {
    dee = scenes.enrol_at_help_desk(admin, "dee").client
    id = send_to_wait(ann.client, 5, copies: 4).int_at("id")
    skip(11h)
    _ = release(ann.client, id, printer.id)
    expect place(set_copies(ann.client, id, 2)) == "queued at 1"
    _ = scenes.recall(dee, printer.id)
    expect place(set_copies(ann.client, id, 3)) == "waiting at null"

    skip(14h)
    job = ann.client.get("/jobs/{id}")
    expect job.text_at("state") == "expired" and job.int_at("refund") == 15
    expect available(ann.client) == 100
  })
}

test "a deleted printer's jobs can be cancelled, and the rest expire" {
  with_campus((Campus { admin, ann, printer, .. }) => {
    for pages in [10, 20, 30, 40] { _ = send(ann.client, printer.id, pages) }
    for id in [3, 4] { _ = report(printer, id, id) }
    expect admin.delete("/printers/{printer.id}").status() == 204
    expect report(printer, 3, 30).status() == 401
    expect used_and_held(ann.client) == (0, 100)

    expect cancel(ann.client, 1).int_at("refund") == 10
    expect cancel(ann.client, 4).text_at("state") == "cancelling"
    expect send(ann.client, printer.id, 1).text_at("field") == "printer_id"

    // One that takes its name doesn't take its jobs.
    expect report(scenes.add_printer(admin, "Library"), 3, 30).status() == 404

    skip(25h)
    jobs = [2, 3, 4].map(id => ann.client.get("/jobs/{id}"))
    expect jobs.map(job => (job.text_at("state"), job.int_at("refund")))
      == [("expired", 20), ("expired", 27), ("cancelled", 36)]
    expect used_and_held(ann.client) == (7, 0)
  })
}

test "a disabled user's jobs can be printed or cancelled, and the rest expire" {
  with_campus((Campus { admin, ann, printer, .. }) => {
    for pages in [10, 20, 30, 40] { _ = send(ann.client, printer.id, pages) }
    _ = report(printer, 4, 4)
    expect admin.patch("/users/{ann.id}", `{"disabled": true}`).status() == 204
    expect send(ann.client, printer.id, 1).status() == 401
    expect quota_used_and_held(admin, "/users/{ann.id}/quota") == (100, 0, 100)

    expect pick_up(printer, 1).status() == 200
    expect report(printer, 1, 3, is_final: true).int_at("refund") == 7
    expect cancel(admin, 2).int_at("refund") == 20

    skip(25h)
    jobs = [3, 4].map(id => admin.get("/jobs/{id}"))
    expect jobs.map(job => (job.text_at("state"), job.int_at("refund")))
      == [("expired", 30), ("expired", 36)]
    expect quota_used_and_held(admin, "/users/{ann.id}/quota") == (100, 7, 0)

    expect admin.patch("/users/{ann.id}", `{"disabled": false}`).status() == 204
    expect used_and_held(scenes.log_in("ann")) == (7, 0)
  })
}

// ## Requests that come once its time is up, and before the timer

// An ended job's state, printed pages and refund.
fn ending(job: Reply) -> (Text, Int, Int) {
  (job.text_at("state"), job.int_at("printed"), job.int_at("refund"))
}

test "a job's pages are free from its time, even if someone else's jobs were due first" {
  with_campus((Campus { admin, ann, printer, .. }) => {
    ida = scenes.enrol(admin, "ida", "staff")
    for _ in 0..20 { _ = send(ida.client, printer.id, 1) }
    ids = [50, 50].map(pages => send(ann.client, printer.id, pages).int_at("id"))
    jump_to_expiry(ids[1])

    expect outcome(send(ann.client, printer.id, 1)) == "201"
    expect outcome(pick_up(printer, ids[0])) == "409 not_wanted"
    expect ending(report(printer, ids[0], 50)) == ("expired", 0, 50)
    expect becomes_true(10s, () => used_and_held(ida.client) == (0, 0))
    for id in ids {
      expect ending(ann.client.get("/jobs/{id}")) == ("expired", 0, 50)
    }

    expect used_and_held(ann.client) == (0, 1)
  })
}

test "setting a job's copies over and over doesn't keep it from expiring" {
  set_time_limit(5m)
  with_campus((Campus { ann, printer, .. }) => {
    id = send(ann.client, printer.id, 10).int_at("id")
    jump_to_expiry(id, early_by: 300ms)
    due = Clock.monotonic() + 300ms
    _ = tasks.map_index(16, _ => {
      while used_and_held(ann.client) != (0, 0) {
        expect Clock.monotonic() < due + 10s
        is_late = Clock.monotonic() >= due
        answer = outcome(set_copies(ann.client, id, 1))
        expect answer == "409 ended" or (answer == "200" and not is_late)
      }
    })

    expect outcome(pick_up(printer, id)) == "409 not_wanted" and queue_of(printer).is_empty()
    expect ending(ann.client.get("/jobs/{id}")) == ("expired", 0, 10)
  })
}

test "a report that comes after a job's time charges nothing more" {
  state = each("expired", "cancelled")
  with_campus((Campus { ann, printer, .. }) => {
    id = send(ann.client, printer.id, 10).int_at("id")
    _ = report(printer, id, 1)
    if state == "cancelled" { _ = cancel(ann.client, id) }
    jump_to_expiry(id)

    expect report(printer, id, 5).int_at("printed") == 1
    expect ending(report(printer, id, 1)) == (state, 1, 9) and used_and_held(ann.client) == (1, 0)
  })
}

test "a job that's due can't be moved or cancelled, and its pages can go to more copies" {
  first = each(0..5)
  with_campus((Campus { admin, ann, printer, .. }) => {
    lab = scenes.add_printer(admin, "Lab")
    _ = scenes.set_card(admin, ann.id, "A")
    waiting = send_to_wait(ann.client, 60).int_at("id")
    queued = send(ann.client, printer.id, 30).int_at("id")
    skip(1h)
    later = send_to_wait(ann.client, 10).int_at("id")
    jump_to_expiry(queued)

    for turn in first..first + 5 {
      match turn % 5 {
        0 => expect outcome(release(ann.client, waiting, printer.id)) == "409 ended"
        1 => expect outcome(cancel(ann.client, waiting)) == "409 ended"
        2 => expect scenes.recall_own(printer).body == `{"recalled":0}`
        3 => expect scenes.tap(lab, "A").body == `{"released":1}`
        else => expect set_copies(ann.client, later, 10).int_at("hold") == 100
      }
    }

    expect [waiting, queued, later].map(id => place(ann.client.get("/jobs/{id}")))
      == ["expired at null", "expired at 1", "queued at 2"]
  })
}

// After each of these, Ann's first job is in another of the open states, and holds 80 pages.
const open_states: List<List<Action>> = [
  [:sends(:ann, none, 8, 1)],
  [:sends(:ann, :lab, 8, 1)],
  [:sends(:ann, :lab, 8, 1), :reports(:lab, 0, 1, false)],
  [:sends(:ann, :lab, 8, 1), :reports(:lab, 0, 1, false), :cancels(:rightful, 0)],
]

// Each request that could change that job, which is in slot 1, or that needs its pages.
const latecomers: List<Action> = [
  :picks_up(:lab, 1),
  :reports(:lab, 1, 2, false),
  :reports(:lab, 1, 8, true),
  :cancels(:rightful, 1),
  :desk_cancels(1),
  :releases(:rightful, 1, :library),
  :sets_copies(:rightful, 1, 1),
  :taps(:library, :ann),
  :desk_recalls(:lab),
  :recalls(:lab),
  :deletes_lab,
  :sends(:ann, :lab, 8, 1),
  :sets_copies(:rightful, 0, 5),
]

// Ann also has a second job, which is due five hours later. The model is already past the first
// one's time.
fn with_job_coming_due(scene: fn(World, Model)) {
  with_set_up(each(open_states) + [:waits(1), :sends(:ann, none, 2, 1)], (world, before) => {
    var model = copy before
    _ = model.act(:waits(4))
    scene(world, model)
  })
}

test "any request that comes before the timer finds that an overdue job has ended" {
  set_time_limit(5m)
  action = each(latecomers)
  with_job_coming_due((world, model) => {
    jump_to_expiry(1)
    answer = answer_to(world, action)
    wait(3s)
    expect ([answer], world.account(:ann)) == in_turn(model, [action])
  })
}

test "so does one that arrives in time, but has to wait its turn until too late" {
  set_time_limit(5m)
  pair: List<Action> = [:releases(:rightful, 0, :lab), each(latecomers)]
  with_job_coming_due((world, model) => {
    since = scenarios.checkpoint()
    jump_to_expiry(1, early_by: 350ms)
    answers = with_first_held_up(world, pair)
    wait(3s)
    expect (answers, world.account(:ann)) == in_turn(model, pair)
    expect not since.was_logged("deadlock")
  })
}

// ## Requests that race with expiry

test "a pickup just as a job comes due, and a job that needs its pages, don't both succeed" {
  set_time_limit(5m)
  early_by = each(0ms, 10ms, 20ms, 40ms, 1s)
  with_campus((Campus { ann, printer, .. }) => {
    id = send(ann.client, printer.id, 100).int_at("id")
    jump_to_expiry(id, early_by)
    (pickup, sent, seen) = simulate(
      only: [],
      () => tasks.all(
        () => pick_up(printer, id),
        () => send(ann.client, printer.id, 100),
        () => ann.client.get("/jobs/{id}"),
      ),
    )

    wait(5s)
    job = ann.client.get("/jobs/{id}")
    if pickup.status() == 200 {
      expect early_by > 0s and outcome(sent) == "409 over_quota"
      expect place(job) == "printing at 1" and job.text_at("expires_at").starts_with("2027-03-03")
      expect seen.text_at("state") != "expired"
    } else {
      expect outcome(pickup) == "409 not_wanted" and ending(job) == ("expired", 0, 100)
    }
  })
}

test "a last report that races with expiry settles the job once" {
  with_campus((Campus { ann, printer, .. }) => {
    ids = List.filled_by(10, _ => send(ann.client, printer.id, 10).int_at("id"))
    sleep_through(24h - 1s)

    // These arrive from a second before the jobs expire until over a second after.
    ended = tasks.map_index(ids.size, turn => {
      wait(250ms * turn)
      job = report(printer, ids[turn], 7, is_final: true)
      (job.text_at("state"), job.int_at("refund"))
    })

    wait(5s)
    in_time = ended.count(job => job == ("stopped", 3))
    too_late = ended.count(job => job == ("expired", 10))
    expect in_time > 0 and too_late > 0 and in_time + too_late == ids.size
    expect used_and_held(ann.client) == (7 * in_time, 0)
  })
}

// Ten requests take about half a second between them, in an order that's up to Postgres. The last
// of these jobs is due a second after the middle one, so it's in time even if it's served last.
fn send_ten_apart(client: TestClient, printer_id: Int, pages: Int) -> List<Int> {
  List.filled_by(10, _ => {
    wait(200ms)
    send(client, printer_id, pages).int_at("id")
  })
}

// Makes a request for each job at once, when the middle one is due, and the rest soon will be.
fn as_they_come_due(ids: [Int], request: concurrent fn(Int) -> Reply) -> List<Reply> {
  jump_to_expiry(ids[ids.size / 2])
  tasks.map(ids.reversed(), request).reversed()
}

test "a new page that races with expiry either saves its job or changes nothing" {
  set_time_limit(5m)
  with_campus((Campus { ann, printer, .. }) => {
    ids = send_ten_apart(ann.client, printer.id, 10)
    since = scenarios.checkpoint()
    replies = as_they_come_due(ids, id => report(printer, id, 3))

    wait(5s)
    for reply in replies {
      expect ann.client.get("/jobs/{reply.int_at("id")}").body == reply.body
    }

    ended = replies.map(reply => (reply.text_at("state"), reply.int_at("printed")))
    (saved, too_late) =
      (ended.count(job => job == ("printing", 3)), ended.count(job => job == ("expired", 0)))
    expect saved > 0 and too_late > 0 and saved + too_late == ids.size
    expect used_and_held(ann.client) == (0, 10 * saved)
    expect not since.was_logged("isn't due")
  })
}

test "a change of copies that races with expiry is either refunded or refused" {
  set_time_limit(5m)
  with_campus((Campus { ann, printer, .. }) => {
    ids = send_ten_apart(ann.client, printer.id, 5)
    outcomes = as_they_come_due(ids, id => set_copies(ann.client, id, 2)).map(outcome)

    wait(5s)
    ended = List.filled_by(ids.size, at => {
      (outcomes[at], ann.client.get("/jobs/{ids[at]}").int_at("refund"))
    })

    (in_time, too_late) =
      (ended.count(job => job == ("200", 10)), ended.count(job => job == ("409 ended", 5)))
    expect in_time > 0 and too_late > 0 and in_time + too_late == ids.size
    expect used_and_held(ann.client) == (0, 0)
  })
}
