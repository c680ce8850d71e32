import keys { KeyChecks }
import server/scenarios { becomes_true, wait }
import ./scenes {
  Campus, cancel, pick_up, quota_used_and_held, report, send, skip, sleep_through, used_and_held,
  with_campus,
}

with scenarios
with Keys, KeyChecks = scenes.database_password()

test "a job that's never picked up is refunded after a day, and not before" {
  with_campus((Campus { ann, printer, .. }) => {
    id = send(ann.client, printer.id, 20).int_at("id")
    sleep_through(24h - 30s)
    wait(20s)
    expect used_and_held(ann.client) == (0, 20)
    expect becomes_true(20s, () => used_and_held(ann.client) == (0, 0))

    expired = ann.client.get("/jobs/{id}")
    expect expired.text_at("state") == "expired" and expired.int_at("refund") == 20
    expect pick_up(printer, id).status() == 409
    expect report(printer, id, 20).body == expired.body
  })
}

test "a pickup or a new page gives the printer another day, and a repeat doesn't" {
  with_campus((Campus { ann, printer, .. }) => {
    [picked_up, advanced, stuck] = [20, 30, 40].map(
      pages => send(ann.client, printer.id, pages).int_at("id")
    ) else panic("there are three")
    for id in [advanced, stuck] { _ = report(printer, id, 3) }

    sleep_through(20h)
    _ = pick_up(printer, picked_up)
    _ = report(printer, advanced, 4)
    _ = pick_up(printer, stuck)
    _ = report(printer, stuck, 3)
    expect cancel(ann.client, advanced).status() == 200

    sleep_through(20h)
    wait(10s)
    expect used_and_held(ann.client) == (3, 50)

    sleep_through(5h)
    expect becomes_true(10s, () => used_and_held(ann.client) == (7, 0))
    expect ann.client.get("/jobs/{advanced}").text_at("state") == "cancelled"
  })
}

test "a deleted printer's jobs can be cancelled, and the rest expire" {
  with_campus((Campus { admin, ann, printer, .. }) => {
    for pages in [10, 20, 30, 40] { _ = send(ann.client, printer.id, pages) }
    for id in [3, 4] { _ = report(printer, id, id) }
    expect admin.delete("/printers/{printer.id}").status() == 204
    expect report(printer, 3, 30).status() == 401
    expect used_and_held(ann.client) == (0, 100)

    expect cancel(ann.client, 1).int_at("refund") == 10
    expect cancel(ann.client, 4).text_at("state") == "cancelling"
    expect send(ann.client, printer.id, 1).text_at("field") == "printer_id"

    // One that takes its name doesn't take its jobs.
    expect report(scenes.add_printer(admin, "Library"), 3, 30).status() == 404

    skip(25h)
    jobs = [2, 3, 4].map(id => ann.client.get("/jobs/{id}"))
    expect jobs.map(job => (job.text_at("state"), job.int_at("refund")))
      == [("expired", 20), ("expired", 27), ("cancelled", 36)]
    expect used_and_held(ann.client) == (7, 0)
  })
}

test "a disabled user's jobs can be printed or cancelled, and the rest expire" {
  with_campus((Campus { admin, ann, printer, .. }) => {
    for pages in [10, 20, 30, 40] { _ = send(ann.client, printer.id, pages) }
    _ = report(printer, 4, 4)
    expect admin.patch("/users/{ann.id}", `{"disabled": true}`).status() == 204
    expect send(ann.client, printer.id, 1).status() == 401
    expect quota_used_and_held(admin, "/users/{ann.id}/quota") == (100, 0, 100)

    expect pick_up(printer, 1).status() == 200
    expect report(printer, 1, 3, is_final: true).int_at("refund") == 7
    expect cancel(admin, 2).int_at("refund") == 20

    skip(25h)
    jobs = [3, 4].map(id => admin.get("/jobs/{id}"))
    expect jobs.map(job => (job.text_at("state"), job.int_at("refund")))
      == [("expired", 30), ("expired", 36)]
    expect quota_used_and_held(admin, "/users/{ann.id}/quota") == (100, 7, 0)

    expect admin.patch("/users/{ann.id}", `{"disabled": false}`).status() == 204
    expect used_and_held(scenes.log_in("ann")) == (7, 0)
  })
}
