import keys { KeyChecks }
import tasks
import server/scenarios
import server/test_db
import ./scenes { Campus, enrol_at_help_desk, holds, used_and_held, with_campus }

with scenarios
with Keys, KeyChecks = scenes.database_password()

test "sending a job holds its pages at once, and one that doesn't fit holds none" {
  with_campus((Campus { ann, printer, .. }) => {
    sent = scenes.send(ann.client, printer.id, 30, copies: 3)
    expect sent.status() == 201 and sent.int_at("hold") == 90 and sent.text_at("state") == "queued"
    expect scenes.send(ann.client, printer.id, 11).text_at("code") == "over_quota"
    expect used_and_held(ann.client) == (0, 90)
    expect ann.client.get("/quota").int_at("available") == 10
  })
}

test "a job needs at least one page and one copy, and any printer that it names has to exist" {
  with_campus((Campus { ann, printer, .. }) => {
    for (pages, copies) in [(0, 1), (1, 0), (-2, -2), (1 << 32, 1 << 32)] {
      expect scenes.send(ann.client, printer.id, pages, copies).status() == 400
    }

    expect scenes.send(ann.client, printer.id + 1, 1).text_at("field") == "printer_id"
    expect used_and_held(ann.client) == (0, 0)
  })
}

test "jobs that are sent at once can't squeeze into the same pages" {
  with_campus((Campus { ann, printer, .. }) => {
    statuses = tasks.map_index(5, _ => scenes.send(ann.client, printer.id, 40).status())
    expect statuses.sorted() == [201, 201, 409, 409, 409]
    expect used_and_held(ann.client) == (0, 80)
  })
}

test "cancelling a queued job refunds all of it, once" {
  with_campus((Campus { ann, printer, .. }) => {
    id = scenes.send(ann.client, printer.id, 30, copies: 2).int_at("id")
    _ = scenes.send(ann.client, printer.id, 5)
    for cancelled in tasks.map_index(2, _ => scenes.cancel(ann.client, id)) {
      expect cancelled.text_at("state") == "cancelled" and cancelled.int_at("refund") == 60
    }

    expect used_and_held(ann.client) == (0, 5)
  })
}

test "cancelling a job again stores nothing, even under a new idempotency key" {
  with_campus((Campus { ann, printer, .. }) => {
    id = scenes.send(ann.client, printer.id, 1).int_at("id")
    for turn in 0..10 {
      client = scenes.with_idempotency_key(ann.client, "key {turn}")
      expect scenes.cancel(client, id).text_at("state") == "cancelled"
    }

    expect test_db.rows("select 1 from acted_once").size == 0
  })
}

test "only its owner and the help desk see or cancel a job" {
  with_campus((Campus { admin, ann, printer, .. }) => {
    (bo, desk) = (scenes.enrol(admin, "bo").client, enrol_at_help_desk(admin, "desk").client)
    id = scenes.send(ann.client, printer.id, 30).int_at("id")
    expect bo.get("/jobs").int_at("items.size") == 0
    expect bo.get("/jobs/{id}").status() == 404
    expect bo.get("/users/{ann.id}/jobs").status() == 403
    expect scenes.cancel(bo, id).status() == 404
    expect ann.client.get("/jobs/{id}").text_at("state") == "queued"

    expect desk.get("/users/{ann.id}/jobs").int_at("items.0.id") == id
    expect scenes.cancel(desk, id).int_at("refund") == 30
    expect scenes.cancel(desk, id + 1).status() == 404
    expect used_and_held(ann.client) == (0, 0)
  })
}

test "jobs are listed newest first, a page at a time" {
  with_campus((Campus { ann, printer, .. }) => {
    for pages in 1..=3 { _ = scenes.send(ann.client, printer.id, pages) }
    first = ann.client.get("/jobs?limit=2")
    expect first.int_at("items.0.pages") == 3 and first.int_at("items.size") == 2
    expect ann.client.get("/jobs?after={first.text_at("next")}").int_at("items.0.pages") == 1
  })
}

test "a job with no printer waits, holds its pages, and is hidden from printers" {
  with_campus((Campus { ann, printer, .. }) => {
    body = each(
      `{"title": "Essay", "pages": 10, "copies": 2}`,
      `{"printer_id": null, "title": "Essay", "pages": 10, "copies": 2}`,
    )
    sent = ann.client.post("/jobs", body)
    expect sent.status() == 201 and scenes.place(sent) == "waiting at null"
    expect sent.int_at("hold") == 20 and not sent.contains("refund")
    expect scenes.outcome(scenes.send_to_wait(ann.client, 81)) == "409 over_quota"
    expect used_and_held(ann.client) == (0, 20)

    id = sent.int_at("id")
    expect scenes.queue_of(printer).is_empty()
    expect scenes.pick_up(printer, id).status() == 404
    expect scenes.report(printer, id, 5).status() == 404

    cancelled = scenes.cancel(ann.client, id)
    expect scenes.place(cancelled) == "cancelled at null" and cancelled.int_at("refund") == 20
    expect used_and_held(ann.client) == (0, 0)
  })
}

test "a list of jobs can be limited to one state" {
  with_campus((Campus { admin, ann, printer, .. }) => {
    bo = scenes.enrol(admin, "bo")
    dee = enrol_at_help_desk(admin, "dee").client
    lab = scenes.add_printer(admin, "Lab")
    ids = [5, 10, 15].map(pages => scenes.send_to_wait(ann.client, pages).int_at("id"))
    _ = scenes.send(ann.client, printer.id, 20)
    _ = scenes.send_to_wait(bo.client, 8)
    _ = scenes.cancel(ann.client, ids[1])
    _ = scenes.set_card(admin, ann.id, "A-1001")
    _ = scenes.tap(lab, "A-1001")

    expect holds(ann.client.get("/jobs?state=queued")) == [20, 15, 5]
    expect holds(ann.client.get("/jobs?state=cancelled")) == [10]
    expect holds(ann.client.get("/jobs?state=waiting")).is_empty()
    expect holds(dee.get("/users/{bo.id}/jobs?state=waiting")) == [8]
    expect holds(dee.get("/users/{bo.id}/jobs?state=queued")).is_empty()
    expect ann.client.get("/jobs?state=lost").status() == 400
    expect dee.get("/users/{bo.id}/jobs?state=lost").status() == 400

    next = ann.client.get("/jobs?state=queued&limit=2").text_at("next")
    expect holds(ann.client.get("/jobs?state=queued&after={next}")) == [5]
  })
}

test "a send that's repeated under its key gets its first reply, and the key is its user's own" {
  with_campus((Campus { admin, ann, .. }) => {
    dee = enrol_at_help_desk(admin, "dee").client
    keyed = scenes.with_idempotency_key(ann.client)
    first = scenes.send_to_wait(keyed, 10)
    id = first.int_at("id")
    expect scenes.cancel(ann.client, id).text_at("state") == "cancelled"

    again = scenes.send_to_wait(keyed, 10)
    expect again.status() == 201 and again.body == first.body
    expect again.text_at("state") == "waiting"
    expect scenes.outcome(scenes.send_to_wait(keyed, 11)) == "409 key_reused"
    expect used_and_held(ann.client) == (0, 0)

    dees = scenes.send_to_wait(scenes.with_idempotency_key(dee), 10)
    expect dees.status() == 201 and dees.int_at("id") != id and used_and_held(dee) == (0, 10)
  })
}

test "a job's title and a grant's reason have 1 to 200 characters" {
  with_campus((Campus { admin, ann, .. }) => {
    dee = enrol_at_help_desk(admin, "dee").client
    for (text, status) in [("é".repeat(200), 201), ("é".repeat(201), 400), ("", 400)] {
      sent = ann.client.post("/jobs", json.object().put("title", text).put("pages", 1).finish())
      body = json.object().put("pages", 5).put("reason", text).finish()
      granted = dee.post("/users/{ann.id}/grants", body)
      expect sent.status() == status and granted.status() == status
      if status == 400 {
        expect sent.text_at("field") == "title" and granted.text_at("field") == "reason"
      }
    }

    expect scenes.quota_used_and_held(ann.client, "/quota") == (105, 0, 1)
  })
}
