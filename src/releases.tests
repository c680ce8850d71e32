// A user chooses a job's printer after sending it.
import keys { KeyChecks }
import server/scenarios
import ./scenes {
  Campus, cancel, outcome, pick_up, place, queue_of, release, report, send, send_to_wait,
  used_and_held, with_campus,
}

with scenarios
with Keys, KeyChecks = scenes.database_password()

test "a waiting job is released, and then printed like any other" {
  with_campus((Campus { admin, ann, printer, .. }) => {
    lab = scenes.add_printer(admin, "Lab")
    sent = send_to_wait(ann.client, 10, copies: 2)
    id = sent.int_at("id")
    expect ann.client.get("/quota").int_at("available") == 80
    expect queue_of(printer).is_empty() and queue_of(lab).is_empty()

    for _ in 0..2 {
      released = release(ann.client, id, lab.id)
      expect released.status() == 200 and place(released) == "queued at 2"
      expect released.text_at("expires_at") == sent.text_at("expires_at")
    }

    expect pick_up(lab, id).status() == 200
    jammed = report(lab, id, 7, is_final: true)
    expect place(jammed) == "stopped at 2" and jammed.int_at("refund") == 13
    expect ann.client.get("/quota").int_at("available") == 93
    for printer_id in [printer.id, lab.id] {
      expect outcome(release(ann.client, id, printer_id)) == "409 ended"
    }
  })
}

test "only its user releases a job, and only to a printer that exists" {
  with_campus((Campus { admin, ann, printer, .. }) => {
    bo = scenes.enrol(admin, "bo")
    dee = scenes.enrol_at_help_desk(admin, "dee").client
    lab = scenes.add_printer(admin, "Lab")
    sent = send(ann.client, printer.id, 30)
    id = sent.int_at("id")
    for printer_id in [lab.id, 99] {
      expect [bo.client, dee, admin].map(client => release(client, id, printer_id).status())
        == [404, 403, 403]
    }

    expect release(dee, id + 1, lab.id).status() == 404
    expect release(lab.client, id, lab.id).status() == 401
    expect admin.delete("/printers/{lab.id}").status() == 204
    for body in [`{"printer_id": 99}`, `{"printer_id": 2}`, `{"printer_id": null}`, `{}`] {
      refused = ann.client.post("/jobs/{id}/release", body)
      expect refused.status() == 400 and refused.text_at("field") == "printer_id"
    }

    expect ann.client.get("/jobs/{id}").body == sent.body

    // The help desk are users too.
    expect place(release(dee, send_to_wait(dee, 5).int_at("id"), printer.id)) == "queued at 1"
  })
}

test "a queued job can be moved until a printer begins it" {
  with_campus((Campus { admin, ann, printer, .. }) => {
    lab = scenes.add_printer(admin, "Lab")
    id = send(ann.client, printer.id, 30).int_at("id")
    expect place(release(ann.client, id, lab.id)) == "queued at 2"
    expect queue_of(printer).is_empty() and queue_of(lab) == [30]
    expect pick_up(printer, id).status() == 404 and report(printer, id, 5).status() == 404
    expect ann.client.get("/jobs/{id}").int_at("printed") == 0
    expect used_and_held(ann.client) == (0, 30)

    picked_up = pick_up(lab, id)
    expect place(picked_up) == "printing at 2"
    expect outcome(release(ann.client, id, printer.id)) == "409 begun"
    expect release(ann.client, id, lab.id).body == picked_up.body

    expect place(cancel(ann.client, id)) == "cancelling at 2"
    expect outcome(release(ann.client, id, lab.id)) == "409 begun"
    expect used_and_held(ann.client) == (0, 30)
  })
}

test "a printer's list is in the order of sending, and not of release" {
  with_campus((Campus { admin, ann, printer, .. }) => {
    bo = scenes.enrol(admin, "bo")
    id = send_to_wait(ann.client, 5).int_at("id")
    _ = send(bo.client, printer.id, 8)
    _ = release(ann.client, id, printer.id)
    expect queue_of(printer) == [5, 8]
  })
}

test "a release that's retried after a recall queues its job again, even under the same key" {
  with_campus((Campus { ann, printer, .. }) => {
    id = send_to_wait(ann.client, 5).int_at("id")
    keyed = scenes.with_idempotency_key(ann.client)
    expect place(release(keyed, id, printer.id)) == "queued at 1"
    expect scenes.recall_own(printer).body == `{"recalled":1}`
    expect release(keyed, id, printer.id).status() == 200 and queue_of(printer) == [5]
  })
}
