// A user chooses a job's printer after sending it.
import keys { KeyChecks }
import server/scenarios
import ./scenes {
  Site, outcome, pick_up, place, queue_of, release, report, send, send_to_wait, used_and_held,
  with_site,
}

with scenarios
with Keys, KeyChecks = scenes.database_password()

test "a waiting job is released, and then printed like any other" {
  with_site((Site { ann, one, two, .. }) => {
    sent = send_to_wait(ann.client, 10, copies: 2)
    id = sent.int_at("id")
    expect ann.client.get("/quota").int_at("available") == 80
    expect queue_of(one).is_empty() and queue_of(two).is_empty()

    for _ in 0..2 {
      released = release(ann.client, id, two.id)
      expect released.status() == 200 and place(released) == "queued at 2"
      expect released.text_at("expires_at") == sent.text_at("expires_at")
    }

    expect pick_up(two, id).status() == 200
    jammed = report(two, id, 7, is_final: true)
    expect place(jammed) == "stopped at 2" and jammed.int_at("refund") == 13
    expect ann.client.get("/quota").int_at("available") == 93
    for printer in [one, two] {
      expect outcome(release(ann.client, id, printer.id)) == "409 ended"
    }
  })
}

test "only its user releases a job, and only to a printer that exists" {
  with_site((Site { root, dee, ann, bo, one, two }) => {
    sent = send(ann.client, one.id, 30)
    id = sent.int_at("id")
    for printer_id in [two.id, 99] {
      expect [bo.client, dee, root].map(client => release(client, id, printer_id).status())
        == [404, 403, 403]
    }

    expect release(dee, id + 1, two.id).status() == 404
    expect release(two.client, id, two.id).status() == 401
    expect root.delete("/printers/{two.id}").status() == 204
    for body in [`{"printer_id": 99}`, `{"printer_id": 2}`, `{"printer_id": null}`, `{}`] {
      refused = ann.client.post("/jobs/{id}/release", body)
      expect refused.status() == 400 and refused.text_at("field") == "printer_id"
    }

    expect ann.client.get("/jobs/{id}").body == sent.body

    // The help desk are users too.
    expect place(release(dee, send_to_wait(dee, 5).int_at("id"), one.id)) == "queued at 1"
  })
}

test "a queued job can be moved until a printer begins it" {
  with_site((Site { ann, one, two, .. }) => {
    id = send(ann.client, one.id, 30).int_at("id")
    expect place(release(ann.client, id, two.id)) == "queued at 2"
    expect queue_of(one).is_empty() and queue_of(two) == [30]
    expect pick_up(one, id).status() == 404 and report(one, id, 5).status() == 404
    expect ann.client.get("/jobs/{id}").int_at("printed") == 0
    expect used_and_held(ann.client) == (0, 30)

    picked_up = pick_up(two, id)
    expect place(picked_up) == "printing at 2"
    expect outcome(release(ann.client, id, one.id)) == "409 begun"
    expect release(ann.client, id, two.id).body == picked_up.body

    expect place(ann.client.post("/jobs/{id}/cancel", "")) == "cancelling at 2"
    expect outcome(release(ann.client, id, two.id)) == "409 begun"
    expect used_and_held(ann.client) == (0, 30)
  })
}

test "a printer's list is in the order of sending, and not of release" {
  with_site((Site { ann, bo, one, .. }) => {
    id = send_to_wait(ann.client, 5).int_at("id")
    _ = send(bo.client, one.id, 8)
    _ = release(ann.client, id, one.id)
    expect queue_of(one) == [5, 8]
  })
}
