import keys { KeyChecks }
import server/scenarios
import ./scenes { Campus, place, queue_of, release, report, send, used_and_held, with_campus }

with scenarios
with Keys, KeyChecks = scenes.database_password()

test "a recall makes a printer's queued jobs wait, and leaves the one that it has begun" {
  with_campus((Campus { admin, ann, printer, .. }) => {
    bo = scenes.enrol(admin, "bo")
    dee = scenes.enrol_at_help_desk(admin, "dee").client
    lab = scenes.add_printer(admin, "Lab")
    begun = send(ann.client, printer.id, 40).int_at("id")
    _ = report(printer, begun, 12)
    queued = [send(ann.client, printer.id, 10), send(bo.client, printer.id, 20)]
    _ = send(bo.client, lab.id, 7)
    expect scenes.recall(ann.client, printer.id).status() == 403
    expect scenes.recall(lab.client, printer.id).status() == 401
    expect scenes.recall(dee, 99).status() == 404
    expect queue_of(printer) == [40, 10, 20]

    expect scenes.recall(dee, printer.id).body == `{"recalled":2}`
    for sent in queued {
      job = dee.get("/jobs/{sent.int_at("id")}")
      expect place(job) == "waiting at null"
      expect job.text_at("expires_at") == sent.text_at("expires_at")
    }

    expect queue_of(printer) == [40] and queue_of(lab) == [7]
    expect report(printer, begun, 12, is_final: true).int_at("refund") == 28
    expect used_and_held(ann.client) == (12, 10)
    expect ann.client.get("/quota").int_at("available") == 78
    expect scenes.recall(dee, printer.id).body == `{"recalled":0}`
  })
}

test "a printer recalls its own jobs, and so does deleting it" {
  with_campus((Campus { admin, printer, .. }) => {
    bo = scenes.enrol(admin, "bo")
    dee = scenes.enrol_at_help_desk(admin, "dee").client
    lab = scenes.add_printer(admin, "Lab")
    id = send(bo.client, printer.id, 20).int_at("id")
    expect scenes.recall(dee, printer.id).body == `{"recalled":1}`
    expect release(bo.client, id, printer.id).status() == 200
    expect bo.client.post("/printer/recall", "").status() == 401
    expect scenes.recall_own(lab).body == `{"recalled":0}`
    expect scenes.recall_own(printer).body == `{"recalled":1}`

    expect release(bo.client, id, printer.id).status() == 200
    expect admin.delete("/printers/{printer.id}").status() == 204
    expect place(bo.client.get("/jobs/{id}")) == "waiting at null"
    expect scenes.recall(dee, printer.id).status() == 404
    expect release(bo.client, id, printer.id).status() == 400
    expect place(release(bo.client, id, lab.id)) == "queued at 2"
  })
}
