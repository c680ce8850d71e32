import keys { KeyChecks }
import server/scenarios
import ./scenes {
  Site, pick_up, place, queue_of, release, report, send, send_to_wait, skip, used_and_held,
  with_site,
}

with scenarios
with Keys, KeyChecks = scenes.database_password()

test "a recall makes a printer's queued jobs wait, and leaves the one that it has begun" {
  with_site((Site { dee, ann, bo, one, two, .. }) => {
    begun = send(ann.client, one.id, 40).int_at("id")
    _ = report(one, begun, 12)
    queued = [send(ann.client, one.id, 10), send(bo.client, one.id, 20)]
    _ = send(bo.client, two.id, 7)
    expect scenes.recall(ann.client, one.id).status() == 403
    expect scenes.recall(two.client, one.id).status() == 401
    expect scenes.recall(dee, 99).status() == 404
    expect queue_of(one) == [40, 10, 20]

    expect scenes.recall(dee, one.id).body == `{"recalled":2}`
    for sent in queued {
      job = dee.get("/jobs/{sent.int_at("id")}")
      expect place(job) == "waiting at null"
      expect job.text_at("expires_at") == sent.text_at("expires_at")
    }

    expect queue_of(one) == [40] and queue_of(two) == [7]
    expect report(one, begun, 12, is_final: true).int_at("refund") == 28
    expect used_and_held(ann.client) == (12, 10)
    expect ann.client.get("/quota").int_at("available") == 78
    expect scenes.recall(dee, one.id).body == `{"recalled":0}`
  })
}

test "a printer recalls its own jobs, and so does deleting it" {
  with_site((Site { root, dee, bo, one, two, .. }) => {
    id = send(bo.client, one.id, 20).int_at("id")
    expect scenes.recall(dee, one.id).body == `{"recalled":1}`
    expect release(bo.client, id, one.id).status() == 200
    expect bo.client.post("/printer/recall", "").status() == 401
    expect two.client.post("/printer/recall", "").body == `{"recalled":0}`
    expect one.client.post("/printer/recall", "").body == `{"recalled":1}`

    expect release(bo.client, id, one.id).status() == 200
    expect root.delete("/printers/{one.id}").status() == 204
    expect place(bo.client.get("/jobs/{id}")) == "waiting at null"
    expect scenes.recall(dee, one.id).status() == 404
    expect release(bo.client, id, one.id).status() == 400
    expect place(release(bo.client, id, two.id)) == "queued at 2"
  })
}

test "a job has a day from its sending to be picked up, wherever it has been" {
  with_site((Site { dee, ann, one, two, .. }) => {
    ids = [1, 2, 3].map(_ => send_to_wait(ann.client, 10).int_at("id"))

    skip(11h)
    expect release(ann.client, ids[1], one.id).status() == 200
    expect scenes.recall(dee, one.id).int_at("recalled") == 1
    expect release(ann.client, ids[1], two.id).status() == 200

    skip(12h)
    expect release(ann.client, ids[2], one.id).status() == 200
    expect pick_up(one, ids[2]).status() == 200
    expect used_and_held(ann.client) == (0, 30)

    skip(2h)
    jobs = ids.map(id => ann.client.get("/jobs/{id}"))
    expect jobs.map(place) == ["expired at null", "expired at 2", "printing at 1"]
    expect jobs[0].int_at("refund") == 10 and jobs[1].int_at("refund") == 10
    expect used_and_held(ann.client) == (0, 10)
  })
}
