// A user changes a job's copies after sending it.
import keys { KeyChecks }
import server/scenarios { Reply }
import ./scenes {
  Campus, available, cancel, outcome, pick_up, place, queue_of, quota_used_and_held, report, send,
  send_to_wait, set_copies, skip, used_and_held, with_campus,
}

with scenarios
with Keys, KeyChecks = scenes.database_password()

fn copies_and_hold(job: Reply) -> (Int, Int) { (job.int_at("copies"), job.int_at("hold")) }

test "fewer copies give pages back at once, and the refund goes by the new hold" {
  with_campus((Campus { ann, .. }) => {
    sent = send_to_wait(ann.client, 4, copies: 20)
    id = sent.int_at("id")
    expect available(ann.client) == 20

    skip(1h)
    changed = set_copies(ann.client, id, 2)
    expect changed.status() == 200 and place(changed) == "waiting at null"
    expect copies_and_hold(changed) == (2, 8)
    for field in ["id", "term_id", "title", "pages", "sent_at", "expires_at"] {
      expect changed.json_at(field) == sent.json_at(field)
    }

    again = set_copies(ann.client, id, 2)
    expect again.status() == 200 and again.body == changed.body
    expect used_and_held(ann.client) == (0, 8) and available(ann.client) == 92

    expect cancel(ann.client, id).int_at("refund") == 8
    expect available(ann.client) == 100
  })
}

test "a job with more copies keeps its place, and is printed by its new hold" {
  with_campus((Campus { admin, ann, printer, .. }) => {
    bo = scenes.enrol(admin, "bo")
    id = send(ann.client, printer.id, 10).int_at("id")
    _ = send(bo.client, printer.id, 5)
    changed = set_copies(ann.client, id, 3)
    expect changed.status() == 200 and place(changed) == "queued at 1"
    expect changed.int_at("hold") == 30 and available(ann.client) == 70
    expect queue_of(printer) == [30, 5]

    expect copies_and_hold(pick_up(printer, id)) == (3, 30)
    expect place(report(printer, id, 10)) == "printing at 1"
    jammed = report(printer, id, 25, is_final: true)
    expect place(jammed) == "stopped at 1" and jammed.int_at("refund") == 5
    expect used_and_held(ann.client) == (25, 0) and available(ann.client) == 75
    expect used_and_held(bo.client) == (0, 5)
  })
}

test "a printer that goes by the old number charges only the new hold" {
  with_campus((Campus { ann, printer, .. }) => {
    id = send(ann.client, printer.id, 10, copies: 3).int_at("id")
    _ = set_copies(ann.client, id, 1)
    done = report(printer, id, 12)
    expect place(done) == "completed at 1"
    expect ["printed", "overrun", "refund"].map(field => done.int_at(field)) == [10, 2, 0]

    for copies in [1, 2, 1_000_000] {
      expect outcome(set_copies(ann.client, id, copies)) == "409 ended"
    }

    expect ann.client.get("/jobs/{id}").body == done.body
    expect used_and_held(ann.client) == (10, 0) and available(ann.client) == 90
  })
}

test "a job that's begun keeps its copies, whatever the number" {
  with_campus((Campus { ann, printer, .. }) => {
    id = send(ann.client, printer.id, 10, copies: 2).int_at("id")
    _ = pick_up(printer, id)
    for state in ["printing", "cancelling"] {
      if state == "cancelling" { _ = cancel(ann.client, id) }
      for copies in [1, 2, 3, 1_000_000] {
        expect outcome(set_copies(ann.client, id, copies)) == "409 begun"
        expect used_and_held(ann.client) == (0, 20)
      }

      job = ann.client.get("/jobs/{id}")
      expect job.text_at("state") == state and copies_and_hold(job) == (2, 20)
    }
  })
}

test "only its user changes a job's copies, and nothing else about it" {
  with_campus((Campus { admin, ann, printer, .. }) => {
    bo = scenes.enrol(admin, "bo")
    dee = scenes.enrol_at_help_desk(admin, "dee").client
    sent = send_to_wait(ann.client, 10, copies: 2)
    id = sent.int_at("id")
    expect [bo.client, dee, admin, printer.client].map(client => set_copies(client, id, 1).status())
      == [404, 403, 403, 401]
    expect [ann.client, dee].map(client => set_copies(client, 99, 1).status()) == [404, 404]

    for body in [
      `{"copies": 0}`,
      `{"copies": -1}`,
      `{"copies": 1.5}`,
      `{"copies": 1000001}`,
      `{"copies": null}`,
      `{}`,
      `{"copies": 1, "pages": 5}`,
    ] {
      for client in [ann.client, bo.client, dee] {
        expect client.patch("/jobs/{id}", body).status() == 400
      }
    }

    expect ann.client.get("/jobs/{id}").body == sent.body
    expect used_and_held(ann.client) == (0, 20)

    // The help desk are users too.
    expect copies_and_hold(set_copies(dee, send_to_wait(dee, 5).int_at("id"), 3)) == (3, 15)
  })
}

test "a job's new copies count against the term in which it was sent" {
  with_campus(campus => {
    Campus { ann, term_id, .. } = campus
    next = scenes.change_terms_at(campus, "2027-03-01T10:00:00Z", pages: 100)
    id = send_to_wait(ann.client, 10, copies: 3).int_at("id")

    skip(2h)
    expect set_copies(ann.client, id, 1).status() == 200
    first = "/quota?term_id={term_id}"
    expect quota_used_and_held(ann.client, first) == (100, 0, 10)
    expect ann.client.get(first).int_at("available") == 90
    expect used_and_held(ann.client) == (0, 0) and available(ann.client) == 100

    // The new term's pages neither help nor hinder.
    expect outcome(set_copies(ann.client, id, 11)) == "409 over_quota"
    expect send_to_wait(ann.client, 100).int_at("term_id") == next
    expect set_copies(ann.client, id, 10).int_at("term_id") == term_id
    expect quota_used_and_held(ann.client, first) == (100, 0, 100)
  })
}

test "more copies have to fit, down to the last page" {
  with_campus((Campus { ann, printer, .. }) => {
    _ = report(printer, send(ann.client, printer.id, 25).int_at("id"), 25)
    other = send_to_wait(ann.client, 15)
    sent = send_to_wait(ann.client, 1, copies: 40)
    id = sent.int_at("id")
    for copies in [61, 1_000_000] {
      expect outcome(set_copies(ann.client, id, copies)) == "409 over_quota"
    }

    expect ann.client.get("/jobs/{id}").body == sent.body
    for copies in [60, 60, 59] {
      expect copies_and_hold(set_copies(ann.client, id, copies)) == (copies, copies)
      expect used_and_held(ann.client) == (25, 15 + copies)
    }

    expect ann.client.get("/jobs/{other.int_at("id")}").body == other.body
  })
}

test "a change of copies stores nothing more, and is made again under the same key" {
  with_campus((Campus { ann, .. }) => {
    id = send_to_wait(ann.client, 10).int_at("id")
    (rows, keyed) = (scenes.stored_rows(), scenes.with_idempotency_key(ann.client))
    for copies in [2, 3, 2] {
      expect set_copies(keyed, id, copies).int_at("copies") == copies
    }

    expect scenes.stored_rows() == rows and used_and_held(ann.client) == (0, 20)
  })
}
