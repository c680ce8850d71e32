import json
import keys { KeyChecks }
import server/scenarios
import ./scenes { Campus, cancel, send, used_and_held, with_campus }

with scenarios
with Keys, KeyChecks = scenes.database_password()

test "a job is held while it prints, and charged when its last page is out" {
  with_campus((Campus { ann, printer, .. }) => {
    id = send(ann.client, printer.id, 10, copies: 2).int_at("id")
    expect printer.client.get("/printer/jobs").int_at("items.0.id") == id
    for _ in 0..2 {
      expect scenes.pick_up(printer, id).text_at("state") == "printing"
    }

    expect scenes.report(printer, id, 19).text_at("state") == "printing"
    expect used_and_held(ann.client) == (0, 20)

    done = scenes.report(printer, id, 20)
    expect done.text_at("state") == "completed" and done.int_at("refund") == 0
    expect used_and_held(ann.client) == (20, 0)
    expect printer.client.get("/printer/jobs").int_at("items.size") == 0
    expect cancel(ann.client, id).text_at("code") == "ended"
  })
}

test "a printer that restarts learns from its second pickup where to go on from" {
  with_campus((Campus { admin, printer, .. }) => {
    id = send(admin, printer.id, 150).int_at("id")
    expect scenes.pick_up(printer, id).int_at("printed") == 0
    _ = scenes.report(printer, id, 40)

    expect scenes.queue_of(printer) == [150]
    again = scenes.pick_up(printer, id)
    expect again.status() == 200 and again.int_at("printed") == 40
    expect scenes.report(printer, id, 41).int_at("printed") == 41
    expect scenes.report(printer, id, 150).text_at("state") == "completed"
    expect used_and_held(admin) == (150, 0)
  })
}

test "a jam refunds the unprinted pages, and later reports change nothing" {
  with_campus((Campus { ann, printer, .. }) => {
    id = send(ann.client, printer.id, 20).int_at("id")
    jammed = scenes.report(printer, id, 7, is_final: true)
    expect jammed.text_at("state") == "stopped" and jammed.int_at("refund") == 13
    for printed in [0, 7, 20, 25] {
      expect scenes.report(printer, id, printed).body == jammed.body
    }

    expect used_and_held(ann.client) == (7, 0)
  })
}

test "a job that's cancelled while it prints pays for what came out" {
  with_campus((Campus { ann, printer, .. }) => {
    id = send(ann.client, printer.id, 20).int_at("id")
    _ = scenes.pick_up(printer, id)
    expect cancel(ann.client, id).text_at("state") == "cancelling"
    expect scenes.report(printer, id, 5).text_at("state") == "cancelling"
    expect used_and_held(ann.client) == (0, 20)

    ended = scenes.report(printer, id, 6, is_final: true)
    expect ended.text_at("state") == "cancelled" and ended.int_at("refund") == 14
    expect scenes.report(printer, id, 20, is_final: true).body == ended.body
    expect used_and_held(ann.client) == (6, 0)
  })
}

test "only the printer that a job was sent to sees it or reports on it" {
  with_campus((Campus { admin, ann, printer, .. }) => {
    other = scenes.add_printer(admin, "Lab")
    id = send(ann.client, printer.id, 20).int_at("id")
    expect other.client.get("/printer/jobs").int_at("items.size") == 0
    expect scenes.pick_up(other, id).status() == 404
    expect scenes.report(other, id, 20).status() == 404
    for client in [ann.client, admin] {
      expect client.post("/printer/jobs/{id}/report", `{"printed": 0, "is_final": true}`).status()
        == 401
    }

    expect cancel(printer.client, id).status() == 401
    expect ann.client.get("/jobs/{id}").text_at("state") == "queued"
  })
}

test "a printer's jobs are listed oldest first, up to 100 at a time" {
  with_campus((Campus { ann, printer, .. }) => {
    for pages in 1..=3 { _ = send(ann.client, printer.id, pages) }
    first = printer.client.get("/printer/jobs?limit=2")
    expect scenes.holds(first) == [1, 2]
    last = printer.client.get("/printer/jobs?limit=2&after={first.text_at("next")}")
    expect scenes.holds(last) == [3] and json.parse(last.body).at("next").opt_text() is none

    expect printer.client.get("/printer/jobs?limit=100").status() == 200
    for query in ["limit=0", "limit=101", "after=zz"] {
      expect printer.client.get("/printer/jobs?{query}").status() == 400
    }
  })
}
