import keys { KeyChecks }
import tasks
import server/scenarios { TestClient }
import ./scenes {
  Campus, cancel, outcome, place, queue_of, send, send_to_wait, set_card, tap, used_and_held,
  with_campus, with_card,
}

with scenarios
with Keys, KeyChecks = scenes.database_password()

fn has_card(staff: TestClient, name: Str) -> Bool {
  staff.get("/users?name={name}").json_at("items.0.has_card") == "true"
}

test "only an admin gives or removes a card, and neither a reply nor the log shows it" {
  with_card("A-1001", (Campus { admin, ann, .. }) => {
    bo = scenes.enrol(admin, "bo")
    dee = scenes.enrol_at_help_desk(admin, "dee").client
    since = scenarios.checkpoint()
    for client in [dee, bo.client] { expect set_card(client, bo.id, "B-1").status() == 403 }
    expect dee.get("/users?name=bo").json_at("items.0.has_card") == "false"

    added = admin.post("/users", `{"name": "cy", "kind": "student", "card": "A-1003"}`)
    expect added.status() == 201 and has_card(dee, "cy")
    for reply in [added, set_card(admin, bo.id, "A-1001"), admin.get("/users")] {
      expect not reply.contains("A-100")
    }

    expect not since.was_logged("A-100")

    // An edit that leaves the card out keeps it.
    expect admin.patch("/users/{ann.id}", `{"kind": "staff"}`).status() == 204
    expect has_card(dee, "ann")
    expect admin.patch("/users/{ann.id}", `{"card": null}`).status() == 204
    expect not has_card(dee, "ann")
    expect admin.post("/users", `{"name": "di", "kind": "staff", "card": null}`).status() == 201
    expect not has_card(dee, "di")
  })
}

test "another user's card is refused, along with the rest of the request" {
  with_card("A-1001", (Campus { admin, ann, .. }) => {
    bo = scenes.enrol(admin, "bo")
    if each(false, true) {
      expect scenes.take_step(admin, ann.id, scenes.disabling).status() == 204
    }

    expect outcome(admin.patch("/users/{bo.id}", `{"card": "A-1001", "kind": "staff"}`))
      == "409 card_taken"
    expect scenes.standing(admin, "bo") == "user, student" and not has_card(admin, "bo")
    expect outcome(admin.post("/users", `{"name": "cy", "kind": "student", "card": "A-1001"}`))
      == "409 card_taken"
    expect admin.get("/users?name=cy").int_at("items.size") == 0

    // Her own card isn't in her way, and it's free once she has another.
    for card in ["A-1001", "A-2002"] { expect set_card(admin, ann.id, card).status() == 204 }
    expect set_card(admin, bo.id, "A-1001").status() == 204
  })
}

test "a card has 1 to 64 characters, and is compared exactly" {
  with_card("A-1001", (Campus { admin, .. }) => {
    bo = scenes.enrol(admin, "bo")
    for card in ["", "é".repeat(65), "A\0"] { expect set_card(admin, bo.id, card).status() == 400 }
    expect not has_card(admin, "bo")
    for card in ["a-1001", "A-1001 ", "A-100", "7", "é".repeat(64)] {
      expect set_card(admin, bo.id, card).status() == 204
    }
  })
}

test "if one card is given to two users at once, just one of them gets it" {
  with_campus((Campus { admin, ann, .. }) => {
    bo = scenes.enrol(admin, "bo")
    outcomes = simulate(only: [], () => {
      tasks.map([ann.id, bo.id], id => outcome(set_card(admin, id, "A-1001")))
    })

    expect outcomes.sorted() == ["204", "409 card_taken"]
    expect ["ann", "bo"].map(name => has_card(admin, name)) == outcomes.map(it => it == "204")
  })
}

// ## Tapping

test "a tap releases its user's waiting jobs, and no others" {
  with_card("A-1001", (Campus { admin, ann, printer, .. }) => {
    bo = scenes.enrol(admin, "bo")
    lab = scenes.add_printer(admin, "Lab")
    ids = [5, 10, 15].map(pages => send_to_wait(ann.client, pages).int_at("id"))
    _ = send(ann.client, printer.id, 20)
    bos = send_to_wait(bo.client, 8).int_at("id")
    cancelled = cancel(ann.client, ids[1])
    expect cancelled.text_at("state") == "cancelled" and cancelled.int_at("refund") == 10
    expect ann.client.post("/printer/release", `{"card": "A-1001"}`).status() == 401

    expect tap(lab, "A-1001").body == `{"released":2}`
    expect tap(lab, "A-1001").body == `{"released":0}`
    expect queue_of(lab) == [5, 15] and queue_of(printer) == [20]
    expect used_and_held(ann.client) == (0, 40)
    expect place(bo.client.get("/jobs/{bos}")) == "waiting at null"
  })
}

test "a card that's been replaced or removed, or whose user is disabled, releases nothing" {
  with_card("A-1001", (Campus { admin, ann, printer, .. }) => {
    id = send_to_wait(ann.client, 10).int_at("id")
    expect set_card(admin, ann.id, "A-2002").status() == 204
    unknown = tap(printer, "A-1001")
    expect outcome(unknown) == "404 unknown_card"
    for card in ["a-2002", "A-2002 ", "A-200", "%"] {
      expect tap(printer, card).body == unknown.body
    }

    for body in [`{"card": null}`, `{"card": ""}`, `{}`] {
      expect printer.client.post("/printer/release", body).status() == 400
    }

    expect scenes.take_step(admin, ann.id, scenes.disabling).status() == 204
    expect tap(printer, "A-2002").body == unknown.body
    expect place(admin.get("/jobs/{id}")) == "waiting at null"

    expect scenes.take_step(admin, ann.id, scenes.enabling).status() == 204
    expect tap(printer, "A-2002").body == `{"released":1}`
    expect admin.patch("/users/{ann.id}", `{"card": null}`).status() == 204
    expect tap(printer, "A-2002").body == unknown.body
  })
}

test "a tap releases jobs of any term, and each counts against the one in which it was sent" {
  with_card("A-1001", campus => {
    Campus { ann, printer, .. } = campus
    expect scenes.change_terms_at(campus, "2027-03-01T10:00:00Z", pages: 100) == 2
    first = send_to_wait(ann.client, 10).int_at("id")
    scenes.skip(2h)
    second = send_to_wait(ann.client, 5).int_at("id")

    expect tap(printer, "A-1001").body == `{"released":2}`
    expect place(scenes.report(printer, first, 10)) == "completed at 1"
    expect place(scenes.report(printer, second, 5)) == "completed at 1"
    expect scenes.quota_used_and_held(ann.client, "/quota?term_id=1") == (100, 10, 0)
    expect scenes.quota_used_and_held(ann.client, "/quota?term_id=2") == (100, 5, 0)
  })
}

test "stopping a card waits for a tap that's under way" {
  stop = each(`{"card": null}`, `{"disabled": true}`)
  with_card("A-1001", (Campus { admin, ann, printer, .. }) => {
    id = send_to_wait(ann.client, 10).int_at("id")
    replies = scenes.with_saves_held_up("print_job", 2, turn => {
      if turn == 0 { return tap(printer, "A-1001") }
      expect admin.patch("/users/{ann.id}", stop).status() == 204
      admin.get("/jobs/{id}")
    })

    expect replies[0].body == `{"released":1}` and place(replies[1]) == "queued at 1"
  })
}
