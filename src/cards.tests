import keys { KeyChecks }
import tasks
import server/scenarios { TestClient }
import ./scenes {
  Site, outcome, place, queue_of, send, send_to_wait, set_card, tap, used_and_held, with_site,
}

with scenarios
with Keys, KeyChecks = scenes.database_password()

// Ann's card is "A-1001", and Bo has none.
fn with_card(scene: fn(Site)) {
  with_site(site => {
    expect set_card(site.root, site.ann.id, "A-1001").status() == 204
    scene(site)
  })
}

fn has_card(staff: TestClient, name: Str) -> Bool {
  staff.get("/users?name={name}").json_at("items.0.has_card") == "true"
}

test "only an admin gives or removes a card, and neither a reply nor the log shows it" {
  with_card((Site { root, dee, ann, bo, .. }) => {
    since = scenarios.checkpoint()
    for client in [dee, bo.client] { expect set_card(client, bo.id, "B-1").status() == 403 }
    expect dee.get("/users?name=bo").json_at("items.0.has_card") == "false"

    added = root.post("/users", `{"name": "cy", "kind": "student", "card": "A-1003"}`)
    expect added.status() == 201 and has_card(dee, "cy")
    for reply in [added, set_card(root, bo.id, "A-1001"), root.get("/users")] {
      expect not reply.contains("A-100")
    }

    expect not since.was_logged("A-100")

    // An edit that leaves the card out keeps it.
    expect root.patch("/users/{ann.id}", `{"kind": "staff"}`).status() == 204
    expect has_card(dee, "ann")
    expect root.patch("/users/{ann.id}", `{"card": null}`).status() == 204
    expect not has_card(dee, "ann")
    expect root.post("/users", `{"name": "di", "kind": "staff", "card": null}`).status() == 201
    expect not has_card(dee, "di")
  })
}

test "another user's card is refused, along with the rest of the request" {
  with_card((Site { root, ann, bo, .. }) => {
    if each(false, true) {
      expect scenes.take_step(root, ann.id, scenes.disabling).status() == 204
    }

    expect outcome(root.patch("/users/{bo.id}", `{"card": "A-1001", "kind": "staff"}`))
      == "409 card_taken"
    expect scenes.standing(root, "bo") == "user, student" and not has_card(root, "bo")
    expect outcome(root.post("/users", `{"name": "cy", "kind": "student", "card": "A-1001"}`))
      == "409 card_taken"
    expect root.get("/users?name=cy").int_at("items.size") == 0

    // Her own card isn't in her way, and it's free once she has another.
    for card in ["A-1001", "A-2002"] { expect set_card(root, ann.id, card).status() == 204 }
    expect set_card(root, bo.id, "A-1001").status() == 204
  })
}

test "a card has 1 to 64 characters, and is compared exactly" {
  with_card((Site { root, bo, .. }) => {
    for card in ["", "é".repeat(65), "A\0"] { expect set_card(root, bo.id, card).status() == 400 }
    expect not has_card(root, "bo")
    for card in ["a-1001", "A-1001 ", "A-100", "7", "é".repeat(64)] {
      expect set_card(root, bo.id, card).status() == 204
    }
  })
}

test "if one card is given to two users at once, just one of them gets it" {
  with_site((Site { root, ann, bo, .. }) => {
    outcomes = simulate(only: [], () => {
      tasks.map([ann.id, bo.id], id => outcome(set_card(root, id, "A-1001")))
    })

    expect outcomes.sorted() == ["204", "409 card_taken"]
    expect ["ann", "bo"].map(name => has_card(root, name)) == outcomes.map(it => it == "204")
  })
}

// ## Tapping

test "a tap releases its user's waiting jobs, and no others" {
  with_card((Site { ann, bo, one, two, .. }) => {
    ids = [5, 10, 15].map(pages => send_to_wait(ann.client, pages).int_at("id"))
    _ = send(ann.client, one.id, 20)
    bos = send_to_wait(bo.client, 8).int_at("id")
    cancelled = ann.client.post("/jobs/{ids[1]}/cancel", "")
    expect cancelled.text_at("state") == "cancelled" and cancelled.int_at("refund") == 10
    expect ann.client.post("/printer/release", `{"card": "A-1001"}`).status() == 401

    expect tap(two, "A-1001").body == `{"released":2}`
    expect tap(two, "A-1001").body == `{"released":0}`
    expect queue_of(two) == [5, 15] and queue_of(one) == [20]
    expect used_and_held(ann.client) == (0, 40)
    expect place(bo.client.get("/jobs/{bos}")) == "waiting at null"
  })
}

test "a card that's been replaced or removed, or whose user is disabled, releases nothing" {
  with_card((Site { root, ann, one, .. }) => {
    id = send_to_wait(ann.client, 10).int_at("id")
    expect set_card(root, ann.id, "A-2002").status() == 204
    unknown = tap(one, "A-1001")
    expect outcome(unknown) == "404 unknown_card"
    for card in ["a-2002", "A-2002 ", "A-200", "%"] { expect tap(one, card).body == unknown.body }
    for body in [`{"card": null}`, `{"card": ""}`, `{}`] {
      expect one.client.post("/printer/release", body).status() == 400
    }

    expect scenes.take_step(root, ann.id, scenes.disabling).status() == 204
    expect tap(one, "A-2002").body == unknown.body
    expect place(root.get("/jobs/{id}")) == "waiting at null"

    expect scenes.take_step(root, ann.id, scenes.enabling).status() == 204
    expect tap(one, "A-2002").body == `{"released":1}`
    expect root.patch("/users/{ann.id}", `{"card": null}`).status() == 204
    expect tap(one, "A-2002").body == unknown.body
  })
}

test "a tap releases jobs of any term, and each counts against the one in which it was sent" {
  with_card((Site { root, ann, one, .. }) => {
    // The scene starts at 09:00.
    expect root.patch("/terms/1", `{"ends_at": "2027-03-01T10:00:00Z"}`).status() == 200
    expect scenes.add_term(root, "2027-04-01", "2027-07-01").int_at("id") == 2
    expect root.patch("/terms/2", `{"starts_at": "2027-03-01T10:00:00Z"}`).status() == 200
    first = send_to_wait(ann.client, 10).int_at("id")
    scenes.skip(2h)
    second = send_to_wait(ann.client, 5).int_at("id")

    expect tap(one, "A-1001").body == `{"released":2}`
    expect place(scenes.report(one, first, 10)) == "completed at 1"
    expect place(scenes.report(one, second, 5)) == "completed at 1"
    expect scenes.quota_used_and_held(ann.client, "/quota?term_id=1") == (100, 10, 0)
    expect scenes.quota_used_and_held(ann.client, "/quota?term_id=2") == (100, 5, 0)
  })
}

test "stopping a card waits for a tap that's under way" {
  stop = each(`{"card": null}`, `{"disabled": true}`)
  with_card((Site { root, ann, one, .. }) => {
    id = send_to_wait(ann.client, 10).int_at("id")
    (_, tapped, seen) = tasks.all(
      () => scenes.hold_up_saves("print_job", 400ms),
      () => {
        scenarios.wait(50ms)
        tap(one, "A-1001")
      },
      () => {
        scenarios.wait(200ms)
        expect root.patch("/users/{ann.id}", stop).status() == 204
        root.get("/jobs/{id}")
      },
    )
    expect tapped.body == `{"released":1}` and place(seen) == "queued at 1"
  })
}
