import keys { KeyChecks }
import tasks
import server/scenarios { TestClient }
import ./scenes { Site, outcome, set_card, with_site }

with scenarios
with Keys, KeyChecks = scenes.database_password()

// Ann's card is "A-1001", and Bo has none.
fn with_card(scene: fn(Site)) {
  with_site(site => {
    expect set_card(site.root, site.ann.id, "A-1001").status() == 204
    scene(site)
  })
}

fn has_card(staff: TestClient, name: Str) -> Bool {
  staff.get("/users?name={name}").json_at("items.0.has_card") == "true"
}

test "only an admin gives or removes a card, and neither a reply nor the log shows it" {
  with_card((Site { root, dee, ann, bo, .. }) => {
    since = scenarios.checkpoint()
    for client in [dee, bo.client] { expect set_card(client, bo.id, "B-1").status() == 403 }
    expect dee.get("/users?name=bo").json_at("items.0.has_card") == "false"

    added = root.post("/users", `{"name": "cy", "kind": "student", "card": "A-1003"}`)
    expect added.status() == 201 and has_card(dee, "cy")
    for reply in [added, set_card(root, bo.id, "A-1001"), root.get("/users")] {
      expect not reply.contains("A-100")
    }

    expect not since.was_logged("A-100")

    // An edit that leaves the card out keeps it.
    expect root.patch("/users/{ann.id}", `{"kind": "staff"}`).status() == 204
    expect has_card(dee, "ann")
    expect root.patch("/users/{ann.id}", `{"card": null}`).status() == 204
    expect not has_card(dee, "ann")
    expect root.post("/users", `{"name": "di", "kind": "staff", "card": null}`).status() == 201
    expect not has_card(dee, "di")
  })
}

test "another user's card is refused, along with the rest of the request" {
  with_card((Site { root, ann, bo, .. }) => {
    if each(false, true) {
      expect scenes.take_step(root, ann.id, scenes.disabling).status() == 204
    }

    expect outcome(root.patch("/users/{bo.id}", `{"card": "A-1001", "kind": "staff"}`))
      == "409 card_taken"
    expect scenes.standing(root, "bo") == "user, student" and not has_card(root, "bo")
    expect outcome(root.post("/users", `{"name": "cy", "kind": "student", "card": "A-1001"}`))
      == "409 card_taken"
    expect root.get("/users?name=cy").int_at("items.size") == 0

    // Her own card isn't in her way, and it's free once she has another.
    for card in ["A-1001", "A-2002"] { expect set_card(root, ann.id, card).status() == 204 }
    expect set_card(root, bo.id, "A-1001").status() == 204
  })
}

test "a card has 1 to 64 characters, and is compared exactly" {
  with_card((Site { root, bo, .. }) => {
    for card in ["", "é".repeat(65), "A\0"] { expect set_card(root, bo.id, card).status() == 400 }
    expect not has_card(root, "bo")
    for card in ["a-1001", "A-1001 ", "A-100", "7", "é".repeat(64)] {
      expect set_card(root, bo.id, card).status() == 204
    }
  })
}

test "if one card is given to two users at once, just one of them gets it" {
  with_site((Site { root, ann, bo, .. }) => {
    outcomes = simulate(only: [], () => {
      tasks.map([ann.id, bo.id], id => outcome(set_card(root, id, "A-1001")))
    })

    expect outcomes.sorted() == ["204", "409 card_taken"]
    expect ["ann", "bo"].map(name => has_card(root, name)) == outcomes.map(it => it == "204")
  })
}
