// An admin gives users their cards. What a card does at a printer is in taps.tests.
import keys { KeyChecks }
import tasks
import server/scenarios { TestClient }
import ./scenes { Campus, outcome, set_card, with_campus, with_card }

with scenarios
with Keys, KeyChecks = scenes.database_password()

fn has_card(staff: TestClient, name: Str) -> Bool {
  staff.get("/users?name={name}").json_at("items.0.has_card") == "true"
}

test "only an admin gives or removes a card, and neither a reply nor the log shows it" {
  with_card("A-1001", (Campus { admin, ann, .. }) => {
    bo = scenes.enrol(admin, "bo")
    dee = scenes.enrol_at_help_desk(admin, "dee").client
    since = scenarios.checkpoint()
    for client in [dee, bo.client] { expect set_card(client, bo.id, "B-1").status() == 403 }
    expect dee.get("/users?name=bo").json_at("items.0.has_card") == "false"

    added = admin.post("/users", `{"name": "cy", "kind": "student", "card": "A-1003"}`)
    expect added.status() == 201 and has_card(dee, "cy")
    for reply in [added, set_card(admin, bo.id, "A-1001"), admin.get("/users")] {
      expect not reply.contains("A-100")
    }

    expect not since.was_logged("A-100")

    // An edit that leaves the card out keeps it.
    expect admin.patch("/users/{ann.id}", `{"kind": "staff"}`).status() == 204
    expect has_card(dee, "ann")
    expect admin.patch("/users/{ann.id}", `{"card": null}`).status() == 204
    expect not has_card(dee, "ann")
    expect admin.post("/users", `{"name": "di", "kind": "staff", "card": null}`).status() == 201
    expect not has_card(dee, "di")
  })
}

test "another user's card is refused, along with the rest of the request" {
  with_card("A-1001", (Campus { admin, ann, .. }) => {
    bo = scenes.enrol(admin, "bo")
    if each(false, true) {
      expect scenes.take_step(admin, ann.id, scenes.disabling).status() == 204
    }

    expect outcome(admin.patch("/users/{bo.id}", `{"card": "A-1001", "kind": "staff"}`))
      == "409 card_taken"
    expect scenes.standing(admin, "bo") == "user, student" and not has_card(admin, "bo")
    expect outcome(admin.post("/users", `{"name": "cy", "kind": "student", "card": "A-1001"}`))
      == "409 card_taken"
    expect admin.get("/users?name=cy").int_at("items.size") == 0

    // Her own card isn't in her way, and it's free once she has another.
    for card in ["A-1001", "A-2002"] { expect set_card(admin, ann.id, card).status() == 204 }
    expect set_card(admin, bo.id, "A-1001").status() == 204
  })
}

test "a card has 1 to 64 characters, and is compared exactly" {
  with_card("A-1001", (Campus { admin, .. }) => {
    bo = scenes.enrol(admin, "bo")
    for card in ["", "é".repeat(65), "A\0"] { expect set_card(admin, bo.id, card).status() == 400 }
    expect not has_card(admin, "bo")
    for card in ["a-1001", "A-1001 ", "A-100", "7", "é".repeat(64)] {
      expect set_card(admin, bo.id, card).status() == 204
    }
  })
}

test "if one card is given to two users at once, just one of them gets it" {
  with_campus((Campus { admin, ann, .. }) => {
    bo = scenes.enrol(admin, "bo")
    outcomes = simulate(only: [], () => {
      tasks.map([ann.id, bo.id], id => outcome(set_card(admin, id, "A-1001")))
    })

    expect outcomes.sorted() == ["204", "409 card_taken"]
    expect ["ann", "bo"].map(name => has_card(admin, name)) == outcomes.map(it => it == "204")
  })
}
