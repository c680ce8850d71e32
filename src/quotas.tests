import keys { KeyChecks }
import server/scenarios
import ./scenes { Campus, enrol_at_help_desk, send, sleep_through, used_and_held, with_campus }

with scenarios
with Keys, KeyChecks = scenes.database_password()

test "students and staff have their own quotas, which the help desk can see" {
  with_campus((Campus { admin, ann, printer, .. }) => {
    desk = enrol_at_help_desk(admin, "desk")
    _ = send(ann.client, printer.id, 7)
    expect ann.client.get("/quota").int_at("quota") == 100
    expect desk.client.get("/quota").int_at("quota") == 500
    expect desk.client.get("/users/{ann.id}/quota").int_at("held") == 7
    expect desk.client.get("/users/nobody/quota").status() == 404
    expect ann.client.get("/users/{desk.id}/quota").status() == 403
  })
}

test "each term starts afresh, and nothing is sent between terms" {
  with_campus((Campus { admin, term_id, ann, printer }) => {
    _ = send(ann.client, printer.id, 60)
    expect admin.delete("/terms/{term_id}").status() == 409
    expect admin.patch("/terms/{term_id}", `{"ends_at": "2027-03-01T10:00:00Z"}`).status() == 200
    _ = scenes.add_term(admin, "2027-03-02", "2027-07-01", pages: 70)

    sleep_through(2h)
    expect send(ann.client, printer.id, 1).text_at("code") == "no_term"

    sleep_through(14h)
    expect send(ann.client, printer.id, 70).status() == 201
    expect used_and_held(ann.client) == (0, 70)
    expect ann.client.get("/quota?term_id={term_id}").int_at("held") == 60
  })
}
