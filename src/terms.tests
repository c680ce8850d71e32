import keys { KeyChecks }
import tasks
import server/scenarios
import ./scenes { Campus, enrol_at_help_desk, log_in, with_campus, with_server }

with scenarios
with Keys, KeyChecks = scenes.database_password()

test "terms may touch, but not overlap" {
  with_server(() => {
    admin = log_in("root")
    spring = scenes.add_term(admin, "2027-01-10", "2027-04-01").int_at("id")
    expect scenes.add_term(admin, "2027-03-31", "2027-07-01").text_at("code") == "terms_overlap"
    expect scenes.add_term(admin, "2027-07-01", "2027-07-01").status() == 400
    expect scenes.add_term(admin, "2027-04-01", "2027-07-01", -1).status() == 400
    expect scenes.add_term(admin, "2027-04-01", "2027-07-01").status() == 201

    extended = admin.patch("/terms/{spring}", `{"ends_at": "2027-04-02T00:00:00Z"}`)
    expect extended.status() == 409 and extended.text_at("code") == "terms_overlap"
    expect admin.patch("/terms/{spring}", `{"ends_at": "2027-01-01T00:00:00Z"}`).status() == 400
    expect admin.patch("/terms/{spring}", `{"student_pages": 1}`).status() == 400
    expect admin.patch("/terms/{spring}", `{"name": "Spring"}`).text_at("name") == "Spring"

    statuses = tasks.map_index(2, _ => scenes.add_term(admin, "2027-09-01", "2027-12-20").status())
    expect statuses.sorted() == [201, 409]
  })
}

test "any user sees the terms, and only an admin changes them" {
  with_server(() => {
    admin = log_in("root")
    desk = enrol_at_help_desk(admin, "desk").client
    id = scenes.add_term(admin, "2027-01-10", "2027-04-01").int_at("id")
    expect scenes.enrol(admin, "ann").client.get("/terms").int_at("items.0.student_pages") == 100
    expect scenes.add_term(desk, "2027-04-01", "2027-07-01").status() == 403
    expect desk.patch("/terms/{id}", `{"name": "Spring"}`).status() == 403
    expect desk.delete("/terms/{id}").status() == 403
    expect admin.delete("/terms/{id}").status() == 204
    expect admin.get("/terms").int_at("items.size") == 0
  })
}

test "terms are listed by date, and one that has ended or doesn't exist takes no grant" {
  with_campus((Campus { admin, ann, .. }) => {
    dee = enrol_at_help_desk(admin, "dee").client
    next = scenes.add_term(admin, "2028-01-10", "2028-04-01").int_at("id")
    last = scenes.add_term(admin, "2026-01-10", "2026-04-01").int_at("id")
    listed = ann.client.get("/terms")
    expect List.filled_by(listed.int_at("items.size"), at => listed.int_at("items.{at}.id"))
      == [last, 1, next]

    expect scenes.outcome(scenes.grant(dee, scenes.id_of(dee, "dee"), 5, term_id: last))
      == "403 own_grant"
    expect scenes.outcome(scenes.grant(dee, ann.id, 5, term_id: last)) == "409 term_ended"
    expect scenes.grant(dee, ann.id, 5, term_id: 99).status() == 404
    expect ann.client.get("/quota?term_id=99").status() == 404
  })
}

test "between terms, no job is taken, and a grant has to name its term" {
  with_campus((Campus { admin, ann, printer, .. }) => {
    dee = enrol_at_help_desk(admin, "dee").client
    next = scenes.add_term(admin, "2028-01-10", "2028-04-01").int_at("id")
    expect admin.patch("/terms/1", `{"ends_at": "2027-03-01T08:00:00Z"}`).status() == 200

    misdirected = scenes.send(ann.client, 99, 1)
    expect misdirected.status() == 400 and misdirected.text_at("field") == "printer_id"
    expect scenes.outcome(scenes.send(ann.client, printer.id, 1)) == "409 no_term"
    expect scenes.outcome(scenes.send_to_wait(ann.client, 1)) == "409 no_term"
    expect scenes.outcome(scenes.grant(dee, ann.id, 5)) == "409 no_term"

    expect scenes.grant(dee, ann.id, 5, term_id: next).status() == 201
    expect ann.client.get("/quota?term_id={next}").int_at("quota") == 105
    expect scenarios.anonymous().get("/healthz").status() == 200
  })
}
