import keys { KeyChecks }
import server/scenarios { TestClient }
import ./scenes {
  Campus, Person, cancel, enrol_at_help_desk, quota_used_and_held, report, send, skip,
  sleep_through, used_and_held, with_campus,
}

with scenarios
with Keys, KeyChecks = scenes.database_password()

test "students and staff have their own quotas, which the help desk can see" {
  with_campus((Campus { admin, ann, printer, .. }) => {
    desk = enrol_at_help_desk(admin, "desk")
    _ = send(ann.client, printer.id, 7)
    expect ann.client.get("/quota").int_at("quota") == 100
    expect desk.client.get("/quota").int_at("quota") == 500
    expect desk.client.get("/users/{ann.id}/quota").int_at("held") == 7
    expect desk.client.get("/users/nobody/quota").status() == 404
    expect ann.client.get("/users/{desk.id}/quota").status() == 403
  })
}

test "each term starts afresh, and nothing is sent between terms" {
  with_campus((Campus { admin, term_id, ann, printer }) => {
    _ = send(ann.client, printer.id, 60)
    expect admin.delete("/terms/{term_id}").status() == 409
    expect admin.patch("/terms/{term_id}", `{"ends_at": "2027-03-01T10:00:00Z"}`).status() == 200
    _ = scenes.add_term(admin, "2027-03-02", "2027-07-01", pages: 70)

    sleep_through(2h)
    expect send(ann.client, printer.id, 1).text_at("code") == "no_term"

    sleep_through(14h)
    expect send(ann.client, printer.id, 70).status() == 201
    expect used_and_held(ann.client) == (0, 70)
    expect ann.client.get("/quota?term_id={term_id}").int_at("held") == 60
  })
}

test "a job that ends after its term is charged to that term, and the next is left alone" {
  with_campus(campus => {
    Campus { term_id, ann, printer, .. } = campus
    _ = scenes.change_terms_at(campus, "2027-03-01T12:00:00Z", pages: 70)
    for pages in [5, 10, 15, 20, 25] { _ = send(ann.client, printer.id, pages) }
    _ = report(printer, 5, 1)

    skip(20h)
    expect send(ann.client, printer.id, 70).status() == 201
    expect_late_totals(campus, 0, 75)

    expect report(printer, 1, 5).text_at("state") == "completed"
    expect_late_totals(campus, 5, 70)

    expect report(printer, 2, 4, is_final: true).int_at("refund") == 6
    expect_late_totals(campus, 9, 60)

    expect cancel(ann.client, 3).int_at("refund") == 15
    expect_late_totals(campus, 9, 45)

    expect scenes.pick_up(printer, 4).int_at("term_id") == term_id
    expect cancel(ann.client, 4).text_at("state") == "cancelling"
    expect report(printer, 4, 2, is_final: true).int_at("refund") == 18
    expect_late_totals(campus, 11, 25)

    skip(5h)
    expect ann.client.get("/jobs/5").text_at("state") == "expired"
    expect_late_totals(campus, 12, 0)

    // The refunds can't be spent in the new term.
    expect send(ann.client, printer.id, 1).text_at("code") == "over_quota"
  })
}

// These are the totals of the term that has ended. The running one's pages are all held.
fn expect_late_totals(campus: Campus, used: Int, held: Int) {
  ann = campus.ann.client
  expect quota_used_and_held(ann, "/quota?term_id={campus.term_id}") == (100, used, held)
  expect quota_used_and_held(ann, "/quota") == (70, 0, 70)
}

test "jobs still end when no term is running" {
  with_campus((Campus { admin, term_id, ann, printer }) => {
    for pages in [10, 20, 30] { _ = send(ann.client, printer.id, pages) }
    expect admin.patch("/terms/{term_id}", `{"ends_at": "2027-03-01T10:00:00Z"}`).status() == 200

    skip(2h)
    expect ann.client.get("/quota").text_at("code") == "no_term"
    expect report(printer, 1, 4, is_final: true).int_at("refund") == 6
    expect cancel(ann.client, 2).int_at("refund") == 20
    expect quota_used_and_held(ann.client, "/quota?term_id={term_id}") == (100, 4, 30)

    skip(23h)
    expect quota_used_and_held(ann.client, "/quota?term_id={term_id}") == (100, 4, 0)
  })
}

test "a first job or grant fixes the starting quota, for that term only" {
  with_campus((Campus { admin, ann, printer, .. }) => {
    next = scenes.add_term(admin, "2027-04-01", "2027-07-01", pages: 70).int_at("id")
    (bo, cy) = (scenes.enrol(admin, "bo"), scenes.enrol(admin, "cy", "staff"))
    _ = send(ann.client, printer.id, 10)
    _ = scenes.grant(admin, bo.id, 5)
    _ = send(cy.client, printer.id, 300)
    for (user, kind) in [(ann, "staff"), (bo, "staff"), (cy, "student")] {
      change_kind(admin, user, kind)
    }

    // Nor does a later change to the ledger pick up the new kind.
    for user in [ann, bo, cy] { expect send(user.client, printer.id, 1).status() == 201 }
    expect send(ann.client, printer.id, 90).text_at("code") == "over_quota"
    expect [ann, bo, cy].map(user => quota_used_and_held(user.client, "/quota"))
      == [(100, 0, 11), (105, 0, 1), (500, 0, 301)]
    expect [ann, bo, cy].map(user => user.client.get("/quota?term_id={next}").int_at("quota"))
      == [350, 350, 70]
  })
}

test "a look or a refused job doesn't fix the starting quota" {
  with_campus((Campus { admin, ann, printer, .. }) => {
    expect ann.client.get("/quota").int_at("quota") == 100
    expect send(ann.client, printer.id, 101).text_at("code") == "over_quota"
    change_kind(admin, ann, "staff")
    expect send(ann.client, printer.id, 101).status() == 201
    expect quota_used_and_held(ann.client, "/quota") == (500, 0, 101)
  })
}

fn change_kind(admin: TestClient, user: Person, kind: Str) {
  expect admin.patch("/users/{user.id}", json.object().put("kind", kind).finish()).status() == 204
}
