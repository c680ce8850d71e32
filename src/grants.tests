import keys { KeyChecks }
import server/scenarios
import ./scenes { Campus, enrol_at_help_desk, grant, send, with_campus }

with scenarios
with Keys, KeyChecks = scenes.database_password()

test "the help desk grants pages, which can be spent at once" {
  with_campus((Campus { admin, ann, printer, .. }) => {
    desk = enrol_at_help_desk(admin, "desk")
    expect grant(ann.client, ann.id, 50).status() == 403
    expect grant(desk.client, "nobody", 50).status() == 404
    for pages in [0, -5] { expect grant(desk.client, ann.id, pages).status() == 400 }
    expect send(ann.client, printer.id, 150).status() == 409

    expect grant(desk.client, ann.id, 50).status() == 201
    expect send(ann.client, printer.id, 150).status() == 201
    quota = ann.client.get("/quota")
    expect quota.int_at("quota") == 150 and quota.int_at("granted") == 50

    expect ann.client.get("/grants").text_at("items.0.granted_by") == desk.id
    expect desk.client.get("/users/{ann.id}/grants").int_at("items.0.pages") == 50
    expect desk.client.get("/grants").int_at("items.size") == 0
  })
}

test "nobody grants pages to themselves, but a colleague can" {
  with_campus((Campus { admin, .. }) => {
    dee = enrol_at_help_desk(admin, "dee")
    for (client, id) in [(dee.client, dee.id), (admin, scenes.id_of(admin, "root"))] {
      refused = grant(client, id, 50)
      expect refused.status() == 403 and refused.text_at("code") == "own_grant"
      expect client.get("/quota").int_at("quota") == 500
      expect client.get("/grants").int_at("items.size") == 0
    }

    expect grant(admin, dee.id, 50).status() == 201
    expect dee.client.get("/quota").int_at("quota") == 550
  })
}

test "a grant is for one term, which mustn't have ended" {
  with_campus((Campus { admin, ann, .. }) => {
    past = scenes.add_term(admin, "2026-09-01", "2026-12-20").int_at("id")
    next = scenes.add_term(admin, "2027-04-01", "2027-07-01").int_at("id")
    expect grant(admin, ann.id, 30, term_id: past).text_at("code") == "term_ended"
    expect grant(admin, ann.id, 30, term_id: next).status() == 201
    expect ann.client.get("/quota").int_at("quota") == 100
    expect ann.client.get("/quota?term_id={next}").int_at("quota") == 130
  })
}
