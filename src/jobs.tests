import keys { KeyChecks }
import tasks
import server/scenarios
import ./scenes { Campus, used_and_held, with_campus }

with scenarios
with Keys, KeyChecks = scenes.database_password()

test "sending a job holds its pages at once, and one that doesn't fit holds none" {
  with_campus((Campus { ann, printer, .. }) => {
    sent = scenes.send(ann.client, printer.id, 30, copies: 3)
    expect sent.status() == 201 and sent.int_at("hold") == 90 and sent.text_at("state") == "queued"
    expect scenes.send(ann.client, printer.id, 11).text_at("code") == "over_quota"
    expect used_and_held(ann.client) == (0, 90)
    expect ann.client.get("/quota").int_at("available") == 10
  })
}

test "a job needs a printer, and at least one page and one copy" {
  with_campus((Campus { ann, printer, .. }) => {
    for (pages, copies) in [(0, 1), (1, 0), (-2, -2), (1 << 32, 1 << 32)] {
      expect scenes.send(ann.client, printer.id, pages, copies).status() == 400
    }

    expect scenes.send(ann.client, printer.id + 1, 1).text_at("field") == "printer_id"
    expect used_and_held(ann.client) == (0, 0)
  })
}

test "jobs that are sent at once can't squeeze into the same pages" {
  with_campus((Campus { ann, printer, .. }) => {
    statuses = tasks.map_index(5, _ => scenes.send(ann.client, printer.id, 40).status())
    expect statuses.sorted() == [201, 201, 409, 409, 409]
    expect used_and_held(ann.client) == (0, 80)
  })
}
