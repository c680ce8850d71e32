import keys { KeyChecks }
import server/scenarios { becomes_true, wait }
import ./scenes { Campus, pick_up, report, send, sleep_through, used_and_held, with_campus }

with scenarios
with Keys, KeyChecks = scenes.database_password()

test "a job that's never picked up is refunded after a day, and not before" {
  with_campus((Campus { ann, printer, .. }) => {
    id = send(ann.client, printer.id, 20).int_at("id")
    sleep_through(24h - 30s)
    wait(20s)
    expect used_and_held(ann.client) == (0, 20)
    expect becomes_true(20s, () => used_and_held(ann.client) == (0, 0))

    expired = ann.client.get("/jobs/{id}")
    expect expired.text_at("state") == "expired" and expired.int_at("refund") == 20
    expect pick_up(printer, id).status() == 409
    expect report(printer, id, 20).body == expired.body
  })
}

test "a pickup or a new page gives the printer another day, and a repeat doesn't" {
  with_campus((Campus { ann, printer, .. }) => {
    [picked_up, advanced, stuck] = [20, 30, 40].map(
      pages => send(ann.client, printer.id, pages).int_at("id")
    ) else panic("there are three")
    for id in [advanced, stuck] { _ = report(printer, id, 3) }

    sleep_through(20h)
    _ = pick_up(printer, picked_up)
    _ = report(printer, advanced, 4)
    _ = pick_up(printer, stuck)
    _ = report(printer, stuck, 3)
    expect ann.client.post("/jobs/{advanced}/cancel", "").status() == 200

    sleep_through(20h)
    wait(10s)
    expect used_and_held(ann.client) == (3, 50)

    sleep_through(5h)
    expect becomes_true(10s, () => used_and_held(ann.client) == (7, 0))
    expect ann.client.get("/jobs/{advanced}").text_at("state") == "cancelled"
  })
}
