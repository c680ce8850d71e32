// A tap that's repeated under its idempotency key.
import keys { KeyChecks }
import tasks
import server/scenarios
import ./scenes { Campus, holds, outcome, send_to_wait, tap, with_card }

with scenarios
with Keys, KeyChecks = scenes.database_password()

test "a repeated tap gets its first reply, and releases nothing" {
  with_card("A", (Campus { admin, ann, printer, .. }) => {
    bo = scenes.enrol(admin, "bo")
    lab = scenes.add_printer(admin, "Lab")
    _ = send_to_wait(ann.client, 1)
    expect tap(printer, "A", key: "first").body == `{"released":1}`
    for pages in [2, 3] { _ = send_to_wait(ann.client, pages) }
    expect tap(printer, "A", key: "first").body == `{"released":1}`
    expect holds(ann.client.get("/jobs?state=waiting")) == [3, 2]

    expect scenes.recall_own(printer).body == `{"recalled":1}`
    scenes.sleep_through(1s)
    expect tap(printer, "A", key: "first").body == `{"released":1}`
    expect holds(ann.client.get("/jobs?state=waiting")) == [3, 2, 1]

    expect scenes.set_card(admin, bo.id, "B").status() == 204
    for card in ["B", "a"] {
      expect outcome(tap(printer, card, key: "first")) == "409 key_reused"
    }

    expect tap(lab, "A", key: "first").body == `{"released":3}`
  })
}

test "a printer's latest 100 keyed taps are remembered, even one that released nothing" {
  set_time_limit(5m)
  with_card("A", (Campus { admin, ann, printer, .. }) => {
    bo = scenes.enrol(admin, "bo")
    lab = scenes.add_printer(admin, "Lab")
    expect scenes.set_card(admin, bo.id, "B").status() == 204
    expect tap(printer, "A", key: "first").body == `{"released":0}`
    for turn in 0..99 { expect tap(printer, "B", key: "key {turn}").status() == 200 }

    // None of these takes the place of one of the 100.
    expect tap(lab, "B", key: "elsewhere").status() == 200 and tap(printer, "B").status() == 200
    expect tap(printer, "B", key: "key 0").status() == 200
    expect tap(printer, "unknown", key: "refused").status() == 404

    _ = send_to_wait(ann.client, 1)
    expect tap(printer, "A", key: "first").body == `{"released":0}`
    expect holds(ann.client.get("/jobs?state=waiting")) == [1]
    expect tap(printer, "A").body == `{"released":1}`
  })
}

test "past those 100, more taps store no more" {
  set_time_limit(5m)
  with_card("A", (Campus { printer, .. }) => {
    rows = scenes.stored_rows()
    for turn in 0..100 { _ = tap(printer, "A", key: "key {turn}") }
    statuses = tasks.map_index(10, turn => tap(printer, "A", key: "at once {turn}").status())
    expect statuses.all(status => status == 200) and scenes.stored_rows() == rows + 100
  })
}

test "a tap is remembered for a day, which a repeat doesn't extend" {
  with_card("A", (Campus { ann, printer, .. }) => {
    expect tap(printer, "A", key: "first").body == `{"released":0}`
    scenes.skip(24h - 1m)
    _ = send_to_wait(ann.client, 1)
    expect tap(printer, "A", key: "first").body == `{"released":0}`

    scenes.skip(1m)
    for _ in 0..2 {
      expect tap(printer, "A", key: "first").body == `{"released":1}`
    }
  })
}

test "a tap that's refused, or has an empty key, isn't remembered" {
  with_card("A", (Campus { ann, printer, .. }) => {
    expect outcome(tap(printer, "unknown", key: "first")) == "404 unknown_card"
    for key in ["first", "", ""] {
      _ = send_to_wait(ann.client, 1)
      expect tap(printer, "A", key).body == `{"released":1}`
    }

    expect scenes.queue_of(printer) == [1, 1, 1]
  })
}

test "a repeat gets its first reply even once the card and the printer's own key have changed" {
  with_card("A", (Campus { admin, ann, printer, .. }) => {
    bo = scenes.enrol(admin, "bo")
    expect tap(printer, "A", key: "first").body == `{"released":0}`
    for (user, card) in [(ann.id, "C"), (bo.id, "A")] {
      expect scenes.set_card(admin, user, card).status() == 204
    }

    _ = send_to_wait(bo.client, 1)
    client = scenes.with_key("Library", scenes.try_new_key(admin, printer.id))
    expect tap(scenes.Device { id: printer.id, client }, "A", key: "first").body == `{"released":0}`
    expect holds(bo.client.get("/jobs?state=waiting")) == [1]
  })
}

test "a printer that takes a deleted one's name doesn't take its remembered taps" {
  with_card("A", (Campus { admin, ann, .. }) => {
    lab = scenes.add_printer(admin, "Lab")
    id = send_to_wait(ann.client, 1).int_at("id")
    expect tap(lab, "A", key: "first").body == `{"released":1}`
    expect tap(lab, "", key: "first").status() == 400

    expect admin.delete("/printers/{lab.id}").status() == 204
    expect scenes.place(ann.client.get("/jobs/{id}")) == "waiting at null"
    expect tap(lab, "A", key: "first").status() == 401

    successor = scenes.add_printer(admin, "Lab")
    expect tap(successor, "A", key: "first").body == `{"released":1}`
    expect scenes.place(ann.client.get("/jobs/{id}")) == "queued at {successor.id}"
  })
}
