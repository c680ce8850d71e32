// A user taps their card at a printer.
import keys { KeyChecks }
import tasks
import server/scenarios
import ./model { Action }
import ./scenes {
  Campus, cancel, holds, outcome, place, queue_of, send, send_to_wait, set_card, tap, used_and_held,
  with_card,
}
import ./world { in_turn, with_first_held_up, with_set_up }

with scenarios
with Keys, KeyChecks = scenes.database_password()

// ## What a tap releases

test "a tap releases its user's waiting jobs, and no others" {
  with_card("A-1001", (Campus { admin, ann, printer, .. }) => {
    bo = scenes.enrol(admin, "bo")
    lab = scenes.add_printer(admin, "Lab")
    ids = [5, 10, 15].map(pages => send_to_wait(ann.client, pages).int_at("id"))
    _ = send(ann.client, printer.id, 20)
    bos = send_to_wait(bo.client, 8).int_at("id")
    cancelled = cancel(ann.client, ids[1])
    expect cancelled.text_at("state") == "cancelled" and cancelled.int_at("refund") == 10
    expect ann.client.post("/printer/release", `{"card": "A-1001"}`).status() == 401

    expect tap(lab, "A-1001").body == `{"released":2}`
    expect tap(lab, "A-1001").body == `{"released":0}`
    expect queue_of(lab) == [5, 15] and queue_of(printer) == [20]
    expect used_and_held(ann.client) == (0, 40)
    expect place(bo.client.get("/jobs/{bos}")) == "waiting at null"
  })
}

test "a card that's been replaced or removed, or whose user is disabled, releases nothing" {
  with_card("A-1001", (Campus { admin, ann, printer, .. }) => {
    id = send_to_wait(ann.client, 10).int_at("id")
    expect set_card(admin, ann.id, "A-2002").status() == 204
    unknown = tap(printer, "A-1001")
    expect outcome(unknown) == "404 unknown_card"
    for card in ["a-2002", "A-2002 ", "A-200", "%"] {
      expect tap(printer, card).body == unknown.body
    }

    for body in [`{"card": null}`, `{"card": ""}`, `{}`] {
      expect printer.client.post("/printer/release", body).status() == 400
    }

    expect scenes.take_step(admin, ann.id, scenes.disabling).status() == 204
    expect tap(printer, "A-2002").body == unknown.body
    expect place(admin.get("/jobs/{id}")) == "waiting at null"

    expect scenes.take_step(admin, ann.id, scenes.enabling).status() == 204
    expect tap(printer, "A-2002").body == `{"released":1}`
    expect admin.patch("/users/{ann.id}", `{"card": null}`).status() == 204
    expect tap(printer, "A-2002").body == unknown.body
  })
}

test "a tap releases jobs of any term, and each counts against the one in which it was sent" {
  with_card("A-1001", campus => {
    Campus { ann, printer, .. } = campus
    expect scenes.change_terms_at(campus, "2027-03-01T10:00:00Z", pages: 100) == 2
    first = send_to_wait(ann.client, 10).int_at("id")
    scenes.skip(2h)
    second = send_to_wait(ann.client, 5).int_at("id")

    expect tap(printer, "A-1001").body == `{"released":2}`
    expect place(scenes.report(printer, first, 10)) == "completed at 1"
    expect place(scenes.report(printer, second, 5)) == "completed at 1"
    expect scenes.quota_used_and_held(ann.client, "/quota?term_id=1") == (100, 10, 0)
    expect scenes.quota_used_and_held(ann.client, "/quota?term_id=2") == (100, 5, 0)
  })
}

// ## A tap that's repeated under its idempotency key

test "a repeated tap gets its first reply, and releases nothing" {
  with_card("A", (Campus { admin, ann, printer, .. }) => {
    bo = scenes.enrol(admin, "bo")
    lab = scenes.add_printer(admin, "Lab")
    _ = send_to_wait(ann.client, 1)
    expect tap(printer, "A", key: "first").body == `{"released":1}`
    for pages in [2, 3] { _ = send_to_wait(ann.client, pages) }
    expect tap(printer, "A", key: "first").body == `{"released":1}`
    expect holds(ann.client.get("/jobs?state=waiting")) == [3, 2]

    expect scenes.recall_own(printer).body == `{"recalled":1}`
    scenes.sleep_through(1s)
    expect tap(printer, "A", key: "first").body == `{"released":1}`
    expect holds(ann.client.get("/jobs?state=waiting")) == [3, 2, 1]

    expect set_card(admin, bo.id, "B").status() == 204
    for card in ["B", "a"] {
      expect outcome(tap(printer, card, key: "first")) == "409 key_reused"
    }

    expect tap(lab, "A", key: "first").body == `{"released":3}`
  })
}

test "a printer's latest 100 keyed taps are remembered, even one that released nothing" {
  set_time_limit(5m)
  with_card("A", (Campus { admin, ann, printer, .. }) => {
    bo = scenes.enrol(admin, "bo")
    lab = scenes.add_printer(admin, "Lab")
    expect set_card(admin, bo.id, "B").status() == 204
    expect tap(printer, "A", key: "first").body == `{"released":0}`
    for turn in 0..99 { expect tap(printer, "B", key: "key {turn}").status() == 200 }

    // None of these takes the place of one of the 100.
    expect tap(lab, "B", key: "elsewhere").status() == 200 and tap(printer, "B").status() == 200
    expect tap(printer, "B", key: "key 0").status() == 200
    expect tap(printer, "unknown", key: "refused").status() == 404

    _ = send_to_wait(ann.client, 1)
    expect tap(printer, "A", key: "first").body == `{"released":0}`
    expect holds(ann.client.get("/jobs?state=waiting")) == [1]
    expect tap(printer, "A").body == `{"released":1}`
  })
}

test "past those 100, more taps store no more" {
  set_time_limit(5m)
  with_card("A", (Campus { printer, .. }) => {
    rows = scenes.stored_rows()
    for turn in 0..100 { _ = tap(printer, "A", key: "key {turn}") }
    statuses = tasks.map_index(10, turn => tap(printer, "A", key: "at once {turn}").status())
    expect statuses.all(status => status == 200) and scenes.stored_rows() == rows + 100
  })
}

test "a tap is remembered for a day, which a repeat doesn't extend" {
  with_card("A", (Campus { ann, printer, .. }) => {
    expect tap(printer, "A", key: "first").body == `{"released":0}`
    scenes.skip(24h - 1m)
    _ = send_to_wait(ann.client, 1)
    expect tap(printer, "A", key: "first").body == `{"released":0}`

    scenes.skip(1m)
    for _ in 0..2 {
      expect tap(printer, "A", key: "first").body == `{"released":1}`
    }
  })
}

test "a tap that's refused, or has an empty key, isn't remembered" {
  with_card("A", (Campus { ann, printer, .. }) => {
    expect outcome(tap(printer, "unknown", key: "first")) == "404 unknown_card"
    for key in ["first", "", ""] {
      _ = send_to_wait(ann.client, 1)
      expect tap(printer, "A", key).body == `{"released":1}`
    }

    expect queue_of(printer) == [1, 1, 1]
  })
}

test "a repeat gets its first reply even once the card and the printer's own key have changed" {
  with_card("A", (Campus { admin, ann, printer, .. }) => {
    bo = scenes.enrol(admin, "bo")
    expect tap(printer, "A", key: "first").body == `{"released":0}`
    for (user, card) in [(ann.id, "C"), (bo.id, "A")] {
      expect set_card(admin, user, card).status() == 204
    }

    _ = send_to_wait(bo.client, 1)
    client = scenes.with_key("Library", scenes.try_new_key(admin, printer.id))
    expect tap(scenes.Device { id: printer.id, client }, "A", key: "first").body == `{"released":0}`
    expect holds(bo.client.get("/jobs?state=waiting")) == [1]
  })
}

test "a printer that takes a deleted one's name doesn't take its remembered taps" {
  with_card("A", (Campus { admin, ann, .. }) => {
    lab = scenes.add_printer(admin, "Lab")
    id = send_to_wait(ann.client, 1).int_at("id")
    expect tap(lab, "A", key: "first").body == `{"released":1}`
    expect tap(lab, "", key: "first").status() == 400

    expect admin.delete("/printers/{lab.id}").status() == 204
    expect place(ann.client.get("/jobs/{id}")) == "waiting at null"
    expect tap(lab, "A", key: "first").status() == 401

    successor = scenes.add_printer(admin, "Lab")
    expect tap(successor, "A", key: "first").body == `{"released":1}`
    expect place(ann.client.get("/jobs/{id}")) == "queued at {successor.id}"
  })
}

// ## At the same moment

test "stopping a card waits for a tap that's under way" {
  stop = each(`{"card": null}`, `{"disabled": true}`)
  with_card("A-1001", (Campus { admin, ann, printer, .. }) => {
    id = send_to_wait(ann.client, 10).int_at("id")
    replies = scenes.with_saves_held_up("print_job", 2, turn => {
      if turn == 0 { return tap(printer, "A-1001") }
      expect admin.patch("/users/{ann.id}", stop).status() == 204
      admin.get("/jobs/{id}")
    })

    expect replies[0].body == `{"released":1}` and place(replies[1]) == "queued at 1"
  })
}

test "if two printers send one card at once, each waiting job goes to just one of them" {
  with_card("A-1001", (Campus { admin, ann, printer, .. }) => {
    lab = scenes.add_printer(admin, "Lab")
    for pages in [5, 10, 15] { _ = send_to_wait(ann.client, pages) }
    counts = simulate(only: [], () => {
      tasks.map([printer, lab], it => tap(it, "A-1001").int_at("released"))
    })

    queues = [queue_of(printer), queue_of(lab)]
    expect counts == queues.map(queue => queue.size)
    expect (queues[0] + queues[1]).sorted() == [5, 10, 15]
  })
}

test "a tap that's repeated while the first is being saved waits for it, and releases nothing" {
  set_time_limit(5m)
  pair: List<Action> = [:taps_under(:red, :lab, :ann), :taps_under(:red, :lab, each(:ann, :bo))]
  with_set_up([:sends(:ann, none, 2, 1), :sends(:ann, :lab, 3, 1)], (world, model) => {
    answers = with_first_held_up(world, pair)
    expect (answers, world.account(:ann)) == in_turn(model, pair)
  })
}
