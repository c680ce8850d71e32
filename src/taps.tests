// A tap that's repeated under its idempotency key.
import keys { KeyChecks }
import tasks
import server/scenarios
import ./scenes { Site, holds, outcome, send_to_wait, tap, with_site }

with scenarios
with Keys, KeyChecks = scenes.database_password()

// Ann's card is "A", and Bo's is "B".
fn with_cards(scene: fn(Site)) {
  with_site(site => {
    for (user, card) in [(site.ann.id, "A"), (site.bo.id, "B")] {
      expect scenes.set_card(site.root, user, card).status() == 204
    }

    scene(site)
  })
}

test "a repeated tap gets its first reply, and releases nothing" {
  with_cards((Site { ann, one, two, .. }) => {
    _ = send_to_wait(ann.client, 1)
    expect tap(one, "A", key: "first").body == `{"released":1}`
    for pages in [2, 3] { _ = send_to_wait(ann.client, pages) }
    expect tap(one, "A", key: "first").body == `{"released":1}`
    expect holds(ann.client.get("/jobs?state=waiting")) == [3, 2]

    expect one.client.post("/printer/recall", "").body == `{"recalled":1}`
    scenes.sleep_through(1s)
    expect tap(one, "A", key: "first").body == `{"released":1}`
    expect holds(ann.client.get("/jobs?state=waiting")) == [3, 2, 1]

    for card in ["B", "a"] {
      expect outcome(tap(one, card, key: "first")) == "409 key_reused"
    }

    expect tap(two, "A", key: "first").body == `{"released":3}`
  })
}

test "a printer's latest 100 keyed taps are remembered, even one that released nothing" {
  set_time_limit(5m)
  with_cards((Site { ann, one, two, .. }) => {
    expect tap(one, "A", key: "first").body == `{"released":0}`
    for turn in 0..99 { expect tap(one, "B", key: "key {turn}").status() == 200 }

    // None of these takes the place of one of the 100.
    expect tap(two, "B", key: "elsewhere").status() == 200 and tap(one, "B").status() == 200
    expect tap(one, "B", key: "key 0").status() == 200
    expect tap(one, "unknown", key: "refused").status() == 404

    _ = send_to_wait(ann.client, 1)
    expect tap(one, "A", key: "first").body == `{"released":0}`
    expect holds(ann.client.get("/jobs?state=waiting")) == [1]
    expect tap(one, "A").body == `{"released":1}`
  })
}

test "past those 100, more taps store no more" {
  set_time_limit(5m)
  with_cards((Site { one, .. }) => {
    rows = scenes.stored_rows()
    for turn in 0..100 { _ = tap(one, "A", key: "key {turn}") }
    statuses = tasks.map_index(10, turn => tap(one, "A", key: "at once {turn}").status())
    expect statuses.all(status => status == 200) and scenes.stored_rows() == rows + 100
  })
}

test "a tap is remembered for a day, which a repeat doesn't extend" {
  with_cards((Site { ann, one, .. }) => {
    expect tap(one, "A", key: "first").body == `{"released":0}`
    scenes.skip(24h - 1m)
    _ = send_to_wait(ann.client, 1)
    expect tap(one, "A", key: "first").body == `{"released":0}`

    scenes.skip(1m)
    for _ in 0..2 { expect tap(one, "A", key: "first").body == `{"released":1}` }
  })
}

test "a tap that's refused, or has an empty key, isn't remembered" {
  with_cards((Site { ann, one, .. }) => {
    expect outcome(tap(one, "unknown", key: "first")) == "404 unknown_card"
    for key in ["first", "", ""] {
      _ = send_to_wait(ann.client, 1)
      expect tap(one, "A", key).body == `{"released":1}`
    }

    expect scenes.queue_of(one) == [1, 1, 1]
  })
}

test "a repeat gets its first reply even once the card and the printer's own key have changed" {
  with_cards((Site { root, ann, bo, one, .. }) => {
    expect tap(one, "A", key: "first").body == `{"released":0}`
    for (user, card) in [(ann.id, "C"), (bo.id, "A")] {
      expect scenes.set_card(root, user, card).status() == 204
    }

    _ = send_to_wait(bo.client, 1)
    client = scenes.with_key("Library", scenes.try_new_key(root, one.id))
    expect tap(scenes.Device { id: one.id, client }, "A", key: "first").body == `{"released":0}`
    expect holds(bo.client.get("/jobs?state=waiting")) == [1]
  })
}

test "a printer that takes a deleted one's name doesn't take its remembered taps" {
  with_cards((Site { root, ann, two, .. }) => {
    id = send_to_wait(ann.client, 1).int_at("id")
    expect tap(two, "A", key: "first").body == `{"released":1}`
    expect tap(two, "", key: "first").status() == 400

    expect root.delete("/printers/{two.id}").status() == 204
    expect scenes.place(ann.client.get("/jobs/{id}")) == "waiting at null"
    expect tap(two, "A", key: "first").status() == 401

    successor = scenes.add_printer(root, "Lab")
    expect tap(successor, "A", key: "first").body == `{"released":1}`
    expect scenes.place(ann.client.get("/jobs/{id}")) == "queued at {successor.id}"
  })
}
