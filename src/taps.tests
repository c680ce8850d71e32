// A tap that's repeated under its idempotency key.
import keys { KeyChecks }
import server/scenarios
import ./scenes { Site, holds, outcome, send_to_wait, tap, with_site }

with scenarios
with Keys, KeyChecks = scenes.database_password()

// Ann's card is "A", and Bo's is "B".
fn with_cards(scene: fn(Site)) {
  with_site(site => {
    for (user, card) in [(site.ann.id, "A"), (site.bo.id, "B")] {
      expect scenes.set_card(site.root, user, card).status() == 204
    }

    scene(site)
  })
}

test "a repeated tap gets its first reply, and releases nothing" {
  with_cards((Site { ann, one, two, .. }) => {
    _ = send_to_wait(ann.client, 1)
    expect tap(one, "A", key: "first").body == `{"released":1}`
    for pages in [2, 3] { _ = send_to_wait(ann.client, pages) }
    expect tap(one, "A", key: "first").body == `{"released":1}`
    expect holds(ann.client.get("/jobs?state=waiting")) == [3, 2]

    expect one.client.post("/printer/recall", "").body == `{"recalled":1}`
    scenes.sleep_through(1s)
    expect tap(one, "A", key: "first").body == `{"released":1}`
    expect holds(ann.client.get("/jobs?state=waiting")) == [3, 2, 1]

    for card in ["B", "a"] {
      expect outcome(tap(one, card, key: "first")) == "409 key_reused"
    }

    expect tap(two, "A", key: "first").body == `{"released":3}`
  })
}

test "a printer's latest 100 keyed taps are remembered, even one that released nothing" {
  set_time_limit(5m)
  with_cards((Site { ann, one, two, .. }) => {
    expect tap(one, "A", key: "first").body == `{"released":0}`
    for turn in 0..99 { expect tap(one, "B", key: "key {turn}").status() == 200 }

    // None of these takes the place of one of the 100.
    expect tap(two, "B", key: "elsewhere").status() == 200 and tap(one, "B").status() == 200
    expect tap(one, "B", key: "key 0").status() == 200
    expect tap(one, "unknown", key: "refused").status() == 404

    _ = send_to_wait(ann.client, 1)
    expect tap(one, "A", key: "first").body == `{"released":0}`
    expect holds(ann.client.get("/jobs?state=waiting")) == [1]
    expect tap(one, "A").body == `{"released":1}`
  })
}
