// Tests that call every route, as every kind of caller, to see who can reach or learn what.
import json
import keys { KeyChecks }
import server/access_test { Customer }
import server/request_search
import server/scenarios { Reply, TestClient }
import server/test_db
import server/two_worlds
import ./scenes { grant, pick_up, report, send, with_server }

with scenarios
with Keys, KeyChecks = scenes.database_password()

fn with_term(scene: fn()) {
  with_server(() => {
    _ = scenes.add_term(scenes.log_in("root"), "2027-01-10", "2027-04-01")
    scene()
  })
}

// These tests can't make up a request that changes a password, so they're shown one.
fn keep_password(client: TestClient, name: Str) -> Reply {
  scenes.change_password(client, scenes.password_of(name), scenes.password_of(name))
}

// The two users share a term. Each has their own printer, whose name everyone may see.
fn set_up_user(name: Str) -> Customer {
  admin = scenes.log_in("root")
  var user = scenes.enrol(admin, name)
  user.client = user.client.with_login(keep_password(user.client, name))
  printer = scenes.add_printer(admin, "Printer {name.size}")
  body = json.object().put("printer_id", printer.id).put("title", name).put("pages", 9).finish()
  ids = [1, 2, 3].map(_ => user.client.post("/jobs", body).int_at("id"))
  _ = scenes.release(user.client, ids[1], printer.id)
  _ = scenes.set_copies(user.client, ids[2], 8)  // A smaller number would be taken for an id.
  _ = scenes.set_card(admin, user.id, "card of {name}")
  _ = scenes.tap(printer, "card of {name}")
  _ = pick_up(printer, ids[0])
  _ = report(printer, ids[0], 2)
  _ = admin.delete("/terms/{scenes.add_term(admin, "2028-01-10", "2028-04-01").int_at("id")}")
  _ = scenes.enrol_as_admin(admin, "Deputy {name.size}")
  for _ in 0..2 { _ = grant(admin, user.id, 50) }
  for path in ["/jobs", "/grants"] {
    _ = user.client.get("{path}?after={user.client.get("{path}?limit=1").text_at("next")}")
  }

  Customer {
    people: [user.client, printer.client],
    staff: [admin],
    staff_only: ["/users/*"],
    refused: [
      (user.client, "/printer/*"),
      (printer.client, "/* except /printer/* /login /password /healthz"),
    ],
    never_sees: [
      ([user.client, printer.client, admin], "select card from print_user where card is not null"),
    ],
    never_changes: [
      (
        [user.client, printer.client],
        "select user_id, allowance, granted from quota order by user_id",
      ),
      ([user.client, printer.client], "select * from term order by id"),
      ([user.client, printer.client], "select * from printer order by id"),
      ([user.client, printer.client], "select * from print_user order by id"),
      ([user.client], "select id, printed from print_job where printed > 0 order by id"),
      (
        [user.client, printer.client, admin],
        "select copies, hold from print_job where id = {ids[0]}",
      ),
    ],
  }
}

test "each route keeps users apart" {
  set_time_limit(5m)
  access_test.run(with_term, set_up_user, read_rows: test_db.rows, [
    :shared("/terms/*"),
    :shared("/printers/*"),
    :shared_input("POST /password", "code"),
    :shared_input("POST /jobs", "printer_id"),
    :shared_input("POST /jobs/:id/release", "printer_id"),
    :shared_input("POST /printer/release", "card"),  // A card works at any printer.
    :shared_input("GET /quota", "term_id"),  // Terms are everyone's, and the quota is the caller's.
  ])
}

// Jobs are numbered in one sequence, so Bo can tell that somebody has sent one.
test "another user or printer can't tell how many pages a user has held or used" {
  set_time_limit(5m)
  two_worlds.run(with_term, worlds => {
    admin = scenes.log_in("root")
    (ann, bo) = (scenes.enrol(admin, "ann"), scenes.enrol(admin, "bo"))
    (library, lab) = (scenes.add_printer(admin, "Library"), scenes.add_printer(admin, "Lab"))
    for (user, printer) in [(ann, library), (bo, lab)] { _ = send(user.client, printer.id, 10) }
    _ = worlds.secretly_either(
      owner: ann.client,
      outsiders: [bo.client, lab.client, scenarios.anonymous()],
      () => send(ann.client, library.id, 1),
      () => {
        _ = report(library, 1, 10)
        send(ann.client, library.id, 90)
      },
    )
    expect send(bo.client, lab.id, 91).text_at("code") == "over_quota"
    expect scenes.set_copies(bo.client, 2, 11).text_at("code") == "over_quota"
    expect keep_password(bo.client, "bo").status() == 200
    expect scenes.set_card(admin, bo.id, "B-1").status() == 204
    expect scenes.tap(lab, "B-1").status() == 200
  })
}

test "even a user's own printer can't tell that they've been granted pages" {
  set_time_limit(5m)
  two_worlds.run(with_term, worlds => {
    admin = scenes.log_in("root")
    (ann, bo) = (scenes.enrol(admin, "ann"), scenes.enrol(admin, "bo"))
    printer = scenes.add_printer(admin, "Library")
    id = send(ann.client, printer.id, 10).int_at("id")
    outsiders = [bo.client, printer.client]
    _ = worlds.secretly(owner: ann.client, outsiders: outsiders, () => grant(admin, ann.id, 37))
    expect report(printer, id, 3).status() == 200
    own = scenes.send_to_wait(bo.client, 10).int_at("id")
    expect scenes.set_copies(bo.client, own, 10).status() == 200
    expect keep_password(bo.client, "bo").status() == 200
    expect scenes.set_card(admin, ann.id, "A-1001").status() == 204
    expect scenes.tap(printer, "A-1001").status() == 200
  })
}

test "no request breaks a rule or gets a 500" (seed: request_search.Seed) {
  set_time_limit(5m)
  request_search.run(with_term, seed, set_up_user, requests: 120)
}
