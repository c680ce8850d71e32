// Helpers for the tests that run the real server beside an empty database, on a simulated network
// and clock. Those that set a scene up expect to succeed, and a request just returns its reply.
import json
import keys { FakeKeys }
import sql
import tasks
import server/db { Schema }
import server/scenarios { Reply, TestClient, anonymous, as_user }
import server/test_db
import ./database
import ./main

// ## Starting a scene

// The test database accepts any client, so its password is empty.
pub fn database_password() -> FakeKeys { FakeKeys.with_keys([("DATABASE_URL", "".bytes)]) }

pub const first_admin: List<Str> = ["ADMIN_NAME=root", "ADMIN_PASSWORD=the password of root"]

pub fn with_server(more_settings: [Str] = [], scene: fn()) {
  var settings = copy first_admin
  settings.extend(more_settings)
  test_db.run(main.main, database.Migrations.steps, settings: settings, scene)
}

pub data Campus { admin: TestClient, term_id: Int, printer: Device, ann: Person }

// The clock starts on 2027-03-01, in a term that gives Ann, a student, 100 pages. A test adds
// anyone else that it needs, since a simulation tries fewer faults and orders in a longer scene.
pub fn with_campus(settings: [Str] = [], scene: fn(Campus)) {
  with_server(settings, () => {
    admin = log_in("root")
    term_id = add_term(admin, "2027-01-10", "2027-04-01").int_at("id")
    scene(Campus {
      term_id,
      printer: add_printer(admin, "Library"),
      ann: enrol(admin, "ann"),
      admin,
    })
  })
}

// A campus where Ann has this card.
pub fn with_card(card: Str, scene: fn(Campus)) {
  with_campus(campus => {
    expect set_card(campus.admin, campus.ann.id, card).status() == 204
    scene(campus)
  })
}

// ## Adding to a scene

pub data Person { id: Text, client: TestClient }

pub fn enrol(admin: TestClient, name: Str, kind: Str = "student") -> Person {
  added = admin.post("/users", json.object().put("name", name).put("kind", kind).finish())
  expect use_code(added.text_at("code"), password_of(name)).status() == 204
  Person { id: added.text_at("id"), client: log_in(name) }
}

pub fn enrol_at_help_desk(admin: TestClient, name: Str) -> Person {
  person = enrol(admin, name, "staff")
  expect admin.patch("/users/{person.id}", `{"role": "help_desk"}`).status() == 204
  person
}

pub fn enrol_as_admin(root: TestClient, name: Str) -> Person {
  person = enrol(root, name, "staff")
  expect take_step(root, person.id, promotion, password_of("root")).status() == 204
  person
}

pub data Device { id: Int, client: TestClient }

pub fn add_printer(admin: TestClient, name: Str) -> Device {
  id = admin.post("/printers", json.object().put("name", name).finish()).int_at("id")
  Device { id, client: with_key(name, try_new_key(admin, id)) }
}

// Ends the running term at this time, and starts one with these pages for students. Returns its id.
pub fn change_terms_at(campus: Campus, time: Str, pages: Int) -> Int {
  ending = json.object().put("ends_at", time).finish()
  expect campus.admin.patch("/terms/{campus.term_id}", ending).status() == 200
  next = add_term(campus.admin, "2027-04-01", "2027-07-01", pages).int_at("id")
  starting = json.object().put("starts_at", time).finish()
  expect campus.admin.patch("/terms/{next}", starting).status() == 200
  next
}

// ## Clients and passwords

pub fn password_of(name: Str) -> Text { "the password of {name}" }

pub fn try_log_in(name: Str, password: Str) -> Reply {
  anonymous().post("/login", json.object().put("name", name).put("password", password).finish())
}

pub fn log_in(name: Str) -> TestClient {
  as_user(name).with_login(try_log_in(name, password_of(name)))
}

pub fn use_code(code: Str, password: Str) -> Reply {
  anonymous().post("/password", json.object().put("code", code).put("password", password).finish())
}

pub fn change_password(client: TestClient, password: Str, new_password: Str) -> Reply {
  body = json.object().put("password", password).put("new_password", new_password).finish()
  client.post("/password/change", body)
}

pub fn with_key(name: Str, issued: Reply) -> TestClient {
  as_user(name).with_header("authorization", "Bearer {issued.text_at("key")}")
}

pub fn with_idempotency_key(client: TestClient, key: Str = "the same key") -> TestClient {
  client.with_header("idempotency-key", key)
}

// ## A user's requests

pub fn send(client: TestClient, printer_id: Int, pages: Int, copies: Int = 1) -> Reply {
  client.post(
    "/jobs",
    json.object()
      .put("printer_id", printer_id)
      .put("title", "Essay")
      .put("pages", pages)
      .put("copies", copies)
      .finish(),
  )
}

pub fn send_to_wait(client: TestClient, pages: Int, copies: Int = 1) -> Reply {
  body = json.object().put("title", "Essay").put("pages", pages).put("copies", copies).finish()
  client.post("/jobs", body)
}

pub fn release(client: TestClient, id: Int, printer_id: Int) -> Reply {
  client.post("/jobs/{id}/release", json.object().put("printer_id", printer_id).finish())
}

pub fn set_copies(client: TestClient, id: Int, copies: Int) -> Reply {
  client.patch("/jobs/{id}", json.object().put("copies", copies).finish())
}

pub fn cancel(client: TestClient, id: Int) -> Reply { client.post("/jobs/{id}/cancel", "") }

// ## A printer's requests

pub fn pick_up(printer: Device, id: Int) -> Reply {
  printer.client.post("/printer/jobs/{id}/pickup", "")
}

pub fn report(printer: Device, id: Int, printed: Int, is_final: Bool = false) -> Reply {
  body = json.object().put("printed", printed).put("is_final", is_final).finish()
  printer.client.post("/printer/jobs/{id}/report", body)
}

pub fn tap(printer: Device, card: Str, key: Str? = none) -> Reply {
  client = key.map(text => with_idempotency_key(printer.client, text)) else printer.client
  client.post("/printer/release", json.object().put("card", card).finish())
}

pub fn recall_own(printer: Device) -> Reply { printer.client.post("/printer/recall", "") }

// ## The help desk's and an admin's requests

pub fn grant(client: TestClient, user_id: Str, pages: Int, term_id: Int? = none) -> Reply {
  var body = json.object().put("pages", pages).put("reason", "Thesis")
  if term_id is some(id) { body = body.put("term_id", id) }
  client.post("/users/{user_id}/grants", body.finish())
}

pub fn recall(client: TestClient, printer_id: Int) -> Reply {
  client.post("/printers/{printer_id}/recall", "")
}

pub fn add_term(admin: TestClient, starts_on: Str, ends_on: Str, pages: Int = 100) -> Reply {
  admin.post(
    "/terms",
    json.object()
      .put("name", "From {starts_on}")
      .put("starts_at", "{starts_on}T00:00:00Z")
      .put("ends_at", "{ends_on}T00:00:00Z")
      .put("student_pages", pages)
      .put("staff_pages", pages * 5)
      .finish(),
  )
}

pub fn try_new_key(
  admin: TestClient,
  printer_id: Int,
  password: Str = "the password of root",
) -> Reply {
  admin.post("/printers/{printer_id}/key", json.object().put("password", password).finish())
}

pub fn set_card(admin: TestClient, id: Str, card: Str) -> Reply {
  admin.patch("/users/{id}", json.object().put("card", card).finish())
}

// What an admin can do to an account. An edit is given as the fields of its JSON.
pub type Step = edits(Text) | gives_code

pub const promotion: Step = :edits(`"role": "admin"`)
pub const demotion: Step = :edits(`"role": "user"`)
pub const disabling: Step = :edits(`"disabled": true`)
pub const enabling: Step = :edits(`"disabled": false`)

pub fn take_step(admin: TestClient, id: Str, step: Step, password: Str? = none) -> Reply {
  var fields = List<Text>()
  if step is :edits(changes) { fields.push(changes) }
  if password is some(text) { fields.push("\"password\": {json.quote(text)}") }
  body = "\{" + fields.join(", ") + "}"
  match step {
    :edits(_) => admin.patch("/users/{id}", body)
    :gives_code => admin.post("/users/{id}/code", body)
  }
}

// ## Reading a reply

// Such as "403 bad_password", or just the status if the request succeeded.
pub fn outcome(reply: Reply) -> Text {
  if reply.status() < 300 { "{reply.status()}" } else { "{reply.status()} {reply.text_at("code")}" }
}

// Such as "queued at 1", or "waiting at null".
pub fn place(job: Reply) -> Text { "{job.text_at("state")} at {job.json_at("printer_id")}" }

// The size of each job in a list.
pub fn holds(page: Reply) -> List<Int> {
  List.filled_by(page.int_at("items.size"), at => page.int_at("items.{at}.hold"))
}

// ## Asking how things stand

pub fn used_and_held(client: TestClient) -> (Int, Int) {
  quota = client.get("/quota")
  (quota.int_at("used"), quota.int_at("held"))
}

pub fn quota_used_and_held(client: TestClient, path: Str) -> (Int, Int, Int) {
  quota = client.get(path)
  (quota.int_at("quota"), quota.int_at("used"), quota.int_at("held"))
}

pub fn available(client: TestClient) -> Int { client.get("/quota").int_at("available") }

pub fn queue_of(printer: Device) -> List<Int> { holds(printer.client.get("/printer/jobs")) }

pub fn id_of(staff: TestClient, name: Str) -> Text {
  staff.get("/users?name={name}").text_at("items.0.id")
}

// A user's role and kind, and whether they're disabled, as the list of users shows them.
pub fn standing(staff: TestClient, name: Str) -> Text {
  found = staff.get("/users?name={name}")
  shown = "{found.text_at("items.0.role")}, {found.text_at("items.0.kind")}"
  match found.json_at("items.0.disabled") {
    "false" => shown
    "true" => "{shown}, disabled"
    else => panic("`disabled` is a Bool")
  }
}

// ## Time

// The date jumps, and the server has a few seconds to expire whatever is then due.
pub fn skip(time: Duration) {
  scenarios.move_clock(time)
  scenarios.wait(3s)
}

// Time passes quickest while the server is off.
pub fn sleep_through(time: Duration) {
  scenarios.kill()
  scenarios.wait(time)
  scenarios.start([])
}

// The date jumps to when this job is due, or to just before. The timer has yet to notice.
pub fn jump_to_expiry(id: Int, early_by: Duration = 0s) {
  [[some(left)]] = test_db.rows(
    "select ceil(extract(epoch from expires_at - now()) * 1000) from print_job where id = {id}"
  ) else panic("that job isn't open")
  scenarios.move_clock(Duration.from_ms(left.to_int() else panic("that's a number")) - early_by)
}

// ## The database

// This counts the libraries' tables too.
pub fn stored_rows() -> Int {
  [[some(count)]] = test_db.rows("""
    select sum((xpath('//n/text()',
      query_to_xml(format('select count(*) as n from %I', tablename), false, true, '')))[1]::text::int)
    from pg_tables where schemaname = current_schema()
    """)
    else panic("a sum has one row")
  count.to_int() else panic("a count is a number")
}

// Nothing can be saved to these tables during this time, but rows can still be read and locked.
pub fn hold_up_saves(tables: Sql, time: Duration) {
  until = Clock.now() + time
  with db.Pool = db.new_pool(), db.Db = test_db.of_scene() {
    db.transaction(tx => {
      _ = tx.execute_and_count(db.unchecked("lock table {tables} in share mode"))

      // A transaction may not sleep, but each round trip takes a moment.
      while Clock.now() < until { _ = tx.one<Int>("select 1") }
    })
  }
}

// A random order seldom stops one request between its load and its save, so this forces that. The
// turns start 150 ms apart, and nothing is saved to these tables until `time` has passed.
pub fn with_saves_held_up<T: Owned>(
  tables: Sql,
  count: Size,
  time: Duration = 400ms,
  turn: concurrent fn(Int) -> T,
) -> List<T> {
  tasks.all(
    () => hold_up_saves(tables, time),
    () => tasks.map_index(count, index => {
      scenarios.wait(50ms + 150ms * index)
      turn(index)
    }),
  ).1
}
