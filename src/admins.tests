// What admins can do to each other, and when that needs their own password.
import json
import keys { KeyChecks }
import tasks
import server/scenarios { Reply, TestClient, as_user }
import server/test_db
import ./scenes {
  Campus, Person, Step, demotion, disabling, enabling, enrol_as_admin, enrol_at_help_desk, log_in,
  outcome, password_of, promotion, standing, take_step, try_log_in, use_code, with_campus,
  with_server,
}

with scenarios
with Keys, KeyChecks = scenes.database_password()

const root_password = password_of("root")
const guarded: List<Step> = [promotion, demotion, disabling, enabling, :gives_code]

// Bob is a second admin.
fn with_bob(scene: fn(Campus, Person)) {
  with_campus(campus => scene(campus, enrol_as_admin(campus.admin, "bob")))
}

fn can_enrol(client: TestClient) -> Bool {
  client.post("/users", `{"name": "newcomer", "kind": "student"}`).status() == 201
}

// Every account, with its code and its kind.
fn all_accounts() -> List<List<Text?>> {
  test_db.rows("""
    select * from st_member join print_user using (id)
    left join st_reset_code on member_id = id order by id
    """)
}

test "a demoted admin is a plain user from their next request" {
  with_bob((Campus { admin, .. }, bob) => {
    expect take_step(admin, bob.id, demotion).status() == 400
    both: Step = :edits(`"role": "user", "kind": "student"`)
    expect outcome(take_step(admin, bob.id, both, "a wrong password")) == "403 bad_password"
    expect standing(bob.client, "bob") == "admin, staff"

    expect take_step(admin, bob.id, demotion, root_password).status() == 204
    expect bob.client.get("/users").status() == 403
    expect bob.client.get("/quota").int_at("quota") == 500
  })
}

test "a code ends another admin's password and sessions, and leaves them an admin" {
  with_bob((Campus { admin, .. }, bob) => {
    given = take_step(admin, bob.id, :gives_code, root_password)
    expect given.status() == 201 and bob.client.get("/quota").status() == 401
    expect try_log_in("bob", password_of("bob")).status() == 401

    expect use_code(given.text_at("code"), "a second password").status() == 204
    expect can_enrol(bob.client.with_login(try_log_in("bob", "a second password")))
  })
}

test "a disabled admin is kept out, and gets no code, until they're enabled" {
  with_bob((Campus { admin, .. }, bob) => {
    expect take_step(admin, bob.id, disabling, root_password).status() == 204
    expect bob.client.get("/quota").status() == 401
    expect try_log_in("bob", password_of("bob")).status() == 403
    expect outcome(take_step(admin, bob.id, :gives_code, root_password)) == "409 disabled"
    for step in guarded {
      expect outcome(take_step(admin, bob.id, step)) == "400 bad_password"
    }

    expect take_step(admin, bob.id, enabling, root_password).status() == 204
    expect bob.client.get("/quota").status() == 401 and can_enrol(log_in("bob"))
  })
}

test "a removed admin's printer keys and grants stay" {
  step = each(demotion, disabling, Step.gives_code)
  with_bob((Campus { admin, ann, printer, .. }, bob) => {
    key = scenes.try_new_key(bob.client, printer.id, password_of("bob"))
    library = scenes.Device { id: printer.id, client: scenes.with_key("Library", key) }
    expect scenes.grant(bob.client, ann.id, 10).status() == 201
    expect take_step(admin, bob.id, step, root_password).status() is 201 | 204

    expect library.client.get("/printer").status() == 200
    id = scenes.send(ann.client, printer.id, 5).int_at("id")
    expect scenes.report(library, id, 5).status() == 200
    expect scenes.quota_used_and_held(ann.client, "/quota") == (110, 5, 0)
  })
}

test "README.md's steps stop a card that a departed admin set, and an account that they took" {
  with_bob((Campus { admin, ann, printer, .. }, bob) => {
    dee = enrol_at_help_desk(admin, "dee")
    expect scenes.set_card(admin, ann.id, "A").status() == 204
    _ = scenes.send_to_wait(ann.client, 10)

    expect scenes.set_card(bob.client, ann.id, "E").status() == 204
    code = take_step(bob.client, dee.id, :gives_code).text_at("code")
    expect use_code(code, "chosen by bob").status() == 204
    impostor = as_user("impostor").with_login(try_log_in("dee", "chosen by bob"))

    // The first steps leave him Dee's account.
    for step in [demotion, disabling] {
      expect take_step(admin, bob.id, step, root_password).status() == 204
    }

    client = scenes.with_key("Library", scenes.try_new_key(admin, printer.id))
    library = scenes.Device { id: printer.id, client }
    expect impostor.get("/users").status() == 200

    expect take_step(admin, dee.id, :gives_code).status() == 201
    root = admin.with_login(scenes.change_password(admin, root_password, "a second password"))
    expect root.patch("/users/{ann.id}", `{"card": null}`).status() == 204
    expect scenes.set_card(root, ann.id, "A").status() == 204

    expect impostor.get("/users").status() == 401
    expect try_log_in("dee", "chosen by bob").status() == 401
    expect outcome(scenes.tap(library, "E")) == "404 unknown_card"
    expect scenes.tap(library, "A").body == `{"released":1}`
  })
}

test "a refused step changes nothing, whatever else is in its body" {
  step: Step = match each(guarded) {
    :edits(fields) => :edits(fields + `, "kind": "student"`)
    :gives_code => :gives_code
  }

  with_bob((Campus { admin, .. }, bob) => {
    (root_id, dee) = (scenes.id_of(admin, "root"), enrol_at_help_desk(admin, "dee"))
    before = (all_accounts(), scenes.stored_rows())
    root = scenes.with_idempotency_key(admin)
    expect outcome(take_step(root, bob.id, step)) == "400 bad_password"
    expect outcome(take_step(root, bob.id, step, password_of("bob"))) == "403 bad_password"
    expect outcome(take_step(root, root_id, step)) == "403 outranked"
    expect outcome(take_step(root, root_id, step, root_password)) == "403 outranked"
    expect take_step(root, "nobody", step, root_password).status() == 404
    expect take_step(dee.client, bob.id, step, password_of("dee")).status() == 403

    expect (all_accounts(), scenes.stored_rows()) == before
    expect standing(admin, "root") == "admin, staff"
      and standing(bob.client, "bob") == "admin, staff"
  })
}

test "other edits need no password, but one that's sent is checked" {
  with_bob((Campus { admin, ann, .. }, bob) => {
    for (name, id) in [("bob", bob.id), ("root", scenes.id_of(admin, "root"))] {
      expect take_step(admin, id, :edits(`"kind": "student"`)).status() == 204
      expect standing(admin, name) == "admin, student"
    }

    for step in [demotion, disabling, enabling, Step.gives_code] {
      expect outcome(take_step(admin, ann.id, step, "a wrong password")) == "403 bad_password"
      expect take_step(admin, ann.id, step, root_password).status() is 201 | 204
      expect take_step(admin, ann.id, step).status() is 201 | 204
    }
  })
}

test "a user who has never signed in can be made an admin, and then let in" {
  with_campus((Campus { admin, .. }) => {
    cy = admin.post("/users", `{"name": "cy", "kind": "staff"}`).text_at("id")
    expect take_step(admin, cy, promotion).status() == 400
    expect outcome(take_step(admin, cy, promotion, "a wrong password")) == "403 bad_password"
    expect standing(admin, "cy") == "user, staff"
    expect take_step(admin, cy, promotion, root_password).status() == 204

    // Enrolling his name again is no way round the password.
    expect admin.post("/users", `{"name": "cy", "kind": "staff"}`).status() == 409
    expect take_step(admin, cy, :gives_code).status() == 400
    code = take_step(admin, cy, :gives_code, root_password).text_at("code")
    expect use_code(code, password_of("cy")).status() == 204 and can_enrol(log_in("cy"))

    expect take_step(admin, cy, disabling, root_password).status() == 204
    expect standing(enrol_at_help_desk(admin, "dee").client, "cy") == "admin, staff, disabled"
  })
}

test "an edit that's retried under its key isn't made again" {
  with_bob((Campus { admin, ann, .. }, bob) => {
    root = scenes.with_idempotency_key(admin, "for ann")
    expect take_step(root, ann.id, disabling).status() == 204
    expect take_step(admin, ann.id, enabling).status() == 204
    expect take_step(root, ann.id, disabling).status() == 204
    expect standing(admin, "ann") == "user, student"

    // No hash is kept of a request that has a password, so it can't be told from another.
    keyed = scenes.with_idempotency_key(admin, "for bob")
    expect take_step(keyed, bob.id, disabling, root_password).status() == 204
    expect take_step(admin, bob.id, enabling, root_password).status() == 204
    for step in [disabling, demotion] {
      expect outcome(take_step(keyed, bob.id, step, root_password)) == "409 already_done"
    }

    expect standing(admin, "bob") == "admin, staff"
  })
}

// ## At the same moment

const removals: List<Step> = [demotion, disabling, :gives_code]

// Runs the turns in a random order, or else lets each get as far as its save before any is saved.
fn at_once(count: Size, is_held_up: Bool, turn: concurrent fn(Int) -> Reply) -> List<Reply> {
  if is_held_up {
    scenes.with_saves_held_up("st_member", count, time: 700ms, turn)
  } else {
    simulate(only: [], () => tasks.map_index(count, turn))
  }
}

fn is_working_admin(name: Str) -> Bool {
  login = try_log_in(name, password_of(name))
  body = json.object().put("name", "friend of {name}").put("kind", "student").finish()
  login.status() == 200 and as_user(name).with_login(login).post("/users", body).status() == 201
}

// Each admin takes their step against the next, and the last takes it against the first.
fn expect_one_left(steps: [Step], is_held_up: Bool) {
  names = ["root", "bob", "cy"][..steps.size]
  with_server(() => {
    root = log_in("root")
    var admins: List<Person> = [Person { id: scenes.id_of(root, "root"), client: root }]
    for name in names[1..] { admins.push(enrol_as_admin(root, name)) }

    replies = at_once(steps.size, is_held_up, turn => {
      next = admins[(turn + 1) % steps.size]
      take_step(admins[turn].client, next.id, steps[turn], password_of(names[turn]))
    })

    for turn, reply in replies {
      expect reply.status() is 201 | 204 | 401 | 403
      expect is_working_admin(names[(turn + 1) % steps.size]) == (reply.status() >= 400)
    }

    expect replies.any(reply => reply.status() >= 400)
    expect replies.any(reply => reply.status() < 400)
  })
}

test "if two admins remove each other at once, just one succeeds, and is still an admin" {
  set_time_limit(5m)
  expect_one_left([each(removals), each(removals)], is_held_up: each(true, false))
}

test "if three admins each remove the next at once, one is left" {
  set_time_limit(5m)
  step = each(removals)
  expect_one_left(each([step, step, step], [demotion, disabling, :gives_code]), each(true, false))
}

test "a step with no password can't reach a user who's being made an admin" {
  set_time_limit(5m)
  step = each(removals)
  with_campus((Campus { admin, ann, .. }) => {
    replies = at_once(2, is_held_up: true, turn => {
      if turn == 0 {
        take_step(admin, ann.id, promotion, root_password)
      } else {
        take_step(admin, ann.id, step)
      }
    })

    expect replies.map(outcome) == ["204", "400 bad_password"] and is_working_admin("ann")
  })
}

test "a thief can't keep an admin's account by changing its password as it's given a code" {
  set_time_limit(5m)
  (thiefs_turn, is_held_up) = (each(0, 1), each(true, false))
  with_bob((Campus { admin, .. }, bob) => {
    replies = at_once(2, is_held_up, turn => {
      if turn == thiefs_turn {
        scenes.change_password(bob.client, password_of("bob"), "the thief's secret")
      } else {
        take_step(admin, bob.id, :gives_code, root_password)
      }
    })

    stolen = replies[thiefs_turn]
    if stolen.status() == 200 {
      expect bob.client.with_login(stolen).get("/quota").status() == 401
    }

    expect try_log_in("bob", "the thief's secret").status() == 401
    expect use_code(replies[1 - thiefs_turn].text_at("code"), password_of("bob")).status() == 204
    expect is_working_admin("bob")
  })
}
