// How a user gets a password: by a code from an admin, or by changing their own.
import json
import keys { KeyChecks }
import tasks
import server/scenarios { anonymous, as_user }
import ./scenes {
  Campus, available, change_password, enrol_at_help_desk, log_in, outcome, password_of, stored_rows,
  try_log_in, use_code, with_campus, with_server,
}

with scenarios
with Keys, KeyChecks = scenes.database_password()

// ## Codes

test "a new code ends the old password, and works once" {
  with_server(() => {
    admin = log_in("root")
    ann = scenes.enrol(admin, "ann")
    code = admin.post("/users/{ann.id}/code", "").text_at("code")
    expect ann.client.post("/logout", "").status() == 401
    expect try_log_in("ann", password_of("ann")).status() == 401

    expect use_code(code, "a second password").status() == 204
    expect use_code(code, "a third password").status() == 403
    expect try_log_in("ann", "a second password").status() == 200
  })
}

test "a code stops working after a week" {
  with_server(() => {
    admin = log_in("root")
    [early, late] = [`{"name": "ann", "kind": "student"}`, `{"name": "bo", "kind": "student"}`].map(
      user => admin.post("/users", user).text_at("code")
    ) else panic("there are two")
    scenes.skip(24h * 7 - 1m)
    expect use_code(early, "a first password").status() == 204
    scenes.skip(2m)
    expect use_code(late, "a first password").status() == 403
  })
}

test "a code for a disabled user is refused, and the reply says why" {
  with_server(() => {
    admin = log_in("root")
    ann = scenes.enrol(admin, "ann")
    expect admin.patch("/users/{ann.id}", `{"disabled": true}`).status() == 204
    refused = admin.post("/users/{ann.id}/code", "")
    expect refused.status() == 409 and refused.text_at("code") == "disabled"

    // Her password is as it was.
    expect admin.patch("/users/{ann.id}", `{"disabled": false}`).status() == 204
    expect try_log_in("ann", password_of("ann")).status() == 200
  })
}

test "a user who's disabled before they use their code loses it, and can still be granted pages" {
  with_campus((Campus { admin, .. }) => {
    dee = enrol_at_help_desk(admin, "dee").client
    added = admin.post("/users", `{"name": "cy", "kind": "student"}`)
    id = added.text_at("id")
    expect scenes.take_step(admin, id, scenes.disabling).status() == 204
    expect scenes.grant(dee, id, 5).status() == 201
    expect scenes.take_step(admin, id, scenes.enabling).status() == 204

    expect outcome(use_code(added.text_at("code"), password_of("cy"))) == "403 bad_code"
    code = scenes.take_step(admin, id, :gives_code).text_at("code")
    expect use_code(code, password_of("cy")).status() == 204
    expect log_in("cy").get("/quota").int_at("quota") == 105
  })
}

// ## Changing a password

test "a new password ends the old one and every earlier session, and leaves the quota alone" {
  (name, available) = each(("ann", 80), ("root", 480))
  with_campus((Campus { printer, .. }) => {
    (first, second) = (log_in(name), log_in(name))
    _ = scenes.send(first, printer.id, 20)
    expect outcome(change_password(first, "a wrong one", "a longer secret")) == "403 bad_password"
    for weak in ["a", "password", "x".repeat(4_097)] {
      expect outcome(change_password(first, password_of(name), weak)) == "400 bad_password"
    }

    for field in ["password", "new_password"] {
      half = json.object().put(field, password_of(name)).finish()
      expect first.post("/password/change", half).status() == 400
    }

    for session in [first, second] { expect session.get("/quota").status() == 200 }

    changed = change_password(first, password_of(name), "a longer secret")
    expect changed.status() == 200
    for session in [first, second] { expect session.get("/quota").status() == 401 }
    quota = as_user(name).with_login(changed).get("/quota")
    expect quota.int_at("held") == 20 and quota.int_at("available") == available
    expect try_log_in(name, password_of(name)).status() == 401
    expect try_log_in(name, "a longer secret").status() == 200
    expect printer.client.get("/printer").status() == 200
  })
}

test "a printer or a stranger can't change a password" {
  with_campus((Campus { printer, .. }) => {
    for client in [printer.client, anonymous()] {
      expect change_password(client, password_of("root"), "a longer secret").status() == 401
    }
  })
}

test "of two changes of password at once, just one takes effect" {
  set_time_limit(5m)
  with_campus((Campus { ann, .. }) => {
    tries = [(ann.client, "the first secret"), (log_in("ann"), "the second secret")]
    worked = simulate(only: [], () => tasks.map(tries, ((session, new)) => {
      change_password(session, password_of("ann"), new).status() == 200
    }))

    expect worked[0] != worked[1]
    expect tries.map(((_, new)) => try_log_in("ann", new).status() == 200) == worked
  })
}

test "changing a password again and again stores nothing more" {
  with_campus((Campus { ann, .. }) => {
    rows = stored_rows()
    var client = ann.client, password = password_of("ann")
    for turn in 0..25 {
      new = "secret number {turn}"
      changed = change_password(scenes.with_idempotency_key(client, "key {turn}"), password, new)
      client = as_user("ann").with_login(changed)
      password = new
    }

    expect stored_rows() <= rows
  })
}
