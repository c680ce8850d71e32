// Users change their own passwords.
import json
import keys { KeyChecks }
import tasks
import server/scenarios { anonymous, as_user }
import ./scenes {
  Campus, change_password, log_in, outcome, password_of, stored_rows, try_log_in, with_campus,
}

with scenarios
with Keys, KeyChecks = scenes.database_password()

test "a new password ends the old one and every earlier session, and leaves the quota alone" {
  (name, available) = each(("ann", 80), ("root", 480))
  with_campus((Campus { printer, .. }) => {
    (first, second) = (log_in(name), log_in(name))
    _ = scenes.send(first, printer.id, 20)
    expect outcome(change_password(first, "a wrong one", "a longer secret")) == "403 bad_password"
    for weak in ["a", "password", "x".repeat(4_097)] {
      expect outcome(change_password(first, password_of(name), weak)) == "400 bad_password"
    }

    for field in ["password", "new_password"] {
      half = json.object().put(field, password_of(name)).finish()
      expect first.post("/password/change", half).status() == 400
    }

    for session in [first, second] { expect session.get("/quota").status() == 200 }

    changed = change_password(first, password_of(name), "a longer secret")
    expect changed.status() == 200
    for session in [first, second] { expect session.get("/quota").status() == 401 }
    quota = as_user(name).with_login(changed).get("/quota")
    expect quota.int_at("held") == 20 and quota.int_at("available") == available
    expect try_log_in(name, password_of(name)).status() == 401
    expect try_log_in(name, "a longer secret").status() == 200
    expect printer.client.get("/printer").status() == 200
  })
}

test "a printer or a stranger can't change a password" {
  with_campus((Campus { printer, .. }) => {
    for client in [printer.client, anonymous()] {
      expect change_password(client, password_of("root"), "a longer secret").status() == 401
    }
  })
}

test "of two changes of password at once, just one takes effect" {
  set_time_limit(5m)
  with_campus((Campus { ann, .. }) => {
    tries = [(ann.client, "the first secret"), (log_in("ann"), "the second secret")]
    worked = simulate(only: [], () => tasks.map(tries, ((session, new)) => {
      change_password(session, password_of("ann"), new).status() == 200
    }))

    expect worked[0] != worked[1]
    expect tries.map(((_, new)) => try_log_in("ann", new).status() == 200) == worked
  })
}

test "changing a password again and again stores nothing more" {
  with_campus((Campus { ann, .. }) => {
    rows = stored_rows()
    var client = ann.client, password = password_of("ann")
    for turn in 0..25 {
      new = "secret number {turn}"
      changed = change_password(scenes.with_idempotency_key(client, "key {turn}"), password, new)
      client = as_user("ann").with_login(changed)
      password = new
    }

    expect stored_rows() <= rows
  })
}
