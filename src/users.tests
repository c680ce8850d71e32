// Enrolling, finding and disabling users, and signing in. The other tests of users.stet are in
// passwords.tests, admins.tests, lockouts.tests and cards.tests, whose headers say what each has.
import keys { KeyChecks }
import server/scenarios { anonymous }
import ./scenes { Campus, enrol_at_help_desk, password_of, try_log_in, with_campus, with_server }

with scenarios
with Keys, KeyChecks = scenes.database_password()

test "the first admin signs in with the password from the settings" {
  with_server(() => {
    expect try_log_in("root", "a wrong password").status() == 401
    admin = scenes.log_in("root")
    expect admin.get("/users").text_at("items.0.kind") == "staff"
    expect admin.post("/logout", "").status() == 204
    expect admin.get("/users").status() == 401
  })
}

test "only an admin manages users, and the help desk can find them" {
  with_server(() => {
    admin = scenes.log_in("root")
    (ann, desk) = (scenes.enrol(admin, "ann"), enrol_at_help_desk(admin, "desk"))
    expect anonymous().get("/users").status() == 401 and ann.client.get("/users").status() == 403
    found = desk.client.get("/users?name=AN")
    expect found.int_at("items.size") == 1 and found.text_at("items.0.id") == ann.id

    for client in [ann.client, desk.client] {
      expect client.post("/users", `{"name": "bo", "kind": "student"}`).status() == 403
      expect client.patch("/users/{ann.id}", `{"role": "help_desk"}`).status() == 403
      expect client.post("/users/{ann.id}/code", "").status() == 403
    }

    expect admin.post("/users", `{"name": "Ann", "kind": "staff"}`).status() == 409
    expect admin.patch("/users/nobody", `{}`).status() == 404
    expect admin.patch("/users/{ann.id}", `{"kind": "staff"}`).status() == 204
    expect admin.get("/users?name=ann").text_at("items.0.kind") == "staff"
  })
}

test "the list of users shows each one's role, and whether they're disabled" {
  with_server(() => {
    admin = scenes.log_in("root")
    (ann, dee) = (scenes.enrol(admin, "ann"), enrol_at_help_desk(admin, "dee"))
    expect ["root", "dee", "ann"].map(name => scenes.standing(dee.client, name))
      == ["admin, staff", "help_desk, staff", "user, student"]

    expect admin.patch("/users/{ann.id}", `{"role": "help_desk", "disabled": true}`).status() == 204
    expect scenes.standing(dee.client, "ann") == "help_desk, student, disabled"
  })
}

test "a disabled user is kept out until they're enabled" {
  with_server(() => {
    admin = scenes.log_in("root")
    ann = scenes.enrol(admin, "ann")
    expect admin.patch("/users/{ann.id}", `{"disabled": true}`).status() == 204
    expect ann.client.post("/logout", "").status() == 401
    expect try_log_in("ann", password_of("ann")).status() == 403
    expect admin.patch("/users/{ann.id}", `{"disabled": false}`).status() == 204
    expect try_log_in("ann", password_of("ann")).status() == 200
  })
}

test "a search for a name has no wildcards" {
  with_campus((Campus { admin, .. }) => {
    dee = enrol_at_help_desk(admin, "dee").client
    id = scenes.enrol(admin, "a_n").id
    for part in ["a_n", "A_"] {
      found = dee.get("/users?name={part}")
      expect found.int_at("items.size") == 1 and found.text_at("items.0.id") == id
    }

    expect dee.get("/users?name=%25").int_at("items.size") == 0
  })
}
