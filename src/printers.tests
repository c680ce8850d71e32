import keys { KeyChecks }
import server/scenarios
import ./scenes { enrol_at_help_desk, log_in, password_of, try_new_key, with_key, with_server }

with scenarios
with Keys, KeyChecks = scenes.database_password()

test "a key is only for a printer's routes, and a session is only for the others" {
  with_server(() => {
    admin = log_in("root")
    library = scenes.add_printer(admin, "Library")
    expect library.client.get("/printer").text_at("name") == "Library"
    expect library.client.get("/printers").status() == 401
    expect admin.get("/printer").status() == 401
    expect scenes.enrol(admin, "ann").client.get("/printers").int_at("items.0.id") == library.id
    expect admin.post("/printers", `{"name": "Library"}`).status() == 409
  })
}

test "a new key takes an admin's password, and ends the last one" {
  with_server(() => {
    admin = log_in("root")
    (library, desk) = (scenes.add_printer(admin, "Library"), enrol_at_help_desk(admin, "desk"))
    expect try_new_key(desk.client, library.id, password_of("desk")).status() == 403
    expect try_new_key(admin, library.id, "a wrong password").status() == 403
    expect library.client.get("/printer").status() == 200

    renewed = with_key("Library", try_new_key(admin, library.id))
    expect renewed.get("/printer").status() == 200
    expect library.client.get("/printer").status() == 401
  })
}

test "a retired printer loses its key, and frees its name" {
  with_server(() => {
    admin = log_in("root")
    library = scenes.add_printer(admin, "Library")
    expect enrol_at_help_desk(admin, "desk").client.delete("/printers/{library.id}").status() == 403
    expect admin.delete("/printers/{library.id}").status() == 204
    expect library.client.get("/printer").status() == 401
    expect try_new_key(admin, library.id).status() == 404
    expect admin.get("/printers").int_at("items.size") == 0
    expect admin.post("/printers", `{"name": "Library"}`).status() == 201
  })
}

test "a key outlasts the session that made it" {
  with_server(() => {
    admin = log_in("root")
    library = scenes.add_printer(admin, "Library")
    expect admin.post("/logout", "").status() == 204
    scenes.skip(24h * 400)
    expect library.client.get("/printer").status() == 200
  })
}
