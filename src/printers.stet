// The printers, and the keys that they sign in with.
import error
import json { Json }
import server/account
import server/api_keys_sql
import server/auth
import server/db { Page, Tx }
import server/http { Created, Request, Response, SignedIn }
import server/idempotency_sql
import server/members
import server/owned
import server/row
import server/verbs { Verbs }
import ./access { Admin, Printer, SignedInPrinter, accounts }
import ./queues

pub fn add_routes(edit router: http.Router<Text>) {
  router.read("GET /printers", list_printers)
  router.change("POST /printers", add_printer)
  router.change("DELETE /printers/:id", retire_printer)
  router.with(members.slow, group => group.write("POST /printers/:id/key", replace_key))
  router.with(access.for_printers, group => group.read("GET /printer", show_own_printer))
}

fn list_printers(_: SignedIn<Text>, paging: owned.Wanted<100>) -> Page<Printer> {
  db.page<Printer>(access.printers(), "id", paging.page())
}

fn show_own_printer(caller: SignedIn<Text>) -> Printer {
  error.found(db.find<Printer>(access.printers(), access.signed_in_printer(caller).id))
}

type Name = Text where 1 <= it.char_count() <= 100
data NewPrinter is Json { name: Name }

fn add_printer(admin: Admin, edit tx: Tx, new: NewPrinter) -> Created<Printer> {
  Created(
    row.required(
      tx.execute_one<Printer>(
        "insert into {access.printers_for_admin(admin)} (name) values ({new.name}) returning id, name"
      )
    )
  )
}

fn retire_printer(admin: Admin, edit tx: Tx, id: Int) {
  tx.must_change("update {access.printers_for_admin(admin)} set is_retired = true where id = {id}")
  api_keys_sql.revoke_device_keys(edit tx, "{id}")
  _ = queues.recall(edit tx, id)
}

// A key outlasts the admin's session, so this asks for their password. The old key stops working.
fn replace_key(admin: Admin, request: Request, id: Int) -> Response {
  caller = http.caller_of_staff(admin.staff)
  members.confirm_password(request, caller, account.password_in(request), accounts)
  idempotency_sql.write(request, caller, tx => {
    // The lock keeps a key from being added while the printer is retired, or given another.
    printer = error.found(tx.find_for_update<Printer>(access.printers_for_admin(admin), id))
    api_keys_sql.revoke_device_keys(edit tx, "{id}")
    token = auth.new_prefixed_token("printer_")
    options = api_keys_sql.Options { sessions: accounts.sessions() }
    rights = api_keys_sql.device_key_rights("{id}")
    _ = api_keys_sql.add(edit tx, caller, printer.name, token, options, rights)
    http.json(201, json.encode(printer)).with_token("key", token)
  })
}
