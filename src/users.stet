// Accounts, and signing in. An admin enrols each user, and hands them a code with which they choose
// their password.
import error
import format { Flat }
import json { Json }
import server/account
import server/auth
import server/db { Page, Tx }
import server/http { Anyone, NoLimit, Request, Response, SignedIn, Staff }
import server/members
import server/members_sql
import server/owned
import server/password_reset
import server/verbs { Verbs }
import ./access { Admin, Kind, Role, Standing, User, accounts }

pub fn add_routes(edit router: http.Router<Text>) {
  router.with(members.slow, group => {
    group.write("POST /login", log_in)
    group.write("POST /password", choose_password)
    group.write("POST /password/change", change_password)
  })

  router.write("POST /logout", log_out)
  router.query("GET /users", list_users)
  router.change("POST /users", enrol)
  router.change("PATCH /users/:id", edit_user)

  // A code is never stored, so a retry can't be sent the same one. It gets a new one.
  router.change("POST /users/:id/code", reset_password, key: :ignored)
}

pub fn add_first_admin() {
  role = Int(Role.admin)
  members.add_admin_from_env_with("ADMIN_NAME", "ADMIN_PASSWORD", accounts, role, (tx, admin) => {
    tx.execute("insert into {access.profile(admin.owner())} (kind) values ({Kind.staff})")
  })
}

fn reply_with_id(status: u16, id: Str) -> Response {
  http.json(status, json.object().put("id", id).finish())
}

// The library adds the session's token to the reply.
fn log_in(_: Anyone<NoLimit>, request: Request) -> Response {
  login = members.login_in(request, "name")
  members.log_in(request, login, accounts, (_, member) => reply_with_id(200, member.id))
}

fn log_out(user: SignedIn<Text>, request: Request) -> Response {
  members.log_out(request, user, accounts)
}

fn choose_password(_: Anyone<NoLimit>, request: Request) -> Response {
  (code, password) = (account.text_in(request, "code"), account.password_in(request))
  password_reset.finish(request, code, password, accounts, (_, _) => http.empty(204))
}

// All of the user's sessions end, and the library adds a new one's token to the reply.
fn change_password(user: SignedIn<Text>, request: Request) -> Response {
  (current, new) = (account.password_in(request), account.password_in(request, "new_password"))
  members.new_password(request, user, current, new, accounts, (_, member) => {
    reply_with_id(200, member.id)
  })
}

data Search is http.Query { name: Text? }
data UserView is Json { user: Flat<User>, standing: Flat<Standing> }

fn list_users(
  staff: Staff<Text>,
  edit tx: Tx,
  search: Search,
  paging: owned.Wanted<100>,
) -> Page<UserView> {
  var rows = access.users(staff)
  if search.name is some(part) {
    rows = rows.where("name ilike '%' || {db.escape_like(part)} || '%'")
  }

  page = tx.page<User>(rows, "id", paging.page())
  standings = access.standings(edit tx, staff, page.items.map(user => user.id))
  items = page.items.map(user => UserView { user: Flat(user), standing: Flat(standings[user.id]) })
  Page { items, next: page.next }
}

data NewUser is Json { name: Text, kind: Kind }

fn enrol(admin: Admin, edit tx: Tx, new: NewUser) -> Response {
  member = members.add_account(edit tx, new.name, members.no_password(), accounts)
  tx.execute("insert into {access.profile(member.owner())} (kind) values ({new.kind})")
  invite(admin, edit tx, new.name)
}

// The old password and the user's sessions end at once.
fn reset_password(admin: Admin, edit tx: Tx, id: Str) -> Response {
  user = error.found(tx.find<User>(access.users(admin.staff), id))
  members.set_password(edit tx, id, members.no_password(), members.as_staff(admin.staff), accounts)

  // The library invites by name, and calls a disabled member's name taken.
  invite(admin, edit tx, user.name) catch error.Error { code: "taken", .. } {
    fail error.conflict("that user has to be enabled first", code: "disabled")
  }
}

fn invite(admin: Admin, edit tx: Tx, name: Str) -> Response {
  code = auth.new_token()
  member =
    password_reset.invite_by_hand(edit tx, name, code, members.as_staff(admin.staff), accounts)
  reply_with_id(201, member.id).with_token("code", code)
}

data UserChanges { kind: Kind?, role: Role?, disabled: Bool? }
UserChanges is Json { null_is_none = false }

fn edit_user(admin: Admin, edit tx: Tx, id: Str, changes: UserChanges) {
  _ = error.found(tx.find<User>(access.users(admin.staff), id))
  if changes.kind is some(kind) {
    tx.must_change(
      "update {access.profiles_for_staff(admin.staff)} set kind = {kind} where id = {id}"
    )
  }

  permission = members.as_staff(admin.staff)
  if changes.role is some(role) {
    members.set_role(edit tx, id, Int(role), permission, accounts)

    // Nobody can enable an admin or give them a code, so they have to be able to get in already.
    // This comes after the role is set, which waits for any other change to the account.
    if role is :admin and not members_sql.has_session(edit tx, id) {
      fail error.conflict("a user has to be signed in to be made an admin", code: "not_signed_in")
    }
  }

  match changes.disabled {
    some(true) => members.disable(edit tx, id, permission, accounts)
    some(false) => members.enable(edit tx, id, permission, accounts)
    none => {}
  }
}
