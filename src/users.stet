// Accounts, and signing in. An admin enrols each user, and hands them a code with which they choose
// their password.
import error
import format { Flat }
import json { Json }
import server/account
import server/auth
import server/db { Page, Tx }
import server/http { Anyone, NoLimit, Request, Response, SignedIn, Staff }
import server/idempotency_sql
import server/members { Permission }
import server/owned
import server/password_reset
import server/verbs { Verbs }
import ./access { Admin, Card, Kind, Role, Standing, User, accounts }

pub fn add_routes(edit router: http.Router<Text>) {
  router.with(members.slow, group => {
    group.write("POST /login", log_in)
    group.write("POST /password", choose_password)
    group.write("POST /password/change", change_password)
  })

  router.write("POST /logout", log_out)
  router.query("GET /users", list_users)
  router.change("POST /users", enrol)

  // These may wait to hash a password. Under `members.slow`, a retry of any edit would get 409.
  router.with(http.Options { time_limit: 60s }, group => {
    group.write("PATCH /users/:id", edit_user)
    group.write("POST /users/:id/code", reset_password)
  })
}

pub fn add_first_admin() {
  role = Int(Role.admin)
  members.add_admin_from_env_with("ADMIN_NAME", "ADMIN_PASSWORD", accounts, role, (tx, admin) => {
    tx.execute("insert into {access.profile(admin.owner())} (kind) values ({Kind.staff})")
  })
}

fn reply_with_id(status: u16, id: Str) -> Response {
  http.json(status, json.object().put("id", id).finish())
}

// The library adds the session's token to the reply.
fn log_in(_: Anyone<NoLimit>, request: Request) -> Response {
  login = members.login_in(request, "name")
  members.log_in(request, login, accounts, (_, member) => reply_with_id(200, member.id))
}

fn log_out(user: SignedIn<Text>, request: Request) -> Response {
  members.log_out(request, user, accounts)
}

fn choose_password(_: Anyone<NoLimit>, request: Request) -> Response {
  (code, password) = (account.text_in(request, "code"), account.password_in(request))
  password_reset.finish(request, code, password, accounts, (_, _) => http.empty(204))
}

// All of the user's sessions end, and the library adds a new one's token to the reply.
fn change_password(user: SignedIn<Text>, request: Request) -> Response {
  (current, new) = (account.password_in(request), account.password_in(request, "new_password"))
  members.new_password(request, user, current, new, accounts, (_, member) => {
    reply_with_id(200, member.id)
  })
}

data Search is http.Query { name: Text? }
data UserView is Json { user: Flat<User>, standing: Flat<Standing> }

fn list_users(
  staff: Staff<Text>,
  edit tx: Tx,
  search: Search,
  paging: owned.Wanted<100>,
) -> Page<UserView> {
  var rows = access.users(staff)
  if search.name is some(part) {
    rows = rows.where("name ilike '%' || {db.escape_like(part)} || '%'")
  }

  page = tx.page<User>(rows, "id", paging.page())
  standings = access.standings(edit tx, staff, page.items.map(user => user.id))
  items = page.items.map(user => UserView { user: Flat(user), standing: Flat(standings[user.id]) })
  Page { items, next: page.next }
}

data NewUser is Json { name: Text, kind: Kind, card: Card? }

fn enrol(admin: Admin, edit tx: Tx, new: NewUser) -> Response {
  member = members.add_account(edit tx, new.name, members.no_password(), accounts)
  tx.execute("insert into {access.profile(member.owner())} (kind) values ({new.kind})")
  if new.card is not none { set_card(edit tx, admin, member.id, new.card) }
  invite(edit tx, new.name, members.as_staff(admin.staff))
}

fn set_card(edit tx: Tx, admin: Admin, id: Str, card: Card?) {
  profiles = access.profiles_for_staff(admin.staff)
  _ = tx.try_execute(
    "update {profiles} set card = {card} where id = {id}"
  ) catch error.Error { status: 409, .. } {
    fail error.conflict("another user has that card", code: "card_taken")
  }
}

fn invite(edit tx: Tx, name: Str, permission: Permission) -> Response {
  code = auth.new_token()
  member = password_reset.invite_by_hand(edit tx, name, code, permission, accounts)
  reply_with_id(201, member.id).with_token("code", code)
}

// ## An admin's changes to an account

// Returns whether the admin sent their password, and fails if they sent a wrong one.
fn confirm_if_sent(admin: Admin, request: Request) -> Bool {
  password = account.password_if_sent(request) else return false
  members.confirm_password(request, http.caller_of_staff(admin.staff), password, accounts)
  true
}

fn needs_password() -> error.Error {
  error.bad_request("that needs your own password", code: "bad_password")
}

// Changes a user's role or their way in. The library saves that only while the caller still has
// their session and their role, so the admin who makes a change is always left.
fn change_access<R: Owned>(
  admin: Admin,
  id: Str,
  is_confirmed: Bool,
  change: fn(Permission) -> R fails error.Error,
) -> R {
  if id == admin.staff.id {
    fail error.forbidden("another admin has to do that", code: "outranked")
  }

  if is_confirmed { return change(members.allowed_by_app()) }

  // This permission doesn't cover an admin, even one who's being promoted at this moment.
  change(members.as_staff(admin.staff)) catch error.Error { code: "outranked", .. } {
    fail needs_password()
  }
}

// The old password and the user's sessions end at once. A code is never stored, so a retry can't be
// sent the same one. It gets a new one.
fn reset_password(admin: Admin, request: Request, id: Str) -> Response {
  is_confirmed = confirm_if_sent(admin, request)
  db.transaction(tx => {
    user = error.found(tx.find<User>(access.users(admin.staff), id))
    change_access(admin, id, is_confirmed, permission => {
      members.set_password(edit tx, id, members.no_password(), permission, accounts)

      // The library invites by name, and calls a disabled member's name taken.
      invite(edit tx, user.name, permission) catch error.Error { code: "taken", .. } {
        fail error.conflict("that user has to be enabled first", code: "disabled")
      }
    })
  })
}

// `confirm_if_sent` reads the password. If it were an `account.Password` here, the library would
// take every edit for a secret, and keep no reply for a retry.
data UserChanges { kind: Kind?, card: Card??, role: Role?, disabled: Bool?, password: Text? }
UserChanges is Json { null_is_none = false }

fn edit_user(admin: Admin, request: Request, id: Str, changes: UserChanges) -> Response {
  is_confirmed = confirm_if_sent(admin, request)
  idempotency_sql.write(request, http.caller_of_staff(admin.staff), tx => {
    _ = error.found(tx.find<User>(access.users(admin.staff), id))
    if changes.kind is some(kind) {
      tx.must_change(
        "update {access.profiles_for_staff(admin.staff)} set kind = {kind} where id = {id}"
      )
    }

    if changes.card is some(card) { set_card(edit tx, admin, id, card) }

    if changes.role is some(role) {
      change_access(admin, id, is_confirmed, permission => {
        if role is :admin and not is_confirmed { fail needs_password() }
        members.set_role(edit tx, id, Int(role), permission, accounts)
      })
    }

    if changes.disabled is some(is_disabled) {
      change_access(admin, id, is_confirmed, permission => {
        if is_disabled {
          members.disable(edit tx, id, permission, accounts)
        } else {
          members.enable(edit tx, id, permission, accounts)
        }
      })
    }

    http.empty(204)
  })
}
