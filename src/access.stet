// Who is calling, and which rows they may reach. A statement takes each table from one of these
// functions, and the library adds the owner's condition, so a handler can't forget it.

import error
import json { Json }
import sql
import server/api_keys_sql
import server/auth
import server/db { Tx }
import server/http { MaybeStaff, SignedIn, Staff }
import server/members_sql
import server/owned
import server/row_ids { Id }
import server/tables
import server/verbs

// ## Callers

// In order of rank, since the library knows a role by its number. Its `Staff` is the help desk and
// the admins, and not the university's staff, who are users like any student.
pub type Role = user | help_desk | admin
pub Role is Json

pub check Admin { pub staff: Staff<Text> }

pub Admin is verbs.Caller<Text> {
  checks = ["admin"]
  role = Int(Role.admin)

  fn admit(take by: Staff<Text>, _given: (), edit _tx: verbs.NoDatabase) -> Admin {
    Admin { staff: by }
  }
}

pub const accounts = members_sql.Accounts {}

// A printer's key only works on the routes under `for_printers`, and a session doesn't work there.
pub const for_printers = http.Options { caller_kinds: ["device"] }

pub check SignedInPrinter { pub readonly id: Int }

pub fn signed_in_printer(caller: SignedIn<Text>) -> SignedInPrinter {
  printer_of_device(api_keys_sql.device_of(caller))
}

// Like `signed_in_printer`, for a change. Revoking the key then waits for the change to end.
pub fn lock_printer(edit tx: Tx, caller: SignedIn<Text>) -> SignedInPrinter {
  printer_of_device(api_keys_sql.lock_device(edit tx, caller))
}

fn printer_of_device(device_id: Str) -> SignedInPrinter {
  SignedInPrinter { id: device_id.to_int() else panic("every device's id is a printer's") }
}

pub fn sign_in(request: http.SignInRequest) -> auth.SignIn<Text> {
  by_session = members_sql.identify_caller(request, accounts)
  match by_session {
    :unknown | :expired => api_keys_sql.by_api_key(request.bearer(), members_sql.account_of)
    else => by_session
  }
}

// ## Tables

// This decides which of a term's two quotas a user gets.
pub type Kind = student | staff
pub Kind is Json, sql.Row

// Whoever knows a card can have its user's waiting jobs printed, so no statement reads one back.
pub type Card = Text where 1 <= it.char_count() <= 64

pub type Users {}

Users is tables.OfMember {
  name = "print_user"
  member_column = "id"
}

pub fn profile(user: auth.Owner) -> sql.Writable<Users> { Users.writable(user) }

pub fn profiles_for_staff(staff: Staff<Text>) -> sql.Writable<Users, sql.Everyone> {
  Users.whole().for_staff(staff)
}

// A printer reaches only the user whose card it has been shown.
pub fn profile_with(_printer: SignedInPrinter, card: Card) -> sql.Writable<Users, sql.Everyone> {
  Users.whole().shared().where("card = {card}")
}

pub data User is Json, sql.Row { id: Text, name: Text, kind: Kind, has_card: Bool }

pub fn users(staff: Staff<Text>) -> sql.Rows<User> {
  """
    select print_user.id, member.name, print_user.kind, print_user.card is not null as has_card
    from {profiles_for_staff(staff)}
    join {members_sql.member_names()} member on member.id = print_user.id
    """
}

pub data Standing is Json { role: Role, disabled: Bool }
data StoredStanding is sql.Row { id: Text, role: Int, disabled: Bool }

// Each of these users' standing, by id. The library keeps that, and would take a query for each.
pub fn standings(edit tx: Tx, _staff: Staff<Text>, ids: [Text]) -> Map<Text, Standing> {
  rows = tx.all<StoredStanding>(
    db.unchecked("select id, role, disabled from st_member where id = any({ids})")
  )
  Map.of(rows, row => (row.id, Standing { role: Role.all[row.role], disabled: row.disabled }))
}

// Returns whether this user is enabled. If so, disabling them waits for the commit.
pub fn lock_if_enabled(edit tx: Tx, id: Str) -> Bool {
  tx.one<Text>(db.unchecked("select id from st_member where id = {id} and not disabled for share"))
    is not none
}

pub type Allowance = Int where 0 <= it <= 1_000_000

// A term runs from `starts_at` until just before `ends_at`.
pub data Term is Json, sql.Row {
  id: Id<Terms>,
  name: Text,
  starts_at: Moment,
  ends_at: Moment,
  student_pages: Allowance,
  staff_pages: Allowance,
}

pub type Terms {}

Terms is tables.Unowned {
  name = "term"
  Public = Term
  fixed = ["student_pages", "staff_pages"]
}

pub Terms is row_ids.Table {
  Key = Int
  fn column() -> row_ids.Column { Terms.whole().ids_in("id") }
}

pub fn terms() -> sql.Rows<Term> { Terms.readable() }

pub fn terms_for_admin(admin: Admin) -> sql.Writable<Terms, sql.Everyone> {
  Terms.whole().for_staff(admin.staff)
}

pub data Printer is Json, sql.Row { id: Id<Printers>, name: Text }

// A retired printer is hidden. Its row stays for the jobs that name it.
pub type Printers {}

Printers is tables.Unowned {
  name = "printer"
  Public = Printer
  shown_if = "not is_retired"
}

pub Printers is row_ids.Table {
  Key = Int
  fn column() -> row_ids.Column { Printers.whole().ids_in("id") }
}

pub fn printers() -> sql.Rows<Printer> { Printers.readable() }

pub fn printers_for_admin(admin: Admin) -> sql.Writable<Printers, sql.Everyone> {
  Printers.whole().for_staff(admin.staff)
}

pub type Taps {}
Taps is tables.Shared { name = "tap" }

pub fn taps_at(printer: SignedInPrinter) -> sql.Writable<Taps, sql.Everyone> {
  Taps.rows().restrict_to("printer_id = {printer.id}")
}

// The help desk may act for any user who exists.
pub fn user_for_staff(edit tx: Tx, staff: Staff<Text>, id: Str) -> auth.Owner {
  _ = error.found(tx.find<User>(users(staff), id))
  http.owner_for(staff, id)
}

pub type Quotas {}

Quotas is tables.OfMember {
  name = "quota"
  member_column = "user_id"
}

pub type Jobs {}

Jobs is tables.OfMember {
  name = "print_job"
  member_column = "user_id"
  outlives = ["printer_id"]
}

pub Jobs is row_ids.Table {
  Key = Int
  fn column() -> row_ids.Column { Jobs.whole().ids_in("id") }
}

pub type Grants {}

Grants is tables.OfMember {
  name = "page_grant"
  member_column = "user_id"
}

pub Grants is row_ids.Table {
  Key = Int
  fn column() -> row_ids.Column { Grants.whole().ids_in("id") }
}

pub fn quotas(user: auth.Owner) -> sql.Rows<Quotas> { Quotas.readable(user) }
pub fn jobs(user: auth.Owner) -> sql.Rows<Jobs> { Jobs.readable(user) }
pub fn grants(user: auth.Owner) -> sql.Rows<Grants> { Grants.readable(user) }

// package.stet lets only ledger_store.stet call these.
pub fn writable_quotas(user: auth.Owner) -> sql.Writable<Quotas> { Quotas.writable(user) }
pub fn writable_jobs(user: auth.Owner) -> sql.Writable<Jobs> { Jobs.writable(user) }
pub fn writable_grants(user: auth.Owner) -> sql.Writable<Grants> { Grants.writable(user) }

// Whose job this is, if the caller may act on it. Anyone else gets 404, as if it didn't exist.
pub fn job_owner(edit tx: Tx, user: MaybeStaff<Text>, id: Int) -> auth.Owner {
  staff = user.staff else return user.caller.owner()
  owner = tx.one<Text>("select user_id from {Jobs.whole().for_staff(staff)} where id = {id}")
  http.owner_for(staff, error.found(owner))
}

pub fn jobs_at(printer: SignedInPrinter) -> sql.Rows<Jobs> {
  Jobs.whole().shared().where("printer_id = {printer.id}").read_only()
}

// Whose job this is, if it's at this printer. Any other printer gets 404. The job may move before
// it's locked, so the ledger looks again.
pub fn job_owner_at(edit tx: Tx, printer: SignedInPrinter, id: Int) -> auth.Owner {
  http.any_owner(
    error.found(tx.one<Text>("select user_id from {jobs_at(printer)} where id = {id}"))
  )
}

// The jobs that a tap or a recall moves.
pub type JobsToMove = waiting_for(user_id: Text) | queued_at(printer_id: Int)

// Those can be anyone's, so package.stet lets only ledger_store.stet call these three.
pub fn jobs_to_move(which: JobsToMove) -> sql.Writable<Jobs, sql.Everyone> {
  all = Jobs.whole().shared()
  match which {
    :waiting_for(user_id) => all.where("user_id = {user_id} and state = 'waiting'")
    :queued_at(printer_id) => all.where("printer_id = {printer_id} and state = 'queued'")
  }
}

pub fn all_quotas() -> sql.Writable<Quotas, sql.Everyone> { Quotas.whole().shared() }
pub fn owner_of_quota(user_id: Str) -> auth.Owner { http.any_owner(user_id) }

pub fn quotas_with_overdue_jobs() -> owned.Due<Quotas, auth.MemberMarker> {
  Quotas.whole().due_when("""
    (user_id, term_id) in (
      select job.user_id, job.term_id from {Jobs.whole().shared()} job where job.expires_at <= now())
    """)
}
