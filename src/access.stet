// Who is calling, and which rows they may reach. A statement takes each table from one of these
// functions, and the library adds the owner's condition, so a handler can't forget it.

import json { Json }
import sql
import server/auth
import server/http { Staff }
import server/members_sql
import server/row_ids { Id }
import server/tables
import server/verbs

// ## Callers

// In order of rank, since the library knows a role by its number. Its `Staff` is the help desk and
// the admins, and not the university's staff, who are users like any student.
pub type Role = user | help_desk | admin
pub Role is Json

pub check Admin { pub staff: Staff<Text> }

pub Admin is verbs.Caller<Text> {
  checks = ["admin"]
  role = Int(Role.admin)

  fn admit(take by: Staff<Text>, _given: (), edit _tx: verbs.NoDatabase) -> Admin {
    Admin { staff: by }
  }
}

pub const accounts = members_sql.Accounts {}

pub fn sign_in(request: http.SignInRequest) -> auth.SignIn<Text> {
  members_sql.identify_caller(request, accounts)
}

// ## Tables

// This decides which of a term's two quotas a user gets.
pub type Kind = student | staff
pub Kind is Json, sql.Row

pub type Users {}

Users is tables.OfMember {
  name = "print_user"
  member_column = "id"
}

pub fn profile(user: auth.Owner) -> sql.Writable<Users> { Users.writable(user) }

pub fn profiles_for_staff(staff: Staff<Text>) -> sql.Writable<Users, sql.Everyone> {
  Users.whole().for_staff(staff)
}

pub data User is Json, sql.Row { id: Text, name: Text, kind: Kind }

pub fn users(staff: Staff<Text>) -> sql.Rows<User> {
  """
    select print_user.id, member.name, print_user.kind from {profiles_for_staff(staff)}
    join {members_sql.member_names()} member on member.id = print_user.id
    """
}

pub type Allowance = Int where 0 <= it <= 1_000_000

// A term runs from `starts_at` until just before `ends_at`.
pub data Term is Json, sql.Row {
  id: Id<Terms>,
  name: Text,
  starts_at: Moment,
  ends_at: Moment,
  student_pages: Allowance,
  staff_pages: Allowance,
}

pub type Terms {}

Terms is tables.Unowned {
  name = "term"
  Public = Term
  fixed = ["student_pages", "staff_pages"]
}

pub Terms is row_ids.Table {
  Key = Int
  fn column() -> row_ids.Column { Terms.whole().ids_in("id") }
}

pub fn terms() -> sql.Rows<Term> { Terms.readable() }

pub fn terms_for_admin(admin: Admin) -> sql.Writable<Terms, sql.Everyone> {
  Terms.whole().for_staff(admin.staff)
}
