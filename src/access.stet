// Who is calling, and which rows they may reach. A statement takes each table from one of these
// functions, and the library adds the owner's condition, so a handler can't forget it.

import json { Json }
import sql
import server/auth
import server/http
import server/members_sql
import server/tables

// ## Callers

// In order of rank, since the library knows a role by its number. Its `Staff` is the help desk and
// the admins, and not the university's staff, who are users like any student.
pub type Role = user | help_desk | admin
pub Role is Json

pub const accounts = members_sql.Accounts {}

pub fn sign_in(request: http.SignInRequest) -> auth.SignIn<Text> {
  members_sql.identify_caller(request, accounts)
}

// ## Tables

pub type Users {}

Users is tables.OfMember {
  name = "print_user"
  member_column = "id"
}

pub fn profile(user: auth.Owner) -> sql.Writable<Users> { Users.writable(user) }
