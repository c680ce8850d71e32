// Accounts, and signing in.
import json { Json }
import sql { Row }
import server/http { Anyone, NoLimit, Request, Response }
import server/members
import server/verbs { Verbs }
import ./access { Role, accounts }

pub fn add_routes(edit router: http.Router<Text>) {
  router.with(members.slow, group => group.write("POST /login", log_in))
}

// This decides which of a term's two quotas a user gets.
pub type Kind = student | staff
pub Kind is Json, Row

pub fn add_first_admin() {
  members.add_admin_from_env_with(
    "ADMIN_NAME",
    "ADMIN_PASSWORD",
    accounts,
    Int(Role.admin),
    (tx, admin) => {
      tx.execute("insert into {access.profile(admin.owner())} (kind) values ({Kind.staff})")
    },
  )
}

// The library adds the session's token to the reply.
fn log_in(_: Anyone<NoLimit>, request: Request) -> Response {
  members.log_in(request, members.login_in(request, "name"), accounts, (_, member) => {
    http.json(200, json.object().put("id", member.id).finish())
  })
}
