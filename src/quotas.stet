// What a user has, has used and has held in a term.
import json { Json }
import server/auth
import server/db { Tx }
import server/http { SignedIn, Staff }
import server/verbs { Verbs }
import ./access { Term }
import ./ledger { Quota }
import ./terms

pub fn add_routes(edit router: http.Router<Text>) {
  router.query("GET /quota", show_own_quota)
  router.query("GET /users/:id/quota", show_users_quota)
}

// `quota` includes the pages that were `granted`.
data QuotaView is Json {
  term_id: Int,
  quota: Int,
  granted: Int,
  used: Int,
  held: Int,
  available: Int,
}

fn view(term: Term, quota: Quota) -> QuotaView {
  QuotaView {
    term_id: term.id.value,
    quota: quota.total(),
    granted: quota.granted,
    used: quota.used,
    held: quota.held,
    available: quota.available(),
  }
}

data InTerm is http.Query { term_id: Int? }

// A quota has no row until its first change.
fn show_quota(edit tx: Tx, user: auth.Owner, wanted: InTerm) -> QuotaView {
  term = terms.named_or_running(edit tx, wanted.term_id)
  stored = tx.one<Quota>("select * from {access.quotas(user)} where term_id = {term.id}")
  view(term, stored else Quota { allowance: terms.allowance(edit tx, user, term) })
}

fn show_own_quota(user: SignedIn<Text>, edit tx: Tx, wanted: InTerm) -> QuotaView {
  show_quota(edit tx, user.owner(), wanted)
}

fn show_users_quota(staff: Staff<Text>, edit tx: Tx, id: Str, wanted: InTerm) -> QuotaView {
  user = access.user_for_staff(edit tx, staff, id)
  show_quota(edit tx, user, wanted)
}
