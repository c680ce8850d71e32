// The help desk grants extra pages, for one term. Each grant records who made it, and why.
import error
import format { Flat }
import json { Json }
import sql { Row }
import server/auth
import server/db { Page, Tx }
import server/db_group
import server/http { Created, SignedIn, Staff }
import server/owned
import server/row_ids { Id }
import server/verbs { Verbs }
import ./access { Grants }
import ./ledger { Count, Grant }
import ./ledger_store
import ./terms

pub fn add_routes(edit router: http.Router<Text>) {
  router.change("POST /users/:id/grants", add_grant)
  router.query("GET /grants", list_own_grants)
  router.query("GET /users/:id/grants", list_users_grants)
}

data GrantView is Json { id: Id<Grants>, term_id: Int, grant: Flat<Grant> }

type Reason = Text where 1 <= it.char_count() <= 200
data NewGrant is Json { pages: Count, reason: Reason, term_id: Int? }

fn add_grant(staff: Staff<Text>, edit tx: Tx, id: Str, new: NewGrant) -> Created<GrantView> {
  // Nobody adds pages to their own quota.
  claim before ledger_store.lock_and_update_term(_, owner, _, _) { owner.id != staff.id }

  user = access.user_for_staff(edit tx, staff, id)
  if user.id == staff.id {
    fail error.forbidden("a colleague has to make a grant to you", code: "own_grant")
  }

  term = terms.named_or_running(edit tx, new.term_id)

  // This goes by the same clock as the choice of the term. The grant is dated by it too, and not by
  // its change's time, so that none is dated after its term's end. No claim goes by that date.
  now = Clock.now()
  if now >= term.ends_at {
    fail error.conflict("that term has ended", code: "term_ended")
  }

  grant = Grant { pages: new.pages, reason: new.reason, granted_by: staff.id, granted_at: now }
  grant_id = db_group.next_id(edit tx, "page_grant (id)")
  _ = ledger_store.lock_and_update_term(edit tx, user, term, (ledger, _) => {
    ledger.grant(grant_id, grant)
  })

  Created(GrantView { id: Id(grant_id), term_id: term.id.value, grant: Flat(grant) })
}

type Paging = owned.Wanted<100>
data StoredGrant is Row { id: Id<Grants>, term_id: Int, grant: Grant }

fn list_grants(edit tx: Tx, user: auth.Owner, paging: Paging) -> Page<GrantView> {
  page = tx.page<StoredGrant>(access.grants(user), "id desc", paging.page())
  items =
    page.items.map(row => GrantView { id: row.id, term_id: row.term_id, grant: Flat(row.grant) })
  Page { items, next: page.next }
}

fn list_own_grants(user: SignedIn<Text>, edit tx: Tx, paging: Paging) -> Page<GrantView> {
  list_grants(edit tx, user.owner(), paging)
}

fn list_users_grants(staff: Staff<Text>, edit tx: Tx, id: Str, paging: Paging) -> Page<GrantView> {
  user = access.user_for_staff(edit tx, staff, id)
  list_grants(edit tx, user, paging)
}
