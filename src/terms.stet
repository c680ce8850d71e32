// The terms, each with its quota for students and for staff. A constraint keeps them from
// overlapping, so at most one is running.
import error
import json { Json }
import sql
import server/auth
import server/db { Page, Tx }
import server/http { Created, SignedIn }
import server/owned
import server/row
import server/verbs { Verbs }
import ./access { Admin, Allowance, Kind, Term }

pub fn add_routes(edit router: http.Router<Text>) {
  router.read("GET /terms", list_terms)
  router.change("POST /terms", add_term)
  router.change("PATCH /terms/:id", edit_term)
  router.change("DELETE /terms/:id", delete_term)
}

fn list_terms(_: SignedIn<Text>, paging: owned.Wanted<100>) -> Page<Term> {
  db.page<Term>(access.terms(), "starts_at", paging.page())
}

type Name = Text where 1 <= it.char_count() <= 100

data NewTerm is Json {
  name: Name,
  starts_at: Moment,
  ends_at: Moment,
  student_pages: Allowance,
  staff_pages: Allowance,
}

fn check_dates(starts_at: Moment, ends_at: Moment) {
  error.check(starts_at < ends_at, "a term has to end after it starts", code: "bad_dates")
}

// Sends a statement that writes one term, and explains the constraint if that refuses it.
fn save_term(edit tx: Tx, statement: sql.Statement<sql.Returning<Term>>) -> Term {
  saved = tx.try_execute_all<Term>(statement) catch error.Error { status: 409, .. } {
    fail error.conflict("that overlaps another term", code: "terms_overlap")
  }

  saved.first() else panic("the statement writes one term")
}

fn add_term(admin: Admin, edit tx: Tx, new: NewTerm) -> Created<Term> {
  check_dates(new.starts_at, new.ends_at)
  Created(save_term(edit tx, """
    insert into {access.terms_for_admin(admin)} (name, starts_at, ends_at, student_pages, staff_pages)
    values ({new.name}, {new.starts_at}, {new.ends_at}, {new.student_pages}, {new.staff_pages})
    returning *
    """))
}

// The pages can't be edited, since users may have spent them already.
data Editable is Json { name: Name, starts_at: Moment, ends_at: Moment }

fn edit_term(admin: Admin, edit tx: Tx, id: Int, patch: http.Patch<Editable>) -> Term {
  terms = access.terms_for_admin(admin)
  Term { name, starts_at, ends_at, .. } = error.found(tx.find_for_update<Term>(terms, id))

  // allow(slow-guard): This counts the characters of one stored name, which has at most 100.
  edited = patch.applied_to(Editable { name, starts_at, ends_at })
  check_dates(edited.starts_at, edited.ends_at)
  save_term(edit tx, """
    update {terms} set name = {edited.name}, starts_at = {edited.starts_at}, ends_at = {edited.ends_at}
    where id = {id} returning *
    """)
}

// A foreign key refuses this, with a 409, once anyone has a quota in the term.
fn delete_term(admin: Admin, edit tx: Tx, id: Int) {
  tx.must_change("delete from {access.terms_for_admin(admin)} where id = {id}")
}

// The term says which ledger to lock, so it can't go by a change's time, which is read under that
// lock. A job that waits its turn past the term's end still counts against it.
pub fn running(edit tx: Tx) -> Term {
  now = Clock.now()
  tx.one<Term>("select * from {access.terms()} where starts_at <= {now} and {now} < ends_at")
    else fail error.conflict("no term is running", code: "no_term")
}

pub fn named_or_running(edit tx: Tx, term_id: Int?) -> Term {
  id = term_id else return running(edit tx)
  error.found(tx.find<Term>(access.terms(), id))
}

// What the user's quota for this term starts at.
pub fn allowance(edit tx: Tx, user: auth.Owner, term: Term) -> Allowance {
  match row.required(tx.one<Kind>("select kind from {access.profile(user)}")) {
    :student => term.student_pages
    :staff => term.staff_pages
  }
}
