// Loads and saves a ledger, under its lock. Every change to a quota or a job passes through
// `keep_rules`, so its claims are proved for each route and job, including any that's added later.
import error
import server/auth
import server/db { Tx }
import server/db_group
import ./access { Term }
import ./ledger { Ledger, Quota }
import ./terms

fn keep_rules(edit book: Ledger, change: pure fn(edit Ledger) fails error.Error) {
  // The totals agree with the jobs, and stay within the quota.
  claim if succeeds and (old book).is_sound() { book.is_sound() }

  // A new table won't compile until it's listed here. Decide what its rules are then.
  Ledger { quota: _, jobs: _ } = book
  change(edit book)
}

fn tables(edit book: Ledger, edit all: db_group.Tables) {
  all.required_row("quota (user_id, term_id)", edit book.quota)
  all.rows("print_job (user_id, term_id, id)", edit book.jobs)
}

fn update(
  edit tx: Tx,
  user: auth.Owner,
  term_id: Int,
  change: pure fn(edit Ledger) fails error.Error,
) -> Ledger {
  key = db_group.owned_tables(access.writable_quotas(user))
    .with_table(access.writable_jobs(user))
    .key(["{term_id}"])
  empty = Ledger { quota: Quota { allowance: 0 } }
  (_, saved) = db_group.update(
    edit tx,
    key,
    empty,
    tables,
    Ledger.is_sound,
    book => keep_rules(edit book, change),
  )
  saved
}

// Changes the user's ledger for this term, and starts it if this is its first change.
pub fn update_term(
  edit tx: Tx,
  user: auth.Owner,
  term: Term,
  change: pure fn(edit Ledger) fails error.Error,
) -> Ledger {
  allowance = terms.allowance(edit tx, user, term)
  tx.execute("""
    insert into {access.writable_quotas(user)} (term_id, allowance) values ({term.id}, {allowance})
    on conflict (user_id, term_id) do nothing
    """)
  update(edit tx, user, term.id.value, change)
}
