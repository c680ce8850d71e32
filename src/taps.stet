// A user taps their card at a printer, which queues all of their waiting jobs there.
import error
import json { Json }
import sql { Row }
import server/db { Tx }
import server/http { Request, SignedIn }
import server/verbs { Verbs }
import ./access { Card, SignedInPrinter }
import ./ledger_store
import ./locks
import ./queues

// The library would keep any number of idempotency keys, and so let a printer fill the disk.
// `release_once` keeps only the latest.
pub fn add_routes(edit router: http.Router<Text>) {
  router.with(access.for_printers, group => {
    group.change("POST /printer/release", answer_tap, key: :ignored)
  })
}

data Tap is Json { card: Card }
data Released is Json { released: Int }

fn answer_tap(caller: SignedIn<Text>, edit tx: Tx, request: Request, sent: Tap) -> Released {
  printer = access.lock_printer(edit tx, caller)
  released = if request.header_bytes("idempotency-key") is some(key) and not key.is_empty() {
    release_once(edit tx, printer, sent.card, key)
  } else {
    release_waiting(edit tx, printer, sent.card)
  }

  Released { released }
}

// Returns the number of jobs that it released.
fn release_waiting(edit tx: Tx, printer: SignedInPrinter, card: Card) -> Int {
  queues.join(edit tx, printer.id)
  user_id = lock_user_with(edit tx, printer, card)
    else fail error.new(404, "that card isn't known", code: "unknown_card")
  ledger_store.lock_and_update_jobs(edit tx, :waiting_for(user_id), (ledger, id) => {
    ledger.release(id, printer.id)
  })
}

// The id of whoever has this card, unless they're disabled. Changing their card, or disabling them,
// then waits for the commit, so a card that's been stopped releases nothing more.
fn lock_user_with(edit tx: Tx, printer: SignedInPrinter, card: Card) -> Text? {
  id = try tx.one<Text>("select id from {access.profile_with(printer, card)} for no key update")
  if access.lock_if_enabled(edit tx, id) { id } else { none }
}

// ## Repeated taps

const max_remembered = 100
const lifetime = 24h

data EarlierTap is Row { is_same_card: Bool, released: Int }

// Like `release_waiting`, but a repeat releases nothing, and gets the first try's number.
// Only hashes are stored, since a key can be long and a card is a secret.
fn release_once(edit tx: Tx, printer: SignedInPrinter, card: Card, key: List<u8>) -> Int {
  // A printer's keyed taps take turns, so a repeat waits for a first try that's still running.
  locks.lock_taps(edit tx, printer.id)

  (taps, key_and_card) = (access.taps_at(printer), concat([key, card.bytes]))
  earlier = tx.one<EarlierTap>("""
    select card_hash = sha256({key_and_card}) as is_same_card, released from {taps}
    where key_hash = sha256({key}) and tapped_at > now() - {lifetime} order by id desc limit 1
    """)
  if earlier is some(first) {
    if first.is_same_card { return first.released }
    fail error.conflict("that key was used for another card", code: "key_reused")
  }

  released = release_waiting(edit tx, printer, card)
  tx.execute("""
    insert into {taps} (printer_id, key_hash, card_hash, released, tapped_at)
    values ({printer.id}, sha256({key}), sha256({key_and_card}), {released}, clock_timestamp())
    """)
  tx.execute("""
    delete from {taps}
    where id not in (select kept.id from {taps} kept order by kept.id desc limit {max_remembered})
    """)
  released
}
