// Remembers a printer's latest taps by their idempotency keys. The library would keep any number of
// keys, and so let a printer fill the disk.
import error
import sql { Row }
import server/db { Tx }
import ./access { Card, SignedInPrinter }
import ./locks

const max_remembered = 100
const lifetime = 24h

data EarlierTap is Row { is_same_card: Bool, released: Int }

// Calls `release` unless this tap is a repeat, and returns the number that the first try released.
// Only hashes are stored, since a key can be long and a card is a secret.
pub fn once(
  edit tx: Tx,
  printer: SignedInPrinter,
  key: List<u8>,
  card: Card,
  release: fn(edit Tx) -> Int fails error.Error,
) -> Int {
  // A printer's keyed taps take turns, so a repeat waits for a first try that's still running.
  locks.lock_taps(edit tx, printer.id)

  (taps, key_and_card) = (access.taps_at(printer), concat([key, card.bytes]))
  earlier = tx.one<EarlierTap>("""
    select card_hash = sha256({key_and_card}) as is_same_card, released from {taps}
    where key_hash = sha256({key}) and tapped_at > now() - {lifetime} order by id desc limit 1
    """)
  if earlier is some(first) {
    if first.is_same_card { return first.released }
    fail error.conflict("that key was used for another card", code: "key_reused")
  }

  released = release(edit tx)
  tx.execute("""
    insert into {taps} (printer_id, key_hash, card_hash, released, tapped_at)
    values ({printer.id}, sha256({key}), sha256({key_and_card}), {released}, clock_timestamp())
    """)
  tx.execute("""
    delete from {taps}
    where id not in (select kept.id from {taps} kept order by kept.id desc limit {max_remembered})
    """)
  released
}
