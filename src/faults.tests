// What happens when the network, the database or the server itself fails.
import keys { KeyChecks }
import sim { FaultKind }
import sql
import tasks
import server/db
import server/scenarios { Reply, becomes_true }
import server/test_db
import ./scenes {
  Campus, cancel, grant, pick_up, report, send, used_and_held, with_campus, with_idempotency_key,
}

with scenarios
with Keys, KeyChecks = scenes.database_password()

// ## Each change to a ledger

// A simulation tries only so many faults, so give this one step. It tries the lost messages apart
// from the other faults. A fault can be of several kinds, so two lists for `except` could both
// leave it out.
fn with_faults<T: Owned>(step: fn() -> T) -> T {
  lost: List<FaultKind> = [:lost_request, :lost_reply]
  if each(true, false) { simulate(only: lost, step) } else { simulate(except: lost, step) }
}

// Ann's totals, and the state of each of her jobs. This is one statement, since a request whose
// client was cut off may still be running.
fn account() -> Text {
  [[some(text)]] = test_db.rows("""
    select used || ' used and ' || held || ' held of ' || allowance + granted || ': '
      || (select string_agg(state, ', ' order by id) from print_job)
    from quota
    """)
    else panic("only Ann has a quota")
  text
}

// Ann starts with job 1, of 20 pages, in the queue. The step happens whole or not at all, a reply
// of success is never taken back, and a retry leaves it done once.
fn expect_once(after: Str, step: fn(Campus) -> Reply) {
  with_campus(campus => {
    _ = send(campus.ann.client, campus.printer.id, 20)
    reply = with_faults(() => step(campus))
    left = account()
    if reply.end is :status(200 | 201) {
      expect left == after
    } else {
      expect left == after or left == "0 used and 20 held of 100: queued"
    }

    expect step(campus).status() is 200 | 201
    expect account() == after
  })
}

test "whatever fails, a job's pages are held once" {
  set_time_limit(5m)
  expect_once("0 used and 50 held of 100: queued, queued", campus => {
    send(with_idempotency_key(campus.ann.client), campus.printer.id, 30)
  })
}

test "whatever fails, a grant is added once" {
  set_time_limit(5m)
  expect_once("0 used and 20 held of 105: queued", campus => {
    grant(with_idempotency_key(campus.admin), campus.ann.id, 5)
  })
}

test "whatever fails, a cancel refunds once" {
  set_time_limit(5m)
  expect_once("0 used and 0 held of 100: cancelled", campus => cancel(campus.ann.client, 1))
}

test "whatever fails, a printer that's told to print has the job" {
  set_time_limit(5m)
  expect_once("0 used and 20 held of 100: printing", campus => pick_up(campus.printer, 1))
}

test "whatever fails, a final report is charged once" {
  set_time_limit(5m)
  expect_once(
    "7 used and 0 held of 100: stopped",
    campus => report(campus.printer, 1, 7, is_final: true),
  )
}

test "whatever fails, a recalled job waits with its hold" {
  set_time_limit(5m)
  expect_once(
    "0 used and 20 held of 100: waiting",
    campus => scenes.recall(campus.admin, campus.printer.id),
  )
}

test "whatever fails, a tap is remembered exactly if it released its jobs" {
  set_time_limit(5m)
  with_campus((Campus { admin, ann, printer, .. }) => {
    _ = scenes.set_card(admin, ann.id, "A")
    _ = scenes.send_to_wait(ann.client, 20)
    _ = with_faults(() => scenes.tap(printer, "A", key: "first"))
    expect scenes.tap(printer, "A", key: "first").body == `{"released":1}`
    expect account() == "0 used and 20 held of 100: queued"
  })
}

test "whatever fails, more copies are held once" {
  set_time_limit(5m)
  expect_once(
    "0 used and 60 held of 100: queued",
    campus => scenes.set_copies(campus.ann.client, 1, 3),
  )
}

test "whatever fails, a job that's due expires once" {
  set_time_limit(5m)
  with_campus(campus => {
    _ = report(campus.printer, send(campus.ann.client, campus.printer.id, 20).int_at("id"), 7)
    with_faults(() => {
      scenarios.move_clock(25h)
      scenarios.wait(1s)
    })

    expect becomes_true(5m, () => account() == "7 used and 0 held of 100: expired")
  })
}

test "whatever fails, a retry doesn't hold, grant or refund twice" {
  set_time_limit(5m)
  with_campus((Campus { admin, ann, printer, .. }) => {
    id = send(ann.client, printer.id, 20).int_at("id")
    (sender, granter) = (with_idempotency_key(ann.client), with_idempotency_key(admin))
    simulate(() => {
      _ = send(sender, printer.id, 30)
      _ = report(printer, id, 7, is_final: true)
      _ = grant(granter, ann.id, 5)
    })

    expect send(sender, printer.id, 30).status() == 201
    expect report(printer, id, 7, is_final: true).int_at("refund") == 13
    expect grant(granter, ann.id, 5).status() == 201
    expect used_and_held(ann.client) == (7, 30)
    expect ann.client.get("/quota").int_at("quota") == 105
  })
}

// ## Starting

// Locks the table of accounts until someone waits for it, and then ends their connection.
fn cut_off_next_reader_of_accounts() {
  give_up = Clock.now() + 5s
  with db.Pool = db.new_pool(), db.Db = test_db.of_scene() {
    db.transaction(tx => {
      _ = tx.execute_and_count(db.unchecked("lock table st_member"))
      cut_off: Sql = """
        select pg_terminate_backend(pid) from pg_locks
        where relation = 'st_member'::regclass and not granted
        """
      while tx.all<Bool>(db.unchecked(cut_off)).is_empty() { expect Clock.now() < give_up }
    })
  }
}

// That look is a starting copy's first read of the accounts. Without the retry in `main`, it exits.
test "a copy still starts if it loses its connection as it looks for the first admin" {
  scenes.with_server(() => {
    scenarios.kill()
    since = scenarios.checkpoint()
    _ = tasks.all(cut_off_next_reader_of_accounts, () => {
      scenarios.wait(200ms)
      scenarios.start([])
    })

    expect since.exit_codes().is_empty()
    expect scenes.log_in("root").get("/users").status() == 200
  })
}
