// What the database refuses by itself, when it's written without going through a ledger, and that
// an earlier build's database still opens.
import keys { KeyChecks }
import sql
import server/scenarios { becomes_true }
import server/test_db
import ./main
import ./scenes { Campus, cancel, grant, report, send, with_campus }

with scenarios
with Keys, KeyChecks = scenes.database_password()

// The statements are one transaction.
fn commit(statements: [Sql]) {
  with db.Pool = db.new_pool(), db.Db = test_db.of_scene() {
    db.transaction(tx => {
      for statement in statements { tx.execute(db.unchecked(statement)) }
    })
  }
}

fn expect_refused(rule: Str, statements: [Sql]) {
  expect commit(statements) fails e and "{e}".contains(rule)
}

// Ann's job 1 jammed after 7 of its 20 pages, and job 2 has printed 5 of its 30. Job 3 was
// cancelled in the queue, and she has been granted 10 pages.
fn with_jobs(scene: fn()) {
  with_campus((Campus { admin, ann, printer, .. }) => {
    for pages in [20, 30, 40] { _ = send(ann.client, printer.id, pages) }
    _ = report(printer, 1, 7, is_final: true)
    _ = report(printer, 2, 5)
    _ = cancel(ann.client, 3)
    _ = grant(admin, ann.id, 10)
    _ = scenes.add_printer(admin, "Lab")
    scene()
    expect scenes.used_and_held(ann.client) == (7, 30)
  })
}

test "the database refuses totals that don't add up" {
  with_jobs(() => {
    expect_refused("held_adds_up", ["update quota set held = 29"])
    expect_refused("held_adds_up", ["update quota set held = 31"])
    expect_refused("held_adds_up", [
      "update print_job set state = 'stopped', expires_at = null where id = 2",
      "update quota set used = 12",
    ])
    expect_refused("held_adds_up", [
      """
        insert into print_job
          (user_id, term_id, printer_id, title, pages, copies, hold, printed, state, sent_at, expires_at)
        select user_id, term_id, 1, 'Free', 1, 1, 1, 0, 'queued', now(), now() + interval '1 day' from quota
        """,
    ])
    expect_refused("used_adds_up", ["update quota set used = 6"])
    expect_refused("used_adds_up", [
      "update print_job set state = 'stopped', expires_at = null where id = 2",
      "update quota set held = 0",
    ])
    expect_refused("granted_adds_up", ["update quota set granted = 11"])
    expect_refused("allowance_is_fixed", ["update quota set allowance = 101"])
  })
}

test "the database refuses to rewrite a job or a grant, even if the totals are made to agree" {
  with_jobs(() => {
    expect_refused("ended_job_is_final", [
      "update print_job set printed = 8 where id = 1",
      "update quota set used = 8",
    ])
    expect_refused("ended_job_is_final", [
      "update print_job set state = 'queued', expires_at = now() + interval '1 day' where id = 3",
      "update quota set held = 70",
    ])
    expect_refused("job_keeps_its_pages", ["update print_job set printed = 4 where id = 2"])
    expect_refused("job_keeps_its_pages", [
      "update print_job set pages = 10, hold = 10 where id = 2",
      "update quota set held = 10",
    ])
    expect_refused("job_is_kept", ["delete from print_job where id = 3"])
    expect_refused("grant_is_final", [
      "update page_grant set pages = 9",
      "update quota set granted = 9",
    ])
    expect_refused("grant_is_kept", ["delete from page_grant", "update quota set granted = 0"])
  })
}

test "the database refuses to move a job that's begun, or to give one that moves more time" {
  with_jobs(() => {
    ann = scenes.log_in("ann")
    id = scenes.send_to_wait(ann, 10).int_at("id")
    moves: List<Sql> = [
      "update print_job set printer_id = 2 where id = 2",
      "update print_job set state = 'queued' where id = 2",
      "update print_job set state = 'waiting', printer_id = null where id = 2",
      "update print_job set state = 'printing', printer_id = 2 where id = {id}",
      "update print_job set state = 'queued', printer_id = 2, expires_at = now() where id = {id}",
    ]
    for move in moves { expect_refused("job_moves_only_until_begun", [move]) }
    expect_refused("held_adds_up", ["update quota set held = 30"])
    expect cancel(ann, id).status() == 200
  })
}

test "the database lets a job's copies change only by themselves, and before it's begun" {
  with_jobs(() => {
    ann = scenes.log_in("ann")
    expect send(ann, 1, 10).int_at("id") == 4
    (doubled, holding_more): (Sql, Sql) =
      ("update print_job set copies = 2, hold = 20 where id = 4", "update quota set held = 50")
    changes: List<Sql> = [
      "update print_job set copies = 2, hold = 20, state = 'printing' where id = 4",
      "update print_job set copies = 2, hold = 20, printer_id = 2 where id = 4",
      "update print_job set copies = 2, hold = 20, expires_at = now() where id = 4",
    ]
    for change in changes {
      expect_refused("copies_change_only_until_begun", [change, holding_more])
    }

    for state in ["printing", "cancelling"] {
      expect_refused("copies_change_only_until_begun", [
        "update print_job set state = {state} where id = 4",
        doubled,
        holding_more,
      ])
    }

    expect_refused("job_keeps_its_pages", [
      "update print_job set pages = 20, hold = 20 where id = 4",
      holding_more,
    ])
    expect_refused("held_adds_up", [doubled])

    commit([doubled, holding_more])
    expect cancel(ann, 4).int_at("refund") == 20
  })
}

// ## Databases from earlier builds

// The migrations up to the one that adds this constraint. A step's own name can't be read.
fn steps_before_constraint(name: Str) -> [db.Step] {
  adding = "add constraint {name} "
  at = Migrations.steps.find_where(step => step.statement().with_placeholders().contains(adding))
  Migrations.steps[..(at else panic("no step adds that"))]
}

test "the rules can be added to a database that has jobs and grants" {
  rows: List<Sql> = [
    "insert into st_member (id, name, stamp) values ('m1', 'bo', '')",
    "insert into print_user values ('m1', 'student')",
    "insert into term values (1, 'Spring', '2027-01-10Z', '2027-04-01Z', 100, 500)",
    "insert into printer (name) values ('Library')",
    "insert into quota (user_id, term_id, allowance, granted, used, held) values ('m1', 1, 100, 10, 7, 30)",
    "insert into page_grant values (1, 'm1', 1, 10, 'Thesis', 'm1', now())",
    """
      insert into print_job
        (user_id, term_id, printer_id, title, pages, copies, hold, printed, state, sent_at, expires_at)
      values ('m1', 1, 1, 'Jammed', 20, 1, 20, 7, 'stopped', now(), null),
        ('m1', 1, 1, 'Forgotten', 15, 2, 30, 5, 'printing', now(), now())
      """,
  ]
  before_the_rules = steps_before_constraint("known_state")
  test_db.run(main.main, before_the_rules, inserts: rows, () => {
    expect becomes_true(
      5s,
      () => test_db.rows("select 1 from quota where used = 12 and held = 0").size == 1,
    )
    expect_refused("held_adds_up", ["update quota set held = 1"])
  })
}

test "jobs from before there were releases can be recalled, unless they're begun" {
  rows: List<Sql> = [
    "insert into st_member (id, name, stamp) values ('m1', 'bo', '')",
    "insert into print_user values ('m1', 'student')",
    "insert into term values (1, 'Spring', '2027-01-10Z', '2027-04-01Z', 100, 500)",
    "insert into printer (name) values ('Library')",
    """
      with quota as (insert into quota (user_id, term_id, allowance, held) values ('m1', 1, 100, 50))
      insert into print_job
        (user_id, term_id, printer_id, title, pages, copies, hold, printed, state, sent_at, expires_at)
      values ('m1', 1, 1, 'Begun', 20, 1, 20, 7, 'printing', now(), now() + interval '1 day'),
        ('m1', 1, 1, 'Queued', 30, 1, 30, 0, 'queued', now(), now() + interval '1 day')
      """,
  ]
  before_waiting = steps_before_constraint("waits_without_printer")
  test_db.run(main.main, before_waiting, settings: scenes.first_admin, inserts: rows, () => {
    root = scenes.log_in("root")
    expect scenes.recall(root, 1).int_at("recalled") == 1
    expect [1, 2].map(id => scenes.place(root.get("/jobs/{id}")))
      == ["printing at 1", "waiting at null"]
    expect scenes.quota_used_and_held(root, "/users/m1/quota") == (100, 0, 50)
  })
}
