// One user or printer with many requests open.
import keys { KeyChecks }
import tasks
import server/scenarios { Reply, wait }
import ./scenes { Campus, Device, report, send, used_and_held, with_campus }

with scenarios
with Keys, KeyChecks = scenes.database_password()

// A request is kept open by a body that's still arriving, or by a save that has to wait.
type Delay = slow_body | slow_save

// A save that waits keeps its database connection, so it takes a larger pool to leave some over.
fn Delay.settings(self) -> List<Str> {
  if self is :slow_save { ["SQL_POOL=40"] } else { [] }
}

// `meanwhile` has to end while all of the requests are still open. Returns their statuses.
fn while_open(
  count: Size,
  delay: Delay,
  request: concurrent fn(Int, Duration) -> Reply,
  meanwhile: concurrent fn(),
) -> List<Int> {
  (began, time) = (Clock.now(), 3s)
  tasks.all(
    () => tasks.map_index(count, turn => {
      wait(100ms)
      request(turn, if delay is :slow_body { time } else { 0s }).status()
    }),
    () => if delay is :slow_save { scenes.hold_up_saves("print_job", time) },
    () => {
      wait(1s)
      meanwhile()
      expect Clock.now() - began < time - 500ms
    },
  ).0
}

test "a user's 33rd request is refused, on any of their sessions, and nobody else's is" {
  set_time_limit(5m)
  (count, delay) = (each(31, 32), each(Delay.all))
  with_campus(delay.settings(), (Campus { admin, ann, printer, .. }) => {
    dee = scenes.enrol_at_help_desk(admin, "dee")
    sessions = [ann.client, scenes.log_in("ann")]
    statuses = while_open(
      count,
      delay,
      (turn, time) => send(sessions[turn % 2].with_slow_body(time), printer.id, 1),
      () => {
        if count == 32 { expect send(ann.client, printer.id, 5).status() == 429 }
        expect ann.client.get("/quota").status() == if count == 32 { 429 } else { 200 }
        expect dee.client.get("/quota").status() == 200
        expect printer.client.get("/printer").status() == 200
      },
    )

    expect statuses.all(status => status == 201) and used_and_held(ann.client) == (0, count)
    expect send(ann.client, printer.id, 5).status() == 201
  })
}

test "so is a printer's, but not another printer's, or those of the admin who made its key" {
  set_time_limit(5m)
  delay = each(Delay.all)
  with_campus(delay.settings(), (Campus { admin, ann, printer, .. }) => {
    lab = scenes.add_printer(admin, "Lab")
    id = send(ann.client, printer.id, 10).int_at("id")
    statuses = while_open(
      32,
      delay,
      (_, time) => report(
        Device { id: printer.id, client: printer.client.with_slow_body(time) },
        id,
        1,
      ),
      () => {
        expect report(printer, id, 10).status() == 429
        expect lab.client.get("/printer").status() == 200 and admin.get("/quota").status() == 200
      },
    )

    expect statuses.all(status => status == 200) and used_and_held(ann.client) == (0, 10)
    expect report(printer, id, 10).text_at("state") == "completed"
  })
}

test "if a user's requests hold all of the usual pool, other people's wait and aren't refused" {
  set_time_limit(5m)
  with_campus((Campus { admin, ann, printer, .. }) => {
    (statuses, others) = tasks.all(
      () => while_open(
        32,
        :slow_save,
        (_, _) => send(ann.client, printer.id, 1),
        () => { expect send(ann.client, printer.id, 5).status() == 429 },
      ),
      () => {
        wait(1s)
        [admin.get("/quota").status(), send(admin, printer.id, 5).status()]
      },
    )

    expect statuses.all(status => status == 201) and others == [200, 201]
    expect used_and_held(ann.client) == (0, 32)
  })
}
