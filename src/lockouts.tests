// Nobody is locked out for good, whatever an admin does to their account, and even if every admin's
// password is lost.
import keys { KeyChecks }
import tasks
import server/scenarios { Reply, TestClient }
import ./scenes {
  Campus, Step, disabling, enabling, log_in, password_of, promotion, standing, take_step,
  try_log_in, use_code, with_campus, with_server,
}

with scenarios
with Keys, KeyChecks = scenes.database_password()

// ## With an admin's help

// Ann has never used her first code, or else she has signed in and may since have signed out.
type Start = invited | signed_in | signed_out

// She loses any code that a step gives her.
const steps: List<Step> = [
  promotion,
  :edits(`"role": "admin", "disabled": false`),
  :edits(`"role": "admin", "disabled": true`),
  :edits(`"role": "help_desk"`),
  disabling,
  enabling,
  :gives_code,
]

fn as_root(root: TestClient, id: Str, step: Step) -> Reply {
  take_step(root, id, step, password_of("root"))
}

// Root takes the step. A refusal has to name something about the account that stands in the way.
fn expect_fair_answer(root: TestClient, id: Str, step: Step) {
  expect ["201", "204", "409 disabled"].has(scenes.outcome(as_root(root, id, step)))
}

// After the scene, Ann has to be able to sign in, with an admin's help if she needs it.
fn with_ann(start: Start, scene: fn(TestClient, Str)) {
  with_server(() => {
    root = log_in("root")
    id = if start is :invited {
      root.post("/users", `{"name": "ann", "kind": "staff"}`).text_at("id")
    } else {
      ann = scenes.enrol(root, "ann")
      if start is :signed_out { expect ann.client.post("/logout", "").status() == 204 }
      ann.id
    }

    scene(root, id)

    // She remembers her password, if she still has one.
    expect as_root(root, id, enabling).status() == 204
    if try_log_in("ann", password_of("ann")).status() != 200 {
      renewed = as_root(root, id, :gives_code)
      expect renewed.status() == 201
      expect use_code(renewed.text_at("code"), password_of("ann")).status() == 204
      expect try_log_in("ann", password_of("ann")).status() == 200
    }
  })
}

test "no two steps lock a user out for good" {
  set_time_limit(5m)
  pair = [each(steps), each(steps)]
  with_ann(each(Start.all), (root, id) => {
    for step in pair { expect_fair_answer(root, id, step) }
  })
}

test "nor does making them an admin during another step" {
  set_time_limit(5m)
  pair = [promotion, each(steps)]
  with_ann(:signed_in, (root, id) => {
    _ = simulate(only: [], () => tasks.map(pair, step => expect_fair_answer(root, id, step)))
  })
}

// ## By the settings for a first admin

fn restart_with_admin(name: Str, password: Str) {
  scenarios.kill()
  scenarios.start(["ADMIN_NAME={name}", "ADMIN_PASSWORD={password}"])
}

test "if every admin's password is lost, a new name in the settings lets them back in" {
  with_campus((Campus { admin, .. }) => {
    root_id = scenes.id_of(admin, "root")
    for name in ["root", "ann"] {
      restart_with_admin(name, "a second password")
      expect try_log_in(name, "a second password").status() == 401
    }

    restart_with_admin("spare", password_of("spare"))
    code = take_step(log_in("spare"), root_id, :gives_code, password_of("spare")).text_at("code")
    expect use_code(code, "a second password").status() == 204
    root = admin.with_login(try_log_in("root", "a second password"))
    expect take_step(root, scenes.id_of(root, "spare"), disabling, "a second password").status()
      == 204
    expect standing(root, "ann") == "user, student"
  })
}

test "a restart doesn't bring back a first admin who has been removed" {
  with_campus((Campus { admin, .. }) => {
    bob = scenes.enrol_as_admin(admin, "bob")
    leaving: Step = :edits(`"role": "user", "disabled": true`)
    expect take_step(bob.client, scenes.id_of(admin, "root"), leaving, password_of("bob")).status()
      == 204
    restart_with_admin("root", password_of("root"))
    expect standing(bob.client, "root") == "user, staff, disabled"
  })
}
