// Whatever an admin does to an account, its user can still be let in.
import keys { KeyChecks }
import tasks
import server/scenarios { Reply, TestClient }
import ./scenes {
  Step, disabling, enabling, password_of, promotion, try_log_in, use_code, with_server,
}

with scenarios
with Keys, KeyChecks = scenes.database_password()

// Ann has never used her first code, or else she has signed in and may since have signed out.
type Start = invited | signed_in | signed_out

// She loses any code that a step gives her.
const steps: List<Step> = [
  promotion,
  :edits(`"role": "admin", "disabled": false`),
  :edits(`"role": "admin", "disabled": true`),
  :edits(`"role": "help_desk"`),
  disabling,
  enabling,
  :gives_code,
]

fn as_root(root: TestClient, id: Str, step: Step) -> Reply {
  scenes.take_step(root, id, step, password_of("root"))
}

// Root takes the step. A refusal has to name something about the account that stands in the way.
fn expect_fair_answer(root: TestClient, id: Str, step: Step) {
  expect ["201", "204", "409 disabled"].has(scenes.outcome(as_root(root, id, step)))
}

// After the scene, Ann has to be able to sign in, with an admin's help if she needs it.
fn with_ann(start: Start, scene: fn(TestClient, Str)) {
  with_server(() => {
    root = scenes.log_in("root")
    id = if start is :invited {
      root.post("/users", `{"name": "ann", "kind": "staff"}`).text_at("id")
    } else {
      ann = scenes.enrol(root, "ann")
      if start is :signed_out { expect ann.client.post("/logout", "").status() == 204 }
      ann.id
    }

    scene(root, id)

    // She remembers her password, if she still has one.
    expect as_root(root, id, enabling).status() == 204
    if try_log_in("ann", password_of("ann")).status() != 200 {
      renewed = as_root(root, id, :gives_code)
      expect renewed.status() == 201
      expect use_code(renewed.text_at("code"), password_of("ann")).status() == 204
      expect try_log_in("ann", password_of("ann")).status() == 200
    }
  })
}

test "no two steps lock a user out for good" {
  set_time_limit(5m)
  pair = [each(steps), each(steps)]
  with_ann(each(Start.all), (root, id) => {
    for step in pair { expect_fair_answer(root, id, step) }
  })
}

test "nor does making them an admin during another step" {
  set_time_limit(5m)
  pair = [promotion, each(steps)]
  with_ann(:signed_in, (root, id) => {
    _ = simulate(only: [], () => tasks.map(pair, step => expect_fair_answer(root, id, step)))
  })
}
