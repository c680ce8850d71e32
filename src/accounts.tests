// Whatever an admin does to an account, its user can still be let in.
import keys { KeyChecks }
import tasks
import server/scenarios { TestClient }
import ./scenes { password_of, try_log_in, use_code, with_server }

with scenarios
with Keys, KeyChecks = scenes.database_password()

// Ann has never used her first code, or else she has signed in and may since have signed out.
type Start = invited | signed_in | signed_out

// She loses any code that a step gives her.
type Step = edits(Text) | gives_code

const promotion: Step = :edits(`{"role": "admin"}`)

const steps: List<Step> = [
  promotion,
  :edits(`{"role": "admin", "disabled": false}`),
  :edits(`{"role": "admin", "disabled": true}`),
  :edits(`{"role": "help_desk"}`),
  :edits(`{"disabled": true}`),
  :edits(`{"disabled": false}`),
  :gives_code,
]

fn take_step(root: TestClient, id: Str, step: Step) {
  reply = match step {
    :edits(body) => root.patch("/users/{id}", body)
    :gives_code => root.post("/users/{id}/code", "")
  }

  // A refusal has to name something about the account that stands in the way.
  if reply.status() >= 300 {
    refusal = "{reply.status()} {reply.text_at("code")}"
    expect ["403 outranked", "409 not_signed_in", "409 disabled"].has(refusal)
  }
}

// After the scene, Ann has to be able to sign in, with an admin's help if she needs it.
fn with_ann(start: Start, scene: fn(TestClient, Str)) {
  with_server(() => {
    root = scenes.log_in("root")
    id = if start is :invited {
      root.post("/users", `{"name": "ann", "kind": "staff"}`).text_at("id")
    } else {
      ann = scenes.enrol(root, "ann")
      if start is :signed_out { expect ann.client.post("/logout", "").status() == 204 }
      ann.id
    }

    scene(root, id)

    // She remembers her password, if she still has one.
    _ = root.patch("/users/{id}", `{"disabled": false}`)
    if try_log_in("ann", password_of("ann")).status() != 200 {
      renewed = root.post("/users/{id}/code", "")
      expect renewed.status() == 201
      expect use_code(renewed.text_at("code"), password_of("ann")).status() == 204
      expect try_log_in("ann", password_of("ann")).status() == 200
    }
  })
}

test "no two steps lock a user out for good" {
  set_time_limit(5m)
  pair = [each(steps), each(steps)]
  with_ann(each(Start.all), (root, id) => {
    for step in pair { take_step(root, id, step) }
  })
}

test "nor does making them an admin during another step" {
  set_time_limit(5m)
  pair = [promotion, each(steps)]
  with_ann(:signed_in, (root, id) => {
    _ = simulate(only: [], () => tasks.map(pair, step => take_step(root, id, step)))
  })
}
