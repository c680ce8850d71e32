// Requests for one user's pages that arrive together.
import keys { KeyChecks }
import tasks
import server/scenarios { wait }
import server/test_db
import ./model { Action, Answer, Model, World, answer_in, with_world }
import ./scenes { Campus, report, send, used_and_held, with_campus }

with scenarios
with Keys, KeyChecks = scenes.database_password()

// After these, Ann has a job of 50 pages that's printing, a later one of 30 that's queued, and 20
// pages left.
const set_up: List<Action> = [
  :sends(:ann, :library, 5, 1),
  :reports(:library, 0, 1, false),
  :sends(:ann, :lab, 3, 1),
]

const rivals: List<Action> = [
  :sends(:ann, :library, 2, 1),  // It takes her last pages.
  :sends(:ann, :lab, 4, 1),      // It only fits after a refund or a grant.
  :cancels(:rightful, 0),
  :desk_cancels(1),
  :picks_up(:lab, 0),
  :reports(:library, 1, 3, false),
  :reports(:library, 1, 2, true),
  :grants(:ann, :spring, 2),
]

// Their answers, and Ann's account afterward, if these take turns. A slot counts from the set-up's
// last job, whatever has been sent since.
fn in_turn(take model: Model, actions: [Action]) -> (List<Answer?>, List<Text>) {
  answers = actions.map(action => model.act(action, latest: 1))
  (answers, model.account(:ann))
}

fn with_set_up(scene: fn(World, Model)) {
  with_world(world => {
    var model = Model {}
    for action in set_up { world.act(edit model, action) }
    scene(world, model)
  })
}

fn answer_to(world: World, action: Action) -> Answer? {
  world.request(action).map(reply => answer_in(reply, action))
}

test "any two requests at once end as if they had taken turns" {
  set_time_limit(5m)
  first = each(0..rivals.size)
  pair = [rivals[first], rivals[each(first..rivals.size)]]
  with_set_up((world, model) => {
    answers = simulate(only: [], () => tasks.map(pair, action => answer_to(world, action)))
    account = world.account(:ann)
    if (answers, account) != in_turn(model, pair) {
      expect (answers.reversed(), account) == in_turn(model, pair.reversed())
    }
  })
}

// A random order seldom stops one request between its load and its save, so this forces that.
test "a request that arrives just before another is saved waits, and sees what that one did" {
  set_time_limit(5m)
  pair = [each(rivals), each(rivals)]
  with_set_up((world, model) => {
    (_, answers) = tasks.all(
      () => scenes.hold_up_saves("print_job, page_grant", 400ms),
      () => tasks.map_index(2, turn => {
        wait(50ms + 150ms * turn)
        answer_to(world, pair[turn])
      }),
    )
    expect (answers, world.account(:ann)) == in_turn(model, pair)
  })
}

test "a new page that races with expiry either saves its job or changes nothing" {
  set_time_limit(5m)
  with_campus((Campus { ann, printer, .. }) => {
    ids = List.filled_by(10, _ => send(ann.client, printer.id, 10).int_at("id"))
    since = scenarios.checkpoint()
    scenarios.move_clock(25h)

    // All ten are due, and the reports begin once the first has expired.
    while test_db.rows("select 1 from print_job where state = 'expired'").is_empty() { wait(20ms) }
    replies = tasks.map(ids, id => report(printer, id, 3))

    wait(5s)
    for reply in replies {
      expect ann.client.get("/jobs/{reply.int_at("id")}").body == reply.body
    }

    ended = replies.map(reply => (reply.text_at("state"), reply.int_at("printed")))
    (saved, too_late) =
      (ended.count(job => job == ("printing", 3)), ended.count(job => job == ("expired", 0)))
    expect saved > 0 and too_late > 0 and saved + too_late == ids.size
    expect used_and_held(ann.client) == (0, 10 * saved)
    expect not since.was_logged("isn't due")
  })
}
