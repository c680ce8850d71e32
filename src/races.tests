// Requests for one user's pages or jobs that arrive together.
import keys { KeyChecks }
import tasks
import server/scenarios { wait }
import ./model { Action, Answer, Model }
import ./scenes { Campus, send, used_and_held, with_campus }
import ./world { World, answer_to, in_turn, with_first_held_up, with_set_up }

with scenarios
with Keys, KeyChecks = scenes.database_password()

// After these, Ann has a job of 50 pages that's printing, a later one of 30 that's queued, and 20
// pages left.
const set_up: List<Action> = [
  :sends(:ann, :library, 5, 1),
  :reports(:library, 0, 1, false),
  :sends(:ann, :lab, 3, 1),
]

const rivals: List<Action> = [
  :sends(:ann, :library, 2, 1),  // It takes her last pages.
  :sends(:ann, :lab, 4, 1),      // It only fits after a refund or a grant.
  :cancels(:rightful, 0),
  :desk_cancels(1),
  :picks_up(:lab, 0),
  :reports(:library, 1, 3, false),
  :reports(:library, 1, 2, true),
  :grants(:ann, :spring, 2),
]

fn expect_either_order(world: World, model: Model, pair: [Action], answers: List<Answer?>) {
  account = world.account(:ann)
  if (answers, account) != in_turn(model, pair) {
    expect (answers.reversed(), account) == in_turn(model, pair.reversed())
  }
}

test "any two requests at once end as if they had taken turns" {
  set_time_limit(5m)
  first = each(0..rivals.size)
  pair = [rivals[first], rivals[each(first..rivals.size)]]
  with_set_up(set_up, (world, model) => {
    answers = simulate(only: [], () => tasks.map(pair, action => answer_to(world, action)))
    expect_either_order(world, model, pair, answers)
  })
}

test "a request that arrives just before another is saved waits, and sees what that one did" {
  set_time_limit(5m)
  pair = [each(rivals), each(rivals)]
  with_set_up(set_up, (world, model) => {
    answers = with_first_held_up(world, pair)
    expect (answers, world.account(:ann)) == in_turn(model, pair)
  })
}

// ## Moving jobs

// After these, Ann has a job that's waiting, and a later one that's queued at the lab.
const unbegun: List<Action> = [:sends(:ann, none, 2, 1), :sends(:ann, :lab, 3, 1)]

const movers: List<Action> = [
  :picks_up(:lab, 0),
  :reports(:lab, 0, 1, false),
  :releases(:rightful, 0, :library),
  :releases(:rightful, 1, :lab),
  :cancels(:rightful, 1),
  :sends(:ann, :lab, 1, 1),
  :taps(:lab, :ann),
  :taps(:library, :ann),
  :desk_recalls(:lab),
  :recalls(:lab),
  :deletes_lab,
]

// A tap doesn't wait for a job that isn't waiting yet, so it may count as the earlier of the two.
test "a request that arrives just before a job is moved or begun ends as if they had taken turns" {
  set_time_limit(5m)
  pair = [each(movers), each(movers)]
  with_set_up(unbegun, (world, model) => {
    since = scenarios.checkpoint()
    expect_either_order(world, model, pair, with_first_held_up(world, pair))
    expect not since.was_logged("deadlock")
  })
}

test "a job that's moved, recalled or sent at the same moment as another step ends up in one place" {
  set_time_limit(5m)
  pair = each<List<Action>>(
    [:picks_up(:lab, 0), :releases(:rightful, 0, :library)],
    [:picks_up(:lab, 0), :desk_recalls(:lab)],
    [:deletes_lab, :sends(:ann, :lab, 1, 1)],
    [:deletes_lab, :releases(:rightful, 1, :lab)],
    [:deletes_lab, :taps(:lab, :ann)],
  )
  with_set_up(unbegun, (world, model) => {
    answers = simulate(only: [], () => tasks.map(pair, action => answer_to(world, action)))
    expect_either_order(world, model, pair, answers)
  })
}

test "if two printers send one card at once, each waiting job goes to just one of them" {
  with_campus((Campus { admin, ann, printer, .. }) => {
    lab = scenes.add_printer(admin, "Lab")
    _ = scenes.set_card(admin, ann.id, "A-1001")
    for pages in [5, 10, 15] { _ = scenes.send_to_wait(ann.client, pages) }
    counts = simulate(only: [], () => {
      tasks.map([printer, lab], it => scenes.tap(it, "A-1001").int_at("released"))
    })

    queues = [scenes.queue_of(printer), scenes.queue_of(lab)]
    expect counts == queues.map(queue => queue.size)
    expect (queues[0] + queues[1]).sorted() == [5, 10, 15]
  })
}

test "a tap that's repeated while the first is being saved waits for it, and releases nothing" {
  set_time_limit(5m)
  pair: List<Action> = [:taps_under(:red, :lab, :ann), :taps_under(:red, :lab, each(:ann, :bo))]
  with_set_up(unbegun, (world, model) => {
    answers = with_first_held_up(world, pair)
    expect (answers, world.account(:ann)) == in_turn(model, pair)
  })
}

// ## Changing copies

// After these, Ann has a waiting job of 20 pages, a later one of 10 pages × 3 copies that's queued
// at the lab, and 50 pages left.
const changeable: List<Action> = [:sends(:ann, none, 2, 1), :sends(:ann, :lab, 1, 3)]

const changes: List<Action> = [
  :sets_copies(:rightful, 0, 1),
  :sets_copies(:rightful, 0, 8),  // It takes her last pages.
  :sets_copies(:rightful, 1, 4),  // It only fits after a refund, a grant or fewer copies.
]

const rivals_of_changes: List<Action> = [
  :picks_up(:lab, 0),
  :reports(:lab, 0, 2, false),
  :cancels(:rightful, 0),
  :sends(:ann, :lab, 5, 1),
  :grants(:ann, :spring, 1),
  :releases(:rightful, 0, :library),
  :taps(:library, :ann),
  :desk_recalls(:lab),
]

test "a change of copies and a request just before or after it take turns" {
  set_time_limit(5m)
  (change, rival) = (each(changes), each(changes + rivals_of_changes))
  pair = if changes.has(rival) or each(true, false) { [change, rival] } else { [rival, change] }
  with_set_up(changeable, (world, model) => {
    since = scenarios.checkpoint()
    answers = with_first_held_up(world, pair)
    expect (answers, world.account(:ann)) == in_turn(model, pair)
    expect not since.was_logged("deadlock")
  })
}

test "a pickup at the same moment as a change of copies shows the hold that the job keeps" {
  set_time_limit(5m)
  leader = each(0..=2)  // The last of these is nobody, so they start together.
  with_campus((Campus { ann, printer, .. }) => {
    id = send(ann.client, printer.id, 10, copies: 3).int_at("id")
    replies = simulate(only: [], () => tasks.map_index(2, turn => {
      if turn != leader { wait(10ms) }
      if turn == 0 { scenes.set_copies(ann.client, id, 1) } else { scenes.pick_up(printer, id) }
    }))

    ending = (scenes.outcome(replies[0]), replies[1].int_at("hold"), used_and_held(ann.client))
    expect ending == ("200", 10, (0, 10)) or ending == ("409 begun", 30, (0, 30))
    expect ann.client.get("/jobs/{id}").body == replies[1].body
  })
}
