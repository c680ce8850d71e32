// Different requests for one user's pages or jobs that arrive together. A race with expiry is in
// expiry.tests, and one over a card or a tap's key is in taps.tests.
import keys { KeyChecks }
import tasks
import server/scenarios { wait }
import ./model { Action, Answer, Model }
import ./scenes { Campus, cancel, grant, pick_up, report, send, used_and_held, with_campus }
import ./world { World, answer_to, in_turn, with_first_held_up, with_set_up }

with scenarios
with Keys, KeyChecks = scenes.database_password()

fn expect_either_order(world: World, model: Model, pair: [Action], answers: List<Answer?>) {
  account = world.account(:ann)
  if (answers, account) != in_turn(model, pair) {
    expect (answers.reversed(), account) == in_turn(model, pair.reversed())
  }
}

// ## Holding and refunding pages

// After these, Ann has a job of 50 pages that's printing, a later one of 30 that's queued, and 20
// pages left.
const set_up: List<Action> = [
  :sends(:ann, :library, 5, 1),
  :reports(:library, 0, 1, false),
  :sends(:ann, :lab, 3, 1),
]

const rivals: List<Action> = [
  :sends(:ann, :library, 2, 1),  // It takes her last pages.
  :sends(:ann, :lab, 4, 1),      // It only fits after a refund or a grant.
  :cancels(:rightful, 0),
  :desk_cancels(1),
  :picks_up(:lab, 0),
  :reports(:library, 1, 3, false),
  :reports(:library, 1, 2, true),
  :grants(:ann, :spring, 2),
]

test "any two requests at once end as if they had taken turns" {
  set_time_limit(5m)
  first = each(0..rivals.size)
  pair = [rivals[first], rivals[each(first..rivals.size)]]
  with_set_up(set_up, (world, model) => {
    answers = simulate(only: [], () => tasks.map(pair, action => answer_to(world, action)))
    expect_either_order(world, model, pair, answers)
  })
}

test "a request that arrives just before another is saved waits, and sees what that one did" {
  set_time_limit(5m)
  pair = [each(rivals), each(rivals)]
  with_set_up(set_up, (world, model) => {
    answers = with_first_held_up(world, pair)
    expect (answers, world.account(:ann)) == in_turn(model, pair)
  })
}

test "a cancel, two reports, a grant and a new job at once leave the totals right" {
  set_time_limit(5m)
  leader = each(0..=5)  // The last of these is nobody, so they all start together.
  with_campus((Campus { admin, ann, printer, .. }) => {
    id = send(ann.client, printer.id, 60).int_at("id")
    _ = pick_up(printer, id)
    statuses = simulate(only: [], () => tasks.map_index(5, turn => {
      if turn != leader { wait(10ms) }
      match turn {
        0 => report(printer, id, 10).status()
        1 => report(printer, id, 25, is_final: true).status()
        2 => send(ann.client, printer.id, 40).status()
        3 => grant(admin, ann.id, 5).status()
        else => cancel(ann.client, id).status()
      }
    }))

    job = ann.client.get("/jobs/{id}")
    was_cancelled_first = job.text_at("state") == "cancelled"
    expect statuses == [200, 200, 201, 201, if was_cancelled_first { 200 } else { 409 }]
    expect job.int_at("refund") == 35 and used_and_held(ann.client) == (25, 40)
    expect ann.client.get("/quota").int_at("available") == 40
  })
}

test "if a cancel and a pickup race, the job is either refunded or printed" {
  head_start = each(0ms, 5ms, 10ms, 20ms)  // A pickup has more to do before it takes the lock.
  with_campus((Campus { ann, printer, .. }) => {
    id = send(ann.client, printer.id, 20).int_at("id")
    (cancelled, picked_up) = simulate(only: [], () => {
      tasks.all(
        () => {
          wait(head_start)
          cancel(ann.client, id)
        },
        () => pick_up(printer, id),
      )
    })

    ending = (cancelled.text_at("state"), picked_up.status(), used_and_held(ann.client))
    expect ending == ("cancelled", 409, (0, 0)) or ending == ("cancelling", 200, (0, 20))
  })
}

// ## Moving jobs

// After these, Ann has a job that's waiting, and a later one that's queued at the lab.
const unbegun: List<Action> = [:sends(:ann, none, 2, 1), :sends(:ann, :lab, 3, 1)]

const movers: List<Action> = [
  :picks_up(:lab, 0),
  :reports(:lab, 0, 1, false),
  :releases(:rightful, 0, :library),
  :releases(:rightful, 1, :lab),
  :cancels(:rightful, 1),
  :sends(:ann, :lab, 1, 1),
  :taps(:lab, :ann),
  :taps(:library, :ann),
  :desk_recalls(:lab),
  :recalls(:lab),
  :deletes_lab,
]

// A tap doesn't wait for a job that isn't waiting yet, so it may count as the earlier of the two.
test "a request that arrives just before a job is moved or begun ends as if they had taken turns" {
  set_time_limit(5m)
  pair = [each(movers), each(movers)]
  with_set_up(unbegun, (world, model) => {
    since = scenarios.checkpoint()
    expect_either_order(world, model, pair, with_first_held_up(world, pair))
    expect not since.was_logged("deadlock")
  })
}

test "a job that's moved, recalled or sent at the same moment as another step ends up in one place" {
  set_time_limit(5m)
  pair = each<List<Action>>(
    [:picks_up(:lab, 0), :releases(:rightful, 0, :library)],
    [:picks_up(:lab, 0), :desk_recalls(:lab)],
    [:deletes_lab, :sends(:ann, :lab, 1, 1)],
    [:deletes_lab, :releases(:rightful, 1, :lab)],
    [:deletes_lab, :taps(:lab, :ann)],
  )
  with_set_up(unbegun, (world, model) => {
    answers = simulate(only: [], () => tasks.map(pair, action => answer_to(world, action)))
    expect_either_order(world, model, pair, answers)
  })
}

// ## Changing copies

// After these, Ann has a waiting job of 20 pages, a later one of 10 pages × 3 copies that's queued
// at the lab, and 50 pages left.
const changeable: List<Action> = [:sends(:ann, none, 2, 1), :sends(:ann, :lab, 1, 3)]

const changes: List<Action> = [
  :sets_copies(:rightful, 0, 1),
  :sets_copies(:rightful, 0, 8),  // It takes her last pages.
  :sets_copies(:rightful, 1, 4),  // It only fits after a refund, a grant or fewer copies.
]

const rivals_of_changes: List<Action> = [
  :picks_up(:lab, 0),
  :reports(:lab, 0, 2, false),
  :cancels(:rightful, 0),
  :sends(:ann, :lab, 5, 1),
  :grants(:ann, :spring, 1),
  :releases(:rightful, 0, :library),
  :taps(:library, :ann),
  :desk_recalls(:lab),
]

test "a change of copies and a request just before or after it take turns" {
  set_time_limit(5m)
  (change, rival) = (each(changes), each(changes + rivals_of_changes))
  pair = if changes.has(rival) or each(true, false) { [change, rival] } else { [rival, change] }
  with_set_up(changeable, (world, model) => {
    since = scenarios.checkpoint()
    answers = with_first_held_up(world, pair)
    expect (answers, world.account(:ann)) == in_turn(model, pair)
    expect not since.was_logged("deadlock")
  })
}

test "a pickup at the same moment as a change of copies shows the hold that the job keeps" {
  set_time_limit(5m)
  leader = each(0..=2)  // The last of these is nobody, so they start together.
  with_campus((Campus { ann, printer, .. }) => {
    id = send(ann.client, printer.id, 10, copies: 3).int_at("id")
    replies = simulate(only: [], () => tasks.map_index(2, turn => {
      if turn != leader { wait(10ms) }
      if turn == 0 { scenes.set_copies(ann.client, id, 1) } else { pick_up(printer, id) }
    }))

    ending = (scenes.outcome(replies[0]), replies[1].int_at("hold"), used_and_held(ann.client))
    expect ending == ("200", 10, (0, 10)) or ending == ("409 begun", 30, (0, 30))
    expect ann.client.get("/jobs/{id}").body == replies[1].body
  })
}
