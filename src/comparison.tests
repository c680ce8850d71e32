// Compares the real service with the plain model, over generated actions.
import keys { KeyChecks }
import random
import server/scenarios
import ./model {
  Action, Caller, Copies, Model, NewCopies, Printer, Shifts, Slot, TapKey, Tens, Term, User,
}
import ./scenes { stored_rows }
import ./world { with_world }

with scenarios
with Keys, KeyChecks = scenes.database_password()

fn compare(turns: Int, choose: fn(Int, Model) -> Action) {
  with_world(world => {
    var model = Model {}
    world.act(edit model, :sends(:ann, :library, 2, 2))
    for turn in 0..turns {
      action = choose(turn, model)
      world.act(edit model, action)
      for user in User.all { expect world.account(user) == model.account(user) }
    }
  })
}

type Actions = List<Action> where it.size <= 12

test "the service agrees with a plain list of jobs" (actions: Actions) {
  set_time_limit(5m)
  compare(actions.size, (turn, _) => actions[turn])
}

fn pick<T: Copy>(edit rng: random.Rng, choices: [T]) -> T { choices[rng.below(choices.size)] }

// Most of these are a job's ordinary steps, so that many jobs get far.
fn likely_action(edit rng: random.Rng, model: Model) -> Action {
  user = pick(edit rng, User.all)
  caller = if rng.below(8) == 0 { Caller.stranger } else { :rightful }
  slot = pick<Slot>(edit rng, [0, 0, 1, 1, 2, 3])
  tens = pick<Tens>(edit rng, [0, 1, 1, 2, 2, 3, 4, 6])
  any_printer = pick(edit rng, Printer.all)
  its_printer = model.jobs.get(model.jobs.size - 1 - slot)?.printer else any_printer
  printer = if caller is :rightful { its_printer } else { Printer.all[1 - Int(its_printer)] }
  match rng.below(59) {
    0..=6 => :sends(user, any_printer, tens, pick<Copies>(edit rng, [1, 1, 2]))
    7..=9 => :sends(user, none, tens, 1)
    10..=13 => :cancels(caller, slot)
    14 => :desk_cancels(slot)
    15..=19 => :picks_up(printer, slot)
    20..=27 => :reports(printer, slot, tens, rng.below(3) == 0)
    28..=30 => :grants(user, pick(edit rng, Term.all), tens)
    31 => :sets_staff(user, rng.below(3) > 0)
    32 | 33 => :sets_disabled(user, rng.below(3) == 0)
    34 => if rng.below(2) == 0 { :deletes_lab } else { :restarts }
    35..=39 => :releases(caller, slot, any_printer)
    40 => :desk_recalls(any_printer)
    41 | 42 => :recalls(any_printer)
    43..=46 => :taps(any_printer, user)
    47 => :sets_card(user, rng.below(2) == 0)
    48..=53 => :sets_copies(caller, slot, pick<NewCopies>(edit rng, [0, 1, 1, 2, 2, 3, 4, 8]))
    else => :waits(pick<Shifts>(edit rng, [1, 1, 2, 3, 4]))
  }
}

test "it agrees over several busy days" (seed: u64) {
  set_time_limit(5m)
  var rng = random.new(seed)
  compare(50, (_, model) => likely_action(edit rng, model))
}

// Each tap follows a new waiting job, so one that's wrongly made again has something to release.
test "it agrees when taps are repeated under a few keys, whatever happens in between" (seed: u64) {
  set_time_limit(5m)
  var rng = random.new(seed), actions = List<Action>()
  for _ in 0..12 {
    user = pick<User>(edit rng, [:ann, :ann, :ann, :bo])
    actions.push(:sends(user, none, 1, 1))
    actions.push(:taps_under(pick(edit rng, TapKey.all), pick(edit rng, Printer.all), user))
    for _ in 0..2 { actions.push(likely_action(edit rng, Model {})) }
  }

  compare(actions.size, (turn, _) => actions[turn])
}

// A term has room for only so many of a user's jobs, and a printer for only so many taps, so this
// limits what they can store.
test "only a job or a tap that's accepted lets a user or a printer store more" (seed: u64) {
  set_time_limit(5m)
  var rng = random.new(seed)
  with_world(world => {
    var model = Model {}
    for turn in 0..30 {
      action = likely_action(edit rng, model)
      (rows, jobs) = (stored_rows(), world.jobs.size)
      world.use_key("key {turn}")
      answer = world.act(edit model, action)

      // A user who's enabled signs in again, which adds a session.
      may_store = world.jobs.size > jobs or action is :grants(_, _, _) | :sets_disabled(_, false)
      remembered = if action is :taps(_, _) and answer?.status == some(200) { 1 } else { 0 }
      expect may_store or stored_rows() <= rows + remembered
    }
  })
}
