// A plain model of the service, written from SPEC.md and NOTES.md, and the same actions on the real
// one. It has two users, two printers and two terms, and shares no code with the ledger.
import json
import keys { KeyChecks }
import random
import server/scenarios { Reply, TestClient }
import ./scenes { Device, Person, recall, set_copies, stored_rows, with_campus }

with scenarios
with Keys, KeyChecks = scenes.database_password()

pub type User = ann | bo
pub type Printer = library | lab
pub type Term = spring | summer
pub type TapKey = red | blue
pub type Tens = Int where 0 <= it <= 8
pub type Copies = Int where 1 <= it <= 3
pub type NewCopies = Int where 0 <= it <= 8

// A slot counts back from the latest job.
pub type Slot = Int where 0 <= it <= 3

// The clock moves five hours at a time, so it never lands on a deadline.
pub type Shifts = Int where 1 <= it <= 5

// A job's `rightful` caller is its user, and a `stranger` is the other one.
pub type Caller = rightful | stranger

pub type Action =
  | sends(User, Printer?, Tens, Copies)
  | cancels(Caller, Slot)
  | desk_cancels(Slot)
  | releases(Caller, Slot, Printer)
  | sets_copies(Caller, Slot, NewCopies)
  | picks_up(Printer, Slot)
  | reports(Printer, Slot, Tens, Bool)
  | grants(User, Term, Tens)
  | sets_staff(User, Bool)
  | sets_disabled(User, Bool)
  | taps(Printer, User)
  | taps_under(TapKey, Printer, User)
  | sets_card(User, Bool)
  | desk_recalls(Printer)
  | recalls(Printer)
  | deletes_lab
  | waits(Shifts)
  | restarts

// ## The model

data ModelJob {
  user: User,
  printer: Printer?,
  term: Term,
  pages: Int,
  copies: Int,
  printed: Int = 0,
  has_begun: Bool = false,
  is_unwanted: Bool = false,
  active_at: Int,
  ending: Text? = none,
}

fn ModelJob.hold(self) -> Int { @pages * @copies }

fn ModelJob.state(self) -> Text {
  if @ending is some(ending) { return ending }
  if @printer is none { return "waiting" }
  if @is_unwanted { "cancelling" } else if @has_begun { "printing" } else { "queued" }
}

fn ModelJob.cancel(edit self) -> Int {
  if @ending is some(ending) {
    return if ending == "cancelled" { 200 } else { 409 }
  }

  @is_unwanted = true
  if not @has_begun { @ending = "cancelled" }
  200
}

fn ModelJob.release(edit self, printer: Printer) -> Int {
  if @ending is not none or @is_unwanted or (@has_begun and @printer != some(printer)) {
    return 409
  }

  @printer = printer
  200
}

fn ModelJob.pick_up(edit self, hour: Int) -> Int {
  if @ending is not none or @is_unwanted { return 409 }
  if not @has_begun { @active_at = hour }
  @has_begun = true
  200
}

fn ModelJob.report(edit self, hour: Int, printed: Int, is_final: Bool) -> Int {
  if @ending is not none { return 200 }
  if not @has_begun or printed > @printed { @active_at = hour }
  @has_begun = true
  @printed = min(max(@printed, printed), @hold())
  if is_final {
    @ending = if @is_unwanted { "cancelled" } else { "stopped" }
  }

  if @printed == @hold() { @ending = "completed" }
  200
}

data ModelTap { user: User, hour: Int, answer: Answer }

pub data Model {
  hour: Int = 0,
  jobs: List<ModelJob> = [],
  quotas: Map<(User, Term), Int> = Map(),  // Only those that a job or a grant has fixed.
  staff: Set<User> = Set(),
  disabled: Set<User> = Set(),
  without_card: Set<User> = Set(),
  is_lab_deleted: Bool = false,
  taps: Map<(TapKey, Printer), ModelTap> = Map(),
}

fn Model.term(self) -> Term {
  if @hour < 27 { :spring } else { :summer }
}

fn Model.totals(self, user: User, term: Term) -> (Int, Int, Int) {
  starting = (if term is :spring { 100 } else { 70 }) * (if @staff.has(user) { 5 } else { 1 })
  jobs = @jobs.filter(job => job.user == user and job.term == term)
  used = jobs.filter(job => job.ending is not none).sum(job => job.printed)
  held = jobs.filter(job => job.ending is none).sum(job => job.hold())
  (@quotas.get((user, term)) else starting, used, held)
}

fn Model.is_deleted(self, printer: Printer?) -> Bool { printer is some(:lab) and @is_lab_deleted }

fn Model.user_refusal(self, caller: Caller, job: ModelJob) -> Int? {
  is_bo = (job.user is :bo) == (caller is :rightful)
  if @disabled.has(if is_bo { User.bo } else { :ann }) { return 401 }
  if caller is :stranger { 404 } else { none }
}

fn Model.printer_refusal(self, printer: Printer, job: ModelJob) -> Int? {
  if @is_deleted(printer) { 401 } else if job.printer != some(printer) { 404 } else { none }
}

fn Model.set_copies(edit self, at: Int, copies: Int) -> Int {
  ModelJob { user, term, copies: before, .. } = @jobs[at]
  if @jobs[at].state() != "waiting" and @jobs[at].state() != "queued" { return 409 }
  @jobs[at].copies = copies
  (quota, used, held) = @totals(user, term)
  if used + held <= quota { return 200 }
  @jobs[at].copies = before
  409
}

fn Model.recall(edit self, printer: Printer) {
  for edit job in @jobs {
    if job.printer == some(printer) and job.state() == "queued" { job.printer = none }
  }
}

// Returns the reply's status, or none if the action makes no request. `latest` is the position of
// the job in slot 0, if others have been sent since the caller looked.
fn Model.status(edit self, action: Action, latest: Int?) -> Int? {
  last = latest else (@jobs.size - 1)
  match action {
    :sends(user, printer, tens, copies) => {
      if @disabled.has(user) { return 401 }
      if tens == 0 or @is_deleted(printer) { return 400 }
      (term, hold) = (@term(), tens * 10 * copies)
      (quota, used, held) = @totals(user, term)
      if used + held + hold > quota { return 409 }
      @quotas[(user, term)] = quota
      @jobs.push(ModelJob { user, printer, term, pages: tens * 10, copies, active_at: @hour })
      201
    }
    :cancels(caller, slot) =>
      @user_refusal(caller, try @jobs.get(last - slot)) else @jobs[last - slot].cancel()
    :releases(caller, slot, printer) => @user_refusal(caller, try @jobs.get(last - slot))
      else if @is_deleted(printer) { 400 } else { @jobs[last - slot].release(printer) }
    :sets_copies(caller, slot, copies) => {
      refusal = @user_refusal(caller, try @jobs.get(last - slot))
      if copies == 0 and refusal != some(401) { return 400 }
      refusal else @set_copies(last - slot, copies)
    }
    :desk_cancels(slot) => if slot <= last { @jobs[last - slot].cancel() } else { none }
    :picks_up(printer, slot) =>
      @printer_refusal(printer, try @jobs.get(last - slot)) else @jobs[last - slot].pick_up(@hour)
    :reports(printer, slot, tens, is_final) => @printer_refusal(printer, try @jobs.get(last - slot))
      else @jobs[last - slot].report(@hour, tens * 10, is_final)
    :grants(user, term, tens) => {
      if tens == 0 { return 400 }
      if term is :spring and @term() is :summer { return 409 }
      @quotas[(user, term)] = @totals(user, term).0 + tens * 10
      201
    }
    :sets_staff(user, is_staff) => {
      if is_staff { @staff.add(user) } else { _ = @staff.swap_remove(user) }
      204
    }
    :sets_disabled(user, is_disabled) => {
      if is_disabled { @disabled.add(user) } else { _ = @disabled.swap_remove(user) }
      204
    }
    :sets_card(user, has_card) => {
      if has_card { _ = @without_card.swap_remove(user) } else { @without_card.add(user) }
      204
    }
    :taps(printer, user) | :taps_under(_, printer, user) => {
      if @is_deleted(printer) { return 401 }
      if @without_card.has(user) or @disabled.has(user) { return 404 }
      for edit job in @jobs {
        if job.user == user and job.state() == "waiting" { job.printer = printer }
      }

      200
    }
    :desk_recalls(printer) | :recalls(printer) => {
      if @is_deleted(printer) {
        return if action is :recalls(_) { 401 } else { 404 }
      }

      @recall(printer)
      200
    }
    :deletes_lab => {
      @recall(:lab)
      if replace(edit @is_lab_deleted, true) { 404 } else { 204 }
    }
    :waits(shifts) => {
      @hour += shifts * 5
      for edit job in @jobs {
        if job.ending is none and @hour >= job.active_at + 24 {
          job.ending = if job.is_unwanted { "cancelled" } else { "expired" }
        }
      }

      none
    }
    :restarts => none
  }
}

// A reply's status, and how many jobs it says have moved, if it's one that counts them.
pub data Answer { status: Int, moved: Int? }

fn Action.counted_as(self) -> Text? {
  match self {
    :taps(_, _) | :taps_under(_, _, _) => "released"
    :desk_recalls(_) | :recalls(_) => "recalled"
    else => none
  }
}

pub fn Model.act(edit self, action: Action, latest: Int? = none) -> Answer? {
  if action is :taps_under(key, printer, user)
      and not @is_deleted(printer)
      and @taps.get((key, printer)) is some(first)
      and @hour < first.hour + 24 {
    return if first.user == user { first.answer } else { Answer { status: 409, moved: none } }
  }

  before = @jobs.count(job => job.printer is none)
  status = try @status(action, latest)
  if status != 200 or action.counted_as() is none { return Answer { status, moved: none } }
  answer = Answer { status, moved: (@jobs.count(job => job.printer is none) - before).abs() }
  if action is :taps_under(key, printer, user) {
    @taps[(key, printer)] = ModelTap { user, hour: @hour, answer }
  }

  answer
}

pub fn answer_in(reply: Reply, action: Action) -> Answer {
  field = if reply.status() == 200 { action.counted_as() } else { none }
  Answer { status: reply.status(), moved: field.map(name => reply.int_at(name)) }
}

// What the help desk should see of this user, in the form of `World.account`.
pub fn Model.account(self, user: User) -> List<Text> {
  quotas = Term.all.map(term => {
    (quota, used, held) = @totals(user, term)
    "{term}: quota {quota}, used {used}, held {held}, available {quota - used - held}"
  })

  jobs = @jobs.filter(job => job.user == user).map(job => {
    refund = if job.ending is none { "none" } else { "{job.hold() - job.printed}" }
    printer = job.printer.map(it => "{it}") else "no printer"
    "{job.term} at {printer}: {job.state()}, {job.copies} copies, "
      + "{job.printed} of {job.hold()}, refund {refund}"
  })

  quotas + jobs.sorted()
}

// ## The real service

data SentJob { id: Int, user: User }

pub data World {
  admin: TestClient,
  users: List<Person>,
  printers: List<Device>,
  term_ids: List<Int>,
  jobs: List<SentJob> = [],
}

// The scene starts at 09:00, so summer begins 27 hours later.
pub fn with_world(scene: fn(edit World)) {
  with_campus(campus => {
    var world = World {
      users: [campus.ann, scenes.enrol(campus.admin, "bo")],
      printers: [campus.printer, scenes.add_printer(campus.admin, "Lab")],
      term_ids: [campus.term_id, scenes.change_terms_at(campus, "2027-03-02T12:00:00Z", pages: 70)],
      admin: campus.admin,
    }

    for user in User.all { _ = world.request(:sets_card(user, true)) }
    scene(edit world)
  })
}

// The reply is none if the action makes no request.
pub fn World.request(self, action: Action) -> Reply? {
  last = @jobs.size - 1
  match action {
    :sends(user, none, tens, copies) =>
      scenes.send_to_wait(@users[Int(user)].client, tens * 10, copies)
    :sends(user, some(printer), tens, copies) =>
      scenes.send(@users[Int(user)].client, @printers[Int(printer)].id, tens * 10, copies)
    :cancels(caller, slot) => {
      job = try @jobs.get(last - slot)
      scenes.cancel(@users[(Int(job.user) + Int(caller)) % 2].client, job.id)
    }
    :releases(caller, slot, printer) => {
      job = try @jobs.get(last - slot)
      client = @users[(Int(job.user) + Int(caller)) % 2].client
      scenes.release(client, job.id, @printers[Int(printer)].id)
    }
    :sets_copies(caller, slot, copies) => {
      job = try @jobs.get(last - slot)
      set_copies(@users[(Int(job.user) + Int(caller)) % 2].client, job.id, copies)
    }
    :desk_cancels(slot) => scenes.cancel(@admin, (try @jobs.get(last - slot)).id)
    :picks_up(printer, slot) =>
      scenes.pick_up(@printers[Int(printer)], (try @jobs.get(last - slot)).id)
    :reports(printer, slot, tens, is_final) =>
      scenes.report(@printers[Int(printer)], (try @jobs.get(last - slot)).id, tens * 10, is_final)
    :grants(user, term, tens) =>
      scenes.grant(@admin, @users[Int(user)].id, tens * 10, @term_ids[Int(term)])
    :sets_staff(user, is_staff) =>
      @edit_user(user, if is_staff { `{"kind": "staff"}` } else { `{"kind": "student"}` })
    :sets_disabled(user, is_disabled) =>
      @edit_user(user, json.object().put("disabled", is_disabled).finish())
    :sets_card(user, true) => scenes.set_card(@admin, @users[Int(user)].id, "card of {user}")
    :sets_card(user, false) => @edit_user(user, `{"card": null}`)
    :taps(printer, user) => scenes.tap(@printers[Int(printer)], "card of {user}")
    :taps_under(key, printer, user) =>
      scenes.tap(@printers[Int(printer)], "card of {user}", key.name)
    :desk_recalls(printer) => recall(@admin, @printers[Int(printer)].id)
    :recalls(printer) => scenes.recall_own(@printers[Int(printer)])
    :deletes_lab => @admin.delete("/printers/{@printers[Int(Printer.lab)].id}")
    :waits(shifts) => {
      scenes.skip(5h * shifts)
      none
    }
    :restarts => {
      scenes.sleep_through(1s)
      none
    }
  }
}

fn World.edit_user(self, user: User, body: Str) -> Reply {
  @admin.patch("/users/{@users[Int(user)].id}", body)
}

// Takes the action here and in the model, which have to give the same answer.
pub fn World.act(edit self, edit model: Model, action: Action) -> ignorable Answer? {
  (reply, answer) = (@request(action), model.act(action))
  expect reply.map(sent => answer_in(sent, action)) == answer
  if action is :sends(user, _, _, _) and reply is some(sent) and sent.status() == 201 {
    @jobs.push(SentJob { id: sent.int_at("id"), user })
  }

  if action is :sets_disabled(user, false) { @users[Int(user)].client = scenes.log_in(user.name) }
  answer
}

data ShownJob is json.Json {
  term_id: Int,
  printer_id: Int?,
  state: Text,
  copies: Int,
  printed: Int,
  hold: Int,
  refund: Int?,
}

// What the help desk sees of this user: their quota in each term, and their jobs.
pub fn World.account(self, user: User) -> List<Text> {
  path = "/users/{@users[Int(user)].id}"
  quotas = Term.all.map(term => {
    shown = @admin.get("{path}/quota?term_id={@term_ids[Int(term)]}")
    "{term}: "
      + ["quota", "used", "held", "available"].map(name => "{name} {shown.int_at(name)}").join(", ")
  })

  shown = json.try_decode<List<ShownJob>>(@admin.get("{path}/jobs").json_at("items"))
  jobs = (shown else panic("those aren't jobs")).map(job => {
    term = Term.all[@term_ids.find(job.term_id) else panic("that's no term")]
    printer = job.printer_id.map(id => {
      "{Printer.all[@printers.find_where(it => it.id == id) else panic("that's no printer")]}"
    }) else "no printer"

    refund = job.refund.map(pages => "{pages}") else "none"
    "{term} at {printer}: {job.state}, {job.copies} copies, "
      + "{job.printed} of {job.hold}, refund {refund}"
  })

  quotas + jobs.sorted()
}

// ## Tests

fn compare(turns: Int, choose: fn(Int, Model) -> Action) {
  with_world(world => {
    var model = Model {}
    world.act(edit model, :sends(:ann, :library, 2, 2))
    for turn in 0..turns {
      action = choose(turn, model)
      world.act(edit model, action)
      for user in User.all { expect world.account(user) == model.account(user) }
    }
  })
}

type Actions = List<Action> where it.size <= 12

test "the service agrees with a plain list of jobs" (actions: Actions) {
  set_time_limit(5m)
  compare(actions.size, (turn, _) => actions[turn])
}

fn pick<T: Copy>(edit rng: random.Rng, choices: [T]) -> T { choices[rng.below(choices.size)] }

// Most of these are a job's ordinary steps, so that many jobs get far.
fn likely_action(edit rng: random.Rng, model: Model) -> Action {
  user = pick(edit rng, User.all)
  caller = if rng.below(8) == 0 { Caller.stranger } else { :rightful }
  slot = pick<Slot>(edit rng, [0, 0, 1, 1, 2, 3])
  tens = pick<Tens>(edit rng, [0, 1, 1, 2, 2, 3, 4, 6])
  any_printer = pick(edit rng, Printer.all)
  its_printer = model.jobs.get(model.jobs.size - 1 - slot)?.printer else any_printer
  printer = if caller is :rightful { its_printer } else { Printer.all[1 - Int(its_printer)] }
  match rng.below(59) {
    0..=6 => :sends(user, any_printer, tens, pick<Copies>(edit rng, [1, 1, 2]))
    7..=9 => :sends(user, none, tens, 1)
    10..=13 => :cancels(caller, slot)
    14 => :desk_cancels(slot)
    15..=19 => :picks_up(printer, slot)
    20..=27 => :reports(printer, slot, tens, rng.below(3) == 0)
    28..=30 => :grants(user, pick(edit rng, Term.all), tens)
    31 => :sets_staff(user, rng.below(3) > 0)
    32 | 33 => :sets_disabled(user, rng.below(3) == 0)
    34 => if rng.below(2) == 0 { :deletes_lab } else { :restarts }
    35..=39 => :releases(caller, slot, any_printer)
    40 => :desk_recalls(any_printer)
    41 | 42 => :recalls(any_printer)
    43..=46 => :taps(any_printer, user)
    47 => :sets_card(user, rng.below(2) == 0)
    48..=53 => :sets_copies(caller, slot, pick<NewCopies>(edit rng, [0, 1, 1, 2, 2, 3, 4, 8]))
    else => :waits(pick<Shifts>(edit rng, [1, 1, 2, 3, 4]))
  }
}

test "it agrees over several busy days" (seed: u64) {
  set_time_limit(5m)
  var rng = random.new(seed)
  compare(50, (_, model) => likely_action(edit rng, model))
}

// Each tap follows a new waiting job, so one that's wrongly made again has something to release.
test "it agrees when taps are repeated under a few keys, whatever happens in between" (seed: u64) {
  set_time_limit(5m)
  var rng = random.new(seed), actions = List<Action>()
  for _ in 0..12 {
    user = pick<User>(edit rng, [:ann, :ann, :ann, :bo])
    actions.push(:sends(user, none, 1, 1))
    actions.push(:taps_under(pick(edit rng, TapKey.all), pick(edit rng, Printer.all), user))
    for _ in 0..2 { actions.push(likely_action(edit rng, Model {})) }
  }

  compare(actions.size, (turn, _) => actions[turn])
}

// From now on, each user and printer sends this idempotency key.
fn World.use_key(edit self, key: Str) {
  for edit user in @users { user.client = scenes.with_idempotency_key(user.client, key) }

  for edit printer in @printers {
    printer.client = scenes.with_idempotency_key(printer.client, key)
  }
}

// A term has room for only so many of a user's jobs, and a printer for only so many taps, so this
// limits what they can store.
test "only a job or a tap that's accepted lets a user or a printer store more" (seed: u64) {
  set_time_limit(5m)
  var rng = random.new(seed)
  with_world(world => {
    var model = Model {}
    for turn in 0..30 {
      action = likely_action(edit rng, model)
      (rows, jobs) = (stored_rows(), world.jobs.size)
      world.use_key("key {turn}")
      answer = world.act(edit model, action)

      // A user who's enabled signs in again, which adds a session.
      may_store = world.jobs.size > jobs or action is :grants(_, _, _) | :sets_disabled(_, false)
      remembered = if action is :taps(_, _) and answer?.status == some(200) { 1 } else { 0 }
      expect may_store or stored_rows() <= rows + remembered
    }
  })
}
