// Takes the plain model's actions on the real service, and reads back what that shows.
import json
import server/scenarios { Reply, TestClient }
import ./model { Action, Answer, Model, Printer, Slot, Term, User, position }
import ./scenes { Device, Person, with_campus }

pub data SentJob { id: Int, user: User }

pub data World {
  admin: TestClient,
  users: List<Person>,
  printers: List<Device>,
  term_ids: List<Int>,
  jobs: List<SentJob> = [],
}

// The scene starts at 09:00, so summer begins 27 hours later.
pub fn with_world(scene: fn(edit World)) {
  with_campus(campus => {
    var world = World {
      users: [campus.ann, scenes.enrol(campus.admin, "bo")],
      printers: [campus.printer, scenes.add_printer(campus.admin, "Lab")],
      term_ids: [campus.term_id, scenes.change_terms_at(campus, "2027-03-02T12:00:00Z", pages: 70)],
      admin: campus.admin,
    }

    for user in User.all { _ = world.request(:sets_card(user, true)) }
    scene(edit world)
  })
}

fn World.client_of(self, user: User) -> TestClient { @users[Int(user)].client }

fn World.job_in(self, slot: Slot) -> SentJob? { @jobs[try position(slot, @jobs.size)] }

// The reply is none if the action makes no request.
pub fn World.request(self, action: Action) -> Reply? {
  match action {
    :sends(user, none, tens, copies) => scenes.send_to_wait(@client_of(user), tens * 10, copies)
    :sends(user, some(printer), tens, copies) =>
      scenes.send(@client_of(user), @printers[Int(printer)].id, tens * 10, copies)
    :cancels(caller, slot) => {
      job = try @job_in(slot)
      scenes.cancel(@client_of(caller.user(job.user)), job.id)
    }
    :releases(caller, slot, printer) => {
      job = try @job_in(slot)
      scenes.release(@client_of(caller.user(job.user)), job.id, @printers[Int(printer)].id)
    }
    :sets_copies(caller, slot, copies) => {
      job = try @job_in(slot)
      scenes.set_copies(@client_of(caller.user(job.user)), job.id, copies)
    }
    :desk_cancels(slot) => scenes.cancel(@admin, (try @job_in(slot)).id)
    :picks_up(printer, slot) => scenes.pick_up(@printers[Int(printer)], (try @job_in(slot)).id)
    :reports(printer, slot, tens, is_final) =>
      scenes.report(@printers[Int(printer)], (try @job_in(slot)).id, tens * 10, is_final)
    :grants(user, term, tens) =>
      scenes.grant(@admin, @users[Int(user)].id, tens * 10, @term_ids[Int(term)])
    :sets_staff(user, is_staff) =>
      @edit_user(user, if is_staff { `{"kind": "staff"}` } else { `{"kind": "student"}` })
    :sets_disabled(user, is_disabled) =>
      @edit_user(user, json.object().put("disabled", is_disabled).finish())
    :sets_card(user, true) => scenes.set_card(@admin, @users[Int(user)].id, "card of {user}")
    :sets_card(user, false) => @edit_user(user, `{"card": null}`)
    :taps(printer, user) => scenes.tap(@printers[Int(printer)], "card of {user}")
    :taps_under(key, printer, user) =>
      scenes.tap(@printers[Int(printer)], "card of {user}", key.name)
    :desk_recalls(printer) => scenes.recall(@admin, @printers[Int(printer)].id)
    :recalls(printer) => scenes.recall_own(@printers[Int(printer)])
    :deletes_lab => @admin.delete("/printers/{@printers[Int(Printer.lab)].id}")
    :waits(shifts) => {
      scenes.skip(5h * shifts)
      none
    }
    :restarts => {
      scenes.sleep_through(1s)
      none
    }
  }
}

fn World.edit_user(self, user: User, body: Str) -> Reply {
  @admin.patch("/users/{@users[Int(user)].id}", body)
}

fn answer_in(reply: Reply, action: Action) -> Answer {
  if reply.status() != 200 { return Answer { status: reply.status() } }
  moved: Int? = match action {
    :taps(_, _) | :taps_under(_, _, _) => reply.int_at("released")
    :desk_recalls(_) | :recalls(_) => reply.int_at("recalled")
    else => none
  }

  Answer { status: 200, moved }
}

// Takes the action here and in the model, which have to give the same answer.
pub fn World.act(edit self, edit model: Model, action: Action) -> ignorable Answer? {
  (reply, answer) = (@request(action), model.act(action))
  expect reply.map(sent => answer_in(sent, action)) == answer
  if action is :sends(user, _, _, _) and reply is some(sent) and sent.status() == 201 {
    @jobs.push(SentJob { id: sent.int_at("id"), user })
  }

  if action is :sets_disabled(user, false) { @users[Int(user)].client = scenes.log_in(user.name) }
  answer
}

// From now on, each user and printer sends this idempotency key.
pub fn World.use_key(edit self, key: Str) {
  for edit user in @users { user.client = scenes.with_idempotency_key(user.client, key) }

  for edit printer in @printers {
    printer.client = scenes.with_idempotency_key(printer.client, key)
  }
}

data ShownJob is json.Json {
  term_id: Int,
  printer_id: Int?,
  state: Text,
  copies: Int,
  printed: Int,
  hold: Int,
  refund: Int?,
}

// What the help desk sees of this user: their quota in each term, and their jobs.
pub fn World.account(self, user: User) -> List<Text> {
  path = "/users/{@users[Int(user)].id}"
  quotas = Term.all.map(term => {
    shown = @admin.get("{path}/quota?term_id={@term_ids[Int(term)]}")
    "{term}: "
      + ["quota", "used", "held", "available"].map(name => "{name} {shown.int_at(name)}").join(", ")
  })

  shown = json.try_decode<List<ShownJob>>(@admin.get("{path}/jobs").json_at("items"))
  jobs = (shown else panic("those aren't jobs")).map(job => {
    term = Term.all[@term_ids.find(job.term_id) else panic("that's no term")]
    printer = job.printer_id.map(id => {
      "{Printer.all[@printers.find_where(it => it.id == id) else panic("that's no printer")]}"
    }) else "no printer"

    refund = job.refund.map(pages => "{pages}") else "none"
    "{term} at {printer}: {job.state}, {job.copies} copies, "
      + "{job.printed} of {job.hold}, refund {refund}"
  })

  quotas + jobs.sorted()
}

// ## For races

pub fn with_set_up(actions: [Action], scene: fn(World, Model)) {
  with_world(world => {
    var model = Model {}
    for action in actions { world.act(edit model, action) }
    scene(world, model)
  })
}

pub fn answer_to(world: World, action: Action) -> Answer? {
  world.request(action).map(reply => answer_in(reply, action))
}

pub fn with_first_held_up(world: World, pair: [Action]) -> List<Answer?> {
  scenes.with_saves_held_up("print_job, page_grant", 2, turn => answer_to(world, pair[turn]))
}

// Their answers, and Ann's account afterward, if these take turns.
pub fn in_turn(take model: Model, actions: [Action]) -> (List<Answer?>, List<Text>) {
  answers = model.act_in_turn(actions)
  (answers, model.account(:ann))
}
