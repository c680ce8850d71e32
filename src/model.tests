// A plain model of the service, written from SPEC.md, README.md and NOTES.md. It has two users, two
// printers and two terms, and shares no code with the service. world.tests takes the same actions
// on the real one, and comparison.tests compares the two.

// ## Actions

pub type User = ann | bo
pub type Printer = library | lab
pub type Term = spring | summer
pub type TapKey = red | blue
pub type Tens = Int where 0 <= it <= 8
pub type Copies = Int where 1 <= it <= 3
pub type NewCopies = Int where 0 <= it <= 8

// A slot counts back from the latest job.
pub type Slot = Int where 0 <= it <= 3

// The clock moves five hours at a time, so it never lands on a deadline.
pub type Shifts = Int where 1 <= it <= 5

// A job's `rightful` caller is its user, and a `stranger` is the other one.
pub type Caller = rightful | stranger

pub fn Caller.user(self, owner: User) -> User {
  if self is :rightful { owner } else if owner is :ann { :bo } else { :ann }
}

pub type Action =
  | sends(User, Printer?, Tens, Copies)
  | cancels(Caller, Slot)
  | desk_cancels(Slot)
  | releases(Caller, Slot, Printer)
  | sets_copies(Caller, Slot, NewCopies)
  | picks_up(Printer, Slot)
  | reports(Printer, Slot, Tens, Bool)
  | grants(User, Term, Tens)
  | sets_staff(User, Bool)
  | sets_disabled(User, Bool)
  | taps(Printer, User)
  | taps_under(TapKey, Printer, User)
  | sets_card(User, Bool)
  | desk_recalls(Printer)
  | recalls(Printer)
  | deletes_lab
  | waits(Shifts)
  | restarts

// A reply's status, and how many jobs it says have moved, if it's one that counts them.
pub data Answer { status: Int, moved: Int? = none }

// ## A job

// A method that changes it returns the status of the reply.
pub data ModelJob {
  user: User,
  printer: Printer?,
  term: Term,
  pages: Int,
  copies: Int,
  printed: Int = 0,
  has_begun: Bool = false,
  is_unwanted: Bool = false,
  active_at: Int,
  ending: Text? = none,
}

fn ModelJob.hold(self) -> Int { @pages * @copies }

fn ModelJob.state(self) -> Text {
  if @ending is some(ending) { return ending }
  if @printer is none { return "waiting" }
  if @is_unwanted { "cancelling" } else if @has_begun { "printing" } else { "queued" }
}

fn ModelJob.cancel(edit self) -> Int {
  if @ending is some(ending) {
    return if ending == "cancelled" { 200 } else { 409 }
  }

  @is_unwanted = true
  if not @has_begun { @ending = "cancelled" }
  200
}

fn ModelJob.release(edit self, printer: Printer) -> Int {
  if @ending is not none or @is_unwanted or (@has_begun and @printer != some(printer)) {
    return 409
  }

  @printer = printer
  200
}

fn ModelJob.pick_up(edit self, hour: Int) -> Int {
  if @ending is not none or @is_unwanted { return 409 }
  if not @has_begun { @active_at = hour }
  @has_begun = true
  200
}

fn ModelJob.report(edit self, hour: Int, printed: Int, is_final: Bool) -> Int {
  if @ending is not none { return 200 }
  if not @has_begun or printed > @printed { @active_at = hour }
  @has_begun = true
  @printed = min(max(@printed, printed), @hold())
  if is_final {
    @ending = if @is_unwanted { "cancelled" } else { "stopped" }
  }

  if @printed == @hold() { @ending = "completed" }
  200
}

// ## The whole service

data ModelTap { user: User, hour: Int, answer: Answer }

pub data Model {
  hour: Int = 0,
  jobs: List<ModelJob> = [],
  quotas: Map<(User, Term), Int> = Map(),  // Only those that a job or a grant has fixed.
  staff: Set<User> = Set(),
  disabled: Set<User> = Set(),
  without_card: Set<User> = Set(),
  is_lab_deleted: Bool = false,
  taps: Map<(TapKey, Printer), ModelTap> = Map(),
}

fn Model.term(self) -> Term {
  if @hour < 27 { :spring } else { :summer }
}

fn Model.totals(self, user: User, term: Term) -> (Int, Int, Int) {
  starting = (if term is :spring { 100 } else { 70 }) * (if @staff.has(user) { 5 } else { 1 })
  jobs = @jobs.filter(job => job.user == user and job.term == term)
  used = jobs.filter(job => job.ending is not none).sum(job => job.printed)
  held = jobs.filter(job => job.ending is none).sum(job => job.hold())
  (@quotas.get((user, term)) else starting, used, held)
}

fn Model.is_deleted(self, printer: Printer?) -> Bool { printer is some(:lab) and @is_lab_deleted }

// What the help desk should see of this user, in the form of `World.account`.
pub fn Model.account(self, user: User) -> List<Text> {
  quotas = Term.all.map(term => {
    (quota, used, held) = @totals(user, term)
    "{term}: quota {quota}, used {used}, held {held}, available {quota - used - held}"
  })

  jobs = @jobs.filter(job => job.user == user).map(job => {
    refund = if job.ending is none { "none" } else { "{job.hold() - job.printed}" }
    printer = job.printer.map(it => "{it}") else "no printer"
    "{job.term} at {printer}: {job.state()}, {job.copies} copies, "
      + "{job.printed} of {job.hold()}, refund {refund}"
  })

  quotas + jobs.sorted()
}

// ## Taking an action

// The answer is none if the action makes no request.
pub fn Model.act(edit self, action: Action) -> Answer? { @apply(action, @jobs.size) }

// Takes actions that were all chosen beforehand, so no slot counts a job that one of them sends.
pub fn Model.act_in_turn(edit self, actions: [Action]) -> List<Answer?> {
  known_jobs = @jobs.size
  actions.map(action => @apply(action, known_jobs))
}

// Where a slot's job is in the list, if that many have been sent.
pub fn position(slot: Slot, known_jobs: Int) -> Int? {
  if slot < known_jobs { known_jobs - 1 - slot } else { none }
}

fn Model.apply(edit self, action: Action, known_jobs: Int) -> Answer? {
  status = match action {
    :sends(user, printer, tens, copies) => @send(user, printer, tens * 10, copies)
    :cancels(caller, slot) => @cancel(caller, try position(slot, known_jobs))
    :desk_cancels(slot) => @jobs[try position(slot, known_jobs)].cancel()
    :releases(caller, slot, printer) => @release(caller, try position(slot, known_jobs), printer)
    :sets_copies(caller, slot, copies) =>
      @set_copies(caller, try position(slot, known_jobs), copies)
    :picks_up(printer, slot) => @pick_up(printer, try position(slot, known_jobs))
    :reports(printer, slot, tens, is_final) =>
      @report(printer, try position(slot, known_jobs), tens * 10, is_final)
    :grants(user, term, tens) => @grant(user, term, tens * 10)
    :sets_staff(user, is_staff) => edit_user(edit @staff, user, is_staff)
    :sets_disabled(user, is_disabled) => edit_user(edit @disabled, user, is_disabled)
    :sets_card(user, has_card) => edit_user(edit @without_card, user, not has_card)
    :deletes_lab => @delete_lab()

    // These answers also count the jobs that moved.
    :taps(printer, user) => return @tap(printer, user)
    :taps_under(key, printer, user) => return @tap_under(key, printer, user)
    :desk_recalls(printer) => return @recall(printer)
    :recalls(printer) => return @recall_own(printer)

    // These make no request.
    :waits(shifts) => {
      @wait(shifts * 5)
      return none
    }
    :restarts => return none
  }

  Answer { status }
}

// ## A user's requests

fn Model.send(edit self, user: User, printer: Printer?, pages: Int, copies: Int) -> Int {
  if @disabled.has(user) { return 401 }
  if pages == 0 or @is_deleted(printer) { return 400 }
  term = @term()
  (quota, used, held) = @totals(user, term)
  if used + held + pages * copies > quota { return 409 }
  @quotas[(user, term)] = quota
  @jobs.push(ModelJob { user, printer, term, pages, copies, active_at: @hour })
  201
}

fn Model.user_refusal(self, caller: Caller, job: ModelJob) -> Int? {
  if @disabled.has(caller.user(job.user)) { 401 } else if caller is :stranger { 404 } else { none }
}

fn Model.cancel(edit self, caller: Caller, at: Int) -> Int {
  @user_refusal(caller, @jobs[at]) else @jobs[at].cancel()
}

fn Model.release(edit self, caller: Caller, at: Int, printer: Printer) -> Int {
  if @user_refusal(caller, @jobs[at]) is some(status) { return status }
  if @is_deleted(printer) { 400 } else { @jobs[at].release(printer) }
}

fn Model.set_copies(edit self, caller: Caller, at: Int, copies: Int) -> Int {
  refusal = @user_refusal(caller, @jobs[at])
  if copies == 0 and refusal != some(401) { return 400 }
  if refusal is some(status) { return status }
  if @jobs[at].state() != "waiting" and @jobs[at].state() != "queued" { return 409 }

  ModelJob { user, term, copies: before, .. } = @jobs[at]
  @jobs[at].copies = copies
  (quota, used, held) = @totals(user, term)
  if used + held <= quota { return 200 }
  @jobs[at].copies = before
  409
}

// ## A printer's requests

fn Model.printer_refusal(self, printer: Printer, job: ModelJob) -> Int? {
  if @is_deleted(printer) { 401 } else if job.printer != some(printer) { 404 } else { none }
}

fn Model.pick_up(edit self, printer: Printer, at: Int) -> Int {
  @printer_refusal(printer, @jobs[at]) else @jobs[at].pick_up(@hour)
}

fn Model.report(edit self, printer: Printer, at: Int, printed: Int, is_final: Bool) -> Int {
  @printer_refusal(printer, @jobs[at]) else @jobs[at].report(@hour, printed, is_final)
}

fn Model.tap(edit self, printer: Printer, user: User) -> Answer {
  if @is_deleted(printer) { return Answer { status: 401 } }
  if @without_card.has(user) or @disabled.has(user) { return Answer { status: 404 } }
  @move_jobs(printer, job => job.user == user and job.state() == "waiting")
}

// A tap that succeeds is remembered for a day. With only two keys, no printer reaches its 100.
fn Model.tap_under(edit self, key: TapKey, printer: Printer, user: User) -> Answer {
  if @is_deleted(printer) { return Answer { status: 401 } }
  if @taps.get((key, printer)) is some(first) and @hour < first.hour + 24 {
    return if first.user == user { first.answer } else { Answer { status: 409 } }
  }

  answer = @tap(printer, user)
  if answer.status == 200 {
    @taps[(key, printer)] = ModelTap { user, hour: @hour, answer }
  }

  answer
}

fn Model.recall_own(edit self, printer: Printer) -> Answer {
  if @is_deleted(printer) { Answer { status: 401 } } else { @recall(printer) }
}

fn Model.move_jobs(edit self, to: Printer?, is_moved: fn(ModelJob) -> Bool) -> Answer {
  moved = @jobs.count(is_moved)
  for edit job in @jobs {
    if is_moved(job) { job.printer = to }
  }

  Answer { status: 200, moved }
}

// ## The help desk's and an admin's requests

fn Model.grant(edit self, user: User, term: Term, pages: Int) -> Int {
  if pages == 0 { return 400 }
  if term is :spring and @term() is :summer { return 409 }
  @quotas[(user, term)] = @totals(user, term).0 + pages
  201
}

fn Model.recall(edit self, printer: Printer) -> Answer {
  if @is_deleted(printer) { return Answer { status: 404 } }
  @move_jobs(none, job => job.printer == some(printer) and job.state() == "queued")
}

// Puts the user in this set, or takes them out.
fn edit_user(edit users: Set<User>, user: User, is_in: Bool) -> Int {
  if is_in { users.add(user) } else { _ = users.swap_remove(user) }
  204
}

fn Model.delete_lab(edit self) -> Int {
  if @is_lab_deleted { return 404 }
  _ = @recall(:lab)
  @is_lab_deleted = true
  204
}

// ## Time

fn Model.wait(edit self, hours: Int) {
  @hour += hours
  for edit job in @jobs {
    if job.ending is none and @hour >= job.active_at + 24 {
      job.ending = if job.is_unwanted { "cancelled" } else { "expired" }
    }
  }
}
