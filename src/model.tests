// A plain model of the service, written from SPEC.md, README.md and NOTES.md. It has two users, two
// printers and two terms, and shares no code with the service. world.tests takes the same actions
// on the real one, and comparison.tests compares the two.

// ## Actions

pub type User = ann | bo
pub type Printer = library | lab
pub type Term = spring | summer
pub type TapKey = red | blue
pub type Tens = Int where 0 <= it <= 8
pub type Copies = Int where 1 <= it <= 3
pub type NewCopies = Int where 0 <= it <= 8

// A slot counts back from the latest job.
pub type Slot = Int where 0 <= it <= 3

// The clock moves five hours at a time, so it never lands on a deadline.
pub type Shifts = Int where 1 <= it <= 5

// A job's `rightful` caller is its user, and a `stranger` is the other one.
pub type Caller = rightful | stranger

pub type Action =
  | sends(User, Printer?, Tens, Copies)
  | cancels(Caller, Slot)
  | desk_cancels(Slot)
  | releases(Caller, Slot, Printer)
  | sets_copies(Caller, Slot, NewCopies)
  | picks_up(Printer, Slot)
  | reports(Printer, Slot, Tens, Bool)
  | grants(User, Term, Tens)
  | sets_staff(User, Bool)
  | sets_disabled(User, Bool)
  | taps(Printer, User)
  | taps_under(TapKey, Printer, User)
  | sets_card(User, Bool)
  | desk_recalls(Printer)
  | recalls(Printer)
  | deletes_lab
  | waits(Shifts)
  | restarts

// ## The model

pub data ModelJob {
  user: User,
  printer: Printer?,
  term: Term,
  pages: Int,
  copies: Int,
  printed: Int = 0,
  has_begun: Bool = false,
  is_unwanted: Bool = false,
  active_at: Int,
  ending: Text? = none,
}

fn ModelJob.hold(self) -> Int { @pages * @copies }

fn ModelJob.state(self) -> Text {
  if @ending is some(ending) { return ending }
  if @printer is none { return "waiting" }
  if @is_unwanted { "cancelling" } else if @has_begun { "printing" } else { "queued" }
}

fn ModelJob.cancel(edit self) -> Int {
  if @ending is some(ending) {
    return if ending == "cancelled" { 200 } else { 409 }
  }

  @is_unwanted = true
  if not @has_begun { @ending = "cancelled" }
  200
}

fn ModelJob.release(edit self, printer: Printer) -> Int {
  if @ending is not none or @is_unwanted or (@has_begun and @printer != some(printer)) {
    return 409
  }

  @printer = printer
  200
}

fn ModelJob.pick_up(edit self, hour: Int) -> Int {
  if @ending is not none or @is_unwanted { return 409 }
  if not @has_begun { @active_at = hour }
  @has_begun = true
  200
}

fn ModelJob.report(edit self, hour: Int, printed: Int, is_final: Bool) -> Int {
  if @ending is not none { return 200 }
  if not @has_begun or printed > @printed { @active_at = hour }
  @has_begun = true
  @printed = min(max(@printed, printed), @hold())
  if is_final {
    @ending = if @is_unwanted { "cancelled" } else { "stopped" }
  }

  if @printed == @hold() { @ending = "completed" }
  200
}

data ModelTap { user: User, hour: Int, answer: Answer }

pub data Model {
  hour: Int = 0,
  jobs: List<ModelJob> = [],
  quotas: Map<(User, Term), Int> = Map(),  // Only those that a job or a grant has fixed.
  staff: Set<User> = Set(),
  disabled: Set<User> = Set(),
  without_card: Set<User> = Set(),
  is_lab_deleted: Bool = false,
  taps: Map<(TapKey, Printer), ModelTap> = Map(),
}

fn Model.term(self) -> Term {
  if @hour < 27 { :spring } else { :summer }
}

fn Model.totals(self, user: User, term: Term) -> (Int, Int, Int) {
  starting = (if term is :spring { 100 } else { 70 }) * (if @staff.has(user) { 5 } else { 1 })
  jobs = @jobs.filter(job => job.user == user and job.term == term)
  used = jobs.filter(job => job.ending is not none).sum(job => job.printed)
  held = jobs.filter(job => job.ending is none).sum(job => job.hold())
  (@quotas.get((user, term)) else starting, used, held)
}

fn Model.is_deleted(self, printer: Printer?) -> Bool { printer is some(:lab) and @is_lab_deleted }

fn Model.user_refusal(self, caller: Caller, job: ModelJob) -> Int? {
  is_bo = (job.user is :bo) == (caller is :rightful)
  if @disabled.has(if is_bo { User.bo } else { :ann }) { return 401 }
  if caller is :stranger { 404 } else { none }
}

fn Model.printer_refusal(self, printer: Printer, job: ModelJob) -> Int? {
  if @is_deleted(printer) { 401 } else if job.printer != some(printer) { 404 } else { none }
}

fn Model.set_copies(edit self, at: Int, copies: Int) -> Int {
  ModelJob { user, term, copies: before, .. } = @jobs[at]
  if @jobs[at].state() != "waiting" and @jobs[at].state() != "queued" { return 409 }
  @jobs[at].copies = copies
  (quota, used, held) = @totals(user, term)
  if used + held <= quota { return 200 }
  @jobs[at].copies = before
  409
}

fn Model.recall(edit self, printer: Printer) {
  for edit job in @jobs {
    if job.printer == some(printer) and job.state() == "queued" { job.printer = none }
  }
}

// Returns the reply's status, or none if the action makes no request. `latest` is the position of
// the job in slot 0, if others have been sent since the caller looked.
fn Model.status(edit self, action: Action, latest: Int?) -> Int? {
  last = latest else (@jobs.size - 1)
  match action {
    :sends(user, printer, tens, copies) => {
      if @disabled.has(user) { return 401 }
      if tens == 0 or @is_deleted(printer) { return 400 }
      (term, hold) = (@term(), tens * 10 * copies)
      (quota, used, held) = @totals(user, term)
      if used + held + hold > quota { return 409 }
      @quotas[(user, term)] = quota
      @jobs.push(ModelJob { user, printer, term, pages: tens * 10, copies, active_at: @hour })
      201
    }
    :cancels(caller, slot) =>
      @user_refusal(caller, try @jobs.get(last - slot)) else @jobs[last - slot].cancel()
    :releases(caller, slot, printer) => @user_refusal(caller, try @jobs.get(last - slot))
      else if @is_deleted(printer) { 400 } else { @jobs[last - slot].release(printer) }
    :sets_copies(caller, slot, copies) => {
      refusal = @user_refusal(caller, try @jobs.get(last - slot))
      if copies == 0 and refusal != some(401) { return 400 }
      refusal else @set_copies(last - slot, copies)
    }
    :desk_cancels(slot) => if slot <= last { @jobs[last - slot].cancel() } else { none }
    :picks_up(printer, slot) =>
      @printer_refusal(printer, try @jobs.get(last - slot)) else @jobs[last - slot].pick_up(@hour)
    :reports(printer, slot, tens, is_final) => @printer_refusal(printer, try @jobs.get(last - slot))
      else @jobs[last - slot].report(@hour, tens * 10, is_final)
    :grants(user, term, tens) => {
      if tens == 0 { return 400 }
      if term is :spring and @term() is :summer { return 409 }
      @quotas[(user, term)] = @totals(user, term).0 + tens * 10
      201
    }
    :sets_staff(user, is_staff) => {
      if is_staff { @staff.add(user) } else { _ = @staff.swap_remove(user) }
      204
    }
    :sets_disabled(user, is_disabled) => {
      if is_disabled { @disabled.add(user) } else { _ = @disabled.swap_remove(user) }
      204
    }
    :sets_card(user, has_card) => {
      if has_card { _ = @without_card.swap_remove(user) } else { @without_card.add(user) }
      204
    }
    :taps(printer, user) | :taps_under(_, printer, user) => {
      if @is_deleted(printer) { return 401 }
      if @without_card.has(user) or @disabled.has(user) { return 404 }
      for edit job in @jobs {
        if job.user == user and job.state() == "waiting" { job.printer = printer }
      }

      200
    }
    :desk_recalls(printer) | :recalls(printer) => {
      if @is_deleted(printer) {
        return if action is :recalls(_) { 401 } else { 404 }
      }

      @recall(printer)
      200
    }
    :deletes_lab => {
      @recall(:lab)
      if replace(edit @is_lab_deleted, true) { 404 } else { 204 }
    }
    :waits(shifts) => {
      @hour += shifts * 5
      for edit job in @jobs {
        if job.ending is none and @hour >= job.active_at + 24 {
          job.ending = if job.is_unwanted { "cancelled" } else { "expired" }
        }
      }

      none
    }
    :restarts => none
  }
}

// A reply's status, and how many jobs it says have moved, if it's one that counts them.
pub data Answer { status: Int, moved: Int? }

pub fn Action.counted_as(self) -> Text? {
  match self {
    :taps(_, _) | :taps_under(_, _, _) => "released"
    :desk_recalls(_) | :recalls(_) => "recalled"
    else => none
  }
}

pub fn Model.act(edit self, action: Action, latest: Int? = none) -> Answer? {
  if action is :taps_under(key, printer, user)
      and not @is_deleted(printer)
      and @taps.get((key, printer)) is some(first)
      and @hour < first.hour + 24 {
    return if first.user == user { first.answer } else { Answer { status: 409, moved: none } }
  }

  before = @jobs.count(job => job.printer is none)
  status = try @status(action, latest)
  if status != 200 or action.counted_as() is none { return Answer { status, moved: none } }
  answer = Answer { status, moved: (@jobs.count(job => job.printer is none) - before).abs() }
  if action is :taps_under(key, printer, user) {
    @taps[(key, printer)] = ModelTap { user, hour: @hour, answer }
  }

  answer
}

// What the help desk should see of this user, in the form of `World.account`.
pub fn Model.account(self, user: User) -> List<Text> {
  quotas = Term.all.map(term => {
    (quota, used, held) = @totals(user, term)
    "{term}: quota {quota}, used {used}, held {held}, available {quota - used - held}"
  })

  jobs = @jobs.filter(job => job.user == user).map(job => {
    refund = if job.ending is none { "none" } else { "{job.hold() - job.printed}" }
    printer = job.printer.map(it => "{it}") else "no printer"
    "{job.term} at {printer}: {job.state()}, {job.copies} copies, "
      + "{job.printed} of {job.hold()}, refund {refund}"
  })

  quotas + jobs.sorted()
}
