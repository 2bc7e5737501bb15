// A system sleep coordinator, for simulated tasks on a simulated clock.
//
// Tasks hold timed stay-awake claims, and pass them along with the events that they handle. When
// none remain, `step` freezes the tasks, powers the devices down and puts the machine to sleep. An
// interrupt may come between any two steps.

pub module

import cost
import ./drivers { Drivers }
import ./kernel/claims { Claims, Terms }
import ./kernel/devices { Devices, Move }
import ./kernel/ids
import ./kernel/ledger { Ledger, Payer }
import ./kernel/report
import ./kernel/task_table { TaskTable }

// These ids, and a Claim, mean something only to the kernel that returned them.
pub type Task = ids.Task
pub type Device = ids.Device
pub type Reason = ids.Reason
pub type Claim = claims.Claim

pub type Event<Message: Owned> = task_table.Event<Message>
pub type StopReason = task_table.StopReason

pub type Report = report.Report
pub type ReasonCost = ledger.ReasonCost
pub type AbortCost = report.AbortCost
pub type Battery = report.Battery

pub type Timeout = Duration where it > 0s

pub data Settings {
  freeze_timeout: Timeout = 100ms,  // How long an attempt waits for tasks to reach a safe point
  retry_delay: Timeout = 500ms,  // How long to stay awake after a task or a device stops an attempt
}

pub type AbortCause = ids.AbortCause

// Tasks at a safe point are frozen in every phase but `awake`.
pub type Phase = awake | freezing | suspending | asleep | waking(Reason) | backing_out(AbortCause)

// What the caller should do after a step.
pub type Next =
  | step_again  // Deliver any interrupts first, and run the tasks if they have thawed.
  | wait        // Run the tasks. Step again after any other call, or at `next_deadline`.
  | sleep       // Halt until there's an interrupt.

// A task that's `running` is between two safe points, and any other is at one.
pub type TaskState = running | ready | stopped | frozen

// A call that's refused changes nothing.
pub type Refusal =
  | task_stopped
  | task_frozen
  | not_awake
  | not_holder
  | claim_ended
  | no_event
  | not_working

Refusal is Shown {
  fn text(self) -> Text {
    match self {
      :task_stopped => "the task is stopped"
      :task_frozen => "the task is frozen"
      :not_awake => "the machine isn't awake"
      :not_holder => "the task doesn't hold that claim"
      :claim_ended => "the claim has been released or has timed out"
      :no_event => "the task isn't handling an event"
      :not_working => "the task has no work to end"
    }
  }
}

pub type Kernel<Message: Owned> {
  pub readonly now: Duration,  // The time since the kernel was made
  pub readonly phase: Phase,
  settings: Settings,
  claims: Claims,
  tasks: TaskTable<Message>,
  devices: Devices,
  ledger: Ledger,
  // The event counter, which goes up with each new claim and each new event.
  wakeups: Int,
  wakeups_at_attempt: Int,
  latest_wakeup: Reason,
  freeze_deadline: Duration,
  retry: Retry?,
}
  // The machine is never asleep while a claim is held or an event is unhandled.
  claim if @phase is :asleep { @claims.held == 0 and @tasks.unhandled == 0 }

  // That's because the counter speaks for all of them during an attempt.
  claim @wakeups_at_attempt <= @wakeups
  claim if @phase is :freezing | :suspending and @wakeups == @wakeups_at_attempt {
    @claims.held == 0 and @tasks.unhandled == 0
  }

  // No task runs while a device is down, and the tasks don't thaw until every device is back.
  claim if @phase is :suspending | :asleep or @devices.suspended.size > 0 { @tasks.busy == 0 }
  claim if @phase is :awake | :freezing { @devices.suspended.size == 0 }

  claim every pub method {
    if fails { identical(self, old self) }
  }

  // A claim or an event can't vanish. The methods that are left out say what they do to them.
  claim every pub method except [advance, release, finish] { keeps_claims(old self, self, none) }
  claim every pub method except [interrupt, send, receive] { keeps_inboxes(old self, self, none) }
  claim every pub method except [finish] { keeps_handling(old self, self, none) }

  // Only a step changes which devices are down, and only these two calls change a stop.
  claim every pub method except [step] { @devices.suspended == old @devices.suspended }
  claim every pub method except [stop, lift_stop] {
    keeps_stops(old self, self, none) and every task: Task {
      if (old @tasks).has(task) and (old self).state(task) is :stopped { @state(task) is :stopped }
    }
  }

// No attempt starts before `at`, since whatever stopped the last one would probably stop it too.
type Retry { at: Duration, cause: AbortCause }

pub fn Kernel.new(settings: Settings = Settings {}) -> Kernel<Message> {
  Kernel {
    now: 0s,
    phase: :awake,
    settings,
    claims: Claims.new(),
    tasks: TaskTable.new(),
    devices: Devices.new(),
    ledger: Ledger.new(),
    wakeups: 0,
    wakeups_at_attempt: 0,
    latest_wakeup: Reason(0),
    freeze_deadline: 0s,
    retry: none,
  }
}

// Add a device after those that it depends on, so that it's suspended before them. The machine has
// to be awake, or the device would miss a stage.
pub fn Kernel.add_device(edit self, name: Str) -> Device fails Refusal {
  if @phase is not :awake { fail Refusal.not_awake }
  @devices.add(name)
}

pub fn Kernel.add_task(edit self, name: Str) -> Task { @tasks.add(name) }

// Adds a reason for staying awake, such as "button" or "refill". Each claim has one, and the
// report has a row for each.
pub fn Kernel.add_reason(edit self, name: Str) -> Reason { @ledger.add_reason(name) }

// Time

// Moves the clock forward, and ends the claims that time out on the way. Call this first whenever
// time has passed, since every other call happens at `now`.
pub fn Kernel.advance(edit self, elapsed: Duration) {
  require elapsed >= 0s
  claim @now == old @now + elapsed
  claim every claim: Claim {
    if (old self).deadline(claim) is some(time) and @now < time { @deadline(claim) == time }
  }

  end = @now + elapsed
  while @claims.time_out_next(end) is some(ended) {
    @charge_until(ended.deadline)
    @ledger.claim_timed_out(ended.reason, @now)
  }

  @charge_until(end)
}

fn Kernel.charge_until(edit self, end: Duration) {
  if @retry is some(retry) and retry.at <= end {
    @ledger.charge(@payer(), retry.at - @now)
    @now = retry.at
    @retry = none
  }

  @ledger.charge(@payer(), end - @now)
  @now = end
}

fn Kernel.payer(self) -> Payer {
  match @phase {
    :awake if @ledger.has_active_reason() => :active_reasons
    :awake => if @retry is some(retry) { :abort(retry.cause) } else { :nobody }
    :freezing | :suspending => :attempt
    :asleep => :sleep
    :waking(reason) => :waker(reason)
    :backing_out(cause) => :abort(cause)
  }
}

// Returns the next time at which a step that said to wait might say something else by itself.
pub fn Kernel.next_deadline(self) -> Duration? {
  if @phase is :freezing { return @freeze_deadline }
  timeout = @claims.next_deadline() else return @retry?.at
  if @retry is some(retry) { min(timeout, retry.at) } else { timeout }
}

// Sleeping

// Takes one step toward sleep or back from it, which calls one driver at most.
pub fn Kernel.step(edit self) -> Next uses Drivers {
  claim (result is :sleep) == (@phase is :asleep)
  claim if old @phase is :awake {
    (@phase is :freezing) == (not (old self).is_needed() and old @retry is none)
  }

  // `suspended` is a stack of exactly the stages that drivers have done and not undone.
  spec was_down = old @devices.suspended
  claim Drivers.suspend.calls.size + Drivers.resume.calls.size <= 1
  claim every Drivers.suspend(device, stage) returned answer {
    @devices.suspended
      == if answer is :suspended { was_down + [Move { device, stage }] } else { was_down }
  }

  claim every Drivers.resume(device, stage) returned _ {
    was_down == @devices.suspended + [Move { device, stage }]
  }

  claim Drivers.suspend called or Drivers.resume called or @devices.suspended == was_down
  claim before Drivers.suspend(_, _) { old @tasks.busy == 0 }

  // A claim or an event aborts an attempt at once, and each step of the way back makes progress.
  claim if old @phase is :freezing | :suspending and (old self).is_needed() {
    @phase is :backing_out(:wakeup(_)) and Drivers.suspend never called
  }

  claim if old @phase is :waking(_) | :backing_out(_) {
    if was_down.size == 0 { @phase is :awake } else { @devices.suspended.size == was_down.size - 1 }
  }

  // The step that checks the counter and commits does a fixed amount of work.
  claim if result is :sleep { cost.steps() <= 10 }
  claim if result is :sleep { Drivers.suspend never called and Drivers.resume never called }

  match @phase {
    :awake => @begin_attempt()
    :freezing | :suspending if @is_wakeup_pending() => @abort(:wakeup(@latest_wakeup))
    :freezing => @await_safe_points()
    :suspending => @suspend_next()
    :asleep => :sleep
    :waking(_) | :backing_out(_) => @resume_next()
  }
}

// An attempt starts with no claims and no events, so there are still none if the counter is where
// it was then. This also notices a claim that has come and gone.
fn Kernel.is_wakeup_pending(self) -> Bool {
  claim cost.steps() == 0
  claim never allocates

  @wakeups != @wakeups_at_attempt
}

fn Kernel.count_wakeup(edit self, reason: Reason) {
  @wakeups += 1
  @latest_wakeup = reason
  if @phase is :asleep {
    @phase = :waking(reason)
    @ledger.woke(reason)
  }
}

fn Kernel.is_needed(self) -> Bool { @claims.held > 0 or @tasks.unhandled > 0 }

fn Kernel.begin_attempt(edit self) -> Next {
  proved require @phase is :awake

  if @is_needed() or @retry is not none { return :wait }
  @wakeups_at_attempt = @wakeups
  @freeze_deadline = @now + @settings.freeze_timeout
  @phase = :freezing
  :step_again
}

fn Kernel.await_safe_points(edit self) -> Next {
  proved require @phase is :freezing

  if @tasks.busy == 0 {
    @devices.begin_suspending()
    @phase = :suspending
    return :step_again
  }

  if @now < @freeze_deadline { return :wait }
  @abort(:not_frozen(@tasks.first_busy() else panic("the count of busy tasks is exact")))
}

// The step that commits calls no driver, so nothing can happen between the check and the commit.
fn Kernel.suspend_next(edit self) -> Next {
  proved require @phase is :suspending and not @is_wakeup_pending()

  match @devices.suspend_next() {
    :moved => :step_again
    :refused(device) => @abort(:refused(device))
    :finished => {
      @phase = :asleep
      @ledger.slept()
      :sleep
    }
  }
}

fn Kernel.abort(edit self, cause: AbortCause) -> Next {
  @phase = :backing_out(cause)
  @ledger.aborted(cause)
  :step_again
}

// The tasks thaw only once every device is back.
fn Kernel.resume_next(edit self) -> Next {
  if @devices.resume_next() { return :step_again }
  if @phase is :backing_out(cause) and cause is not :wakeup(_) {
    @retry = Retry { at: @now + @settings.retry_delay, cause }
  }

  @phase = :awake
  :step_again
}

// Claims

// Keeps the machine awake until the claim is released, or for `timeout` at most.
pub fn Kernel.hold(edit self, task: Task, reason: Reason, timeout: Timeout) -> Claim fails Refusal {
  require @ledger.has(reason)
  claim fails == ((old self).state(task) is :stopped | :frozen)
  claim if succeeds {
    @deadline(result) == @now + timeout and @holder(result) == task
  }

  @check_can_act(task)
  @begin_claim(reason, task, timeout)
}

// Makes a claim last for at least `timeout` from now. It can't bring back one that has ended.
pub fn Kernel.extend(edit self, task: Task, claim: Claim, timeout: Timeout) fails Refusal {
  claim if succeeds { @deadline(claim) is some(time) and time >= @now + timeout }

  @check_can_use(task, claim)
  if not @is_held(claim) { fail Refusal.claim_ended }
  @claims.extend(claim, @now + timeout)
}

// Ends a claim. Its timeout may have got there first, so one that has ended is no mistake.
pub fn Kernel.release(edit self, task: Task, claim: Claim) fails Refusal {
  claim keeps_claims(old self, self, if (old self).holder(claim) == task { claim } else { none })
  claim if succeeds { not @is_held(claim) }

  @check_can_use(task, claim)
  if @is_held(claim) { @end_claim(claim) }
}

pub fn Kernel.is_held(self, claim: Claim) -> Bool { @claims.terms(claim) is not none }

// Returns when the claim will time out, or none if it has ended.
pub fn Kernel.deadline(self, claim: Claim) -> Duration? { @claims.terms(claim)?.deadline }

// Returns none if the claim has ended, or is with an event that hasn't been received yet.
pub fn Kernel.holder(self, claim: Claim) -> Task? { (try @claims.terms(claim)).holder }

fn Kernel.begin_claim(edit self, reason: Reason, holder: Task?, timeout: Timeout) -> Claim {
  @count_wakeup(reason)
  @ledger.claim_began(reason, @now)
  @claims.begin(reason, Terms { holder, deadline: @now + timeout })
}

fn Kernel.end_claim(edit self, claim: Claim) {
  @claims.release(claim)
  @ledger.claim_released(claim.reason, @now)
}

// Events

// Reports a wake event from the hardware, such as a button press. It comes with a new claim. It
// aborts an attempt to sleep, and wakes a machine that's asleep.
pub fn Kernel.interrupt(
  edit self,
  reason: Reason,
  to: Task,
  take message: Message,
  timeout: Timeout,
) {
  require @ledger.has(reason), @tasks.has(to)
  claim keeps_inboxes(old self, self, to)
  claim @waiting(to).last() is some(event)
    and identical(@waiting(to), (old self).waiting(to) + [event])
    and identical(event.message, old message)
    and @deadline(event.claim) == @now + timeout

  claim = @begin_claim(reason, none, timeout)
  @post(to, Event { message, claim })
}

// Sends a wake event, and passes one of the sender's claims along with it. If the claim has ended,
// the event still keeps the machine awake until it's handled.
pub fn Kernel.send(edit self, from: Task, claim: Claim, to: Task, take message: Message)
    fails Refusal {
  require @tasks.has(to)
  claim keeps_inboxes(old self, self, if succeeds { to } else { none })
  claim if succeeds {
    identical(@waiting(to), (old self).waiting(to) + [Event { message: old message, claim }])
  }

  @check_can_use(from, claim)
  @claims.hand_to(claim, none)
  @post(to, Event { message, claim })
}

// Starts a task on its oldest event, and makes it the holder of that event's claim. Returns none
// if there's no event, or if the task isn't ready.
pub fn Kernel.receive(edit self, task: Task) -> Event<Message>? {
  claim (result is not none)
    == ((old self).state(task) is :ready and (old self).waiting(task).size > 0)
  claim keeps_inboxes(old self, self, if result is none { none } else { task })
  claim if result is some(event) {
    identical([event] + @waiting(task), (old self).waiting(task)) and @is_handling(task)
  }

  if @state(task) is not :ready { return none }
  event = try @tasks.begin_event(task)
  @claims.hand_to(event.claim, task)
  event
}

// Marks the task's event as handled, which puts the task at a safe point. The claim that came with
// the event is released too, unless the task has passed it on or asks to keep it.
pub fn Kernel.finish(edit self, task: Task, keep_claim: Bool = false) fails Refusal {
  claim succeeds == (old self).is_handling(task) and not @is_handling(task)
  claim keeps_handling(old self, self, task)
  claim if not keep_claim
      and (old @tasks).activity(task) is :handling(claim)
      and (old self).holder(claim) == task {
    keeps_claims(old self, self, claim)
  } else {
    keeps_claims(old self, self, none)
  }

  :handling(claim) = @tasks.activity(task) else fail Refusal.no_event
  if not keep_claim and @holder(claim) == task { @end_claim(claim) }
  @tasks.reach_safe_point(task)
  @ledger.event_handled(claim.reason, @now)
}

// Counts the task's events that are waiting, and the one that it's handling.
pub fn Kernel.unhandled_events(self, task: Task) -> Int { @tasks.unhandled_by(task) }

fn Kernel.post(edit self, to: Task, take event: Event<Message>) {
  @count_wakeup(event.claim.reason)
  @ledger.event_posted(event.claim.reason, @now)
  @tasks.post(to, event)
}

// Tasks

// Takes a task off its safe point, for work that isn't an event and needn't keep the machine awake.
// Returns false if the task isn't ready.
pub fn Kernel.begin_work(edit self, task: Task) -> Bool {
  if @state(task) is not :ready { return false }
  @tasks.begin_work(task)
  true
}

// Puts the task back at a safe point. Do long work in pieces, so that the task can be frozen.
pub fn Kernel.end_work(edit self, task: Task) fails Refusal {
  if @tasks.activity(task) is not :working { fail Refusal.not_working }
  @tasks.reach_safe_point(task)
}

// Stops a task, from its next safe point if it's running. It keeps its claims and its events.
pub fn Kernel.stop(edit self, task: Task, reason: StopReason) {
  claim @tasks.has_stop(task, reason) and keeps_stops(old self, self, (task, reason))

  @tasks.set_stop(task, reason, true)
}

pub fn Kernel.lift_stop(edit self, task: Task, reason: StopReason) {
  claim not @tasks.has_stop(task, reason) and keeps_stops(old self, self, (task, reason))

  @tasks.set_stop(task, reason, false)
}

pub fn Kernel.state(self, task: Task) -> TaskState {
  claim (result is :stopped)
    == (result is not :running and any reason: StopReason { @tasks.has_stop(task, reason) })
  claim if @devices.suspended.size > 0 { result is :frozen | :stopped }

  if @tasks.activity(task) is not :at_safe_point { return :running }
  if @tasks.is_stopped(task) { return :stopped }
  if @phase is :awake { :ready } else { :frozen }
}

fn Kernel.check_can_act(self, task: Task) {
  match @state(task) {
    :running | :ready => {}
    :stopped => fail Refusal.task_stopped
    :frozen => fail Refusal.task_frozen
  }
}

fn Kernel.check_can_use(self, task: Task, claim: Claim) {
  @check_can_act(task)
  if @claims.terms(claim) is some(terms) and terms.holder != task { fail Refusal.not_holder }
}

// The report

// Says where the time has gone since the kernel was made.
pub fn Kernel.report(self) -> Report {
  var reasons = @ledger.reason_costs(@now)
  var aborts = @ledger.aborts.map((cause, total) => {
    AbortCost { cause, culprit: @culprit(cause), count: total.count, cost: total.cost }
  })

  reasons.sort_by(row => -row.cost())
  aborts.sort_by(row => -row.cost)
  Report {
    elapsed: @now,
    asleep: @ledger.asleep,
    sleeps: @ledger.sleeps,
    reasons,
    aborts,
    other: @ledger.other(),
  }
}

fn Kernel.culprit(self, cause: AbortCause) -> Str {
  match cause {
    :wakeup(reason) => @ledger.name(reason)
    :not_frozen(task) => @tasks.name(task)
    :refused(device) => @devices.name(device)
  }
}

// The claims above are written in terms of these definitions, which are never compiled.

// The events that the task hasn't received yet, oldest first.
pub spec fn Kernel.waiting(self, task: Task) -> [Event<Message>] { @tasks.waiting(task) }

pub spec fn Kernel.is_handling(self, task: Task) -> Bool { @tasks.is_handling(task) }

// Each claim that was held, apart from `but`, is still held and times out no sooner.
spec fn keeps_claims<M: Owned>(before: Kernel<M>, after: Kernel<M>, but: Claim?) -> Bool {
  every claim: Claim {
    if claim != but and before.deadline(claim) is some(was) {
      after.deadline(claim) is some(time) and time >= was
    }
  }
}

spec fn keeps_inboxes<M: Owned>(before: Kernel<M>, after: Kernel<M>, but: Task?) -> Bool {
  every task: Task {
    task == but or identical(after.waiting(task), before.waiting(task))
  }
}

spec fn keeps_handling<M: Owned>(before: Kernel<M>, after: Kernel<M>, but: Task?) -> Bool {
  every task: Task {
    if task != but and before.is_handling(task) { after.is_handling(task) }
  }
}

// No stop has been added or lifted, apart from `but`.
spec fn keeps_stops<M: Owned>(
  before: Kernel<M>,
  after: Kernel<M>,
  but: (Task, StopReason)?,
) -> Bool {
  every task: Task {
    every reason: StopReason {
      (task, reason) == but
        or after.tasks.has_stop(task, reason) == before.tasks.has_stop(task, reason)
    }
  }
}
