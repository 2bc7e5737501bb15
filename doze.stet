// A system sleep coordinator, for simulated tasks on a simulated clock.
//
// Tasks hold timed stay-awake claims, and pass them along with the events that they handle.

pub module

import ./kernel/claims { Claims, Terms }
import ./kernel/ids
import ./kernel/task_table { TaskTable }

// These ids, and a Claim, mean something only to the kernel that returned them.
pub type Task = ids.Task
pub type Reason = ids.Reason
pub type Claim = claims.Claim

pub type Event<Message: Owned> = task_table.Event<Message>
pub type StopReason = task_table.StopReason

pub type Timeout = Duration where it > 0s

// A task that's `running` is between two safe points, and any other is at one.
pub type TaskState = running | ready | stopped

// A call that's refused changes nothing.
pub type Refusal = task_stopped | not_holder | claim_ended | no_event | not_working

Refusal is Shown {
  fn text(self) -> Text {
    match self {
      :task_stopped => "the task is stopped"
      :not_holder => "the task doesn't hold that claim"
      :claim_ended => "the claim has been released or has timed out"
      :no_event => "the task isn't handling an event"
      :not_working => "the task has no work to end"
    }
  }
}

pub type Kernel<Message: Owned> {
  pub readonly now: Duration,  // The time since the kernel was made
  reason_names: List<Text>,
  claims: Claims,
  tasks: TaskTable<Message>,
}

pub fn Kernel.new() -> Kernel<Message> {
  Kernel { now: 0s, reason_names: [], claims: Claims.new(), tasks: TaskTable.new() }
}

pub fn Kernel.add_task(edit self, name: Str) -> Task { @tasks.add(name) }

// Adds a reason for staying awake, such as "button" or "refill". Each claim has one.
pub fn Kernel.add_reason(edit self, name: Str) -> Reason {
  @reason_names.push(name)
  Reason(@reason_names.size - 1)
}

// Time

// Moves the clock forward, and ends the claims that time out on the way.
pub fn Kernel.advance(edit self, elapsed: Duration) {
  require elapsed >= 0s

  @now += elapsed
  while @claims.time_out_next(@now) is not none {}
}

// Claims

// Keeps the machine awake until the claim is released, or for `timeout` at most.
pub fn Kernel.hold(edit self, task: Task, reason: Reason, timeout: Timeout) -> Claim fails Refusal {
  @check_can_act(task)
  @claims.begin(reason, Terms { holder: task, deadline: @now + timeout })
}

// Makes a claim last for at least `timeout` from now. It can't bring back one that has ended.
pub fn Kernel.extend(edit self, task: Task, claim: Claim, timeout: Timeout) fails Refusal {
  @check_can_use(task, claim)
  if not @is_held(claim) { fail Refusal.claim_ended }
  @claims.extend(claim, @now + timeout)
}

// Ends a claim. Its timeout may have got there first, so one that has ended is no mistake.
pub fn Kernel.release(edit self, task: Task, claim: Claim) fails Refusal {
  @check_can_use(task, claim)
  if @is_held(claim) { @claims.release(claim) }
}

pub fn Kernel.is_held(self, claim: Claim) -> Bool { @claims.terms(claim) is not none }

// Returns none if the claim has ended, or is with an event that hasn't been received yet.
pub fn Kernel.holder(self, claim: Claim) -> Task? { (try @claims.terms(claim)).holder }

// Events

// Reports a wake event from the hardware, such as a button press. It comes with a new claim.
pub fn Kernel.interrupt(
  edit self,
  reason: Reason,
  to: Task,
  take message: Message,
  timeout: Timeout,
) {
  require @tasks.has(to)

  claim = @claims.begin(reason, Terms { holder: none, deadline: @now + timeout })
  @tasks.post(to, Event { message, claim })
}

// Sends a wake event, and passes one of the sender's claims along with it. If the claim has ended,
// the event still keeps the machine awake until it's handled.
pub fn Kernel.send(edit self, from: Task, claim: Claim, to: Task, take message: Message)
    fails Refusal {
  require @tasks.has(to)

  @check_can_use(from, claim)
  @claims.hand_to(claim, none)
  @tasks.post(to, Event { message, claim })
}

// Starts a task on its oldest event, and makes it the holder of that event's claim. Returns none
// if there's no event, or if the task isn't ready.
pub fn Kernel.receive(edit self, task: Task) -> Event<Message>? {
  if @state(task) is not :ready { return none }
  event = try @tasks.begin_event(task)
  @claims.hand_to(event.claim, task)
  event
}

// Marks the task's event as handled, which puts the task at a safe point. The claim that came with
// the event is released too, unless the task has passed it on or asks to keep it.
pub fn Kernel.finish(edit self, task: Task, keep_claim: Bool = false) fails Refusal {
  :handling(claim) = @tasks.activity(task) else fail Refusal.no_event
  if not keep_claim and @holder(claim) == task { @claims.release(claim) }
  @tasks.reach_safe_point(task)
}

// Counts the task's events that are waiting, and the one that it's handling.
pub fn Kernel.unhandled_events(self, task: Task) -> Int { @tasks.unhandled_by(task) }

// Tasks

// Takes a task off its safe point, for work that isn't an event and needn't keep the machine awake.
// Returns false if the task isn't ready.
pub fn Kernel.begin_work(edit self, task: Task) -> Bool {
  if @state(task) is not :ready { return false }
  @tasks.begin_work(task)
  true
}

// Puts the task back at a safe point. Do long work in pieces, so that the task can be frozen.
pub fn Kernel.end_work(edit self, task: Task) fails Refusal {
  if @tasks.activity(task) is not :working { fail Refusal.not_working }
  @tasks.reach_safe_point(task)
}

// Stops a task, from its next safe point if it's running. It keeps its claims and its events.
pub fn Kernel.stop(edit self, task: Task, reason: StopReason) {
  @tasks.set_stop(task, reason, true)
}

pub fn Kernel.lift_stop(edit self, task: Task, reason: StopReason) {
  @tasks.set_stop(task, reason, false)
}

pub fn Kernel.state(self, task: Task) -> TaskState {
  if @tasks.activity(task) is not :at_safe_point { return :running }
  if @tasks.is_stopped(task) { :stopped } else { :ready }
}

fn Kernel.check_can_act(self, task: Task) {
  match @state(task) {
    :running | :ready => {}
    :stopped => fail Refusal.task_stopped
  }
}

fn Kernel.check_can_use(self, task: Task, claim: Claim) {
  @check_can_act(task)
  if @claims.terms(claim) is some(terms) and terms.holder != task { fail Refusal.not_holder }
}
