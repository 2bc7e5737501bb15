// A system sleep coordinator, for simulated tasks on a simulated clock.
//
// Tasks hold timed stay-awake claims, and pass them along with the events that they handle. When
// none remain, `step` freezes the tasks, powers the devices down and puts the machine to sleep. An
// interrupt may come between any two steps, and a task can set an alarm to send itself one.

pub module

part calls/alarms
part calls/charging
part calls/clock
part calls/events
part calls/holding
part calls/near_alarm
part calls/reporting
part calls/retry
part calls/running
part calls/sleeping
part calls/waiting

// These have the terms that the proved claims are written in, and their lemmas. They're never
// built.
part definitions/alarms
part definitions/attempts
part definitions/blame
part definitions/holding
part definitions/progress
part definitions/tasks
part proofs/stretches

import ./drivers { Drivers }
import ./kernel/alarms { Alarms, Entry, Plan }
import ./kernel/claims { Claims, Terms }
import ./kernel/devices { Devices, Move }
import ./kernel/ids
import ./kernel/ledger { Ledger, Payer }
import ./kernel/report
import ./kernel/task_table { TaskTable }

// These ids, and a Claim, mean something only to the kernel that returned them.
pub type Task = ids.Task
pub type Device = ids.Device
pub type Reason = ids.Reason
pub type Alarm = ids.Alarm
pub type Claim = claims.Claim

pub type Event<Message: Owned> = task_table.Event<Message>
pub type StopReason = task_table.StopReason

pub type Report = report.Report
pub type ReasonCost = ledger.ReasonCost
pub type AbortCost = report.AbortCost
pub type Battery = report.Battery

pub type Timeout = Duration where it > 0s

pub type Span = Duration where it >= 0s

pub data Settings {
  freeze_timeout: Timeout = 100ms,  // How long an attempt waits for tasks to reach a safe point
  // The least time to stay awake after a task or a driver stops an attempt. If it was a task, the
  // next attempt also waits for it to reach a safe point.
  retry_delay: Timeout = 500ms,
  shortest_sleep: Span = 50ms,  // No attempt starts if an alarm would wake it sooner. Zero is off.
  // An alarm wakes the machine this much ahead. Set it to the longest that waking takes, plus the
  // slowest `suspend` call.
  wake_lead: Span = 0s,
}

pub type AbortCause = ids.AbortCause

// Tasks at a safe point are frozen in every phase but `awake`.
pub type Phase = awake | freezing | suspending | asleep | waking(Reason) | backing_out(AbortCause)

// What the caller should do after a step.
pub type Next =
  | step_again  // Deliver any interrupts first, and run the tasks if they have thawed.
  | wait        // Run the tasks. Step again after any other call, or at `next_deadline`.
  | sleep       // Halt until there's an interrupt, or until `next_deadline`.

// A task that's `running` is between two safe points, and any other is at one.
pub type TaskState = running | ready | stopped | frozen

// A call that's refused changes nothing.
pub type Refusal =
  | task_stopped
  | task_frozen
  | not_awake
  | not_holder
  | claim_ended
  | no_event
  | not_working
  | empty_window
  | not_setter

Refusal is Shown {
  fn text(self) -> Text {
    match self {
      :task_stopped => "the task is stopped"
      :task_frozen => "the task is frozen"
      :not_awake => "the machine isn't awake"
      :not_holder => "the task doesn't hold that claim"
      :claim_ended => "the claim has been released or has timed out"
      :no_event => "the task isn't handling an event"
      :not_working => "the task has no work to end"
      :empty_window => "the alarm's window closes before it opens"
      :not_setter => "another task set that alarm"
    }
  }
}

pub type Kernel<Message: Owned> {
  pub readonly now: Duration,  // The time since the kernel was made
  pub readonly phase: Phase,
  settings: Settings,
  claims: Claims,
  alarms: Alarms<Message>,
  tasks: TaskTable<Message>,
  devices: Devices,
  ledger: Ledger,
  // The event counter, which goes up with each new claim and each new event.
  wakeups: Int,
  wakeups_at_attempt: Int,
  latest_wakeup: Reason,
  freeze_deadline: Duration,
  retry: Retry?,
}
  // --- Every call ---
  // A call that's refused changes nothing.
  claim every pub method {
    if fails { identical(self, old self) }
  }

  // Only one call moves the clock, and none changes the settings.
  claim every pub method except [advance] { @now == old @now }
  claim every pub method { @settings == old @settings }

  // --- Sleep ---

  // The machine is never asleep while a claim is held or an event is unhandled.
  claim if @phase is :asleep { @claims.held == 0 and @tasks.unhandled == 0 }

  // That's because the counter speaks for all of them during an attempt.
  claim @wakeups_at_attempt <= @wakeups
  claim if @phase is :freezing | :suspending and @wakeups == @wakeups_at_attempt {
    @claims.held == 0 and @tasks.unhandled == 0
  }

  // A race is blamed on the latest new claim or event, and nothing else counts as one.
  claim every pub method except [hold, interrupt, send] {
    alarms_ended(old self, self) > 0
      or (@wakeups == old @wakeups and @latest_wakeup == old @latest_wakeup)
  }

  // Only a step changes the phase, except that a sleeping machine starts to wake for an interrupt
  // or an alarm.
  claim every pub method except [step, interrupt] {
    if old @phase is :asleep and alarms_ended(old self, self) > 0 {
      @phase is :waking(_)
    } else {
      @phase == old @phase
    }
  }

  // No other call disturbs an attempt's timeout.
  claim every pub method except [step] { @freeze_deadline == old @freeze_deadline }

  // --- Waiting to retry ---

  // The machine only waits to retry while it's awake, and has a delay or a hung task to wait for.
  claim if @retry is some(retry) {
    @phase is :awake
      and if retry.is_task_hung {
        retry.cause is :not_frozen(_)
      } else {
        retry.delay_end is not none
      }
  }

  // The delay ends on time, and only time passing ends it.
  claim if @delay_end() is some(end) { 0s <= @now <= end } else { 0s <= @now }
  claim every pub method except [step, advance] {
    @delay_end() == (old self).delay_end()
      and (@retry is none or @retry?.cause == (old @retry)?.cause)
  }

  // No attempt follows one that gave up on a task while that task is in the same piece of work, and
  // the wait for it is over as soon as it's at a safe point.
  claim if @phase is :backing_out(:not_frozen(task)) { @tasks.has(task) }
  claim if @hung_task() is some(task) {
    @tasks.has(task)
      and @tasks.activity(task) is :working
      and (@phase is :awake or @phase == :backing_out(:not_frozen(task)))
  }
  claim every pub method except [step] {
    @hung_task()
      == if (old self).hung_task() is some(task) and @tasks.is_running(task) { task } else { none }
  }

  // --- Devices ---

  // No task runs while a device is down, and the tasks don't thaw until every device is back.
  claim if @phase is :suspending | :asleep or @devices.suspended.size > 0 { @tasks.busy == 0 }
  claim if @phase is :awake | :freezing { @devices.suspended.size == 0 }

  // The machine is only asleep once each device has been asked about each stage.
  claim if @phase is :asleep {
    every move: Move { @devices.has_asked(move) == @devices.has(move.device) }
  }

  // Only a step changes which devices are down.
  claim every pub method except [step] { @devices.suspended == old @devices.suspended }
  claim every pub method except [step] { @phase is :awake or identical(@devices, old @devices) }

  // --- Tasks ---

  // Only a task itself can say that it's back at a safe point.
  claim every pub method except [finish, end_work] { keeps_running(old self, self, none) }

  // Only these two calls change a stop.
  claim every pub method except [stop, lift_stop] {
    keeps_stops(old self, self, none) and every task: Task {
      if (old @tasks).has(task) and (old self).state(task) is :stopped { @state(task) is :stopped }
    }
  }

  // --- Claims and events ---

  // No claim is held past its deadline.
  claim @claims.all_last_until(@now)

  // A claim can't vanish or change hands. The calls that are left out say what they do to one.
  claim every pub method except [advance, release, finish] { keeps_claims(old self, self, none) }
  claim every pub method except [send, receive] { keeps_holders(old self, self, none) }

  // A claim can't appear or grow longer by itself, though an alarm that fires brings a new one.
  claim every pub method except [hold, extend, interrupt] {
    extends_no_claim(old self, self)
      and (alarms_ended(old self, self) > 0 or adds_or_extends_no_claim(old self, self, none))
  }

  // A claim that has ended stays ended, so it's never mistaken for a later one.
  claim every pub method { revives_no_claim(old self, self) }

  // An event can't vanish, or appear unless an alarm fires.
  claim every pub method except [interrupt, send, receive] {
    extends_inboxes(old self, self)
      and (alarms_ended(old self, self) > 0 or keeps_inboxes(old self, self, none))
  }
  claim every pub method except [finish] { keeps_handling(old self, self, none) }

  // --- Alarms ---

  // Each alarm is for one of this kernel's tasks and reasons.
  claim every alarm: Alarm {
    if @alarms.plan(alarm) is some(plan) { @ledger.has(plan.reason) and @tasks.has(plan.task) }
  }

  // The clock never passes an alarm that's due, and each call fires those that it makes due.
  claim if @next_firing() is some(time) { @now <= time }
  claim every pub method { (old self).has_due_alarm() or not @has_due_alarm() }

  // A task's alarms are held back exactly while it has a stop on it.
  claim every task: Task {
    @alarms.is_held_back(task)
      == (@tasks.has_stop(task, :job_control) or @tasks.has_stop(task, :debugger))
  }

  // An alarm stays pending until it's due, and then its task gets one event for it.
  claim every pub method except [cancel_alarm] { loses_no_alarm(old self, self) }
  claim every pub method except [cancel_alarm, interrupt, send, finish] {
    @tasks.unhandled - old @tasks.unhandled == alarms_ended(old self, self)
  }

  // One that has fired or been canceled never comes back.
  claim every pub method except [set_alarm] { adds_no_alarm(old self, self, none) }
  claim every pub method { keeps_alarms_issued(old self, self) }

  // Only these calls can end one.
  claim every pub method except [set_alarm, cancel_alarm, lift_stop, advance, step] {
    alarms_ended(old self, self) == 0
  }

  // --- Who pays ---

  // The ledger counts a reason as active exactly while it has a claim held or an event unhandled.
  claim every reason: Reason {
    @ledger.uses(reason) == @claims.held_for(reason) + @tasks.unhandled_for(reason)
  }

  // It has charged each moment so far once.
  claim @ledger.total() == @now.micros()

  // Time is charged as it passes, except that going down is charged by the step that ends it.
  claim every pub method except [advance, step] { @ledger.has_same_costs(old @ledger) }
  claim @phase is :freezing | :suspending or @ledger.attempt == 0s

  // The ledger knows which reason last woke the machine.
  claim if @phase is :waking(reason) { @ledger.last_waker == reason }
  claim every pub method {
    old @phase is :asleep and @phase is :waking(_) or @ledger.last_waker == old @ledger.last_waker
  }

pub fn Kernel.new(settings: Settings = Settings {}) -> Kernel<Message> {
  claim not result.has_due_alarm()

  Kernel {
    now: 0s,
    phase: :awake,
    settings,
    claims: Claims.new(),
    alarms: Alarms.new(),
    tasks: TaskTable.new(),
    devices: Devices.new(),
    ledger: Ledger.new(),
    wakeups: 0,
    wakeups_at_attempt: 0,
    latest_wakeup: Reason(0),
    freeze_deadline: 0s,
    retry: none,
  }
}

// Add a device after those that it depends on, so that it's suspended before them. The machine has
// to be awake, or the device would miss a stage.
pub fn Kernel.add_device(edit self, name: Str) -> Device fails Refusal {
  claim succeeds == (old @phase is :awake)
  claim if succeeds { @devices.has(result) and not (old @devices).has(result) }

  if @phase is not :awake { fail Refusal.not_awake }
  @devices.add(name)
}

pub fn Kernel.add_task(edit self, name: Str) -> Task {
  claim @tasks.has(result) and not (old @tasks).has(result) and @tasks.name(result) == name

  @tasks.add(name)
}

// Adds a reason for staying awake, such as "button" or "refill". Each claim has one, and the
// report has a row for each.
pub fn Kernel.add_reason(edit self, name: Str) -> Reason {
  claim @ledger.has(result) and not (old @ledger).has(result) and @ledger.name(result) == name

  @ledger.add_reason(name)
}
