// Alarms, with which a task wakes the machine at some time in a window.

part of doze

// Sends the task `message` once, as an interrupt would, at a time from `earliest` to `latest` on
// the kernel's clock. That's as soon as the machine is awake in the window, which may be at once,
// or else at `latest`. So the wider the window, the likelier it is to share a wake with something
// else.
pub fn Kernel.set_alarm(
  edit self,
  task: Task,
  reason: Reason,
  take message: Message,
  timeout: Timeout,
  earliest: Duration,
  latest: Duration,
) -> Alarm fails Refusal {
  require @ledger.has(reason)

  @check_can_act(task)
  if latest < earliest { fail Refusal.empty_window }
  alarm = @alarms.add(Plan { task, reason, timeout, earliest, latest }, message)
  @fire_due_alarms()
  alarm
}

// Returns false, and does nothing, if the alarm has already fired or been canceled.
pub fn Kernel.cancel_alarm(edit self, task: Task, alarm: Alarm) -> Bool fails Refusal {
  @check_can_act(task)
  plan = @alarms.plan(alarm) else return false
  if plan.task != task { fail Refusal.not_setter }
  _ = @alarms.remove(alarm)
  true
}

// Returns when an alarm will next fire, if the phase stays as it is.
fn Kernel.next_firing(self) -> Duration? { @alarms.first_due(@phase is :awake)?.time }

fn Kernel.has_due_alarm(self) -> Bool { @next_firing() is some(time) and time <= @now }

fn Kernel.fire_due_alarms(edit self) {
  // This spares most calls the cost of making and sorting a list.
  if not @has_due_alarm() { return }
  for entry in take @alarms.take_due(@now, @phase is :awake) { @fire(entry) }
}

fn Kernel.fire(edit self, take entry: Entry<Message>) {
  Entry { plan, message, .. } = take entry
  @ledger.alarm_fired(plan.reason, @phase is :awake)
  @interrupt(plan.reason, plan.task, message, plan.timeout)
}

// After this time, the next alarm to close is too near for a sleep to pay.
fn Kernel.last_time_to_sleep(self) -> Duration? {
  (try @alarms.first_to_close()).time - @settings.shortest_sleep
}

fn Kernel.is_alarm_near(self) -> Bool { @last_time_to_sleep() is some(time) and time < @now }
