// Alarms, with which a task wakes the machine at some time in a window.

part of doze

// Sends the task `message` once, as an interrupt would, at a time from `earliest` to `latest` on
// the kernel's clock. That's as soon as the machine is awake in the window, which may be at once,
// or else at its wake time: `latest` less the wake lead, but never before `earliest`. So the wider
// the window, the likelier it is to share a wake with something else.
pub fn Kernel.set_alarm(
  edit self,
  task: Task,
  reason: Reason,
  take message: Message,
  timeout: Timeout,
  earliest: Duration,
  latest: Duration,
) -> Alarm fails Refusal {
  require @ledger.has(reason)
  claim succeeds == ((old self).state(task) is :running | :ready and earliest <= latest)
  claim if succeeds {
    lead = @settings.wake_lead
    wakes = if latest.micros() - earliest.micros() < lead.micros() {
      earliest
    } else {
      latest - lead
    }

    plan = Plan { task, reason, timeout, earliest, wake_time: wakes, latest }
    not (old @alarms).has_issued(result)
      and @alarms.has_issued(result)
      and adds_no_alarm(old self, self, result)
      and if @may_fire(plan) {
        @alarms.plan(result) is none and has_posted(old self, self, plan, old message)
      } else {
        @alarms.plan(result) == plan and @alarms.has_message(result, old message)
      }
  }

  @check_can_act(task)
  if latest < earliest { fail Refusal.empty_window }
  wake_time = max(earliest, latest - @settings.wake_lead)
  alarm = @alarms.add(Plan { task, reason, timeout, earliest, wake_time, latest }, message)
  spec added = @alarms
  prove every other: Alarm {
    if added.plan(other) is some(plan) { @ledger.has(plan.reason) and @tasks.has(plan.task) }
  }

  due = @alarms.take_due(@now, @phase is :awake)
  prove every entry in due { added.plan(entry.alarm) == entry.plan }
  @fire(due)
  prove every other: Alarm {
    if added.entry(other) is some(entry) and added.is_due(other, @now, @phase is :awake) {
      has_posted(old self, self, entry.plan, entry.message)
    }
  }

  alarm
}

// Returns false, and does nothing, if the alarm has already fired or been canceled.
pub fn Kernel.cancel_alarm(edit self, task: Task, alarm: Alarm) -> Bool fails Refusal {
  spec was = (old @alarms).plan(alarm)
  claim succeeds
    == ((old self).state(task) is :running | :ready and (was is none or was?.task == task))
  claim if succeeds { result == (was is not none) and @alarms.plan(alarm) is none }
  claim every other: Alarm { other == alarm or @alarms.is_unchanged(old @alarms, other) }
  claim identical(self, Kernel { ..old self, alarms: @alarms })

  @check_can_act(task)
  plan = @alarms.plan(alarm) else return false
  if plan.task != task { fail Refusal.not_setter }
  _ = @alarms.remove(alarm)
  true
}

// Returns when an alarm will next fire, if the phase stays as it is.
fn Kernel.next_firing(self) -> Duration? { @alarms.first_due(@phase is :awake)?.time }

// The caller takes these out first, since a Kernel with an overdue alarm can't be passed to a
// method.
fn Kernel.fire(edit self, take due: List<Entry<Message>>) {
  proved require every entry in due {
    @ledger.has(entry.plan.reason) and @tasks.has(entry.plan.task)
  }

  claim terminates
  claim if (old due).size == 0 { identical(self, old self) }
  claim gains_events(old self, self, (old due).size) and keeps_terms(old self, self, none)
  claim @ledger.has_same_costs(old @ledger)
  claim every entry in old due { has_posted(old self, self, entry.plan, entry.message) }

  for at, entry in take due {
    invariant if at == 0 { identical(self, old self) }
    invariant gains_events(old self, self, at) and keeps_terms(old self, self, none)
    invariant @ledger.has_same_costs(old @ledger)
    invariant every i in 0..at {
      has_posted(old self, self, (old due)[i].plan, (old due)[i].message)
    }

    Entry { plan, message, .. } = take entry
    @ledger.alarm_fired(plan.reason, @phase is :awake)
    @interrupt(plan.reason, plan.task, message, plan.timeout)
  }
}
