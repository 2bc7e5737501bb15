// Terms for the claims on when alarms fire, and what firing does.

part of doze

// When a pending alarm's window closes, or none if it's over or its task has a stop on it.
pub spec fn Kernel.closes_at(self, alarm: Alarm) -> Duration? {
  plan = try @alarms.plan(alarm)
  if @alarms.is_held_back(plan.task) { none } else { plan.latest }
}

// The same, of its wake time.
pub spec fn Kernel.wakes_at(self, alarm: Alarm) -> Duration? {
  @alarms.due_at(alarm, is_awake: false)
}

// The alarm whose wake time is first, of those that aren't held back.
spec fn Kernel.first_plan_to_wake(self) -> Plan? {
  @alarms.plan((try @alarms.first_to_wake()).alarm)
}

pub spec fn Kernel.has_due_alarm(self) -> Bool { @next_firing() is some(time) and time <= @now }

spec fn Kernel.may_fire(self, plan: Plan) -> Bool {
  not @alarms.is_held_back(plan.task) and plan.due_at(@phase is :awake) <= @now
}

// Counts the alarms that have fired or been canceled.
spec fn alarms_ended<M: Owned>(before: Kernel<M>, after: Kernel<M>) -> Int {
  after.alarms.ended() - before.alarms.ended()
}

// Says whether an alarm has fired, across calls that cancel none. It can't tell the two apart, so
// claims that cover `cancel_alarm` use `alarms_ended`.
pub spec fn has_fired<M: Owned>(before: Kernel<M>, after: Kernel<M>) -> Bool {
  alarms_ended(before, after) > 0
}

// The plan's task has a new event with this message, and a claim for the plan's reason.
spec fn has_posted<M: Owned>(before: Kernel<M>, after: Kernel<M>, plan: Plan, message: M) -> Bool {
  opaque
  events = after.waiting(plan.task)
  any i in before.waiting(plan.task).size..events.size {
    identical(events[i].message, message) and events[i].claim.reason == plan.reason
  }
}

// Each alarm is as it was, or else was due and has gone to its task.
spec fn loses_no_alarm<M: Owned>(before: Kernel<M>, after: Kernel<M>) -> Bool {
  every alarm: Alarm {
    if before.alarms.entry(alarm) is some(entry) {
      after.alarms.is_unchanged(before.alarms, alarm)
        or (after.alarms.plan(alarm) is none
          and after.may_fire(entry.plan)
          and has_posted(before, after, entry.plan, entry.message))
    }
  }
}

spec fn adds_no_alarm<M: Owned>(before: Kernel<M>, after: Kernel<M>, but: Alarm?) -> Bool {
  every alarm: Alarm {
    alarm == but
      or after.alarms.plan(alarm) is none
      or after.alarms.is_unchanged(before.alarms, alarm)
  }
}

spec fn keeps_alarms_issued<M: Owned>(before: Kernel<M>, after: Kernel<M>) -> Bool {
  every alarm: Alarm {
    if before.alarms.has_issued(alarm) { after.alarms.has_issued(alarm) }
  }
}

// Any alarms that have ended have gone to their tasks, and no claim or cost is otherwise disturbed.
spec fn delivers_ended_alarms<M: Owned>(before: Kernel<M>, after: Kernel<M>) -> Bool {
  after.tasks.unhandled - before.tasks.unhandled == alarms_ended(before, after) >= 0
    and after.alarms.issued() == before.alarms.issued()
    and loses_no_alarm(before, after)
    and adds_no_alarm(before, after, none)
    and after.tasks.is_same_but_for_events(before.tasks)
    and extends_inboxes(before, after)
    and keeps_terms(before, after, none)
    and after.ledger.has_same_costs(before.ledger)
}

// The tasks have gained events, if anything, and a machine that was asleep may have woken for them.
spec fn gains_events<M: Owned>(before: Kernel<M>, after: Kernel<M>, events: Int) -> Bool {
  after.tasks.unhandled == before.tasks.unhandled + events
    and after.tasks.is_same_but_for_events(before.tasks)
    and extends_inboxes(before, after)
    and (every reason: Reason { after.ledger.has(reason) == before.ledger.has(reason) })
    and before.wakeups <= after.wakeups
    and if before.phase is :asleep and events > 0 {
      after.phase is :waking(_)
    } else {
      after.phase == before.phase and after.ledger.last_waker == before.ledger.last_waker
    }
}
