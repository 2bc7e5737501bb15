// The terms that the kernel's proved claims are written in. They're never compiled.

part of doze

// The events that the task hasn't received yet, oldest first.
pub spec fn Kernel.waiting(self, task: Task) -> [Event<Message>] { @tasks.waiting(task) }

pub spec fn Kernel.is_handling(self, task: Task) -> Bool { @tasks.is_handling(task) }

// No task is running, and none has an event. Claims may still be held.
pub spec fn Kernel.is_left_alone(self) -> Bool { @tasks.busy == 0 and @tasks.unhandled == 0 }

// The most steps that a machine takes to reach sleep if it's left alone and no driver refuses. A
// step that says to wait counts as one, if the wait lasts until `next_deadline`.
pub spec fn Kernel.steps_to_sleep(self) -> Int {
  descent = @devices.all_moves() + 3
  from_awake = descent + @claims.held
  way_back = @devices.suspended.size + 2  // This allows for the delay before a retry.
  match @phase {
    :awake => from_awake + Int(@delay_end() is not none)
    :freezing | :suspending if @is_wakeup_pending() => 1 + way_back + from_awake
    :freezing => descent - 1
    :suspending => @devices.moves_left() + 1
    :asleep => 0
    :waking(_) | :backing_out(_) => way_back + from_awake
  }
}

// Every claim will have timed out by `time`, and the delay before a retry will be over. No alarm
// will have opened by then, or be too near for a sleep to pay, apart from those that are held back.
pub spec fn Kernel.is_free_by(self, time: Duration) -> Bool {
  @now <= time
    and (if @alarms.first_to_open() is some(first) { time < first.time })
    and (if @last_time_to_sleep() is some(last) { time <= last })
    and (every claim: Claim {
      if @deadline(claim) is some(deadline) { deadline <= time }
    })
    and (if @delay_end() is some(end) { end <= time })
    and if @phase is :backing_out(:not_frozen(_) | :refused(_)) {
      @now + @settings.retry_delay <= time
    }
}

// The task that the last attempt gave up on, until it reaches a safe point.
spec fn Kernel.hung_task(self) -> Task? {
  if @phase is :backing_out(:not_frozen(task)) and @tasks.is_running(task) { return task }
  retry = try @retry
  if retry.is_task_hung and retry.cause is :not_frozen(task) { task } else { none }
}

// What's left of a wait to retry at `time`, if nothing but the clock moves.
spec fn retry_left_at(retry: Retry?, time: Duration) -> Retry? {
  wait = try retry
  if wait.delay_end is some(end) and time < end { return wait }
  if wait.is_task_hung { Retry { ..wait, delay_end: none } } else { none }
}

spec fn Kernel.is_active(self, reason: Reason) -> Bool {
  @claims.held_for(reason) > 0 or @tasks.unhandled_for(reason) > 0
}

// Time has passed between `before` and `after`, and no alarm has fired.
spec fn only_passes_time<M: Owned>(before: Kernel<M>, after: Kernel<M>) -> Bool {
  blames_fairly(before, after)
    // While only running tasks keep the machine up, one of them pays, however the attempt will end.
    and (if after.phase is :freezing and not after.is_wakeup_pending() and after.tasks.busy > 0 {
      any task: Task {
        after.tasks.is_running(task)
          and after.ledger.abort_gain(before.ledger, :not_frozen(task))
            == after.now.micros() - before.now.micros()
      }
    })
    // The machine is no further from sleep, and is nearer if a claim or the delay has run out.
    and identical(after.tasks, before.tasks)
    and after.steps_to_sleep() <= before.steps_to_sleep()
    and (if after.phase is :awake
        and sooner(before.claims.next_deadline(), before.delay_end()) is some(time)
        and time <= after.now {
          after.steps_to_sleep() < before.steps_to_sleep()
        })
    and every time: Duration {
      if after.phase is :awake and before.is_free_by(time) and after.now <= time {
        after.is_free_by(time)
      }
    }
}

// The time between `before` and `after`, all in one phase, is blamed on what cost it.
spec fn blames_fairly<M: Owned>(before: Kernel<M>, after: Kernel<M>) -> Bool {
  opaque
  time = after.now - before.now
  is_descending = before.phase is :freezing | :suspending and before.awaited_task() is none
  after.ledger.asleep == before.ledger.asleep + (if before.phase is :asleep { time } else { 0s })
    and after.ledger.attempt == before.ledger.attempt + (if is_descending { time } else { 0s })
    and (every reason: Reason { blames_reason_fairly(before, after, reason) })
    and every cause: AbortCause { blames_abort_fairly(before, after, cause) }
}

// A reason pays only while it's active, is waking the machine or has the alarm whose wake time is
// first. If it's active throughout, then the reasons pay for all of the time, and no other pays
// more than it does.
spec fn blames_reason_fairly<M: Owned>(
  before: Kernel<M>,
  after: Kernel<M>,
  reason: Reason,
) -> Bool {
  time = after.now.micros() - before.now.micros()
  gain = after.ledger.gain(before.ledger, reason)
  if before.phase is :awake and before.is_active(reason) {
    0 <= gain <= time
      and if after.is_active(reason) {
        after.ledger.reasons_have_paid(before.ledger, time)
          and every other: Reason { after.ledger.gain(before.ledger, other) <= gain }
      }
  } else if before.phase is :awake
      and before.hung_task() is none
      and before.waking_plan() is some(plan)
      and plan.reason == reason {
    // It pays for the time in which its alarm is near, once the claims, the events and the delay
    // before a retry are over.
    near_from = plan.wake_time.micros() - before.settings.shortest_sleep.micros()
    idle_from = (before.delay_end() else before.now).micros()
    wait = max(0, after.now.micros() - max(near_from, idle_from))
    0 <= gain <= wait
      and (before.ledger.has_active_reason() or gain == wait)
      and (not after.ledger.has_active_reason() or gain == 0)
  } else {
    gain == if before.phase == :waking(reason) { time } else { 0 }
  }
}

// A cause pays for backing out and for each wait for its task, and for nothing else but the delay
// before its retry.
spec fn blames_abort_fairly<M: Owned>(
  before: Kernel<M>,
  after: Kernel<M>,
  cause: AbortCause,
) -> Bool {
  gain = after.ledger.abort_gain(before.ledger, cause)
  time = after.now.micros() - before.now.micros()
  if before.phase is :awake and before.hung_task() is some(task) {
    // The hung task pays whenever no claim or event keeps the machine awake.
    wait = if cause == :not_frozen(task) { time } else { 0 }
    0 <= gain <= wait
      and (before.ledger.has_active_reason() or gain == wait)
      and (not after.ledger.has_active_reason() or gain == 0)
  } else if before.phase is :awake
      and before.retry?.cause == cause
      and before.delay_end() is some(end) {
    0 <= gain <= min(after.now, end).micros() - before.now.micros()
  } else {
    pays = before.phase == :backing_out(cause)
      or (cause is :not_frozen(task) and before.awaited_task() == task)
    gain == if pays { time } else { 0 }
  }
}

// Only the clock has moved, and what runs out with it.
spec fn is_later<M: Owned>(before: Kernel<M>, after: Kernel<M>) -> Bool {
  before.now <= after.now
    and after.phase == before.phase
    and after.settings == before.settings
    and after.hung_task() == before.hung_task()
    and after.awaited_task() == before.awaited_task()
    and after.waking_plan() == before.waking_plan()
    and (after.retry == before.retry or after.retry == retry_left_at(before.retry, after.now))
    and (before.ledger.has_active_reason() or not after.ledger.has_active_reason())
    and every reason: Reason { before.is_active(reason) or not after.is_active(reason) }
}

// The step that ends an attempt charges its time to the cause of its abort, or else to the reason
// that last woke the machine. No other step charges anything.
spec fn settles_attempt<M: Owned>(before: Kernel<M>, after: Kernel<M>) -> Bool {
  owed = if after.phase is :freezing | :suspending { 0 } else { before.ledger.attempt.micros() }
  after.ledger.asleep == before.ledger.asleep
    and after.ledger.attempt.micros() == before.ledger.attempt.micros() - owed
    and (every cause: AbortCause {
      after.ledger.abort_gain(before.ledger, cause)
        == if after.phase == :backing_out(cause) { owed } else { 0 }
    })
    and every reason: Reason {
      pays = after.phase is :asleep and before.ledger.last_waker == reason
      after.ledger.gain(before.ledger, reason) == if pays { owed } else { 0 }
    }
}

// One stage comes before the next, and within a stage a newer device comes before an older one.
spec fn comes_before(a: Move, b: Move) -> Bool {
  if a.stage == b.stage { Int(a.device) > Int(b.device) } else { Int(a.stage) < Int(b.stage) }
}

spec fn Kernel.may_use(self, task: Task, claim: Claim) -> Bool {
  @state(task) is :running | :ready and (not @is_held(claim) or @holder(claim) == task)
}

// Each claim that was held, apart from `but`, is still held and times out no sooner.
spec fn keeps_claims<M: Owned>(before: Kernel<M>, after: Kernel<M>, but: Claim?) -> Bool {
  every claim: Claim {
    if claim != but and before.deadline(claim) is some(was) {
      after.deadline(claim) is some(time) and time >= was
    }
  }
}

// Each claim that's held, apart from `but`, was held before with the same deadline.
spec fn prolongs_no_claim<M: Owned>(before: Kernel<M>, after: Kernel<M>, but: Claim?) -> Bool {
  every claim: Claim {
    claim == but or not after.is_held(claim) or after.deadline(claim) == before.deadline(claim)
  }
}

spec fn revives_no_claim<M: Owned>(before: Kernel<M>, after: Kernel<M>) -> Bool {
  every claim: Claim {
    if before.claims.has_issued(claim) {
      after.claims.has_issued(claim) and (before.is_held(claim) or not after.is_held(claim))
    }
  }
}

// No claim that's still held has changed hands, apart from `but`.
spec fn keeps_holders<M: Owned>(before: Kernel<M>, after: Kernel<M>, but: Claim?) -> Bool {
  every claim: Claim {
    if claim != but and before.is_held(claim) and after.is_held(claim) {
      after.holder(claim) == before.holder(claim)
    }
  }
}

spec fn keeps_inboxes<M: Owned>(before: Kernel<M>, after: Kernel<M>, but: Task?) -> Bool {
  every task: Task {
    task == but or identical(after.waiting(task), before.waiting(task))
  }
}

spec fn keeps_handling<M: Owned>(before: Kernel<M>, after: Kernel<M>, but: Task?) -> Bool {
  every task: Task {
    if task != but and before.is_handling(task) { after.is_handling(task) }
  }
}

spec fn keeps_running<M: Owned>(before: Kernel<M>, after: Kernel<M>, but: Task?) -> Bool {
  every task: Task {
    if task != but and before.tasks.has(task) and before.state(task) is :running {
      after.tasks.has(task) and after.state(task) is :running
    }
  }
}

// No stop has been added or lifted, apart from `but`.
spec fn keeps_stops<M: Owned>(
  before: Kernel<M>,
  after: Kernel<M>,
  but: (Task, StopReason)?,
) -> Bool {
  every task: Task {
    every reason: StopReason {
      (task, reason) == but
        or after.tasks.has_stop(task, reason) == before.tasks.has_stop(task, reason)
    }
  }
}

// The alarm whose wake time is first, of those that aren't held back.
spec fn Kernel.waking_plan(self) -> Plan? { @alarms.plan((try @alarms.first_to_wake()).alarm) }

pub spec fn Kernel.has_due_alarm(self) -> Bool { @next_firing() is some(time) and time <= @now }

// When a pending alarm's window closes, or none if it's over or its task has a stop on it.
pub spec fn Kernel.closes_at(self, alarm: Alarm) -> Duration? {
  plan = try @alarms.plan(alarm)
  if @alarms.is_held_back(plan.task) { none } else { plan.latest }
}

// The same, of its wake time.
pub spec fn Kernel.wakes_at(self, alarm: Alarm) -> Duration? {
  @alarms.due_at(alarm, is_awake: false)
}

spec fn alarms_ended<M: Owned>(before: Kernel<M>, after: Kernel<M>) -> Int {
  after.alarms.ended() - before.alarms.ended()
}

// This is also true of a call that cancels an alarm, so that one has its own claim on what it
// leaves alone.
pub spec fn has_fired<M: Owned>(before: Kernel<M>, after: Kernel<M>) -> Bool {
  alarms_ended(before, after) > 0
}

// Each alarm is as it was, or else was due and has gone to its task.
spec fn loses_no_alarm<M: Owned>(before: Kernel<M>, after: Kernel<M>) -> Bool {
  every alarm: Alarm {
    if before.alarms.entry(alarm) is some(entry) {
      after.alarms.is_unchanged(before.alarms, alarm)
        or (after.alarms.plan(alarm) is none
          and after.may_fire(entry.plan)
          and has_posted(before, after, entry.plan, entry.message))
    }
  }
}

spec fn Kernel.may_fire(self, plan: Plan) -> Bool {
  not @alarms.is_held_back(plan.task) and plan.due_at(@phase is :awake) <= @now
}

// The plan's task has a new event with this message, and a claim for the plan's reason.
spec fn has_posted<M: Owned>(before: Kernel<M>, after: Kernel<M>, plan: Plan, message: M) -> Bool {
  opaque
  events = after.waiting(plan.task)
  any i in before.waiting(plan.task).size..events.size {
    identical(events[i].message, message) and events[i].claim.reason == plan.reason
  }
}

spec fn adds_no_alarm<M: Owned>(before: Kernel<M>, after: Kernel<M>, but: Alarm?) -> Bool {
  every alarm: Alarm {
    alarm == but
      or after.alarms.plan(alarm) is none
      or after.alarms.is_unchanged(before.alarms, alarm)
  }
}

spec fn keeps_alarms_issued<M: Owned>(before: Kernel<M>, after: Kernel<M>) -> Bool {
  every alarm: Alarm {
    if before.alarms.has_issued(alarm) { after.alarms.has_issued(alarm) }
  }
}

spec fn extends_inboxes<M: Owned>(before: Kernel<M>, after: Kernel<M>) -> Bool {
  every task: Task {
    was = before.waiting(task)
    was.size <= after.waiting(task).size
      and every i in 0..was.size { identical(after.waiting(task)[i], was[i]) }
  }
}

// Each claim that's held is a new one, or was held before with the same deadline.
spec fn prolongs_no_earlier_claim<M: Owned>(before: Kernel<M>, after: Kernel<M>) -> Bool {
  every claim: Claim {
    if before.claims.has_issued(claim) and after.is_held(claim) {
      after.deadline(claim) == before.deadline(claim)
    }
  }
}

// Each claim that had been issued is as it was, unless it has timed out.
spec fn keeps_terms<M: Owned>(before: Kernel<M>, after: Kernel<M>, ended_by: Duration?) -> Bool {
  every claim: Claim {
    if before.claims.has_issued(claim) {
      was = before.claims.terms(claim)
      after.claims.has_issued(claim)
        and (after.claims.terms(claim) == was
          or (after.claims.terms(claim) is none
            and was is some(terms)
            and ended_by is some(time)
            and terms.deadline <= time))
    }
  }
}

// Any alarms that have ended have gone to their tasks, and no claim or cost is otherwise disturbed.
spec fn only_fires<M: Owned>(before: Kernel<M>, after: Kernel<M>) -> Bool {
  after.tasks.unhandled - before.tasks.unhandled == alarms_ended(before, after) >= 0
    and after.alarms.issued() == before.alarms.issued()
    and loses_no_alarm(before, after)
    and adds_no_alarm(before, after, none)
    and after.tasks.is_same_but_for_events(before.tasks)
    and extends_inboxes(before, after)
    and keeps_terms(before, after, none)
    and after.ledger.has_same_costs(before.ledger)
}

// The tasks have gained events, if anything, and a machine that was asleep may have woken for them.
spec fn only_posts<M: Owned>(before: Kernel<M>, after: Kernel<M>, events: Int) -> Bool {
  after.tasks.unhandled == before.tasks.unhandled + events
    and after.tasks.is_same_but_for_events(before.tasks)
    and extends_inboxes(before, after)
    and (every reason: Reason { after.ledger.has(reason) == before.ledger.has(reason) })
    and before.wakeups <= after.wakeups
    and if before.phase is :asleep and events > 0 {
      after.phase is :waking(_)
    } else {
      after.phase == before.phase and after.ledger.last_waker == before.ledger.last_waker
    }
}
