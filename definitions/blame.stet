// Terms for the claims on who pays.

part of doze

// The time between `before` and `after`, all in one phase, is blamed on what cost it.
spec fn blames_fairly<M: Owned>(before: Kernel<M>, after: Kernel<M>) -> Bool {
  opaque
  time = after.now - before.now
  is_descending = before.phase is :freezing | :suspending and before.awaited_task() is none
  after.ledger.asleep == before.ledger.asleep + (if before.phase is :asleep { time } else { 0s })
    and after.ledger.attempt == before.ledger.attempt + (if is_descending { time } else { 0s })
    and (every reason: Reason { blames_reason_fairly(before, after, reason) })
    and every cause: AbortCause { blames_abort_fairly(before, after, cause) }
}

// A reason pays only while it's active, is waking the machine or has the alarm whose wake time is
// first. If it's active throughout, then the reasons pay for all of the time, and no other pays
// more than it does.
spec fn blames_reason_fairly<M: Owned>(
  before: Kernel<M>,
  after: Kernel<M>,
  reason: Reason,
) -> Bool {
  time = after.now.micros() - before.now.micros()
  gain = after.ledger.gain(before.ledger, reason)
  if before.phase is :awake and before.is_active(reason) {
    0 <= gain <= time
      and if after.is_active(reason) {
        after.ledger.reasons_have_paid(before.ledger, time)
          and every other: Reason { after.ledger.gain(before.ledger, other) <= gain }
      }
  } else if before.phase is :awake
      and before.hung_task() is none
      and before.first_plan_to_wake() is some(plan)
      and plan.reason == reason {
    // It pays for the time in which its alarm is near, once the claims, the events and the delay
    // before a retry are over.
    near_from = plan.wake_time.micros() - before.settings.shortest_sleep.micros()
    idle_from = (before.delay_end() else before.now).micros()
    wait = max(0, after.now.micros() - max(near_from, idle_from))
    0 <= gain <= wait
      and (before.ledger.has_active_reason() or gain == wait)
      and (not after.ledger.has_active_reason() or gain == 0)
  } else {
    gain == if before.phase == :waking(reason) { time } else { 0 }
  }
}

// A cause pays for backing out and for each wait for its task, and for nothing else but the delay
// before its retry.
spec fn blames_abort_fairly<M: Owned>(
  before: Kernel<M>,
  after: Kernel<M>,
  cause: AbortCause,
) -> Bool {
  gain = after.ledger.abort_gain(before.ledger, cause)
  time = after.now.micros() - before.now.micros()
  if before.phase is :awake and before.hung_task() is some(task) {
    // The hung task pays whenever no claim or event keeps the machine awake.
    wait = if cause == :not_frozen(task) { time } else { 0 }
    0 <= gain <= wait
      and (before.ledger.has_active_reason() or gain == wait)
      and (not after.ledger.has_active_reason() or gain == 0)
  } else if before.phase is :awake
      and before.retry?.cause == cause
      and before.delay_end() is some(end) {
    0 <= gain <= min(after.now, end).micros() - before.now.micros()
  } else {
    pays = before.phase == :backing_out(cause)
      or (cause is :not_frozen(task) and before.awaited_task() == task)
    gain == if pays { time } else { 0 }
  }
}

// While only running tasks keep the machine up, one of them pays, however the attempt will end.
spec fn blames_running_task<M: Owned>(before: Kernel<M>, after: Kernel<M>) -> Bool {
  if after.phase is :freezing and not after.is_wakeup_pending() and after.tasks.busy > 0 {
    any task: Task {
      after.tasks.is_running(task)
        and after.ledger.abort_gain(before.ledger, :not_frozen(task))
          == after.now.micros() - before.now.micros()
    }
  } else {
    true
  }
}

// The step that ends an attempt charges its time to the cause of its abort, or else to the reason
// that last woke the machine. No other step charges anything.
spec fn settles_attempt<M: Owned>(before: Kernel<M>, after: Kernel<M>) -> Bool {
  owed = if after.phase is :freezing | :suspending { 0 } else { before.ledger.attempt.micros() }
  after.ledger.asleep == before.ledger.asleep
    and after.ledger.attempt.micros() == before.ledger.attempt.micros() - owed
    and (every cause: AbortCause {
      after.ledger.abort_gain(before.ledger, cause)
        == if after.phase == :backing_out(cause) { owed } else { 0 }
    })
    and every reason: Reason {
      pays = after.phase is :asleep and before.ledger.last_waker == reason
      after.ledger.gain(before.ledger, reason) == if pays { owed } else { 0 }
    }
}

spec fn Kernel.is_active(self, reason: Reason) -> Bool {
  @claims.held_for(reason) > 0 or @tasks.unhandled_for(reason) > 0
}

// Only the clock has moved, and what runs out with it.
spec fn only_clock_moved<M: Owned>(before: Kernel<M>, after: Kernel<M>) -> Bool {
  before.now <= after.now
    and after.phase == before.phase
    and after.settings == before.settings
    and after.hung_task() == before.hung_task()
    and after.awaited_task() == before.awaited_task()
    and after.first_plan_to_wake() == before.first_plan_to_wake()
    and (after.retry == before.retry or after.retry == retry_left_at(before.retry, after.now))
    and (before.ledger.has_active_reason() or not after.ledger.has_active_reason())
    and every reason: Reason { before.is_active(reason) or not after.is_active(reason) }
}
