// The terms that the kernel's proved claims are written in. They're never compiled.

part of doze

// The events that the task hasn't received yet, oldest first.
pub spec fn Kernel.waiting(self, task: Task) -> [Event<Message>] { @tasks.waiting(task) }

pub spec fn Kernel.is_handling(self, task: Task) -> Bool { @tasks.is_handling(task) }

// No task is running, and none has an event. Claims may still be held.
pub spec fn Kernel.is_left_alone(self) -> Bool { @tasks.busy == 0 and @tasks.unhandled == 0 }

// The most steps that a machine takes to reach sleep if it's left alone and no driver refuses. A
// step that says to wait counts as one, if the wait lasts until `next_deadline`.
pub spec fn Kernel.steps_to_sleep(self) -> Int {
  descent = @devices.all_moves() + 3
  from_awake = descent + @claims.held
  way_back = @devices.suspended.size + 2  // This allows for the delay before a retry.
  match @phase {
    :awake => from_awake + Int(@retry is not none)
    :freezing | :suspending if @is_wakeup_pending() => 1 + way_back + from_awake
    :freezing => descent - 1
    :suspending => @devices.moves_left() + 1
    :asleep => 0
    :waking(_) | :backing_out(_) => way_back + from_awake
  }
}

// Every claim will have timed out by `time`, and the delay before a retry will be over.
pub spec fn Kernel.is_free_by(self, time: Duration) -> Bool {
  @now <= time
    and (every claim: Claim {
      if @deadline(claim) is some(deadline) { deadline <= time }
    })
    and (if @retry is some(retry) { retry.at <= time })
    and if @phase is :backing_out(:not_frozen(_) | :refused(_)) {
      @now + @settings.retry_delay <= time
    }
}

spec fn Kernel.is_active(self, reason: Reason) -> Bool {
  @claims.held_for(reason) > 0 or @tasks.unhandled_for(reason) > 0
}

// The time between `before` and `after`, all in one phase, is blamed on what cost it.
spec fn blames_fairly<M: Owned>(before: Kernel<M>, after: Kernel<M>) -> Bool {
  time = after.now - before.now
  is_descending = before.phase is :freezing | :suspending and before.awaited_task() is none
  after.ledger.asleep == before.ledger.asleep + (if before.phase is :asleep { time } else { 0s })
    and after.ledger.attempt == before.ledger.attempt + (if is_descending { time } else { 0s })
    and (every reason: Reason { blames_reason_fairly(before, after, reason) })
    and every cause: AbortCause { blames_abort_fairly(before, after, cause) }
}

// A reason pays only while it's active or is waking the machine. If it's active throughout, then
// the reasons pay for all of the time, and no other pays more than it does.
spec fn blames_reason_fairly<M: Owned>(
  before: Kernel<M>,
  after: Kernel<M>,
  reason: Reason,
) -> Bool {
  time = after.now.micros() - before.now.micros()
  gain = after.ledger.gain(before.ledger, reason)
  if before.phase is :awake and before.is_active(reason) {
    gain >= 0
      and if after.is_active(reason) {
        after.ledger.shared() == before.ledger.shared() + time
          and every other: Reason { after.ledger.gain(before.ledger, other) <= gain }
      }
  } else {
    gain == if before.phase == :waking(reason) { time } else { 0 }
  }
}

// A cause pays for backing out and for the wait for its task, and for nothing else but the delay
// before its retry.
spec fn blames_abort_fairly<M: Owned>(
  before: Kernel<M>,
  after: Kernel<M>,
  cause: AbortCause,
) -> Bool {
  gain = after.ledger.abort_gain(before.ledger, cause)
  if before.phase is :awake and before.retry is some(retry) and retry.cause == cause {
    0 <= gain <= min(after.now, retry.at).micros() - before.now.micros()
  } else {
    pays = before.phase == :backing_out(cause)
      or (cause is :not_frozen(task) and before.awaited_task() == task)
    gain == if pays { after.now.micros() - before.now.micros() } else { 0 }
  }
}

// The step that ends an attempt charges its time to the cause of its abort, or else to the reason
// that last woke the machine. No other step charges anything.
spec fn settles_attempt<M: Owned>(before: Kernel<M>, after: Kernel<M>) -> Bool {
  owed = if after.phase is :freezing | :suspending { 0 } else { before.ledger.attempt.micros() }
  after.ledger.asleep == before.ledger.asleep
    and after.ledger.attempt.micros() == before.ledger.attempt.micros() - owed
    and (every cause: AbortCause {
      after.ledger.abort_gain(before.ledger, cause)
        == if after.phase == :backing_out(cause) { owed } else { 0 }
    })
    and every reason: Reason {
      pays = after.phase is :asleep and before.ledger.last_waker == reason
      after.ledger.gain(before.ledger, reason) == if pays { owed } else { 0 }
    }
}

// One stage comes before the next, and within a stage a newer device comes before an older one.
spec fn comes_before(a: Move, b: Move) -> Bool {
  if a.stage == b.stage { Int(a.device) > Int(b.device) } else { Int(a.stage) < Int(b.stage) }
}

spec fn Kernel.may_use(self, task: Task, claim: Claim) -> Bool {
  @state(task) is :running | :ready and (not @is_held(claim) or @holder(claim) == task)
}

// Each claim that was held, apart from `but`, is still held and times out no sooner.
spec fn keeps_claims<M: Owned>(before: Kernel<M>, after: Kernel<M>, but: Claim?) -> Bool {
  every claim: Claim {
    if claim != but and before.deadline(claim) is some(was) {
      after.deadline(claim) is some(time) and time >= was
    }
  }
}

// Each claim that's held, apart from `but`, was held before with the same deadline.
spec fn prolongs_no_claim<M: Owned>(before: Kernel<M>, after: Kernel<M>, but: Claim?) -> Bool {
  every claim: Claim {
    claim == but or not after.is_held(claim) or after.deadline(claim) == before.deadline(claim)
  }
}

spec fn revives_no_claim<M: Owned>(before: Kernel<M>, after: Kernel<M>) -> Bool {
  every claim: Claim {
    if before.claims.has_issued(claim) {
      after.claims.has_issued(claim) and (before.is_held(claim) or not after.is_held(claim))
    }
  }
}

// No claim that's still held has changed hands, apart from `but`.
spec fn keeps_holders<M: Owned>(before: Kernel<M>, after: Kernel<M>, but: Claim?) -> Bool {
  every claim: Claim {
    if claim != but and before.is_held(claim) and after.is_held(claim) {
      after.holder(claim) == before.holder(claim)
    }
  }
}

spec fn keeps_inboxes<M: Owned>(before: Kernel<M>, after: Kernel<M>, but: Task?) -> Bool {
  every task: Task {
    task == but or identical(after.waiting(task), before.waiting(task))
  }
}

spec fn keeps_handling<M: Owned>(before: Kernel<M>, after: Kernel<M>, but: Task?) -> Bool {
  every task: Task {
    if task != but and before.is_handling(task) { after.is_handling(task) }
  }
}

spec fn keeps_running<M: Owned>(before: Kernel<M>, after: Kernel<M>, but: Task?) -> Bool {
  every task: Task {
    if task != but and before.tasks.has(task) and before.state(task) is :running {
      after.tasks.has(task) and after.state(task) is :running
    }
  }
}

// No stop has been added or lifted, apart from `but`.
spec fn keeps_stops<M: Owned>(
  before: Kernel<M>,
  after: Kernel<M>,
  but: (Task, StopReason)?,
) -> Bool {
  every task: Task {
    every reason: StopReason {
      (task, reason) == but
        or after.tasks.has_stop(task, reason) == before.tasks.has_stop(task, reason)
    }
  }
}
