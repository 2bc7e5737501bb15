// Going to sleep, backing out and waking, one step at a time.

part of doze

// Takes one step toward sleep or back from it, which calls one driver at most.
//
// This, `resume_next` and `thaw` are inline so that a caller with no alarm due can prove that it
// meets none of the panics of firing, as proved.stet does.
pub inline fn Kernel.step(edit self) -> Next uses Drivers {
  // --- Starting an attempt, and committing to sleep ---

  // An attempt starts exactly when nothing needs the machine, there's no wait to retry, and no
  // alarm is near.
  claim if old @phase is :awake {
    (@phase is :freezing)
      == (not (old self).is_needed() and old @retry is none and every alarm: Alarm {
        if (old self).wakes_at(alarm) is some(time) {
          time.micros() - @now.micros() >= @settings.shortest_sleep.micros()
        }
      })
  }

  // Nothing comes between the last check of the counter and the commit.
  claim (result is :sleep) == (@phase is :asleep)
  claim if result is :sleep { Drivers.suspend never called and Drivers.resume never called }

  // --- Freezing ---

  // Running tasks get the whole of the freeze timeout, and no more.
  claim @freeze_deadline
    == if old @phase is :awake and @phase is :freezing {
      @now + @settings.freeze_timeout
    } else {
      old @freeze_deadline
    }

  claim if old @phase is :freezing and @wakeups == @wakeups_at_attempt and @tasks.busy > 0 {
    if @now < @freeze_deadline { result is :wait } else { @phase is :backing_out(:not_frozen(_)) }
  }

  // No device goes down under a running task.
  claim before Drivers.suspend(_, _) { old @tasks.busy == 0 }

  // The search for a running task is made only to blame it.
  claim TaskTable.first_busy never called or @phase is :backing_out(:not_frozen(_))

  // --- Devices ---

  // `suspended` is a stack of exactly the stages that drivers have done and not undone.
  spec was_down = old @devices.suspended
  claim Drivers.suspend.calls.size + Drivers.resume.calls.size <= 1
  claim every Drivers.suspend(device, stage) returned answer {
    @devices.suspended
      == if answer is :suspended { was_down + [Move { device, stage }] } else { was_down }
  }

  claim every Drivers.resume(device, stage) returned _ {
    was_down == @devices.suspended + [Move { device, stage }]
  }

  claim Drivers.suspend called or Drivers.resume called or @devices.suspended == was_down

  // An attempt asks each device about each stage once, in order, and goes no further if one
  // refuses.
  claim if old @phase is not :suspending and @phase is :suspending | :asleep {
    old @phase is :asleep or every move: Move { not @devices.has_asked(move) }
  }

  claim every Drivers.suspend(device, stage) returned answer {
    asked = Move { device, stage }
    old @phase is :suspending
      and @devices.has(device)
      and @phase
        == if answer is :refused { Phase.backing_out(:refused(device)) } else { :suspending }
      and every move: Move {
        was_asked = (old @devices).has_asked(move)
        was_asked == (@devices.has(move.device) and is_asked_before(move, asked))
          and @devices.has_asked(move) == (was_asked or move == asked)
      }
  }

  claim Drivers.suspend called
    or old @phase is :freezing
    or every move: Move { @devices.has_asked(move) == (old @devices).has_asked(move) }

  // Each step of the way back resumes one stage, and the tasks thaw when none is left.
  claim if old @phase is :waking(_) | :backing_out(_) {
    if was_down.size == 0 { @phase is :awake } else { @devices.suspended.size == was_down.size - 1 }
  }

  // --- Aborting ---

  // A claim or an event aborts an attempt at once, and so does a driver's refusal.
  claim if old @phase is :freezing | :suspending and (old self).is_needed() {
    @phase is :backing_out(:wakeup(_)) and Drivers.suspend never called
  }

  claim (Drivers.suspend returned :refused)
    == (old @phase is :suspending and @phase is :backing_out(:refused(_)))

  // An attempt is only given up for the cause that it's blamed on.
  claim if @phase is :backing_out(cause) and @phase != old @phase {
    match cause {
      :wakeup(reason) => @wakeups > @wakeups_at_attempt and reason == @latest_wakeup
      :not_frozen(task) => @state(task) is :running and @freeze_deadline <= @now
      :refused(device) => Drivers.suspend(device) returned :refused
    }
  }

  // A task is hung from the step that gives up on it.
  claim @hung_task()
    == if old @phase is :freezing and @phase is :backing_out(:not_frozen(task)) {
      task
    } else {
      (old self).hung_task()
    }

  // The wait to retry begins as the tasks thaw, and a race costs none.
  claim @retry
    == if old @phase is :backing_out(cause) and cause is not :wakeup(_) and @phase is :awake {
      Retry {
        cause,
        delay_end: @now + @settings.retry_delay,
        is_task_hung: @hung_task() is not none,
      }
    } else {
      old @retry
    }

  // --- Alarms and events ---

  // Alarms fire only in the step that thaws the tasks, and no other gives a task an event.
  claim if has_fired(old self, self) {
    old @phase is :waking(_) | :backing_out(_) and @phase is :awake
  }

  claim has_fired(old self, self) or identical(@tasks, old @tasks)

  // --- Who pays ---

  // The step that ends an attempt charges for going down, and no other charges anything.
  claim settles_attempt(old self, self)

  // --- Progress toward sleep ---

  // A machine that's left alone gets nearer to sleep with each step, or else has a deadline to wait
  // for.
  claim if (old self).is_left_alone() and not has_fired(old self, self) {
    Drivers.suspend returned :refused or match result {
      :step_again => @steps_to_sleep() < (old self).steps_to_sleep()
      :wait => @phase is :awake and @next_deadline() is not none
      :sleep => true
    }
  }

  // A step that says to wait changes nothing, and the wait is over by any time that the machine is
  // free by.
  claim if result is :wait { identical(self, old self) }
  claim if result is :wait and @is_left_alone() {
    @phase is :awake and every time: Duration {
      if (old self).is_free_by(time) {
        @is_free_by(time) and @next_deadline() is some(next) and next <= time
      }
    }
  }

  // No step puts that time off, unless a driver refuses.
  claim if (old self).is_left_alone() {
    Drivers.suspend returned :refused or every time: Duration {
      if (old self).is_free_by(time) { @is_free_by(time) and not has_fired(old self, self) }
    }
  }

  match @phase {
    :awake => @begin_attempt()
    :freezing | :suspending if @is_wakeup_pending() => @abort(:wakeup(@latest_wakeup))
    :freezing => @await_safe_points()
    :suspending => @suspend_next()
    :asleep => :sleep
    :waking(_) | :backing_out(_) => @resume_next()
  }
}

// An attempt starts with no claims and no events, so there are still none if the counter is where
// it was then. This also notices a claim that has come and gone.
fn Kernel.is_wakeup_pending(self) -> Bool {
  claim never allocates

  @wakeups != @wakeups_at_attempt
}

fn Kernel.count_wakeup(edit self, reason: Reason) {
  @wakeups += 1
  @latest_wakeup = reason
  if @phase is :asleep {
    @phase = :waking(reason)
    @ledger.woke(reason)
  }
}

fn Kernel.is_needed(self) -> Bool { @claims.held > 0 or @tasks.unhandled > 0 }

fn Kernel.begin_attempt(edit self) -> Next {
  proved require @phase is :awake

  if @is_needed() or @retry is not none or @near_alarm(@now) is not none { return :wait }

  @wakeups_at_attempt = @wakeups
  @freeze_deadline = @now + @settings.freeze_timeout
  @phase = :freezing
  :step_again
}

fn Kernel.await_safe_points(edit self) -> Next {
  proved require @phase is :freezing and not @is_wakeup_pending()

  if @tasks.busy == 0 {
    @devices.begin_suspending()
    @phase = :suspending
    return :step_again
  }

  if @now < @freeze_deadline { return :wait }
  @abort(:not_frozen(@tasks.first_busy() else panic("the count of busy tasks is exact")))
}

fn Kernel.suspend_next(edit self) -> Next {
  proved require @phase is :suspending and not @is_wakeup_pending()

  match @devices.suspend_next() {
    :moved => :step_again
    :refused(device) => @abort(:refused(device))
    :finished => {
      @phase = :asleep
      @ledger.slept()
      :sleep
    }
  }
}

fn Kernel.abort(edit self, cause: AbortCause) -> Next {
  proved require @phase is :freezing | :suspending
  proved require if cause is :not_frozen(task) {
    @tasks.has(task) and @tasks.activity(task) is :working
  }

  @phase = :backing_out(cause)
  @ledger.aborted(cause)
  :step_again
}

// The tasks thaw only once every device is back.
inline fn Kernel.resume_next(edit self) -> Next {
  proved require @phase is :waking(_) | :backing_out(_)

  if not @devices.resume_next() { @thaw() }
  :step_again
}

// Any wait to retry begins here, and each alarm whose window is open shares the wake.
inline fn Kernel.thaw(edit self) {
  proved require @phase is :waking(_) | :backing_out(_) and @devices.suspended.size == 0
  claim @phase is :awake and not @has_due_alarm() and delivers_ended_alarms(old self, self)
  claim has_fired(old self, self)
    == ((old @alarms).first_to_open() is some(first) and first.time <= @now)
  claim has_fired(old self, self)
    or identical(self, Kernel { ..old self, phase: :awake, retry: @retry })
  claim @ledger.last_waker == old @ledger.last_waker

  if @phase is :backing_out(cause) and cause is not :wakeup(_) { @retry = @new_retry(cause) }
  @phase = :awake

  // Testing this here shows the prover that `fire` isn't reached if no window is open.
  if @alarms.first_to_open() is some(first) and first.time <= @now {
    due = @alarms.take_due(@now, is_awake: true)
    @fire(due)
    prove every alarm: Alarm {
      if (old @alarms).entry(alarm) is some(entry)
          and (old @alarms).is_due(alarm, @now, is_awake: true) {
        has_posted(old self, self, entry.plan, entry.message)
      }
    }
  }
}
