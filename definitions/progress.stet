// Terms for the claims that a machine with nothing to do reaches sleep.

part of doze

// No task is running, and none has an event. Claims may still be held.
pub spec fn Kernel.is_left_alone(self) -> Bool { @tasks.busy == 0 and @tasks.unhandled == 0 }

// The most steps that a machine takes to reach sleep if it's left alone and no driver refuses. A
// step that says to wait counts as one, if the wait lasts until `next_deadline`.
pub spec fn Kernel.steps_to_sleep(self) -> Int {
  descent = @devices.all_moves() + 3
  from_awake = descent + @claims.held
  way_back = @devices.suspended.size + 2  // This allows for the delay before a retry.
  match @phase {
    :awake => from_awake + Int(@delay_end() is not none)
    :freezing | :suspending if @is_wakeup_pending() => 1 + way_back + from_awake
    :freezing => descent - 1
    :suspending => @devices.moves_left() + 1
    :asleep => 0
    :waking(_) | :backing_out(_) => way_back + from_awake
  }
}

// Every claim will have timed out by `time`, and the delay before a retry will be over. No alarm
// will have opened by then, or be too near for a sleep to pay, apart from those that are held back.
pub spec fn Kernel.is_free_by(self, time: Duration) -> Bool {
  @now <= time
    and (if @alarms.first_to_open() is some(first) { time < first.time })
    and (if @last_time_to_sleep() is some(last) { time <= last })
    and (every claim: Claim {
      if @deadline(claim) is some(deadline) { deadline <= time }
    })
    and (if @delay_end() is some(end) { end <= time })
    and if @phase is :backing_out(:not_frozen(_) | :refused(_)) {
      @now + @settings.retry_delay <= time
    }
}

// Time has passed with no alarm firing. The machine is no further from sleep, and is nearer if a
// claim or the delay has run out.
spec fn drifts_toward_sleep<M: Owned>(before: Kernel<M>, after: Kernel<M>) -> Bool {
  identical(after.tasks, before.tasks)
    and after.steps_to_sleep() <= before.steps_to_sleep()
    and (if after.phase is :awake
        and sooner(before.claims.next_deadline(), before.delay_end()) is some(time)
        and time <= after.now {
          after.steps_to_sleep() < before.steps_to_sleep()
        })
    and every time: Duration {
      if after.phase is :awake and before.is_free_by(time) and after.now <= time {
        after.is_free_by(time)
      }
    }
}
