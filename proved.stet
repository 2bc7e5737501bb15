// This file is only here for its proofs, which state the rules as a caller sees them.
import ./doze { Alarm, Claim, Kernel, Task, has_fired }
import ./drivers { Drivers }
import ./kernel/claims { Claims }
import ./kernel/ledger { Ledger }
import ./kernel/task_table { TaskTable }

// The machine is never asleep while a claim is held or a wake event is unhandled.
pub proof fn asleep_means_unneeded(kernel: Kernel<Int>, claim: Claim, task: Task) {
  require kernel.phase is :asleep
  claim not kernel.is_held(claim)
  claim kernel.waiting(task).size == 0 and not kernel.is_handling(task)
}

// Nor is it ever asleep after an alarm's wake time, or after its window has closed, unless that
// alarm's task has a stop on it.
pub proof fn never_oversleeps(kernel: Kernel<Int>, alarm: Alarm) {
  claim if kernel.wakes_at(alarm) is some(time) { kernel.now <= time }
  claim if kernel.closes_at(alarm) is some(latest) { kernel.now <= latest }
}

// A kernel whose alarms are all over or held back meets the second condition of
// `idle_until_asleep`.
pub proof fn free_without_alarms(kernel: Kernel<Int>) {
  require every alarm: Alarm { kernel.closes_at(alarm) is none }
  claim kernel.is_free_by(Duration.from_seconds(Int.max_value()))
}

// A player with nothing to do does sleep, from any phase and whatever claims have been forgotten,
// unless a driver refuses or an alarm comes first. `time` can be any that it's free by, so it's
// asleep as soon as the last claim and the delay before a retry end.
pub fn idle_until_asleep(edit kernel: Kernel<Int>, time: ProofOnly<Duration>) uses Drivers {
  proved require kernel.is_left_alone() and kernel.is_free_by(time)
  claim terminates

  claim not has_fired(old kernel, kernel)

  // Each of these adds to a count, which could overflow. All but the first three are for firing an
  // alarm, which this loop never does, but `advance` can't claim that of just some of its calls.
  claim never panics except [
    Ledger.claim_timed_out,
    Ledger.slept,
    Ledger.aborted,
    Ledger.alarm_fired,
    Kernel.count_wakeup,
    Ledger.woke,
    Ledger.claim_began,
    Ledger.add_use,
    Ledger.event_posted,
    Claims.begin,
    TaskTable.post,
  ]

  claim kernel.phase is :asleep or Drivers.suspend returned :refused
  claim kernel.now <= time

  loop {
    // Nothing new turns up for the machine to do,
    invariant kernel.is_left_alone() and not Drivers.suspend returned :refused

    // not even an alarm,
    invariant not has_fired(old kernel, kernel)

    // and the time by which it's free never moves later.
    invariant kernel.is_free_by(time)
    decreases kernel.steps_to_sleep()

    was_suspending = kernel.phase is :suspending
    match kernel.step() {
      :step_again => if was_suspending and kernel.phase is :backing_out(:refused(_)) { return }
      :wait => wait_for_deadline(edit kernel, time)
      :sleep => return
    }
  }
}

fn wait_for_deadline(edit kernel: Kernel<Int>, time: ProofOnly<Duration>) {
  proved require kernel.phase is :awake and kernel.is_left_alone() and kernel.is_free_by(time)
  proved require kernel.next_deadline() is some(next) and next <= time
  claim terminates
  claim not has_fired(old kernel, kernel)
  claim kernel.is_left_alone() and kernel.steps_to_sleep() < (old kernel).steps_to_sleep()
  claim kernel.is_free_by(time)

  if kernel.next_deadline() is some(next) and next >= kernel.now {
    kernel.advance(next - kernel.now)
  }
}
