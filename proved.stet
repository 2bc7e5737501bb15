// This file is only here for its proofs, which state the rules as a caller sees them.
import ./doze { Alarm, Claim, Kernel, Next, Task, has_fired }
import ./drivers { Drivers }
import ./kernel/ledger { Ledger }

// The machine is never asleep while a claim is held or a wake event is unhandled.
pub proof fn asleep_means_unneeded(kernel: Kernel<Int>, claim: Claim, task: Task) {
  require kernel.phase is :asleep
  claim not kernel.is_held(claim)
  claim kernel.waiting(task).size == 0 and not kernel.is_handling(task)
}

// Nor is it ever asleep after an alarm's wake time, or after its window has closed, unless that
// alarm's task has a stop on it.
pub proof fn never_oversleeps(kernel: Kernel<Int>, alarm: Alarm) {
  claim if kernel.wakes_at(alarm) is some(time) { kernel.now <= time }
  claim if kernel.closes_at(alarm) is some(latest) { kernel.now <= latest }
}

// A kernel whose alarms are all over or held back meets the second condition of
// `idle_until_asleep`.
pub proof fn free_without_alarms(kernel: Kernel<Int>) {
  require every alarm: Alarm { kernel.closes_at(alarm) is none }
  claim kernel.is_free_by(Duration.from_seconds(Int.max_value()))
}

// A player with nothing to do does sleep, from any phase and whatever claims have been forgotten,
// unless a driver refuses or an alarm comes first. `time` can be any that it's free by, so it's
// asleep as soon as the last claim and the delay before a retry end.
pub fn idle_until_asleep(edit kernel: Kernel<Int>, time: ProofOnly<Duration>) uses Drivers {
  proved require kernel.is_left_alone() and kernel.is_free_by(time)
  claim terminates

  claim not has_fired(old kernel, kernel)

  // Each of these adds to a count, which could overflow.
  claim never panics except [Ledger.claim_timed_out, Ledger.slept, Ledger.aborted]
  claim kernel.phase is :asleep or Drivers.suspend returned :refused
  claim kernel.now <= time

  loop {
    // Nothing new turns up for the machine to do,
    invariant kernel.is_left_alone() and not Drivers.suspend returned :refused

    // not even an alarm,
    invariant not has_fired(old kernel, kernel)

    // and the time by which it's free never moves later.
    invariant kernel.is_free_by(time)
    decreases kernel.steps_to_sleep()

    was_suspending = kernel.phase is :suspending
    match step_while_free(edit kernel, time) {
      :step_again => if was_suspending and kernel.phase is :backing_out(:refused(_)) { return }
      :wait => wait_for_deadline(edit kernel, time)
      :sleep => return
    }
  }
}

// This and the wait below are where the prover sees that no alarm is due, and so that nothing which
// only firing uses can panic.
fn step_while_free(edit kernel: Kernel<Int>, time: ProofOnly<Duration>) -> Next uses Drivers {
  proved require kernel.is_left_alone() and kernel.is_free_by(time)
  claim never panics except [Ledger.slept, Ledger.aborted]
  claim not has_fired(old kernel, kernel) and kernel.is_left_alone()
  claim (Drivers.suspend returned :refused)
    == ((old kernel).phase is :suspending and kernel.phase is :backing_out(:refused(_)))
  claim if Drivers.suspend returned :refused {
    result is :step_again and kernel.now <= time
  } else {
    kernel.is_free_by(time)
  }

  claim match result {
    :step_again =>
      Drivers.suspend returned :refused or kernel.steps_to_sleep() < (old kernel).steps_to_sleep()
    :wait => identical(kernel, old kernel)
      and kernel.phase is :awake
      and kernel.next_deadline() is some(next)
      and next <= time
    :sleep => kernel.phase is :asleep
  }

  kernel.step()
}

fn wait_for_deadline(edit kernel: Kernel<Int>, time: ProofOnly<Duration>) {
  proved require kernel.phase is :awake and kernel.is_left_alone() and kernel.is_free_by(time)
  proved require kernel.next_deadline() is some(next) and next <= time
  claim terminates
  claim never panics except [Ledger.claim_timed_out]
  claim not has_fired(old kernel, kernel)
  claim kernel.is_left_alone() and kernel.steps_to_sleep() < (old kernel).steps_to_sleep()
  claim kernel.is_free_by(time)

  if kernel.next_deadline() is some(next) and next >= kernel.now {
    kernel.advance(next - kernel.now)
  }
}
