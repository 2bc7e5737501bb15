// This file is only here for its proofs, which state the rules as a caller sees them.
import ./doze { Claim, Kernel, Task }
import ./drivers { Drivers }
import ./kernel/ledger { Ledger }

// The machine is never asleep while a claim is held or a wake event is unhandled.
pub proof fn asleep_means_unneeded(kernel: Kernel<Int>, claim: Claim, task: Task) {
  require kernel.phase is :asleep
  claim not kernel.is_held(claim)
  claim kernel.waiting(task).size == 0 and not kernel.is_handling(task)
}

// A player with nothing to do does sleep, from any phase and whatever claims have been forgotten,
// unless a driver refuses. It's asleep as soon as the last claim and the delay before a retry end.
pub fn idle_until_asleep(edit kernel: Kernel<Int>) uses Drivers {
  proved require kernel.is_left_alone()
  claim terminates

  // Each of these adds to a count, which could overflow.
  claim never panics except [Ledger.claim_timed_out, Ledger.slept, Ledger.aborted]
  claim kernel.phase is :asleep or Drivers.suspend returned :refused
  claim every time: Duration {
    if (old kernel).is_free_by(time) { kernel.now <= time }
  }

  loop {
    // Nothing new turns up for the machine to do,
    invariant kernel.is_left_alone() and not Drivers.suspend returned :refused

    // and the time by which it's free never moves later.
    invariant every time: Duration {
      if (old kernel).is_free_by(time) { kernel.is_free_by(time) }
    }

    decreases kernel.steps_to_sleep()

    was_suspending = kernel.phase is :suspending
    match kernel.step() {
      :step_again => if was_suspending and kernel.phase is :backing_out(:refused(_)) { return }
      :wait => wait_for_deadline(edit kernel)
      :sleep => return
    }
  }
}

fn wait_for_deadline(edit kernel: Kernel<Int>) {
  proved require kernel.phase is :awake and kernel.is_left_alone()
  proved require kernel.next_deadline() is not none
  claim terminates
  claim kernel.is_left_alone() and kernel.steps_to_sleep() < (old kernel).steps_to_sleep()
  claim every time: Duration {
    if (old kernel).is_free_by(time) { kernel.is_free_by(time) }
  }

  if kernel.next_deadline() is some(time) and time >= kernel.now {
    kernel.advance(time - kernel.now)
  }
}
