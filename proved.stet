// This file is only here for its proofs, which state the rules as a caller sees them.
import ./doze { Claim, Kernel, Task }

// The machine is never asleep while a claim is held or a wake event is unhandled.
pub proof fn asleep_means_unneeded(kernel: Kernel<Int>, claim: Claim, task: Task) {
  require kernel.phase is :asleep
  claim not kernel.is_held(claim)
  claim kernel.waiting(task).size == 0 and not kernel.is_handling(task)
}
