// Where the time awake went.

import ./ids { AbortCause }
import ./ledger { ReasonCost }

// All the aborted attempts that had one cause. `culprit` names its reason, task or device. The cost
// covers going down, backing out, and waiting to try again with nothing else to do.
pub data AbortCost { cause: AbortCause, culprit: Text, count: Int, cost: Duration }

// `asleep`, `other` and the costs add up to `elapsed`. Each list has its costliest row first.
pub data Report {
  elapsed: Duration,
  asleep: Duration,
  sleeps: Int,
  reasons: List<ReasonCost>,
  aborts: List<AbortCost>,
  other: Duration,  // Such as the first descent to sleep, or an attempt that hasn't ended
}
