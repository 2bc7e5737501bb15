// What the kernel needs from a board's device drivers.

pub module

import ./kernel/ids

pub type Device = ids.Device

// Every device goes through one stage before any device begins the next.
pub type Stage = quiesce | save_state | power_off

pub type Answer =
  | suspended  // The device is owed a `resume` for this stage.
  | skipped    // Nothing changed, as when the device was off already or has to stay on.
  | refused    // Nothing changed, and the machine mustn't sleep yet.

pub port Drivers {
  suspend(device: Device, stage: Stage) -> Answer

  // Undoes one stage. The kernel has nothing to fall back on, so this can't be refused.
  resume(device: Device, stage: Stage)
}
