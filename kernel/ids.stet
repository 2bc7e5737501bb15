// A kernel numbers its tasks, its devices and its reasons from 0, in the order they were added.

pub type Task = distinct u32
pub type Device = distinct u32
pub type Reason = distinct u32

// Alarms are numbered in the order they were set, and a number is never used again.
pub type Alarm = distinct Int

// Says which of them stopped an attempt to sleep.
pub type AbortCause = wakeup(Reason) | not_frozen(Task) | refused(Device)
