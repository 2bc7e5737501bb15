// A small player for the tests to drive.
import doze { Kernel, Reason, Task }

pub const input = Task(0)
pub const decoder = Task(1)
pub const scanner = Task(2)

pub const button = Reason(0)
pub const refill = Reason(1)

pub fn player() -> Kernel<Text> {
  var kernel = Kernel<Text>.new()
  for name in ["input", "decoder", "scanner"] { _ = kernel.add_task(name) }
  for name in ["button", "refill"] { _ = kernel.add_reason(name) }
  kernel
}
