// Who pays for the microseconds that don't split evenly among the active reasons.
import doze { Kernel, Reason, Task }
import ./rig { row }

const task = Task(0)
const names: List<Text> = ["a", "b", "c"]
const a = Reason(0)
const b = Reason(1)
const c = Reason(2)

fn machine() -> Kernel<Text> {
  var kernel = Kernel<Text>.new()
  _ = kernel.add_task("task")
  for name in names { _ = kernel.add_reason(name) }
  kernel
}

fn costs(kernel: Kernel<Text>) -> List<Duration> { names.map(name => row(kernel, name).cost()) }

test "ticks too small to split aren't lost" {
  var kernel = machine()
  for reason in [a, b] { _ = kernel.hold(task, reason, 1s) }
  for _ in 0..101 { kernel.advance(1us) }
  expect kernel.report().reasons.map(row => row.share) == [50us, 50us, 0s]
  expect kernel.report().other == 1us
}

test "a reason that's active for no time pays nothing of what others left over" {
  var kernel = machine()
  rounds = each(1, 100_000)
  for _ in 0..rounds {
    together = [kernel.hold(task, a, 1s), kernel.hold(task, b, 1s)]
    kernel.advance(1001us)
    for held in together { kernel.release(task, held) }
    alone = kernel.hold(task, c, 1s)
    kernel.advance(0s)
    kernel.release(task, alone)
  }

  expect costs(kernel) == [rounds * 500us, rounds * 500us, 0s]
  expect kernel.report().other == rounds * 1us
}

test "what's left over when a reason stops being active stays other time, however the clock moves" {
  var kernel = machine()
  tick = each(1001us, 1us)
  claims = [a, b, c].map(reason => kernel.hold(task, reason, 1s))
  while kernel.now < 1001us { kernel.advance(tick) }
  kernel.release(task, claims[2])
  while kernel.now < 2002us { kernel.advance(tick) }
  for held in claims[..2] { kernel.release(task, held) }
  expect costs(kernel) == [833us, 833us, 333us] and kernel.report().other == 3us
}

test "the same holds if the claims time out in one advance" {
  var kernel = machine()
  for (reason, timeout) in [(a, 2002us), (b, 2002us), (c, 1001us)] {
    _ = kernel.hold(task, reason, timeout)
  }

  kernel.advance(2002us)
  expect costs(kernel) == [833us, 833us, 333us] and kernel.report().other == 3us
}

test "a reason that joins others pays nothing of what they left over" {
  var kernel = machine()
  for reason in [a, b] { _ = kernel.hold(task, reason, 1s) }
  kernel.advance(1us)
  _ = kernel.hold(task, c, 1s)
  kernel.advance(2us)
  expect costs(kernel) == [0s, 0s, 0s] and kernel.report().other == 3us
}

test "what's left over is still carried when an active reason only gains or loses a claim" {
  var kernel = machine()
  for reason in [a, b] { _ = kernel.hold(task, reason, 1s) }
  kernel.advance(1us)
  kernel.release(task, kernel.hold(task, a, 1s))
  kernel.advance(1us)
  expect costs(kernel) == [1us, 1us, 0s] and kernel.report().other == 0s
}
