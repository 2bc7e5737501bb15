// Times the kernel's calls on machines of several sizes.
import doze { Alarm, Claim, Kernel, Reason, Task }
import random
import ../drivers { Drivers }
import ../tests/willing_drivers { WillingDrivers }

const rounds = 2_000_000

fn machine(size: Size) -> Kernel<Int> {
  var kernel = Kernel<Int>.new()
  for n in 0..size {
    _ = (kernel.add_task("task {n}"), kernel.add_reason("reason {n}"))
  }

  for n in 0..4 { _ = kernel.add_device("device {n}") }
  kernel
}

fn nanoseconds_each(start: MonotonicTime) -> Text {
  "{((Clock.monotonic() - start).float_seconds() * 1e9 / F64(rounds)).to_fixed(0)} ns"
}

// Sleeps, wakes for a press, passes it to a second task and finishes it.
fn time_cycles(size: Size) -> Text {
  var kernel = machine(size)
  start = Clock.monotonic()
  for n in 0..rounds {
    while kernel.step() is not :sleep {}
    kernel.advance(1s)
    kernel.interrupt(Reason(0), Task(0), n, 1s)
    while kernel.step() is not :wait {}
    event = kernel.receive(Task(0)) else panic("the press was lost")
    kernel.send(Task(0), event.claim, Task(1), n)
    kernel.finish(Task(0))
    _ = kernel.receive(Task(1))
    kernel.advance(1ms)
    kernel.finish(Task(1))
  }

  nanoseconds_each(start)
}

// Every task holds a claim, and they replace them at random.
fn time_claims(size: Size) -> Text {
  var kernel = machine(size), rng = random.new(1), claims = List<Claim>()
  for n in 0..size {
    claims.push(kernel.hold(Task(n), Reason(n), 1s + rng.below(1000) * 1ms))
  }

  start = Clock.monotonic()
  for _ in 0..rounds {
    n = rng.below(size)
    kernel.release(Task(n), claims[n])
    claims[n] = kernel.hold(Task(n), Reason(n), 1s + rng.below(1000) * 1ms)
  }

  nanoseconds_each(start)
}

// Every task has an alarm pending, and they replace them at random.
fn time_alarms(size: Size) -> Text {
  var kernel = machine(size), rng = random.new(1), alarms = List<Alarm>()
  for n in 0..size {
    alarms.push(kernel.set_alarm(Task(n), Reason(n), n, 1s, 1s + rng.below(1000) * 1ms, 1h))
  }

  start = Clock.monotonic()
  for _ in 0..rounds {
    n = rng.below(size)
    _ = kernel.cancel_alarm(Task(n), alarms[n])
    alarms[n] = kernel.set_alarm(Task(n), Reason(n), n, 1s, 1s + rng.below(1000) * 1ms, 1h)
  }

  nanoseconds_each(start)
}

fn main() {
  with Drivers = WillingDrivers {} {
    for size in [10, 1000, 1_000_000] {
      Console.print("{size.with_commas()} tasks and reasons:")
      Console.print("  sleep, wake and handle a press: {time_cycles(size)}")
      Console.print("  release a claim and take another: {time_claims(size)}")
      Console.print("  cancel an alarm and set another: {time_alarms(size)}")
    }
  }
}
