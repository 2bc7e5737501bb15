import doze { Kernel }
import ../drivers { Drivers }
import ./rig {
  StrictDrivers, bus, button, decoder, flash, input, player, player_without_devices, refill,
  scanner, settle,
}

with Drivers = StrictDrivers {}

// One step starts the attempt, one sees that the tasks are frozen, six call drivers and one
// commits.
const steps_to_sleep = 9

test "an idle player sleeps, and a button wakes it" {
  var kernel = player()
  for _ in 1..steps_to_sleep { expect kernel.step() == :step_again }
  expect kernel.step() == :sleep
  expect Drivers.down.size == 6 and kernel.state(input) == :frozen
  expect kernel.hold(decoder, refill, 1s) fails :task_frozen
  expect kernel.add_device("screen") fails :not_awake

  kernel.interrupt(button, input, "press", 1s)
  expect kernel.phase == :waking(button) and kernel.receive(input) is none
  expect settle(edit kernel) == :wait
  expect Drivers.down.is_empty() and kernel.receive(input)?.message == "press"
}

test "a claim keeps the player awake until it times out" {
  var kernel = player()
  _ = kernel.hold(decoder, refill, 10ms)
  kernel.advance(10ms - 1us)
  expect settle(edit kernel) == :wait and kernel.next_deadline() == 10ms
  kernel.advance(1us)
  expect settle(edit kernel) == :sleep
}

test "an unhandled event keeps the player awake after its claim has timed out" {
  var kernel = player()
  kernel.interrupt(button, input, "press", 1ms)
  kernel.advance(1h)
  expect settle(edit kernel) == :wait
  expect kernel.receive(input) is not none
  expect settle(edit kernel) == :wait and kernel.phase == :awake
  kernel.finish(input)
  expect settle(edit kernel) == :sleep
}

test "a press at any point of an attempt aborts it, and isn't lost" {
  var kernel = player()
  steps = each(1..steps_to_sleep)
  for _ in 0..steps { _ = kernel.step() }
  kernel.interrupt(button, input, "press", 1s)
  expect kernel.step() == :step_again and kernel.phase == :backing_out(:wakeup(button))
  expect settle(edit kernel) == :wait
  expect Drivers.suspend.calls.size == max(steps - 2, 0) and Drivers.down.is_empty()
  expect kernel.receive(input)?.message == "press"

  // The press was the only obstacle, so the next attempt needn't wait.
  kernel.finish(input)
  expect settle(edit kernel) == :sleep
}

test "a claim that comes and goes between two checks still aborts the attempt" {
  var kernel = player()
  expect kernel.begin_work(scanner)
  expect settle(edit kernel) == :wait and kernel.phase == :freezing
  kernel.release(scanner, kernel.hold(scanner, refill, 1s))
  kernel.end_work(scanner)
  _ = kernel.step()
  expect kernel.phase == :backing_out(:wakeup(refill))
}

test "devices stay up until a running task reaches its safe point" {
  var kernel = player()
  expect kernel.begin_work(scanner)
  expect settle(edit kernel) == :wait
  expect kernel.state(scanner) == :running and kernel.state(decoder) == :frozen
  expect Drivers.suspend never called
  kernel.end_work(scanner)
  expect not kernel.begin_work(scanner)
  expect settle(edit kernel) == :sleep
}

test "the next deadline is the earlier of a claim's timeout and the retry" {
  var kernel = player()
  Drivers.suspend.answer_next(:refused)
  expect settle(edit kernel) == :wait and kernel.next_deadline() == 500ms
  (timeout, first, second) = each((200ms, 200ms, 500ms), (800ms, 500ms, 800ms))
  _ = kernel.hold(decoder, refill, timeout)
  expect kernel.next_deadline() == first
  kernel.advance(first)
  expect settle(edit kernel) == :wait and kernel.next_deadline() == second
  kernel.advance(second - first)
  expect kernel.next_deadline() is none and settle(edit kernel) == :sleep
}

test "a device can't be added on the way down or back up, where it would miss a stage" {
  var kernel = player()
  for _ in 0..each(1..=steps_to_sleep) {
    _ = kernel.step()
    expect kernel.add_device("screen") fails :not_awake
  }

  kernel.interrupt(button, input, "press", 1s)
  while kernel.phase != :awake {
    expect kernel.add_device("screen") fails :not_awake
    _ = kernel.step()
  }

  screen = kernel.add_device("screen")
  expect kernel.receive(input) is not none
  kernel.finish(input)
  expect settle(edit kernel) == :sleep
  expect Drivers.down.count(((device, _)) => device == screen) == 3
}

test "a device that refuses aborts the attempt, and isn't resumed" {
  var kernel = player()
  for _ in 0..5 { _ = kernel.step() }
  Drivers.suspend.answer_next(:refused)
  expect kernel.step() == :step_again and kernel.phase == :backing_out(:refused(bus))
  expect settle(edit kernel) == :wait
  expect Drivers.resume.calls.map(call => (call.args.device, call.args.stage))
    == [(flash, :save_state), (bus, :quiesce), (flash, :quiesce)]
}

test "a stopped task is still stopped after an abort or a sleep" {
  var kernel = player()
  kernel.stop(scanner, :job_control)
  for _ in 0..each(1..=steps_to_sleep) { _ = kernel.step() }
  kernel.interrupt(button, input, "press", 1s)
  expect settle(edit kernel) == :wait
  expect kernel.state(scanner) == :stopped and kernel.state(decoder) == :ready
}

test "lifting a stop doesn't thaw a task, and thawing doesn't lift a new stop" {
  var kernel = player()
  kernel.stop(scanner, :debugger)
  expect settle(edit kernel) == :sleep
  kernel.lift_stop(scanner, :debugger)
  kernel.stop(decoder, :debugger)
  expect kernel.state(scanner) == :frozen
  kernel.interrupt(button, input, "press", 1s)
  expect settle(edit kernel) == :wait
  expect kernel.state(scanner) == :ready and kernel.state(decoder) == :stopped
}

test "stops for the same reason don't nest" {
  var kernel = player_without_devices()
  _ = kernel.hold(decoder, refill, 1s)
  for _ in 0..2 {
    kernel.stop(input, :debugger)
    expect settle(edit kernel) == :wait
  }

  kernel.lift_stop(input, :debugger)
  expect settle(edit kernel) == :wait and kernel.state(input) == :ready
}

// If a step visited each task, each reason or each claim's slot, this would take a hundred billion
// visits and run out of time. test/constant_time.stet measures it.
test "going to sleep takes no longer on a huge machine" {
  var kernel = Kernel<Text>.new()
  for _ in 0..400_000 {
    _ = kernel.hold(kernel.add_task("task"), kernel.add_reason("reason"), 1ms)
  }

  kernel.advance(1ms)
  for _ in 0..200_000 {
    expect settle(edit kernel) == :sleep
    kernel.interrupt(button, input, "press", 1s)
    expect settle(edit kernel) == :wait and kernel.receive(input) is not none
    kernel.finish(input)
  }
}
