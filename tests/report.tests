import doze { AbortCost, Kernel, ReasonCost }
import ../drivers { Drivers }
import ./rig {
  StrictDrivers, ages, button, decoder, flash, input, player, player_without_devices, refill, row,
  scanner, settle,
}

with Drivers = StrictDrivers {}

// Takes some steps of 1 ms each.
fn crawl(edit kernel: Kernel<Text>, steps: Int) {
  for _ in 0..steps {
    _ = kernel.step()
    kernel.advance(1ms)
  }
}

test "claims that overlap split the time, and a forgotten one shows as a timeout" {
  var kernel = player()
  held = kernel.hold(decoder, refill, 1s)
  kernel.advance(10ms)
  _ = kernel.hold(input, button, 100ms)
  kernel.advance(20ms)
  kernel.release(decoder, held)
  kernel.advance(1s)
  expect kernel.report().reasons == [
    ReasonCost { name: "button", claims: 1, timeouts: 1, active: 100ms, share: 90ms },
    ReasonCost { name: "refill", claims: 1, active: 30ms, share: 20ms },
  ]

  expect kernel.report().other == 920ms
}

test "each reason that's added is charged in its own row" {
  var kernel = player()
  for name, timeout in Map.of_pairs([("backlight", 30ms), ("alarm", 20ms)]) {
    _ = kernel.hold(input, kernel.add_reason(name), timeout)
    kernel.advance(timeout)
  }

  expect kernel.report().reasons.map(found => (found.name, found.cost()))
    == [("backlight", 30ms), ("alarm", 20ms), ("button", 0s), ("refill", 0s)]
}

test "an event for a stopped task goes on costing its reason" {
  var kernel = player()
  kernel.stop(input, :debugger)
  kernel.interrupt(button, input, "press", 1ms)
  kernel.advance(1h)
  expect kernel.report().reasons[0].name == "button" and kernel.report().reasons[0].cost() == 1h
}

test "whatever wakes the player pays for waking it and for putting it back" {
  var kernel = player()
  expect settle(edit kernel) == :sleep
  kernel.advance(5s)
  kernel.interrupt(refill, decoder, "low", 1s)
  crawl(edit kernel, 6)
  expect settle(edit kernel) == :wait and kernel.receive(decoder) is not none
  kernel.advance(30ms)
  kernel.finish(decoder)
  crawl(edit kernel, 8)
  expect kernel.step() == :sleep

  report = kernel.report()
  expect report.asleep == 5s and report.sleeps == 2 and report.other == 0s
  expect report.reasons[0].wakes == 1
  expect report.reasons[0].share == 30ms and report.reasons[0].transitions == 14ms
}

test "a reason that's costly only in its wakes still comes first, and each wake is counted" {
  var kernel = player()
  _ = kernel.hold(input, button, 10ms)
  kernel.advance(10ms)
  for _ in 0..3 {
    expect settle(edit kernel) == :sleep
    kernel.interrupt(refill, decoder, "low", 1s)
    crawl(edit kernel, 6)
    expect settle(edit kernel) == :wait and kernel.receive(decoder) is not none
    kernel.finish(decoder)
  }

  expect kernel.report().reasons == [
    ReasonCost { name: "refill", claims: 3, events: 3, wakes: 3, active: 18ms, transitions: 18ms },
    ReasonCost { name: "button", claims: 1, timeouts: 1, active: 10ms, share: 10ms },
  ]
}

test "an abort pays for going down, for backing out and for the wait to try again" {
  var kernel = player()
  crawl(edit kernel, 4)
  kernel.interrupt(button, input, "press", 1s)
  crawl(edit kernel, 3)
  expect settle(edit kernel) == :wait and kernel.receive(input) is not none
  kernel.finish(input)

  Drivers.suspend.answer_next(:refused)
  expect settle(edit kernel) == :wait
  _ = kernel.hold(decoder, refill, 200ms)
  kernel.advance(500ms)

  expect kernel.begin_work(scanner)
  expect settle(edit kernel) == :wait
  kernel.advance(100ms)
  expect settle(edit kernel) == :wait
  (is_done, cost) = each((true, 600ms), (false, 1100ms))
  if is_done { kernel.end_work(scanner) }
  kernel.advance(1s)
  expect kernel.report().aborts == [
    AbortCost { cause: :not_frozen(scanner), culprit: "scanner", count: 1, cost },
    AbortCost { cause: :refused(flash), culprit: "flash", count: 1, cost: 300ms },
    AbortCost { cause: :wakeup(button), culprit: "button", count: 1, cost: 7ms },
  ]
}

test "a frozen task's claim times out, and the race that it caused pays for that time" {
  var kernel = player_without_devices()
  expect kernel.begin_work(input) and settle(edit kernel) == :wait
  kernel.advance(10ms)
  held = kernel.hold(input, button, 20ms)
  kernel.end_work(input)
  expect kernel.release(input, held) fails :task_frozen
  kernel.advance(20ms)
  expect not kernel.is_held(held)
  expect kernel.step() == :step_again and kernel.phase == :backing_out(:wakeup(button))
  expect settle(edit kernel) == :sleep and kernel.now == 30ms
  expect row(kernel, "button")
    == ReasonCost { name: "button", claims: 1, timeouts: 1, active: 20ms }
  expect kernel.report().aborts == [
    AbortCost { cause: :wakeup(button), culprit: "button", count: 1, cost: 20ms },
    AbortCost { cause: :not_frozen(input), culprit: "input", count: 0, cost: 10ms },
  ]
}

test "the longest timeout and the longest wait don't overflow" {
  var kernel = player()
  kernel.advance(1s)
  held = kernel.hold(decoder, refill, ages)
  kernel.advance(ages / 2)
  expect kernel.is_held(held) and settle(edit kernel) == :wait
  kernel.advance(ages)
  expect settle(edit kernel) == :sleep
  expect kernel.report().reasons[0].cost() == ages - 1s
}

test "once the clock has stopped, a new claim ends at the next advance" {
  var kernel = player()
  kernel.advance(ages)
  held = kernel.hold(decoder, refill, 1h)
  expect settle(edit kernel) == :wait and kernel.next_deadline() == ages
  kernel.advance(0s)
  expect not kernel.is_held(held) and settle(edit kernel) == :sleep
  expect kernel.report().elapsed == ages and kernel.report().other == ages
}
