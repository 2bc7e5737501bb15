import doze { AbortCost, ReasonCost, Settings, StopReason }
import ../drivers { Drivers }
import ./rig {
  StrictDrivers, ages, bus, button, decoder, drain, flash, input, player, player_without_devices,
  refill, row, scanner, settle,
}

with Drivers = StrictDrivers {}

test "a sleeping player wakes when an alarm's window closes" {
  var kernel = player()
  _ = kernel.set_alarm(decoder, refill, "low", 200ms, 6s, 8s)
  expect settle(edit kernel) == :sleep and kernel.next_deadline() == 8s
  kernel.advance(7999ms)
  expect kernel.step() == :sleep
  kernel.advance(1ms)
  expect kernel.phase == :waking(refill) and settle(edit kernel) == :wait

  event = kernel.receive(decoder) else panic("the alarm was lost")
  expect event.message == "low" and kernel.deadline(event.claim) == 8200ms
  kernel.finish(decoder)
  expect settle(edit kernel) == :sleep and kernel.next_deadline() is none
  expect row(kernel, "refill")
    == ReasonCost { name: "refill", claims: 1, events: 1, wakes: 1, alarms: 1 }
}

test "an alarm fires at its own instant when the clock is moved past it" {
  var kernel = player()
  _ = kernel.set_alarm(decoder, refill, "low", 200ms, 6s, 8s)
  expect settle(edit kernel) == :sleep
  kernel.advance(9s)
  expect kernel.report().asleep == 8s and row(kernel, "refill").transitions == 1s
  expect row(kernel, "refill").timeouts == 1 and kernel.unhandled_events(decoder) == 1
}

test "alarms whose windows are open share the wake of a press" {
  var kernel = player()
  gauge = kernel.add_reason("gauge")
  _ = kernel.set_alarm(input, gauge, "gauge", 200ms, 5s, 20s)
  _ = kernel.set_alarm(input, refill, "refill", 200ms, 6s, 8s)
  _ = kernel.set_alarm(input, kernel.add_reason("save"), "save", 200ms, 9s, 30s)
  expect settle(edit kernel) == :sleep
  kernel.advance(7s)
  kernel.interrupt(button, input, "press", 200ms)
  expect settle(edit kernel) == :wait and drain(edit kernel, input) == ["press", "refill", "gauge"]
  expect settle(edit kernel) == :sleep and kernel.next_deadline() == 30s

  rows = ["button", "refill", "gauge", "save"].map(name => row(kernel, name))
  expect rows.map(found => (found.wakes, found.alarms, found.alarms_awake))
    == [(1, 0, 0), (0, 1, 1), (0, 1, 1), (0, 0, 0)]
}

test "an alarm that closes during an attempt aborts it" {
  var kernel = player()
  _ = kernel.set_alarm(decoder, refill, "low", 200ms, 100ms, 100ms)
  for _ in 0..4 { _ = kernel.step() }
  kernel.advance(100ms)
  expect kernel.step() == :step_again and kernel.phase == :backing_out(:wakeup(refill))
  expect settle(edit kernel) == :wait and drain(edit kernel, decoder) == ["low"]
  expect Drivers.resume.calls.map(call => (call.args.device, call.args.stage))
    == [(bus, :quiesce), (flash, :quiesce)]
  expect kernel.report().aborts
    == [AbortCost { cause: :wakeup(refill), culprit: "refill", count: 1, cost: 100ms }]
}

test "an alarm that only opens during an attempt lets it go on" {
  var kernel = player()
  _ = kernel.set_alarm(decoder, refill, "low", 200ms, 60ms, 5s)
  for _ in 0..4 { _ = kernel.step() }
  kernel.advance(100ms)
  expect settle(edit kernel) == :sleep and kernel.next_deadline() == 5s
}

test "only its own task can cancel an alarm, and only while it's pending" {
  var kernel = player()
  expect kernel.set_alarm(decoder, refill, "never", 200ms, 5s, 4s) fails :empty_window
  first = kernel.set_alarm(decoder, refill, "first", 200ms, 4s, 5s)
  expect kernel.cancel_alarm(input, first) fails :not_setter
  expect kernel.cancel_alarm(decoder, first)
  second = kernel.set_alarm(decoder, refill, "second", 200ms, 0s, 5s)
  expect kernel.unhandled_events(decoder) == 1
  expect not kernel.cancel_alarm(each(decoder, input), each(first, second))
  kernel.advance(10s)
  expect drain(edit kernel, decoder) == ["second"]
}

test "a task that's frozen or stopped can neither set nor cancel" {
  var kernel = player()
  alarm = kernel.set_alarm(decoder, refill, "low", 200ms, 6s, 8s)
  expect settle(edit kernel) == :sleep
  expect kernel.set_alarm(decoder, refill, "more", 200ms, 1s, 2s) fails :task_frozen
  expect kernel.cancel_alarm(decoder, alarm) fails :task_frozen
  kernel.stop(decoder, :debugger)
  expect kernel.set_alarm(decoder, refill, "more", 200ms, 1s, 2s) fails :task_stopped
  expect kernel.cancel_alarm(decoder, alarm) fails :task_stopped
}

test "setting and canceling don't abort an attempt, unless the alarm is already late" {
  var kernel = player()
  expect kernel.begin_work(scanner) and settle(edit kernel) == :wait
  open = kernel.set_alarm(scanner, refill, "open", 200ms, 0s, 70ms)
  expect kernel.step() == :wait and kernel.next_deadline() == 70ms
  expect kernel.cancel_alarm(scanner, open)
  expect kernel.step() == :wait and kernel.next_deadline() == 100ms

  _ = kernel.set_alarm(scanner, refill, "late", 200ms, -2s, each(-1s, 0s))
  expect kernel.step() == :step_again and kernel.phase == :backing_out(:wakeup(refill))
}

test "an alarm at the end of the clock still fires, once" {
  var kernel = player()
  _ = kernel.set_alarm(decoder, refill, "last", ages, each(-ages, ages), ages)
  _ = settle(edit kernel)
  for _ in 0..2 { kernel.advance(ages) }
  expect settle(edit kernel) == :wait and drain(edit kernel, decoder) == ["last"]
  expect settle(edit kernel) == :sleep and kernel.next_deadline() is none
}

test "an alarm is held back until its task's last stop is lifted" {
  var kernel = player()
  _ = kernel.set_alarm(scanner, refill, "upload", 200ms, 1s, 2s)
  for reason in StopReason.all { kernel.stop(scanner, reason) }
  expect settle(edit kernel) == :sleep and kernel.next_deadline() is none
  kernel.advance(10s)

  order = each([StopReason.job_control, :debugger], [StopReason.debugger, :job_control])
  kernel.lift_stop(scanner, order[0])
  expect kernel.step() == :sleep and kernel.next_deadline() is none
  kernel.lift_stop(scanner, order[1])
  expect kernel.phase == :waking(refill) and settle(edit kernel) == :wait
  expect kernel.receive(scanner) is some(event) and kernel.deadline(event.claim) == 10200ms
}

test "a stop that hasn't taken effect holds back even an alarm that's set after it" {
  var kernel = player()
  expect kernel.begin_work(scanner)
  kernel.stop(scanner, :debugger)
  _ = kernel.set_alarm(scanner, refill, "scan", 200ms, 0s, 10ms)
  expect kernel.unhandled_events(scanner) == 0 and kernel.next_deadline() is none
  kernel.end_work(scanner)
  expect settle(edit kernel) == :sleep
}

test "lifting a stop doesn't wake the player for an alarm that's open but not overdue" {
  var kernel = player()
  _ = kernel.set_alarm(scanner, refill, "scan", 200ms, 1s, 5s)
  kernel.stop(scanner, :debugger)
  expect settle(edit kernel) == :sleep
  kernel.advance(2s)
  kernel.lift_stop(scanner, :debugger)
  expect kernel.step() == :sleep and kernel.next_deadline() == 5s
}

test "of two alarms that close together in sleep, the first has the wake and neither was awake" {
  var kernel = player()
  _ = kernel.set_alarm(decoder, refill, "low", 200ms, 2s, 2s)
  _ = kernel.set_alarm(input, button, "repeat", 200ms, 1s, 2s)
  expect settle(edit kernel) == :sleep
  kernel.advance(2s)
  rows = ["refill", "button"].map(name => row(kernel, name))
  expect rows.map(found => (found.wakes, found.alarms, found.alarms_awake))
    == [(1, 1, 0), (0, 1, 0)]
}

test "of two alarms that fire together during an attempt, the last is blamed for the race" {
  var kernel = player_without_devices()
  _ = kernel.set_alarm(input, button, "repeat", 200ms, 60ms, 60ms)
  _ = kernel.set_alarm(decoder, refill, "low", 200ms, 60ms, 60ms)
  expect kernel.step() == :step_again and kernel.phase == :freezing
  kernel.advance(60ms)
  expect kernel.step() == :step_again and kernel.phase == :backing_out(:wakeup(refill))
  expect kernel.unhandled_events(input) == 1 and kernel.unhandled_events(decoder) == 1
  expect kernel.report().aborts
    == [AbortCost { cause: :wakeup(refill), culprit: "refill", count: 1, cost: 60ms }]
}

test "readings that may come early share the wakes of the refills" {
  (slack, wakes, shared_readings) = each((8s, 450, 360), (0s, 720, 0))
  var kernel = player(), refill_at = 8s, reading_by = 10s
  gauge = kernel.add_reason("gauge")
  _ = kernel.set_alarm(decoder, refill, "low", 200ms, refill_at, refill_at)
  _ = kernel.set_alarm(input, gauge, "read", 200ms, reading_by - slack, reading_by)
  while settle(edit kernel) == :sleep and kernel.next_deadline() is some(time) and time <= 1h {
    kernel.advance(time - kernel.now)
    expect settle(edit kernel) == :wait
    for _ in drain(edit kernel, decoder) {
      refill_at += 8s
      _ = kernel.set_alarm(decoder, refill, "low", 200ms, refill_at, refill_at)
    }

    for _ in drain(edit kernel, input) {
      reading_by += 10s
      _ = kernel.set_alarm(input, gauge, "read", 200ms, reading_by - slack, reading_by)
    }
  }

  expect kernel.now == 1h and kernel.report().reasons.sum(found => found.wakes) == wakes
  expect row(kernel, "refill").alarms == 450 and row(kernel, "gauge").alarms == 360
  expect row(kernel, "gauge").alarms_awake == shared_readings
}
