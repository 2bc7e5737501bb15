// The player stays awake for an alarm that's too near for a sleep to pay, and the alarm pays for
// that.
import doze { Settings }
import ../drivers { Drivers }
import ./rig {
  StrictDrivers, button, decoder, input, player, player_without_devices, refill, row, run_until,
  scanner, settle, with_lead,
}

with Drivers = StrictDrivers {}

test "the player waits for an alarm that's too near for a sleep to pay, and the alarm pays" {
  var kernel = player()
  _ = kernel.set_alarm(decoder, refill, "low", 200ms, 30ms, 49ms)
  expect kernel.step() == :wait and kernel.next_deadline() == 30ms
  kernel.advance(30ms)
  expect kernel.phase == :awake and kernel.unhandled_events(decoder) == 1
  expect kernel.report().aborts.is_empty() and row(kernel, "refill").cost() == 30ms
}

test "an attempt starts if the alarm is just far enough, or if the setting is zero" {
  (settings, latest) = each((Settings {}, 50ms), (Settings { shortest_sleep: 0s }, 1us))
  var kernel = player(settings)
  _ = kernel.set_alarm(decoder, refill, "low", 200ms, min(30ms, latest), latest)
  expect kernel.step() == :step_again and kernel.phase == :freezing

  // It goes on, though the alarm has come nearer.
  kernel.advance(latest - 1us)
  expect settle(edit kernel) == :sleep and row(kernel, "refill").cost() == 0s
}

test "a near alarm pays only within the distance, and only for what nothing else pays for" {
  (timeout, retry_delay, cost) = each((1ms, 2ms, 50ms), (60ms, 70ms, 30ms), (80ms, 70ms, 20ms))
  var kernel = player(Settings { retry_delay })
  Drivers.suspend.answer_next(:refused)
  expect settle(edit kernel) == :wait
  _ = kernel.hold(input, button, timeout)
  _ = kernel.set_alarm(decoder, refill, "low", 200ms, 100ms, 100ms)
  kernel.advance(100ms)
  expect row(kernel, "refill").cost() == cost and row(kernel, "refill").active == 0s
  expect kernel.report().other == 100ms - cost - max(timeout, retry_delay)
}

test "a near alarm that's canceled has paid for the wait so far, and the player sleeps at once" {
  var kernel = player_without_devices()
  alarm = kernel.set_alarm(input, button, "repeat", 200ms, 40ms, 40ms)
  expect run_until(edit kernel, 10ms).is_empty() and kernel.phase == :awake
  expect kernel.cancel_alarm(input, alarm)
  expect settle(edit kernel) == :sleep and kernel.next_deadline() is none
  found = row(kernel, "button")
  expect found.cost() == 10ms and found.active == 0s and found.alarms == 0
}

test "the alarm that closes first pays for the wait, and on a tie the one that was set first" {
  var kernel = player()
  _ = kernel.set_alarm(input, button, "opens first", 200ms, 10ms, 45ms)
  _ = kernel.set_alarm(scanner, refill, "closes first", 200ms, 30ms, 40ms)
  _ = kernel.set_alarm(decoder, button, "ties", 200ms, 20ms, 40ms)
  kernel.advance(10ms)
  expect row(kernel, "refill").cost() == 10ms and row(kernel, "button").cost() == 0s
}

test "the player waits for an alarm whose wake time is too near, and the alarm pays" {
  var kernel = player(with_lead)
  _ = kernel.set_alarm(decoder, refill, "low", 200ms, 10ms, 79ms)
  expect kernel.step() == :wait and kernel.next_deadline() == 10ms
  kernel.advance(10ms)
  expect kernel.phase == :awake and kernel.unhandled_events(decoder) == 1
  expect kernel.report().aborts.is_empty() and row(kernel, "refill").cost() == 10ms
}

test "an attempt starts if the wake time is just far enough" {
  var kernel = player(with_lead)
  _ = kernel.set_alarm(decoder, refill, "low", 200ms, 10ms, 80ms)
  expect kernel.step() == :step_again and kernel.phase == :freezing
  expect kernel.next_deadline() == 50ms
}

test "the shortest sleep is measured to the opening of a window that's shorter than the lead" {
  (earliest, next) = each((49ms, doze.Next.wait), (50ms, doze.Next.sleep))
  var kernel = player(with_lead)
  _ = kernel.set_alarm(decoder, refill, "low", 200ms, earliest, 60ms)
  expect settle(edit kernel) == next and kernel.next_deadline() == earliest
}

test "the alarm whose wake time is first pays for the wait, and on a tie the one set first" {
  var kernel = player(with_lead)
  _ = kernel.set_alarm(input, button, "closes first", 200ms, 41ms, 41ms)
  _ = kernel.set_alarm(scanner, refill, "wakes first", 200ms, 30ms, 70ms)
  _ = kernel.set_alarm(decoder, button, "ties", 200ms, 40ms, 50ms)
  kernel.advance(10ms)
  expect row(kernel, "refill").cost() == 10ms and row(kernel, "button").cost() == 0s
}
