import doze { AbortCost, Kernel, Settings, Span, Task }
import ../drivers { Drivers }
import ./rig {
  StrictDrivers, ages, bus, button, decoder, drain, flash, input, player, refill, row, scanner,
  settle, with_lead,
}

with Drivers = StrictDrivers {}

// Has a task handle its next event, and returns the message and when its claim would have ended.
fn hear(edit kernel: Kernel<Text>, task: Task) -> (Text, Duration?) {
  event = kernel.receive(task) else panic("the alarm was lost")
  deadline = kernel.deadline(event.claim)
  kernel.finish(task)
  (event.message, deadline)
}

test "a sleeping player wakes ahead of an alarm, so its task hears as the window closes" {
  var kernel = player(with_lead)
  _ = kernel.set_alarm(decoder, refill, "low", 200ms, 6s, 8s)
  expect settle(edit kernel) == :sleep and kernel.next_deadline() == 7970ms
  kernel.advance(7969ms)
  expect kernel.step() == :sleep
  kernel.advance(1ms)
  expect kernel.phase == :waking(refill)
  kernel.advance(30ms)
  expect settle(edit kernel) == :wait and kernel.now == 8s
  expect hear(edit kernel, decoder) == ("low", 8170ms)
}

test "the lead is zero by default, and can't be negative" {
  var kernel = player()
  _ = kernel.set_alarm(decoder, refill, "low", 200ms, 6s, 8s)
  expect settle(edit kernel) == :sleep and kernel.next_deadline() == 8s
  expect Span.of(-1us) is none
}

test "the claim and the report count from the wake time when the clock is moved past it" {
  var kernel = player(with_lead)
  _ = kernel.set_alarm(decoder, refill, "low", 200ms, 6s, 8s)
  expect settle(edit kernel) == :sleep
  kernel.advance(9s)
  expect kernel.report().asleep == 7970ms and row(kernel, "refill").transitions == 1030ms
  expect row(kernel, "refill").timeouts == 1 and kernel.unhandled_events(decoder) == 1
}

test "an attempt goes on until an alarm's wake time, which aborts it" {
  var kernel = player(with_lead)
  _ = kernel.set_alarm(decoder, refill, "low", 200ms, 20ms, 130ms)
  for _ in 0..4 { _ = kernel.step() }
  kernel.advance(99ms)
  expect kernel.step() == :step_again and Drivers.down.size == 3
  kernel.advance(1ms)
  expect kernel.step() == :step_again and kernel.phase == :backing_out(:wakeup(refill))
  expect settle(edit kernel) == :wait and drain(edit kernel, decoder) == ["low"]
  expect Drivers.resume.calls.map(call => (call.args.device, call.args.stage))
    == [(flash, :save_state), (bus, :quiesce), (flash, :quiesce)]
  expect kernel.report().aborts
    == [AbortCost { cause: :wakeup(refill), culprit: "refill", count: 1, cost: 100ms }]
}

fn asleep_with_stopped_alarm() -> Kernel<Text> {
  var kernel = player(with_lead)
  _ = kernel.set_alarm(scanner, refill, "upload", 200ms, 1s, 2s)
  kernel.stop(scanner, :job_control)
  expect settle(edit kernel) == :sleep and kernel.next_deadline() is none
  kernel
}

test "lifting a stop after an alarm's wake time fires it at once" {
  var kernel = asleep_with_stopped_alarm()
  kernel.advance(1980ms)
  expect kernel.step() == :sleep
  kernel.lift_stop(scanner, :job_control)
  expect kernel.phase == :waking(refill) and settle(edit kernel) == :wait
  expect hear(edit kernel, scanner) == ("upload", 2180ms)
}

test "lifting a stop before an alarm's wake time lets the player sleep until then" {
  var kernel = asleep_with_stopped_alarm()
  kernel.advance(1500ms)
  kernel.lift_stop(scanner, :job_control)
  expect kernel.step() == :sleep and kernel.next_deadline() == 1970ms
}

test "an alarm fires at its own wake time while the player is waking for another" {
  var kernel = player(with_lead)
  _ = kernel.set_alarm(decoder, kernel.add_reason("gauge"), "gauge", 200ms, 5s, 8020ms)
  _ = kernel.set_alarm(decoder, refill, "refill", 200ms, 6s, 8s)
  expect settle(edit kernel) == :sleep
  kernel.advance(8s)
  expect settle(edit kernel) == :wait
  expect hear(edit kernel, decoder) == ("refill", 8170ms)
  expect hear(edit kernel, decoder) == ("gauge", 8190ms)
  rows = ["refill", "gauge"].map(name => row(kernel, name))
  expect rows.map(found => (found.wakes, found.alarms, found.alarms_awake))
    == [(1, 1, 0), (0, 1, 0)]
}

test "an alarm that's set during an attempt fires at once if its wake time has passed" {
  var kernel = player(with_lead)
  expect kernel.begin_work(scanner) and settle(edit kernel) == :wait
  _ = kernel.set_alarm(scanner, refill, "soon", 200ms, 0s, 31ms)
  expect kernel.step() == :wait and kernel.next_deadline() == 1ms
  _ = kernel.set_alarm(scanner, button, "now", 200ms, -1s, each(29ms, 30ms))
  expect kernel.step() == :step_again and kernel.phase == :backing_out(:wakeup(button))
}

test "an alarm whose window is shorter than the lead still doesn't fire before it opens" {
  earliest = each(7970ms, 7970001us, 7990ms, 8s)
  var kernel = player(with_lead)
  _ = kernel.set_alarm(decoder, refill, "low", 200ms, earliest, 8s)
  expect settle(edit kernel) == :sleep and kernel.next_deadline() == earliest
  kernel.advance(earliest - 1us)
  expect kernel.step() == :sleep
  kernel.advance(50ms)
  expect kernel.report().asleep == earliest and settle(edit kernel) == :wait
  expect hear(edit kernel, decoder) == ("low", earliest + 200ms)
}

test "alarms with the same wake time go in order of latest time" {
  var kernel = player(with_lead)
  _ = kernel.set_alarm(decoder, button, "second", 200ms, 1s, 2030ms)
  _ = kernel.set_alarm(decoder, refill, "first", 200ms, 2s, 2010ms)
  expect settle(edit kernel) == :sleep
  kernel.advance(2s)
  expect kernel.phase == :waking(refill) and settle(edit kernel) == :wait
  expect drain(edit kernel, decoder) == ["first", "second"]
}

test "with the longest lead, the player sleeps until a window opens" {
  var kernel = player(Settings { wake_lead: ages })
  _ = kernel.set_alarm(decoder, refill, "past", 200ms, -ages, -1s)
  expect drain(edit kernel, decoder) == ["past"]
  _ = kernel.set_alarm(decoder, refill, "low", 200ms, 6s, each(8s, ages))
  expect settle(edit kernel) == :sleep and kernel.next_deadline() == 6s
}

test "a claim that's shorter than the waking is over before its task runs, and the event is safe" {
  var kernel = player(with_lead)
  _ = kernel.set_alarm(decoder, refill, "low", 20ms, 6s, 8s)
  expect settle(edit kernel) == :sleep
  kernel.advance(8s)
  expect settle(edit kernel) == :wait
  event = kernel.receive(decoder) else panic("the alarm was lost")
  expect kernel.extend(decoder, event.claim, 1s) fails :claim_ended
  expect event.message == "low" and settle(edit kernel) == :wait
}

test "an alarm that fired just before a stop keeps the player awake until it's handled" {
  var kernel = player(with_lead)
  _ = kernel.set_alarm(decoder, refill, "low", 200ms, 6s, 8s)
  expect settle(edit kernel) == :sleep
  kernel.advance(7980ms)
  kernel.stop(decoder, :debugger)
  expect settle(edit kernel) == :wait
  kernel.advance(1h)
  expect settle(edit kernel) == :wait and row(kernel, "refill").share == 1h
  kernel.lift_stop(decoder, :debugger)
  expect settle(edit kernel) == :wait and drain(edit kernel, decoder) == ["low"]
  expect settle(edit kernel) == :sleep
}
