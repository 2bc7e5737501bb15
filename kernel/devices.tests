import ../drivers { Answer }
import ../tests/willing_drivers { WillingDrivers }

// Every driver suspends, unless a test has set its answer.
with Drivers = WillingDrivers {}

fn bus_and_flash() -> Devices {
  var devices = Devices.new()
  for name in ["bus", "flash"] { _ = devices.add(name) }
  devices.begin_suspending()
  devices
}

test "devices go down a stage at a time, newest first, and come back in reverse" {
  var devices = bus_and_flash()
  while devices.suspend_next() is :moved {}
  while devices.resume_next() {}
  down =
    Drivers.suspend.calls.map(call => "{devices.name(call.args.device)} {call.args.stage.name}")
  up = Drivers.resume.calls.map(call => "{devices.name(call.args.device)} {call.args.stage.name}")
  expect down == [
    "flash quiesce",
    "bus quiesce",
    "flash save_state",
    "bus save_state",
    "flash power_off",
    "bus power_off",
  ]

  expect up == down.reversed()
}

test "a stage that was skipped or refused isn't undone" {
  var devices = bus_and_flash()
  for answer in [Answer.skipped, :suspended, :refused] { Drivers.suspend.answer_next(answer) }
  expect devices.suspend_next() == :moved
  expect devices.suspend_next() == :moved
  expect devices.suspend_next() == :refused(Device(1))
  while devices.resume_next() {}
  expect Drivers.resume.calls.size == 1
  expect Drivers.resume(Device(0), :quiesce) called
}

test "a board with no devices is finished at once" {
  var devices = Devices.new()
  devices.begin_suspending()
  expect devices.suspend_next() == :finished
  expect Drivers.suspend never called
}
