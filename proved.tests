import ./tests/rig { StrictDrivers }

with Drivers = StrictDrivers {}

test "a refusal and forgotten claims only put sleep off" {
  var kernel = Kernel<Int>.new()
  task = kernel.add_task("decoder")
  reason = kernel.add_reason("refill")
  _ = kernel.add_device("flash")
  Drivers.suspend.answer_next(:refused)
  idle_until_asleep(edit kernel, proof_only(500ms))
  expect kernel.phase is :backing_out(:refused(_))
  idle_until_asleep(edit kernel, proof_only(500ms))
  expect kernel.phase == :asleep and kernel.now == 500ms

  kernel.interrupt(reason, task, 0, 1s)
  while kernel.receive(task) is none { _ = kernel.step() }
  for timeout in [1h, 1ms, 1h] { _ = kernel.hold(task, reason, timeout) }
  kernel.finish(task, keep_claim: true)
  idle_until_asleep(edit kernel, proof_only(500ms + 1h))
  expect kernel.phase == :asleep and kernel.now == 500ms + 1h
}
