import doze { Refusal }
import ./rig { button, decoder, input, player, refill, scanner }

test "a claim is held until its timeout, which extending puts off" {
  var kernel = player()
  held = kernel.hold(decoder, refill, 10ms)
  kernel.advance(9ms)
  kernel.extend(decoder, held, 10ms)
  kernel.advance(10ms - 1us)
  expect kernel.holder(held) == decoder
  kernel.advance(1us)
  expect not kernel.is_held(held)
  expect kernel.extend(decoder, held, 10ms) fails :claim_ended
  expect kernel.release(decoder, held) succeeds
}

test "only a claim's holder can release it, extend it or pass it on" {
  var kernel = player()
  held = kernel.hold(decoder, refill, 10ms)
  expect kernel.release(input, held) fails :not_holder
  expect kernel.extend(input, held, 1s) fails :not_holder
  expect kernel.send(input, held, scanner, "scan") fails :not_holder
  expect kernel.holder(held) == decoder and kernel.unhandled_events(scanner) == 0
}

test "a claim travels with its event, and ends when the last task finishes" {
  var kernel = player()
  kernel.interrupt(button, input, "press", 1s)
  press = kernel.receive(input) else panic("no press")
  expect press.message == "press" and kernel.holder(press.claim) == input

  kernel.send(input, press.claim, decoder, "next track")
  kernel.finish(input)
  expect kernel.is_held(press.claim) and kernel.holder(press.claim) is none

  expect kernel.receive(decoder)?.claim == press.claim
  expect kernel.holder(press.claim) == decoder
  kernel.finish(decoder)
  expect not kernel.is_held(press.claim)
}

test "a task that sends a claim to itself doesn't lose it by finishing" {
  var kernel = player()
  kernel.interrupt(button, input, "press", 1s)
  press = kernel.receive(input) else panic("no press")
  kernel.send(input, press.claim, input, "again")
  kernel.finish(input)
  expect kernel.is_held(press.claim)
}

test "a task can keep a claim after its event" {
  var kernel = player()
  kernel.interrupt(button, input, "press", 1s)
  press = kernel.receive(input) else panic("no press")
  kernel.finish(input, keep_claim: true)
  expect kernel.holder(press.claim) == input and kernel.unhandled_events(input) == 0
}

test "an event outlives its claim" {
  var kernel = player()
  kernel.interrupt(button, input, "press", 1ms)
  kernel.advance(1h)
  press = kernel.receive(input) else panic("no press")
  expect not kernel.is_held(press.claim)
  kernel.send(input, press.claim, decoder, "next track")
  kernel.finish(input)
  expect kernel.receive(decoder)?.message == "next track"
}

test "a task does one thing at a time" {
  var kernel = player()
  kernel.interrupt(button, input, "press", 1s)
  expect kernel.begin_work(input)
  expect kernel.receive(input) is none
  expect kernel.finish(input) fails :no_event
  kernel.end_work(input)

  expect kernel.receive(input) is not none
  expect not kernel.begin_work(input)
  expect kernel.end_work(input) fails :not_working
}

test "a stop takes effect at the next safe point, and the task's events wait" {
  var kernel = player()
  expect kernel.begin_work(scanner)
  kernel.stop(scanner, :debugger)
  expect kernel.state(scanner) == :running
  kernel.end_work(scanner)
  kernel.interrupt(button, scanner, "scan", 1s)
  expect kernel.state(scanner) == :stopped
  expect kernel.receive(scanner) is none and not kernel.begin_work(scanner)
  expect kernel.hold(scanner, refill, 1s) fails :task_stopped

  kernel.lift_stop(scanner, :debugger)
  expect kernel.receive(scanner)?.message == "scan"
}

test "each refusal has its own message" {
  expect Set.of(Refusal.all.map(refusal => "{refusal}")).size == Refusal.all.size
}
