const button = Reason(0)
const refill = Reason(1)

fn until(deadline: Duration) -> Terms { Terms { holder: Task(0), deadline } }

test "the claim with the earliest deadline times out first" {
  var claims = Claims.new()
  slow = claims.begin(refill, until(50ms))
  quick = claims.begin(button, until(10ms))
  expect claims.next_deadline() == 10ms
  expect claims.time_out_first() == button and claims.next_deadline() == 50ms
  expect claims.terms(quick) is none and claims.terms(slow) == until(50ms) and claims.held == 1
}

test "extending a claim never shortens it" {
  var claims = Claims.new()
  held = claims.begin(refill, until(50ms))
  claims.extend(held, 20ms)
  expect claims.next_deadline() == 50ms
  claims.extend(held, 80ms)
  expect claims.next_deadline() == 80ms and claims.terms(held) == until(80ms)
}

test "a claim that has ended can't touch the one that took its slot" {
  var claims = Claims.new()
  first = claims.begin(button, until(10ms))
  claims.release(first)
  second = claims.begin(button, until(20ms))
  claims.hand_to(first, Task(7))
  expect second.slot == first.slot
  expect claims.terms(first) is none and claims.terms(second) == until(20ms)
}

test "a steady turnover of claims needs no more memory" {
  var claims = Claims.new()
  for _ in 0..1000 { claims.release(claims.begin(button, until(1h))) }
  expect claims.slots.size == 1 and claims.held == 0 and claims.next_deadline() is none
}
