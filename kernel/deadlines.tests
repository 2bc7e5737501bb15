import random

test "timers come out in order of their deadlines" {
  var deadlines = Deadlines<Duration>.new(), order = List<u32>()
  for id, deadline in [30ms, 10ms, 40ms, 20ms] { deadlines.start(Timer { deadline, id: u32(id) }) }
  deadlines.move(Timer { deadline: 50ms, id: 1 })
  deadlines.cancel(0)
  while deadlines.earliest() is some(timer) {
    order.push(timer.id)
    deadlines.cancel(timer.id)
  }

  expect order == [3, 2, 1]
}

// A seed drives this, since a generated list of steps is too short to make a deep heap.
test "the earliest timer is the one that a search finds" (seed: u32) {
  var rng = random.new(seed), deadlines = Deadlines<Duration>.new(), model = Map<u32, Duration>()
  for _ in 0..400 {
    timer = Timer { deadline: rng.below(50) * 1ms, id: u32(rng.below(40)) }
    if not model.has(timer.id) {
      deadlines.start(timer)
      model[timer.id] = timer.deadline
    } else if rng.below(2) == 0 {
      deadlines.move(timer)
      model[timer.id] = timer.deadline
    } else {
      deadlines.cancel(timer.id)
      _ = model.swap_remove(timer.id)
    }

    expect deadlines.earliest()?.deadline == model.values().min()
    if deadlines.earliest() is some(first) { expect model.get(first.id) == first.deadline }
  }
}
