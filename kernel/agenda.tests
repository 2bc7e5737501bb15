import random

fn item(time: Duration, alarm: Int, task: u32) -> Item {
  Item { time, alarm: Alarm(alarm), task: Task(task) }
}

test "a tie goes to the alarm that was set first, whatever its task" {
  var agenda = Agenda.new()
  for each_item in [item(5s, 1, 0), item(5s, 0, 1), item(6s, 2, 0)] { agenda.add(each_item) }
  expect agenda.first() == item(5s, 0, 1)
  agenda.remove(item(5s, 0, 1))
  expect agenda.first() == item(5s, 1, 0)
}

test "a task's items are passed over while it's held back, even those added meanwhile" {
  var agenda = Agenda.new()
  agenda.add(item(2s, 0, 0))
  agenda.set_held_back(Task(0), true)
  agenda.add(item(1s, 1, 0))
  expect agenda.first() is none
  agenda.add(item(3s, 2, 1))
  expect agenda.first() == item(3s, 2, 1)
  agenda.set_held_back(Task(0), false)
  expect agenda.first() == item(1s, 1, 0)
}

test "the first item is the one that a search finds" (seed: u32) {
  var rng = random.new(seed), agenda = Agenda.new(), items = List<Item>(), held_back = [false; 5]
  for number in 0..300 {
    task = rng.below(5)
    match rng.below(4) {
      0 => {
        held_back[task] = rng.below(2) == 0
        agenda.set_held_back(Task(task), held_back[task])
      }
      1 if not items.is_empty() => agenda.remove(items.remove(rng.below(items.size)))
      else => {
        added = item(rng.below(20) * 1ms, number, u32(task))
        agenda.add(added)
        items.push(added)
      }
    }

    expect agenda.first()
      == items.filter(found => not held_back[Int(found.task)]).min_by(found => found.time)
  }
}
