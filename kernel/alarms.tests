fn window(earliest: Duration, latest: Duration, task: Task = Task(0)) -> Plan {
  Plan { task, reason: Reason(0), timeout: 1s, earliest, wake_time: latest, latest }
}

fn take_messages(edit alarms: Alarms<Text>, now: Duration, is_awake: Bool) -> List<Text> {
  alarms.take_due(now, is_awake).map(entry => entry.message)
}

test "an alarm is due when its window opens if the machine is awake, or else at its wake time" {
  (is_awake, wake_time, time) =
    each((true, 8s, 6s), (false, 8s, 8s), (true, 7s, 6s), (false, 7s, 7s))
  var alarms = Alarms<Text>.new()
  alarm = alarms.add(Plan { ..window(6s, 8s), wake_time }, "refill")
  expect alarms.first_due(is_awake)?.time == time
  expect take_messages(edit alarms, time - 1us, is_awake).is_empty()
  expect take_messages(edit alarms, time, is_awake) == ["refill"]
  expect alarms.plan(alarm) is none and alarms.first_due(each(true, false)) is none
}

test "alarms that are due together go by their latest times, and then as they were set" {
  var alarms = Alarms<Text>.new()
  _ = alarms.add(window(1s, 20s), "third")
  _ = alarms.add(window(3s, 8s, Task(1)), "first")
  _ = alarms.add(window(2s, 8s), "second")
  _ = alarms.add(window(4s, 4s), "not open")
  expect take_messages(edit alarms, 3s, true) == ["first", "second", "third"]
}

test "an alarm that's removed or held back isn't due" {
  is_awake = each(true, false)
  var alarms = Alarms<Text>.new()
  removed = alarms.add(window(1s, 2s), "removed")
  _ = alarms.add(window(1s, 2s, Task(1)), "held back")
  alarms.set_held_back(Task(1), true)
  expect alarms.remove(removed).message == "removed"
  expect take_messages(edit alarms, 9s, is_awake).is_empty()
  alarms.set_held_back(Task(1), false)
  expect take_messages(edit alarms, 9s, is_awake) == ["held back"]
}
