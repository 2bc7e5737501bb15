// The alarms that are pending, and which of them are due.

import ./agenda { Agenda, Item }
import ./ids { Alarm, Reason, Task }

// The window includes both `earliest` and `latest`. `timeout` is for the claim that firing begins.
pub data Plan {
  task: Task,
  reason: Reason,
  timeout: Duration,
  earliest: Duration,
  latest: Duration,
} where earliest <= latest and timeout > 0s

pub data Entry<Message: Owned> { alarm: Alarm, plan: Plan, message: Message }

pub type Alarms<Message: Owned> {
  pending: Map<Alarm, Entry<Message>>,
  opening: Agenda,
  closing: Agenda,
  next_number: Int,
}

pub fn Alarms.new() -> Alarms<Message> {
  Alarms { pending: Map(), opening: Agenda.new(), closing: Agenda.new(), next_number: 0 }
}

// Returns none once the alarm has fired or been canceled.
pub fn Alarms.plan(self, alarm: Alarm) -> Plan? { @pending.get(alarm)?.plan }

pub fn Alarms.add(edit self, plan: Plan, take message: Message) -> Alarm {
  alarm = Alarm(@next_number)
  @next_number += 1
  @pending[alarm] = Entry { alarm, plan, message }
  @opening.add(Item { time: plan.earliest, alarm, task: plan.task })
  @closing.add(Item { time: plan.latest, alarm, task: plan.task })
  alarm
}

pub fn Alarms.remove(edit self, alarm: Alarm) -> Entry<Message> {
  proved require @plan(alarm) is not none

  entry = @pending.swap_remove(alarm) else panic("only a pending alarm is removed")
  @opening.remove(Item { time: entry.plan.earliest, alarm, task: entry.plan.task })
  @closing.remove(Item { time: entry.plan.latest, alarm, task: entry.plan.task })
  entry
}

// An alarm is never due while its task is held back.
pub fn Alarms.set_held_back(edit self, task: Task, is_held_back: Bool) {
  @opening.set_held_back(task, is_held_back)
  @closing.set_held_back(task, is_held_back)
}

// Returns the alarm that's due first, and when, in constant time. On a machine that's awake an
// alarm is due once its window opens, and on any other when it closes.
pub fn Alarms.first_due(self, is_awake: Bool) -> Item? {
  if is_awake { @opening.first } else { @closing.first }
}

// This passes over the alarms that are held back, and takes constant time.
pub fn Alarms.first_to_close(self) -> Item? { @closing.first }

// Removes the alarms that are due by `now`, and returns them in the order that they fire.
pub fn Alarms.take_due(edit self, now: Duration, is_awake: Bool) -> List<Entry<Message>> {
  var due = List<Entry<Message>>()
  while @first_due(is_awake) is some(first) and first.time <= now { due.push(@remove(first.alarm)) }

  due.sort_by(entry => (entry.plan.latest, entry.alarm))
  due
}
