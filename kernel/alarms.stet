// The alarms that are pending, and which of them are due.

import ./agenda { Agenda, Item }
import ./ids { Alarm, Reason, Task }

// The window includes both `earliest` and `latest`. `timeout` is for the claim that firing begins.
// `wake_time` is when the alarm stops waiting for something else to wake the machine.
pub data Plan {
  task: Task,
  reason: Reason,
  timeout: Duration,
  earliest: Duration,
  wake_time: Duration,
  latest: Duration,
} where earliest <= wake_time <= latest and timeout > 0s

pub data Entry<Message: Owned> { alarm: Alarm, plan: Plan, message: Message }

pub type Alarms<Message: Owned> {
  pending: Map<Alarm, Entry<Message>>,
  opening: Agenda,
  waking: Agenda,
  next_number: Int,
}
  claim every alarm, entry in @pending { entry.alarm == alarm and @has_issued(alarm) }

  // Each agenda has an item for each pending alarm, and no others.
  claim every item: Item {
    @opening.has(item)
      == (@plan(item.alarm) is some(plan) and plan.task == item.task and plan.earliest == item.time)
  }
  claim every item: Item {
    @waking.has(item)
      == (@plan(item.alarm) is some(plan)
        and plan.task == item.task
        and plan.wake_time == item.time)
  }
  claim every task: Task { @opening.is_held_back(task) == @is_held_back(task) }

  claim every method except [set_held_back] {
    every task: Task { @is_held_back(task) == (old self).is_held_back(task) }
  }

pub fn Alarms.new() -> Alarms<Message> {
  Alarms { pending: Map(), opening: Agenda.new(), waking: Agenda.new(), next_number: 0 }
}

// Returns none once the alarm has fired or been canceled.
pub fn Alarms.plan(self, alarm: Alarm) -> Plan? { @pending.get(alarm)?.plan }

pub fn Alarms.add(edit self, plan: Plan, take message: Message) -> Alarm {
  claim not (old self).has_issued(result) and @next_number == old @next_number + 1
  claim @plan(result) == plan
    and @has_message(result, old message)
    and @ended() == (old self).ended()
  claim every other: Alarm { other == result or @is_unchanged(old self, other) }

  alarm = Alarm(@next_number)
  @next_number += 1
  @pending[alarm] = Entry { alarm, plan, message }
  @opening.add(Item { time: plan.earliest, alarm, task: plan.task })
  @waking.add(Item { time: plan.wake_time, alarm, task: plan.task })
  alarm
}

pub fn Alarms.remove(edit self, alarm: Alarm) -> Entry<Message> {
  proved require @plan(alarm) is not none
  claim (old self).has_entry(result) and result.alarm == alarm
  claim @plan(alarm) is none and @ended() == (old self).ended() + 1
  claim every other: Alarm { other == alarm or @is_unchanged(old self, other) }

  entry = @pending.swap_remove(alarm) else panic("only a pending alarm is removed")
  @opening.remove(Item { time: entry.plan.earliest, alarm, task: entry.plan.task })
  @waking.remove(Item { time: entry.plan.wake_time, alarm, task: entry.plan.task })
  entry
}

// An alarm is never due while its task is held back.
pub fn Alarms.set_held_back(edit self, task: Task, is_held_back: Bool) {
  claim every other: Task {
    @is_held_back(other)
      == if other == task { is_held_back } else { (old self).is_held_back(other) }
  }

  @opening.set_held_back(task, is_held_back)
  @waking.set_held_back(task, is_held_back)
}

// Returns the alarm that's due first, and when, in constant time. On a machine that's awake an
// alarm is due once its window opens, and on any other at its wake time.
pub fn Alarms.first_due(self, is_awake: Bool) -> Item? {
  claim if result is some(first) { @due_at(first.alarm, is_awake) == first.time }
  claim every alarm: Alarm {
    if @due_at(alarm, is_awake) is some(time) {
      result is some(first) and (first.time, Int(first.alarm)) <= (time, Int(alarm))
    }
  } by {
    prove if @item(alarm, is_awake: true) is some(item) { @opening.has(item) }
    prove if @item(alarm, is_awake: false) is some(item) { @waking.has(item) }
  }

  if is_awake { @opening.first() } else { @waking.first() }
}

// Of the alarms that aren't held back, returns the one whose window opens first, and when.
pub fn Alarms.first_to_open(self) -> Item? { @first_due(is_awake: true) }

// The same, of the one whose wake time is first.
pub fn Alarms.first_to_wake(self) -> Item? { @first_due(is_awake: false) }

// Removes the alarms that are due by `now`, and returns them in the order that they fire.
pub fn Alarms.take_due(edit self, now: Duration, is_awake: Bool) -> List<Entry<Message>> {
  claim terminates
  claim @ended() == (old self).ended() + result.size
  claim if result.size == 0 { identical(self, old self) }
  claim every alarm: Alarm {
    if (old self).is_due(alarm, now, is_awake) {
      @plan(alarm) is none and any entry in result { entry.alarm == alarm }
    } else {
      @is_unchanged(old self, alarm)
    }
  }

  claim every entry in result {
    (old self).has_entry(entry) and (old self).is_due(entry.alarm, now, is_awake)
  }

  claim every i in 1..result.size {
    (result[i - 1].plan.latest, result[i - 1].alarm) <= (result[i].plan.latest, result[i].alarm)
  }

  // Usually nothing is due, and this spares those calls the cost of the sort.
  if @first_due(is_awake) is not some(soonest) or now < soonest.time { return [] }

  var due = List<Entry<Message>>()
  while @first_due(is_awake) is some(first) and first.time <= now {
    invariant @ended() == (old self).ended() + due.size and @next_number == old @next_number
    invariant if due.size == 0 { identical(self, old self) }
    invariant every task: Task { @is_held_back(task) == (old self).is_held_back(task) }
    invariant every alarm: Alarm {
      @is_unchanged(old self, alarm)
        or (@plan(alarm) is none and any entry in due { entry.alarm == alarm })
    }

    invariant every entry in due {
      (old self).has_entry(entry) and (old self).is_due(entry.alarm, now, is_awake)
    }

    decreases @pending.size

    due.push(@remove(first.alarm))
  }

  due.sort_by(entry => (entry.plan.latest, entry.alarm))
  due
}

// This is true of every alarm that `add` has returned, whether or not it's still pending.
pub spec fn Alarms.has_issued(self, alarm: Alarm) -> Bool { Int(alarm) < @next_number }

pub spec fn Alarms.issued(self) -> Int { @next_number }

// Counts the alarms that have fired or been canceled.
pub spec fn Alarms.ended(self) -> Int { @next_number - @pending.size }

pub spec fn Alarms.is_held_back(self, task: Task) -> Bool { @waking.is_held_back(task) }

// When the alarm is due, or none if it isn't pending or is held back.
pub spec fn Alarms.due_at(self, alarm: Alarm, is_awake: Bool) -> Duration? {
  plan = try @plan(alarm)
  if @is_held_back(plan.task) { none } else { plan.due_at(is_awake) }
}

pub spec fn Alarms.is_due(self, alarm: Alarm, now: Duration, is_awake: Bool) -> Bool {
  @due_at(alarm, is_awake) is some(time) and time <= now
}

pub spec fn Alarms.entry(self, alarm: Alarm) -> Entry<Message>? { @pending.get(alarm) }

pub spec fn Alarms.has_message(self, alarm: Alarm, message: Message) -> Bool {
  @pending.get(alarm) is some(entry) and identical(entry.message, message)
}

pub spec fn Alarms.has_entry(self, entry: Entry<Message>) -> Bool {
  @plan(entry.alarm) == entry.plan and @has_message(entry.alarm, entry.message)
}

pub spec fn Alarms.is_unchanged(self, before: Alarms<Message>, alarm: Alarm) -> Bool {
  identical(@pending.get(alarm), before.pending.get(alarm))
}

pub spec fn Plan.due_at(self, is_awake: Bool) -> Duration {
  if is_awake { @earliest } else { @wake_time }
}

spec fn Alarms.item(self, alarm: Alarm, is_awake: Bool) -> Item? {
  plan = try @plan(alarm)
  Item { time: plan.due_at(is_awake), alarm, task: plan.task }
}
