// Orders alarms by a time, and passes over those of tasks that are held back.
//
// Each task has a lane of its own, and only the head of a lane competes with the other tasks'. So
// holding a task back, or letting it go, moves one item however many alarms it has.

import sorted { SortedMap }
import ./ids { Alarm, Task }

// Items are ordered by their times, and then by which alarm was set first.
pub data Item { time: Duration, alarm: Alarm, task: Task }

pub Item is Ordered

type Lane { items: SortedMap<Item, ()> = SortedMap.new(), is_held_back: Bool = false }
  claim @items.is_valid()

fn Lane.head(self) -> Item? {
  if @is_held_back { none } else { @items.first()?.key }
}

pub type Agenda {
  lanes: Map<Task, Lane> = Map(),
  heads: SortedMap<Item, ()> = SortedMap.new(),
  // The first item that isn't held back. It's kept here so that reading it takes constant time.
  pub readonly first: Item? = none,
}
  claim @heads.is_valid() and @first == @heads.first()?.key
  claim every item: Item { @heads.has(item) == (@lanes.get(item.task)?.head() == item) }
  claim every task, lane in @lanes {
    every item: Item {
      if lane.items.has(item) { item.task == task }
    }
  }

  // Those make `first` the least of all the items that aren't held back.
  claim if @first is some(first) { @has(first) and not @is_held_back(first.task) }
  claim every item: Item {
    if @has(item) and not @is_held_back(item.task) { @first is some(first) and first <= item }
  }

pub fn Agenda.new() -> Agenda { Agenda {} }

pub fn Agenda.add(edit self, item: Item) {
  claim every other: Item { @has(other) == (other == item or (old self).has(other)) }
  claim every task: Task { @is_held_back(task) == (old self).is_held_back(task) }

  edit lane = @lanes.get_or_insert(item.task, Lane {})
  was = lane.head()
  _ = lane.items.put(item, ())
  @first = replace_head(edit @heads, was, lane.head())
}

pub fn Agenda.remove(edit self, item: Item) {
  proved require @has(item)
  claim every other: Item { @has(other) == (other != item and (old self).has(other)) }
  claim every task: Task { @is_held_back(task) == (old self).is_held_back(task) }

  edit lane = @lanes[item.task]
  was = lane.head()
  _ = lane.items.remove(item)
  @first = replace_head(edit @heads, was, lane.head())
}

pub fn Agenda.set_held_back(edit self, task: Task, is_held_back: Bool) {
  claim every item: Item { @has(item) == (old self).has(item) }
  claim every other: Task {
    @is_held_back(other)
      == if other == task { is_held_back } else { (old self).is_held_back(other) }
  }

  edit lane = @lanes.get_or_insert(task, Lane {})
  was = lane.head()
  lane.is_held_back = is_held_back
  @first = replace_head(edit @heads, was, lane.head())
}

// Returns the first of the heads afterward.
fn replace_head(edit heads: SortedMap<Item, ()>, before: Item?, after: Item?) -> Item? {
  if before is some(item) { _ = heads.remove(item) }
  if after is some(item) { _ = heads.put(item, ()) }
  heads.first()?.key
}

pub spec fn Agenda.has(self, item: Item) -> Bool {
  @lanes.get(item.task) is some(lane) and lane.items.has(item)
}

pub spec fn Agenda.is_held_back(self, task: Task) -> Bool {
  @lanes.get(task) is some(lane) and lane.is_held_back
}
