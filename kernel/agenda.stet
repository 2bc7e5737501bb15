// Orders alarms by a time, and passes over those of tasks that are held back.
//
// Each task has a lane of its own, and only the head of a lane competes with the other tasks'. So
// holding a task back, or letting it go, moves one item however many alarms it has.

import sorted { SortedMap }
import ./ids { Alarm, Task }
import ./indexed_heap { IndexedHeap, Node }

// Items are ordered by their times, and then by which alarm was set first.
pub data Item { time: Duration, alarm: Alarm, task: Task }

pub Item is Ordered

type Lane { items: SortedMap<Item, ()> = SortedMap.new(), is_held_back: Bool = false }
  claim @items.is_valid()

fn Lane.head(self) -> Item? {
  claim if result is some(head) { @items.has(head) and not @is_held_back }
  claim every item: Item {
    if @items.has(item) and not @is_held_back { result is some(head) and head <= item }
  }

  if @is_held_back { none } else { @items.first()?.key }
}

// In `heads`, a lane's id is the number of its task.
pub type Agenda { lanes: Map<Task, Lane> = Map(), heads: IndexedHeap<Item> = IndexedHeap.new() }
  claim @heads.is_valid()
  claim every id: u32 { @heads.key(id) == @lanes.get(Task(id))?.head() }
  claim every task, lane in @lanes {
    every item: Item {
      if lane.items.has(item) { item.task == task }
    }
  }

pub fn Agenda.new() -> Agenda {
  claim every item: Item { not result.has(item) }
  claim every task: Task { not result.is_held_back(task) }

  Agenda {}
}

// Returns the first item that isn't held back, in constant time.
pub fn Agenda.first(self) -> Item? {
  claim if result is some(first) { @has(first) and not @is_held_back(first.task) }
  claim every item: Item {
    if @has(item) and not @is_held_back(item.task) { result is some(first) and first <= item }
  }

  @heads.least()?.key
}

pub fn Agenda.add(edit self, item: Item) {
  claim every other: Item { @has(other) == (other == item or (old self).has(other)) }
  claim every task: Task { @is_held_back(task) == (old self).is_held_back(task) }

  edit lane = @lanes.get_or_insert(item.task, Lane {})
  was = lane.head()
  _ = lane.items.put(item, ())
  replace_head(edit @heads, item.task, was, lane.head())
}

pub fn Agenda.remove(edit self, item: Item) {
  proved require @has(item)
  claim never panics
  claim every other: Item { @has(other) == (other != item and (old self).has(other)) }
  claim every task: Task { @is_held_back(task) == (old self).is_held_back(task) }

  edit lane = @lanes[item.task]
  was = lane.head()
  _ = lane.items.remove(item)
  replace_head(edit @heads, item.task, was, lane.head())
}

pub fn Agenda.set_held_back(edit self, task: Task, is_held_back: Bool) {
  claim every item: Item { @has(item) == (old self).has(item) }
  claim every other: Task {
    @is_held_back(other)
      == if other == task { is_held_back } else { (old self).is_held_back(other) }
  }

  edit lane = @lanes.get_or_insert(task, Lane {})
  was = lane.head()
  lane.is_held_back = is_held_back
  replace_head(edit @heads, task, was, lane.head())
}

fn replace_head(edit heads: IndexedHeap<Item>, task: Task, before: Item?, after: Item?) {
  proved require heads.is_valid() and heads.key(u32(task)) == before
  claim heads.is_valid() and every id: u32 {
    heads.key(id) == if id == u32(task) { after } else { (old heads).key(id) }
  }

  if after is some(head) {
    node = Node { key: head, id: u32(task) }
    if before is none { heads.insert(node) } else { heads.update(node) }
  } else if before is not none {
    heads.remove(u32(task))
  }
}

pub spec fn Agenda.has(self, item: Item) -> Bool {
  @lanes.get(item.task) is some(lane) and lane.items.has(item)
}

pub spec fn Agenda.is_held_back(self, task: Task) -> Bool {
  @lanes.get(task) is some(lane) and lane.is_held_back
}
