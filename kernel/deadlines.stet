// Orders numbered timers by their deadlines.
//
// This is a binary heap that knows where each timer is. Most claims are released long before they
// time out, so a timer has to come out of the middle, which the prelude's Heap can't do.

// A deadline is a time, which may come with something that breaks ties.
pub data Timer<Time: Ordered + Plain> { deadline: Time, id: u32 }

// `positions[id]` is where that timer is in `heap`. It means nothing for one that isn't running.
pub type Deadlines<Time: Ordered + Plain> {
  heap: List<Timer<Time>> = [],
  positions: List<u32> = [],
}

pub fn Deadlines.new() -> Deadlines<Time> { Deadlines {} }

pub fn Deadlines.earliest(self) -> Timer<Time>? {
  proved require @is_valid()
  claim if result is some(first) { @deadline(first.id) == first.deadline }
  claim every id: u32 {
    if @deadline(id) is some(time) { result is some(first) and first.deadline <= time }
  }

  prove every i in 0..@heap.size { @heap[0].deadline <= @heap[i].deadline } by {
    root_is_earliest(self, i)
  }

  try @heap.first()
}

// Starts a timer that isn't running. Keep the ids small, since they index a table.
pub fn Deadlines.start(edit self, timer: Timer<Time>) {
  proved require @is_valid() and @deadline(timer.id) is none
  claim @is_valid() and changes_only(old self, self, timer.id, timer.deadline)

  if timer.id >= @positions.size { @positions.grow_to(Int(timer.id) + 1, 0) }
  @heap.push(timer)
  proof pigeonhole_in_range(@heap, each => Int(each.id), 0, 1 << 32)
  @settle(timer, @heap.size - 1)
}

// Gives a running timer another deadline.
pub fn Deadlines.move(edit self, timer: Timer<Time>) {
  proved require @is_valid() and @deadline(timer.id) is not none
  claim @is_valid() and changes_only(old self, self, timer.id, timer.deadline)

  @settle(timer, @positions[timer.id])
}

// Removes a running timer.
pub fn Deadlines.cancel(edit self, id: u32) {
  proved require @is_valid() and @deadline(id) is not none
  claim @is_valid() and changes_only(old self, self, id, none)

  gap = @positions[id]
  last = @heap.pop() else panic("only a running timer is canceled")
  if gap < @heap.size { @settle(last, gap) }
}

// Moves a gap in the heap up or down until the timer belongs there, and fills it.
fn Deadlines.settle(edit self, timer: Timer<Time>, start: Size) {
  proved require @has_gap_for(timer.id, start) and @heap.size <= 1 << 32
  claim never panics
  claim @is_valid() and @deadline(timer.id) == timer.deadline
  claim every id: u32 {
    id == timer.id or @deadline(id) == (old self).deadline_outside(start, id)
  }

  var gap = start
  while gap > 0 and timer.deadline < @heap[(gap - 1) / 2].deadline {
    // The heap stays in order around the gap, wherever that moves.
    invariant @has_gap_for(timer.id, gap)
    decreases gap

    parent = (gap - 1) / 2
    @place(@heap[parent], gap)
    gap = parent
  }

  size = @heap.size
  while 2 * gap + 1 < size {
    invariant @has_gap_for(timer.id, gap) and size == @heap.size
    invariant gap == 0 or @heap[(gap - 1) / 2].deadline <= timer.deadline

    decreases size - gap

    var child = 2 * gap + 1
    if child + 1 < size {
      child += Int(@heap[child + 1].deadline < @heap[child].deadline)
    }

    if timer.deadline <= @heap[child].deadline { break }
    @place(@heap[child], gap)
    gap = child
  }

  @place(timer, gap)
}

fn Deadlines.place(edit self, timer: Timer<Time>, position: Size) {
  @heap[position] = timer
  @positions[timer.id] = u32(position)
}

// When a timer is due, or none if it isn't running.
pub spec fn Deadlines.deadline(self, id: u32) -> Time? {
  position = try @positions.get(id)
  timer = try @heap.get(position)
  if timer.id == id { timer.deadline } else { none }
}

// Each timer's position is recorded, and none is due before its parent.
pub spec fn Deadlines.is_valid(self) -> Bool {
  @heap.size <= 1 << 32
    and (every i in 0..@heap.size {
      @positions.get(@heap[i].id) is some(position) and position == i
    })
    and every i in 1..@heap.size { @heap[(i - 1) / 2].deadline <= @heap[i].deadline }
}

spec fn changes_only<Time: Ordered + Plain>(
  before: Deadlines<Time>,
  after: Deadlines<Time>,
  id: u32,
  deadline: Time?,
) -> Bool {
  after.deadline(id) == deadline and every other: u32 {
    other == id or after.deadline(other) == before.deadline(other)
  }
}

// The heap is valid apart from what's at `gap`, and the timer `id` is nowhere else in it.
spec fn Deadlines.has_gap_for(self, id: u32, gap: Int) -> Bool {
  0 <= gap < @heap.size
    and id < @positions.size
    and (every i in 0..@heap.size {
      if i != gap {
        @heap[i].id != id and @positions.get(@heap[i].id) is some(position) and position == i
      }
    })
    and every i in 1..@heap.size {
      parent = (i - 1) / 2
      if parent == gap {
        gap == 0 or @heap[(gap - 1) / 2].deadline <= @heap[i].deadline
      } else {
        i == gap or @heap[parent].deadline <= @heap[i].deadline
      }
    }
}

spec fn Deadlines.deadline_outside(self, gap: Int, id: u32) -> Time? {
  if @positions.get(id) is some(position) and position == gap { none } else { @deadline(id) }
}

proof fn root_is_earliest<Time: Ordered + Plain>(deadlines: Deadlines<Time>, i: Int) {
  require deadlines.is_valid(), 0 <= i < deadlines.heap.size
  claim deadlines.heap[0].deadline <= deadlines.heap[i].deadline
  decreases i

  if i > 0 { root_is_earliest(deadlines, (i - 1) / 2) }
}
