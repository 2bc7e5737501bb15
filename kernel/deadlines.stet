// Orders numbered timers by their deadlines.
//
// This is a binary heap that knows where each timer is. Most claims are released long before they
// time out, so a timer has to come out of the middle, which the prelude's Heap can't do.

pub data Timer { deadline: Duration, id: u32 }

// `positions[id]` is where that timer is in `heap`. It means nothing for one that isn't running.
pub type Deadlines { heap: List<Timer> = [], positions: List<u32> = [] }

pub fn Deadlines.new() -> Deadlines { Deadlines {} }

pub fn Deadlines.earliest(self) -> Timer? { try @heap.first() }

// Starts a timer that isn't running. Keep the ids small, since they index a table.
pub fn Deadlines.start(edit self, timer: Timer) {
  if timer.id >= @positions.size { @positions.grow_to(Int(timer.id) + 1, 0) }
  @heap.push(timer)
  @settle(timer, @heap.size - 1)
}

// Gives a running timer another deadline.
pub fn Deadlines.move(edit self, timer: Timer) { @settle(timer, @positions[timer.id]) }

// Removes a running timer.
pub fn Deadlines.cancel(edit self, id: u32) {
  gap = @positions[id]
  last = @heap.pop() else panic("only a running timer is canceled")
  if gap < @heap.size { @settle(last, gap) }
}

// Moves a gap in the heap up or down until the timer belongs there, and fills it.
fn Deadlines.settle(edit self, timer: Timer, start: Size) {
  var gap = start
  while gap > 0 and timer.deadline < @heap[(gap - 1) / 2].deadline {
    decreases gap

    parent = (gap - 1) / 2
    @place(@heap[parent], gap)
    gap = parent
  }

  size = @heap.size
  while 2 * gap + 1 < size {
    decreases size - gap

    var child = 2 * gap + 1
    if child + 1 < size {
      child += Int(@heap[child + 1].deadline < @heap[child].deadline)
    }

    if timer.deadline <= @heap[child].deadline { break }
    @place(@heap[child], gap)
    gap = child
  }

  @place(timer, gap)
}

fn Deadlines.place(edit self, timer: Timer, position: Size) {
  @heap[position] = timer
  @positions[timer.id] = u32(position)
}
