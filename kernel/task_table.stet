// What each task is doing, why it's stopped, and the events that wait for it.
//
// Nothing here records that a task is frozen. A task is frozen when the kernel isn't awake and the
// task is at a safe point, so freezing and thawing visit no task, and can't undo anyone's stop.

import ./claims { Claim }
import ./ids { Reason, Task }

// Each of these stops a task by itself, and is lifted by itself.
pub type StopReason = job_control | debugger

pub data Event<Message: Owned> { message: Message, claim: Claim }

pub type Activity = at_safe_point | working | handling(Claim)

type Row<Message: Owned> {
  name: Text,
  activity: Activity = :at_safe_point,
  stops: [Bool; 2] = [false; 2],
  inbox: Deque<Event<Message>> = Deque(),
}

pub type TaskTable<Message: Owned> {
  rows: List<Row<Message>>,
  pub readonly busy: Int,       // The tasks that aren't at a safe point
  pub readonly unhandled: Int,  // The events that are in an inbox or being handled
}
  claim @rows.size <= 1 << 32
  claim @busy == @rows.count(row => row.activity is not :at_safe_point)
  claim @unhandled == @rows.sum(row => row.inbox.size + Int(row.activity is :handling(_)))

pub fn TaskTable.new() -> TaskTable<Message> { TaskTable { rows: [], busy: 0, unhandled: 0 } }

pub fn TaskTable.add(edit self, name: Str) -> Task {
  @rows.push(Row { name })
  Task(@rows.size - 1)
}

pub fn TaskTable.has(self, task: Task) -> Bool { Int(task) < @rows.size }

pub fn TaskTable.name(self, task: Task) -> Str { @rows[Int(task)].name }

pub fn TaskTable.activity(self, task: Task) -> Activity {
  claim if @busy == 0 { result is :at_safe_point }

  @rows[Int(task)].activity
}

// Of the tasks that are running, returns the one that was added first.
pub fn TaskTable.first_busy(self) -> Task? {
  claim (result is none) == (@busy == 0)
  claim if result is some(first) {
    @is_running(first) and every task: Task {
      if @is_running(task) { Int(first) <= Int(task) }
    }
  }

  if @busy == 0 { return none }
  Task(try @rows.find_where(row => row.activity is not :at_safe_point))
}

pub fn TaskTable.unhandled_by(self, task: Task) -> Int {
  claim 0 <= result <= @unhandled

  row = @rows[Int(task)]
  row.inbox.size + Int(row.activity is :handling(_))
}

pub fn TaskTable.is_stopped(self, task: Task) -> Bool {
  stops = @rows[Int(task)].stops
  stops[0] or stops[1]
}

pub fn TaskTable.set_stop(edit self, task: Task, reason: StopReason, is_stopped: Bool) {
  @rows[Int(task)].stops[Int(reason)] = is_stopped
}

pub fn TaskTable.post(edit self, task: Task, take event: Event<Message>) {
  @rows[Int(task)].inbox.push_back(event)
  @unhandled += 1
}

// Starts the task on its oldest event, which stays unhandled until the task reaches a safe point.
pub fn TaskTable.begin_event(edit self, task: Task) -> Event<Message>? {
  require @activity(task) is :at_safe_point

  edit row = @rows[Int(task)]
  event = try row.inbox.pop_front()
  row.activity = :handling(event.claim)
  @busy += 1
  event
}

pub fn TaskTable.begin_work(edit self, task: Task) {
  require @activity(task) is :at_safe_point

  @rows[Int(task)].activity = :working
  @busy += 1
}

pub fn TaskTable.reach_safe_point(edit self, task: Task) {
  require @activity(task) is not :at_safe_point

  edit row = @rows[Int(task)]
  if row.activity is :handling(_) { @unhandled -= 1 }
  row.activity = :at_safe_point
  @busy -= 1
}

// The events in a task's inbox, oldest first.
pub spec fn TaskTable.waiting(self, task: Task) -> [Event<Message>] {
  if Int(task) < @rows.size { @rows[Int(task)].inbox.items() } else { [] }
}

pub spec fn TaskTable.is_running(self, task: Task) -> Bool {
  Int(task) < @rows.size and @rows[Int(task)].activity is not :at_safe_point
}

pub spec fn TaskTable.is_handling(self, task: Task) -> Bool {
  Int(task) < @rows.size and @rows[Int(task)].activity is :handling(_)
}

pub spec fn TaskTable.has_stop(self, task: Task, reason: StopReason) -> Bool {
  Int(task) < @rows.size and @rows[Int(task)].stops[Int(reason)]
}

pub spec fn TaskTable.is_same_but_for_events(self, before: TaskTable<Message>) -> Bool {
  @rows.size == before.rows.size and @busy == before.busy and every i in 0..@rows.size {
    @rows[i].activity == before.rows[i].activity and @rows[i].stops == before.rows[i].stops
  }
}

// Counts the unhandled events whose claims were taken for this reason.
pub spec fn TaskTable.unhandled_for(self, reason: Reason) -> Int {
  @rows.sum(row => row.unhandled_for(reason))
}

spec fn Row.unhandled_for(self, reason: Reason) -> Int {
  claim result >= 0

  @inbox.items().count(event => event.claim.reason == reason)
    + Int(@activity is :handling(claim) and claim.reason == reason)
}
