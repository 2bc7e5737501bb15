// A slow, plain kernel to compare the real one with. It has no counters and no heap: it searches
// its lists, and moves its clock one tick at a time.
import doze { AbortCause, Device, Next, Phase, Reason, Refusal, StopReason, Task, TaskState }
import ../drivers { Answer, Stage }

// A tick doesn't split evenly among two or three reasons.
pub const tick = 3001us
pub const freeze_ticks = 3
pub const retry_ticks = 4
pub const shortest_sleep_ticks = 3

pub type DriverCall = suspend(Device, Stage) | resume(Device, Stage)

// A claim is known by its position in `claims`, and has ended when it has no ticks left.
pub data PlainClaim { reason: Reason, holder: Task?, ticks_left: Int }
pub data PlainEvent { message: Int, claim: Int }

// An alarm is known by its position in `alarms`. Its window is in ticks from now.
pub data PlainAlarm {
  task: Task,
  reason: Reason,
  message: Int,
  timeout_ticks: Int,
  opens_in: Int,
  closes_in: Int,
  is_pending: Bool = true,
}

pub data PlainTask {
  inbox: List<PlainEvent> = [],
  current: PlainEvent? = none,
  is_working: Bool = false,
  was_blamed: Bool = false,  // For an abort, since it was last at a safe point
  stops: Set<StopReason> = Set(),
}

pub data Model {
  lead_ticks: Int,
  tasks: List<PlainTask> = [PlainTask {}, PlainTask {}, PlainTask {}],
  devices: List<Device> = [Device(0), Device(1)],
  claims: List<PlainClaim> = [],
  alarms: List<PlainAlarm> = [],
  phase: Phase = :awake,
  disturbance: Reason? = none,
  to_suspend: List<(Device, Stage)> = [],
  to_resume: List<(Device, Stage)> = [],
  calls: List<DriverCall> = [],
  freeze_ticks_left: Int = 0,
  attempt_ticks: Int = 0,  // The ones that nobody has been charged for yet
  retry_ticks_left: Int = 0,
  last_abort: AbortCause? = none,
  last_waker: Reason? = none,
  asleep: Duration = 0s,
  sleeps: Int = 0,
  shares: [Duration; 3] = [0s; 3],
  sharers: Set<Reason> = Set(),  // The reasons that were active in the last tick
  carried: Duration = 0s,        // What didn't split evenly among them
  transitions: [Duration; 3] = [0s; 3],
  active: [Duration; 3] = [0s; 3],
  timeouts: [Int; 3] = [0; 3],
  events: [Int; 3] = [0; 3],
  wakes: [Int; 3] = [0; 3],
  fired: [Int; 3] = [0; 3],
  fired_awake: [Int; 3] = [0; 3],
  abort_counts: Map<AbortCause, Int> = Map(),
  abort_costs: Map<AbortCause, Duration> = Map(),
}

pub fn Model.state(self, task: Task) -> TaskState {
  row = @tasks[Int(task)]
  if row.is_working or row.current is not none { return :running }
  if not row.stops.is_empty() { return :stopped }
  if @phase == :awake { :ready } else { :frozen }
}

pub fn Model.holder(self, claim: Int) -> Task? {
  if @claims[claim].ticks_left > 0 { @claims[claim].holder } else { none }
}

// Says why a task can't act now, or can't use that claim.
pub fn Model.refusal(self, task: Task, claim: Int? = none) -> Refusal? {
  if @state(task) == :stopped { return :task_stopped }
  if @state(task) == :frozen { return :task_frozen }
  used = @claims[try claim]
  if used.ticks_left > 0 and used.holder != task { :not_holder } else { none }
}

pub fn Model.hold(edit self, holder: Task?, reason: Reason, ticks: Int) {
  @activate(reason)
  @claims.push(PlainClaim { reason, holder, ticks_left: ticks })
  @disturb(reason)
}

pub fn Model.send(edit self, to: Task, event: PlainEvent) {
  @activate(@claims[event.claim].reason)
  @claims[event.claim].holder = none
  @tasks[Int(to)].inbox.push(event)
  @events[Int(@claims[event.claim].reason)] += 1
  @disturb(@claims[event.claim].reason)
}

pub fn Model.interrupt(edit self, reason: Reason, to: Task, message: Int, ticks: Int) {
  @hold(none, reason, ticks)
  @send(to, PlainEvent { message, claim: @claims.size - 1 })
}

// The model doesn't know which calls can make an alarm due, so this follows every call and tick.
pub fn Model.fire_alarms(edit self) {
  for number in @live_alarms() {
    alarm = @alarms[number]
    if @ticks_to_fire(alarm) > 0 { continue }
    @alarms[number].is_pending = false
    @fired[Int(alarm.reason)] += 1
    if @phase == :awake { @fired_awake[Int(alarm.reason)] += 1 }
    @interrupt(alarm.reason, alarm.task, alarm.message, alarm.timeout_ticks)
  }
}

pub fn Model.receive(edit self, task: Task) -> PlainEvent? {
  if @state(task) != :ready or @tasks[Int(task)].inbox.is_empty() { return none }
  event = @tasks[Int(task)].inbox.remove(0)
  @tasks[Int(task)].current = event
  @claims[event.claim].holder = task
  event
}

// Returns false if the task had no work to end.
pub fn Model.end_work(edit self, task: Task) -> Bool {
  edit row = @tasks[Int(task)]
  row.was_blamed = false
  replace(edit row.is_working, false)
}

pub fn Model.step(edit self, answer: Answer) -> Next {
  if @phase is :freezing | :suspending and @disturbance is some(reason) {
    return @abort(:wakeup(reason))
  }

  match @phase {
    :awake => {
      if not @active_reasons().is_empty() or @retry_ticks_left > 0 { return :wait }
      if @tasks.any(task => task.was_blamed) { return :wait }
      if @live_alarms().any(n => @ticks_to_wake(@alarms[n]) < shortest_sleep_ticks) { return :wait }
      @phase = :freezing
      @freeze_ticks_left = freeze_ticks
      @disturbance = none
      @to_suspend = Stage.all.flat_map(stage => @devices.reversed().map(device => (device, stage)))
    }
    :freezing => {
      if @first_running() is some(task) {
        return if @freeze_ticks_left > 0 { :wait } else { @abort(:not_frozen(task)) }
      }

      @phase = :suspending
    }
    :suspending if @to_suspend.is_empty() => {
      @phase = :asleep
      @sleeps += 1
      if @last_waker is some(reason) { @transitions[Int(reason)] += @attempt_ticks * tick }
      @attempt_ticks = 0
    }
    :suspending => {
      (device, stage) = @to_suspend.remove(0)
      @calls.push(:suspend(device, stage))
      if answer == :refused { return @abort(:refused(device)) }
      if answer == :suspended { @to_resume.insert(0, (device, stage)) }
    }
    :asleep => {}
    :waking(_) | :backing_out(_) if not @to_resume.is_empty() => {
      (device, stage) = @to_resume.remove(0)
      @calls.push(:resume(device, stage))
    }
    :waking(_) | :backing_out(:wakeup(_)) => @phase = :awake
    :backing_out(_) => {
      @phase = :awake
      @retry_ticks_left = retry_ticks
    }
  }

  if @phase == :asleep { :sleep } else { :step_again }
}

pub fn Model.pass_tick(edit self) {
  reasons = @active_reasons()
  for reason in reasons { @active[Int(reason)] += tick }
  if @sharers.any(reason => not reasons.has(reason)) { @carried = 0s }
  @sharers = Set.of(reasons)
  match @phase {
    :awake => {
      if not reasons.is_empty() { @split_tick(reasons) }
      is_retry_waiting = @retry_ticks_left > 0 or @tasks.any(task => task.was_blamed)
      if reasons.is_empty() and is_retry_waiting and @last_abort is some(cause) {
        @abort_costs[cause] += tick
      } else if reasons.is_empty() and @first_to_wake() is some(alarm) {
        if @ticks_to_wake(alarm) <= shortest_sleep_ticks { @shares[Int(alarm.reason)] += tick }
      }
    }
    :freezing if @disturbance is none and @first_running() is some(task) => {
      @abort_costs.get_or_insert(:not_frozen(task), 0s) += tick
      _ = @abort_counts.get_or_insert(:not_frozen(task), 0)
    }
    :freezing | :suspending => @attempt_ticks += 1
    :asleep => @asleep += tick
    :waking(reason) => @transitions[Int(reason)] += tick
    :backing_out(cause) => @abort_costs[cause] += tick
  }

  @freeze_ticks_left -= 1
  if @retry_ticks_left > 0 { @retry_ticks_left -= 1 }
  for edit claim in @claims {
    if claim.ticks_left == 1 { @timeouts[Int(claim.reason)] += 1 }
    if claim.ticks_left > 0 { claim.ticks_left -= 1 }
  }

  for edit alarm in @alarms {
    alarm.opens_in -= 1
    alarm.closes_in -= 1
  }

  @fire_alarms()
}

// Counts the ticks until an alarm fires, or the wait for safe points ends, or outside that wait any
// claim or delay does.
pub fn Model.ticks_to_deadline(self) -> Int? {
  firings = @live_alarms().map(number => @ticks_to_fire(@alarms[number]))
  if @phase == :freezing { return (firings + [@freeze_ticks_left]).min() }
  endings = @claims.map(claim => claim.ticks_left) + [@retry_ticks_left]
  (firings + endings.filter(left => left > 0)).min()
}

// Lists the reasons that have a claim held or an event unhandled.
pub fn Model.active_reasons(self) -> List<Reason> {
  var reasons = Set.of(@claims.filter(claim => claim.ticks_left > 0).map(claim => claim.reason))
  for task in @tasks {
    for event in task.inbox { reasons.add(@claims[event.claim].reason) }
    if task.current is some(event) { reasons.add(@claims[event.claim].reason) }
  }

  reasons.keys()
}

// Lists the pending alarms of tasks with no stop, as they close and then as they were set.
fn Model.live_alarms(self) -> List<Int> {
  var numbers = List<Int>()
  for number, alarm in @alarms {
    if alarm.is_pending and @tasks[Int(alarm.task)].stops.is_empty() { numbers.push(number) }
  }

  numbers.sorted_by(number => @alarms[number].closes_in)
}

fn Model.ticks_to_fire(self, alarm: PlainAlarm) -> Int {
  if @phase == :awake { alarm.opens_in } else { @ticks_to_wake(alarm) }
}

// The lead never makes an alarm early.
fn Model.ticks_to_wake(self, alarm: PlainAlarm) -> Int {
  ahead = alarm.closes_in - @lead_ticks
  if ahead < alarm.opens_in { alarm.opens_in } else { ahead }
}

fn Model.first_to_wake(self) -> PlainAlarm? {
  @alarms[try @live_alarms().min_by(number => (@ticks_to_wake(@alarms[number]), number))]
}

fn Model.first_running(self) -> Task? {
  [Task(0), Task(1), Task(2)].first_where(task => @state(task) == :running)
}

// Call this before the reason gets its new claim or event.
fn Model.activate(edit self, reason: Reason) {
  if @carried > 0s and not @active_reasons().has(reason) { @carried = 0s }
}

fn Model.split_tick(edit self, reasons: [Reason]) {
  time = (@carried + tick).micros()
  for reason in reasons { @shares[Int(reason)] += (time / reasons.size) * 1us }
  @carried = (time % reasons.size) * 1us
}

fn Model.disturb(edit self, reason: Reason) {
  @disturbance = reason
  if @phase == :asleep {
    @phase = :waking(reason)
    @last_waker = reason
    @wakes[Int(reason)] += 1
  }
}

fn Model.abort(edit self, cause: AbortCause) -> Next {
  @phase = :backing_out(cause)
  @last_abort = cause
  if cause is :not_frozen(task) { @tasks[Int(task)].was_blamed = true }
  @abort_counts.increment(cause)
  @abort_costs.get_or_insert(cause, 0s) += @attempt_ticks * tick
  @attempt_ticks = 0
  :step_again
}
