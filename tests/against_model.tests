// Makes the same calls of the kernel and of the model, and compares all that a caller can see.
import doze {
  Alarm, Claim, Device, Kernel, Reason, ReasonCost, Refusal, Settings, StopReason, Task,
}
import random { Rng }
import ../drivers { Answer, Drivers, Stage }
import ./model {
  DriverCall, Model, PlainAlarm, PlainEvent, freeze_ticks, retry_ticks, shortest_sleep_ticks, tick,
}

type Scripted { answer: Answer = :suspended, calls: List<DriverCall> = [] }

Scripted is Drivers {
  fn suspend(edit self, device: Device, stage: Stage) -> Answer {
    @calls.push(:suspend(device, stage))
    @answer
  }

  fn resume(edit self, device: Device, stage: Stage) { @calls.push(:resume(device, stage)) }
}

// One series of random calls, and the machine that they're made on.
data Run {
  seed: u32,
  calls: Int = 400,
  unrest_percent: Int,     // The calls that make work for the machine, or get in its way
  alarm_percent: Int = 0,  // Those of the other calls that set or cancel an alarm
  lead_ticks: Int = 0,
  is_work_slow: Bool = false,  // Then a piece of work often outlasts the delay before a retry.
}

// `claims` has the kernel's handle for each of the model's claims that a task has seen.
type Pair {
  kernel: Kernel<Int>,
  model: Model,
  drivers: Scripted,
  claims: Map<Int, Claim>,
  alarms: List<Alarm> = [],
  is_work_slow: Bool,
}

fn Pair.new(run: Run) -> Pair {
  Run { lead_ticks, is_work_slow, .. } = run
  settings = Settings {
    freeze_timeout: freeze_ticks * tick,
    retry_delay: retry_ticks * tick,
    shortest_sleep: shortest_sleep_ticks * tick,
    wake_lead: lead_ticks * tick,
  }

  var kernel = Kernel<Int>.new(settings)
  for n in 0..3 { _ = (kernel.add_task("task {n}"), kernel.add_reason("{n}")) }
  for n in 0..2 { _ = kernel.add_device("device {n}") }
  Pair { kernel, model: Model { lead_ticks }, drivers: Scripted {}, claims: Map(), is_work_slow }
}

fn refusal_of(call: fn() fails Refusal) -> Refusal? {
  call() catch refusal { return refusal }
  none
}

// Makes more work for the machine, or gets in the way of its work.
fn Pair.disturb(edit self, edit rng: Rng) {
  task = Task(rng.below(3))
  reason = Reason(rng.below(3))
  ticks = 1 + rng.below(8)
  message = rng.below(1000)
  match rng.below(6) {
    0 => {
      expected = @model.refusal(task)
      number = @model.claims.size
      expect refusal_of(() => { @claims[number] = @kernel.hold(task, reason, ticks * tick) })
        == expected

      if expected is none { @model.hold(task, reason, ticks) }
    }
    1 => {
      @kernel.interrupt(reason, task, message, ticks * tick)
      @model.interrupt(reason, task, message, ticks)
    }
    2 => {
      is_ready = @model.state(task) == :ready
      expect @kernel.begin_work(task) == is_ready
      if is_ready { @model.tasks[Int(task)].is_working = true }
    }
    3 => {
      stop = StopReason.all[rng.below(2)]
      @kernel.stop(task, stop)
      @model.tasks[Int(task)].stops.add(stop)
    }
    4 => @add_device()
    else => for _ in 0..3 { @use_claim(edit rng) }
  }
}

// A board with many devices would seldom get to sleep, so only the refusals go on after the third.
fn Pair.add_device(edit self) {
  number = @model.devices.size
  if @model.phase != :awake {
    expect @kernel.add_device("late") fails :not_awake
  } else if number < 3 {
    expect @kernel.add_device("device {number}") == Device(number)
    @model.devices.push(Device(number))
  }
}

// Uses a recent claim, which may have ended or be another task's.
fn Pair.use_claim(edit self, edit rng: Rng) {
  number = rng.choice(@claims.keys().last_items(3)) else return
  claim = @claims[number]
  task = if rng.below(4) > 0 and @model.holder(number) is some(holder) {
    holder
  } else {
    Task(rng.below(3))
  }

  var expected = @model.refusal(task, number)
  match rng.below(3) {
    0 => {
      expect refusal_of(() => @kernel.release(task, claim)) == expected
      if expected is none { @model.claims[number].ticks_left = 0 }
    }
    1 => {
      ticks = 1 + rng.below(8)
      edit left = @model.claims[number].ticks_left
      if expected is none and left == 0 { expected = :claim_ended }
      expect refusal_of(() => @kernel.extend(task, claim, ticks * tick)) == expected
      if expected is none { left = max(left, ticks) }
    }
    else => {
      to = Task(rng.below(3))
      expect refusal_of(() => @kernel.send(task, claim, to, number)) == expected
      if expected is none {
        @model.send(to, PlainEvent { message: number, claim: number })
      }
    }
  }
}

// The window may be empty, open already or in the past.
fn Pair.set_alarm(edit self, edit rng: Rng) {
  opens_in = rng.below([8, 40][rng.below(2)]) - 3
  alarm = PlainAlarm {
    task: Task(rng.below(3)),
    reason: Reason(rng.below(3)),
    message: rng.below(1000),
    timeout_ticks: 1 + rng.below(8),
    opens_in,
    closes_in: opens_in + rng.below(8) - 1,
  }

  var expected = @model.refusal(alarm.task)
  if expected is none and alarm.closes_in < opens_in { expected = :empty_window }
  (earliest, latest) = (@kernel.now + opens_in * tick, @kernel.now + alarm.closes_in * tick)
  timeout = alarm.timeout_ticks * tick
  expect refusal_of(() => {
    @alarms.push(
      @kernel.set_alarm(alarm.task, alarm.reason, alarm.message, timeout, earliest, latest)
    )
  }) == expected

  if expected is none { @model.alarms.push(alarm) }
}

// Cancels a recent alarm, which may be over or be another task's.
fn Pair.cancel_alarm(edit self, edit rng: Rng) {
  number = @alarms.size - 1 - rng.below(4)
  alarm = @model.alarms.get(number) else return
  task = if rng.below(4) > 0 { alarm.task } else { Task(rng.below(3)) }
  var expected = @model.refusal(task), was_pending = false
  if expected is none and alarm.is_pending and task != alarm.task { expected = :not_setter }
  expect refusal_of(() => { was_pending = @kernel.cancel_alarm(task, @alarms[number]) }) == expected
  if expected is none {
    expect was_pending == replace(edit @model.alarms[number].is_pending, false)
  }
}

// Lets a task get on with what it has to do.
fn Pair.run_task(edit self, edit rng: Rng) {
  task = Task(rng.below(3))
  match rng.below(4) {
    0 => {
      received = @kernel.receive(task)
      expected = @model.receive(task)
      expect received?.message == expected?.message
      if received is some(event) and expected is some(plain) {
        expect @claims.get_or_insert(plain.claim, event.claim) == event.claim
      }
    }
    1 => {
      keep_claim = rng.below(3) == 0
      refusal = refusal_of(() => @kernel.finish(task, keep_claim))
      current = @model.tasks[Int(task)].current.take()
      expect refusal == if current is none { Refusal.no_event } else { none }
      if current is some(event) and not keep_claim and @model.holder(event.claim) == task {
        @model.claims[event.claim].ticks_left = 0
      }
    }
    2 => {
      if @is_work_slow and rng.below(10) > 0 { return }
      was_working = @model.end_work(task)
      expect refusal_of(() => @kernel.end_work(task))
        == if was_working { none } else { Refusal.not_working }
    }
    else => {
      stop = StopReason.all[rng.below(2)]
      @kernel.lift_stop(task, stop)
      @model.tasks[Int(task)].stops.swap_remove(stop)
    }
  }
}

fn Pair.step(edit self, edit rng: Rng) {
  answer: Answer = match rng.below(20) {
    0 => :refused
    1..=4 => :skipped
    else => :suspended
  }

  @drivers.answer = answer
  next = with Drivers = edit @drivers { @kernel.step() }
  expect next == @model.step(answer)
  expect replace(edit @drivers.calls, []) == replace(edit @model.calls, [])
  if next == :sleep { expect @model.active_reasons().is_empty() }
}

// Alarms make so much work that the machine would seldom get to sleep without these quiet spells.
fn Pair.catch_up(edit self, edit rng: Rng) {
  for call in 0..100 {
    if call < 90 { @run_task(edit rng) } else { @step(edit rng) }
    @model.fire_alarms()
  }
}

fn Pair.compare_state(self) {
  expect @kernel.phase == @model.phase
  expect @kernel.next_deadline()
    == @model.ticks_to_deadline().map(left => @kernel.now + left * tick)
  for number, task in @model.tasks {
    expect @kernel.state(Task(number)) == @model.state(Task(number))
    expect @kernel.unhandled_events(Task(number)) == task.inbox.size + Int(task.current is not none)
  }

  for number, claim in @claims {
    left = @model.claims[number].ticks_left
    expect @kernel.is_held(claim) == (left > 0)
    expect @kernel.deadline(claim) == if left > 0 { @kernel.now + left * tick } else { none }
    expect @kernel.holder(claim) == @model.holder(number)
  }
}

fn Pair.compare_reports(self) {
  report = @kernel.report()
  var total = report.asleep + report.other
  for row in report.reasons {
    number = row.name.to_int() else panic("a reason's name is its number")
    expect row == ReasonCost {
      name: row.name,
      claims: @model.claims.count(claim => claim.reason == Reason(number)),
      timeouts: @model.timeouts[number],
      events: @model.events[number],
      wakes: @model.wakes[number],
      alarms: @model.fired[number],
      alarms_awake: @model.fired_awake[number],
      active: @model.active[number],
      share: @model.shares[number],
      transitions: @model.transitions[number],
    }

    total += row.cost()
  }

  for row in report.aborts {
    expect row.culprit == match row.cause {
      :wakeup(reason) => "{Int(reason)}"
      :not_frozen(task) => "task {Int(task)}"
      :refused(device) => "device {Int(device)}"
    }

    total += row.cost
  }

  expect report.reasons.map(row => row.name).sorted() == ["0", "1", "2"]
  expect report.reasons.map(row => row.share + row.transitions).reversed().is_sorted()
  expect report.aborts.map(row => row.cost).reversed().is_sorted()
  expect report.sleeps == @model.sleeps
  expect Map.of(report.aborts, row => (row.cause, row.count)) == @model.abort_counts
  expect Map.of(report.aborts, row => (row.cause, row.cost)) == @model.abort_costs
  expect report.asleep == @model.asleep and total == report.elapsed
}

fn compare_run(run: Run) -> Pair {
  var pair = Pair.new(run), rng = random.new(run.seed)
  for _ in 0..run.calls {
    if rng.below(100) < run.unrest_percent {
      pair.disturb(edit rng)
    } else if run.alarm_percent > 0 and rng.below(100) < run.alarm_percent {
      match rng.below(6) {
        0..=3 => pair.set_alarm(edit rng)
        4 => pair.cancel_alarm(edit rng)
        else => pair.catch_up(edit rng)
      }
    } else {
      match rng.below(10) {
        0..=4 => pair.run_task(edit rng)
        5..=8 => pair.step(edit rng)
        else => {
          ticks = rng.below(5)
          pair.kernel.advance(ticks * tick)
          for _ in 0..ticks { pair.model.pass_tick() }
          pair.compare_reports()
        }
      }
    }

    pair.model.fire_alarms()
    pair.compare_state()
  }

  pair.compare_reports()
  pair
}

test "the kernel agrees with the model" (seed: u32) {
  _ = compare_run(Run { seed, unrest_percent: each(3, 10, 30) })
}

test "a long run agrees too, and has sleeps and every kind of abort" {
  report = compare_run(Run { seed: 1, calls: 10_000, unrest_percent: 5 }).kernel.report()
  expect report.sleeps > 10
  expect report.aborts.any(row => row.cause is :wakeup(_))
  expect report.aborts.any(row => row.cause is :not_frozen(_))
  expect report.aborts.any(row => row.cause is :refused(_))
}

test "the kernel agrees with the model when tasks set alarms" (seed: u32) {
  (unrest_percent, alarm_percent) = each((1, 10), (3, 20), (10, 30))
  _ = compare_run(Run { seed, unrest_percent, alarm_percent })
}

test "a long run with alarms agrees, and they fire both while it's awake and while it isn't" {
  run = Run { seed: 1, calls: 10_000, unrest_percent: 2, alarm_percent: 20 }
  report = compare_run(run).kernel.report()
  expect report.sleeps > 10
  expect report.reasons.all(row => 10 < row.alarms_awake < row.alarms - 5)
}

// Windows are up to 6 ticks long, so these leads are longer than few, many and all of them.
test "the kernel agrees with the model when there's a wake lead" (seed: u32) {
  (unrest_percent, alarm_percent, lead_ticks) =
    each((1, 10, 1), (3, 20, 3), (10, 30, 2), (1, 20, 7))
  _ = compare_run(Run { seed, unrest_percent, alarm_percent, lead_ticks })
}

test "a long run with a wake lead agrees, and has alarms that fire while it isn't awake" {
  run = Run { seed: 1, calls: 15_000, unrest_percent: 2, alarm_percent: 20, lead_ticks: each(2, 4) }
  report = compare_run(run).kernel.report()
  expect report.sleeps > 10
  expect report.reasons.all(row => 10 < row.alarms_awake < row.alarms - 5)
}

test "long runs with slow work agree, and each task is blamed for several attempts" {
  alarm_percent = each(0, 2)
  var sleeps = 0, blamed = [0; 3]
  for seed in 0..8 {
    run = Run { seed: u32(seed), calls: 6000, unrest_percent: 5, alarm_percent, is_work_slow: true }
    report = compare_run(run).kernel.report()
    sleeps += report.sleeps
    for row in report.aborts {
      if row.cause is :not_frozen(task) { blamed[Int(task)] += row.count }
    }
  }

  expect sleeps > 10 and blamed.all(count => count > 1)
}
