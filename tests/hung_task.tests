// Tasks that are slow to freeze or that hang: how attempts wait for them, and what they pay.
import doze { AbortCost, Kernel, Task }
import ../drivers { Drivers }
import ./rig {
  StrictDrivers, ages, blame, button, decoder, drain, input, player, player_without_devices, refill,
  row, run_until, scanner, settle,
}

with Drivers = StrictDrivers {}

test "a task that won't freeze aborts the attempt, and the next one waits" {
  var kernel = player()
  expect kernel.begin_work(scanner)
  expect settle(edit kernel) == :wait and kernel.next_deadline() == 100ms
  kernel.advance(100ms)
  expect kernel.step() == :step_again and kernel.phase == :backing_out(:not_frozen(scanner))
  kernel.end_work(scanner)
  expect settle(edit kernel) == :wait and kernel.next_deadline() == 600ms
  expect kernel.state(decoder) == :ready
  kernel.advance(500ms)
  expect settle(edit kernel) == :sleep
}

test "a hung task costs one attempt, and the player sleeps as soon as it's done" {
  var kernel = player()
  expect kernel.begin_work(scanner)
  expect run_until(edit kernel, 1h) == [0s]
  expect kernel.phase == :awake and kernel.state(decoder) == :ready
  expect kernel.next_deadline() is none and blame(kernel, scanner) == (1, 1h)
  kernel.end_work(scanner)
  expect settle(edit kernel) == :sleep and kernel.now == 1h
}

test "a safe point counts even if new work begins at once, and the delay still has to end" {
  var kernel = player()
  expect kernel.begin_work(scanner)
  expect run_until(edit kernel, 300ms) == [0s]
  kernel.end_work(scanner)
  expect kernel.begin_work(scanner)
  expect run_until(edit kernel, 699ms) == [600ms] and kernel.phase == :freezing
  expect run_until(edit kernel, 700ms).is_empty() and kernel.phase == :awake
  expect run_until(edit kernel, 10s).is_empty() and blame(kernel, scanner) == (2, 10s)
}

test "a safe point counts even if it's reached before the attempt has backed out" {
  var kernel = player()
  expect kernel.begin_work(scanner) and settle(edit kernel) == :wait
  kernel.advance(100ms)
  expect kernel.step() == :step_again and kernel.phase == :backing_out(:not_frozen(scanner))
  kernel.end_work(scanner)
  expect settle(edit kernel) == :wait and kernel.begin_work(scanner)
  expect run_until(edit kernel, 10s) == [600ms]
}

test "two hung tasks are each blamed once, in the order they were added" {
  var kernel = player()
  expect kernel.begin_work(decoder) and kernel.begin_work(scanner)
  expect run_until(edit kernel, 2s) == [0s]
  kernel.end_work(decoder)
  expect run_until(edit kernel, 5s) == [2s]
  kernel.end_work(scanner)
  expect run_until(edit kernel, 5s) == [5s] and kernel.phase == :asleep
  expect blame(kernel, decoder) == (1, 2s) and blame(kernel, scanner) == (1, 3s)
}

test "another task's safe point doesn't end the wait for a hung one" {
  var kernel = player()
  expect kernel.begin_work(decoder) and kernel.begin_work(scanner)
  expect run_until(edit kernel, 2s) == [0s]
  kernel.end_work(scanner)
  expect run_until(edit kernel, 5s).is_empty() and blame(kernel, decoder) == (1, 5s)
}

test "presses and alarms work through the wait, and the hung task pays for the rest of it" {
  var kernel = player()
  expect kernel.begin_work(scanner)
  _ = kernel.set_alarm(input, refill, "low", 200ms, 3s, 4s)
  expect run_until(edit kernel, 1s) == [0s]
  kernel.interrupt(button, input, "press", 200ms)
  expect settle(edit kernel) == :wait and kernel.receive(input)?.message == "press"
  expect run_until(edit kernel, 1050ms).is_empty()
  kernel.finish(input)
  expect settle(edit kernel) == :wait and kernel.next_deadline() == 3s
  expect run_until(edit kernel, 3s).is_empty() and drain(edit kernel, input) == ["low"]
  expect run_until(edit kernel, 5s).is_empty()
  expect row(kernel, "button").cost() == 50ms and row(kernel, "refill").cost() == 0s
  expect blame(kernel, scanner) == (1, 4950ms)
}

test "an alarm that's near pays only once the hung task is done" {
  var kernel = player()
  expect kernel.begin_work(scanner)
  _ = kernel.set_alarm(input, refill, "low", 200ms, 3s, 3s)
  expect run_until(edit kernel, 2980ms) == [0s]
  kernel.end_work(scanner)
  expect run_until(edit kernel, 3s).is_empty()
  expect blame(kernel, scanner) == (1, 2980ms) and row(kernel, "refill").cost() == 20ms
}

test "a stop doesn't end the wait for a hung task, which is still stopped after the sleep" {
  var kernel = player_without_devices()
  expect kernel.begin_work(input)
  _ = run_until(edit kernel, 1s)
  kernel.stop(input, :debugger)
  _ = run_until(edit kernel, 2s)
  expect kernel.state(input) == :running and kernel.phase == :awake
  kernel.end_work(input)
  expect settle(edit kernel) == :sleep and kernel.state(input) == :stopped
  expect blame(kernel, input) == (1, 2s)

  _ = run_until(edit kernel, 3s)
  kernel.interrupt(button, decoder, "press", 200ms)
  expect settle(edit kernel) == :wait and kernel.phase == :awake
  expect kernel.state(decoder) == :ready and kernel.state(input) == :stopped
}

test "a claim that a hung task forgets is charged to its reason, and the task pays for the rest" {
  var kernel = player_without_devices()
  expect kernel.begin_work(input)
  _ = run_until(edit kernel, 1s)
  _ = kernel.hold(input, button, 200ms)
  _ = run_until(edit kernel, 2s)
  expect kernel.phase == :awake and kernel.next_deadline() is none
  expect row(kernel, "button").timeouts == 1 and row(kernel, "button").cost() == 200ms
  expect blame(kernel, input) == (1, 1800ms)
}

test "a step that comes after the freeze timeout gives up then, and the delay counts from it" {
  var kernel = player_without_devices()
  expect kernel.begin_work(input) and settle(edit kernel) == :wait
  kernel.advance(150ms)
  expect kernel.next_deadline() == 100ms
  expect kernel.step() == :step_again and kernel.phase == :backing_out(:not_frozen(input))
  kernel.end_work(input)
  expect settle(edit kernel) == :wait and kernel.phase == :awake
  expect kernel.next_deadline() == 650ms and blame(kernel, input) == (1, 150ms)
}

test "once the clock has stopped, the delay ends at the next advance, and the hang doesn't" {
  var kernel = player()
  kernel.advance(ages)
  expect kernel.begin_work(scanner) and settle(edit kernel) == :wait
  is_done = each(true, false)
  if is_done { kernel.end_work(scanner) }
  expect settle(edit kernel) == :wait and kernel.next_deadline() == ages
  kernel.advance(0s)
  expect kernel.next_deadline() is none
  expect settle(edit kernel) == if is_done { doze.Next.sleep } else { :wait }
}

test "a slow task pays for the wait, and not the waker or a driver that then refuses" {
  var kernel = player()
  expect settle(edit kernel) == :sleep
  kernel.interrupt(refill, decoder, "low", 1s)
  expect settle(edit kernel) == :wait and kernel.receive(decoder) is not none
  expect kernel.begin_work(scanner)
  kernel.finish(decoder)
  expect settle(edit kernel) == :wait
  kernel.advance(0s)
  expect kernel.report().aborts.is_empty()

  kernel.advance(99ms)
  kernel.end_work(scanner)
  Drivers.suspend.answer_next(each(:suspended, :refused))
  _ = settle(edit kernel)
  report = kernel.report()
  expect report.aborts[0]
    == AbortCost { cause: :not_frozen(scanner), culprit: "scanner", count: 0, cost: 99ms }
  expect report.elapsed == 99ms and report.reasons.all(row => row.cost() == 0s)
}

test "a hung task is blamed even if a refill always comes before the freeze timeout" {
  var kernel = player()
  expect kernel.begin_work(scanner)
  for _ in 0..10 {
    expect settle(edit kernel) == :wait and kernel.phase == :freezing
    kernel.advance(50ms)
    kernel.interrupt(refill, decoder, "low", 1s)
    expect settle(edit kernel) == :wait and kernel.receive(decoder) is not none
    kernel.finish(decoder)
  }

  expect kernel.report().aborts == [
    AbortCost { cause: :not_frozen(scanner), culprit: "scanner", count: 0, cost: 500ms },
    AbortCost { cause: :wakeup(refill), culprit: "refill", count: 10, cost: 0s },
  ]
}

// test/constant_time.stet times these ticks.
test "the newest of 100,000 tasks is blamed once in a minute of ticks" {
  var kernel = Kernel<Text>.new()
  for _ in 1..100_000 { _ = kernel.add_task("healthy") }
  newest = kernel.add_task("hung")
  expect kernel.begin_work(newest)
  for _ in 0..60_000 {
    expect settle(edit kernel) == :wait
    kernel.advance(1ms)
  }

  expect blame(kernel, newest) == (1, 60s)
}

type Worker = Int where 0 <= it < 3
type Milliseconds = Int where 0 <= it <= 2000

type Action =
  | work(Worker)
  | rest(Worker)
  | restart(Worker)  // Ends its work and at once begins more.
  | press(Worker)
  | alarm(Worker, Milliseconds)
  | stop(Worker)
  | lift_stop(Worker)
  | step
  | jump(Milliseconds)  // Moves the clock with no step.
  | run(Milliseconds)

// A player, and the attempts that each task's row had when it was last at a safe point.
type Watched { kernel: Kernel<Text>, attempts_before: [Int; 3] = [0; 3] }

fn Watched.rest(edit self, worker: Worker) {
  if @kernel.state(Task(worker)) == :running { @kernel.end_work(Task(worker)) }
  @attempts_before[worker] = blame(@kernel, Task(worker)).0
}

fn Watched.act(edit self, action: Action) {
  match action {
    :work(worker) => _ = @kernel.begin_work(Task(worker))
    :rest(worker) => @rest(worker)
    :restart(worker) => {
      @rest(worker)
      _ = @kernel.begin_work(Task(worker))
    }
    :press(worker) => @kernel.interrupt(button, Task(worker), "press", 200ms)
    :alarm(worker, delay) => if @kernel.state(Task(worker)) is :running | :ready {
      time = @kernel.now + delay * 1ms
      _ = @kernel.set_alarm(Task(worker), refill, "low", 200ms, time, time)
    }
    :stop(worker) => @kernel.stop(Task(worker), :debugger)
    :lift_stop(worker) => @kernel.lift_stop(Task(worker), :debugger)
    :step => _ = @kernel.step()
    :jump(time) => @kernel.advance(time * 1ms)
    :run(time) => _ = run_until(edit @kernel, @kernel.now + time * 1ms)
  }

  for worker in 0..3 {
    _ = drain(edit @kernel, Task(worker))
    expect blame(@kernel, Task(worker)).0 <= @attempts_before[worker] + 1
  }
}

test "a piece of work is blamed for one attempt at most, and then the player sleeps" (
  hung: Worker,
  actions: List<Action>,
) {
  var watched = Watched { kernel: player() }
  watched.act(:work(hung))
  for action in actions { watched.act(action) }

  // Any alarm has fired after 2 s, and the delay before a retry is over.
  for worker in 0..3 { watched.act(:lift_stop(worker)) }
  watched.act(:run(2000))
  for worker in 0..3 { watched.act(:rest(worker)) }
  watched.act(:run(500))
  expect watched.kernel.phase == :asleep
}
