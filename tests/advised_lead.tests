// Follows README.md's advice on the wake lead, with drivers that take time.
import doze { Device, Kernel, Next, Settings, Span }
import ../demo/board { Board, Part }
import ../drivers { Answer, Drivers, Stage }

type Milliseconds = Int where 0 <= it <= 20

// What one device does at one stage, and how long that takes.
data Timing { answer: Answer, suspend: Milliseconds, resume: Milliseconds }

// This is README.md's rule, so change the two together.
fn advised_lead(timings: [Timing]) -> Span {
  waking = timings.filter(timing => timing.answer == :suspended).sum(timing => timing.resume)
  slowest_suspend = timings.map(timing => timing.suspend).max() else 0
  (waking + slowest_suspend) * 1ms
}

// Returns when a task hears of its alarm, if another works until `work_end` and nothing else keeps
// the machine awake. `timed_step` takes a step, and says how long its driver took.
fn heard_at(
  devices: Size,
  lead: Span,
  work_end: Duration,
  earliest: Duration,
  latest: Duration,
  timed_step: fn(edit Kernel<Text>) -> (Next, Duration),
) -> Duration {
  var kernel = Kernel<Text>.new(Settings { wake_lead: lead })
  (listener, worker) = (kernel.add_task("listener"), kernel.add_task("worker"))
  for _ in 0..devices { _ = kernel.add_device("device") }
  _ = kernel.set_alarm(listener, kernel.add_reason("alarm"), "ring", 1s, earliest, latest)
  expect kernel.begin_work(worker)
  loop {
    if kernel.state(worker) == :running and work_end <= kernel.now { kernel.end_work(worker) }
    if kernel.receive(listener) is not none { return kernel.now }
    (next, spent) = timed_step(edit kernel)
    if next == :step_again {
      kernel.advance(spent)
    } else {
      var until = kernel.next_deadline() else panic("the alarm was lost")
      if kernel.state(worker) == :running { until = min(until, work_end) }
      kernel.advance(until - kernel.now)
    }
  }
}

// Counts the timings, of 10,000, in which a task on the demo's board hears after its window closes.
fn late_on_board(start: Board, lead: Span, window: Duration) -> Int {
  var late = 0
  for work_end in 0..100 {
    for closes in 60..160 {
      var board = copy start
      (earliest, latest) = (closes * 1ms - window, closes * 1ms)
      time = heard_at(Part.all.size, lead, work_end * 1ms, earliest, latest, (edit kernel) => {
        next = with Drivers = edit board { kernel.step() }
        (next, replace(edit board.time_spent, 0s))
      })

      expect earliest <= time
      if latest < time { late += 1 }
    }
  }

  late
}

// Times each of the board's calls, as its user would.
fn measure(take board: Board) -> List<Timing> {
  var moves = List<(Device, Stage, Answer, Duration)>(), timings = List<Timing>()
  for stage in Stage.all {
    for part in reverse Part.all {
      device = Device(Int(part))
      answer = with Drivers = edit board { Drivers.suspend(device, stage) }
      moves.push((device, stage, answer, replace(edit board.time_spent, 0s)))
    }
  }

  for (device, stage, answer, down) in reverse moves {
    if answer == :suspended {
      with Drivers = edit board { Drivers.resume(device, stage) }
    }

    up = replace(edit board.time_spent, 0s)
    timings.push(Timing { answer, suspend: down.ms(), resume: up.ms() })
  }

  timings
}

test "with the advised lead, a task on the demo's board hears inside its window" {
  (is_screen_on, lead, window) = each((false, 28ms, 30ms), (true, 40ms, 40ms))
  expect advised_lead(measure(Board { is_screen_on })) == lead
  expect late_on_board(Board { is_screen_on }, lead, window) == 0
}

test "a lead that only covers the waking isn't enough" {
  expect late_on_board(Board {}, 22ms, 30ms) == 270
}

type Timings = List<[Timing; 3]> where it.size <= 3  // For each device and stage

type TimedBoard { timings: Timings, time_spent: Duration = 0s }

TimedBoard is Drivers {
  fn suspend(edit self, device: Device, stage: Stage) -> Answer {
    timing = @timings[Int(device)][Int(stage)]
    @time_spent += timing.suspend * 1ms
    timing.answer
  }

  fn resume(edit self, device: Device, stage: Stage) {
    @time_spent += @timings[Int(device)][Int(stage)].resume * 1ms
  }
}

// The windows open at each millisecond of the longest descent, and of backing out of it.
test "with the advised lead, a task on any board hears inside a window that's at least that long" (
  timings: Timings,
  slack: Milliseconds,
) {
  lead = advised_lead(timings.flat_map(stages => copy stages[..]))
  work_end = each(0s, 49ms, 99ms, 1h)
  for opens in 0..460 {
    var board = TimedBoard { timings }
    (earliest, latest) = (opens * 1ms, (opens + slack) * 1ms + lead)
    time = heard_at(timings.size, lead, work_end, earliest, latest, (edit kernel) => {
      next = with Drivers = edit board { kernel.step() }
      (next, replace(edit board.time_spent, 0s))
    })

    expect earliest <= time <= latest
  }
}
