// Follows README.md's advice on the wake lead, with drivers that take time.
import doze { Kernel, Next, Settings, Span }
import ../demo/board { Board, Part }
import ../drivers { Drivers }

// Returns when a task hears of its alarm, if another works until `work_end` and nothing else keeps
// the machine awake. `timed_step` takes a step, and says how long its driver took.
fn heard_at(
  devices: Size,
  lead: Span,
  work_end: Duration,
  earliest: Duration,
  latest: Duration,
  timed_step: fn(edit Kernel<Text>) -> (Next, Duration),
) -> Duration {
  var kernel = Kernel<Text>.new(Settings { wake_lead: lead })
  (listener, worker) = (kernel.add_task("listener"), kernel.add_task("worker"))
  for _ in 0..devices { _ = kernel.add_device("device") }
  _ = kernel.set_alarm(listener, kernel.add_reason("alarm"), "ring", 1s, earliest, latest)
  expect kernel.begin_work(worker)
  loop {
    if kernel.state(worker) == :running and work_end <= kernel.now { kernel.end_work(worker) }
    if kernel.receive(listener) is not none { return kernel.now }
    (next, spent) = timed_step(edit kernel)
    if next == :step_again {
      kernel.advance(spent)
    } else {
      var until = kernel.next_deadline() else panic("the alarm was lost")
      if kernel.state(worker) == :running { until = min(until, work_end) }
      kernel.advance(until - kernel.now)
    }
  }
}

// Counts the timings, of 10,000, in which a task on the demo's board hears after its window closes.
fn late_on_board(start: Board, lead: Span, window: Duration) -> Int {
  var late = 0
  for work_end in 0..100 {
    for closes in 60..160 {
      var board = copy start
      (earliest, latest) = (closes * 1ms - window, closes * 1ms)
      time = heard_at(Part.all.size, lead, work_end * 1ms, earliest, latest, (edit kernel) => {
        next = with Drivers = edit board { kernel.step() }
        (next, replace(edit board.time_spent, 0s))
      })

      expect earliest <= time
      if latest < time { late += 1 }
    }
  }

  late
}

test "with the advised lead, a task on the demo's board hears inside its window" {
  expect late_on_board(Board {}, 22ms, 30ms) == 0
}
