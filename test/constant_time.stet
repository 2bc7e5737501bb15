// Times the same steps on a tiny machine and on huge ones. A step that visited each task, reason,
// claim, alarm or device would be thousands of times slower there, which is far beyond any noise.
import doze { Kernel, Reason, Task }
import ../drivers { Drivers }
import ../tests/willing_drivers { WillingDrivers }

const huge = 100_000
const most_slowdown = 10
const steps_in_a_round = 5000
const rounds = 20

type Scene =
  | sleeping    // Goes to sleep, and wakes for a press.
  | racing      // Starts an attempt, and backs out for a press.
  | freezing    // Waits for the newest task to reach a safe point.
  | hung        // Lets the clock tick, while the newest task never reaches a safe point.
  | needed      // Waits while each task has a claim and an event.
  | near_alarm  // Waits for an alarm that's about to close.

fn machine(scene: Scene, tasks: Size, devices: Size, alarms: Size) -> Kernel<Int> {
  var kernel = Kernel<Int>.new()
  for _ in 0..devices { _ = kernel.add_device("device") }
  for _ in 0..tasks {
    _ = kernel.hold(kernel.add_task("task"), kernel.add_reason("reason"), 1ms)
  }

  kernel.advance(1ms)

  // Each alarm has a task of its own. Every other one is stopped, and has an overdue alarm too.
  for n in 0..alarms {
    task = kernel.add_task("sleeper")
    _ = kernel.set_alarm(task, Reason(0), n, 1s, 1h + n * 1ms, 2h - n * 1ms)
    if n % 2 == 1 {
      _ = kernel.set_alarm(task, Reason(0), n, 1s, 2ms, 2ms)
      kernel.stop(task, :debugger)
    }
  }

  kernel.advance(2ms)
  match scene {
    :sleeping | :racing => {}
    :freezing | :hung => _ = kernel.begin_work(Task(tasks - 1))
    :needed => for n in 0..tasks { kernel.interrupt(Reason(n), Task(n), n, 1s) }
    :near_alarm => _ = kernel.set_alarm(Task(0), Reason(0), 0, 1s, 20ms, 20ms)
  }

  kernel
}

fn play_step(edit kernel: Kernel<Int>, scene: Scene) {
  next = with Drivers = WillingDrivers {} { kernel.step() }
  if next is :sleep or (scene is :racing and kernel.phase is :suspending) {
    kernel.interrupt(Reason(0), Task(0), 0, 1s)
  }

  if scene is :hung { kernel.advance(1ms) }
  if scene is not :needed and kernel.receive(Task(0)) is not none { kernel.finish(Task(0)) }
}

// Other work on this computer can only slow a round down, so the fastest one counts.
fn fastest_round(scene: Scene, tasks: Size, devices: Size, alarms: Size) -> Duration {
  var kernel = machine(scene, tasks, devices, alarms), fastest = 1h
  for _ in 0..rounds {
    start = Clock.monotonic()
    for _ in 0..steps_in_a_round { play_step(edit kernel, scene) }
    fastest = min(fastest, Clock.monotonic() - start)
  }

  fastest
}

fn main() -> u8 {
  for scene in Scene.all {
    tiny = fastest_round(scene, 1, 1, 0)
    for (tasks, devices, alarms) in [(huge, 1, 0), (1, huge, 0), (1, 1, huge)] {
      time = fastest_round(scene, tasks, devices, alarms)
      Console.print(
        "{scene.name}, {tasks} tasks, {devices} devices, {alarms} alarms: {time}, against {tiny}"
      )
      if time > tiny * most_slowdown { return 1 }
    }
  }

  0
}
