# doze
A system sleep coordinator, as a Stet package. Simulated tasks hold timed stay-awake claims, and pass
them along with the events that they handle. When none remain, the kernel freezes the tasks at safe
points, powers the devices down in stages, and checks an event counter before it commits. If a button
press races with that, it backs out. A report says what kept the machine awake, and what that cost.

## Using it
Add it with `stet add PATH/TO/doze local/doze`. You provide the drivers and the clock, and run the
tasks. This is examples/race.stet:

```stet
import local/doze { Kernel }
import local/doze/drivers { Answer, Device, Drivers, Stage }

type Board {}

Board is Drivers {
  fn suspend(self, device: Device, stage: Stage) -> Answer {
    Console.print("suspend {Int(device)} {stage.name}")
    :suspended
  }

  fn resume(self, device: Device, stage: Stage) {
    Console.print("resume {Int(device)} {stage.name}")
  }
}

fn main() {
  var kernel = Kernel<Text>.new()
  input = kernel.add_task("input")
  button = kernel.add_reason("button")
  for name in ["bus", "flash"] { _ = kernel.add_device(name) }

  with Drivers = Board {} {
    for _ in 0..5 { _ = kernel.step() }  // Nothing is held, so the machine starts going down.
    kernel.interrupt(button, input, "play", 200ms)
    while kernel.step() is :step_again {}  // It backs out.
  }

  while kernel.receive(input) is some(event) {
    Console.print("got {event.message}")
    kernel.finish(input)  // This releases the event's claim too.
  }
}
```
```text
suspend 1 quiesce
suspend 0 quiesce
suspend 1 save_state
resume 1 save_state
resume 0 quiesce
resume 1 quiesce
got play
```

A real main loop delivers interrupts, runs its tasks, calls `step`, and then calls `advance` with the
time that has passed. `play_until` in demo/player.stet is one to copy.

| Call | What it does |
|-|-|
| `add_task`, `add_device`, `add_reason` | Describe the machine. A reason is what a claim is for, and has a row in the report. |
| `hold`, `extend`, `release` | Keep the machine awake, until a timeout at most. |
| `interrupt` | Reports a wake event from the hardware, with a new claim. It may come between any two steps. |
| `receive`, `send`, `finish` | Take an event and its claim, pass the claim on with another event, and mark the event as handled. |
| `begin_work`, `end_work` | Leave a safe point and come back, for work that isn't an event. |
| `stop`, `lift_stop`, `state` | Stop a task for job control or a debugger, and ask what it's doing. |
| `step` | Goes one step toward sleep or back, and returns `:step_again`, `:wait` or `:sleep`. |
| `advance`, `next_deadline` | Move the clock, and say how long a `:wait` can last. |
| `report` | Says where the time went. Its `format` adds the battery life that each row cost. |

Use a task, a reason or a claim only with the kernel that returned it. Another kernel may panic, or
take it for one of its own.

## The demo
`stet run demo/main.stet` plays an hour of music on a simulated pocket player, which sleeps while its
sound buffer drains:

```text
Asleep for 91.4% of 3600.000 s, in 447 sleeps. A full battery would last 22.67 h.

Claims for  Taken  Timed out  Events  Wakes     Active       Cost  Life lost
backlight      33         33       0      0  164.965 s  163.098 s     9.15 h
refill        450          0     900    424   77.080 s   84.564 s     3.97 h
button         33          0      66     22    1.122 s    1.725 s     0.07 h

Aborted because          Attempts      Cost  Life lost
scanner didn't freeze          53  31.800 s     1.35 h
flash refused                  54  28.644 s     1.21 h
button raced with sleep         7   0.221 s     0.01 h

Other time awake: 0.022 s

33 of 33 presses were answered, the slowest in 54ms.
The sound dropped out 0 times.
The uploader stayed stopped.
```

"Life lost" is how much longer the battery would last if the player had slept through that row alone.

## Speed
The check before sleeping compares two integers. Freezing and thawing visit no task, and taking or
ending one of n claims takes O(log n) time. bench/main.stet measured these on one core:

| Tasks and reasons | Sleep, wake and handle a press, with 4 devices | Replace a claim, while each task holds one |
|-:|-:|-:|
| 10 | 140 ns | 60 ns |
| 1,000 | 120 ns | 60 ns |
| 1,000,000 | 140 ns | 650 ns |

## What's proved
These hold for any order of calls and any answers from the drivers. The proofs are checked for
messages that are Ints, and are about calls that don't panic.
- The machine is never asleep while a claim is held or a wake event is unhandled. If there's one
  during an attempt, the next step aborts the attempt, and suspends nothing more.
- A claim lasts until its timeout, unless its holder releases it or finishes its event.
- A task receives its events once each and in order, and each is unhandled until the task finishes it.
- Backing out and waking resume exactly the stages that drivers suspended, in reverse order. Each
  step resumes one, and the tasks thaw only when none is left.
- No task runs while a device is suspended.
- A stopped task stays stopped until each of its stops has been lifted.
- A call that's refused changes nothing.

## What's only tested
- That an idle machine gets all the way to sleep, and asks every device in every stage.
- That a claim ends on time, who holds it as it's passed along, and the delays for freezing and retrying.
- That the check, and the descent around it, take no longer on a huge machine.
- Every number in the report.

The tests compare the kernel with a plain model on random calls, press a button at every step of an
attempt, and run buttons, tasks and the idle loop at the same time. Ids and indexes are checked at
run time.
