# doze
A system sleep coordinator, as a Stet package. Simulated tasks hold timed stay-awake claims, and pass
them along with the events that they handle. When none remain, the kernel freezes the tasks at safe
points, powers the devices down in stages, and checks an event counter before it commits. If a button
press races with that, it backs out. Tasks can set alarms, which share a wake where their windows allow.
A report says what kept the machine awake, and what that cost.

## Using it
Add it with `stet add PATH/TO/doze local/doze`. You provide the drivers and the clock, and run the
tasks. This is examples/race.stet:

```stet
import local/doze { Kernel }
import local/doze/drivers { Answer, Device, Drivers, Stage }

type Board {}

Board is Drivers {
  fn suspend(self, device: Device, stage: Stage) -> Answer {
    Console.print("suspend {Int(device)} {stage.name}")
    :suspended
  }

  fn resume(self, device: Device, stage: Stage) {
    Console.print("resume {Int(device)} {stage.name}")
  }
}

fn main() {
  var kernel = Kernel<Text>.new()
  input = kernel.add_task("input")
  button = kernel.add_reason("button")
  for name in ["bus", "flash"] { _ = kernel.add_device(name) }

  with Drivers = Board {} {
    for _ in 0..5 { _ = kernel.step() }  // Nothing is held, so the machine starts going down.
    kernel.interrupt(button, input, "play", 200ms)
    while kernel.step() is :step_again {}  // It backs out.
  }

  while kernel.receive(input) is some(event) {
    Console.print("got {event.message}")
    kernel.finish(input)  // This releases the event's claim too.
  }
}
```
```text
suspend 1 quiesce
suspend 0 quiesce
suspend 1 save_state
resume 1 save_state
resume 0 quiesce
resume 1 quiesce
got play
```

A real main loop delivers interrupts, runs its tasks, calls `step`, and then calls `advance` with the
time that has passed. It mustn't wait while a ready task has an event, which `next_deadline` doesn't
look for. It mustn't wait or sleep past `next_deadline` either, or an alarm's task will hear of it late.
`play_until` in demo/player.stet is one to copy.

| Call | What it does |
|-|-|
| `add_task`, `add_device`, `add_reason` | Describe the machine. A reason is what a claim is for, and has a row in the report. |
| `hold`, `extend`, `release` | Keep the machine awake, until a timeout at most. |
| `interrupt` | Reports a wake event from the hardware, with a new claim. It may come between any two steps. |
| `set_alarm`, `cancel_alarm` | Have the kernel interrupt a task once, at some time in a window. |
| `receive`, `send`, `finish` | Take an event and its claim, pass the claim on with another event, and mark the event as handled. |
| `begin_work`, `end_work` | Leave a safe point and come back, for work that isn't an event. |
| `stop`, `lift_stop`, `state` | Stop a task for job control or a debugger, and ask what it's doing. |
| `step` | Goes one step toward sleep or back, and returns `:step_again`, `:wait` or `:sleep`. |
| `advance`, `next_deadline` | Move the clock, and say how long a `:wait` or a `:sleep` can last. |
| `report` | Says where the time went. Its `format` adds the battery life that each row cost. |

Use a task, a reason, a claim or an alarm only with the kernel that returned it. Another kernel may
panic, or take it for one of its own.

If a task doesn't reach a safe point in time, the attempt is aborted, and no other starts until it has
reached one. So a hung task keeps the machine awake, and its row in the report pays for that, but the
other tasks go on running.

### Alarms
`kernel.set_alarm(reader, refill, "low", 200ms, earliest: 6s, latest: 8s)` sends the reader "low", with
a 200 ms claim, as soon as the machine is awake from 6 s on. If it isn't awake by 8 s, the alarm wakes
it. So give each alarm the widest window that it can bear. A task's alarms are held back while it has a
stop on it.

Waking takes time, so a task would hear of that alarm after 8 s. `Settings.wake_lead`, which is zero by
default, starts the wake sooner. With `Kernel<Text>.new(Settings { wake_lead: 30ms })`, the alarm's
*wake time* is 7.97 s. It wakes the machine then. A wake time is never before the window opens, so make
each window at least as long as the lead.

**Set the lead to the longest that your machine takes to wake, plus its slowest `suspend` call.** An
alarm can fire just as that call begins, and nothing is resumed until it returns. If your main loop
takes time between steps, count that too. A task that's free to run then hears of an alarm by the time
that its window closes, wherever it falls.

The demo's board wakes in 22 ms with its screen off, and its slowest `suspend` takes 6 ms, so that comes
to **28 ms**. If it may go to sleep with its screen on, waking takes 34 ms, and the lead is **40 ms**.

Two things can catch you out:
- An alarm's claim counts from its firing, so a timeout that's shorter than the waking is over before the
  task runs. The task still gets the event, but can't `extend` the claim.
- An alarm that fired just before its task was stopped is an unhandled event like any other. It keeps the
  machine awake until the stop is lifted and the task has handled it.

No attempt to sleep starts if a wake time is less than `Settings.shortest_sleep` away, which is 50 ms.
NOTES.md has the exact rules.

## The demo
`stet run demo/main.stet` plays an hour of music on a simulated pocket player, which sleeps while its
sound buffer drains. Its reader sets an alarm for each refill, which may come up to 4 s early:

```text
Asleep for 91.4% of 3600.000 s, in 437 sleeps. A full battery would last 22.71 h.

Claims for  Taken  Timed out  Events  Wakes  Alarms  While awake     Active       Cost  Life lost
backlight      33         33       0      0       0            0  164.965 s  162.532 s     9.15 h
refill        451          0     901    416     451           35   76.882 s   83.511 s     3.93 h
button         33          0      66     21       0            0    1.116 s    1.572 s     0.06 h

Aborted because          Attempts      Cost  Life lost
scanner didn't freeze          54  32.470 s     1.38 h
flash refused                  54  28.644 s     1.21 h
button raced with sleep         8   0.228 s     0.01 h

Other time awake: 0.022 s

33 of 33 presses were answered, the slowest in 54ms.
The sound dropped out 0 times.
The uploader stayed stopped.
```

"Life lost" is how much longer the battery would last if the player had slept through that row alone.
"Alarms" counts those that fired, and "While awake" those of them that found the machine awake.
A task that's slow to freeze pays for the wait however the attempt ends, so its row may show a cost
and no attempts.

## Speed
The check before sleeping compares two integers, and an attempt starts with a look at just one alarm.
Taking or ending one of n claims takes O(log n) time. So does setting, canceling or firing one of n
alarms, or stopping a task however many it has.

Freezing and thawing visit no task, unless one has an alarm to fire or has to be blamed: each
`advance` during a wait for a running task searches for it, as does the step that gives up. Once an
attempt has given up on a task, waiting for that task takes no search.
bench/main.stet measured these on one core:

| Tasks and reasons | Sleep, wake and handle a press, with 4 devices | Replace a claim, while each task holds one | Replace an alarm, while each task has one |
|-:|-:|-:|-:|
| 10 | 150 ns | 60 ns | 210 ns |
| 1,000 | 150 ns | 70 ns | 330 ns |
| 1,000,000 | 160 ns | 590 ns | 2,300 ns |

## What's proved
These hold for any order of calls and any answers from the drivers. The proofs are checked for
messages that are Ints, and are about calls that don't panic.

**Sleep**
- The machine is never asleep while a claim is held or a wake event is unhandled. If there's one
  during an attempt, the next step aborts the attempt, and suspends nothing more.
- A player with no task running and no event goes to sleep, from any phase and whatever claims have
  been forgotten. It's asleep once the last claim and any delay before a retry have ended, unless a
  driver refuses, or an alarm has opened or come too near by then.
- That's proved of a loop that steps and waits until `next_deadline`. The loop fires no alarm, and can't
  panic outside the drivers and three functions that keep the report's counts. Its steps take no time.
  If yours do, an alarm can still abort the attempt.
- A step starts an attempt exactly when the machine is awake, with no claim, event, hung task or delay
  before a retry, and no alarm's wake time is less than `shortest_sleep` away, apart from those held back.
- A task is *hung* from the step that gives up on it until its next safe point, and no longer. So one
  piece of work aborts one attempt at most.
- `next_deadline` is the earlier of the next firing and the end of the wait for safe points, if the
  tasks are freezing. Otherwise it's the earliest of the next firing, the claims' timeouts and the
  retry.
- An attempt is only aborted for a new claim or event, a driver's refusal, or a task that's still
  running when the freeze timeout is up. The last two delay the next attempt, and a race doesn't.

**Claims and events**
- A claim lasts until its timeout, unless its holder releases it or finishes its event. It ends when
  the clock reaches that timeout, which only its holder's `extend` can put off.
- A claim that has ended stays ended, and is never mistaken for a later one.
- A claim changes hands only by being sent and received. A task that isn't stopped or frozen can
  always release, extend or send one that it holds, and no other task can.
- A task receives its events once each and in order, and each is unhandled until the task finishes it.

**Alarms**
- An alarm's wake time is its latest time less the lead, or its earliest time if that's later.
- An alarm stays pending, unchanged, until its task cancels it or it fires. Its task then has a new
  event with its message and reason. There's one event for each alarm that fires, and an alarm that
  has fired or been canceled never comes back.
- An alarm never fires before its window opens, or while its task has a stop on it. It fires before its
  wake time only if the machine is awake.
- Unless its task has a stop on it, an alarm has fired by its wake time, or as soon as its window is
  open on a machine that's awake. A sleep is cut off at the instant of the first wake time.
- A task that isn't stopped or frozen can always set an alarm whose window isn't empty, and cancel its
  own. No other task can cancel it. Canceling says whether it was pending, and changes nothing else.

**Devices and tasks**
- Before the machine sleeps, each device has been asked about each stage once, a stage at a time and
  newest first. A device can be added exactly when the machine is awake.
- Backing out and waking resume exactly the stages that drivers suspended, in reverse order. Each
  step resumes one, and the tasks thaw only when none is left.
- No task runs while a device is suspended, and a task counts as running until it says that it's done.
- A stopped task stays stopped until each reason for stopping it has been lifted.
- A call that's refused changes nothing.

**The report**
- Its time asleep, its costs and its other time add up to the time elapsed, to the microsecond. None
  is negative, each row shows its own cost, and the costliest rows come first.
- Time asleep is exactly the time spent in that phase.
- Microseconds that don't split evenly are carried no further once any reason becomes active or stops
  being active. So no reason pays a share of time from before it was active.

**Who pays**, for an `advance` in which no claim times out and no alarm fires
- While the machine is awake, the reasons that have a claim or an event pay for all of that time, in
  equal shares. Less than a microsecond a reason is left over, and none pays more than the time that
  passed.
- If none has, a hung task pays for all of the time awake.
- With no hung task either, the reason of the alarm whose wake time is first pays for the time awake
  within `shortest_sleep` of it, after any delay before a retry. No other reason pays for time awake.
- While an attempt waits for running tasks, and for nothing else, one of them pays for the wait.
- Apart from those waits for tasks, the reason that wakes the machine pays for the waking and for the
  next descent that succeeds. An abort's cause pays for going down, for backing out, and for at most the
  delay before its retry.

## What's only tested
- That the check takes constant time. Steps are timed on a tiny machine, and on ones with 100,000
  tasks, devices or alarms, and may be at most ten times slower there. What's proved is just that a step
  searches for a running task only when it blames one.
- Who pays for an `advance` in which a claim times out or an alarm fires, even at its last instant. So
  it's only tested that a forgotten claim is charged for the time that it kept the machine awake.
- That leftover microseconds are still carried after a call that leaves the same reasons active.
- That an abort does pay for the idle part of its delay, and which task is blamed when several are
  running.
- That an alarm fires at the right instant inside an `advance`, and that its claim lasts for its
  timeout from then.
- That the advised lead is enough. That's tried on the demo's board, and on generated ones.
- The order of alarms that fire together, and that an alarm's wake or race is blamed on its own reason.
- That tasks are frozen from the start of an attempt, and ready again once the machine is awake.
- That a kernel uses the `Settings` that it was given.
- The report's counts, its active times and its culprits' names, and all that `format`,
  `battery_hours` and `hours_lost` work out from it.
- Which `Refusal` a refused call gives.

The tests compare the kernel with a plain model on random calls, press a button at every step of an
attempt, and run buttons, alarms, tasks and the idle loop at the same time.

Ids and indexes are checked at run time, as is that `advance` isn't given a negative time. Nothing
checks your drivers, or that your main loop calls `advance`.
