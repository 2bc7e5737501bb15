# doze
This Stet package decides when a battery-powered machine can sleep, and puts it to sleep without losing
a button press that comes at the wrong moment. It was made for a pocket music player, which should sleep
while its sound buffer drains. It also reports what kept the machine awake, and how much battery life
that cost. The tasks and the clock are simulated, so your program runs the tasks, moves the clock and
provides the device drivers.

## How it works
A task keeps the machine awake by holding a *claim*, which has a timeout in case the task forgets it.
Each claim is taken for a *reason*, such as "button", and each reason has a row in the report. A *wake
event*, such as a press, comes with a claim that tasks pass along as they work on it. The event keeps
the machine awake too, until its task has finished it.

When no claim or event is left, the kernel starts an *attempt* to sleep. It first freezes each task at a
*safe point*, which is any moment between two events or pieces of work. It then suspends the devices, a
stage at a time and newest first. Those two parts are called *going down*.

If a new claim or event comes meanwhile, the attempt has lost a *race* and is aborted. The kernel *backs
out*, by resuming what it suspended and then thawing the tasks, and tries again as soon as nothing needs
the machine. An attempt is also aborted if a driver refuses, or if a task doesn't freeze in time, and
then the next one has to wait.

## Using it
In this example, a button is pressed while the devices are being suspended. Run it from this folder:

```sh
stet run examples/race.stet
```

Here it is as you would write it in your own project, after `stet add PATH/TO/doze local/doze`. Only
the paths in its two imports differ.

```stet
import local/doze { Kernel }
import local/doze/drivers { Answer, Device, Drivers, Stage }

type Board {}

Board is Drivers {
  fn suspend(self, device: Device, stage: Stage) -> Answer {
    Console.print("suspend {Int(device)} {stage.name}")
    :suspended
  }

  fn resume(self, device: Device, stage: Stage) {
    Console.print("resume {Int(device)} {stage.name}")
  }
}

fn main() {
  var kernel = Kernel<Text>.new()
  input = kernel.add_task("input")
  button = kernel.add_reason("button")
  for name in ["bus", "flash"] { _ = kernel.add_device(name) }

  with Drivers = Board {} {
    for _ in 0..5 { _ = kernel.step() }  // Nothing is held, so the machine starts going down.
    kernel.interrupt(button, input, "play", 200ms)
    while kernel.step() is :step_again {}  // It backs out.
  }

  while kernel.receive(input) is some(event) {
    Console.print("got {event.message}")
    kernel.finish(input)  // This releases the event's claim too.
  }
}
```
```text
suspend 1 quiesce
suspend 0 quiesce
suspend 1 save_state
resume 1 save_state
resume 0 quiesce
resume 1 quiesce
got play
```

A real main loop delivers interrupts, runs its tasks, calls `step`, and then calls `advance` with the
time that has passed. It mustn't wait while a ready task has an event, which `next_deadline` doesn't
look for. It mustn't wait or sleep past `next_deadline` either, or an alarm's task will hear of it late.
`play_until` in demo/player.stet is one to copy.

| Call | What it does |
|-|-|
| `add_task`, `add_device`, `add_reason` | These describe the machine. A device can only be added while it's awake. |
| `hold`, `extend`, `release` | These take a claim, put off its timeout and end it. |
| `interrupt` | It reports a wake event from the hardware, with a new claim. It may come between any two steps. |
| `set_alarm`, `cancel_alarm` | An alarm has the kernel interrupt a task once, at some time in a window. |
| `receive`, `send`, `finish` | These take an event and its claim, pass the claim on with another event, and mark the event as handled. |
| `begin_work`, `end_work` | These leave a safe point and come back, for work that isn't an event. |
| `stop`, `lift_stop`, `state` | These stop a task for job control or a debugger, let it go on, and say what it's doing. |
| `step` | It goes one step toward sleep or back, and returns `:step_again`, `:wait` or `:sleep`. |
| `advance`, `next_deadline` | These move the clock, and say how long a `:wait` or a `:sleep` can last. |
| `report` | It says where the time went. Its `format` adds the battery life that each row cost. |

Use a task, a reason, a claim or an alarm only with the kernel that returned it. Another kernel may
panic, or take it for one of its own and silently end that one.

### A task that hangs
If an attempt gives up on a task that hasn't reached a safe point, the task is *hung* until it reaches
one, and no other attempt starts. So a hung task keeps the machine awake, and its row in the report pays
for that, but the other tasks go on running.

That has a limit. An attempt that loses a race doesn't give up on the task. So if events keep coming
before `Settings.freeze_timeout` is up, each new attempt freezes the other tasks again.

### Alarms
`kernel.set_alarm(reader, refill, "low", 200ms, earliest: 6s, latest: 8s)` sends the reader "low", with
a 200 ms claim, as soon as the machine is awake from 6 s on. If it isn't awake by 8 s, the alarm wakes
it. So give each alarm the widest window that it can bear. A task's alarms are *held back* while it has
a stop on it.

Waking takes time, so a task would hear of that alarm after 8 s. `Settings.wake_lead`, which is zero by
default, starts the wake sooner. With `Kernel<Text>.new(Settings { wake_lead: 30ms })`, the alarm's
*wake time* is its latest time less the lead, or 7.97 s. It wakes the machine then. A wake time is never
before the window opens, so make each window at least as long as the lead.

**Set the lead to the longest that your machine takes to wake, plus its slowest `suspend` call.** An
alarm can fire just as that call begins, and nothing is resumed until it returns. If your main loop
takes time between steps, count that too. A task that's free to run then hears of an alarm by the time
that its window closes, wherever it falls.

The demo's board wakes in 22 ms with its screen off, and its slowest `suspend` takes 6 ms, so that comes
to **28 ms**. If it may go to sleep with its screen on, waking takes 34 ms, and the lead is **40 ms**.

Two things can catch you out:
- An alarm's claim counts from its firing, so a timeout that's shorter than the waking is over before the
  task runs. The task still gets the event, but can't `extend` the claim.
- An alarm that fired just before its task was stopped is an unhandled event like any other. It keeps the
  machine awake until the stop is lifted and the task has handled it.

An alarm is *near* when its wake time is less than `Settings.shortest_sleep` away, which is 50 ms by
default. No attempt to sleep starts then. NOTES.md has the finer rules.

## The demo
`stet run demo/main.stet` plays an hour of music on a simulated pocket player. Its reader sets an alarm
for each refill of the sound buffer, which may come up to 4 s early. It prints this report:

```text
Asleep for 91.4% of 3600.000 s, in 437 sleeps. A full battery would last 22.71 h.

Claims for  Taken  Timed out  Events  Wakes  Alarms  While awake     Active       Cost  Life lost
backlight      33         33       0      0       0            0  164.965 s  162.532 s     9.15 h
refill        451          0     901    416     451           35   76.882 s   83.511 s     3.93 h
button         33          0      66     21       0            0    1.116 s    1.572 s     0.06 h

Aborted because          Attempts      Cost  Life lost
scanner didn't freeze          54  32.470 s     1.38 h
flash refused                  54  28.644 s     1.21 h
button raced with sleep         8   0.228 s     0.01 h

Other time awake: 0.022 s

33 of 33 presses were answered, the slowest in 54ms.
The sound dropped out 0 times.
The uploader stayed stopped.
```

"Life lost" is how much longer the battery would last if the player had slept through that row alone.
"Alarms" counts those that fired, and "While awake" those of them that found the machine awake.
A task that's slow to freeze pays for the wait however the attempt ends, so its row may show a cost
and no attempts.

## Speed
The check before sleeping compares two integers, and an attempt starts with a look at just one alarm.
Taking or ending one of n claims takes O(log n) time. So does setting, canceling or firing one of n
alarms, or stopping a task however many it has.

Freezing and thawing don't go through the tasks, unless one has to be blamed. Each `advance` during a
wait for a running task searches for that task, as does the step that gives up on it. Once the task is
hung, waiting for it takes no search.

To run the benchmark, build it first, since `stet run` doesn't optimize and is several times slower:

```sh
stet build bench/main.stet -o tmp/bench
tmp/bench
```

It takes about ten seconds, and measured these times on one core. Yours will depend on your processor.

| Tasks and reasons | Sleep, wake and handle a press, with 4 devices | Replace a claim, while each task holds one | Replace an alarm, while each task has one |
|-:|-:|-:|-:|
| 10 | 80 ns | 35 ns | 130 ns |
| 1,000 | 80 ns | 40 ns | 190 ns |
| 1,000,000 | 85 ns | 500 ns | 2,200 ns |

## What's proved
NOTES.md has eleven rules that must always hold.
- **Rules 1 to 5, 8 and 10 are proved.** The machine never sleeps through a claim or an event, no event
  is lost, devices resume in reverse order, stopped tasks stay stopped, no device goes down under a
  running task, claims end on time, and a task that hangs is blamed for one attempt at most.
- **Rules 6, 7 and 9 are proved in part.** They say that an idle machine sleeps, after a check that takes
  constant time, that the report blames the right thing, and that an alarm fires once and on time.
- **Rule 11 is only tested.** It says that the advised lead is enough.

The proofs hold for any order of calls and any answers from the drivers. They're checked for messages
that are Ints, and are about calls that don't panic. These are the proved parts of rules 6, 7 and 9:
- A machine with no task running and no event goes to sleep, whatever claims have been forgotten. It's
  asleep once the last claim and any delay before a retry have ended, unless a driver refuses, or an
  alarm has opened or come near by then. Rule 10's promise of sleep has the same conditions.
- That's proved of the idle loop in proved.stet, which steps and waits until `next_deadline`. The loop
  fires no alarm, and can't panic outside the drivers and three functions that keep the report's counts.
  Its steps take no time. If yours do, an alarm can still abort the attempt.
- The report's times add up to the time elapsed, to the microsecond. None is negative, time asleep is
  exact, each row shows its own cost, and the costliest come first. No reason pays a share of time from
  before it was active.
- Time is charged as the table in NOTES.md says, in an `advance` in which no claim times out and no
  alarm fires, apart from the cases under "only tested". An even split leaves over less than a
  microsecond for each reason.
- An alarm stays pending until its task cancels it or it fires, which gives the task one event. It never
  fires before its window opens or while it's held back. Otherwise it fires once its window is open on
  a machine that's awake, or else at its wake time, which cuts a sleep off at that instant.

These smaller rules are proved too:
- An attempt starts exactly when the machine is awake with no claim, event, hung task, delay or near
  alarm, and is only aborted for the three causes above. Before it ends in sleep, each device has been
  asked about each stage once.
- `next_deadline` is the earliest of the next firing, the claims' timeouts and the end of the delay.
  While the tasks are freezing, it's the earlier of the next firing and the freeze timeout.
- A claim lasts until the instant of its timeout, unless its holder releases it or finishes its event,
  and once it has ended it stays ended. It changes hands only by being sent and received.
- A task that isn't stopped or frozen can always release, extend or send a claim that it holds, set an
  alarm whose window isn't empty, and cancel its own. No other task can use that claim or cancel that
  alarm. A call that's refused changes nothing.

## What's only tested
- The check before sleeping takes constant time. Steps are timed on a tiny machine, and on ones with
  100,000 tasks, devices or alarms, and may be at most ten times slower there. What's proved is just that
  a step searches for a running task only when it blames one.
- The right row pays for an `advance` in which a claim times out or an alarm fires, even at its last
  instant. So it's only tested that a forgotten claim pays for the time that it kept the machine awake.
- An abort pays for all of the idle part of its delay, and the first of several running tasks is blamed.
  What's proved is that it pays no more than the delay, and that a running task is blamed.
- Leftover microseconds are still carried after a call that leaves the same reasons active.
- An alarm fires at the right instant inside an `advance`, and its claim lasts for its timeout from then.
  Alarms that fire together go in order, and an alarm's wake or race is blamed on its own reason.
- The advised lead is enough. That's tried on the demo's board, and on generated ones.
- Tasks are frozen from the start of an attempt, and are ready again once the machine is awake.
- A kernel uses the `Settings` that it was given, and a refused call gives the right `Refusal`.
- The report's counts, active times and culprits' names are right, as is all that `format`,
  `battery_hours` and `hours_lost` work out from it.

The tests compare the kernel with a plain model on random calls, press a button at every step of an
attempt, and run buttons, alarms, tasks and the idle loop at the same time. `stet test --scripts` runs
them, and `stet prove --thorough` checks the proofs, which takes some minutes.

Ids and indexes are checked at run time, as is that `advance` isn't given a negative time. Nothing
checks your drivers, or that your main loop calls `advance`.
