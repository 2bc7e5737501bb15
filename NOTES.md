# Notes

## Open questions about the spec
- **What if a wake event is for a task that's stopped, or that never finishes it?** The spec says
  that the machine never sleeps while an event is unhandled, so it stays awake, even after the
  event's claim has timed out. That can drain the battery, and the report names the reason.
- **Is an event handled when its task receives it, or when the task is done with it?** We take the
  safer reading: when the task is done.
- **Who pays while an attempt waits for a task to freeze?** We charge that task, even if the attempt
  then succeeds or loses a race, so its row under "Aborted because" can show no attempts. Such waits
  could have a table of their own.
- **Is a microsecond a reason close enough for the report?** Time that doesn't split evenly goes to
  whichever reasons are active next. After 3 reasons overlap, the next pays up to 2 µs too much, but
  after 1,000 it's up to 1 ms, each time. Each reason could instead round its share as it ends.
- **Should a timeout have a limit?** We accept any. A loop that waits out a claim of "forever" takes
  the clock to its end, and from then on every claim ends at the next `advance`, with no warning.
- **Will a program have more than one kernel?** We assume not. Releasing one kernel's claim on another
  can silently end a claim there. To refuse that, the caller would have to give each kernel an id.

## Rules that must always hold
1. The player never sleeps while a claim is held or a wake event is unhandled.
2. A button press is never lost, whenever it comes. Its task gets it once, and in order.
3. An aborted attempt resumes exactly the devices that it suspended, in reverse order. So does
   waking up.
4. A task that was stopped for another reason is still stopped afterward.
5. No device is powered down under a task that's in the middle of its work.
6. The check before sleeping takes constant time, and a player with nothing to do does sleep.
7. The report accounts for every moment once, and blames the claim, task or abort that cost it.
8. A claim ends on time, so that a forgotten one can't drain the battery.

## Other rules that a user would notice
- A claim has ended at the instant of its deadline. Extending never shortens one.
- The clock stops after about 36,000 years. A claim that's taken then ends at the next `advance`.
- Only its holder can release, extend or send a claim, and nobody holds it while its event waits.
- A claim that has ended can still be released, which does nothing, or sent. It can't be extended.
- A task that's frozen or stopped can't take or use a claim. Its claims still time out.
- A stop takes effect at the task's next safe point. Lifting one doesn't thaw a frozen task.
- Stops for the same reason don't nest: one `lift_stop` lifts them all.
- If the clock has moved since the last step, `next_deadline` may be a freeze timeout that has passed.
- A new claim or event aborts an attempt even if it's over by the next step. The latest one is blamed.
- An attempt waits 100 ms for running tasks to reach safe points, and then aborts and blames the
  one that was added first. After that, or a driver's refusal, the next attempt waits 500 ms.
  `Settings` has both. An attempt that lost a race can start again as soon as nothing needs the machine.
- Of the tasks that an attempt is waiting for, the one that was added first pays for the wait. Once
  a new claim or event has come, the time until the next step is part of going down.
- The stages are `quiesce`, `save_state` and `power_off`, and in each the newest device goes first.
  A stage that its driver skipped or refused isn't resumed.
- A device can only be added while the machine is awake. Nothing can be removed.
- Reasons that keep the machine awake together split the time evenly. The one that wakes it also pays
  for the waking, and for the next descent that succeeds.
- Microseconds that don't split evenly count as other time, until they're added to the next split.
- Aborted attempts are totaled by cause. Each pays for going down, for backing out, and for the part
  of the wait to retry in which nothing else needed the machine.
- Battery life assumes two currents: one for sleep, and one for every other phase.
