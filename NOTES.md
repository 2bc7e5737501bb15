# Notes

## Open questions about the spec
None.

## Rules that must always hold
1. The player never sleeps while a claim is held or a wake event is unhandled.
2. A button press is never lost, whenever it comes. Its task gets it once, and in order.
3. An aborted attempt resumes exactly the devices that it suspended, in reverse order. So does
   waking up.
4. A task that was stopped for another reason is still stopped afterward.
5. No device is powered down under a task that's in the middle of its work.
6. The check before sleeping takes constant time, however many alarms are pending or held back. A
   player with nothing to do, and no alarm about to wake it, does sleep.
7. The report accounts for every moment once, and blames the claim, alarm, task or abort that cost it.
   No reason pays a share of time in which it wasn't active. A share is a part of the even split of time
   awake, so a reason still pays for its near alarm, for its wake and for going back to sleep after it.
8. A claim ends on time, so that a forgotten one can't drain the battery.
9. An alarm that isn't canceled fires exactly once, and never before its window opens, even if the window
   is shorter than the lead. It's late only if it was set late or held back, so the player never sleeps
   through one.
10. A task that hangs in one piece of work is blamed for one attempt at most, and once it's done, a
    player with nothing to do sleeps.
11. With the lead that README.md advises, and a window at least that long, a task that's free to run
    hears of an alarm that it set in time by the window's close.

## Other rules that a user would notice

### Claims, events and tasks
- An event for a task that's stopped, or that never finishes it, keeps the machine awake even after
  its claim has timed out. Its reason stays active.
- Extending a claim never shortens it. Nobody holds a claim while its event waits.
- A claim that has ended can still be released, which does nothing, or sent. It can't be extended.
- A timeout has no limit, so waiting out a claim of "forever" takes the clock to its end, after about
  36,000 years. A claim that's taken then ends at the next `advance`, with no warning.
- A task that's frozen or stopped can't take or use a claim, or set or cancel an alarm, and that refusal
  comes before any other. Its claims still time out.
- A stop takes effect at the task's next safe point. Lifting one doesn't thaw a frozen task. Stops for
  the same reason don't nest, so one `lift_stop` lifts them all.

### Attempts
- A new claim or event aborts an attempt even if it's over by the next step. The latest one is blamed.
- An attempt waits 100 ms for running tasks to reach safe points, and then gives up on the one that was
  added first. The next attempt waits for two things: a delay of 500 ms from when the tasks thaw, and that
  task's first safe point since the abort. The safe point counts even if new work begins at once, has no
  deadline, and starts no further delay. `Settings` has both times.
- After a driver's refusal, the next attempt waits for that delay alone.
- If the clock has moved since the last step, `next_deadline` may be a freeze timeout that has passed.
- The stages are `quiesce`, `save_state` and `power_off`. One that its driver skipped or refused isn't
  resumed.
- No task, device or reason can be removed.

### Alarms
- A task sets an alarm for itself. Its window includes both ends, and may be in the past. One that
  closes before it opens is refused.
- Canceling an alarm that has fired or been canceled does nothing and says so, whichever task asks.
  Neither setting nor canceling is a wake event.
- While the machine is awake, with its tasks thawed, an alarm fires as soon as its window is open. That
  includes the moments of setting and of thawing. In every other phase it fires at its wake time, or
  at once if that has passed.
- An alarm that fires is just like an interrupt at that instant, however far the clock moves in one go.
- Alarms that fire together go in order of latest time, and then in the order they were set. So the
  first of them pays for a wake, and the last is blamed for a race.
- While a task has a stop on it, even one that hasn't taken effect, its alarms don't fire, delay sleep
  or count toward `next_deadline`. When its last stop is lifted, those that are due fire at once.
- A near alarm doesn't abort an attempt that has started. A `shortest_sleep` of zero makes no alarm
  near. Neither it nor the lead can be negative.

### The report
- Each moment is paid for by the first of these that applies. Aborts are totaled by cause.

  | The machine is | Who pays |
  |-|-|
  | awake, with claims or events | Their reasons, which are the active ones, in even shares. |
  | awake, waiting to retry | The cause of the abort, through the delay and any wait for a hung task. |
  | awake, with an alarm near | The reason of the alarm whose wake time is first, or on a tie the one set first. That adds to its cost and not to its active time. |
  | waiting for running tasks to freeze, with no new claim or event | The one of them that was added first, however the attempt ends. |
  | going down | The cause of the abort, or if it reaches sleep, the reason that last woke it. |
  | backing out | The cause of the abort. |
  | waking | The reason that woke it. |
  | anything else but asleep | Nobody. It counts as other time. |

- Leftover microseconds, which don't split evenly, count as other time until they're added to the next
  split. Once any reason becomes active or stops being active, even for an instant, they stay other time.
- An alarm counts as "While awake" only if the tasks were thawed, so not while the machine is still waking.
- Battery life assumes two currents: one for sleep, and one for every other phase.
