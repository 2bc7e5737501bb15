# Notes

## Open questions about the spec
None.

## Rules that must always hold
1. The player never sleeps while a claim is held or a wake event is unhandled.
2. A button press is never lost, whenever it comes. Its task gets it once, and in order.
3. An aborted attempt resumes exactly the devices that it suspended, in reverse order. So does
   waking up.
4. A task that was stopped for another reason is still stopped afterward.
5. No device is powered down under a task that's in the middle of its work.
6. The check before sleeping takes constant time, however many alarms are pending or held back. A
   player with nothing to do, and no alarm about to wake it, does sleep.
7. The report accounts for every moment once, and blames the claim, alarm, task or abort that cost it.
8. A claim ends on time, so that a forgotten one can't drain the battery.
9. An alarm that isn't canceled fires exactly once, and never before its window opens, even if the window
   is shorter than the lead. It's late only if it was set late or held back, so the player never sleeps
   through one.
10. A task that's stuck in one piece of work is blamed for one attempt at most, and once it's done, a
    player with nothing to do sleeps.
11. With the lead that README.md advises, and a window at least that long, a task that's free to run
    hears of an alarm that it set in time by the window's close.
12. No reason pays for a share of time in which it wasn't active. A share is a part of the time that
    claims and events keep the machine awake. Waking, going down and waiting for a near alarm aren't
    shared, and have their own payers below.

## Other rules that a user would notice
- An event is handled when its task is done with it, and not when the task receives it.
- An event for a task that's stopped, or that never finishes it, keeps the machine awake even after
  its claim has timed out. The report names the reason.
- A program has one kernel. Using one kernel's claim or alarm on another isn't refused, and can
  silently end one there.
- A claim has ended at the instant of its deadline. Extending never shortens one.
- A timeout has no limit, so waiting out a claim of "forever" takes the clock to its end, after about
  36,000 years. A claim that's taken then ends at the next `advance`, with no warning.
- Only its holder can release, extend or send a claim, and nobody holds it while its event waits.
- A claim that has ended can still be released, which does nothing, or sent. It can't be extended.
- A task that's frozen or stopped can't take or use a claim. Its claims still time out.
- A stop takes effect at the task's next safe point. Lifting one doesn't thaw a frozen task.
- Stops for the same reason don't nest: one `lift_stop` lifts them all.
- If the clock has moved since the last step, `next_deadline` may be a freeze timeout that has passed.
- A new claim or event aborts an attempt even if it's over by the next step. The latest one is blamed.
- An attempt waits 100 ms for running tasks to reach safe points, and then aborts and blames the
  one that was added first. After that, or a driver's refusal, the next attempt waits 500 ms.
  `Settings` has both. An attempt that lost a race can start again as soon as nothing needs the machine.
- After an attempt gives up on a task, the next also waits until that task has reached a safe point since
  the abort. That counts even if it begins new work at once, and starts no further delay. This wait has
  no deadline, and the machine is awake as usual through it.
- Of the tasks that an attempt is waiting for, the one that was added first pays for the wait, even
  if the attempt then succeeds or loses a race. Its row is under "Aborted because", and can show no
  attempts. Once a new claim or event has come, the time until the next step is part of going down.
- The stages are `quiesce`, `save_state` and `power_off`, and in each the newest device goes first.
  A stage that its driver skipped or refused isn't resumed.
- A device can only be added while the machine is awake. Nothing can be removed.
- Reasons that keep the machine awake together split the time evenly. The one that wakes it also pays
  for the waking, and for the next descent that succeeds.
- Microseconds that don't split evenly count as other time, until they're added to the next split. Once
  any reason becomes active or stops being active, even for an instant, they stay other time for good.
- Aborted attempts are totaled by cause. Each pays for going down, for backing out, and for the part
  of the wait to retry in which no claim or event needed the machine. That wait includes the one for a
  stuck task's safe point.
- Battery life assumes two currents: one for sleep, and one for every other phase.

### Alarms
- A task sets an alarm for itself. Its window includes both ends, and may be in the past. One that
  closes before it opens is refused.
- Only that task can cancel a pending alarm. Canceling one that has fired or been canceled does
  nothing and says so, whichever task asks.
- A task that's frozen or stopped can neither set nor cancel, and that refusal comes before any other.
  Neither call is a wake event.
- An alarm's wake time is its latest time less the wake lead, but never before its earliest time.
  `Settings` has the lead, which can't be negative and is zero by default. The shortest sleep is measured
  to that time too.
- While the machine is awake, with its tasks thawed, an alarm fires as soon as its window is open. That
  includes the moments of setting and of thawing. In every other phase it fires at its wake time, or
  at once if that has passed.
- An alarm that fires is just like an interrupt at that instant, however far the clock moves in one go.
- Alarms that fire together go in order of latest time, whatever their wake times, and then in the order
  they were set. So the first of them pays for a wake, and the last is blamed for a race.
- `next_deadline` includes the next firing in every phase, asleep too.
- While a task has a stop on it, even one that hasn't taken effect, its alarms don't fire, delay sleep
  or count toward `next_deadline`. When its last stop is lifted, those that are due fire at once.
- No attempt starts while an alarm's wake time is less than 50 ms away, but one that has started goes
  on. `Settings` has that distance, and zero turns it off.
- Time awake within that distance is charged to the reason of the alarm whose wake time is first, or on
  a tie the one set first, unless a claim, an event or the wait to retry pays for it. It adds to the
  reason's cost and not to its active time. Going down, backing out and waking have their usual payers.
- The report counts each reason's alarms that fired, and those of them that fired with the tasks thawed.
  One that fires while the machine is still waking isn't among the latter.
