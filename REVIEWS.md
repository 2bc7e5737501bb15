# Reviews

## 2027-01-07, after the wake lead
**No bug was found.**

### What was tried
- A program that adds doze as a package, against a new model written from NOTES.md: 3.8 million random
  calls on 10,000 kernels, with many ties, refusing drivers and leads from zero to forever. Every
  answer, refusal, driver call, deadline and row of the report agreed. Times were chosen to split
  evenly, since the model doesn't say at which instant a leftover microsecond is paid.
- A million alarms, on one task or one each, set in rising, falling, tied and random order, and then
  held back, canceled and fired: 0.7 to 3.9 s. 300,000 overlapping reasons and their report: 0.4 s.
- Windows and timeouts at both ends of the clock, messages that can't be copied, an empty report, and
  names that are empty, wide or hold control characters.
- The demo's player on 3,000 random bursts of presses. None was lost, the slowest took 80 ms, and the
  sound never dropped out. The demo and the example print what README.md shows.

### For the owner to decide
Each of these does what NOTES.md says, and could still hurt a user. The lead is 30 ms in all three.
1. **The lead does nothing for an alarm at an exact time.** With a window of 8 s to 8 s, the machine
   sleeps until 8 s, so the task hears a whole wake late, and `set_alarm` gives no warning. The ticket's
   rule would wake it at 7.97 s. This is the open question in NOTES.md.
2. **A short claim is over before its task can run.** An alarm for 6 s to 8 s with a 20 ms timeout fires
   at 7.97 s. The task gets it at 8 s, and `extend` is refused. The event itself is safe. The ticket
   asks for the timeout to count from the firing, so callers have to allow for the waking.
3. **A stop that comes just after an alarm fires keeps the machine awake until it's lifted.** With that
   window, stop the task at 7.98 s. An hour later the machine is still awake, and the report blames the
   alarm's reason. Had the stop come at 7.96 s, the alarm would have been held back. This follows from
   the accepted rule on a stopped task's events, but a caller can now meet it before the window closes.

Two other gaps that the documents name are as they say. Releasing another kernel's claim silently ends
one here. With 100,000 tasks and the newest one hung, a minute of 1 ms ticks takes 2.9 s.

### What the claims let through
Each of these slips was made in a scratch copy. The tests catch all of them, and the committed code has
none. README.md now lists them as only tested.
- A claim that times out pays for none of the time that led up to it. All 324 claims are still proved.
- An alarm's claim lasts 1 µs, whatever timeout was asked for. The same.
- `Kernel.new` ignores the lead that it's given. The same.
- Tasks stay ready while an attempt waits for safe points. The same.
- A lone alarm's wake or race is blamed on another reason. `fire`'s claims are still proved, and no
  claim names the right reason. The whole proof reached its search limit in `step`, with no verdict.

## 2027-01-07, a second look
**No bug was found.** This review looked where the one above didn't.

### What was tried
- A program that adds doze as a package passes `stet release`. Its development, plain and released
  builds gave the same answers and reports on 2 million random calls.
- "With a lead of zero, every answer is as before": the same calls on the code from before the lead
  (ef24bb1) gave the same answers, driver calls, deadlines and reports.
- Moving the clock in one go or a microsecond at a time made no difference, with a lead or without.
- Times that don't split evenly, against the same runs scaled so that they do. No reason's cost was
  off by more than 4 µs.
- Every number in 2,000 formatted reports, against exact fractions, with currents from 1 µA to billions.
- 10 million sleeps, each with a claim that times out, an alarm that fires and one that's replaced:
  7.5 s, and no more memory than 100,000 take. A 10 MB message is no slower to pass on than a tiny one.
- A million events for a stopped task, begun while awake, freezing, suspending and asleep. All came in
  order once the stop was lifted. A million devices, and formatting 100,000 rows, take 0.1 s or less.
- The demo's player for a year, and with 10,000 presses at once or in a stream. None was lost, and the
  sound never dropped out. Playing in pieces can change its report, but only because the scanner
  starts whenever the loop happens to run. The benchmark is close to README.md's table.

### For the owner to decide
Each of these does what NOTES.md says, and could still hurt a user.
1. **A lead that covers the waking can still leave a task late.** The demo's board wakes in 22 ms with
   its screen off, so set the lead to that, and an alarm for 42 ms to 72 ms. An attempt starts at 0, and
   waits until 34 ms for a running task. The alarm fires at 50 ms, during a 6 ms driver call, so backing
   out starts at 55 ms and the task hears at 76 ms. Of 53,800 such timings 274 were late, by 4 ms at
   most, and none was with a lead of 27 ms. README.md says to set the lead to how long the machine needs
   to wake, but it has to allow for the slowest `suspend` call too.
2. **One hung task freezes all the others for a sixth of the time.** If a task begins work and never
   ends it, an otherwise idle machine tries to sleep every 600 ms, and the delay never grows. In an hour
   that's 6,000 attempts, and 600 s with the other tasks frozen. An event still aborts the attempt, so
   it's work without a claim that's slowed. The report blames the right task.

One more gap that NOTES.md names is as it says. Leftover microseconds add up in the wrong row: after
each of 100,000 overlaps of 1,001 µs, a third reason held a claim across an `advance` of no time. It
paid 0.1 s in all, with no active time.
