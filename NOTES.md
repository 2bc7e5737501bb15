# Notes

## Open questions about the spec
- **What if a wake event is for a task that's stopped, or that never finishes it?** The spec says
  that the machine never sleeps while an event is unhandled, so it stays awake, even after the
  event's claim has timed out. That can drain the battery, and the report names the reason.
- **Is an event handled when its task receives it, or when the task is done with it?** We take the
  safer reading: when the task is done.

## Rules that must always hold
1. The player never sleeps while a claim is held or a wake event is unhandled.
2. A button press is never lost, whenever it comes. Its task gets it once, and in order.
3. An aborted attempt resumes exactly the devices that it suspended, in reverse order. So does
   waking up.
4. A task that was stopped for another reason is still stopped afterward.
5. No device is powered down under a task that's in the middle of its work.
6. The check before sleeping takes constant time, and a player with nothing to do does sleep.
7. The report accounts for every moment once, and blames the claim or the abort that cost it.
