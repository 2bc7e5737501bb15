// The machine stays awake for an alarm whose wake time is too near for a sleep to pay.

part of doze

// Returns the last instant at which the first wake time is still `shortest_sleep` away.
fn Kernel.last_time_to_sleep(self) -> Duration? {
  (try @alarms.first_to_wake()).time - @settings.shortest_sleep
}

// Returns the alarm that's near at `time`, which it is at every instant after `last_time_to_sleep`.
// No attempt starts while there's one, and its reason pays for the wait.
fn Kernel.near_alarm(self, time: Duration) -> Alarm? {
  if time <= try @last_time_to_sleep() { return none }
  @alarms.first_to_wake()?.alarm
}

// Returns the instant after which an alarm may pay for the time awake, if that divides the time
// from now to `end` in two.
fn Kernel.alarm_nears_before(self, end: Duration) -> Duration? {
  time = try @last_time_to_sleep()
  if @phase is :awake and @retry is none and @now < time < end { time } else { none }
}
