// How long a caller may wait or sleep.

part of doze

// Returns the next time at which a step that said to wait or to sleep might say something else by
// itself.
pub fn Kernel.next_deadline(self) -> Duration? {
  claim every time: Duration {
    if @phase is :awake and @is_free_by(time) and result is some(next) {
      next <= time or next == @next_firing()
    }
  }

  // In every phase, it's no later than the next firing.
  claim every alarm: Alarm {
    if @alarms.due_at(alarm, @phase is :awake) is some(due) { result is some(time) and time <= due }
  }

  claim if @phase is :freezing {
    result is some(time)
      and time <= @freeze_deadline
      and (time == @freeze_deadline or time == @next_firing())
  } else if result is some(time) {
    @now <= time
      and @claims.all_last_until(time)
      and (if @delay_end() is some(end) { time <= end })
      and (@delay_end() == time
        or @next_firing() == time
        or any claim: Claim { @deadline(claim) == time })
  } else {
    @claims.held == 0 and @delay_end() is none
  }

  if @phase is :freezing { return sooner(@freeze_deadline, @next_firing()) }
  sooner(sooner(@claims.next_deadline(), @delay_end()), @next_firing())
}

fn sooner(a: Duration?, b: Duration?) -> Duration? {
  if a is some(first) and b is some(second) { min(first, second) } else { a else b }
}
