// Who pays for the time that passes.

part of doze

// Moves the clock through a stretch in which no claim times out and no alarm fires. The payer can
// still change twice: when the delay before a retry ends, and when an alarm comes near.
fn Kernel.charge_until(edit self, end: Duration) {
  proved require @now <= end and @claims.all_last_until(end)
  proved require if @next_firing() is some(time) { end <= time }
  claim never panics
  claim TaskTable.first_busy never called or @phase is :freezing
  claim @now == end and only_clock_moved(old self, self) and blames_fairly(old self, self)
  claim @retry == retry_left_at(old @retry, end)

  if @delay_end() is some(time) and time < end { @charge_one_payer(time) }
  proof no_time_no_blame(old self)
  spec after_delay = self
  if @alarm_nears_before(end) is some(time) {
    @charge_one_payer(time)
    proof blame_adds_up(old self, after_delay, self)
  }

  spec before_last = self
  @charge_one_payer(end)
  proof blame_adds_up(old self, before_last, self)
}

fn Kernel.charge_one_payer(edit self, end: Duration) {
  proved require @now <= end and @claims.all_last_until(end)
  proved require @alarm_nears_before(end) is none and if @delay_end() is some(time) { end <= time }
  proved require if @next_firing() is some(time) { end <= time }
  claim never panics
  claim TaskTable.first_busy never called or @phase is :freezing
  claim @now == end and only_clock_moved(old self, self) and blames_fairly(old self, self)
  claim @retry == retry_left_at(old @retry, end)

  @ledger.charge(@payer_until(end), end - @now)
  @now = end
  if @retry is some(retry) and retry.delay_end == end { @retry = retry.after_delay() }
}

// Says who pays for the time after now, up to and including `end`.
fn Kernel.payer_until(self, end: Duration) -> Payer {
  match @phase {
    :awake if @ledger.has_active_reason() => :active_reasons
    :awake if @retry is some(retry) => :abort(retry.cause)
    :awake if @near_alarm(end) is some(alarm) and @alarms.plan(alarm) is some(plan) =>
      :alarm(plan.reason)
    :awake => :nobody
    :freezing if @awaited_task() is some(task) => :abort(:not_frozen(task))
    :freezing | :suspending => :attempt
    :asleep => :sleep
    :waking(reason) => :waker(reason)
    :backing_out(cause) => :abort(cause)
  }
}

// Returns the task that an attempt is waiting for, unless a wakeup has already doomed the attempt.
fn Kernel.awaited_task(self) -> Task? {
  if @phase is :freezing and not @is_wakeup_pending() { @tasks.first_busy() } else { none }
}
