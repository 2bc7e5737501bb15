// Who pays for the time that passes.

part of doze

fn Kernel.charge_until(edit self, end: Duration) {
  proved require @now <= end and @claims.all_last_until(end)
  proved require if @next_firing() is some(time) { end <= time }
  claim never panics
  claim TaskTable.first_busy never called or @phase is :freezing
  claim @now == end and is_later(old self, self) and blames_fairly(old self, self)
  claim @retry == if old @retry is some(retry) and end < retry.at { retry } else { none }

  if @retry is some(retry) and retry.at < end { @charge_one_payer(retry.at) }
  proof no_time_no_blame(old self)
  spec after_retry = self
  if @alarm_nears_before(end) is some(time) {
    @charge_one_payer(time)
    proof blame_adds_up(old self, after_retry, self)
  }

  spec before_last = self
  @charge_one_payer(end)
  proof blame_adds_up(old self, before_last, self)
}

// Returns the instant at which an alarm may start to pay for the time awake, if that's before
// `end`.
fn Kernel.alarm_nears_before(self, end: Duration) -> Duration? {
  time = try @last_time_to_sleep()
  if @phase is :awake and @retry is none and @now < time < end { time } else { none }
}

fn Kernel.charge_one_payer(edit self, end: Duration) {
  proved require @now <= end and @claims.all_last_until(end)
  proved require @alarm_nears_before(end) is none and if @retry is some(retry) { end <= retry.at }
  proved require if @next_firing() is some(time) { end <= time }
  claim never panics
  claim TaskTable.first_busy never called or @phase is :freezing
  claim @now == end and is_later(old self, self) and blames_fairly(old self, self)
  claim @retry == if old @retry is some(retry) and end < retry.at { retry } else { none }

  @ledger.charge(@payer(), end - @now)
  @now = end
  if @retry?.at == end { @retry = none }
}

// Says who pays for the time that's about to pass.
fn Kernel.payer(self) -> Payer {
  match @phase {
    :awake if @ledger.has_active_reason() => :active_reasons
    :awake if @stuck is some(task) => :abort(:not_frozen(task))
    :awake if @retry is some(retry) => :abort(retry.cause)
    :awake => if @awaited_alarm() is some(plan) { :alarm(plan.reason) } else { :nobody }
    :freezing if @awaited_task() is some(task) => :abort(:not_frozen(task))
    :freezing | :suspending => :attempt
    :asleep => :sleep
    :waking(reason) => :waker(reason)
    :backing_out(cause) => :abort(cause)
  }
}

// Returns the task that an attempt is waiting for, unless a wakeup has already doomed the attempt.
fn Kernel.awaited_task(self) -> Task? {
  if @phase is :freezing and not @is_wakeup_pending() { @tasks.first_busy() } else { none }
}

// Returns the alarm whose wake time is first, if that's too near to sleep for from this instant on.
fn Kernel.awaited_alarm(self) -> Plan? {
  if @now < try @last_time_to_sleep() { return none }
  @alarms.plan((try @alarms.first_to_wake()).alarm)
}
