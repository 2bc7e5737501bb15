// The simulated clock, and the report on where its time went.

part of doze

// Moves the clock forward, and ends the claims that time out on the way. Call this first whenever
// time has passed, since every other call happens at `now`.
pub fn Kernel.advance(edit self, elapsed: Duration) {
  require elapsed >= 0s
  claim terminates
  claim @now == old @now + elapsed
  claim every claim: Claim {
    if (old self).deadline(claim) is some(time) and @now < time {
      @deadline(claim) == time
    } else {
      not @is_held(claim)
    }
  }

  end = @now + elapsed
  while @claims.time_out_next(end) is some(ended) {
    decreases @claims.held

    @charge_until(ended.deadline)
    @ledger.claim_timed_out(ended.reason, @now)
  }

  @charge_until(end)
}

fn Kernel.charge_until(edit self, end: Duration) {
  proved require @now <= end and @claims.all_last_until(end)

  if @retry is some(retry) and retry.at <= end {
    @ledger.charge(@payer(), retry.at - @now)
    @now = retry.at
    @retry = none
  }

  @ledger.charge(@payer(), end - @now)
  @now = end
}

fn Kernel.payer(self) -> Payer {
  match @phase {
    :awake if @ledger.has_active_reason() => :active_reasons
    :awake => if @retry is some(retry) { :abort(retry.cause) } else { :nobody }
    :freezing | :suspending => :attempt
    :asleep => :sleep
    :waking(reason) => :waker(reason)
    :backing_out(cause) => :abort(cause)
  }
}

// Returns the next time at which a step that said to wait might say something else by itself.
pub fn Kernel.next_deadline(self) -> Duration? {
  if @phase is :freezing { return @freeze_deadline }
  timeout = @claims.next_deadline() else return @retry?.at
  if @retry is some(retry) { min(timeout, retry.at) } else { timeout }
}

// Says where the time has gone since the kernel was made.
pub fn Kernel.report(self) -> Report {
  var reasons = @ledger.reason_costs(@now)
  var aborts = @ledger.aborts.map((cause, total) => {
    AbortCost { cause, culprit: @culprit(cause), count: total.count, cost: total.cost }
  })

  reasons.sort_by(row => -row.cost())
  aborts.sort_by(row => -row.cost)
  Report {
    elapsed: @now,
    asleep: @ledger.asleep,
    sleeps: @ledger.sleeps,
    reasons,
    aborts,
    other: @ledger.other(),
  }
}

fn Kernel.culprit(self, cause: AbortCause) -> Str {
  match cause {
    :wakeup(reason) => @ledger.name(reason)
    :not_frozen(task) => @tasks.name(task)
    :refused(device) => @devices.name(device)
  }
}
