// The simulated clock, and the report on where its time went.

part of doze

// Moves the clock forward. Claims time out and alarms fire on the way, each at its own instant.
// Call this first whenever time has passed, since every other call happens at `now`.
//
// It's inline so that a caller who reaches no alarm can prove that it meets none of the panics of
// firing, as proved.stet does.
pub inline fn Kernel.advance(edit self, elapsed: Duration) {
  require elapsed >= 0s
  claim terminates

  // Each of these adds to a count, which could overflow. All but the first are for firing an alarm.
  claim never panics except [
    Ledger.claim_timed_out,
    Ledger.alarm_fired,
    Kernel.count_wakeup,
    Ledger.woke,
    Ledger.claim_began,
    Ledger.add_use,
    Ledger.event_posted,
    Claims.begin,
    TaskTable.post,
  ]

  claim @now == old @now + elapsed and not @has_due_alarm()
  claim every claim: Claim {
    if (old self).deadline(claim) is some(time) and @now < time {
      @deadline(claim) == time
    } else {
      not @is_held(claim) or (has_fired(old self, self) and not (old @claims).has_issued(claim))
    }
  }

  claim @retry == if old @retry is some(retry) and @now < retry.at { retry } else { none }

  // A sleep lasts until the first wake time.
  spec first_firing = (old self).next_firing()
  claim has_fired(old self, self) == (first_firing is some(time) and time <= @now)
  claim @ledger.asleep
    == old @ledger.asleep
      + if old @phase is :asleep { min(first_firing else @now, @now) - old @now } else { 0s }

  // If alarms fire, then this holds of each stretch between them, as `pass_until` says.
  claim has_fired(old self, self) or only_passes_time(old self, self)
  claim TaskTable.first_busy never called or @phase is :freezing

  end = @now + elapsed
  while @next_firing() is some(time) and time <= end {
    invariant old @now <= @now <= end
    invariant alarms_ended(old self, self) >= 0
      and (has_fired(old self, self) or identical(self, old self))
    invariant only_posts(old self, self, alarms_ended(old self, self))
    invariant keeps_terms(old self, self, end)
    invariant loses_no_alarm(old self, self) and adds_no_alarm(old self, self, none)
    invariant @alarms.issued() == (old @alarms).issued()
    invariant @retry == old @retry
      or (@retry is none and old @retry is some(retry) and retry.at <= end)
    invariant if has_fired(old self, self) {
      first_firing is some(first)
        and first <= end
        and @ledger.asleep
          == old @ledger.asleep + if old @phase is :asleep { first - old @now } else { 0s }
    }

    decreases @alarms.issued() - @alarms.ended()

    spec start = self
    @pass_until(time)
    spec due = self
    prove loses_no_alarm(old self, due) by { posts_stay(old self, start, due) }
    @fire(@alarms.take_due(@now, @phase is :awake))
    prove loses_no_alarm(due, self)
    prove loses_no_alarm(old self, self) by { posts_stay(old self, due, self) }
  }

  @pass_until(end)
}

// Moves the clock through a stretch with no alarm in it, and ends the claims that time out.
fn Kernel.pass_until(edit self, end: Duration) {
  proved require @now <= end and if @next_firing() is some(time) { end <= time }
  claim terminates
  claim never panics except [Ledger.claim_timed_out]  // Its count could overflow.
  claim @now == end
  claim every claim: Claim {
    if (old self).deadline(claim) is some(time) and @now < time {
      @deadline(claim) == time
    } else {
      not @is_held(claim)
    }
  }

  claim @retry == if old @retry is some(retry) and @now < retry.at { retry } else { none }
  claim only_passes_time(old self, self) and keeps_terms(old self, self, end)
  claim @ledger.last_waker == old @ledger.last_waker
    and every reason: Reason { @ledger.has(reason) == (old @ledger).has(reason) }
  claim TaskTable.first_busy never called or @phase is :freezing

  proof no_time_no_blame(self)
  while @claims.next_deadline() is some(deadline) and deadline <= end {
    invariant old @now <= @now <= end
    invariant is_later(old self, self) and blames_fairly(old self, self)
    invariant every claim: Claim {
      was = (old @claims).terms(claim)
      @claims.terms(claim) == was
        or (@claims.terms(claim) is none and was is some(terms) and terms.deadline <= end)
    }

    invariant @claims.held <= old @claims.held
    invariant @claims.held < old @claims.held or identical(@claims, old @claims)
    invariant @retry == old @retry
      or (@retry is none and old @retry is some(retry) and retry.at <= @now)
    decreases @claims.held

    spec before = self
    @charge_until(deadline)
    proof blame_adds_up(old self, before, self)
    spec charged = self
    @time_out_first_claim()
    proof timeout_costs_nothing(old self, charged, self)
  }

  prove if (old @claims).next_deadline() is some(time) and time <= end {
    @claims.held < old @claims.held
  }

  spec before_last = self
  @charge_until(end)
  proof blame_adds_up(old self, before_last, self)
}

fn Kernel.time_out_first_claim(edit self) {
  proved require @claims.held > 0
  claim never panics except [Ledger.claim_timed_out]
  claim is_later(old self, self) and @claims.held == old @claims.held - 1
  claim @ledger.has_same_costs(old @ledger) and @ledger.reasons_have_paid(old @ledger, 0)

  @ledger.claim_timed_out(@claims.time_out_first(), @now)
}

fn Kernel.charge_until(edit self, end: Duration) {
  proved require @now <= end and @claims.all_last_until(end)
  proved require if @next_firing() is some(time) { end <= time }
  claim never panics
  claim TaskTable.first_busy never called or @phase is :freezing
  claim @now == end and is_later(old self, self) and blames_fairly(old self, self)
  claim @retry == if old @retry is some(retry) and end < retry.at { retry } else { none }

  if @retry is some(retry) and retry.at < end { @charge_one_payer(retry.at) }
  proof no_time_no_blame(old self)
  spec after_retry = self
  if @alarm_nears_before(end) is some(time) {
    @charge_one_payer(time)
    proof blame_adds_up(old self, after_retry, self)
  }

  spec before_last = self
  @charge_one_payer(end)
  proof blame_adds_up(old self, before_last, self)
}

// Returns the instant at which an alarm may start to pay for the time awake, if that's before
// `end`.
fn Kernel.alarm_nears_before(self, end: Duration) -> Duration? {
  time = try @last_time_to_sleep()
  if @phase is :awake and @retry is none and @now < time < end { time } else { none }
}

fn Kernel.charge_one_payer(edit self, end: Duration) {
  proved require @now <= end and @claims.all_last_until(end)
  proved require @alarm_nears_before(end) is none and if @retry is some(retry) { end <= retry.at }
  proved require if @next_firing() is some(time) { end <= time }
  claim never panics
  claim TaskTable.first_busy never called or @phase is :freezing
  claim @now == end and is_later(old self, self) and blames_fairly(old self, self)
  claim @retry == if old @retry is some(retry) and end < retry.at { retry } else { none }

  @ledger.charge(@payer(), end - @now)
  @now = end
  if @retry?.at == end { @retry = none }
}

// Says who pays for the time that's about to pass.
fn Kernel.payer(self) -> Payer {
  match @phase {
    :awake if @ledger.has_active_reason() => :active_reasons
    :awake if @stuck is some(task) => :abort(:not_frozen(task))
    :awake if @retry is some(retry) => :abort(retry.cause)
    :awake => if @awaited_alarm() is some(plan) { :alarm(plan.reason) } else { :nobody }
    :freezing if @awaited_task() is some(task) => :abort(:not_frozen(task))
    :freezing | :suspending => :attempt
    :asleep => :sleep
    :waking(reason) => :waker(reason)
    :backing_out(cause) => :abort(cause)
  }
}

// Returns the task that an attempt is waiting for, unless a wakeup has already doomed the attempt.
fn Kernel.awaited_task(self) -> Task? {
  if @phase is :freezing and not @is_wakeup_pending() { @tasks.first_busy() } else { none }
}

// Returns the alarm whose wake time is first, if that's too near to sleep for from this instant on.
fn Kernel.awaited_alarm(self) -> Plan? {
  if @now < try @last_time_to_sleep() { return none }
  @alarms.plan((try @alarms.first_to_wake()).alarm)
}

// Returns the next time at which a step that said to wait or to sleep might say something else by
// itself.
pub fn Kernel.next_deadline(self) -> Duration? {
  claim every time: Duration {
    if @phase is :awake and @is_free_by(time) and result is some(next) {
      next <= time or next == @next_firing()
    }
  }

  // In every phase, it's no later than the next firing.
  claim every alarm: Alarm {
    if @alarms.due_at(alarm, @phase is :awake) is some(due) { result is some(time) and time <= due }
  }

  claim if @phase is :freezing {
    result is some(time)
      and time <= @freeze_deadline
      and (time == @freeze_deadline or time == @next_firing())
  } else if result is some(time) {
    @now <= time
      and @claims.all_last_until(time)
      and (if @retry is some(retry) { time <= retry.at })
      and (@retry?.at == time
        or @next_firing() == time
        or any claim: Claim { @deadline(claim) == time })
  } else {
    @claims.held == 0 and @retry is none
  }

  if @phase is :freezing { return sooner(@freeze_deadline, @next_firing()) }
  sooner(sooner(@claims.next_deadline(), @retry?.at), @next_firing())
}

fn sooner(a: Duration?, b: Duration?) -> Duration? {
  if a is some(first) and b is some(second) { min(first, second) } else { a else b }
}

// Says where the time has gone since the kernel was made.
pub fn Kernel.report(self) -> Report {
  // The rows account for every moment once.
  claim result.elapsed == @now
    and result.asleep == @ledger.asleep
    and result.other == @ledger.other()
  claim result.elapsed.micros()
    == result.asleep.micros()
      + result.reasons.sum(row => row.exact_cost())
      + result.aborts.sum(row => row.cost.micros())
      + result.other.micros()
  claim result.asleep >= 0s and result.other >= 0s
  claim every row in result.reasons { row.cost() >= 0s and row.cost().micros() == row.exact_cost() }
  claim every row in result.aborts { row.cost >= 0s }

  // Each row shows what its own reason or cause was charged.
  claim every reason: Reason {
    if @ledger.has(reason) {
      any row in result.reasons {
        row.name == @ledger.name(reason) and row.exact_cost() == @ledger.cost_of(reason)
      }
    }
  }

  claim result.aborts.sum(row => row.cost.micros()) == @ledger.cost_of_aborts()
  claim every row in result.aborts { row.cost.micros() == @ledger.cost_of_abort(row.cause) }

  // The costliest come first.
  claim every i in 1..result.reasons.size {
    result.reasons[i - 1].exact_cost() >= result.reasons[i].exact_cost()
  }

  claim every i in 1..result.aborts.size { result.aborts[i - 1].cost >= result.aborts[i].cost }

  var reasons = @ledger.reason_costs(@now)
  var aborts = @ledger.aborts.map((cause, total) => {
    AbortCost { cause, culprit: @culprit(cause), count: total.count, cost: total.cost }
  })

  reasons.sort_by(row => -row.cost())
  aborts.sort_by(row => -row.cost)
  Report {
    elapsed: @now,
    asleep: @ledger.asleep,
    sleeps: @ledger.sleeps,
    reasons,
    aborts,
    other: @ledger.other(),
  }
}

fn Kernel.culprit(self, cause: AbortCause) -> Str {
  match cause {
    :wakeup(reason) => @ledger.name(reason)
    :not_frozen(task) => @tasks.name(task)
    :refused(device) => @devices.name(device)
  }
}
