// The simulated clock, and the report on where its time went.

part of doze

// Moves the clock forward. Claims time out and alarms fire on the way, each at its own instant.
// Call this first whenever time has passed, since every other call happens at `now`.
pub fn Kernel.advance(edit self, elapsed: Duration) {
  require elapsed >= 0s

  end = @now + elapsed
  while @next_firing() is some(time) and time <= end {
    @pass_until(time)
    @fire_due_alarms()
  }

  @pass_until(end)
}

// Moves the clock through a stretch with no alarm in it, and ends the claims that time out.
fn Kernel.pass_until(edit self, end: Duration) {
  proved require @now <= end
  claim terminates
  claim never panics except [Ledger.claim_timed_out]  // Its count could overflow.
  claim @now == end
  claim every claim: Claim {
    if (old self).deadline(claim) is some(time) and @now < time {
      @deadline(claim) == time
    } else {
      not @is_held(claim)
    }
  }

  claim @retry == if old @retry is some(retry) and @now < retry.at { retry } else { none }
  claim blames_fairly(old self, self)

  // While only running tasks keep the machine up, one of them pays, however the attempt will end.
  claim if @phase is :freezing and not @is_wakeup_pending() and @tasks.busy > 0 {
    any task: Task {
      @tasks.is_running(task)
        and @ledger.abort_gain(old @ledger, :not_frozen(task))
          == @now.micros() - (old @now).micros()
    }
  }

  claim TaskTable.first_busy never called or @phase is :freezing
  claim identical(@tasks, old @tasks) and @steps_to_sleep() <= (old self).steps_to_sleep()
  claim if @phase is :awake and (old self).next_deadline() is some(time) and time <= @now {
    @steps_to_sleep() < (old self).steps_to_sleep()
  }

  claim every time: Duration {
    if @phase is :awake and (old self).is_free_by(time) and @now <= time { @is_free_by(time) }
  }

  while @claims.next_deadline() is some(deadline) and deadline <= end {
    invariant old @now <= @now <= end
    invariant every reason: Reason { @claims.held_for(reason) <= (old @claims).held_for(reason) }

    // The prover can find this one by itself, but takes three times as long.
    invariant every reason: Reason {
      @ledger.uses(reason) == @claims.held_for(reason) + @tasks.unhandled_for(reason)
    }

    invariant blames_fairly(old self, self)
    invariant every claim: Claim {
      was = (old @claims).terms(claim)
      @claims.terms(claim) == was
        or (@claims.terms(claim) is none and was is some(terms) and terms.deadline <= end)
    }

    invariant @claims.held <= old @claims.held
    invariant @claims.held < old @claims.held or identical(@claims, old @claims)
    invariant @retry == old @retry
      or (@retry is none and old @retry is some(retry) and retry.at <= end)
    decreases @claims.held

    @charge_until(deadline)
    @ledger.claim_timed_out(@claims.time_out_first(), @now)
  }

  prove if (old @claims).next_deadline() is some(time) and time <= end {
    @claims.held < old @claims.held
  }

  @charge_until(end)
}

fn Kernel.charge_until(edit self, end: Duration) {
  proved require @now <= end and @claims.all_last_until(end)
  claim @now == end and blames_fairly(old self, self)
  claim @retry == if old @retry is some(retry) and end < retry.at { retry } else { none }

  if @retry is some(retry) and retry.at <= end {
    @ledger.charge(@payer(), retry.at - @now)
    @now = retry.at
    @retry = none
  }

  if @phase is :awake and @last_time_to_sleep() is some(time) and @now < time < end {
    @ledger.charge(@payer(), time - @now)
    @now = time
  }

  @ledger.charge(@payer(), end - @now)
  @now = end
}

// Says who pays for the time that's about to pass.
fn Kernel.payer(self) -> Payer {
  match @phase {
    :awake if @ledger.has_active_reason() => :active_reasons
    :awake if @retry is some(retry) => :abort(retry.cause)
    :awake => if @awaited_alarm() is some(plan) { :alarm(plan.reason) } else { :nobody }
    :freezing if @awaited_task() is some(task) => :abort(:not_frozen(task))
    :freezing | :suspending => :attempt
    :asleep => :sleep
    :waking(reason) => :waker(reason)
    :backing_out(cause) => :abort(cause)
  }
}

// Returns the task that an attempt is waiting for, unless a wakeup has already doomed the attempt.
fn Kernel.awaited_task(self) -> Task? {
  if @phase is :freezing and not @is_wakeup_pending() { @tasks.first_busy() } else { none }
}

// Returns the alarm that closes first, if it's too near to sleep for from this instant on.
fn Kernel.awaited_alarm(self) -> Plan? {
  if @now < try @last_time_to_sleep() { return none }
  @alarms.plan((try @alarms.first_to_close()).alarm)
}

// Returns the next time at which a step that said to wait or to sleep might say something else by
// itself.
pub fn Kernel.next_deadline(self) -> Duration? {
  claim every time: Duration {
    if @phase is :awake and @is_free_by(time) and result is some(next) { next <= time }
  }

  claim if @phase is :freezing {
    result == @freeze_deadline
  } else if result is some(time) {
    @now <= time
      and @claims.all_last_until(time)
      and (if @retry is some(retry) { time <= retry.at })
      and (@retry?.at == time or any claim: Claim { @deadline(claim) == time })
  } else {
    @claims.held == 0 and @retry is none
  }

  if @phase is :freezing { return sooner(@freeze_deadline, @next_firing()) }
  sooner(sooner(@claims.next_deadline(), @retry?.at), @next_firing())
}

fn sooner(a: Duration?, b: Duration?) -> Duration? {
  if a is some(first) and b is some(second) { min(first, second) } else { a else b }
}

// Says where the time has gone since the kernel was made.
pub fn Kernel.report(self) -> Report {
  // The rows account for every moment once.
  claim result.elapsed == @now
    and result.asleep == @ledger.asleep
    and result.other == @ledger.other()
  claim result.elapsed.micros()
    == result.asleep.micros()
      + result.reasons.sum(row => row.exact_cost())
      + result.aborts.sum(row => row.cost.micros())
      + result.other.micros()
  claim result.asleep >= 0s and result.other >= 0s
  claim every row in result.reasons { row.cost() >= 0s and row.cost().micros() == row.exact_cost() }
  claim every row in result.aborts { row.cost >= 0s }

  // Each row shows what its own reason or cause was charged.
  claim every reason: Reason {
    if @ledger.has(reason) {
      any row in result.reasons {
        row.name == @ledger.name(reason) and row.exact_cost() == @ledger.cost_of(reason)
      }
    }
  }

  claim result.aborts.sum(row => row.cost.micros()) == @ledger.cost_of_aborts()
  claim every row in result.aborts { row.cost.micros() == @ledger.cost_of_abort(row.cause) }

  // The costliest come first.
  claim every i in 1..result.reasons.size {
    result.reasons[i - 1].exact_cost() >= result.reasons[i].exact_cost()
  }

  claim every i in 1..result.aborts.size { result.aborts[i - 1].cost >= result.aborts[i].cost }

  var reasons = @ledger.reason_costs(@now)
  var aborts = @ledger.aborts.map((cause, total) => {
    AbortCost { cause, culprit: @culprit(cause), count: total.count, cost: total.cost }
  })

  reasons.sort_by(row => -row.cost())
  aborts.sort_by(row => -row.cost)
  Report {
    elapsed: @now,
    asleep: @ledger.asleep,
    sleeps: @ledger.sleeps,
    reasons,
    aborts,
    other: @ledger.other(),
  }
}

fn Kernel.culprit(self, cause: AbortCause) -> Str {
  match cause {
    :wakeup(reason) => @ledger.name(reason)
    :not_frozen(task) => @tasks.name(task)
    :refused(device) => @devices.name(device)
  }
}
