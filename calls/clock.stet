// The simulated clock, which ends claims and fires alarms as it moves.

part of doze

// Moves the clock forward. Claims time out and alarms fire on the way, each at its own instant.
// Call this first whenever time has passed, since every other call happens at `now`.
//
// It's inline so that a caller who reaches no alarm can prove that it meets none of the panics of
// firing, as proved.stet does.
pub inline fn Kernel.advance(edit self, elapsed: Duration) {
  require elapsed >= 0s
  claim terminates

  // Each of these adds to a count, which could overflow. All but the first are for firing an alarm.
  claim never panics except [
    Ledger.claim_timed_out,
    Ledger.alarm_fired,
    Kernel.count_wakeup,
    Ledger.woke,
    Ledger.claim_began,
    Ledger.add_use,
    Ledger.event_posted,
    Claims.begin,
    TaskTable.post,
  ]

  // The clock moves, and each claim lasts until its deadline and no longer.
  claim @now == old @now + elapsed and not @has_due_alarm()
  claim every claim: Claim {
    if (old self).deadline(claim) is some(time) and @now < time {
      @deadline(claim) == time
    } else {
      not @is_held(claim) or (has_fired(old self, self) and not (old @claims).has_issued(claim))
    }
  }

  // The delay before a retry ends on time too.
  claim @retry == retry_left_at(old @retry, @now)

  // A sleep lasts until the first wake time.
  spec first_firing = (old self).next_firing()
  claim has_fired(old self, self) == (first_firing is some(time) and time <= @now)
  claim @ledger.asleep
    == old @ledger.asleep
      + if old @phase is :asleep { min(first_firing else @now, @now) - old @now } else { 0s }

  // If alarms fire, then these hold of each stretch between them, as `pass_until` says.
  claim has_fired(old self, self)
    or (blames_fairly(old self, self) and blames_running_task(old self, self))
  claim has_fired(old self, self) or drifts_toward_sleep(old self, self)

  // The search for a running task is made only to charge it.
  claim TaskTable.first_busy never called or @phase is :freezing

  end = @now + elapsed
  while @next_firing() is some(time) and time <= end {
    invariant old @now <= @now <= end
    invariant alarms_ended(old self, self) >= 0
      and (has_fired(old self, self) or identical(self, old self))
    invariant gains_events(old self, self, alarms_ended(old self, self))
    invariant keeps_terms(old self, self, end)
    invariant loses_no_alarm(old self, self) and adds_no_alarm(old self, self, none)
    invariant @alarms.issued() == (old @alarms).issued()
    invariant @retry == old @retry or @retry == retry_left_at(old @retry, end)
    invariant if has_fired(old self, self) {
      first_firing is some(first)
        and first <= end
        and @ledger.asleep
          == old @ledger.asleep + if old @phase is :asleep { first - old @now } else { 0s }
    }

    decreases @alarms.issued() - @alarms.ended()

    spec start = self
    @pass_until(time)
    spec due = self
    prove loses_no_alarm(old self, due) by { posts_stay(old self, start, due) }
    @fire(@alarms.take_due(@now, @phase is :awake))
    prove loses_no_alarm(due, self)
    prove loses_no_alarm(old self, self) by { posts_stay(old self, due, self) }
  }

  @pass_until(end)
}

// Moves the clock through a stretch with no alarm in it, and ends the claims that time out.
fn Kernel.pass_until(edit self, end: Duration) {
  proved require @now <= end and if @next_firing() is some(time) { end <= time }
  claim terminates
  claim never panics except [Ledger.claim_timed_out]  // Its count could overflow.
  claim @now == end
  claim every claim: Claim {
    if (old self).deadline(claim) is some(time) and @now < time {
      @deadline(claim) == time
    } else {
      not @is_held(claim)
    }
  }

  claim @retry == retry_left_at(old @retry, @now)
  claim blames_fairly(old self, self) and blames_running_task(old self, self)
  claim drifts_toward_sleep(old self, self) and keeps_terms(old self, self, end)
  claim @ledger.last_waker == old @ledger.last_waker
    and every reason: Reason { @ledger.has(reason) == (old @ledger).has(reason) }
  claim TaskTable.first_busy never called or @phase is :freezing

  proof no_time_no_blame(self)
  while @claims.next_deadline() is some(deadline) and deadline <= end {
    invariant old @now <= @now <= end
    invariant only_clock_moved(old self, self) and blames_fairly(old self, self)
    invariant every claim: Claim {
      was = (old @claims).terms(claim)
      @claims.terms(claim) == was
        or (@claims.terms(claim) is none and was is some(terms) and terms.deadline <= end)
    }

    invariant @claims.held <= old @claims.held
    invariant @claims.held < old @claims.held or identical(@claims, old @claims)
    invariant @retry == old @retry or @retry == retry_left_at(old @retry, @now)
    decreases @claims.held

    spec before = self
    @charge_until(deadline)
    proof blame_adds_up(old self, before, self)
    spec charged = self
    @time_out_first_claim()
    proof timeout_costs_nothing(old self, charged, self)
  }

  prove if (old @claims).next_deadline() is some(time) and time <= end {
    @claims.held < old @claims.held
  }

  spec before_last = self
  @charge_until(end)
  proof blame_adds_up(old self, before_last, self)
}

fn Kernel.time_out_first_claim(edit self) {
  proved require @claims.held > 0
  claim never panics except [Ledger.claim_timed_out]
  claim only_clock_moved(old self, self) and @claims.held == old @claims.held - 1
  claim @ledger.has_same_costs(old @ledger) and @ledger.reasons_have_paid(old @ledger, 0)

  @ledger.claim_timed_out(@claims.time_out_first(), @now)
}
