// Taking, extending and releasing stay-awake claims.

part of doze

// Keeps the machine awake until the claim is released, or for `timeout` at most.
pub fn Kernel.hold(edit self, task: Task, reason: Reason, timeout: Timeout) -> Claim fails Refusal {
  require @ledger.has(reason)
  claim fails == ((old self).state(task) is :stopped | :frozen)
  claim if succeeds {
    @deadline(result) == @now + timeout and @holder(result) == task and result.reason == reason
  }

  claim if succeeds {
    not (old self).is_held(result)
      and adds_or_extends_no_claim(old self, self, result)
      and @latest_wakeup == reason
  }

  @check_can_act(task)
  @begin_claim(reason, task, timeout)
}

// Makes a claim last for at least `timeout` from now. It can't bring back one that has ended.
pub fn Kernel.extend(edit self, task: Task, claim: Claim, timeout: Timeout) fails Refusal {
  claim succeeds == ((old self).may_use(task, claim) and (old self).is_held(claim))
  claim adds_or_extends_no_claim(old self, self, claim)
  claim if succeeds {
    (old self).deadline(claim) is some(was) and @deadline(claim) == max(was, @now + timeout)
  }

  @check_can_use(task, claim)
  if not @is_held(claim) { fail Refusal.claim_ended }
  @claims.extend(claim, @now + timeout)
}

// Ends a claim. Its timeout may have got there first, so one that has ended is no mistake.
pub fn Kernel.release(edit self, task: Task, claim: Claim) fails Refusal {
  claim keeps_claims(old self, self, if (old self).holder(claim) == task { claim } else { none })
  claim succeeds == (old self).may_use(task, claim)
  claim if succeeds { not @is_held(claim) }

  @check_can_use(task, claim)
  if @is_held(claim) { @end_claim(claim) }
}

pub fn Kernel.is_held(self, claim: Claim) -> Bool { @claims.terms(claim) is not none }

// Returns when the claim will time out, or none if it has ended.
pub fn Kernel.deadline(self, claim: Claim) -> Duration? { @claims.terms(claim)?.deadline }

// Returns none if the claim has ended, or is with an event that hasn't been received yet.
pub fn Kernel.holder(self, claim: Claim) -> Task? { (try @claims.terms(claim)).holder }

fn Kernel.begin_claim(edit self, reason: Reason, holder: Task?, timeout: Timeout) -> Claim {
  @count_wakeup(reason)
  @ledger.claim_began(reason, @now)
  @claims.begin(reason, Terms { holder, deadline: @now + timeout })
}

fn Kernel.end_claim(edit self, claim: Claim) {
  @claims.release(claim)
  @ledger.claim_released(claim.reason, @now)
}
