// Wake events, and the claims that travel with them.

part of doze

// Reports a wake event from the hardware, such as a button press. It comes with a new claim. It
// aborts an attempt to sleep, and wakes a machine that's asleep.
pub fn Kernel.interrupt(
  edit self,
  reason: Reason,
  to: Task,
  take message: Message,
  timeout: Timeout,
) {
  require @ledger.has(reason), @tasks.has(to)
  claim @phase == if old @phase is :asleep { Phase.waking(reason) } else { old @phase }
  claim @latest_wakeup == reason
  claim keeps_inboxes(old self, self, to)
  claim @waiting(to).last() is some(event)
    and identical(@waiting(to), (old self).waiting(to) + [event])
    and identical(event.message, old message)
    and @deadline(event.claim) == @now + timeout
    and not (old self).is_held(event.claim)
    and adds_or_extends_no_claim(old self, self, event.claim)
    and @holder(event.claim) is none
    and event.claim.reason == reason

  claim = @begin_claim(reason, none, timeout)
  @post(to, Event { message, claim })
}

// Sends a wake event, and passes one of the sender's claims along with it. If the claim has ended,
// the event still keeps the machine awake until it's handled.
pub fn Kernel.send(edit self, from: Task, claim: Claim, to: Task, take message: Message)
    fails Refusal {
  require @tasks.has(to)
  claim succeeds == (old self).may_use(from, claim)
  claim if succeeds { @latest_wakeup == claim.reason }
  claim keeps_holders(old self, self, claim) and if succeeds { @holder(claim) is none }
  claim keeps_inboxes(old self, self, if succeeds { to } else { none })
  claim if succeeds {
    identical(@waiting(to), (old self).waiting(to) + [Event { message: old message, claim }])
  }

  @check_can_use(from, claim)
  @claims.hand_to(claim, none)
  @post(to, Event { message, claim })
}

// Starts a task on its oldest event, and makes it the holder of that event's claim. Returns none
// if there's no event, or if the task isn't ready.
pub fn Kernel.receive(edit self, task: Task) -> Event<Message>? {
  claim (result is not none)
    == ((old self).state(task) is :ready and (old self).waiting(task).size > 0)
  claim keeps_inboxes(old self, self, if result is none { none } else { task })
  claim if result is some(event) {
    identical([event] + @waiting(task), (old self).waiting(task)) and @is_handling(task)
  }

  claim keeps_holders(old self, self, result?.claim)
  claim if result is some(event) and @is_held(event.claim) { @holder(event.claim) == task }
  claim if result is some(event) { @tasks.activity(task) == :handling(event.claim) }

  if @state(task) is not :ready { return none }
  event = try @tasks.begin_event(task)
  @claims.hand_to(event.claim, task)
  event
}

// Marks the task's event as handled, which puts the task at a safe point. The claim that came with
// the event is released too, unless the task has passed it on or asks to keep it.
pub fn Kernel.finish(edit self, task: Task, keep_claim: Bool = false) fails Refusal {
  claim succeeds == (old self).is_handling(task) and not @is_handling(task)
  claim keeps_handling(old self, self, task) and keeps_running(old self, self, task)
  claim if succeeds { @state(task) is not :running }
  claim if not keep_claim
      and (old @tasks).activity(task) is :handling(claim)
      and (old self).holder(claim) == task {
    keeps_claims(old self, self, claim) and not @is_held(claim)
  } else {
    keeps_claims(old self, self, none)
  }

  :handling(claim) = @tasks.activity(task) else fail Refusal.no_event
  if not keep_claim and @holder(claim) == task { @end_claim(claim) }
  @tasks.reach_safe_point(task)
  @ledger.event_handled(claim.reason, @now)
}

// Counts the task's events that are waiting, and the one that it's handling.
pub fn Kernel.unhandled_events(self, task: Task) -> Int { @tasks.unhandled_by(task) }

fn Kernel.post(edit self, to: Task, take event: Event<Message>) {
  @count_wakeup(event.claim.reason)
  @ledger.event_posted(event.claim.reason, @now)
  @tasks.post(to, event)
}
