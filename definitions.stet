// The terms that the kernel's proved claims are written in. They're never compiled.

part of doze

// The events that the task hasn't received yet, oldest first.
pub spec fn Kernel.waiting(self, task: Task) -> [Event<Message>] { @tasks.waiting(task) }

pub spec fn Kernel.is_handling(self, task: Task) -> Bool { @tasks.is_handling(task) }

// One stage comes before the next, and within a stage a newer device comes before an older one.
spec fn comes_before(a: Move, b: Move) -> Bool {
  if a.stage == b.stage { Int(a.device) > Int(b.device) } else { Int(a.stage) < Int(b.stage) }
}

spec fn Kernel.may_use(self, task: Task, claim: Claim) -> Bool {
  @state(task) is :running | :ready and (not @is_held(claim) or @holder(claim) == task)
}

// Each claim that was held, apart from `but`, is still held and times out no sooner.
spec fn keeps_claims<M: Owned>(before: Kernel<M>, after: Kernel<M>, but: Claim?) -> Bool {
  every claim: Claim {
    if claim != but and before.deadline(claim) is some(was) {
      after.deadline(claim) is some(time) and time >= was
    }
  }
}

// Each claim that's held, apart from `but`, was held before with the same deadline.
spec fn prolongs_no_claim<M: Owned>(before: Kernel<M>, after: Kernel<M>, but: Claim?) -> Bool {
  every claim: Claim {
    claim == but or not after.is_held(claim) or after.deadline(claim) == before.deadline(claim)
  }
}

// No claim that's still held has changed hands, apart from `but`.
spec fn keeps_holders<M: Owned>(before: Kernel<M>, after: Kernel<M>, but: Claim?) -> Bool {
  every claim: Claim {
    if claim != but and before.is_held(claim) and after.is_held(claim) {
      after.holder(claim) == before.holder(claim)
    }
  }
}

spec fn keeps_inboxes<M: Owned>(before: Kernel<M>, after: Kernel<M>, but: Task?) -> Bool {
  every task: Task {
    task == but or identical(after.waiting(task), before.waiting(task))
  }
}

spec fn keeps_handling<M: Owned>(before: Kernel<M>, after: Kernel<M>, but: Task?) -> Bool {
  every task: Task {
    if task != but and before.is_handling(task) { after.is_handling(task) }
  }
}

// No stop has been added or lifted, apart from `but`.
spec fn keeps_stops<M: Owned>(
  before: Kernel<M>,
  after: Kernel<M>,
  but: (Task, StopReason)?,
) -> Bool {
  every task: Task {
    every reason: StopReason {
      (task, reason) == but
        or after.tasks.has_stop(task, reason) == before.tasks.has_stop(task, reason)
    }
  }
}
