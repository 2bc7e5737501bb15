// Terms for the claims on the tasks' events, work and stops, and on what a call leaves alone of
// them.

part of doze

// The events that the task hasn't received yet, oldest first.
pub spec fn Kernel.waiting(self, task: Task) -> [Event<Message>] { @tasks.waiting(task) }

pub spec fn Kernel.is_handling(self, task: Task) -> Bool { @tasks.is_handling(task) }

spec fn keeps_inboxes<M: Owned>(before: Kernel<M>, after: Kernel<M>, but: Task?) -> Bool {
  every task: Task {
    task == but or identical(after.waiting(task), before.waiting(task))
  }
}

spec fn extends_inboxes<M: Owned>(before: Kernel<M>, after: Kernel<M>) -> Bool {
  every task: Task {
    was = before.waiting(task)
    was.size <= after.waiting(task).size
      and every i in 0..was.size { identical(after.waiting(task)[i], was[i]) }
  }
}

spec fn keeps_handling<M: Owned>(before: Kernel<M>, after: Kernel<M>, but: Task?) -> Bool {
  every task: Task {
    if task != but and before.is_handling(task) { after.is_handling(task) }
  }
}

spec fn keeps_running<M: Owned>(before: Kernel<M>, after: Kernel<M>, but: Task?) -> Bool {
  every task: Task {
    if task != but and before.tasks.has(task) and before.state(task) is :running {
      after.tasks.has(task) and after.state(task) is :running
    }
  }
}

// No stop has been added or lifted, apart from `but`.
spec fn keeps_stops<M: Owned>(
  before: Kernel<M>,
  after: Kernel<M>,
  but: (Task, StopReason)?,
) -> Bool {
  every task: Task {
    every reason: StopReason {
      (task, reason) == but
        or after.tasks.has_stop(task, reason) == before.tasks.has_stop(task, reason)
    }
  }
}
