// Terms for the claims on attempts to sleep, and on the wait to retry.

part of doze

// One stage comes before the next, and within a stage a newer device comes before an older one.
spec fn is_asked_before(a: Move, b: Move) -> Bool {
  if a.stage == b.stage { Int(a.device) > Int(b.device) } else { Int(a.stage) < Int(b.stage) }
}

// The task that the last attempt gave up on, until it reaches a safe point.
spec fn Kernel.hung_task(self) -> Task? {
  if @phase is :backing_out(:not_frozen(task)) and @tasks.is_running(task) { return task }
  retry = try @retry
  if retry.is_task_hung and retry.cause is :not_frozen(task) { task } else { none }
}

// What's left of a wait to retry at `time`, if nothing but the clock moves.
spec fn retry_left_at(retry: Retry?, time: Duration) -> Retry? {
  wait = try retry
  if wait.delay_end is some(end) and time < end { return wait }
  if wait.is_task_hung { Retry { ..wait, delay_end: none } } else { none }
}
