// The wait before the next attempt, after one that a task or a driver stopped. Whatever stopped it
// would probably stop the next one too.

part of doze

// The wait lasts until the delay is over and the task, if one was the cause, is no longer hung.
type Retry {
  cause: AbortCause,
  delay_end: Duration?,  // This is none once the delay is over.
  is_task_hung: Bool,    // The task that the attempt gave up on hasn't been at a safe point since.
}

// The wait begins as the tasks thaw. No task can begin work before that, so one that's running is
// still in the work that the attempt gave up on.
fn Kernel.new_retry(self, cause: AbortCause) -> Retry {
  Retry {
    cause,
    delay_end: @now + @settings.retry_delay,
    is_task_hung: cause is :not_frozen(task) and @tasks.activity(task) is :working,
  }
}

fn Kernel.delay_end(self) -> Duration? { (try @retry).delay_end }

// Each of these returns what's left to wait for, if anything.
fn Retry.after_delay(self) -> Retry? {
  if @is_task_hung { Retry { ..self, delay_end: none } } else { none }
}

fn Retry.after_hang(self) -> Retry? {
  if @delay_end is none { none } else { Retry { ..self, is_task_hung: false } }
}
