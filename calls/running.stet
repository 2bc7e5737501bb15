// Safe points and stops, which decide whether a task may run.

part of doze

// Takes a task off its safe point, for work that isn't an event and needn't keep the machine awake.
// Returns false if the task isn't ready.
pub fn Kernel.begin_work(edit self, task: Task) -> Bool {
  claim result == ((old self).state(task) is :ready)
  claim if result { @state(task) is :running }

  if @state(task) is not :ready { return false }
  @tasks.begin_work(task)
  true
}

// Puts the task back at a safe point. Do long work in pieces, so that the task can be frozen.
pub fn Kernel.end_work(edit self, task: Task) fails Refusal {
  claim succeeds == ((old @tasks).activity(task) is :working)
  claim if succeeds { @state(task) is not :running }
  claim keeps_running(old self, self, task)

  if @tasks.activity(task) is not :working { fail Refusal.not_working }
  @tasks.reach_safe_point(task)
  if @retry is some(retry) and retry.cause == :not_frozen(task) { @retry = retry.after_hang() }
}

// Stops a task, from its next safe point if it's running. It keeps its claims and its events, and
// its alarms are held back from now on.
pub fn Kernel.stop(edit self, task: Task, reason: StopReason) {
  claim @tasks.has_stop(task, reason) and keeps_stops(old self, self, (task, reason))

  @tasks.set_stop(task, reason, true)
  @alarms.set_held_back(task, true)
}

// Lifting a task's last stop fires those of its alarms that are due.
pub fn Kernel.lift_stop(edit self, task: Task, reason: StopReason) {
  claim not @tasks.has_stop(task, reason) and keeps_stops(old self, self, (task, reason))

  @tasks.set_stop(task, reason, false)
  @alarms.set_held_back(task, @tasks.is_stopped(task))
  @fire(@alarms.take_due(@now, @phase is :awake))
}

pub fn Kernel.state(self, task: Task) -> TaskState {
  claim (result is :stopped)
    == (result is not :running and any reason: StopReason { @tasks.has_stop(task, reason) })
  claim if @devices.suspended.size > 0 { result is :frozen | :stopped }

  if @tasks.activity(task) is not :at_safe_point { return :running }
  if @tasks.is_stopped(task) { return :stopped }
  if @phase is :awake { :ready } else { :frozen }
}

fn Kernel.check_can_act(self, task: Task) {
  match @state(task) {
    :running | :ready => {}
    :stopped => fail Refusal.task_stopped
    :frozen => fail Refusal.task_frozen
  }
}

fn Kernel.check_can_use(self, task: Task, claim: Claim) {
  @check_can_act(task)
  if @claims.terms(claim) is some(terms) and terms.holder != task { fail Refusal.not_holder }
}
