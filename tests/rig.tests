// A small player for the tests to drive.
import doze { Device, Kernel, Next, Reason, ReasonCost, Settings, Task }
import ../drivers { Answer, Drivers, Stage }

pub const input = Task(0)
pub const decoder = Task(1)
pub const scanner = Task(2)

pub const bus = Device(0)
pub const flash = Device(1)

pub const button = Reason(0)
pub const refill = Reason(1)

// The longest Duration, which takes the clock to its end
pub const ages = Duration.from_seconds(Int.max_value())

pub const with_lead = Settings { wake_lead: 30ms }

pub fn player(settings: Settings = Settings {}) -> Kernel<Text> {
  var kernel = player_without_devices(settings)
  for name in ["bus", "flash"] { _ = kernel.add_device(name) }
  kernel
}

pub fn player_without_devices(settings: Settings = Settings {}) -> Kernel<Text> {
  var kernel = Kernel<Text>.new(settings)
  for name in ["input", "decoder", "scanner"] { _ = kernel.add_task(name) }
  for name in ["button", "refill"] { _ = kernel.add_reason(name) }
  kernel
}

// Steps until the kernel says to wait or to sleep.
pub fn settle(edit kernel: Kernel<Text>) -> Next {
  loop {
    next = kernel.step()
    if next is not :step_again { return next }
  }
}

// Steps until told to wait, now and at each deadline up to `end`. Returns when attempts started.
pub fn run_until(edit kernel: Kernel<Text>, end: Duration) -> List<Duration> {
  var starts = List<Duration>()
  loop {
    was_awake = kernel.phase == :awake
    next = kernel.step()
    if was_awake and kernel.phase == :freezing { starts.push(kernel.now) }
    if next == :step_again { continue }
    if kernel.now == end { return starts }
    kernel.advance(min(kernel.next_deadline() else end, end) - kernel.now)
  }
}

// Has a task handle all of its events, and returns their messages.
pub fn drain(edit kernel: Kernel<Text>, task: Task) -> List<Text> {
  var messages = List<Text>()
  while kernel.receive(task) is some(event) {
    messages.push(event.message)
    kernel.finish(task)
  }

  messages
}

pub fn row(kernel: Kernel<Text>, name: Str) -> ReasonCost {
  kernel.report().reasons.first_where(found => found.name == name) else panic("no such reason")
}

// Returns the attempts and the cost in the task's row.
pub fn blame(kernel: Kernel<Text>, task: Task) -> (Int, Duration) {
  found = kernel.report().aborts.first_where(abort => abort.cause == :not_frozen(task))
  (found?.count else 0, found?.cost else 0s)
}

// Drivers that suspend unless a test has set their answer, and that insist on being resumed in
// reverse order.
pub shared type StrictDrivers { pub down: List<(Device, Stage)> = [] }

pub StrictDrivers is Drivers {
  fn suspend(edit self, device: Device, stage: Stage) -> Answer {
    if @down.has((device, stage)) { panic("a device was suspended twice") }
    @down.push((device, stage))
    :suspended
  }

  fn resume(edit self, device: Device, stage: Stage) {
    if @down.pop() != (device, stage) { panic("a device was resumed out of turn") }
  }
}
