// A pocket music player, which sleeps while its sound buffer drains.
//
// When the buffer runs low, an alarm wakes the reader, which passes its claim to the decoder. A
// button press goes from the input task to the interface, which lights the screen for a while.
// A scanner indexes the library when the machine happens to be awake, and holds no claim.
import doze { Claim, Kernel, Reason, Task }
import ../drivers { Drivers }
import ./board { Board, Part }

const refill_size = 8s
const low_water = 2s

// A refill may come this much sooner. That leaves less than the backlight's time between one window
// and the next, so every press has a refill to share its wake with.
const refill_slack = 4s

pub const backlight_time = 5s
const scan_interval = 1m
const flash_write_time = 800ms

// They're added to the kernel in this order.
table Role  | work_time: Duration {
  reader    | 40ms
  decoder   | 110ms
  input     | 1ms
  interface | 15ms
  scanner   | 450ms
  uploader  | 0s
}

fn Role.task(self) -> Task { Task(Int(self)) }

const refill = Reason(0)
const button = Reason(1)
const backlight = Reason(2)

type Message = read | decode | key_down(Duration) | draw(Duration)

// The scanner's work isn't an event.
type Job { done_at: Duration, event: doze.Event<Message>? }

pub type Player {
  pub readonly kernel: Kernel<Message>,
  board: Board = Board {},
  jobs: List<Job?>,
  presses: Deque<Duration>,         // The ones still to come
  silent_at: Duration = low_water,  // When the buffer will be empty
  scan_at: Duration = scan_interval,
  flash_idle_at: Duration = 0s,
  pub readonly dropouts: Int = 0,
  pub readonly response_times: List<Duration> = [],
}

// The listener will press a button at each of these times.
pub fn Player.new(presses: [Duration]) -> Player {
  var kernel = Kernel<Message>.new()
  for role in Role.all { _ = kernel.add_task(role.name) }
  for part in Part.all { _ = kernel.add_device(part.name) }
  for name in ["refill", "button", "backlight"] { _ = kernel.add_reason(name) }
  kernel.stop(Role.uploader.task(), :job_control)
  var player = Player {
    kernel,
    jobs: List.filled(Role.all.size, none),
    presses: Deque.of(presses.sorted()),
  }

  player.set_refill_alarm(Role.reader.task(), player.silent_at)
  player
}

pub fn Player.is_uploader_stopped(self) -> Bool { @kernel.state(Role.uploader.task()) is :stopped }

pub fn Player.play_until(edit self, end: Duration) {
  while @kernel.now < end {
    @deliver_interrupts()
    for role in Role.all { @run(role) }
    @board.is_flash_writing = @kernel.now < @flash_idle_at
    next = with Drivers = edit @board { @kernel.step() }
    @kernel.advance(match next {
      :step_again => replace(edit @board.time_spent, 0s)
      :wait | :sleep => min(@next_change(), end) - @kernel.now
    })
  }
}

fn Player.deliver_interrupts(edit self) {
  while @presses.first() is some(time) and time <= @kernel.now {
    @kernel.interrupt(button, Role.input.task(), :key_down(time), 200ms)
    @presses.pop_front()
  }
}

fn Player.run(edit self, role: Role) {
  task = role.task()
  if @jobs[Int(role)] is some(job) {
    if @kernel.now < job.done_at { return }
    if job.event is some(event) { @handle(task, event.message, event.claim) } else { @end_scan() }
    @jobs[Int(role)] = none
  }

  done_at = @kernel.now + role.work_time
  if @kernel.receive(task) is some(event) {
    @jobs[Int(role)] = Job { done_at, event }
  } else if role is :scanner and @scan_at <= @kernel.now and @kernel.begin_work(task) {
    @jobs[Int(role)] = Job { done_at, event: none }
  }
}

fn Player.handle(edit self, task: Task, message: Message, claim: Claim) {
  match message {
    :read => {
      @kernel.send(task, claim, Role.decoder.task(), :decode)
      @set_refill_alarm(task, @silent_after_refill())
    }
    :decode => {
      if @silent_at < @kernel.now { @dropouts += 1 }
      @silent_at = @silent_after_refill()
    }
    :key_down(time) => @kernel.send(task, claim, Role.interface.task(), :draw(time))
    :draw(time) => {
      @response_times.push(@kernel.now - time)
      @board.is_screen_on = true
      _ = @kernel.hold(task, backlight, backlight_time)
    }
  }

  @kernel.finish(task)
}

fn Player.silent_after_refill(self) -> Duration { max(@silent_at, @kernel.now) + refill_size }

fn Player.set_refill_alarm(edit self, task: Task, silent_at: Duration) {
  latest = silent_at - low_water
  _ = @kernel.set_alarm(task, refill, :read, 1s, latest - refill_slack, latest)
}

// The flash goes on writing the index after the scanner has finished.
fn Player.end_scan(edit self) {
  @kernel.end_work(Role.scanner.task())
  @scan_at = @kernel.now + scan_interval
  @flash_idle_at = @kernel.now + flash_write_time
}

// Returns when an interrupt, a task or the kernel next needs the processor.
fn Player.next_change(self) -> Duration {
  // A task may have been sent an event after it had its turn.
  if Role.all.any(role => @can_receive(role.task())) { return @kernel.now }

  var times = @jobs.filter_map(job => job?.done_at)
  if @presses.first() is some(time) { times.push(time) }
  if @kernel.next_deadline() is some(time) { times.push(time) }
  times.min() else panic("a refill is always due or under way")
}

fn Player.can_receive(self, task: Task) -> Bool {
  @kernel.state(task) is :ready and @kernel.unhandled_events(task) > 0
}
