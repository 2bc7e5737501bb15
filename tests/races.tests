// Buttons, tasks and the idle loop share one kernel, and take their turns in every order.
import doze { Kernel, Refusal, Settings, Span, Task }
import sim
import tasks
import ../drivers { Drivers }
import ./rig { StrictDrivers, blame, button, decoder, input, player, refill, scanner }

with Drivers = StrictDrivers {}

type Machine {
  kernel: Kernel<Text>,
  lead: Span,
  hung_until: Duration = 0s,  // The scanner ends no work before this.
  pressed: List<Text> = [],
  played: List<Text> = [],
  windows: Map<Text, (Duration, Duration)> = Map(),  // Of the alarms that haven't been heard yet
  alarms_heard: Int = 0,
}

shared port Cpu = Machine {
  press,
  set_alarm,
  start,
  complete,
  scan,
  idle,
  is_done,
  log,
  heard,
  scanner_aborts,
}

fn Machine.new(lead: Span) -> Machine {
  Machine { kernel: player(Settings { shortest_sleep: 5ms, wake_lead: lead }), lead }
}

// The hang lasts long enough for several attempts.
fn Machine.with_hung_scanner() -> Machine {
  var kernel = player(Settings { freeze_timeout: 20ms, retry_delay: 20ms, shortest_sleep: 5ms })
  expect kernel.begin_work(scanner)
  Machine { kernel, lead: 0s, hung_until: 250ms }
}

fn Machine.press(edit self, name: Str) {
  @kernel.interrupt(button, input, name, 2ms)
  @pressed.push(name)
}

// Returns false if the decoder is frozen.
fn Machine.set_alarm(edit self, name: Str, delay: Duration, slack: Duration) -> Bool fails Refusal {
  if @kernel.state(decoder) is :frozen { return false }
  (earliest, latest) = (@kernel.now + delay, @kernel.now + delay + slack)
  _ = @kernel.set_alarm(decoder, refill, name, 2ms, earliest, latest)
  @windows[name] = (earliest, latest)
  true
}

// The input task passes each press on to the decoder.
fn Machine.start(edit self, task: Task) -> Bool fails Refusal {
  event = @kernel.receive(task) else return false
  expect Drivers.down.is_empty()
  if task == input {
    @kernel.send(input, event.claim, decoder, event.message)
  } else if @windows.swap_remove(event.message) is some((earliest, _)) {
    expect earliest <= @kernel.now
    @alarms_heard += 1
  } else {
    @played.push(event.message)
  }

  true
}

fn Machine.complete(edit self, task: Task) fails Refusal {
  expect Drivers.down.is_empty()
  @kernel.finish(task)
}

fn Machine.scan(edit self) fails Refusal {
  if @kernel.state(scanner) is :running {
    expect Drivers.down.is_empty()
    if @hung_until <= @kernel.now { @kernel.end_work(scanner) }
  } else {
    _ = @kernel.begin_work(scanner)
  }
}

fn Machine.idle(edit self) {
  @kernel.advance(1ms)
  if @kernel.step() is :sleep {
    expect @played == @pressed and @windows.all((_, window) => @kernel.now < window.1)
    expect @windows.all((_, window) => @kernel.now < window.0 or @kernel.now + @lead < window.1)
  }
}

fn Machine.is_done(self) -> Bool {
  @played.size == 4 and @windows.is_empty() and @kernel.phase is :asleep
}

fn Machine.log(self) -> (List<Text>, List<Text>) { (@pressed, @played) }

fn Machine.heard(self) -> Int { @alarms_heard }

fn Machine.scanner_aborts(self) -> Int { blame(@kernel, scanner).0 }

fn press_twice(name: Str) {
  for n in 0..2 {
    _ = tasks.sleep(Sim.below(30) * 1ms)
    Cpu.press("{name} {n}")
  }
}

fn each_millisecond(act: fn() fails Refusal) {
  for _ in 0..2000 {
    if Cpu.is_done() { return }
    act()
    _ = tasks.sleep(1ms)
  }
}

fn serve(task: Task) {
  each_millisecond(() => if Cpu.start(task) {
    _ = tasks.sleep(Sim.below(3) * 1ms)
    Cpu.complete(task)
  })
}

fn set_alarms(count: Int) {
  var left = count
  each_millisecond(() => {
    if left > 0 and Cpu.set_alarm("alarm {left}", Sim.below(80) * 1ms, Sim.below(20) * 1ms) {
      left -= 1
    }
  })
}

fn race(alarms: Int) {
  simulate(only: [], () => {
    _ = tasks.map_index(7, n => match n {
      0 => press_twice("skip")
      1 => press_twice("volume")
      2 => serve(input)
      3 => serve(decoder)
      4 => each_millisecond(() => Cpu.scan())
      5 => set_alarms(alarms)
      else => each_millisecond(() => Cpu.idle())
    })
  })

  (pressed, played) = Cpu.log()
  expect Cpu.is_done() and played == pressed and Cpu.heard() == alarms
}

test "every press is played once and in order, every alarm is heard once, and then the player sleeps"
    with Cpu = Machine.new(0s) {
  race(each(0, 3))
}

test "the same holds with a wake lead that's longer than some of the windows"
    with Cpu = Machine.new(10ms) {
  race(3)
}

test "the same holds while the scanner hangs, and it's blamed for one attempt"
    with Cpu = Machine.with_hung_scanner() {
  race(3)
  expect Cpu.scanner_aborts() == 1
}
