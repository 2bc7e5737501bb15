// Buttons, tasks and the idle loop share one kernel, and take their turns in every order.
import doze { Kernel, Refusal, Task }
import sim
import tasks
import ../drivers { Drivers }
import ./rig { Board, button, decoder, input, player, scanner }

with Drivers = Board {}

type Machine { kernel: Kernel<Text>, pressed: List<Text> = [], played: List<Text> = [] }

shared port Cpu = Machine { press, start, complete, scan, idle, is_done, log }

fn Machine.press(edit self, name: Str) {
  @kernel.interrupt(button, input, name, 2ms)
  @pressed.push(name)
}

// The input task passes each press on to the decoder.
fn Machine.start(edit self, task: Task) -> Bool fails Refusal {
  event = @kernel.receive(task) else return false
  expect Drivers.down.is_empty()
  if task == input {
    @kernel.send(input, event.claim, decoder, event.message)
  } else {
    @played.push(event.message)
  }

  true
}

fn Machine.complete(edit self, task: Task) fails Refusal {
  expect Drivers.down.is_empty()
  @kernel.finish(task)
}

fn Machine.scan(edit self) fails Refusal {
  if @kernel.state(scanner) is :running {
    expect Drivers.down.is_empty()
    @kernel.end_work(scanner)
  } else {
    _ = @kernel.begin_work(scanner)
  }
}

fn Machine.idle(edit self) {
  @kernel.advance(1ms)
  if @kernel.step() is :sleep { expect @played == @pressed }
}

fn Machine.is_done(self) -> Bool { @played.size == 4 and @kernel.phase is :asleep }

fn Machine.log(self) -> (List<Text>, List<Text>) { (@pressed, @played) }

fn press_twice(name: Str) {
  for n in 0..2 {
    _ = tasks.sleep(Sim.below(30) * 1ms)
    Cpu.press("{name} {n}")
  }
}

fn each_millisecond(act: fn() fails Refusal) {
  for _ in 0..2000 {
    if Cpu.is_done() { return }
    act()
    _ = tasks.sleep(1ms)
  }
}

fn serve(task: Task) {
  each_millisecond(() => if Cpu.start(task) {
    _ = tasks.sleep(Sim.below(3) * 1ms)
    Cpu.complete(task)
  })
}

test "every press is played once and in order, and then the player sleeps"
    with Cpu = Machine { kernel: player() } {
  simulate(only: [], () => {
    _ = tasks.map_index(6, n => match n {
      0 => press_twice("skip")
      1 => press_twice("volume")
      2 => serve(input)
      3 => serve(decoder)
      4 => each_millisecond(() => Cpu.scan())
      else => each_millisecond(() => Cpu.idle())
    })
  })

  (pressed, played) = Cpu.log()
  expect Cpu.is_done() and played == pressed
}
