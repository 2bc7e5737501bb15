// A button press races with going to sleep, and wins.
import doze { Kernel }
import ../drivers { Answer, Device, Drivers, Stage }

type Board {}

Board is Drivers {
  fn suspend(self, device: Device, stage: Stage) -> Answer {
    Console.print("suspend {Int(device)} {stage.name}")
    :suspended
  }

  fn resume(self, device: Device, stage: Stage) {
    Console.print("resume {Int(device)} {stage.name}")
  }
}

fn main() {
  var kernel = Kernel<Text>.new()
  input = kernel.add_task("input")
  button = kernel.add_reason("button")
  for name in ["bus", "flash"] { _ = kernel.add_device(name) }

  with Drivers = Board {} {
    for _ in 0..5 { _ = kernel.step() }  // Nothing is held, so the machine starts going down.
    kernel.interrupt(button, input, "play", 200ms)
    while kernel.step() is :step_again {}  // It backs out.
  }

  while kernel.receive(input) is some(event) {
    Console.print("got {event.message}")
    kernel.finish(input)  // This releases the event's claim too.
  }
}
