// Plays an hour of music on a simulated player, and reports what kept it awake.
import doze { Battery }
import random
import ./player { Player, backlight_time }

const battery = Battery { milliamp_hours: 300, awake_microamps: 90_000, asleep_microamps: 6000 }

// The listener skips a track every few minutes, and often presses again just as the backlight goes
// out, which is when the player is on its way to sleep.
fn listener(seed: u32, end: Duration) -> List<Duration> {
  var rng = random.new(seed), presses = List<Duration>(), time = 30s
  while time < end - 1m {
    presses.push(time)
    if rng.below(2) == 0 { presses.push(time + backlight_time + rng.below(80) * 1ms) }
    time += 1m + rng.below(240_000) * 1ms
  }

  presses
}

fn main() {
  presses = listener(1, 1h)
  var player = Player.new(presses)
  player.play_until(1h)
  Console.print(player.kernel.report().format(battery))

  answered = player.response_times
  slowest = answered.max() else panic("the listener presses at least once")
  Console.print(
    "{answered.size} of {presses.size} presses were answered, the slowest in {slowest}."
  )
  Console.print("The sound dropped out {player.dropouts} times.")
  Console.print(
    "The uploader {if player.is_uploader_stopped() { "stayed stopped" } else { "ran" }}."
  )
}
