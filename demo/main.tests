import system { FakeLog, FakeStdout }

test "no press is lost, and the sound never drops out" (seed: u32) {
  presses = listener(seed, 10m)
  var player = Player.new(presses)
  player.play_until(10m)
  expect player.response_times.size == presses.size and player.dropouts == 0
  expect player.response_times.all(time => time < 100ms)
  expect player.is_uploader_stopped() and player.kernel.report().asleep > 8m
}

test "a press at any millisecond of a refill, or of the descent after it, is answered" {
  var races = 0
  for offset in 0..250 {
    var player = Player.new([8s + offset * 1ms])
    player.play_until(9s)
    expect player.response_times.size == 1 and player.dropouts == 0
    races += player.kernel.report().aborts.size
  }

  expect races > 0
}

test "the demo shows each kind of abort" {
  var stdout = FakeStdout.new()
  code = with Console = edit stdout, Log = FakeLog.new() { main() }
  expect code == 0
  for cause in ["button raced with sleep", "scanner didn't freeze", "flash refused"] {
    expect stdout.out.utf8_lossy().contains(cause)
  }
}
