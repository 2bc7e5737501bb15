test "a press that's passed to a task earlier in the loop is answered at once" {
  var player = Player.new([])
  player.play_until(1s)
  player.kernel.interrupt(button, Role.scanner.task(), :key_down(1s), 2s)
  player.play_until(5s)

  // Waking takes 22 ms.
  expect player.response_times == [22ms + Role.scanner.work_time + Role.interface.work_time]
}
