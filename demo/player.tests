import doze { Timeout }

test "a press that's passed to a task earlier in the loop is answered at once" {
  var player = Player.new([])
  player.play_until(1s)
  player.kernel.interrupt(button, Role.scanner.task(), :key_down(1s), 2s)
  player.play_until(5s)

  // Waking takes 22 ms.
  expect player.response_times == [22ms + Role.scanner.work_time + Role.interface.work_time]
}

test "whichever task passes an event on, the player is awake just for the work" (timeout: Timeout) {
  sender = each(Role.all.filter(role => role is not :uploader))
  (message, receiver) = each((Message.read, Role.decoder), (Message.key_down(1s), Role.interface))
  var player = Player.new([])
  player.play_until(1s)
  player.kernel.interrupt(button, sender.task(), message, timeout)
  player.play_until(5s)

  report = player.kernel.report()
  expect report.reasons.first_where(row => row.name == "button")?.share
    == sender.work_time + receiver.work_time
}
