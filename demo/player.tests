import doze { Timeout }

test "a press that's passed to a task earlier in the loop is answered at once" {
  var player = Player.new([])
  player.play_until(1s)
  player.kernel.interrupt(button, Role.scanner.task(), :key_down(1s), 2s)
  player.play_until(5s)

  // Waking takes 22 ms.
  expect player.response_times == [22ms + Role.scanner.work_time + Role.interface.work_time]
}

test "whichever task passes an event on, the player is awake just for the work" (timeout: Timeout) {
  sender = each(Role.all.filter(role => role is not :uploader))
  (message, receiver) = each((Message.read, Role.decoder), (Message.key_down(1s), Role.interface))
  var player = Player.new([])
  player.play_until(1s)
  player.kernel.interrupt(button, sender.task(), message, timeout)
  player.play_until(5s)

  report = player.kernel.report()
  expect report.reasons.first_where(row => row.name == "button")?.share
    == sender.work_time + receiver.work_time
}

test "whenever a press comes, a refill shares its wake, and the sound doesn't drop out" {
  press = 9s + each(0..70) * 100ms
  var player = Player.new([press])
  player.play_until(31s)
  row = player.kernel.report().reasons.first_where(found => found.name == "refill")

  // One refill is at the start, and one is due by 16 s. The next opens at 20 s, while the backlight
  // of a late press is still on.
  expect row?.alarms_awake == 2 + Int(press >= 15s) and player.dropouts == 0
}
