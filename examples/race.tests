import system { FakeLog, FakeStdout }

test "the example prints what README.md says" {
  var stdout = FakeStdout.new()
  code = with Console = edit stdout, Log = FakeLog.new() { main() }
  expect code == 0
  expect stdout.out.utf8_lossy() == """
    suspend 1 quiesce
    suspend 0 quiesce
    suspend 1 save_state
    resume 1 save_state
    resume 0 quiesce
    resume 1 quiesce
    got play

    """
}
