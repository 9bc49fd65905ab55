import system { FakeEnv, FakeLog, FakeStdout }

fn run(take arguments: List<Text>) -> (u8, Text) {
  var stdout = FakeStdout.new()
  code = with Console = edit stdout,
      Log = FakeLog.new(),
      Env = FakeEnv { arguments, trusts_arguments: true } {
    main()
  }

  (code, stdout.out.utf8_lossy())
}

test "the display catches up, on the usual wire and on the slowest" {
  (arguments, allowance) = each((List<Text>(), 64), (["4"], 4))
  (code, output) = run(arguments)
  expect code == 0
  expect output.contains("The display matches the canvas: true")
  expect output.contains("The dearest tick cost {allowance} of its {allowance} bytes.")
}

test "on the usual wire, the readout only waits while it rests" {
  (_, output) = run([])
  expect output.contains("with a rest of 3 ticks")
  expect output.contains("was behind for at most 3 ticks running")
  expect output.contains("An allowance of 45 bytes or more always keeps it whole.")
}

test "an allowance that could never send anything is refused" {
  expect run([each("3", "-1", "many")]) == (2, "")
}
