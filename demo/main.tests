import system { FakeEnv, FakeLog, FakeStdout }

fn run_demo(arguments: List<Text>) -> (u8, Text) {
  var stdout = FakeStdout.new()
  code = with Console = edit stdout, Log = FakeLog.new(), Env = FakeEnv { arguments } { main() }
  (code, stdout.out.utf8_lossy())
}

test "the demo ends with its only bingo" {
  (code, output) = run_demo([each("1", "2", "7")])
  expect code == 0 and output.count("Bingo!") == 1
  expect output.lines().last()?.starts_with("Bingo!") == true
}

test "a seed has to be a number" { expect run_demo(["seven"]) == (2, "") }
