import system { FakeEnv, FakeLog, FakeStdout }

fn output(arguments: List<Text>) -> Text {
  var stdout = FakeStdout.new()
  with Console = edit stdout, Log = FakeLog.new(), Env = FakeEnv { arguments } { main() }
  stdout.out.utf8_lossy()
}

test "it corrects its own samples" {
  printed = output([])
  expect printed.starts_with("peace ofcake\n  [piece] [of cake] (gains 2547)\n")
  expect printed.ends_with("world peace cookies\n  leave it alone\n")
}

test "it corrects its arguments" {
  expect output(["«Caek» recpie!"]).starts_with("«Caek» recpie!\n  «Caek» [recipe]! (gains ")
}
