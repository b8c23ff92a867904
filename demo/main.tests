import system { FakeLog, FakeStdout }

test "the scale runs from navy to yellow, and a vivid pixel gives up only chroma" {
  var stdout = FakeStdout.new()
  code = with Console = edit stdout, Log = FakeLog.new() { main() }
  output = stdout.out.utf8_lossy()
  expect code == 0
  expect output.starts_with("Chart scale: #2a186c ") and output.contains(" #fde725\n")
  expect output.contains("oklch(0.638 0.370 19.7) -> #ff1648, oklch(0.638 0.249 19.7)")
}
