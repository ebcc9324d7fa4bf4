import system { FakeLog, FakeStdout }

test "the demo draws all three pictures" {
  var stdout = FakeStdout.new()
  code = with Console = edit stdout, Log = FakeLog.new() { main() }
  expect code == 0
  picture = stdout.out.utf8_lossy()
  expect picture.starts_with("<svg") and picture.count("<g ") == 3 and not picture.contains("NaN")
}

test "the letter has a slope for each of its edges, and one flat top" {
  expect beveled_letter().size == 12 + 1
}
