import system { FakeLog, FakeStdout }

test "the square leaves a trail, which the flash removes" {
  var stdout = FakeStdout.new()
  code = with Console = edit stdout, Log = FakeLog.new() { main() }
  expect code == 0

  printed = stdout.out.utf8_lossy()
  (ghosted, cleaned) = printed.cut_text("A flash cleans them:")
  expect ghosted.contains("slot 1  all_grays") and ghosted.contains("....    @@@@")
  expect cleaned is some(text) and text.contains("    @@@@") and not text.contains(".")
}
