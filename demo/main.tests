import system { FakeLog, FakeStdout }

test "the stored log is clean, and each cover-up is caught" {
  var stdout = FakeStdout.new()
  code = with Console = edit stdout, Log = FakeLog.new() { main() }
  expect code == 0
  expect stdout.out.utf8_lossy().lines() == [
    "Untouched: clean",
    "  readings: good good good good good",
    "  ending:   as sealed",
    "A warm reading is edited: NOT CLEAN",
    "  readings: good good good bad unverified",
    "  ending:   as sealed",
    "The warm readings are cut off: NOT CLEAN",
    "  readings: good good good",
    "  ending:   2 readings missing",
    "The seal is rewritten to match: NOT CLEAN",
    "  readings: good good good",
    "  ending:   the seal doesn't fit, so readings may be missing",
  ]
}
