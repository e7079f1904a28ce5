import system { FakeLog, FakeStdout }

test "the stored log is clean, each cover-up is caught, and a load that got warm fails" {
  var stdout = FakeStdout.new()
  code = with Console = edit stdout, Log = FakeLog.new() { main() }
  expect code == 0
  expect stdout.out.utf8_lossy().lines() == [
    "Untouched: clean",
    "  readings: good good good good good",
    "  ending:   as sealed",
    "A warm reading is edited: NOT CLEAN",
    "  readings: good good good bad unverified",
    "  ending:   as sealed",
    "The warm readings are cut off: NOT CLEAN",
    "  readings: good good good",
    "  ending:   2 readings missing",
    "The seal is rewritten to match: NOT CLEAN",
    "  readings: good good good",
    "  ending:   the seal doesn't fit, so readings may be missing",
    "A day with a power cut: FAILS",
    "  log: clean",
    "  period: 2027-01-15T00:00:00.000Z to 2027-01-16T00:00:00.000Z",
    "  sensor 1:",
    "    in range 1210 min, too cold 0 min",
    "    too warm 60 min, silent 170 min",
    "    lowest 4.2 °C, highest 14 °C",
    "    2027-01-15T10:10:00.000Z to 2027-01-15T13:00:00.000Z: silent",
    "    2027-01-15T13:00:00.000Z to 2027-01-15T14:00:00.000Z: too warm, up to 14 °C",
    "  reason: sensor 1 was too warm for too long",
    "  reason: sensor 1 was silent for too long",
  ]
}
