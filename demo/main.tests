import system { FakeLog, FakeStdout }

test "the demo prints what a plain decoder would find" {
  set_time_limit(120s)
  var stdout = FakeStdout.new()
  code = with Console = edit stdout, Log = FakeLog.new() { main() }
  expect code == 0
  expect stdout.out.utf8_lossy().lines() == [
    "2000000 readings in 4350726 bytes, indexed in 16320",
    "reading 1000000 is 2335",
    "100 to 103 are [10000, 10201, 10404, 10609]",
    "the latest one under 100 is 83",
    "after a crash, number 1999999, at byte 4350724, is unfinished",
    "1999999 readings are left",
  ]
}
