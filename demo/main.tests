import system { FakeLog, FakeStdout }

test "the demo prints what it should" {
  var stdout = FakeStdout.new()
  code = with Console = edit stdout, Log = FakeLog.new() { main() }
  expect code == 0
  expect stdout.out.utf8_lossy().lines() == [
    "The average day: sleep 33.7%, work 40.0%, screens 23.5%, sport 2.8%",
    "While awake: work 60.3%, screens 35.4%, sport 4.3%",
    "Minutes in 2027: sleep 386, work 585, screens 466, sport 3",
    "  (2025: the amount of sport was 0, and is taken as 0.2)",
    "Sport against screens: -3.68",
    "Minutes if that were -1: sleep 526, work 795, screens 96, sport 23",
  ]
}
