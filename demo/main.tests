import system { FakeLog, FakeStdout }

// By Snell's law, she runs 50 - 40 / sqrt(21) meters.
test "the lifeguard's time is rewritten twice, and then minimized" {
  var stdout = FakeStdout.new()
  code = with Console = edit stdout, Log = FakeLog.new() { main() }
  expect code == 0
  expect stdout.out.utf8_lossy().lines() == [
    "x / 5 + sqrt((50 - x) * (50 - x) + 400) / 2 isn't known to be convex:",
    "  (50 - x) * (50 - x) multiplies two parts that both vary",
    "  so write (50 - x) * (50 - x) as (50 - x)^2",
    "x / 5 + sqrt((50 - x)^2 + 400) / 2 isn't known to be convex:",
    "  sqrt((50 - x)^2 + 400) applies a concave function, but needs to be convex",
    "  so write sqrt((50 - x)^2 + 400) as norm(50 - x, 20)",
    "x / 5 + norm(50 - x, 20) / 2 is convex and positive",
    "Run 41.3 m, and arrive in 19.2 s",
  ]
}
