import system { FakeLog, FakeStdout }

test "the demo shows each form and each reason" {
  var stdout = FakeStdout.new()
  code = with Console = edit stdout, Log = FakeLog.new() { main() }
  expect code == 0
  expect stdout.out.utf8_lossy().lines() == [
    "1/3 * 3 = 1 (exact small_integer)",
    "0.1 + 0.2 = 0.3 (exact fraction)",
    "2^100 = 1267650600228229401496703205376 (exact long_integer)",
    "sqrt(4/9) = 2/3 (exact fraction)",
    "1000 * 1.05^30, in cents = 4321.94 (exact fraction)",
    "1/3 + a sensor's 0.25 = ~0.5833333333333333 (approximate: float_operand)",
    "round(sqrt(2)^2) = ~2 (approximate: irrational)",
    "2^1000000 = ~9.900656229295898e+301029 (approximate: size_limit)",
    "sqrt(-4): a negative number has no such root or power",
  ]
}
