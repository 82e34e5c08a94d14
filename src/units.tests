test "amounts are read exactly" {
  expect parse("1.5ms", times) == 1_500_000
  expect parse("-0.25us", times) == -250
  expect parse("7.000ns", times) == 7
  expect parse("90s", times) == 90_000_000_000
  expect parse("0.05ppm", rates) == 50
}

test "anything else is refused" {
  text =
    each("", "5", "ms", "1.ms", ".5ms", "1.5ns", "--1s", "+1s", "1e3s", "1.2.3s", "1.és", "5ppm")
  expect parse(text, times) is none
  expect parse("9223372037s", times) is none
}

test show_time {
  0             => "0s"
  999           => "999ns"
  -1050         => "-1.05us"
  2_000_000     => "2ms"
  1_000_000_001 => "1.000000001s"
}

test "what's shown reads back" (amount: Int) {
  if amount == Int.min_value() { return }  // It has no opposite, and `parse` never returns it.
  expect parse(show(amount, times), times) == amount
  expect parse(show(amount, rates), rates) == amount
}
