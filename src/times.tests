test "times can be written in several ways" {
  expect parse("40s") == 40
  expect parse("2m 0s") == 120
  expect parse("1m30s") == 90
  expect parse("1 min 30 sec") == 90
  expect parse("30 Minutes") == 1800
  expect parse("24h") == 86_400
}

test "unclear and impossible times are refused" {
  text = each("", "0s", "30", "1:30", "1m30", "m", "-5s", "1.5m", "5 days", "24h 1s", "５s", "5é")
  expect parse(text) is none
  expect parse("99999999999999999999h") is none
  expect parse("9223372036854775807h") is none
}

test "any time reads back" (seconds: Seconds) {
  expect parse("{seconds / 60}m {seconds % 60}s") == seconds
}

expect stopwatch(5) == "0:05"
expect stopwatch(3725) == "62:05"
