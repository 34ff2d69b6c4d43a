test "seconds are optional, and hours run past midnight" {
  expect parse("8:05") == 8 * 3600 + 5 * 60
  expect parse("25:00:59") == 25 * 3600 + 59
  expect parse("1193046:28:15") == last_time
  expect format(61) == "00:01:01"
}

test "anything else is refused" {
  expect parse(each("", "8", "8:5", "8:60", "8:00:60", "8:00:", ":00", "-1:00", "8:00:00:00"))
    is none
  expect parse(each("1193046:28:16", "9000000000000000000:00")) is none
}

test "a time reads back as it was written" (time: Time) { expect parse(format(time)) == time }
