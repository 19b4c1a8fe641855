import messages

test "a device whose clock is behind doesn't turn the day back" with Intl = messages.English {} {
  last_heard = Date.of(2027, 3, 1) else panic("that's a day")
  expect suggested_day(last_heard, last_heard.start_of_day() - 72h) == last_heard
}
