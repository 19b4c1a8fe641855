fn day_at(moment: Str) -> Text { "{today(time.parse(moment) else panic("that's a moment"))}" }

test "the day turns at midnight in Sápmi, in winter and in summer" {
  expect day_at("2027-01-10T22:59:00Z") == "2027-01-10"
  expect day_at("2027-01-10T23:00:00Z") == "2027-01-11"
  expect day_at("2027-07-10T21:59:00Z") == "2027-07-10"
  expect day_at("2027-07-10T22:00:00Z") == "2027-07-11"
}
