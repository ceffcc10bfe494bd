test "the clock shows each time from 10:00 pm to 6:00 am, and stops there" {
  var countdown = Countdown(), left = 480
  for hour in [10, 11, 12, 1, 2, 3, 4, 5] {
    half = if hour is 10 | 11 { "pm" } else { "am" }
    for minute in 0..60 by 5 {
      expect countdown.time_line()
        == "Time: {hour}:{minute.zero_pad(2)} {half} ({left} minutes left)."
      expect countdown.spend(5)
      left -= 5
    }
  }

  expect not countdown.spend(5)
  expect countdown.time_line() == "Time: 6:00 am (0 minutes left)."
}
