// The time that's left until the owner arrives.

const start_hour = 22
const minutes_allowed = 480

pub type Minutes = Int where 0 <= it <= minutes_allowed

// Only this module can move the clock, so it never runs backward or past 6:00 am.
pub type Countdown { pub readonly minutes_left: Minutes }

pub fn Countdown.new() -> Countdown {
  claim result.minutes_left == 480

  Countdown { minutes_left: minutes_allowed }
}

// Returns false, and spends nothing, if there isn't that long left.
pub fn Countdown.spend(edit self, price: Minutes) -> Bool {
  claim result == (price <= old @minutes_left)
  claim @minutes_left == old @minutes_left - if result { price } else { 0 }

  if price > @minutes_left { return false }
  @minutes_left -= price
  true
}

// As in "10:05 pm".
pub fn Countdown.time_of_day(self) -> Text {
  elapsed = minutes_allowed - @minutes_left
  hour = (start_hour + elapsed / 60) % 24
  "{(hour + 11) % 12 + 1}:{(elapsed % 60).zero_pad(2)} {if hour < 12 { "am" } else { "pm" }}"
}

pub fn Countdown.time_line(self) -> Text {
  "Time: {@time_of_day()} ({@minutes_left} minutes left)."
}
