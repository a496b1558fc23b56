// A time on the site's clocks, as the designer writes it.

// This counts from the midnight that begins the date, up to the one that ends it.
pub type Minutes = Int where 0 <= it <= 1440

pub data LocalTime { minutes: Minutes }

pub LocalTime is Shown {
  fn text(self) -> Text {
    "{(@minutes / 60).zero_pad(2)}:{(@minutes % 60).zero_pad(2)}"
  }
}

pub LocalTime is FromText {
  misfit = "must be a time from 00:00 to 24:00"

  fn read(text: Str) -> LocalTime? {
    (hh, some(mm)) = text.cut(':') else return none
    if hh.size != 2 or mm.size != 2 { return none }
    (hours, minutes) = (try hh.parse_digits(10), try mm.parse_digits(10))
    if minutes >= 60 { return none }
    LocalTime { minutes: try Minutes.of(hours * 60 + minutes) }
  }
}

test "every time of the day reads back as it's printed" {
  for minutes in 0..=1440 {
    expect LocalTime.read("{LocalTime { minutes }}") == LocalTime { minutes }
  }

  expect [0, 545, 1440].map(minutes => "{LocalTime { minutes }}") == ["00:00", "09:05", "24:00"]
}

test "nothing else is a time" {
  text = each("", "24:01", "25:00", "12:60", "9:00", "09:5", "1200", "12:00:00", "-1:00", "+1:00")
  expect LocalTime.read(text) is none
}
