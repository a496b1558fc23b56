import ./samples { day_of, nice }

fn printed(day: Day) -> List<Text> { intervals(day).map(interval => "{interval}") }

test "a day is cut into slots of its length, and the last may be shorter" {
  expect printed(day_of(600, 720, 60)) == ["10:00-11:00", "11:00-12:00"]
  expect printed(day_of(1315, 1440, 62)) == ["21:55-22:57", "22:57-23:59", "23:59-24:00"]
  expect printed(day_of(0, 1, 1440)) == ["00:00-00:01"]
  expect intervals(day_of(0, 1440, 1)).size == 1440
}

test "a slot has the sun of its own middle, to the half minute, and the scene's width" {
  suns = lit(nice, day_of(540, 700, 101), 0.8).map(slot => slot.sun)
  expect suns.map(sun => (F64(sun.elevation), F64(sun.azimuth)))
    == [590.5, 670.5].map(at => nice.sun_angles(at))
  expect suns.all(sun => sun.width == 0.8)
}

test "a slot is left out just if its sun's lower edge is too low" {
  (width, lowest) = each((0.0, 0.1), (0.53, 0.4), (1.0, 0.6))
  starts = lit(nice, day_of(0, 1440, 1), width).map(slot => slot.interval.from.minutes)
  for minute in 0..1440 {
    expect starts.has(minute) == (nice.sun_angles(F64(minute) + 0.5).0 >= lowest)
  }
}

test "where the clocks are far from the sun, a day's night can fall between its slots" {
  slots = lit(Site { ..nice, utc_offset: -12.0 }, day_of(0, 1440, 240), 0.53)
  expect slots.map(slot => "{slot.interval.from}") == ["00:00", "04:00", "16:00", "20:00"]
}
