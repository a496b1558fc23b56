// Cuts a day into slots, and finds the sun that lights each.
import ./local_time { LocalTime }
import ./scene { Day, Sun, SunWidth }
import ./site { Site }

pub data Interval { from: LocalTime, to: LocalTime } where from.minutes < to.minutes

pub Interval is Shown {
  fn text(self) -> Text { "{@from}-{@to}" }
}

pub fn Interval.minutes(self) -> Int { @to.minutes - @from.minutes }

pub data Slot { interval: Interval, sun: Sun }

// Leaves out each interval whose sun is too low.
pub fn lit(place: Site, day: Day, width: SunWidth) -> List<Slot> {
  // No minute is in two slots.
  claim is_in_order(result.map(slot => slot.interval))

  cut = intervals(day)
  var slots = List<Slot>()
  for at, interval in cut {
    invariant every slot in slots {
      at >= 1 and slot.interval.to.minutes <= cut[at - 1].to.minutes
    }

    middle = F64(interval.from.minutes + interval.to.minutes) / 2.0
    if Sun.over(place, middle, width) is some(sun) { slots.push(Slot { interval, sun }) }
  }

  slots
}

spec fn is_in_order(cut: [Interval]) -> Bool {
  every later in 0..cut.size {
    every earlier in 0..later { cut[earlier].to.minutes <= cut[later].from.minutes }
  }
}

fn intervals(day: Day) -> List<Interval> {
  // The intervals fill the day, with no gap or overlap, and only the last can be short.
  claim if day.from.minutes < day.to.minutes {
    result.size >= 1 and result[0].from == day.from and result[result.size - 1].to == day.to
  }

  claim every at in 1..result.size {
    result[at].from == result[at - 1].to and result[at - 1].minutes() == day.slot_minutes
  }

  claim every interval in result { interval.minutes() <= day.slot_minutes }
  claim is_in_order(result)

  var cut = List<Interval>(), from = day.from
  while from.minutes < day.to.minutes {
    to = LocalTime { minutes: min(from.minutes + day.slot_minutes, day.to.minutes) }
    cut.push(Interval { from, to })
    from = to
  }

  cut
}
