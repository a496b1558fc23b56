// Cuts a day into slots, and finds the sun that lights each.
import ./local_time { LocalTime }
import ./scene { Day, Sun, SunWidth }
import ./site { Site }

pub data Period { from: LocalTime, to: LocalTime } where from.minutes < to.minutes

pub Period is Shown {
  fn text(self) -> Text { "{@from}-{@to}" }
}

pub fn Period.minutes(self) -> Int { @to.minutes - @from.minutes }

pub data Slot { period: Period, sun: Sun }

// Leaves out each period whose sun is too low.
pub fn lit(place: Site, day: Day, width: SunWidth) -> List<Slot> {
  // No minute is in two slots.
  claim is_in_order(result.map(slot => slot.period))

  cut = periods(day)
  var slots = List<Slot>()
  for at, period in cut {
    invariant every slot in slots { at >= 1 and slot.period.to.minutes <= cut[at - 1].to.minutes }

    middle = F64(period.from.minutes + period.to.minutes) / 2.0
    if Sun.over(place, middle, width) is some(sun) { slots.push(Slot { period, sun }) }
  }

  slots
}

spec fn is_in_order(cut: [Period]) -> Bool {
  every later in 0..cut.size {
    every earlier in 0..later { cut[earlier].to.minutes <= cut[later].from.minutes }
  }
}

fn periods(day: Day) -> List<Period> {
  // The periods fill the day, with no gap or overlap, and only the last can be short.
  claim if day.from.minutes < day.to.minutes {
    result.size >= 1 and result[0].from == day.from and result[result.size - 1].to == day.to
  }

  claim every at in 1..result.size {
    result[at].from == result[at - 1].to and result[at - 1].minutes() == day.slot_minutes
  }

  claim every period in result { period.minutes() <= day.slot_minutes }
  claim is_in_order(result)

  var cut = List<Period>(), from = day.from
  while from.minutes < day.to.minutes {
    to = LocalTime { minutes: min(from.minutes + day.slot_minutes, day.to.minutes) }
    cut.push(Period { from, to })
    from = to
  }

  cut
}
