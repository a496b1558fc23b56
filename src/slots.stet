// Cuts a day into slots, and finds the sun that lights each.
import ./local_time { LocalTime }
import ./scene { Day, Sun, SunWidth }
import ./site { Site }

pub data Period { from: LocalTime, to: LocalTime } where from.minutes < to.minutes

pub Period is Shown {
  fn text(self) -> Text { "{@from}-{@to}" }
}

pub fn Period.minutes(self) -> Int { @to.minutes - @from.minutes }

pub data Slot { period: Period, sun: Sun }

// Leaves out each period whose sun is too low.
pub fn lit(place: Site, day: Day, width: SunWidth) -> List<Slot> {
  periods(day).filter_map(period => {
    middle = F64(period.from.minutes + period.to.minutes) / 2.0
    Slot { period, sun: try Sun.over(place, middle, width) }
  })
}

fn periods(day: Day) -> List<Period> {
  var cut = List<Period>(), from = day.from
  while from.minutes < day.to.minutes {
    to = LocalTime { minutes: min(from.minutes + day.slot_minutes, day.to.minutes) }
    cut.push(Period { from, to })
    from = to
  }

  cut
}
