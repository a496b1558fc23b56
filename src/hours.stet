// How long each cell of each face is sunlit over a day.
import ./exposure { Exposure }
import ./local_time { LocalTime }
import ./pool { Face, Pool }
import ./slots { Interval }
import ./sunlit { Lighting }

// When a face is sunlit, from first to last, and the earliest slot in which the most of it is.
pub data Sunshine { from: LocalTime, until: LocalTime, largest_area: F64, largest_in: Interval }

// `minutes` has a count for each cell, laid out as the face's sheets are.
pub data FaceHours { face: Face, columns: Int, minutes: List<u16>, sunshine: Sunshine? = none }

// `minutes` is how long the slots that were added last, all together.
pub type Hours { pub readonly minutes: Int = 0, pub readonly faces: List<FaceHours> }
  // No place has more sun than the slots last, and an underside has none.
  claim every hours in @faces { hours.is_within(@minutes) }

pub spec fn FaceHours.is_within(self, limit: Int) -> Bool {
  every minutes in @minutes {
    minutes <= if @face.facing == :down { 0 } else { limit }
  }
}

pub fn Hours.new(pool: Pool, grain: F64) -> Hours {
  claim result.minutes == 0

  faces = pool.faces().map(face => {
    grid = pool.grid(face, grain)
    FaceHours { face, columns: grid.columns, minutes: List.filled(grid.cells(), 0) }
  })

  Hours { faces }
}

// Slots have to be added in order.
pub fn Hours.add(edit self, interval: Interval, exposure: Exposure) {
  claim @minutes == old @minutes + interval.minutes()

  // Each cell earns the slot's length if it's sunlit, and otherwise nothing.
  claim @faces.size == old @faces.size
  claim every at, hours in @faces {
    was = (old @faces)[at]
    hours.has_earned(was, interval, exposure.lighting(was.face))
  }

  @minutes += interval.minutes()
  for done, edit hours in @faces {
    invariant every at in done..@faces.size { identical(@faces[at], (old @faces)[at]) }
    invariant every at in 0..done {
      was = (old @faces)[at]
      @faces[at].has_earned(was, interval, exposure.lighting(was.face))
    }

    hours.add(interval, exposure.lighting(hours.face))
  }
}

spec fn FaceHours.has_earned(self, was: FaceHours, interval: Interval, lighting: Lighting) -> Bool {
  (@face, @minutes.size) == (was.face, was.minutes.size)
    and @minutes.size == lighting.cells()
    and every at, minutes in @minutes {
      minutes == was.minutes[at] + if lighting.is_sunlit(at) { interval.minutes() } else { 0 }
    }
}

fn FaceHours.add(edit self, interval: Interval, lighting: Lighting) {
  require lighting.cells() == @minutes.size

  claim @has_earned(old self, interval, lighting)

  var sunlit_cells = 0
  for at, edit minutes in @minutes {
    if lighting.is_sunlit(at) {
      minutes += u16(interval.minutes())
      sunlit_cells += 1
    }
  }

  if sunlit_cells == 0 { return }
  area = lighting.area(sunlit_cells)
  alone = Sunshine {
    from: interval.from,
    until: interval.to,
    largest_area: area,
    largest_in: interval,
  }

  so_far = @sunshine else alone
  largest = if area > so_far.largest_area { alone } else { so_far }
  @sunshine = Sunshine { ..largest, from: so_far.from, until: interval.to }
}

// Returns the minutes of the sunniest cell.
pub fn FaceHours.most_minutes(self) -> Int { @minutes.max() else panic("a face has cells") }

// Says whether the face has a row in the table. The guide line's top is out of the water.
pub fn FaceHours.is_listed(self, pool: Pool) -> Bool {
  if pool.parts[@face.part].kind == :line and @face.facing == :up { return false }
  @sunshine is not none or pool.is_always_listed(@face)
}
