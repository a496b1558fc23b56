// The results, in words and tables for the designer.
import unicode
import ./account { Account }
import ./cautions { Note }
import ./contrast { Survey }
import ./daylight { Daylight }
import ./hours { Hours }
import ./pool { Pool }
import ./scene { Scene }
import ./study { Study }

pub fn text(study: Study, account: Account, survey: Survey) -> Text {
  claim result.ends_with("\n{verdict(survey)}\n")

  [
    moment(study.scene) + ripples(study),
    fates(account),
    faces(study.pool, account) + lines_of(cautions.about_parts(study)),
    contrasts("Contrast in open water", survey),
    "{verdict(survey)}\n",
  ].join("\n")
}

// This goes before the usual report.
pub fn of_day(pool: Pool, day: Daylight) -> Text {
  claim result.ends_with("\n{day_verdict(day.survey)}\n{lines_of(day.notes)}\n")

  [
    slots(day),
    hours_of_sun(pool, day.hours),
    contrasts("Contrast over the day", day.survey),
    "{day_verdict(day.survey)}\n{lines_of(day.notes)}\n",
  ].join("\n")
}

fn slots(day: Daylight) -> Text {
  var rows: List<List<Text>> = [["slot", "elevation", "bearing", "sharpest", "contrast"]]
  for finding in day.findings {
    slot = finding.slot
    var row: List<Text> = [
      "{slot.interval}",
      degrees(slot.sun.elevation),
      degrees(slot.sun.azimuth),
      finding.sharpest.map(reading => meters(reading.depth)) else "-",
      finding.sharpest.map(reading => reading.contrast().to_fixed(3)) else "-",
    ]
    if finding.is_rough { row.push("rough") }
    rows.push(row)
  }

  section("The sun on {day.date}", rows)
}

fn hours_of_sun(pool: Pool, tally: Hours) -> Text {
  var rows: List<List<Text>> = [["surface", "from", "until", "hours", "largest area", "in slot"]]
  for hours in tally.faces {
    if not hours.is_listed(pool) { continue }
    rows.push([
      pool.face_name(hours.face),
      hours.sunshine.map(lit => "{lit.from}") else "-",
      hours.sunshine.map(lit => "{lit.until}") else "-",
      in_hours(hours.most_minutes()),
      "{(hours.sunshine?.largest_area else 0.0).to_fixed(2)} m²",
      hours.sunshine.map(lit => "{lit.largest_in}") else "-",
    ])
  }

  section("Hours of sun (at the sunniest place on each surface)", rows)
}

pub fn in_hours(minutes: Int) -> Text { (F64(minutes) / 60.0).to_fixed(2) }

fn lines_of(notes: [Note]) -> Text { notes.map(note => "{note}\n").join("") }

fn moment(scene: Scene) -> Text {
  time = scene.sun_time else return ""
  sun = scene.sun
  "At {time} the sun is {degrees(sun.elevation)} high, on a bearing of {degrees(sun.azimuth)}.\n\n"
}

fn degrees(angle: F64) -> Text { "{angle.to_fixed(1)}°" }

fn ripples(study: Study) -> Text {
  timing = study.scene.timing
  title =
    "Ripples, in a loop of {timing.seconds} s and {timing.frames.with_noun("frame", "frames")}"
  var rows: List<List<Text>> = [["wavelength", "cycles", "period", "natural period"]]
  for wave in study.water.waves {
    rows.push([
      "{wave.ripple.wavelength} m",
      "{wave.cycles}",
      "{(timing.seconds / F64(wave.cycles)).to_fixed(3)} s",
      "{wave.natural_period.to_fixed(3)} s",
    ])
  }

  section(title, rows) + lines_of(cautions.about_ripples(study))
}

fn fates(account: Account) -> Text {
  var rows: List<List<Text>> = [["fate", "bundles", "share"]]
  for (name, count) in [
    ("reflected", account.reflected),
    ("absorbed", account.absorbed),
    ("landed", account.landed),
    ("all", account.bundles),
  ] {
    rows.push([name, count.with_commas(), percent(count, account.bundles)])
  }

  section("Bundles of light", rows)
}

// Lists each face that light reaches.
fn faces(pool: Pool, account: Account) -> Text {
  var rows: List<List<Text>> = [["surface", "bundles", "sunlit area", "peak"]]
  for light in account.faces {
    if light.landed == 0 and not pool.is_always_listed(light.face) { continue }
    rows.push([
      pool.face_name(light.face),
      light.landed.with_commas(),
      "{(light.sunlit_area / F64(account.frames)).to_fixed(2)} m²",
      "{light.peak.to_fixed(1)}×",
    ])
  }

  section("Where the light lands (the peak is compared with sunlight on the deck)", rows)
}

fn contrasts(title: Str, survey: Survey) -> Text {
  var rows: List<List<Text>> = [["depth", "contrast"]]
  for at, reading in survey.readings {
    var row: List<Text> = [meters(reading.depth), reading.contrast().to_fixed(3)]
    if survey.sharpest == at { row.push("sharpest") }
    rows.push(row)
  }

  section(title, rows)
}

pub fn verdict(survey: Survey) -> Text {
  // The depth that's put into words is the survey's sharpest.
  claim if survey.sharpest is some(named) {
    result.starts_with("Sharpest at {meters(survey.readings[named].depth)},")
  } else {
    result.starts_with("No depth is sharpest")
  }

  found = sharpest_in_words(survey)
    else return "No depth is sharpest: the gauge found no contrast at any of them."
  "Sharpest at {found}"
}

fn day_verdict(survey: Survey) -> Text {
  claim if survey.sharpest is some(named) {
    result.starts_with("Over the day, sharpest at {meters(survey.readings[named].depth)},")
  } else {
    result.starts_with("Over the day, no depth")
  }

  found = sharpest_in_words(survey) else return "Over the day, no depth is sharpest."
  "Over the day, sharpest at {found}"
}

// Returns a verdict from its depth on, or none if no depth is sharpest.
fn sharpest_in_words(survey: Survey) -> Text? {
  at = try survey.sharpest
  reading = survey.readings[at]
  found = "{meters(reading.depth)}, where the contrast is {reading.contrast().to_fixed(3)}."

  // The last reading is the floor's.
  if at + 1 < survey.readings.size { return found }
  found + " That's the floor, so the light may come to a focus deeper still."
}

// Gives a depth to the centimeter, or to the millimeter if it has any.
pub fn meters(depth: F64) -> Text { "{depth.to_fixed(3).trim_suffix("0")} m" }

expect [meters(2.0), meters(0.25), meters(0.125)] == ["2.00 m", "0.25 m", "0.125 m"]

fn percent(count: Int, total: Int) -> Text {
  if total == 0 { "-" } else { "{(100.0 * F64(count) / F64(total)).to_fixed(1)}%" }
}

fn section(title: Str, rows: [List<Text>]) -> Text {
  "{title}\n{unicode.format_table(rows, [:left, :right, :right, :right, :right, :right])}"
}
