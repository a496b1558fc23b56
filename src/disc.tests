type Share = Int where 0 <= it <= 1000

test "the rim is half the sun's width from its middle, all the way round, and its light falls" (
  wide: Share,
  high: Share,
  azimuth: u8,
) {
  width = F64(wide) / 1000.0
  lowest = 0.1 + width / 2.0
  elevation = each(lowest, 90.0 - (90.0 - lowest) * F64(high) / 1001.0)
  sun = Sun { elevation, azimuth: F64(azimuth), width }
  for step in 0..24 {
    beam = Disc.of(sun).beam(place(1.0, F64(step) / 24.0))
    angle = 2.0 * ((beam - optics.sunbeam(sun)).length() / 2.0).asin().to_degrees()
    expect (angle - width / 2.0).abs() < 1e-9 and beam.z > 0.0
  }
}
