// Finds the ripples that a scene's settings can't do justice to.
import ./ripples { Wave }
import ./scene { Scene }

pub table Caution | message: Str {
  retimed         | "had its speed changed by over a fifth to fit the loop. Try more loop.seconds."
  flickers        | "has under three frames for each cycle, so its motion won't show. Try more loop.frames."
  blurred         | "is under four cells long, so its pattern is blurred. Try a finer grain."
  too_long        | "doesn't fit twice in the gauge, so its contrast is rough. Try a larger gauge.patch."
}

pub fn about(wave: Wave, scene: Scene) -> List<Caution> {
  speed = F64(wave.cycles) * wave.natural_period / scene.timing.seconds
  Caution.all.filter(caution => match caution {
    :retimed => (speed - 1.0).abs() > 0.2
    :flickers => 1 < scene.timing.frames < 3 * wave.cycles
    :blurred => wave.ripple.wavelength < 4.0 * scene.grain
    :too_long => 2.0 * wave.ripple.wavelength > scene.gauge.patch
  })
}
