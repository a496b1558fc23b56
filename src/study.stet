// A scene, made ready for tracing.
import ./exposure { Exposure }
import ./pool { Pool }
import ./ripples { Frame, Water }
import ./scene { Scene }
import ./sunlight { Sunlight }

pub data Study { scene: Scene, water: Water, pool: Pool, sunlight: Sunlight }

pub fn Study.of(take scene: Scene) -> Study {
  // The loop that the ripples close is the loop of views that's saved.
  claim result.water.frames == result.scene.timing.frames

  water = Water.of(scene)
  pool = Pool.of(scene, water.highest_crest())
  sunlight = Sunlight.over(pool, scene)
  Study { scene, water, pool, sunlight }
}

pub fn Study.expose(self, frame: Frame) -> Exposure {
  claim identical(result, Exposure.of(@pool, @sunlight, @water.surface(frame)))

  Exposure.of(@pool, @sunlight, @water.surface(frame))
}

// Periods don't change where any of the first frame's light goes.
pub proof fn periods_leave_the_first_light_alone(scene: Scene, other: Scene) {
  require scene.differs_only_in_periods(other)

  claim if Study.of(scene) returns study
      and Study.of(other) returns paced
      and study.expose(0) returns light
      and paced.expose(0) returns paced_light {
    identical(light, paced_light)
  }

  ripples.periods_leave_the_start_alone(scene, other)
}
