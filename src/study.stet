// A scene, made ready for tracing.
import ./exposure { Exposure }
import ./pool { Pool }
import ./ripples { Frame, Water }
import ./scene { Scene }
import ./sunlight { Sunlight }

pub data Study { scene: Scene, water: Water, pool: Pool, sunlight: Sunlight }

pub fn Study.of(take scene: Scene) -> Study {
  // The loop that the ripples close is the loop of views that's saved.
  claim result.water.frames == result.scene.timing.frames

  water = Water.of(scene)
  pool = Pool.of(scene, water.highest_crest())
  sunlight = Sunlight.over(pool, scene)
  Study { scene, water, pool, sunlight }
}

pub fn Study.expose(self, frame: Frame) -> Exposure {
  claim identical(result, Exposure.of(@pool, @sunlight, @water.surface(frame)))

  Exposure.of(@pool, @sunlight, @water.surface(frame))
}
