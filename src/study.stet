// A scene, made ready for tracing.
import ./exposure { Exposure }
import ./pool { Pool }
import ./ripples { Frame, Water }
import ./scene { Scene }
import ./sunlight { Sunlight }

pub data Study { scene: Scene, water: Water, pool: Pool, sunlight: Sunlight }

pub fn Study.of(take scene: Scene) -> Study {
  water = Water.of(scene)
  pool = Pool.of(scene, water.highest_crest())
  sunlight = Sunlight.over(pool, scene)
  Study { scene, water, pool, sunlight }
}

pub fn Study.expose(self, frame: Frame) -> Exposure {
  Exposure.of(@pool, @sunlight, @water.surface(frame))
}
