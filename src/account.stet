// What became of the sunlight over the whole loop, and where it played.
import ./exposure { Exposure }
import ./pool { Facing, Pool }

// `sunlit_area` is summed over the frames. `peak` is a multiple of the light on the deck.
pub data FaceLight {
  part: Size,
  facing: Facing,
  landed: Int = 0,
  sunlit_area: F64 = 0.0,
  peak: F64 = 0.0,
}

pub type Account {
  pub readonly frames: Int = 0,
  pub readonly bundles: Int = 0,
  pub readonly reflected: Int = 0,
  pub readonly absorbed: Int = 0,
  pub readonly landed: Int = 0,
  pub readonly faces: List<FaceLight>,
}
  claim @bundles == @reflected + @absorbed + @landed
  // Each face is listed once, and each bundle that landed is on just one of them.
  claim every at, face in @faces { at == face.part * Facing.all.size + Int(face.facing) }
  claim @landed == @faces.sum(face => face.landed)
  // No direct light is on any underside.
  claim every face in @faces {
    if face.facing == :down { face.landed == 0 }
  }

pub fn Account.new(pool: Pool) -> Account {
  claim result.frames == result.bundles == result.reflected == result.absorbed == 0

  var faces = List<FaceLight>()
  for part in 0..pool.parts.size {
    for facing in Facing.all { faces.push(FaceLight { part, facing }) }
  }

  Account { faces }
}

pub fn Account.add(edit self, exposure: Exposure) {
  require exposure.faces() == @faces.size

  claim @frames == old @frames + 1
  claim @bundles == old @bundles + exposure.bundles
  claim @reflected == old @reflected + exposure.reflected
  claim @absorbed == old @absorbed + exposure.absorbed
  claim @faces.size == old @faces.size
  claim every at, face in @faces {
    face.landed == (old @faces)[at].landed + exposure.landed_on(face.part, face.facing)
  }

  @frames += 1
  @bundles += exposure.bundles
  @reflected += exposure.reflected
  @absorbed += exposure.absorbed
  @landed += exposure.landed
  for at, edit face in @faces {
    invariant @faces.sum(each => each.landed) == old @landed + exposure.landed_on_first(at)

    face.add(exposure)
  }
}

fn FaceLight.add(edit self, exposure: Exposure) {
  lighting = exposure.lighting(@part, @facing)
  @landed += lighting.bundles()

  var sunlit_cells = 0
  for at in 0..lighting.cells() {
    if lighting.is_sunlit(at) { sunlit_cells += 1 }
  }

  @sunlit_area += lighting.area(sunlit_cells)
  @peak = max(@peak, lighting.peak().share)
}
