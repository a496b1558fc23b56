// What became of the sunlight over the whole loop, and where it played.
import ./exposure { Exposure }
import ./pool { Face, Pool }

// `sunlit_area` is summed over the frames. `peak` is a multiple of the light on the deck.
pub data FaceLight { face: Face, landed: Int = 0, sunlit_area: F64 = 0.0, peak: F64 = 0.0 }

pub type Account {
  pub readonly frames: Int = 0,
  pub readonly bundles: Int = 0,
  pub readonly reflected: Int = 0,
  pub readonly absorbed: Int = 0,
  pub readonly landed: Int = 0,
  pub readonly faces: List<FaceLight>,
}
  claim @bundles == @reflected + @absorbed + @landed
  // Each face is listed once, and each bundle that landed is on just one of them.
  claim every at, light in @faces { at == light.face.index() }
  claim @landed == @faces.sum(light => light.landed)
  // No direct light is on any underside.
  claim every light in @faces {
    if light.face.facing == :down { light.landed == 0 }
  }

pub fn Account.new(pool: Pool) -> Account {
  claim result.frames == result.bundles == result.reflected == result.absorbed == 0

  Account { faces: pool.faces().map(face => FaceLight { face }) }
}

pub fn Account.add(edit self, exposure: Exposure) {
  require exposure.faces() == @faces.size

  claim @frames == old @frames + 1
  claim @bundles == old @bundles + exposure.bundles
  claim @reflected == old @reflected + exposure.reflected
  claim @absorbed == old @absorbed + exposure.absorbed
  claim @faces.size == old @faces.size
  claim every at, light in @faces {
    light.landed == (old @faces)[at].landed + exposure.landed_on(light.face)
  }

  @frames += 1
  @bundles += exposure.bundles
  @reflected += exposure.reflected
  @absorbed += exposure.absorbed
  @landed += exposure.landed
  for at, edit light in @faces {
    invariant @faces.sum(each => each.landed) == old @landed + exposure.landed_on_first(at)

    light.add(exposure)
  }
}

fn FaceLight.add(edit self, exposure: Exposure) {
  lighting = exposure.lighting(@face)
  @landed += lighting.bundles()

  var sunlit_cells = 0
  for at in 0..lighting.cells() {
    if lighting.is_sunlit(at) { sunlit_cells += 1 }
  }

  @sunlit_area += lighting.area(sunlit_cells)
  @peak = max(@peak, lighting.peak().share)
}
