// What became of the sunlight over the whole loop, and where it played.
import ./exposure { Exposure }
import ./optics { Color }
import ./pool { Facing, Pool }

// A place counts as sunlit if it gets at least this share of the light on the deck.
pub const sunlit_share = 0.05

// `sunlit_area` is summed over the frames. `peak` is a multiple of the light on the deck.
pub data FaceLight {
  part: Size,
  facing: Facing,
  landed: Int = 0,
  sunlit_area: F64 = 0.0,
  peak: F64 = 0.0,
}

pub type Account {
  pub readonly frames: Int = 0,
  pub readonly bundles: Int = 0,
  pub readonly reflected: Int = 0,
  pub readonly absorbed: Int = 0,
  pub readonly landed: Int = 0,
  pub readonly faces: List<FaceLight>,
}
  claim @bundles == @reflected + @absorbed + @landed
  // Each face is listed once, and each bundle that landed is on just one of them.
  claim every at, face in @faces { at == face.part * Facing.all.size + Int(face.facing) }
  claim @landed == @faces.sum(face => face.landed)
  // No direct light is on any underside.
  claim every face in @faces {
    if face.facing == :down { face.landed == 0 }
  }

pub fn Account.new(pool: Pool) -> Account {
  claim result.frames == result.bundles == result.reflected == result.absorbed == 0

  var faces = List<FaceLight>()
  for part in 0..pool.parts.size {
    for facing in Facing.all { faces.push(FaceLight { part, facing }) }
  }

  Account { faces }
}

pub fn Account.add(edit self, exposure: Exposure, deck_density: F64) {
  require exposure.faces() == @faces.size

  claim @frames == old @frames + 1
  claim @bundles == old @bundles + exposure.bundles
  claim @reflected == old @reflected + exposure.reflected
  claim @absorbed == old @absorbed + exposure.absorbed
  claim @faces.size == old @faces.size
  claim every at, face in @faces {
    face.landed == (old @faces)[at].landed + exposure.landed_on(face.part, face.facing)
  }

  @frames += 1
  @bundles += exposure.bundles
  @reflected += exposure.reflected
  @absorbed += exposure.absorbed
  @landed += exposure.landed
  for at, edit face in @faces {
    invariant @faces.sum(each => each.landed) == old @landed + exposure.landed_on_first(at)

    face.add(exposure, deck_density)
  }
}

fn FaceLight.add(edit self, exposure: Exposure, deck_density: F64) {
  red = exposure.sheet(@part, :red, @facing)
  green = exposure.sheet(@part, :green, @facing)
  blue = exposure.sheet(@part, :blue, @facing)
  @landed += red.bundles + green.bundles + blue.bundles

  share_per_unit = red.density(1) / (F64(Color.all.size) * deck_density)
  var sunlit_cells = 0, brightest = 0
  for at in 0..red.cells.size {
    light = red.cells[at] + green.cells[at] + blue.cells[at]
    if F64(light) * share_per_unit >= sunlit_share { sunlit_cells += 1 }
    brightest = max(brightest, light)
  }

  @sunlit_area += F64(sunlit_cells) * red.cell_area()
  @peak = max(@peak, F64(brightest) * share_per_unit)
}
