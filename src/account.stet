// What became of the sunlight over the whole loop, and where it played.
import ./exposure { Exposure }
import ./optics { Color }
import ./pool { Facing, Pool }
import ./sheet { Sheet }

// A place counts as sunlit if it gets at least this share of the light on the deck.
pub const sunlit_share = 0.05

// `sunlit_area` is summed over the frames. `peak` is a multiple of the light on the deck.
pub data FaceLight {
  part: Size,
  facing: Facing,
  landed: Int = 0,
  sunlit_area: F64 = 0.0,
  peak: F64 = 0.0,
}

pub type Account {
  pub readonly frames: Int = 0,
  pub readonly bundles: Int = 0,
  pub readonly reflected: Int = 0,
  pub readonly absorbed: Int = 0,
  pub readonly landed: Int = 0,
  pub readonly faces: List<FaceLight>,
}
  claim @bundles == @reflected + @absorbed + @landed
  // Each face is listed once, and each bundle that landed is on just one of them.
  claim every at, face in @faces { at == face.part * Facing.all.size + Int(face.facing) }
  claim @landed == @faces.sum(face => face.landed)
  // No direct light is on any underside.
  claim every face in @faces {
    if face.facing == :down { face.landed == 0 }
  }

pub fn Account.new(pool: Pool) -> Account {
  claim result.frames == result.bundles == result.reflected == result.absorbed == 0

  var faces = List<FaceLight>()
  for part in 0..pool.parts.size {
    for facing in Facing.all { faces.push(FaceLight { part, facing }) }
  }

  Account { faces }
}

pub fn Account.add(edit self, exposure: Exposure, deck_density: F64) {
  require exposure.faces() == @faces.size

  claim @frames == old @frames + 1
  claim @bundles == old @bundles + exposure.bundles
  claim @reflected == old @reflected + exposure.reflected
  claim @absorbed == old @absorbed + exposure.absorbed
  claim @faces.size == old @faces.size
  claim every at, face in @faces {
    face.landed == (old @faces)[at].landed + exposure.landed_on(face.part, face.facing)
  }

  @frames += 1
  @bundles += exposure.bundles
  @reflected += exposure.reflected
  @absorbed += exposure.absorbed
  @landed += exposure.landed
  for at, edit face in @faces {
    invariant @faces.sum(each => each.landed) == old @landed + exposure.landed_on_first(at)

    face.add(exposure, deck_density)
  }
}

fn FaceLight.add(edit self, exposure: Exposure, deck_density: F64) {
  lighting = Lighting.of(exposure, @part, @facing, deck_density)
  @landed += lighting.red.bundles + lighting.green.bundles + lighting.blue.bundles

  var sunlit_cells = 0
  for at in 0..lighting.cells() {
    if lighting.is_sunlit(at) { sunlit_cells += 1 }
  }

  @sunlit_area += lighting.area(sunlit_cells)
  @peak = max(@peak, lighting.peak().0)
}

// The light of all three colors on one face, at one moment.
pub type Lighting {
  red: read Sheet,
  green: read Sheet,
  blue: read Sheet,
  share_per_unit: F64,
  is_speckled: Bool,
} where red.cells.size == green.cells.size == blue.cells.size

pub fn Lighting.of(exposure: Exposure, part: Size, facing: Facing, deck_density: F64) -> Lighting {
  claim if facing == :down {
    every cell in 0..result.cells() { not result.is_sunlit(cell) }
  }

  red = exposure.sheet(part, :red, facing)
  Lighting {
    red,
    green: exposure.sheet(part, :green, facing),
    blue: exposure.sheet(part, :blue, facing),
    share_per_unit: red.density(1) / (F64(Color.all.size) * deck_density),
    is_speckled: exposure.speckled.has((part, facing)),
  }
}

pub fn Lighting.cells(self) -> Size { @red.cells.size }

pub fn Lighting.area(self, cells: Int) -> F64 { F64(cells) * @red.cell_area() }

fn Lighting.light(self, cell: Int) -> Int {
  @red.cells[cell] + @green.cells[cell] + @blue.cells[cell]
}

// Returns the brightest cell's share of the light on the deck, and how many bundles that is.
pub fn Lighting.peak(self) -> (F64, F64) {
  var brightest = 0
  for cell in 0..@cells() { brightest = max(brightest, @light(cell)) }
  (F64(brightest) * @share_per_unit, F64(brightest) / F64(sheet.bundle_weight))
}

pub fn Lighting.is_sunlit(self, cell: Int) -> Bool {
  claim if result { @light(cell) != 0 }

  not @is_speckled and F64(@light(cell)) * @share_per_unit >= sunlit_share
}
