// What became of all the sunlight at one moment.
import ./optics { Color }
import ./pool { Face, Facing, Pool }
import ./probe { Probe, Target }
import ./ripples { Surface }
import ./sheet { Sheet }
import ./speckle { Selection }
import ./sunlight { Fate, Landing, Sunlight }
import ./sunlit { Lighting }

const colors = Color.all.size
const facings = Facing.all.size

// `sheets` has a sheet for each face and color, in that order. `speckled` has the faces
// that aren't sunlit anywhere, though some of their cells hold enough light to be.
pub type Exposure {
  pub readonly bundles: Int = 0,
  pub readonly reflected: Int = 0,
  pub readonly absorbed: Int = 0,
  pub readonly landed: Int = 0,
  pub readonly deck_density: F64,  // the bundles of one color for a square meter of the deck
  sheets: List<Sheet>,
  pub readonly speckled: List<Face> = [],
}
  // Every bundle is counted exactly once, and each that landed is on just one sheet.
  claim @bundles == @reflected + @absorbed + @landed
  claim @landed == @sheets.sum(sheet => sheet.bundles)
  claim @sheets.size % colors == 0
  // No direct light is on any underside.
  claim every at in 0..@sheets.size {
    if at / colors % facings == Int(Facing.down) { @sheets[at].bundles == 0 }
  }

pub fn Exposure.of(pool: Pool, sunlight: Sunlight, surface: Surface) -> Exposure {
  claim result.bundles == sunlight.spots.size * colors
  claim result.faces() == pool.parts.size * facings
  claim identical(result.deck_density, sunlight.deck_density())

  // Each color of each spot is recorded in its turn, with the fate that it was traced to.
  claim before Exposure.record(so_far, _, color, fate) {
    spot = sunlight.spots[so_far.bundles / colors]
    Int(color) == so_far.bundles % colors
      and identical(fate, sunlight.fate(pool, sunlight.arrive(pool, surface, spot), spot, color))
  }

  var exposure = Exposure.dark(pool, sunlight)
  var selections = List.filled(exposure.faces(), Selection())
  for spot in sunlight.spots {
    arrival = sunlight.arrive(pool, surface, spot)
    for color in Color.all {
      fate = sunlight.fate(pool, arrival, spot, color)
      exposure.record(pool, color, fate)
      if fate is :landed(Landing { face, point, .. }) {
        selections[face.index()].offer(Target { face, point, color })
      }
    }
  }

  exposure.speckled = exposure.find_speckled(pool, sunlight, surface, selections)
  exposure
}

fn Exposure.find_speckled(
  self,
  pool: Pool,
  sunlight: Sunlight,
  surface: Surface,
  selections: [Selection],
) -> List<Face> {
  var speckled = List<Face>()
  for face in pool.faces() {
    if not speckle.is_doubtful(@lighting(face).peak()) { continue }
    targets = selections[face.index()].landings + speckle.all_over(pool, face)
    if speckle.is_dim(targets, Probe(pool, surface, sunlight.disc)) { speckled.push(face) }
  }

  speckled
}

fn Exposure.dark(pool: Pool, sunlight: Sunlight) -> Exposure {
  claim result.bundles == 0
  claim result.sheets.size == pool.parts.size * facings * colors

  var sheets = List<Sheet>()
  for face in pool.faces() {
    for _ in Color.all { sheets.push(Sheet(pool.grid(face, sunlight.grain))) }
  }

  Exposure { deck_density: sunlight.deck_density(), sheets }
}

fn Exposure.record(edit self, pool: Pool, color: Color, fate: Fate) {
  proved require if fate is :landed(landing) { landing.face.facing != :down }

  claim @bundles == old @bundles + 1
  claim @reflected == old @reflected + if fate is :reflected { 1 } else { 0 }
  claim @absorbed == old @absorbed + if fate is :absorbed { 1 } else { 0 }

  // A bundle is gathered on the face where it landed, in its own color, and nowhere else.
  claim every part in 0..@sheets.size / (facings * colors) {
    every facing: Facing {
      every tint: Color {
        face = Face(part, facing)
        was = (old self).sheet(face, tint)
        if fate is :landed(landing) and (landing.face, color) == (face, tint) {
          @sheet(face, tint).bundles == was.bundles + 1
        } else {
          identical(@sheet(face, tint), was)
        }
      }
    }
  }

  @bundles += 1
  match fate {
    :reflected => @reflected += 1
    :absorbed => @absorbed += 1
    :landed(landing) => {
      edit sheet = @sheets[sheet_index(landing.face, color)]
      if landing.spread is some(spread) {
        var places = [(0.0, 0.0); 4]
        for at, point in spread { places[at] = pool.on_face(landing.face, point) }
        sheet.gather_spread(places)
      } else {
        (x, y) = pool.on_face(landing.face, landing.point)
        sheet.gather(x, y)
      }

      @landed += 1
    }
  }
}

fn sheet_index(face: Face, color: Color) -> Int { face.index() * colors + Int(color) }

pub fn Exposure.sheet(self, face: Face, color: Color) -> read Sheet {
  claim if face.facing == :down {
    result.bundles == 0 and every cell in result.cells { cell == 0 }
  }

  @sheets[sheet_index(face, color)]
}

pub fn Exposure.lighting(self, face: Face) -> Lighting {
  claim if face.facing == :down {
    every cell in 0..result.cells() { not result.is_sunlit(cell) }
  }

  Lighting(
    @sheet(face, :red),
    @sheet(face, :green),
    @sheet(face, :blue),
    @deck_density,
    @speckled.has(face),
  )
}

pub fn Exposure.faces(self) -> Int { @sheets.size / colors }

pub spec fn Exposure.landed_on(self, face: Face) -> Int {
  @sheet(face, :red).bundles + @sheet(face, :green).bundles + @sheet(face, :blue).bundles
}

// The bundles that landed on the first `count` faces, of any color.
pub spec fn Exposure.landed_on_first(self, count: Int) -> Int {
  @sheets.first_items(max(count, 0) * colors).sum(sheet => sheet.bundles)
}
