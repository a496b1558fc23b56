// What counts as sunlit, for the report's areas and for a day's hours.
//
// A cell is sunlit if it holds enough light, unless its face is only speckled, which speckle.stet
// judges.
import ./optics { Color }
import ./sheet { Sheet }

// Says whether this share of the light on the deck is enough.
pub fn is_enough(share: F64) -> Bool { share >= 0.05 }

// The light of all three colors on one face, at one moment. `on_deck` is how many bundles would
// land on a square meter of the deck.
pub type Lighting {
  red: read Sheet,
  green: read Sheet,
  blue: read Sheet,
  on_deck: F64,
  share_per_unit: F64,
  is_speckled: Bool,
} where red.cells.size == green.cells.size == blue.cells.size

pub fn Lighting.new(
  red: Sheet,
  green: Sheet,
  blue: Sheet,
  deck_density: F64,
  is_speckled: Bool,
) -> Lighting {
  on_deck = F64(Color.all.size) * deck_density
  Lighting { red, green, blue, on_deck, share_per_unit: red.density(1) / on_deck, is_speckled }
}

pub fn Lighting.is_sunlit(self, cell: Int) -> Bool {
  claim if result { @light(cell) != 0 }

  not @is_speckled and is_enough(F64(@light(cell)) * @share_per_unit)
}

fn Lighting.light(self, cell: Int) -> Int {
  @red.cells[cell] + @green.cells[cell] + @blue.cells[cell]
}

pub fn Lighting.bundles(self) -> Int { @red.bundles + @green.bundles + @blue.bundles }

pub fn Lighting.cells(self) -> Size { @red.cells.size }

pub fn Lighting.area(self, cells: Int) -> F64 { F64(cells) * @red.cell_area() }

// Returns the share of the deck's light at a place, blended from the cells around it.
pub fn Lighting.share_at(self, x: F64, y: F64) -> F64 {
  (@red.density_at(x, y) + @green.density_at(x, y) + @blue.density_at(x, y)) / @on_deck
}

// The light in a face's brightest cell, as a share of the deck's and as a number of bundles.
pub data Peak { share: F64, bundles: F64 }

pub fn Lighting.peak(self) -> Peak {
  var brightest = 0
  for cell in 0..@cells() { brightest = max(brightest, @light(cell)) }
  Peak {
    share: F64(brightest) * @share_per_unit,
    bundles: F64(brightest) / F64(sheet.bundle_weight),
  }
}
