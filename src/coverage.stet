// Decides where contrast is measured: on a patch that the designer typed, or else over the basin's
// whole plan. All that follows from that choice is here.
import ./grid { cells_in }
import ./plan { Plan }
import ./region { Region, Square, margin_around, margins_per_side }
import ./scene { Scene }

// With no patch, this is the least that's gauged each way, and the side of the strip's squares.
const least_side = 4.0

// A gauge measures a square. A plan is too large for one, and is swept with fewer rays.
pub type Extent = square(Square) | plan(Plan)

// The survey measures `extent`. `sample` is one square, for a quick look at the net. The camera's
// scout takes it, and so does a strip with no sharpest depth. A patch is its own sample, but a
// whole plan's is a square that the survey doesn't use, and may have another contrast.
pub data Coverage {
  extent: Extent,
  sample: Square,
  narrower_side: F64,  // the extent's, in meters, before it's rounded to cells
  least_margin: F64,   // the meters around the extent on which rays are sure to fall
}

pub fn Coverage.of(scene: Scene) -> Coverage {
  patch = scene.gauge.patch else return Coverage.of_whole_plan(scene)
  Coverage.of_patch(patch, scene.grain)
}

fn Coverage.of_patch(patch: F64, grain: F64) -> Coverage {
  square = near_the_corner(cells_in(patch, grain))
  Coverage {
    extent: :square(square),
    sample: square,
    narrower_side: patch,
    least_margin: patch / F64(margins_per_side),
  }
}

// A small basin's plan is stretched east and north.
fn Coverage.of_whole_plan(scene: Scene) -> Coverage {
  (length, width) = (max(scene.basin.length, least_side), max(scene.basin.width, least_side))
  (columns, rows) = (cells_in(length, scene.grain), cells_in(width, scene.grain))
  side = cells_in(least_side, scene.grain)
  extent: Extent = if columns == rows == side {
    :square(Square { west: 0, south: 0, side })
  } else {
    :plan(Plan.over(Region { west: 0, south: 0, columns, rows }, side, scene))
  }

  Coverage {
    extent,
    sample: near_the_corner(side),
    narrower_side: min(length, width),
    least_margin: least_side / F64(margins_per_side),
  }
}

// Returns the square whose margin begins at the basin's southwest corner.
fn near_the_corner(side: Int) -> Square {
  Square { west: margin_around(side), south: margin_around(side), side }
}
