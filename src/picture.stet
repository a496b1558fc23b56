// Pictures, and how amounts of light become their pixels.
import ./space { Vec, vec }

// Amounts of red, green and blue light, as x, y and z.
pub type Light = Vec

// `bytes` has red, green and blue for each pixel, row by row from the top.
pub type Picture { pub readonly width: Int, pub readonly height: Int, pub readonly bytes: List<u8> }

pub fn Picture.paint(width: Int, height: Int, light_at: fn(Int, Int) -> Light) -> Picture {
  var bytes = List<u8>()
  for y in 0..height {
    for x in 0..width {
      light = light_at(x, y)
      for level in [light.x, light.y, light.z] {
        bytes.push(u8((level.pow(1.0 / 2.2) * 255.0 + 0.5).to_int_clamped(0, 255)))
      }
    }
  }

  Picture { width, height, bytes }
}

// Squeezes any amount of light into the range 0 to 1, as film does. A very bright color spills into
// the others, so that the net's knots burn white and not cyan.
pub fn develop(light: Light) -> Light {
  spill = 0.1 * light.y * light.y
  (light + vec(spill, spill, spill)).map(level => 1.0 - (-level).exp())
}

pub fn Picture.ppm(self) -> List<u8> { concat(["P6\n{@width} {@height}\n255\n", @bytes]) }

test "a PPM has a header, and then its pixels row by row" {
  picture = Picture.paint(2, 2, (x, y) => vec(F64(x), F64(y), 0.5))
  pixels: List<u8> = [0, 0, 186, 255, 0, 186, 0, 255, 186, 255, 255, 186]
  expect picture.ppm() == concat(["P6\n2 2\n255\n", pixels])
}

test "darkness develops as black, and glare as white" {
  expect develop(vec(0.0, 0.0, 0.0)) == vec(0.0, 0.0, 0.0)
  expect develop(vec(0.0, 50.0, 50.0)) == vec(1.0, 1.0, 1.0)
}
