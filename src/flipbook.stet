// An SVG that plays the views as an endless loop. It's written a page at a time, since it's large.
import markup
import ./embedding
import ./picture { Light, Picture }
import ./scene { Timing }

pub fn opening(width: Int, height: Int) -> Text {
  "<svg xmlns=\"http://www.w3.org/2000/svg\" viewBox=\"0 0 {width} {height}\">\n"
}

pub const closing: Str = "</svg>\n"

// A page appears at its frame, and covers the earlier ones until the loop starts again.
pub fn page(picture: Picture, frame: Int, timing: Timing) -> Text {
  start = (F64(frame) / F64(timing.frames)).to_fixed(7)
  image: Html = """
    <image width="{picture.width}" height="{picture.height}" href="{embedding.data_url(picture)}"/>
    """
  if frame == 0 { return "{image.xml()}\n" }
  """
    <g visibility="hidden">
    <animate attributeName="visibility" values="hidden;visible" keyTimes="0;{start}"
      calcMode="discrete" dur="{timing.seconds}s" repeatCount="indefinite"/>
    {image.xml()}
    </g>

    """
}

test "the first page always shows, and the others appear at their share of the loop" {
  dot = Picture.paint(1, 1, (_, _) => Light.zero())
  timing = Timing { seconds: 2.5, frames: 4 }
  expect not page(dot, 0, timing).contains("hidden")
  expect page(dot, 3, timing).contains(`keyTimes="0;0.7500000"`)
  expect page(dot, 3, timing).contains(`dur="2.5s" repeatCount="indefinite"`)
}
