// What the strip and the maps share: their colors, and the marks on their axes.

pub const background: Str = "#06202f"
pub const pale: Str = "#a9d6e5"

// Returns round numbers from `start` up to `end`, with at most `most` steps between them.
pub fn ticks(end: F64, most: F64, start: F64 = 0.0) -> List<F64> {
  span = end - start
  power = 10.0.pow((span / most).log10().floor())
  step = power * ([1.0, 2.0, 5.0].first_where(factor => power * factor * most >= span) else 10.0)
  first = (start / step - 1e-9).ceil().to_int() else panic("an axis has a length")
  last = (end / step + 1e-9).floor().to_int() else panic("an axis has a length")
  List.filled_by(last - first + 1, at => (F64(first + at) * step).round_to(6))
}
