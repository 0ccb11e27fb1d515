// Reads figures back from the paths that the charts draw.

// The heights of a path's level edges at this fraction of its width, from the lowest up, on a
// scale that ends at `top`.
pub fn heights_at(path: Str, fraction: F64, top: F64) -> List<Int> {
  spaced = path.replace("Z", "").replace("M", ";M").replace("H", ";H").replace("V", ";V")
  var heights = List<Int>(), x = 0.0, y = 0.0
  for command in spaced.split(';') {
    if command.is_empty() { continue }
    (first, second) = command[1..].cut(' ')
    match command[0] {
      'M' => (x, y) = (number(first), number(second else ""))
      'V' => y = number(first)
      else => {
        if min(x, number(first)) < fraction * 1000.0 < max(x, number(first)) {
          heights.push(((100.0 - y) / 100.0 * top).round().to_int_clamped())
        }

        x = number(first)
      }
    }
  }

  heights.sorted()
}

fn number(text: Str) -> F64 { text.to_float() else panic("a path has numbers") }
