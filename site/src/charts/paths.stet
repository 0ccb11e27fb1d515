// SVG paths, in a box that's 1000 wide and 100 high and is stretched to fit its place on the page.

// One column of a chart. All four sides are fractions of the box, measured from its bottom left.
pub data Block { left: F64, right: F64, low: F64 = 0.0, high: F64 }

pub data Point { x: F64, y: F64 }

fn x(fraction: F64) -> F64 { (fraction * 1000.0).round_to(2) }

fn y(fraction: F64) -> F64 { (100.0 - fraction * 100.0).round_to(2) }

// Neighbors make one shape, since separate ones would show seams. Empty blocks are left out.
pub fn area(blocks: [Block]) -> Text {
  var path = ""
  for group in touching(blocks.filter(block => block.high > block.low)) {
    path.add(top_edge(group))
    for _, block in reverse group { path.add("V{y(block.low)}H{x(block.left)}") }
    path.add("Z")
  }

  path
}

// A stepped line along the tops, which breaks wherever a block is missing.
pub fn outline(blocks: [Block]) -> Text { touching(blocks).map(group => top_edge(group)).join("") }

// Upright lines, each the full height of the box.
pub fn uprights(fractions: [F64]) -> Text {
  fractions.map(fraction => "M{x(fraction)} 0V100").join("")
}

// Each is a line of no length, which a round cap turns into a dot that stretching can't squash.
pub fn dots(points: [Point]) -> Text {
  points.map(point => "M{x(point.x)} {y(point.y)}h0").join("")
}

pub fn line(points: [Point]) -> Text {
  "M" + points.map(point => "{x(point.x)} {y(point.y)}").join("L")
}

fn top_edge(group: [Block]) -> Text {
  var path = "M{x(group[0].left)} {y(group[0].high)}"
  for block in group { path.add("V{y(block.high)}H{x(block.right)}") }
  path
}

// Groups the blocks that touch, and joins those that are level with each other.
fn touching(blocks: [Block]) -> List<List<Block>> {
  var groups = List<List<Block>>()
  for block in blocks {
    if edit groups.last() is some(group) and group[group.size - 1].right == block.left {
      edit last = group[group.size - 1]
      if (last.low, last.high) == (block.low, block.high) {
        last.right = block.right
      } else {
        group.push(block)
      }
    } else {
      groups.push([block])
    }
  }

  groups
}
