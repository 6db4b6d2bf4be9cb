// Turns a field of numbers, such as noise, into shapes that SVG can fill, by marching squares.
import shading { Vec2, vec2 }

// A closed polygon.
pub type Loop = List<Vec2>

// A point of the grid, by its column and row.
type Node = (Int, Int)

// Two neighboring nodes that an outline passes between.
data Crossing { inside: Node, outside: Node }

// Returns the outlines of where `field` is positive, in the square from (0, 0) to (size, size).
// It's sampled `cells` + 1 times each way. A hole winds the other way from the shape around it.
pub fn around(size: F32, cells: Int, field: fn(Vec2) -> F32) -> List<Loop> {
  require cells > 0

  spacing = size / F32(cells)
  grid = Grid {
    rows: List.filled_by(cells + 1, y => {
      List.filled_by(cells + 1, x => field(place((x, y)) * spacing))
    }),
  }

  var next = Map<Crossing, Crossing>()
  for y in -1..=cells {
    for x in -1..=cells { grid.link_cell((x, y), edit next) }
  }

  var loops = List<Loop>()
  for start in next.keys() {
    var points = List<Vec2>(), crossing = start
    while next.swap_remove(crossing) is some(following) {
      points.push(grid.zero_between(crossing) * spacing)
      crossing = following
    }

    if not points.is_empty() { loops.push(points) }
  }

  loops
}

fn place(node: Node) -> Vec2 { vec2(F32(node.0), F32(node.1)) }

type Grid { rows: List<List<F32>> }

// Everything beyond the grid is outside, which closes the shapes that reach its edge.
fn Grid.at(self, node: Node) -> F32 {
  row = @rows.get(node.1) else return -1
  row.get(node.0) else -1
}

// Going clockwise around a cell, links each crossing that leaves a shape to the next that enters
// one. The cell on the other side of that crossing sees it as leaving, and carries the outline on.
fn Grid.link_cell(self, top_left: Node, edit next: Map<Crossing, Crossing>) {
  (x, y) = top_left
  corners = [(x, y), (x + 1, y), (x + 1, y + 1), (x, y + 1)]
  is_inside = [@at(corners[0]) > 0, @at(corners[1]) > 0, @at(corners[2]) > 0, @at(corners[3]) > 0]
  for from in 0..4 {
    if not is_inside[from] or is_inside[(from + 1) % 4] { continue }

    var to = from + 2
    while not is_inside[to % 4] { to += 1 }
    leaving = Crossing { inside: corners[from], outside: corners[(from + 1) % 4] }
    next[leaving] = Crossing { inside: corners[to % 4], outside: corners[(to - 1) % 4] }
  }
}

fn Grid.zero_between(self, crossing: Crossing) -> Vec2 {
  high = @at(crossing.inside)
  place(crossing.inside).mix(place(crossing.outside), high / (high - @at(crossing.outside)))
}

// The `d` attribute of an SVG path.
pub fn path_data(loops: [Loop]) -> Text {
  loops.map(points => "M{points.map(point_text).join(" ")}Z").join("")
}

pub fn point_text(point: Vec2) -> Text { "{point.x.to_fixed(1)},{point.y.to_fixed(1)}" }
