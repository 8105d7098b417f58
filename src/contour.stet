// Traces the edge of a region by marching squares.
import ./geometry { Point, point }
import ./shape { Bounds }

// A closed path, with the region on its left. So an outer edge runs counterclockwise, and the edge
// of a gap runs clockwise.
pub type Loop = List<Point>

// A measure of depth at each node of a square grid, row by row. It's positive inside the region.
data Field { low: Point, cell: F64, columns: Int, depths: List<F64> }

fn Field.node(self, index: Int) -> Point {
  @low + point(F64(index % @columns), F64(index / @columns)) * @cell
}

fn Field.is_inside(self, index: Int) -> Bool { @depths[index] > 0.0 }

// A side of a cell that the edge crosses, as the indexes of its nodes inside and outside.
type Crossing = (Int, Int)

fn Field.point_of(self, crossing: Crossing) -> Point {
  (inside, outside) = crossing
  @node(inside).mix(@node(outside), @depths[inside] / (@depths[inside] - @depths[outside]))
}

// Records where the edge goes from each crossing by which it enters a cell. If only two opposite
// corners are inside, they count as joined, so that the region comes out larger and not smaller.
fn Field.link_cell(self, low_left: Int, edit next: Map<Crossing, Crossing>) {
  corners = [low_left, low_left + 1, low_left + @columns + 1, low_left + @columns]
  for side in 0..4 {
    (from, to) = (corners[side], corners[(side + 1) % 4])
    if not @is_inside(from) or @is_inside(to) { continue }
    var ahead = side + 2
    while not @is_inside(corners[ahead % 4]) { ahead += 1 }
    next[(from, to)] = (corners[ahead % 4], corners[(ahead - 1) % 4])
  }
}

fn node_count(length: F64, cell: F64) -> Int {
  1 + ((length / cell).ceil().to_int() else panic("the grid has a finite size"))
}

// Returns the loops around the points whose depth is positive, all of which have to be strictly
// within `bounds`. Details smaller than `cell` may be lost.
pub fn trace_edges(bounds: Bounds, cell: F64, depth: fn(Point) -> F64) -> List<Loop> {
  (columns, rows) = (node_count(bounds.size().x, cell), node_count(bounds.size().y, cell))
  var field = Field { low: bounds.low, cell, columns, depths: [] }
  for index in 0..columns * rows { field.depths.push(depth(field.node(index))) }

  var next = Map<Crossing, Crossing>()
  for row in 0..rows - 1 {
    for column in 0..columns - 1 { field.link_cell(row * columns + column, edit next) }
  }

  var loops = List<Loop>()
  for start in next.keys() {
    var points = List<Point>(), crossing = start
    while next.swap_remove(crossing) is some(following) {
      points.push(field.point_of(crossing))
      crossing = following
    }

    if not points.is_empty() { loops.push(points) }
  }

  loops
}

// Returns the area that a loop encloses, which is negative for a gap.
pub fn area(points: Loop) -> F64 {
  var doubled = 0.0
  for index in 2..points.size {
    doubled += (points[index - 1] - points[0]).cross(points[index] - points[0])
  }

  doubled / 2.0
}
