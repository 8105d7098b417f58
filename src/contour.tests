import math { pi }
import ./geometry { distance }

const square = Bounds { low: point(-20.0, -20.0), high: point(20.0, 20.0) }

fn radii(loops: [Loop]) -> List<F64> {
  loops
    .map(edge => (area(edge).abs() / pi).sqrt().round_to(2).copysign(area(edge)))
    .sorted_by(r => r)
}

test "a disk has one edge, which lies on its circle" {
  loops = trace_edges(square, 0.25, spot => 10.0 - spot.length())
  expect radii(loops) == [10.0]
  expect loops[0].all(spot => spot.length().is_near(10.0, 0.001))
}

test "a ring has an edge outside and one inside" {
  expect radii(trace_edges(square, 0.25, spot => 3.0 - (spot.length() - 10.0).abs()))
    == [-7.0, 13.0]
}

test "separate pieces have an edge each, and nothing has none" {
  loops = trace_edges(square, 0.25, spot => {
    max(5.0 - distance(spot, point(-9.0, 3.0)), 7.0 - distance(spot, point(9.0, -2.0)))
  })

  expect radii(loops) == [5.0, 7.0]
  expect trace_edges(square, 1.0, _ => -1.0).is_empty()
}

test "nodes that touch only at a corner are joined" {
  nodes = [point(0.0, 0.0), point(1.0, each(1.0, -1.0))]
  loops = trace_edges(square, 1.0, spot => if nodes.has(spot) { 1.0 } else { -1.0 })
  expect loops.map(area) == [1.5]
}
