// Decides where all the writing on a link goes. templates.stet only draws it there.
import ./geometry { Point }
import ./parts { Part }
import ./shape { Bounds }
import ./writing/face { HoleRadius }
import ./writing/hole_labels { HoleLabels }
import ./writing/mark_names

// `name_spots` has the middle of each mark's name, in the order of the part's marks.
pub data Writing { labels: HoleLabels, name_spots: List<Point> }

// The crosses never move. The letters and the hole distance get out of their way, and the names
// take what room is left.
pub fn Writing.new(part: Part, hole_radius: HoleRadius) -> Writing {
  labels = hole_labels.place_labels(part, hole_radius)
  taken = face.axis_spaces() + labels.spaces(part)
  Writing { labels, name_spots: mark_names.place_names(part, hole_radius, taken) }
}

// Returns the room that a part needs on the sheet. A mark that runs over its edge still has to keep
// off the captions and the other pieces.
pub fn Writing.room_for(self, part: Part) -> Bounds {
  var room = part.shape.bounds()
  for index, mark in part.marks {
    name = mark_names.name_bounds(mark, @name_spots[index])
    room = room.joined(face.cross_bounds(mark)).joined(name)
  }

  room
}
