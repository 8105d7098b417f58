// Linkages for tests, made from their dimensions without any of the program's own geometry.
import ./geometry { Pose, point }
import ./linkage { Bar, Linkage }
import ./motion { Motion }
import ./request { Request }

// A linkage with A at the origin and D on the x axis. B is the shin plate's origin, and C is on the
// plate's x axis.
pub data Dimensions { thigh: F64, first_bar: F64, shin: F64, other_bar: F64 }

pub fn Dimensions.linkage(self) -> Linkage {
  Linkage {
    first_bar: Bar { fixed: point(0.0, 0.0), attachment: point(0.0, 0.0) },
    other_bar: Bar { fixed: point(@thigh, 0.0), attachment: point(@shin, 0.0) },
  }
}

// Returns the shin plate's pose when bar AB is at this angle, by the law of cosines, or none if the
// loop can't close. Flipping it gives the other way to put the same links together.
pub fn Dimensions.pose(self, degrees: F64, is_flipped: Bool = false) -> Pose? {
  x = @first_bar * degrees.to_radians().cos()
  y = @first_bar * degrees.to_radians().sin()
  gap = (@thigh - x).hypot(y)
  cosine = (@shin * @shin + gap * gap - @other_bar * @other_bar) / (2.0 * @shin * gap)
  if not (cosine.abs() <= 1.0) { return none }
  opening = if is_flipped { -cosine.acos() } else { cosine.acos() }
  Pose(x, y, ((-y).atan2(@thigh - x) + opening).to_degrees())
}

pub fn Dimensions.poses(self, degrees: [F64; 3], is_flipped: Bool = false) -> [Pose; 3]? {
  [
    try @pose(degrees[0], is_flipped),
    try @pose(degrees[1], is_flipped),
    try @pose(degrees[2], is_flipped),
  ]
}

// Steps the linkage through the poses in which bar AB is at these angles.
pub fn Dimensions.stepped(self, degrees: [F64; 3], allowed_angle: F64 = 1.0) -> Motion {
  motion.step_through(@linkage(), @poses(degrees) else panic("can't close"), allowed_angle)
}

// Unflipped and above the thigh plate, each of its joints is as flat as bar AB is.
pub const parallelogram = Dimensions { thigh: 40.0, first_bar: 30.0, shin: 40.0, other_bar: 30.0 }

pub const knee_json: Str = embed "../examples/knee.json"

pub fn knee() -> Request { request.parse(knee_json) }
