// What the engineer asks for, as it's written in a JSON file.
import json { Json }
import ./geometry { Point, Pose, distance, point }
import ./linkage { Kind, Pivot }
import ./motion { Poses }
import ./shape { Bounds }

// A pivot this many millimeters outside a region counts as in it, so that rounding can't lose one
// that's on the edge.
const tolerance = 1e-6

// Within a kilometer, floats are exact to far less than the hundredths that the drawings show.
type Coordinate = F64 where -1e6 <= it <= 1e6, "must be from -1000000 to 1000000"
type Radius = F64 where 0.0 <= it <= 1e6, "must be from 0 to 1000000"
pub type Length = F64 where 0.01 <= it <= 1e6, "must be from 0.01 to 1000000"
type Degrees = F64 where it.is_finite(), "must be a finite number"

// Right next to flat, rounding would decide whether a joint jams.
type AllowedAngle = F64 where 0.1 <= it < 90.0, "must be at least 0.1 and below 90"

// How many degrees the shin plate may turn past the poses.
type AllowedOvershoot = F64 where 0.1 <= it <= 360.0, "must be from 0.1 to 360"

type Pair = [Coordinate; 2]
type Span = [Coordinate; 2] where it[0] <= it[1], "must give its lower end first"

pub data Box { x: Span, y: Span }
pub data Circle { center: Pair, radius: Radius }

// A place where a pivot may sit, including its edge.
pub type Region = box(Box) | circle(Circle)

type Regions = List<Region> where it.size > 0, "needs at least one region"

// A pivot's letter is only ever written beside its two holes, so a mark can't have it for a name.
pub type MarkName = Text
  where is_short_word(it), "must be 1 to 6 ASCII letters or digits",
    not is_pivot_letter(it), "can't be A, B, C or D, which are the pivots' letters"

fn is_pivot_letter(name: Str) -> Bool { Pivot.all.any(pivot => pivot.letter == name) }

fn is_short_word(name: Str) -> Bool {
  1 <= name.size <= 6 and name.bytes.all(byte => byte.is_letter() or byte.is_digit())
}

// A point to show on a plate's template, such as where a strap or a sensor goes.
pub data Mark { name: MarkName, at: Pair }

// The thigh plate or the shin plate, in its own coordinates.
pub data Plate {
  regions: Regions,
  covers: List<Pair> = [],  // Points that the plate has to reach, such as where its straps go.
  marks: List<Mark> = [],
}

pub data ShinPose { x: Coordinate, y: Coordinate, angle: Degrees }

type ShinPoses = [ShinPose; 3] where are_different(it), "must be three different poses"

// Angles are compared to a millionth of a degree, since 0.1 and 360.1 round differently.
fn is_same_pose(one: Pose, other: Pose) -> Bool {
  one.origin == other.origin and distance(one.x_axis, other.x_axis).to_degrees() < 1e-6
}

fn are_different(poses: [ShinPose; 3]) -> Bool {
  [first, second, third] = [poses[0].pose(), poses[1].pose(), poses[2].pose()]
  not (is_same_pose(first, second) or is_same_pose(second, third) or is_same_pose(first, third))
}

// The order that the links have to be stacked in, bottom first.
type Layers = [Kind; 4]
  where names_each_link(it), "must have thigh and shin once each, and bar twice"

fn names_each_link(layers: [Kind; 4]) -> Bool {
  layers.count(kind => kind == :thigh) == 1 and layers.count(kind => kind == :shin) == 1
}

pub data Request {
  poses: ShinPoses,
  thigh: Plate,
  shin: Plate,
  min_joint_angle: AllowedAngle,
  max_overshoot: AllowedOvershoot = 1.0,
  min_hole_distance: Length = 20.0,
  link_width: Length = 16.0,
  hole_diameter: Length = 4.0,
  spacer_diameter: Length? = none,
  layers: Layers? = none,
}
  where hole_diameter < link_width, "hole_diameter must be less than link_width",
    hole_diameter < min_hole_distance, "hole_diameter must be less than min_hole_distance",
    spacer_diameter is not some(diameter) or hole_diameter < diameter <= link_width,
    "spacer_diameter must be more than hole_diameter, and at most link_width"

Request is Json { null_is_none = false }
Region is Json { tag = :member("shape") }

pub fn parse(source: [u8]) -> Request {
  json.decode_strict<Request>(source) catch e {
    // The reader's message hides where half a surrogate pair is, but a bad mark has to be named.
    is_hidden_mark = e.logged_path() == "*" and e.path.contains(".marks")
    fail if is_hidden_mark { e.with_logged_path("marks") } else { e }
  }
}

pub fn Request.shin_poses(self) -> Poses { [@poses[0].pose(), @poses[1].pose(), @poses[2].pose()] }

// By default, a spacer's diameter is halfway between the hole's and the link's width.
pub fn Request.spacer_diameter_or_default(self) -> F64 {
  @spacer_diameter else ((@hole_diameter + @link_width) / 2.0)
}

fn ShinPose.pose(self) -> Pose { Pose(@x, @y, @angle) }

fn to_point(pair: Pair) -> Point { point(pair[0], pair[1]) }

pub fn Mark.spot(self) -> Point { to_point(@at) }

// A plate reaches its marks just as it reaches its `covers`.
pub fn Plate.covered_points(self) -> List<Point> {
  @covers.map(to_point) + @marks.map(mark => mark.spot())
}

fn Box.bounds(self) -> Bounds {
  Bounds { low: point(@x[0], @y[0]), high: point(@x[1], @y[1]) }
}

fn Region.has(self, spot: Point) -> Bool {
  claim if result { not spot.x.is_nan() and not spot.y.is_nan() }

  match self {
    :box(box) => box.bounds().distance_to(spot) <= tolerance
    :circle(circle) => distance(to_point(circle.center), spot) <= circle.radius + tolerance
  }
}

pub fn Plate.allows(self, pivot: Point) -> Bool { @regions.any(region => region.has(pivot)) }

fn Region.has_area(self) -> Bool {
  match self {
    :box(box) => box.x[0] < box.x[1] and box.y[0] < box.y[1]
    :circle(circle) => circle.radius > 0.0
  }
}

// Whether any of its regions is more than a line or a point.
pub fn Plate.has_area(self) -> Bool { @regions.any(region => region.has_area()) }

// How many parts each side of a region is divided into, to find points to try. The time grows
// with its fourth power, and the example would take hours at the limit.
pub type Grid = Int where 2 <= it <= 1000

// Returns evenly spaced numbers from `low` to exactly `high`.
fn divide(low: F64, high: F64, grid: Grid) -> List<F64> {
  List.filled_by(grid, i => low + (high - low) * F64(i) / F64(grid)) + [high]
}

// Returns the x and y of each line in a grid over the region.
fn Region.grid_lines(self, grid: Grid) -> (List<F64>, List<F64>) {
  match self {
    :box(box) => (divide(box.x[0], box.x[1], grid), divide(box.y[0], box.y[1], grid))
    :circle(circle) => {
      offsets = divide(-circle.radius, circle.radius, grid)
      (offsets.map(x => circle.center[0] + x), offsets.map(y => circle.center[1] + y))
    }
  }
}

// Returns the points to try as pivots. A region that's a line or a point gives each of them once.
pub fn Plate.grid_points(self, grid: Grid) -> List<Point> {
  var points = List<Point>()
  for region in @regions {
    var (xs, ys) = region.grid_lines(grid)
    xs.dedup()
    ys.dedup()
    for y in ys {
      points.extend(xs.map(x => point(x, y)).filter(spot => region.has(spot)))
    }
  }

  points
}
