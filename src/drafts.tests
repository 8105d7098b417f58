// Requests for tests to give to the command.
import json { Json }
import ./request { Box, Circle, Region, ShinPose }
import ./samples { knee_json }

// A request as it's written in its file. Unlike a `Request`, it can break the rules, and a field
// that's none is left out, so that the command has to use its default.
pub data Draft {
  poses: List<ShinPose>,
  thigh: DraftPlate,
  shin: DraftPlate,
  min_joint_angle: F64,
  max_overshoot: F64? = none,
  min_hole_distance: F64? = none,
  link_width: F64? = none,
  hole_diameter: F64? = none,
  spacer_diameter: F64? = none,
  layers: List<Text>? = none,
}

pub data DraftPlate {
  regions: List<Region>,
  covers: List<[F64; 2]>? = none,
  marks: List<DraftMark>? = none,
}

pub data DraftMark { name: Text, at: [F64; 2] }

Draft is Json

pub fn Draft.source(self) -> Text { json.encode(self) }

pub fn Draft.with_marks(self, thigh: [DraftMark] = [], shin: [DraftMark] = []) -> Draft {
  Draft {
    ..self,
    thigh: DraftPlate { ..@thigh, marks: thigh },
    shin: DraftPlate { ..@shin, marks: shin },
  }
}

pub fn pose(x: F64, y: F64, angle: F64) -> ShinPose { ShinPose { x, y, angle } }

pub fn mark(take name: Text, x: F64, y: F64) -> DraftMark { DraftMark { name, at: [x, y] } }

pub fn box(x: [F64; 2], y: [F64; 2]) -> Region { :box(Box { x: [x[0], x[1]], y: [y[0], y[1]] }) }

pub fn circle(center: [F64; 2], radius: F64) -> Region {
  :circle(Circle { center: [center[0], center[1]], radius })
}

// A plate that allows a pivot within `reach` of its origin, across and up.
pub fn square(reach: F64) -> DraftPlate {
  DraftPlate { regions: [box([-reach, reach], [-reach, reach])] }
}

// A request for these poses, with such a square on both plates.
pub fn in_squares(poses: [ShinPose], reach: F64, min_joint_angle: F64) -> Draft {
  Draft { poses, thigh: square(reach), shin: square(reach), min_joint_angle }
}

// This is examples/knee.json.
pub fn example() -> Draft { json.decode_strict<Draft>(knee_json) }

// The linkage that stays farthest from flat for these poses first turns the shin 9.1° backward.
pub fn backward_knee() -> Draft {
  poses = [pose(0.0, -60.0, 0.0), pose(-32.0, -35.0, -7.0), pose(-37.0, -35.0, -31.0)]
  in_squares(poses, reach: 80.0, min_joint_angle: 10.0)
}

// The last two poses are nearly the same, so all three nearly turn about one point.
pub fn near_hinge() -> Draft {
  poses: List<ShinPose> = [
    pose(0.0, -60.0, 0.0),
    pose(-11.0, -46.0, -12.0),
    pose(-11.0, -46.001, -12.002),
  ]
  in_squares(poses, reach: 80.0, min_joint_angle: 10.0)
}

// A knee whose best linkage can't be stacked with the usual spacers.
pub fn tight_knee() -> Draft {
  Draft {
    poses: [pose(0.0, 0.0, 0.0), pose(-14.0, 0.0, -70.0), pose(-21.0, -1.0, -120.0)],
    thigh: DraftPlate { regions: [box([-30.0, 50.0], [-15.0, 45.0])], covers: [[0.0, 120.0]] },
    shin: DraftPlate { regions: [box([-30.0, 30.0], [-68.0, 12.0])], covers: [[0.0, -120.0]] },
    min_joint_angle: 10.0,
  }
}

// Bar AB is long and hardly turns, so the shin moves far between two checked steps.
pub fn long_knee() -> Draft {
  Draft {
    poses: [pose(0.0, 0.0, 0.0), pose(-1.2, -3.1, -30.0), pose(3.0, 0.2, -60.0)],
    thigh: square(250.0),
    shin: DraftPlate { ..square(30.0), covers: [[0.0, -300.0]] },
    min_joint_angle: 5.0,
  }
}

// This has one linkage. Pin C comes nearest to the thigh plate between two checked steps.
pub fn grazing_knee() -> Draft {
  Draft {
    poses: [pose(0.0, 0.0, 0.0), pose(-5.6, 0.8, 16.8), pose(-15.6, 6.5, 40.7)],
    thigh: square(300.0),
    shin: DraftPlate {
      regions: [box([-31.0, -31.0], [-6.0, -6.0]), box([29.0, 29.0], [-8.0, -8.0])],
    },
    min_joint_angle: 0.1,
    layers: ["bar", "thigh", "shin", "bar"],
  }
}

test "a draft has just the fields that it's given, even an empty list of marks" {
  draft = Draft { poses: [], thigh: square(1.0), shin: square(1.0), min_joint_angle: 90.0 }
  plate = `{"regions":[{"shape":"box","x":[-1,1],"y":[-1,1]}]}`
  expect draft.source().replace(plate, "…")
    == `{"poses":[],"thigh":…,"shin":…,"min_joint_angle":90}`
  expect draft.with_marks().source().count(`"marks":[]`) == 2
}
