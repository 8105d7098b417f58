// Lemmas that follow rounding as a part is laid on two places, or a letter beside a hole.
part of geometry

proof fn turning_scales(own: Point, placed: Point, turn: Point, length: F64) {
  require own.x.abs() <= 2.0, own.y.abs() <= 2.0, placed.x.abs() <= 2.0, placed.y.abs() <= 2.0
  require turns_onto(turn, own, placed), 0.0 <= length <= 3e8
  claim is_within((own * length).rotate(turn), placed * length, 1e-4)
}

proof fn turning_keeps_near(first: Point, second: Point, turn: Point) {
  require first.x.abs() <= 1e9, first.y.abs() <= 1e9, second.x.abs() <= 1e9, second.y.abs() <= 1e9
  require turn.x.abs() <= 3.0, turn.y.abs() <= 3.0, is_within(first, second, 2e-6)
  claim is_within(first.rotate(turn), second.rotate(turn), 1e-4)
}

proof fn scaling_keeps_near(unit: Point, length: F64, gap: F64) {
  require is_unit(unit), 0.0 <= length <= 3e8, 0.0 <= gap <= 3e8, (gap - length).abs() <= 0.0011
  claim is_within(unit * length, unit * gap, 0.0012)
}

// `to` is `length` from `from` along `own`, and `to_place` is `gap` from `from_place` along
// `placed`.
proof fn both_land(
  from: Point,
  to: Point,
  from_place: Point,
  to_place: Point,
  own: Point,
  placed: Point,
  turn: Point,
  length: F64,
  gap: F64,
) {
  require is_in_range(from), is_in_range(to), is_in_range(from_place), is_in_range(to_place)
  require is_unit(own), is_unit(placed), turns_onto(turn, own, placed)
  require 0.0 <= length <= 3e8, 0.0 <= gap <= 3e8, (gap - length).abs() <= 0.0011
  require is_within(from + own * length, to, 1e-6)
  require is_within(from_place + placed * gap, to_place, 1e-6)

  spec pose = Pose { origin: from_place - from.rotate(turn), x_axis: turn }
  claim is_within(pose.place(from), from_place, 0.002)
  claim is_within(pose.place(to), to_place, 0.002)

  turning_scales(own, placed, turn, length)
  turning_keeps_near(to - from, own * length, turn)
  scaling_keeps_near(placed, length, gap)
  prove is_within((to - from).rotate(turn), to_place - from_place, 0.0016)
}

pub proof fn near_points_are_in_range(from: Point, to: Point) {
  require is_near_origin(from), is_near_origin(to)
  claim distance(from, to) <= 9e7
}

pub proof fn like_lengths_span(
  from: Point,
  to: Point,
  from_place: Point,
  to_place: Point,
  length: F64,
) {
  require are_apart(from, to), is_near_origin(from_place), is_near_origin(to_place)
  require 0.0099 <= length <= 1e8, (distance(from, to) - length).abs() <= 1e-6
  require (distance(from_place, to_place) - length).abs() <= 0.001
  claim spans(from, to, from_place, to_place)
}

pub proof fn meet_at(here: Point, there: Point, pin: Point) {
  require is_in_range(pin), is_within(here, pin, 0.002), is_within(there, pin, 0.002)
  claim is_within(here, there, 0.005)
}

pub proof fn has_both_directions(from: Point, to: Point) {
  require are_apart(from, to)
  claim has_direction(from, to) and has_direction(to, from)

  prove not is_within(to, from, 0.0055)
  prove not is_within(from, to, 0.0054)
}

pub proof fn step_is_short(from: Point, way: Point, length: F64, limit: F64) {
  require is_in_range(from), is_short(way), 0.5 <= length <= 1e6, length + 0.2 <= limit
  claim is_within(from + way * length, from, limit)
}

pub proof fn step_ahead_stops_before_half(from: Point, ahead: Point, length: F64, whole: F64) {
  require is_in_range(from), is_unit(ahead), 0.5 <= length <= 1e6
  require whole <= 3e8, length + 0.4 <= whole / 2.0
  claim (from + ahead * length - from).dot(ahead) < whole / 2.0
}

pub proof fn step_aside_stops_before_half(
  from: Point,
  ahead: Point,
  way: Point,
  length: F64,
  whole: F64,
) {
  require is_in_range(from), is_short(ahead), is_short(way), way.dot(ahead).abs() <= 1e-14
  require 0.5 <= length <= 1e6, 0.005 <= whole <= 3e8
  claim (from + way * length - from).dot(ahead) < whole / 2.0
}
