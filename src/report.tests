test "an overshoot is rounded up to the least tenth of a degree that allows it" {
  for tenths in 1..3600 {
    (exact, next) = ("{tenths / 10}.{tenths % 10}", "{(tenths + 1) / 10}.{(tenths + 1) % 10}")
    angle = exact.to_float() else panic("it's a number")
    expect degrees_past(angle.nextafter(0.0)) == "{exact}°"
    expect degrees_past(angle) == "{exact}°"
    expect degrees_past(angle.nextafter(360.0)) == "{next}°"
  }
}
