fn row(minute: Minute, azimuth: Bearing, altitude: Altitude, tilt: Bearing? = none) -> Position {
  Position { time: ClockTime { minute }, azimuth, altitude, tilt }
}

test "the sky between two rows is in proportion to the time" {
  track: Track = [row(1080, 260, 10, 150), row(1100, 264, 6, 152), row(1140, 268, -2, 156)]
  expect position_at(track, 1080) == track[0]
  expect position_at(track, 1085) == row(1085, 261, 9, 150.5)
  expect position_at(track, 1130) == row(1130, 267, 0, 155)
  expect position_at(track, 1140) == track[2]
  expect position_at(track, each(1079, 1141, -5, 100_000)) is none
}

test "bearings and tilts go the short way round" {
  track: Track = [row(1400, 350, 2, 4), row(1480, 10, 0, 356)]
  expect position_at(track, 1440) == row(1440, 0, 1, 0)
  expect position_at(track, 1460) == row(1460, 5, 0.5, 358)
}

test "a tilt isn't made up where a row has none" {
  track: Track = [row(1080, 260, 10, 150), row(1100, 264, 6)]
  expect position_at(track, 1090) == row(1090, 262, 8)
}

test "a time reads back" (time: ClockTime) { expect ClockTime.read("{time}") == time }

expect ClockTime.read("24:40") == ClockTime { minute: 1480 }
expect ClockTime.read(each("6:40", "18:60", "36:00", "18:40:00", "+8:40", "")) is none

test "exactly opposite bearings turn anticlockwise, and 360 is north" {
  track: Track = [row(1080, 90, 90, 360), row(1082, 270, -90, 0)]
  expect position_at(track, 1081) == row(1081, 0, 0, 0)
}
