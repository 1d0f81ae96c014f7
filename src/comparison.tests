import ./samples { interview_of, sample_sky }

fn compared(answers: [Str]) -> Comparison {
  compare(latest(interview_of(answers), sample_sky()), sample_sky()) else panic("it has a time")
}

test "an account is set beside the moon at the time that it gives" {
  found = compared([
    each("6:20", "20 minutes after sunset"),
    "a fist left of the sunset",
    "four fists",
    "5",
  ])
  expect "{found.time}" == "18:20"
  moon = found.moon else panic("the table covers it")
  expect moon.direction
    == Difference { reported: 260, expected: 262, off_by: 2, margin: 5, is_within_margin: true }
  expect moon.height
    == Difference { reported: 40, expected: 6, off_by: 34, margin: 13, is_within_margin: false }
  expect moon.tilt
    == Difference { reported: 150, expected: 152, off_by: 2, margin: 30, is_within_margin: true }
}

test "a direction is off by the short way round" {
  expect compared(["6:20", "north"]).moon?.direction?.off_by == 98
}

test "a planet is a possible confusion where the account fits it" {
  venus = compared(["6:20", "southwest", "three fists", "a smile"]).planets[0]
  expect venus.is_possible_confusion and venus.is_closer_than_moon

  unlike = compared(each(["6:20", "west", "three fists"], ["6:20", "southwest", "3 fingers"]))
  expect not unlike.planets[0].is_possible_confusion
  expect not compared(["6:20", "west", "3 fingers"]).planets[0].is_closer_than_moon
}

test "not knowing where it was doesn't rule a planet out" {
  expect compared(["6:20", "no idea", "no idea"]).planets[0].is_possible_confusion
}

test "a planet is compared after the moon's rows end, until it sets" {
  late = compared(["8:30", "southwest", "two fingers"])
  expect late.moon is none and late.planets[0].is_possible_confusion
  expect not compared(["9:00", "southwest", "on the horizon"]).planets[0].is_possible_confusion
  expect compared(["9:30"]).planets[0].fit is none
}

test "the first and the latest answers are described apart" {
  var given = interview_of(["dusk", "6:20", "east"])
  given.correct(:direction, "west", Moment.epoch())
  given.correct(:time, "I can't remember", Moment.epoch())
  (first, last) = (earliest(given, none), latest(given, none))
  expect (first.time?.value, first.direction?.value) == (1100, 90)
  expect last.time is none and last.direction?.value == 270
  expect compare(last, sample_sky()) is none
}

// A body that stays in one place from 18:00 to 19:00.
fn staying_at(azimuth: Degrees, altitude: Degrees, tilt: Degrees = 0) -> sky.Track {
  [1080, 1140].map(minute => Position { time: ClockTime { minute }, azimuth, altitude, tilt })
}

// Sets one answer beside a moon that's at `angle` on that topic.
fn difference_at(topic: Topic, words: Str, angle: Degrees) -> Difference? {
  var answers = ["6:20", "no idea", "no idea", "no idea"]
  answers[Int(topic)] = words
  bearing = Degrees.units(angle.units.floor_mod(36_000))
  moon = if topic == :height { staying_at(0, angle) } else { staying_at(bearing, 0, bearing) }
  table = Sky { ..sample_sky(), moon }
  found = try compare(latest(interview_of(answers), table), table)?.moon
  found.direction else found.height else found.tilt
}

test "each way of speaking has the margin that the notes give it, to a hundredth of a degree" {
  (topic, words, angle, margin) = each(
    (Topic.direction, "west", 270, 23),
    (Topic.direction, "north", 0, 23),
    (Topic.direction, "southwest", 225, 23),
    (Topic.direction, "WSW", 248, 12),
    (Topic.direction, "a bit west of north", 338, 12),
    (Topic.direction, "262 degrees", 262, 8),
    (Topic.direction, "359", 359, 8),
    (Topic.direction, "where the sun set", 270, 10),
    (Topic.direction, "two fists left of the sunset", 250, 8),
    (Topic.direction, "100 degrees right of the sunset", 10, 28),
    (Topic.height, "a finger", 2, 3),
    (Topic.height, "two fingers", 4, 4),
    (Topic.height, "four fists", 40, 13),
    (Topic.height, "on the horizon", 0, 3),
    (Topic.height, "just above the horizon", 3, 4),
    (Topic.height, "halfway up", 45, 15),
    (Topic.tilt, "5 o'clock", 150, 30),
    (Topic.tilt, "12 o'clock", 0, 30),
    (Topic.tilt, "horns at 11 o'clock", 150, 30),
    (Topic.tilt, "bright side down", 180, 45),
    (Topic.tilt, "lower right", 135, 45),
    (Topic.tilt, "like a smile", 180, 45),
  )
  (side, beyond) = (each(-1, 1), each(0, 1))
  off_by = margin * 100 + beyond
  expected = Degrees.units(angle * 100 + side * off_by)
  found = difference_at(topic, words, expected) else panic("the answer is clear")
  expect (found.reported, found.margin, found.off_by.units) == (angle, margin, off_by)
  expect found.is_within_margin == (beyond == 0)
}

// The planet's angles are in hundredths of a degree.
fn planet_beside(answers: [Str], azimuth: Int, altitude: Int) -> PlanetFit {
  positions = staying_at(Degrees.units(azimuth), Degrees.units(altitude))
  planet = Planet { name: "Mercury", positions }
  table = Sky { ..sample_sky(), planets: [planet] }
  found = compare(latest(interview_of(answers), table), table) else panic("it has a time")
  found.planets[0]
}

test "a planet is a possible confusion up to the edge of each margin, and from 1° below" {
  (azimuth, is_in_direction) = each((33_699, false), (33_700, true), (2_300, true), (2_301, false))
  (altitude, is_at_height) = each((-101, false), (-100, true), (300, true), (301, false))
  expect planet_beside(["6:20", "north", "on the horizon"], azimuth, altitude).is_possible_confusion
    == (is_in_direction and is_at_height)
}

test "a planet is closer than the moon only if its two angles together are" {
  // The moon is 8° from west, and at the height that's given.
  (azimuth, altitude, is_closer) =
    each((27_500, 899, true), (27_500, 900, false), (27_000, 1_401, false))
  expect planet_beside(["6:20", "west", "3 fingers"], azimuth, altitude).is_closer_than_moon
    == is_closer
}
