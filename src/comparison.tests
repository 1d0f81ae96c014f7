import ./samples { interview_of, sample_sky }

fn compared(answers: [Str]) -> Comparison {
  compare(latest(interview_of(answers), sample_sky()), sample_sky()) else panic("it has a time")
}

test "an account is set beside the moon at the time that it gives" {
  found = compared([
    each("6:20", "20 minutes after sunset"),
    "a fist left of the sunset",
    "four fists",
    "5",
  ])
  expect "{found.time}" == "18:20"
  moon = found.moon else panic("the table covers it")
  expect moon.direction
    == Difference { reported: 260, expected: 262, off_by: 2, margin: 5, is_within_margin: true }
  expect moon.height
    == Difference { reported: 40, expected: 6, off_by: 34, margin: 13, is_within_margin: false }
  expect moon.tilt
    == Difference { reported: 150, expected: 152, off_by: 2, margin: 30, is_within_margin: true }
}

test "a direction is off by the short way round" {
  expect compared(["6:20", "north"]).moon?.direction?.off_by == 98
}

test "a planet is a possible confusion where the account fits it" {
  venus = compared(["6:20", "southwest", "three fists", "a smile"]).planets[0]
  expect venus.is_possible_confusion and venus.is_closer_than_moon

  unlike = compared(each(["6:20", "west", "three fists"], ["6:20", "southwest", "3 fingers"]))
  expect not unlike.planets[0].is_possible_confusion
  expect not compared(["6:20", "west", "3 fingers"]).planets[0].is_closer_than_moon
}

test "not knowing where it was doesn't rule a planet out" {
  expect compared(["6:20", "no idea", "no idea"]).planets[0].is_possible_confusion
}

test "a planet is compared after the moon's rows end, until it sets" {
  late = compared(["8:30", "southwest", "two fingers"])
  expect late.moon is none and late.planets[0].is_possible_confusion
  expect not compared(["9:00", "southwest", "on the horizon"]).planets[0].is_possible_confusion
  expect compared(["9:30"]).planets[0].fit is none
}

test "the first and the latest answers are described apart" {
  var given = interview_of(["dusk", "6:20", "east"])
  given.correct(:direction, "west", Moment.epoch())
  given.correct(:time, "I can't remember", Moment.epoch())
  (first, last) = (earliest(given, none), latest(given, none))
  expect (first.time?.value, first.direction?.value) == (1100, 90)
  expect last.time is none and last.direction?.value == 270
  expect compare(last, sample_sky()) is none
}
