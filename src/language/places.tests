fn direction(answer: Str) -> Text {
  read_direction(answer).best()?.in_words() else "not understood"
}

test "a direction is understood from the compass" {
  expect direction(each("west", "Due W.", "in the western sky", "270", "about 270°"))
    == "bearing 270°"
  expect direction(
    each("west-south-west", "WSW", "W.S.W. I think", "west southwest", "a bit south of west")
  ) == "bearing 248°"
  expect direction(each("north east", "northeast")) == "bearing 45°"
  expect direction("west of north") == "bearing 338°"
  expect direction("west, 262 degrees by my phone") == "bearing 262°"
}

test "a direction is understood from where the sun set" {
  expect direction(each("a fist to the left of where the sun went down", "10° left of the sunset"))
    == "10° left of where the sun set"
  expect direction("west, three fingers right of the sun") == "6° right of where the sun set"
  expect direction("where the sun set") == "0° right of where the sun set"
}

test "a direction that could mean something else isn't guessed at" {
  expect read_direction(
    each(
      "over there",
      "above the minaret",
      "a little left of where the sun set",
      "not west",
      "400 degrees",
      "a fist left of the mosque",
      "opposite where the sun set",
      "20 degrees left",
      "we saw it",
      "a little north",
      "east of west",
      "2, maybe 3 fists left of the sunset",
      "1/2 fist right of the sunset",
    )
  ).clarity == :vague
  expect read_direction(each("west, or was it east", "west, 90 degrees")).clarity == :conflicting
}

test "a height is understood from a hand at arm's length" {
  (answer, degrees) = each(
    ("three fingers", 6),
    ("a fist and a half above the horizon", 15),
    ("half a fist", 5),
    ("a fist and two fingers up", 14),
    ("a hand's width at arm's length", 10),
    ("7.5°", 8),
    ("a fist (10 degrees)", 10),
    ("a couple of fingers over the sea", 4),
    ("on the horizon", 0),
    ("directly overhead", 90),
    ("Above the horizon by 2 fists", 20),
  )
  expect read_height(answer).best()?.value == degrees
}

test "a height that could mean something else isn't guessed at" {
  expect read_height(
    each(
      "low",
      "quite high up",
      "two fingers above the roof",
      "less than a fist",
      "-5 degrees",
      "12 fists",
      "a few fingers",
      "3 metres",
      "one or three fists",
      "1/2 fist",
    )
  ).clarity == :vague
  expect read_height("two fingers, or maybe three fists").clarity == :conflicting
}

const vocabulary: List<Str> = """
  0 2 360 999 0.5 a half and of the to left sunset where above horizon fist fingers degrees west n ,
  """.words()
  .list()

test "any run of these words gives angles that are in range" (picks: List<u8>) {
  answer = picks.map(pick => vocabulary[Int(pick) % vocabulary.size]).join(" ")
  expect read_direction(answer).estimates.all(estimate => -180 <= estimate.value < 360)
  expect read_height(answer).estimates.all(estimate => 0 <= estimate.value <= 90)
}

test "a hand span is a span" {
  expect read_height(each("a hand span", "a hand-span above the horizon")).best()?.in_words()
    == "20° above the horizon"
}

test "every measure has the size that the notes give it, however it's written" {
  (unit, size) = each(
    ("finger", 2),
    ("fist", 10),
    ("hand", 10),
    ("hand's width", 10),
    ("span", 20),
    ("handspan", 20),
    ("hand span", 20),
    ("hand-span", 20),
    ("hand's span", 20),
  )
  (measure, degrees) = each(
    ("a {unit}", size),
    ("half a {unit}", size / 2),
    ("two {unit}s", 2 * size),
    ("one and a half {unit}s", 3 * size / 2),
  )
  expect read_height(each(measure, "{measure} above the horizon")).best()?.value == degrees
  expect read_direction("{measure} left of the sunset").best()?.value == -degrees
}

test "only a compass point that's spelled out takes an ending" {
  ending = each("ward", "wards", "erly", "ern")
  expect direction("south{ending}") == "bearing 180°"
  expect direction("southwest{ending}") == "bearing 225°"
  made_up = "{each(compass_points)}{ending}"
  expect read_direction(each(made_up, "{made_up} west")).clarity == :vague
}

test "a height that's said twice isn't added up" {
  expect read_height(each("3 fingers (5°)", "3 fingers - 5 degrees")).best()?.value is some(5 | 6)
}

test "two measures with a sign between them are never added up" {
  (first, size) = each(("a span", 20), ("two fists", 20), ("a hand", 10), ("3 fingers", 6))
  (second, other) = each(("5 degrees", 5), ("5°", 5), ("a finger", 2), ("two fingers", 4))
  for sign in ",.;:!?/…،()-‐‑–—−~≈@".chars {
    for between in [" {sign} ", "{sign} ", "{sign}"] {
      answer = "{first}{between}{second}"
      expect (answer, read_height(answer).estimates.map(found => found.value))
        == (answer, List.filled_by(2, at => [size, other][at]))
      expect read_direction("{answer} left of the sunset").estimates
        .all(found => found.value.abs() == size or found.value.abs() == other)
    }
  }
}

expect read_direction("about 10 degrees above where the sun set").clarity == :vague

type Distance = Int where 1 <= it <= 180

test "a number that may be a distance from the sunset is never a clear bearing" (number: Distance) {
  for unit in ["", "°", " degrees"] {
    for place in [
      "above the sunset",
      "over where the sun went down",
      "towards the sunset",
      "25 degrees left of the sunset",
      "three fists right of the sun",
    ] {
      for link in [" ", ", ", " or ", " to ", ", maybe "] {
        for answer in ["{number}{unit}{link}{place}", "{place}{link}{number}{unit}"] {
          expect (answer, read_direction(answer).best()?.scale) != (answer, some(Scale.compass))
        }
      }
    }
  }
}

test "a bearing that's too large for a distance is clear beside the sunset" {
  bearing = each(181..360)
  expect direction("{bearing}°, where the sun set") == "bearing {bearing}°"
}

test "a letter of another word isn't a compass point" {
  expect read_direction(each("n/a", "N.A.")).clarity == :vague
  expect direction("it‘s west") == "bearing 270°"
}

test "an abbreviation is a direction only if all its letters spell one" {
  (first, second) = (Char(u8(each(97..=122))), Char(u8(each(97..=122))))
  for answer in [
    "{first}/{second}",
    "{first} / {second}",
    "{first}.{second}.",
    "{first}. {second}.",
  ] {
    expect (answer, read_direction(answer).best())
      == (answer, read_direction("{first}{second}").best())
  }
}

test "no apostrophe leaves a letter by itself" {
  (start, end) = each(("it", "s"), ("I", "d"), ("I", "m"))
  expect direction("{start}{each("'", "’", "‘")}{end} west") == "bearing 270°"
}
