import ../comparison
import ../flags
import ../samples { account_with, sample_sky }
import ./splitting

test "a tilt is understood as the way that the bright edge faced" {
  (answer, degrees) = each(
    ("five o'clock", 150),
    ("12", 0),
    ("4 or 5 o'clock", 120),
    ("bright at the bottom right", 135),
    ("horns pointing up and to the left", 135),
    ("the tips were at 11 o'clock", 150),
    ("dark side on top", 180),
    ("like a smile", 180),
    ("a backwards C", 90),
    ("like the letter C", 270),
  )
  expect read_tilt(answer).best()?.value == degrees
}

test "something with no shape is a point of light" {
  expect read_tilt(each("just a dot", "a point of light", "it had no shape")).best()?.scale
    == :point_of_light
}

test "a tilt that could mean something else isn't guessed at" {
  expect read_tilt(
    each("thin", "tilted left", "13 o'clock", "45 degrees", "an upside down U", "horns at 2 and 8")
  ).clarity == :vague
}

test "a tilt can conflict with itself" {
  expect read_tilt(each("bright side down, horns down", "a smile, or a dot", "left, right")).clarity
    == :conflicting
}

const vocabulary: List<Str> =
  "0 5 12 oclock horns up left and the a point c backwards ,".words().list()

test "any run of these words gives angles that are in range" (picks: List<u8>) {
  answer = picks.map(pick => vocabulary[Int(pick) % vocabulary.size]).join(" ")
  expect read_tilt(answer).estimates.all(estimate => 0 <= estimate.value < 360)
}

test "whatever else is said, a crescent is never a point of light" {
  crescent = each("a crescent", "Crescents", "a thin sliver", "the hilal", "the moon")
  point = each("a dot", "a speck", "a bright star", "a pinpoint", "a point of light", "no shape")
  link = each(" ", ", ", " and ", " or ", " with ", " like ", " near ", ", it was just ")
  expect read_tilt(point).best()?.scale == :point_of_light
  expect read_tilt(each("{crescent}{link}{point}", "{point}{link}{crescent}")).clarity == :vague
}

test "words that are harmless together don't make a tilt apart" {
  expect read_tilt(each("I looked up", "a crescent pointing up", "I didn't notice a dot")).clarity
    == :vague
}

test "words about how it looked aren't a tilt" {
  expect read_tilt(each("a crescent, a very thin one", "a thin crescent up in the sky")).clarity
    == :vague
}

test "where the two horns were isn't where the bright edge faced" {
  answer = each("horns at 2 o'clock and 8 o'clock", "tips at the top and bottom")
  expect read_tilt(answer).clarity != :clear
}

expect read_tilt("like a U on its side").clarity == :vague

test "two places for the hollow side are never a clear tilt" {
  (first, second) = (each(1..=12), each(1..=12))
  pairs = [("{first} o'clock", "{second} o'clock"), ("the top", "the bottom"), ("left", "right")]
  for part in hollow_side {
    for (one, other) in pairs {
      for link in [" and ", " or ", " to ", ", ", " and maybe at ", ", or I think "] {
        answer = "{part} at {one}{link}{other}"
        expect (answer, read_tilt(answer).best()) == (answer, none)
      }
    }
  }
}

test "a likeness that has been turned is never clear" {
  shape = each("smile", "boat", "bowl", "cup", "U", "frown", "arch", "C", "backwards C")
  turn = each("on its side", "to the side", "on one side", "on edge", "facing left", "facing down")
  for answer in ["a {shape} {turn}", "a bright {shape}, it was {turn}", "{turn}, like a {shape}"] {
    expect (answer, read_tilt(answer).best()) == (answer, none)
  }
}

test "the bright side may be named beside the hollow one, or beside a likeness" {
  expect read_tilt(
    each(
      "horns up, bright side down",
      "dark at the top, lit at the bottom",
      "horns pointing up, like a smile",
      "a smile, the bright edge was facing down",
      "a U with the tips facing up",
      "a boat, lit on the lower side",
    )
  ).best()?.value == 180
}

test "the way that the bright side points is where the bright edge is" {
  (words, degrees) = each(
    ("the bright edge points to 5 o'clock", 150),
    ("bright side points down", 180),
    ("the bright side points to the right", 90),
    ("the points were up", 180),
    ("horns up", 180),
  )
  best = account_with(:tilt, [words]).answers[3].reading.best()
  expect best?.scale == :bright_edge and best?.value == degrees
}

test "points that could be the horns or the bright edge are followed up" {
  given = account_with(:tilt, [each("points down", "it points down", "the curve points down")])
  expect given.answers[3].reading.clarity == :vague and given.next_question()?.topic == :tilt
}

test "a tilt that was stored the wrong way round stays so, and the same words now are right" {
  var given = account_with(:tilt, ["bright side up"])
  given.answers[3].words = "bright side points down"
  expect comparison.latest(given, sample_sky()).tilt?.value == 0
    and flags.of(given, sample_sky()) == []
  given.correct(:tilt, "bright side points down", Moment.epoch())
  expect given.answers[3..].map(answer => answer.reading.best()?.value) == [some(0), some(180)]
}

const places: List<Str> = [
  "down",
  "up",
  "to the right",
  "towards the lower left",
  "at 5 o'clock",
  "straight down",
]

// "Side points" is left out, since "side points pointed down" is about the horns.
fn any_wording() -> List<Text> {
  listed = (harmless + phrases.always_harmless).filter(run => not run.has("points"))
  listed.map(run => run.join(" ")) + ["", ",", "-", "=", "horns up,"]
}

test "whatever comes before it, a clear points is the verb pointed, unless it has to be the horns" {
  (before, place) = (each(any_wording()), each(places))
  for opening in ["", "the bright ", "a thin crescent, its "] {
    answer = "{opening}{before} points {place}"
    is_noun = splitting.words_of("{opening}{before}").last() is some("the" | "its" | "with" | "had")
    meant = "{opening}{before} {if is_noun { "horns" } else { "pointed" }} {place}"
    expect (answer, read_tilt(answer).best()) == (answer, read_tilt(meant).best())
  }
}

test "points that were, or face, somewhere are the horns" {
  (before, place) = (each("", "the", "a crescent,", "thin", "the edge"), each(places))
  verb = each("were", "were pointing", "pointing", "pointed", "facing", "faced")
  horns = read_tilt("horns {place}")
  expect horns.clarity == :clear and read_tilt("{before} points {verb} {place}") == horns
}
