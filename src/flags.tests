// Which flags an account gets. language/late_times.tests tries the many ways of wording a late
// time.
import json
import ./language/late_times { is_flagged_late }
import ./samples {
  account_up_to, account_with, interpret, interview_of, plain_account, sample_sky, sample_table,
  urdu_account,
}
import ./sky { ClockTime, Degrees, Planet, Position }

fn row(time: Str, azimuth: Degrees, altitude: Degrees) -> Position {
  Position { time: ClockTime.read(time) else panic("it's a time"), azimuth, altitude }
}

fn with_mercury(last_altitude: Degrees) -> Sky {
  positions: sky.Track = [row("17:30", 265, 4), row("18:10", 270, last_altitude)]
  var table = sample_sky()
  table.planets.push(Planet { name: "Mercury", positions })
  table
}

fn interpreted_as(given: Interview, meant: [(Int, Str)]) -> List<Flag> {
  var history = History {}
  for (number, words) in meant { interpret(edit history, given, number, copy words) }
  with_meanings(given, history, sample_sky())
}

// A plain account, but for a slip on one topic that's retyped with the plain answer.
fn with_slip(topic: Topic, slip: Str) -> Interview {
  var given = account_up_to(topic, [slip])
  given.retype(topic, plain_account[Int(topic)], Moment.epoch())
  for words in plain_account[Int(topic) + 1..] {
    given.answer(given.question_number(), words, Moment.epoch())
  }

  given
}

test "flags are listed in one order, with or without a meaning" {
  var given = interview_of(["7:10 pm, from the roof", "6:20 pm", "southeast"])
  given.retype(:direction, "southwest", Moment.epoch())
  given.answer(given.question_number(), "three fists", Moment.epoch())
  expect of(given, sample_sky())
    == [:after_moonset, :unchecked_time, :possible_planet, :incomplete, :has_slip]
  expect interpreted_as(given, [(1, "6:40 pm")])
    == [:after_moonset, :possible_planet, :changed_answer, :incomplete, :interpreted, :has_slip]
  expect of(interview_of(["dusk"]), none) == [:no_table, :unchecked_time, :incomplete]
}

// ---- After moonset

test "a sighting is flagged from the minute after moonset" {
  expect of(account_with(:time, [each("6:20", "6:50", "50 minutes after sunset")]), sample_sky())
    == []
  expect of(
    account_with(:time, [each("6:51", "51 minutes after sunset", "6:45 or 6:55")]),
    sample_sky(),
  ) == [:after_moonset]
}

test "a sighting long after the table's last row is flagged" {
  late = account_with(:time, [each("11pm", "12:10 am", "6:20 am", "999 hours after sunset")])
  expect of(late, sample_sky()) == [:after_moonset, :outside_table]
}

test "no correction takes the moonset flag away, and one can bring it" {
  (first, second) = each(("6:55", "6:48"), ("6:48", "6:55"))
  var given = account_with(:time, [first])
  given.correct(:time, second, Moment.epoch())
  expect of(given, sample_sky()) == [:after_moonset]
}

test "a late time in an unclear answer is flagged" {
  flags = of(interview_of([each("6:20 or 7:20", "after 7pm"), "6:20"]), sample_sky())
  expect flags.has(:after_moonset) and flags.has(:unchecked_time)
}

test "a moonset may come before sunset, or after midnight" {
  (moonset, time, is_late) = each(
    ("17:40", "6:05", true),
    ("11:30", "6:05", true),
    ("24:40", "11:50 pm", false),
    ("24:40", "12:40 am", false),
    ("24:40", "12:41 am", true),
  )
  table = json.decode<Sky>(sample_table.replace("18:50", moonset))
  expect of(account_with(:time, [time]), table).has(:after_moonset) == is_late
}

test "a late time is flagged though it's given with the direction" {
  given = account_up_to(:direction, ["west, and it was really 7:15"])
  expect of(given, sample_sky()).has(:after_moonset)
}

// ---- An unchecked time

test "an account that can't be checked against moonset says so" {
  expect of(account_with(:time, ["6:20"]), none) == [:no_table]
  expect of(account_with(:time, ["I don't know"]), sample_sky()) == [:unchecked_time]
  expect of(interview_of(["سات بجے", "6:20", "west"]), sample_sky())
    == [:unchecked_time, :incomplete]
}

test "a time with a stray word is followed up and left unchecked, and flagged if it's late" {
  (words, is_late) = each(
    ("We went up at sunset and saw it at isha", false),
    ("7:10 pm, from the roof of the madrasa", true),
  )
  given = interview_of([words])
  expect given.next_question()?.cause == :vague
  expect of(given, sample_sky()).has(:unchecked_time)
  expect of(given, sample_sky()).has(:after_moonset) == is_late
}

test "a hesitant time gets the sky beside it, once its follow-up is answered" {
  hesitant = "I don't know exactly, just after maghrib"
  given = account_with(:time, [hesitant, "20 minutes after sunset"])
  seen = comparison.latest(given, sample_sky())
  expect comparison.compare(seen, sample_sky())?.time.minute == 18 * 60 + 20
  expect of(given, sample_sky()) == [:unchecked_time]
}

test "a direction with what may be a late time in it stays unchecked after its follow-up" {
  given = account_with(:direction, [each("west, at seven fifteen", "west, at 7 o'clock"), "west"])
  expect of(given, sample_sky()) == [:unchecked_time]

  // It's judged by the latest table.
  expect of(given, Sky { ..sample_sky(), moonset: ClockTime { minute: 19 * 60 + 15 } }) == []
  expect of(given, none) == [:no_table]
}

test "a late time on another topic isn't also unchecked, though another answer may be" {
  late = "west, and it was really 7:15"
  expect of(account_with(:direction, [late, "west"]), sample_sky()) == [:after_moonset]
  expect of(account_with(:direction, [late, "west, at seven fifteen", "west"]), sample_sky())
    == [:after_moonset, :unchecked_time]
}

test "an angle raises no flag if it's clear, or wouldn't be a late time" {
  given = each(
    account_with(:direction, ["west, at 6 o'clock", "west"]),
    account_with(:height, ["two or three fingers", "three fingers"]),
    account_with(:tilt, ["bright edge at 7 o'clock"]),
  )
  expect of(given, sample_sky()) == []
}

const times_or_angles: List<Str> = """
  west, fingers, a smile, at, not, not sure, 6, 7, seven, fifteen, 7.15, 7:30, 1915, o'clock, pm, to,
  past, or, 55 minutes, after sunset, degrees, ;
  """.split(',')
  .list()

type Picks = List<u8> where 1 <= it.size <= 6

test "an answer on another topic is unchecked exactly if it's unclear, and late only as the time" (
  picks: Picks,
) {
  words = picks.map(pick => times_or_angles[Int(pick) % times_or_angles.size]).join(" ")
  for topic in Topic.all[1..] {
    var given = account_up_to(topic, [words[..]])
    is_unchecked = given.answers[Int(topic)].reading.clarity != :clear
      and is_flagged_late(:time, words)
      and not is_flagged_late(topic, words)
    given.correct(topic, plain_account[Int(topic)], Moment.epoch())
    expect (words, of(given, sample_sky()).has(:unchecked_time)) == (words, is_unchecked)
  }
}

// ---- Planets and points of light

test "an account that first fitted a planet stays flagged once it's moved onto the moon" {
  var given = interview_of(["6:20", "southwest", "three fists", "a dot"])
  expect of(given, sample_sky()) == [:possible_planet, :point_of_light]
  for _ in 0..2 { given.correct(:height, "3 fingers", Moment.epoch()) }
  expect of(given, sample_sky()) == [:possible_planet, :point_of_light, :changed_answer]
}

test "a planet is flagged if it fits the first account or the latest, and not one in between" {
  (on_venus, on_moon) = ("three fists", "3 fingers")
  heights =
    each([on_venus, on_moon, on_moon], [on_moon, on_venus, on_moon], [on_moon, on_moon, on_venus])
  var given = interview_of(["6:20", "southwest", heights[0]])
  for height in heights[1..] { given.correct(:height, height, Moment.epoch()) }
  expect of(given, sample_sky()).has(:possible_planet) == (heights[1] == on_moon)
}

test "a planet whose rows end too soon doesn't look ruled out" {
  venus = Planet { name: "Venus", positions: [row("18:00", 225, 34), row("18:15", 227, 31)] }
  table = Sky { ..sample_sky(), planets: [venus] }
  at_venus = ["southwest", "three fists", "like a smile"]
  given = interview_of(["6:20 pm"] + at_venus)
  expect of(given, table) == [:unchecked_planet]
  expect comparison.compare(comparison.latest(given, table), table) is some(found)
    and found.planets[0].fit is none
  expect of(interview_of(["6:15 pm"] + at_venus), table) == [:possible_planet]
  expect of(given, sample_sky()) == [:possible_planet]
}

test "a planet is excused only if its nearest row is more than 1° below the horizon" {
  var given = account_with(:time, ["6:20 pm"])
  expect of(given, with_mercury(-1.01)) == []
  expect of(given, with_mercury(-1)) == [:unchecked_planet]
  given.correct(:time, "6:10 pm", Moment.epoch())
  expect of(given, with_mercury(-1)) == [:unchecked_planet]
}

test "a time before a planet's rows is judged by the first, however early it is" {
  (altitude, is_unchecked) = each((Degrees.units(-101), false), (Degrees.units(-100), true))
  mars = Planet { name: "Mars", positions: [row("18:30", 90, altitude), row("19:30", 95, 11)] }
  given = account_with(:time, [each("6:29 pm", "999 hours before sunset")])
  expect of(given, Sky { ..sample_sky(), planets: [mars] }).has(:unchecked_planet) == is_unchecked
}

test "a correction can move an account beyond a planet's rows" {
  var given = interview_of(["6:10 pm", "west", "three fists", "like a smile"])
  expect of(given, with_mercury(0)) == []
  given.correct(:time, "6:11 pm", Moment.epoch())
  expect of(given, with_mercury(0)) == [:unchecked_planet]
}

expect of(account_with(:time, ["I don't know"]), with_mercury(0)) == [:unchecked_time]

test "a crescent is never flagged as a point of light, and a dot is" {
  tilt = each("a thin crescent near a star", "a thin crescent and a star")
  expect of(account_with(:tilt, [tilt]), sample_sky()) == [:incomplete]
  expect of(account_with(:tilt, ["just a bright dot"]), sample_sky()) == [:point_of_light]
}

// ---- Changed and inconsistent answers

test "a change that only the table shows is flagged, and isn't asked about" {
  var given = account_with(:time, ["6:45"])
  given.correct(:time, "10 minutes after sunset", Moment.epoch())
  expect of(given, sample_sky()) == [:changed_answer]
}

test "a clock time that's over ten minutes from the same answer's time after sunset is flagged" {
  (clock, is_flagged) = each(("6:45", true), ("6:21", true), ("6:20", false))
  words = "{clock}, 10 minutes after sunset"
  expect interview_of([words]).next_question()?.topic == :direction
  given = account_with(:time, [words])
  expect given.answers[0].reading.clarity == :clear
  expect of(given, sample_sky()) == if is_flagged { [:inconsistent_answer] } else { [] }
  expect of(given, none) == [:no_table]
}

test "a corrected table can clear an inconsistent answer, and a corrected answer can't" {
  var given = account_with(:time, ["6:45, 10 minutes after sunset"])
  given.correct(:time, "6:45 pm", Moment.epoch())
  expect of(given, sample_sky()) == [:inconsistent_answer]
  expect of(given, Sky { ..sample_sky(), sunset: ClockTime { minute: 18 * 60 + 35 } }) == []
}

test "a compass point that isn't where the sun set is flagged, and isn't followed up" {
  east = account_with(:direction, ["east, where the sun set"])
  expect east.answers[1].reading.clarity == :clear and east.answers[2].topic == :height
  expect of(east, sample_sky()) == [:inconsistent_answer]
  expect of(account_with(:direction, ["west, where the sun set"]), sample_sky()) == []
}

type Heading = Int where 0 <= it < 360

test "a compass point is inconsistent beyond its margin, wherever the sun set" (sunset: Heading) {
  table = Sky { ..sample_sky(), sunset_azimuth: Degrees.units(sunset * 100) }
  for (point, bearing) in [("north", 0), ("east", 90), ("west", 270), ("northwest", 315)] {
    for (place, turn) in [("where the sun set", 0), ("two fists left of the sunset", -20)] {
      is_near = any off in -23..=23 { (bearing + off - sunset - turn) % 360 == 0 }
      for words in ["{point}, {place}", "{place}, {point}"] {
        expect (words, of(account_with(:direction, [words]), table).has(:inconsistent_answer))
          == (words, not is_near)
      }
    }
  }
}

// ---- Interpretations

test "the time stays unchecked until every answer behind that has a meaning" {
  given = interview_of(urdu_account[..3] + ["west, at seven fifteen"] + plain_account[1..])
  meant: List<(Int, Str)> = [(1, "6:20"), (2, "6:20"), (3, "6:20"), (4, "west")]
  expect interpreted_as(given, meant) == [:interpreted]
  left_out = each(1..=4)
  expect interpreted_as(given, meant.filter(pair => pair.0 != left_out))
    == [:unchecked_time, :interpreted]
}

expect interpreted_as(interview_of(["6-20 pm"] + plain_account), [(1, "6:20 pm")]) == [:interpreted]

test "a meaning raises what the same words would as that answer" {
  (number, words, flag) = each(
    (1, "6:51", Flag.after_moonset),
    (1, "5:50 pm", Flag.outside_table),
    (1, "6:45, 10 minutes after sunset", Flag.inconsistent_answer),
    (3, "east", Flag.changed_answer),
    (6, "a dot", Flag.point_of_light),
  )
  given = interview_of(["dusk", "6:45", "there", "west", "3 fingers", "nice", "5 o'clock"])
  expect not of(given, sample_sky()).has(flag)
  expect interpreted_as(given, [(number, words)]).has(flag)
}

test "no meaning takes away the moonset flag of the witness's own words, on any topic" {
  on_the_roof = interview_of(["7:10 pm, from the roof"] + plain_account)
  expect interpreted_as(on_the_roof, [(1, "6:20 pm")]) == [:after_moonset, :interpreted]
  expect interpreted_as(account_with(:direction, ["west, and it was really 7:15", "west"]), [
    (2, "west"),
  ]) == [:after_moonset, :interpreted]
}

test "a meaning neither opens a question nor closes one" {
  given = interview_of(["dusk"] + plain_account)
  expect interpreted_as(given, [(1, "6:45")]) == [:changed_answer, :interpreted]
  expect interpreted_as(account_with(:tilt, ["nice"]), [(4, "a smile")])
    == [:incomplete, :interpreted]
}

test "once every meaning is withdrawn, the flags are those of the witness's own words" {
  (given, table) = (interview_of(urdu_account[..5]), each(some(sample_sky()), none))
  var history = History {}
  interpret(edit history, given, 1, "7:15 pm")
  interpret(edit history, given, 1, none)
  expect with_meanings(given, history, table) == of(given, table)
}

// ---- Slips

test "a slip brings none of the flags that its words would as an ordinary first answer" {
  (topic, slip, flag) = each(
    (Topic.time, "6:02 pm", Flag.changed_answer),
    (Topic.time, "5:20 pm", Flag.outside_table),
    (Topic.time, "5:20 pm", Flag.unchecked_planet),
    (Topic.time, "6:45, 10 minutes after sunset", Flag.inconsistent_answer),
    (Topic.time, "I don't know", Flag.unchecked_time),
    (Topic.tilt, "just a dot", Flag.point_of_light),
  )
  var given = with_slip(topic, slip)
  expect of(given, sample_sky()) == [:has_slip] and of(given, none) == [:no_table, :has_slip]
  given.answers[Int(topic) + 1].mends_slip = false
  expect of(given, sample_sky()).has(flag)
}

test "a late slip stays late, on any topic and whatever it's taken to mean" {
  expect of(with_slip(each(Topic.all), "7:20 pm"), sample_sky()) == [:after_moonset, :has_slip]
  expect interpreted_as(with_slip(:time, "7:10 pm, from the roof"), [(1, "6:20")])
    == [:after_moonset, :interpreted, :has_slip]
}

test "a slip that may hide a late time is unchecked until it's interpreted" {
  (topic, slip) = each(
    (Topic.time, "715pm"),
    (Topic.time, "6:2p pm"),
    (Topic.time, "not sure, midnight"),
    (Topic.time, "6:10 or 6:40 or midnight"),
    (Topic.direction, "west, at seven fifteen"),
  )
  given = with_slip(topic, slip)
  expect of(given, sample_sky()) == [:unchecked_time, :has_slip]
  expect interpreted_as(given, [(Int(topic) + 1, plain_account[Int(topic)])])
    == [:interpreted, :has_slip]
}

test "unknown words that an earlier version took for I don't know stay unchecked as a slip" {
  var given = with_slip(:time, "I don't know")
  given.answers[0].words = "not sure, midnight"
  expect of(given, sample_sky()) == [:unchecked_time, :has_slip]
}

test "a slip's meaning is passed over, unless it's late" {
  (topic, meaning) = each(
    (Topic.time, "5:20 pm"),
    (Topic.direction, "east, where the sun set"),
    (Topic.tilt, "a dot"),
  )
  expect interpreted_as(with_slip(topic, "wset"), [(Int(topic) + 1, meaning)])
    == [:interpreted, :has_slip]
  expect interpreted_as(with_slip(:time, "715pm"), [(1, "7:15 pm")])
    == [:after_moonset, :interpreted, :has_slip]
}

// None of these is late, or is a time in unknown words.
table sayings(topic: Topic) -> List<Str> {
  :time      => ["6:20", "6:02", "5:20 pm", "6:45, 10 minutes after sunset", "I don't know"]
  :direction => ["west", "southwest", "wset", "east, where the sun set", "west or east"]
  :height    => ["3 fingers", "three fists", "low", "not sure, quite low", "I don't know"]
  :tilt      => ["5 o'clock", "a dot", "a smile", "nice", "not sure, tilted"]
}

// It answers the open question if it has no topic to correct.
data Step { corrects: Topic?, pick: u8, slip_pick: u8? }

type Steps = List<Step> where it.size <= 16

fn say(edit given: Interview, step: Step, topic: Topic, pick: u8) {
  words = sayings(topic)[pick % 5]
  if step.corrects is none {
    given.answer(given.question_number(), words, Moment.epoch())
  } else {
    given.correct(topic, words, Moment.epoch())
  }
}

test "an account with slips is asked, compared and flagged like one that was typed right" (
  steps: Steps,
) {
  var slipped = Interview {}, right = Interview {}, used = Set<Topic>()
  table = sample_sky()
  for step in steps {
    topic = step.corrects else right.next_question()?.topic else continue
    earlier = slipped.about(topic)
    has_room = not earlier.is_empty() and earlier.count(answer => answer.asked is none) <= 8
    if step.corrects is not none and not has_room { continue }

    say(edit right, step, topic, step.pick)
    if step.slip_pick is some(pick) and not used.has(topic) {
      say(edit slipped, step, topic, pick)
      slipped.retype(topic, sayings(topic)[step.pick % 5], Moment.epoch())
      used.add(topic)
    } else {
      say(edit slipped, step, topic, step.pick)
    }

    expect slipped.next_question() == right.next_question()
    expect comparison.earliest(slipped, table) == comparison.earliest(right, table)
    expect comparison.latest(slipped, table) == comparison.latest(right, table)
    expect of(slipped, table) == of(right, table) + List.filled(min(used.size, 1), Flag.has_slip)
  }
}
