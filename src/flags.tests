import json
import ./samples {
  account_up_to, account_with, interpret, interview_of, plain_account, sample_sky, sample_table,
  urdu_account,
}
import ./sky { ClockTime, Degrees, Planet, Position }

test "a sighting is flagged from the minute after moonset" {
  expect of(account_with(:time, [each("6:20", "6:50", "50 minutes after sunset")]), sample_sky())
    == []
  expect of(
    account_with(:time, [each("6:51", "51 minutes after sunset", "6:45 or 6:55")]),
    sample_sky(),
  ) == [:after_moonset]
}

test "a late hour is flagged whatever harmless words come after it" {
  late =
    account_with(:time, [each("about 7", "about 7 I think", "around 7 this evening", "at 7 sharp")])
  expect of(late, sample_sky()) == [:after_moonset]
  expect of(interview_of(["at 7 from the roof"]), sample_sky()).has(:after_moonset)
}

test "a late time is flagged though harmless words interrupt it" {
  late =
    each("an hour or so after sunset", "55 minutes, I think, after sunset", "five to, um, seven")
  expect of(interview_of([late]), sample_sky()).has(:after_moonset)
  expect not of(interview_of(["20 or so after sunset"]), sample_sky()).has(:after_moonset)
}

test "a sighting long after the table's last row is flagged" {
  late = account_with(:time, [each("11pm", "12:10 am", "6:20 am", "999 hours after sunset")])
  expect of(late, sample_sky()) == [:after_moonset, :outside_table]
}

test "no correction takes the moonset flag away, and one can bring it" {
  (first, second) = each(("6:55", "6:48"), ("6:48", "6:55"))
  var given = account_with(:time, [first])
  given.correct(:time, second, Moment.epoch())
  expect of(given, sample_sky()) == [:after_moonset]
}

test "a late time in an unclear answer is flagged" {
  flags = of(interview_of([each("6:20 or 7:20", "after 7pm"), "6:20"]), sample_sky())
  expect flags.has(:after_moonset) and flags.has(:unchecked_time)
}

test "an account that can't be checked against moonset says so" {
  expect of(account_with(:time, ["6:20"]), none) == [:no_table]
  expect of(account_with(:time, ["I don't know"]), sample_sky()) == [:unchecked_time]
  expect of(interview_of(["سات بجے", "6:20", "west"]), sample_sky())
    == [:unchecked_time, :incomplete]
}

test "a moonset may come before sunset, or after midnight" {
  (moonset, time, is_late) = each(
    ("17:40", "6:05", true),
    ("11:30", "6:05", true),
    ("24:40", "11:50 pm", false),
    ("24:40", "12:40 am", false),
    ("24:40", "12:41 am", true),
  )
  table = json.decode<Sky>(sample_table.replace("18:50", moonset))
  expect of(account_with(:time, [time]), table).has(:after_moonset) == is_late
}

test "an account that first fitted a planet stays flagged once it's moved onto the moon" {
  var given = interview_of(["6:20", "southwest", "three fists", "a dot"])
  expect of(given, sample_sky()) == [:possible_planet, :point_of_light]
  for _ in 0..2 { given.correct(:height, "3 fingers", Moment.epoch()) }
  expect of(given, sample_sky()) == [:possible_planet, :point_of_light, :changed_answer]
}

test "a planet is flagged if it fits the first account or the latest, and not one in between" {
  (on_venus, on_moon) = ("three fists", "3 fingers")
  heights =
    each([on_venus, on_moon, on_moon], [on_moon, on_venus, on_moon], [on_moon, on_moon, on_venus])
  var given = interview_of(["6:20", "southwest", heights[0]])
  for height in heights[1..] { given.correct(:height, height, Moment.epoch()) }
  expect of(given, sample_sky()).has(:possible_planet) == (heights[1] == on_moon)
}

test "a change that only the table shows is flagged, and isn't asked about" {
  var given = account_with(:time, ["6:45"])
  given.correct(:time, "10 minutes after sunset", Moment.epoch())
  expect of(given, sample_sky()) == [:changed_answer]
}

test "a time with a stray word is followed up and left unchecked, and flagged if it's late" {
  (words, is_late) = each(
    ("We went up at sunset and saw it at isha", false),
    ("7:10 pm, from the roof of the madrasa", true),
  )
  given = interview_of([words])
  expect given.next_question()?.cause == :vague
  expect of(given, sample_sky()).has(:unchecked_time)
  expect of(given, sample_sky()).has(:after_moonset) == is_late
}

test "a crescent is never flagged as a point of light, and a dot is" {
  tilt = each("a thin crescent near a star", "a thin crescent and a star")
  expect of(account_with(:tilt, [tilt]), sample_sky()) == [:incomplete]
  expect of(account_with(:tilt, ["just a bright dot"]), sample_sky()) == [:point_of_light]
}

test "a range of minutes is flagged only if an end is after moonset" {
  (words, minutes, flags) = each(
    ("10 or 15 minutes after maghrib", 10, List<Flag>()),
    ("15 to 20 minutes after sunset", 15, List<Flag>()),
    ("15-20 minutes after sunset", 15, List<Flag>()),
    ("between 15 and 20 minutes after sunset", 15, List<Flag>()),
    ("45 to 55 minutes after sunset", 45, List.filled(1, Flag.after_moonset)),
  )
  given = account_with(:time, [words])
  expect given.answers[0].reading.best()?.in_words() == "{minutes} minutes after sunset"
  expect given.answers[1].topic == :direction
  expect of(given, sample_sky()) == flags
}

test "a wide range of minutes is conflicting, and isn't late for that" {
  given = interview_of(["20 to 40 minutes after sunset"])
  expect given.next_question()?.cause == :conflicting
  expect of(given, sample_sky()) == [:unchecked_time, :incomplete]
}

test "a date is never flagged as a time, and a late time beside one is" {
  (words, is_late) = each(
    ("6:20 pm on 20 March 2026", false),
    ("6:20 pm, 20/03/2026", false),
    ("7:20 pm on 20 March 2026", true),
    ("1920", true),
  )
  expect of(interview_of([words]), sample_sky()).has(:after_moonset) == is_late
}

test "a late time is flagged though it's given with the direction" {
  given = account_up_to(:direction, ["west, and it was really 7:15"])
  expect of(given, sample_sky()).has(:after_moonset)
}

fn is_flagged_late(topic: Topic, words: Str) -> Bool {
  of(account_up_to(topic, [words]), sample_sky()).has(:after_moonset)
}

type Evening = Int where 17 * 60 <= it < 23 * 60

test "a time is flagged exactly if it's late, whichever question it answers" (time: Evening) {
  (hour, minute) = (time / 60, time % 60)
  clock = "{hour - 12}:{minute.zero_pad(2)}"
  since_sunset = "{(time - 18 * 60).abs()} minutes{each("", " or so", ", I think,")} {if hour < 18 { "before" } else { "after" }} maghrib"

  // All but one of these have a number of their own for the time to be confused with.
  openings = ["6:20", "west", "3 fingers", "5 o'clock"]
  for topic in Topic.all {
    var ways: List<Text> = [
      "{clock} pm",
      "{clock} in the evening",
      sky.clock_text(time),
      "{minute} minutes past {hour - 12} pm",
      "{60 - minute} minutes to {hour - 11}",
      since_sunset,
    ]

    if minute == 0 { ways[4] = "{hour - 12}pm" }

    // A bright edge can be at 7:30.
    if topic != :tilt or minute % 30 != 0 { ways.push(clock) }
    for said in ways {
      for words in [said, "{openings[Int(topic)]}, and it was really {said}"] {
        expect (words, is_flagged_late(topic, words)) == (words, time > 18 * 60 + 50)
      }
    }
  }
}

test "an angle is never flagged as a time" {
  (number, other) = (each(1..=23), each(7, 10, 15, 20, 30))
  for measure in ["{number}", "{number}.{other}", "{number}-{other}", "{number} to {other}"] {
    for unit in ["", " degrees", " fingers", " o'clock"] {
      for topic in Topic.all[1..] { expect not is_flagged_late(topic, "about {measure}{unit}") }
    }
  }

  for position in ["7:00", "7:30", "half past eleven"] {
    expect not is_flagged_late(:tilt, "bright side at {position}")
  }
}

test "the minutes of a clock time are never flagged as an hour, or lost" {
  (words, is_late) =
    each(("six oh eight", false), ("6:15 or 20", false), ("6: 20", false), ("6:45-55", true))
  expect of(interview_of([words]), sample_sky()).has(:after_moonset) == is_late
}

test "seven oh seven is after a moonset at five past" {
  table = json.decode<Sky>(sample_table.replace("18:50", "19:05"))
  expect of(interview_of(["seven oh seven"]), table).has(:after_moonset)
}

fn row(time: Str, azimuth: Degrees, altitude: Degrees) -> Position {
  Position { time: ClockTime.read(time) else panic("it's a time"), azimuth, altitude }
}

test "a planet whose rows end too soon doesn't look ruled out" {
  venus = Planet { name: "Venus", positions: [row("18:00", 225, 34), row("18:15", 227, 31)] }
  table = Sky { ..sample_sky(), planets: [venus] }
  at_venus = ["southwest", "three fists", "like a smile"]
  given = interview_of(["6:20 pm"] + at_venus)
  expect of(given, table) == [:unchecked_planet]
  expect comparison.compare(comparison.latest(given, table), table) is some(found)
    and found.planets[0].fit is none
  expect of(interview_of(["6:15 pm"] + at_venus), table) == [:possible_planet]
  expect of(given, sample_sky()) == [:possible_planet]
}

fn with_mercury(last_altitude: Degrees) -> Sky {
  positions: sky.Track = [row("17:30", 265, 4), row("18:10", 270, last_altitude)]
  var table = sample_sky()
  table.planets.push(Planet { name: "Mercury", positions })
  table
}

test "a planet is excused only if its nearest row is more than 1° below the horizon" {
  var given = account_with(:time, ["6:20 pm"])
  expect of(given, with_mercury(-1.01)) == []
  expect of(given, with_mercury(-1)) == [:unchecked_planet]
  given.correct(:time, "6:10 pm", Moment.epoch())
  expect of(given, with_mercury(-1)) == [:unchecked_planet]
}

test "a time before a planet's rows is judged by the first, however early it is" {
  (altitude, is_unchecked) = each((Degrees.units(-101), false), (Degrees.units(-100), true))
  mars = Planet { name: "Mars", positions: [row("18:30", 90, altitude), row("19:30", 95, 11)] }
  given = account_with(:time, [each("6:29 pm", "999 hours before sunset")])
  expect of(given, Sky { ..sample_sky(), planets: [mars] }).has(:unchecked_planet) == is_unchecked
}

test "a correction can move an account beyond a planet's rows" {
  var given = interview_of(["6:10 pm", "west", "three fists", "like a smile"])
  expect of(given, with_mercury(0)) == []
  given.correct(:time, "6:11 pm", Moment.epoch())
  expect of(given, with_mercury(0)) == [:unchecked_planet]
}

expect of(account_with(:time, ["I don't know"]), with_mercury(0)) == [:unchecked_time]

test "a clock time that's over ten minutes from the same answer's time after sunset is flagged" {
  (clock, is_flagged) = each(("6:45", true), ("6:21", true), ("6:20", false))
  words = "{clock}, 10 minutes after sunset"
  expect interview_of([words]).next_question()?.topic == :direction
  given = account_with(:time, [words])
  expect given.answers[0].reading.clarity == :clear
  expect of(given, sample_sky()) == if is_flagged { [:inconsistent_answer] } else { [] }
  expect of(given, none) == [:no_table]
}

test "a corrected table can clear an inconsistent answer, and a corrected answer can't" {
  var given = account_with(:time, ["6:45, 10 minutes after sunset"])
  given.correct(:time, "6:45 pm", Moment.epoch())
  expect of(given, sample_sky()) == [:inconsistent_answer]
  expect of(given, Sky { ..sample_sky(), sunset: ClockTime { minute: 18 * 60 + 35 } }) == []
}

test "a compass point that isn't where the sun set is flagged, and isn't followed up" {
  east = account_with(:direction, ["east, where the sun set"])
  expect east.answers[1].reading.clarity == :clear and east.answers[2].topic == :height
  expect of(east, sample_sky()) == [:inconsistent_answer]
  expect of(account_with(:direction, ["west, where the sun set"]), sample_sky()) == []
}

type Heading = Int where 0 <= it < 360

test "a compass point is inconsistent beyond its margin, wherever the sun set" (sunset: Heading) {
  table = Sky { ..sample_sky(), sunset_azimuth: Degrees.units(sunset * 100) }
  for (point, bearing) in [("north", 0), ("east", 90), ("west", 270), ("northwest", 315)] {
    for (place, turn) in [("where the sun set", 0), ("two fists left of the sunset", -20)] {
      is_near = any off in -23..=23 { (bearing + off - sunset - turn) % 360 == 0 }
      for words in ["{point}, {place}", "{place}, {point}"] {
        expect (words, of(account_with(:direction, [words]), table).has(:inconsistent_answer))
          == (words, not is_near)
      }
    }
  }
}

test "a direction with what may be a late time in it stays unchecked after its follow-up" {
  given = account_with(:direction, [each("west, at seven fifteen", "west, at 7 o'clock"), "west"])
  expect of(given, sample_sky()) == [:unchecked_time]

  // It's judged by the latest table.
  expect of(given, Sky { ..sample_sky(), moonset: ClockTime { minute: 19 * 60 + 15 } }) == []
  expect of(given, none) == [:no_table]
}

test "a late time on another topic isn't also unchecked, though another answer may be" {
  late = "west, and it was really 7:15"
  expect of(account_with(:direction, [late, "west"]), sample_sky()) == [:after_moonset]
  expect of(account_with(:direction, [late, "west, at seven fifteen", "west"]), sample_sky())
    == [:after_moonset, :unchecked_time]
}

test "an angle raises no flag if it's clear, or wouldn't be a late time" {
  given = each(
    account_with(:direction, ["west, at 6 o'clock", "west"]),
    account_with(:height, ["two or three fingers", "three fingers"]),
    account_with(:tilt, ["bright edge at 7 o'clock"]),
  )
  expect of(given, sample_sky()) == []
}

const times_or_angles: List<Str> = """
  west, fingers, a smile, at, not, not sure, 6, 7, seven, fifteen, 7.15, 7:30, 1915, o'clock, pm, to,
  past, or, 55 minutes, after sunset, degrees, ;
  """.split(',')
  .list()

type Picks = List<u8> where 1 <= it.size <= 6

test "an answer on another topic is unchecked exactly if it's unclear, and late only as the time" (
  picks: Picks,
) {
  words = picks.map(pick => times_or_angles[Int(pick) % times_or_angles.size]).join(" ")
  for topic in Topic.all[1..] {
    var given = account_up_to(topic, [words[..]])
    is_unchecked = given.answers[Int(topic)].reading.clarity != :clear
      and is_flagged_late(:time, words)
      and not is_flagged_late(topic, words)
    given.correct(topic, plain_account[Int(topic)], Moment.epoch())
    expect (words, of(given, sample_sky()).has(:unchecked_time)) == (words, is_unchecked)
  }
}

test "a hesitant time gets the sky beside it, once its follow-up is answered" {
  hesitant = "I don't know exactly, just after maghrib"
  given = account_with(:time, [hesitant, "20 minutes after sunset"])
  seen = comparison.latest(given, sample_sky())
  expect comparison.compare(seen, sample_sky())?.time.minute == 18 * 60 + 20
  expect of(given, sample_sky()) == [:unchecked_time]
}

// README.md gives the examples in the next two tests as limits.
test "an answer about the time that can't be read for certain is unchecked, and may be late too" {
  (words, is_late) = each(
    ("an hour and a quarter after sunset", false),
    ("715pm", false),
    ("midnight", false),
    ("7 outside the mosque", false),
    ("10, maybe 15 minutes after sunset", false),
    ("20 at most after sunset", true),
    ("6: 10", true),
    ("6:20 pm on 20 March 2026", false),
    ("6:20 pm on 29 Ramadan 2026", true),
    ("20 March, 1920", true),
    ("7-20 after sunset", false),
    ("10-12, after sunset", true),
    ("from 5 to 7", true),
    ("at 7, 8 minutes after sunset", false),
    ("7 - 6:45", false),
    ("4 hrs, 10 minutes after sunset, from the roof", false),
    ("twenty… five minutes after sunset", false),
    ("1/3 hour after sunset", true),
    ("1/4 to 7", true),
    ("12 till 7", true),
    ("6 pm plus 20", true),
    ("maghrib prayer plus 20", true),
    ("1/2 hours after sunset", false),
    ("15 minutes after 6:40 pm", false),
  )
  given = interview_of([words])
  expect given.next_question()?.topic == :time
  expect of(given, sample_sky()).has(:unchecked_time)
  expect of(given, sample_sky()).has(:after_moonset) == is_late
}

test "the words alone decide what's flagged, whatever the witness meant" {
  expect of(account_with(:time, ["about 20"]), sample_sky()).has(:after_moonset)
  expect of(account_with(:direction, ["west, at midnight", "west"]), sample_sky()) == []
  expect of(account_with(:time, ["6:20 pm, before sunset"]), sample_sky()) == []

  in_degrees = account_with(:height, ["about 7", "7 degrees"])
  expect of(in_degrees, sample_sky()) == [:unchecked_time]
}

fn interpreted_as(given: Interview, meant: [(Int, Str)]) -> List<Flag> {
  var history = History {}
  for (number, words) in meant { interpret(edit history, given, number, copy words) }
  with_meanings(given, history, sample_sky())
}

test "the time stays unchecked until every answer behind that has a meaning" {
  given = interview_of(urdu_account[..3] + ["west, at seven fifteen"] + plain_account[1..])
  meant: List<(Int, Str)> = [(1, "6:20"), (2, "6:20"), (3, "6:20"), (4, "west")]
  expect interpreted_as(given, meant) == [:interpreted]
  left_out = each(1..=4)
  expect interpreted_as(given, meant.filter(pair => pair.0 != left_out))
    == [:unchecked_time, :interpreted]
}

test "a meaning raises what the same words would as that answer" {
  (number, words, flag) = each(
    (1, "6:51", Flag.after_moonset),
    (1, "5:50 pm", Flag.outside_table),
    (1, "6:45, 10 minutes after sunset", Flag.inconsistent_answer),
    (3, "east", Flag.changed_answer),
    (6, "a dot", Flag.point_of_light),
  )
  given = interview_of(["dusk", "6:45", "there", "west", "3 fingers", "nice", "5 o'clock"])
  expect not of(given, sample_sky()).has(flag)
  expect interpreted_as(given, [(number, words)]).has(flag)
}

test "no meaning takes away the moonset flag of the witness's own words, on any topic" {
  on_the_roof = interview_of(["7:10 pm, from the roof"] + plain_account)
  expect interpreted_as(on_the_roof, [(1, "6:20 pm")]) == [:after_moonset, :interpreted]
  expect interpreted_as(account_with(:direction, ["west, and it was really 7:15", "west"]), [
    (2, "west"),
  ]) == [:after_moonset, :interpreted]
}

test "a meaning neither opens a question nor closes one" {
  given = interview_of(["dusk"] + plain_account)
  expect interpreted_as(given, [(1, "6:45")]) == [:changed_answer, :interpreted]
  expect interpreted_as(account_with(:tilt, ["nice"]), [(4, "a smile")])
    == [:incomplete, :interpreted]
}

test "once every meaning is withdrawn, the flags are those of the witness's own words" {
  (given, table) = (interview_of(urdu_account[..5]), each(some(sample_sky()), none))
  var history = History {}
  interpret(edit history, given, 1, "7:15 pm")
  interpret(edit history, given, 1, none)
  expect with_meanings(given, history, table) == of(given, table)
}

// A plain account, but for a slip on one topic that's retyped with the plain answer.
fn with_slip(topic: Topic, slip: Str) -> Interview {
  var given = account_up_to(topic, [slip])
  given.retype(topic, plain_account[Int(topic)], Moment.epoch())
  for words in plain_account[Int(topic) + 1..] {
    given.answer(given.question_number(), words, Moment.epoch())
  }

  given
}

test "a slip brings none of the flags that its words would as an ordinary first answer" {
  (topic, slip, flag) = each(
    (Topic.time, "6:02 pm", Flag.changed_answer),
    (Topic.time, "5:20 pm", Flag.outside_table),
    (Topic.time, "5:20 pm", Flag.unchecked_planet),
    (Topic.time, "6:45, 10 minutes after sunset", Flag.inconsistent_answer),
    (Topic.time, "I don't know", Flag.unchecked_time),
    (Topic.tilt, "just a dot", Flag.point_of_light),
  )
  var given = with_slip(topic, slip)
  expect of(given, sample_sky()) == [:has_slip] and of(given, none) == [:no_table, :has_slip]
  given.answers[Int(topic) + 1].mends_slip = false
  expect of(given, sample_sky()).has(flag)
}

test "a late slip stays late, on any topic and whatever it's taken to mean" {
  expect of(with_slip(each(Topic.all), "7:20 pm"), sample_sky()) == [:after_moonset, :has_slip]
  expect interpreted_as(with_slip(:time, "7:10 pm, from the roof"), [(1, "6:20")])
    == [:after_moonset, :interpreted, :has_slip]
}

test "a slip that may hide a late time is unchecked until it's interpreted" {
  (topic, slip) = each(
    (Topic.time, "715pm"),
    (Topic.time, "6:2p pm"),
    (Topic.time, "not sure, midnight"),
    (Topic.time, "6:10 or 6:40 or midnight"),
    (Topic.direction, "west, at seven fifteen"),
  )
  given = with_slip(topic, slip)
  expect of(given, sample_sky()) == [:unchecked_time, :has_slip]
  expect interpreted_as(given, [(Int(topic) + 1, plain_account[Int(topic)])])
    == [:interpreted, :has_slip]
}

test "unknown words that an earlier version took for I don't know stay unchecked as a slip" {
  var given = with_slip(:time, "I don't know")
  given.answers[0].words = "not sure, midnight"
  expect of(given, sample_sky()) == [:unchecked_time, :has_slip]
}

test "a slip's meaning is passed over, unless it's late" {
  (topic, meaning) = each(
    (Topic.time, "5:20 pm"),
    (Topic.direction, "east, where the sun set"),
    (Topic.tilt, "a dot"),
  )
  expect interpreted_as(with_slip(topic, "wset"), [(Int(topic) + 1, meaning)])
    == [:interpreted, :has_slip]
  expect interpreted_as(with_slip(:time, "715pm"), [(1, "7:15 pm")])
    == [:after_moonset, :interpreted, :has_slip]
}

// None of these is late, or is a time in unknown words.
table sayings(topic: Topic) -> List<Str> {
  :time      => ["6:20", "6:02", "5:20 pm", "6:45, 10 minutes after sunset", "I don't know"]
  :direction => ["west", "southwest", "wset", "east, where the sun set", "west or east"]
  :height    => ["3 fingers", "three fists", "low", "not sure, quite low", "I don't know"]
  :tilt      => ["5 o'clock", "a dot", "a smile", "nice", "not sure, tilted"]
}

// It answers the open question if it has no topic to correct.
data Step { corrects: Topic?, pick: u8, slip_pick: u8? }
type Steps = List<Step> where it.size <= 16

fn say(edit given: Interview, step: Step, topic: Topic, pick: u8) {
  words = sayings(topic)[pick % 5]
  if step.corrects is none {
    given.answer(given.question_number(), words, Moment.epoch())
  } else {
    given.correct(topic, words, Moment.epoch())
  }
}

test "an account with slips is asked, compared and flagged like one that was typed right" (
  steps: Steps,
) {
  var slipped = Interview {}, right = Interview {}, used = Set<Topic>()
  table = sample_sky()
  for step in steps {
    topic = step.corrects else right.next_question()?.topic else continue
    earlier = slipped.about(topic)
    has_room = not earlier.is_empty() and earlier.count(answer => answer.asked is none) <= 8
    if step.corrects is not none and not has_room { continue }

    say(edit right, step, topic, step.pick)
    if step.slip_pick is some(pick) and not used.has(topic) {
      say(edit slipped, step, topic, pick)
      slipped.retype(topic, sayings(topic)[step.pick % 5], Moment.epoch())
      used.add(topic)
    } else {
      say(edit slipped, step, topic, step.pick)
    }

    expect slipped.next_question() == right.next_question()
    expect comparison.earliest(slipped, table) == comparison.earliest(right, table)
    expect comparison.latest(slipped, table) == comparison.latest(right, table)
    expect of(slipped, table) == of(right, table) + List.filled(min(used.size, 1), Flag.has_slip)
  }
}

// The words, as the time, have to be followed up, and to raise `after_moonset` just if they're
// late.
fn expect_unclear_time(words: Str, is_late: Bool) {
  given = interview_of([words])
  expect given.answers[0].reading.best() is none and given.next_question()?.topic == :time
  expect of(given, sample_sky()).has(:unchecked_time)
  expect of(given, sample_sky()).has(:after_moonset) == is_late
}

test "two times in words are followed up, and flagged if the second is late" {
  words = each(
    "six thirty - seven",
    "between six thirty - seven",
    "six thirty — seven",
    "six thirty… seven",
    "six thirty (seven maybe)",
  )
  expect_unclear_time(words, is_late: true)
}

test "one time in words is clear, with a space or a hyphen in it" {
  (words, time) = each(
    ("six thirty-seven", "6:37 pm"),
    ("six thirty seven", "6:37 pm"),
    ("six-thirty", "6:30 pm"),
  )
  given = account_with(:time, [words])
  expect given.answers[0].reading.best()?.in_words() == time and of(given, sample_sky()) == []
}

test "a clock time in digits that's joined by a hyphen is followed up, and flagged if it's late" {
  (words, is_late) = each(
    ("between 18-19 hrs", true),
    ("18-19", true),
    ("7-20 pm", true),
    ("between 18-20 hrs", false),
    ("6-20 pm", false),
  )
  expect_unclear_time(words, is_late)
}

expect interpreted_as(interview_of(["6-20 pm"] + plain_account), [(1, "6:20 pm")]) == [:interpreted]

test "two tries at a count of minutes aren't a late hour" {
  words = each("10-12", "8-10", "15-22", "8, 9 minutes") + " after sunset"
  expect times.read(words).clarity == :vague
  expect_unclear_time(words, is_late: false)
}

expect times.read("10-12 minutes after sunset").best()?.in_words() == "10 minutes after sunset"
expect of(account_with(:time, ["at 7, 20 minutes after sunset"]), sample_sky()).has(:after_moonset)

test "the way that the bright side points is where the bright edge is" {
  (words, degrees) = each(
    ("the bright edge points to 5 o'clock", 150),
    ("bright side points down", 180),
    ("the bright side points to the right", 90),
    ("the points were up", 180),
    ("horns up", 180),
  )
  best = account_with(:tilt, [words]).answers[3].reading.best()
  expect best?.scale == :bright_edge and best?.value == degrees
}

test "points that could be the horns or the bright edge are followed up" {
  given = account_with(:tilt, [each("points down", "it points down", "the curve points down")])
  expect given.answers[3].reading.clarity == :vague and given.next_question()?.topic == :tilt
}

test "a tilt that was stored the wrong way round stays so, and the same words now are right" {
  var given = account_with(:tilt, ["bright side up"])
  given.answers[3].words = "bright side points down"
  expect comparison.latest(given, sample_sky()).tilt?.value == 0 and of(given, sample_sky()) == []
  given.correct(:tilt, "bright side points down", Moment.epoch())
  expect given.answers[3..].map(answer => answer.reading.best()?.value) == [some(0), some(180)]
}

test "a fraction of an hour, a time counted back and minutes added to sunset aren't late for that" {
  (words, minute) = each(
    ("1/2 hour after sunset", 30),
    ("1/2 an hour after maghrib", 30),
    ("1/4 hour after sunset", 15),
    ("3/4 hour after sunset", 45),
    ("quarter to 7:00", 45),
    ("20 minutes before 7:00 pm", 40),
    ("half an hour before 7", 30),
    ("10 till 7", 50),
    ("maghrib plus 20", 20),
  )
  given = interview_of([words])
  expect not of(given, sample_sky()).has(:after_moonset)
  if comparison.latest(given, sample_sky()).time is some(time) {
    expect time.value == 18 * 60 + minute
  } else {
    expect_unclear_time(words, is_late: false)
  }
}

test "a time that's said in one of those ways, and really is late, is flagged" {
  words = each(
    "1 1/2 hours after sunset",
    "five to 7:00",
    "5 minutes before 7:00 pm",
    "6 till 7",
    "7:10 pm, from the roof",
  )
  expect is_flagged_late(:time, words)
  earlier_moonset = Sky { ..sample_sky(), moonset: ClockTime { minute: 18 * 60 + 40 } }
  expect of(interview_of(["3/4 hour after sunset"]), earlier_moonset).has(:after_moonset)
}

// The words have to be flagged by a moonset a minute before `minute`, and not by one at it.
fn expect_late_only_before(minute: Int, topic: Topic, words: Str) {
  given = interview_of(["I don't know"; 3][..Int(topic)] + [words])
  for moonset in [minute - 1, minute] {
    flags = of(given, Sky { ..sample_sky(), moonset: ClockTime { minute: moonset } })
    expect (words, moonset, flags.has(:after_moonset)) == (words, moonset, moonset < minute)
  }

  if topic == :time and comparison.latest(given, sample_sky()).time is some(time) {
    expect (words, time.value) == (words, minute)
  }
}

test "a fraction of an hour after sunset is late exactly if it's after moonset, on any topic" {
  (topic, (fraction, minutes)) = (each(Topic.all), each(("1/4", 15), ("1/2", 30), ("3/4", 45)))
  for unit in [" hour", " an hour", " of an hour", "-hour", "hr", " h", " hours", "th of an hour"] {
    expect_late_only_before(18 * 60 + minutes, topic, "about {fraction}{unit} after maghrib")
  }

  for hours in 1..=4 {
    for link in [" ", "-", " and ", " and a ", ", ", " hour and "] {
      words = "{hours}{link}{fraction} hours after sunset"
      expect_late_only_before((18 + hours) * 60 + minutes, topic, words)
    }
  }
}

test "a time that's counted back from the clock is late exactly if the result is" {
  (count, minutes) = each(
    ("five", 5),
    ("10", 10),
    ("a quarter", 15),
    ("twenty-five", 25),
    ("3 minutes", 3),
    ("10 or 15 minutes", 10),
    ("20 mins or so", 20),
    ("half an hour", 30),
    ("3/4 hour", 45),
    ("an hour and ten minutes", 70),
  )
  hour = each(7, 8)
  for clock in ["{hour}", "{hour}:00", "{hour}.00 pm", "{hour} o'clock", "{hour + 12}00 hrs"] {
    for link in ["to", "till", "until", "before", "before about", "till, I think,"] {
      expect_late_only_before((hour + 12) * 60 - minutes, :time, "at {count} {link} {clock}")
    }
  }

  for clock in ["{hour}:20", "{hour} twenty", "{hour + 12}:20", "twenty past {hour}"] {
    for topic in Topic.all {
      words = "{count} before {clock} pm"
      expect_late_only_before((hour + 12) * 60 + 20 - minutes, topic, words)
    }
  }
}

test "a range that looks like a time counted back is never clear, and its end counts" {
  (words, end) = each(
    ("6 till 7", 19 * 60),
    ("5 to 6:55", 18 * 60 + 55),
    ("from 5 till 7", 19 * 60),
    ("from about 5 to 7:00 pm", 19 * 60),
    ("between 5 to 6 pm", 18 * 60),
    ("20 till 21", 21 * 60),
    ("20 to 21 hrs", 21 * 60),
    ("6:20 until 7:00", 19 * 60),
    ("we waited 20 minutes till 7", 19 * 60),
  )
  expect times.read(words).best() is none
  expect_late_only_before(end, :time, words)
}

test "minutes that are added to sunset are late exactly if the sum is, on any topic" {
  (topic, minutes) = (each(Topic.all), each(1..=60))
  for start in ["maghrib plus ", "sunset+", "at sundown + ", "the sun set, plus about "] {
    for count in ["{minutes}", "{minutes} mins", "{minutes} I think", "1-{minutes}"] {
      expect_late_only_before(18 * 60 + minutes, topic, "{start}{count}")
    }
  }

  expect_late_only_before(18 * 60 - minutes, topic, "maghrib minus {minutes}")
}

test "a clock time is still found beside minutes that are added to sunset" {
  words = each("maghrib plus 5, 7", "maghrib plus 20 or 7", "maghrib + 7pm", "after maghrib -7")
  expect_late_only_before(19 * 60, :time, words)
}

test "a full stop or a comma after the hour doesn't hide a late time" {
  words = each("1 hr. 10 mins. after sunset", "an hour, ten minutes after sunset")
  expect is_flagged_late(:time, words)
  given = account_with(:direction, ["west, {words}", "west"])
  expect of(given, sample_sky()) == [:after_moonset]
  expect given.answers.map(answer => is_after_moonset(answer, sample_sky()))
    == [false, true, false, false, false]
}

test "half an hour, 40 minutes is two tries at one count, and not their sum" {
  expect_unclear_time("half an hour, 40 minutes after sunset", is_late: false)
}

const pauses: List<Str> = [", ", ". ", "... ", "… ", "; ", ": ", " (", "\n", " / ", ", um, "]

test "a late time is flagged on any topic, with any pause between any two of its words" {
  (time, minute) = each(
    ("1 hr 10 mins after sunset", 70),
    ("an hour ten minutes after maghrib", 70),
    ("one hour and 5 minutes after sunset", 65),
    ("2 hrs 45 min after sunset", 165),
    ("3 hours 1 minute past sunset", 181),
    ("an hour and a half after sunset", 90),
    ("one and a half hours after sunset", 90),
    ("fifty five minutes after sunset", 55),
    ("an hour maybe 50 minutes after sunset", 60),
    ("55 minutes or 45 minutes after sunset", 55),
    ("maghrib plus 1 hr 10 mins", 70),
    ("six fifty five pm", 55),
    ("half an hour before 7:45 pm", 75),
  )
  (topic, words) = (each(Topic.all), time.words().list())
  for at in 1..words.size {
    for pause in pauses {
      broken = "{words[..at].join(" ")}{pause}{words[at..].join(" ")}"
      expect_late_only_before(18 * 60 + minute, topic, broken)
    }
  }
}

test "minutes after whole hours are added to them, unless they may be a second try" {
  (count, minutes) = each(
    ("1 hr - 10 mins", 70),
    ("an hour, I think, ten minutes", 70),
    ("an hour, 45 minutes", 105),
    ("4 hours, 10 minutes", 250),
    ("an hour - 45 minutes", 60),
    ("an hour, I think 45 minutes", 60),
    ("an hour, or 20 minutes", 60),
    ("an hour, sorry, 20 minutes", 60),
    ("an hour, 60 minutes", 60),
    ("2 hours, 90 minutes", 120),
    ("half an hour, 25 minutes", 30),
    ("half an hour, 40 minutes", 40),
  )
  expect times.read("{count} after sunset").best() is none
  expect_late_only_before(18 * 60 + minutes, each(Topic.all), "{count} after sunset")
}

test "the minutes at the start of a range aren't counted back from its end, on any topic" {
  words = each("six twenty", "6-20", "18 20") + each(" to 7 pm", " till 19:00")
  expect_late_only_before(19 * 60, each(Topic.all), words)
}

test "a range of two fractions of an hour is late exactly if its later end is" {
  link = each(" to ", " or ", "-", " - ")
  range = each("1/2{link}3/4", "3/4{link}1/4", "between 1/4 and 3/4")
  expect_late_only_before(18 * 60 + 45, each(Topic.all), "{range} of an hour after sunset")
}
