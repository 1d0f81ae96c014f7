// Checks that a time is flagged just when it's after moonset, however it's worded.
import json
import ../comparison
import ../estimates { Topic }
import ../flags { Flag }
import ../samples { account_up_to, account_with, interview_of, sample_sky, sample_table }
import ../sky { ClockTime, Sky }
import ./times

pub fn is_flagged_late(topic: Topic, words: Str) -> Bool {
  flags.of(account_up_to(topic, [words]), sample_sky()).has(:after_moonset)
}

// Returns the time that's understood, or else the answer's clarity, and whether it's flagged as
// late.
fn outcome(words: Str) -> (Text, Bool) {
  reading = times.read(words)
  (reading.best()?.in_words() else "{reading.clarity.name}", is_flagged_late(:time, words))
}

// The words, as the time, have to be followed up, and to raise `after_moonset` just if they're
// late.
pub fn expect_unclear_time(words: Str, is_late: Bool) {
  given = interview_of([words])
  expect given.answers[0].reading.best() is none and given.next_question()?.topic == :time
  expect flags.of(given, sample_sky()).has(:unchecked_time)
  expect flags.of(given, sample_sky()).has(:after_moonset) == is_late
}

// The words have to be flagged by a moonset a minute before `minute`, and not by one at it.
fn expect_late_only_before(minute: Int, topic: Topic, words: Str) {
  given = interview_of(["I don't know"; 3][..Int(topic)] + [words])
  for moonset in [minute - 1, minute] {
    raised = flags.of(given, Sky { ..sample_sky(), moonset: ClockTime { minute: moonset } })
    expect (words, moonset, raised.has(:after_moonset)) == (words, moonset, moonset < minute)
  }

  if topic == :time and comparison.latest(given, sample_sky()).time is some(time) {
    expect (words, time.value) == (words, minute)
  }
}

// ---- Clock times, and numbers that are no time

type Evening = Int where 17 * 60 <= it < 23 * 60

test "a time is flagged exactly if it's late, whichever question it answers" (time: Evening) {
  (hour, minute) = (time / 60, time % 60)
  clock = "{hour - 12}:{minute.zero_pad(2)}"
  since_sunset = "{(time - 18 * 60).abs()} minutes{each("", " or so", ", I think,")} {if hour < 18 { "before" } else { "after" }} maghrib"

  // All but one of these have a number of their own for the time to be confused with.
  openings = ["6:20", "west", "3 fingers", "5 o'clock"]
  for topic in Topic.all {
    var ways: List<Text> = [
      "{clock} pm",
      "{clock} in the evening",
      sky.clock_text(time),
      "{minute} minutes past {hour - 12} pm",
      "{60 - minute} minutes to {hour - 11}",
      since_sunset,
    ]

    if minute == 0 { ways[4] = "{hour - 12}pm" }

    // A bright edge can be at 7:30.
    if topic != :tilt or minute % 30 != 0 { ways.push(clock) }
    for said in ways {
      for words in [said, "{openings[Int(topic)]}, and it was really {said}"] {
        expect (words, is_flagged_late(topic, words)) == (words, time > 18 * 60 + 50)
      }
    }
  }
}

test "an angle is never flagged as a time" {
  (number, other) = (each(1..=23), each(7, 10, 15, 20, 30))
  for measure in ["{number}", "{number}.{other}", "{number}-{other}", "{number} to {other}"] {
    for unit in ["", " degrees", " fingers", " o'clock"] {
      for topic in Topic.all[1..] { expect not is_flagged_late(topic, "about {measure}{unit}") }
    }
  }

  for position in ["7:00", "7:30", "half past eleven"] {
    expect not is_flagged_late(:tilt, "bright side at {position}")
  }
}

test "a date is never flagged as a time, and a late time beside one is" {
  (words, is_late) = each(
    ("6:20 pm on 20 March 2026", false),
    ("6:20 pm, 20/03/2026", false),
    ("7:20 pm on 20 March 2026", true),
    ("1920", true),
  )
  expect flags.of(interview_of([words]), sample_sky()).has(:after_moonset) == is_late
}

test "the minutes of a clock time are never flagged as an hour, or lost" {
  (words, is_late) =
    each(("six oh eight", false), ("6:15 or 20", false), ("6: 20", false), ("6:45-55", true))
  expect flags.of(interview_of([words]), sample_sky()).has(:after_moonset) == is_late
}

test "seven oh seven is after a moonset at five past" {
  table = json.decode<Sky>(sample_table.replace("18:50", "19:05"))
  expect flags.of(interview_of(["seven oh seven"]), table).has(:after_moonset)
}

test "one time in words is clear, with a space or a hyphen in it" {
  (words, time) = each(
    ("six thirty-seven", "6:37 pm"),
    ("six thirty seven", "6:37 pm"),
    ("six-thirty", "6:30 pm"),
  )
  given = account_with(:time, [words])
  expect given.answers[0].reading.best()?.in_words() == time and flags.of(given, sample_sky()) == []
}

test "the words for an hour aren't all alike" {
  (words, understood, is_late) = each(
    ("6 hrs, after sunset", "6:00 pm", false),
    ("6 hr, after sunset", "vague", true),
    ("4 hrs after sunset", "240 minutes after sunset", true),
    ("2 h after sunset", "120 minutes after sunset", true),
  )
  expect outcome(words) == (understood, is_late)
}

// ---- Harmless words and pauses

test "a late hour is flagged whatever harmless words come after it" {
  late =
    account_with(:time, [each("about 7", "about 7 I think", "around 7 this evening", "at 7 sharp")])
  expect flags.of(late, sample_sky()) == [:after_moonset]
  expect flags.of(interview_of(["at 7 from the roof"]), sample_sky()).has(:after_moonset)
}

test "a late time is flagged though harmless words interrupt it" {
  late =
    each("an hour or so after sunset", "55 minutes, I think, after sunset", "five to, um, seven")
  expect flags.of(interview_of([late]), sample_sky()).has(:after_moonset)
  expect not flags.of(interview_of(["20 or so after sunset"]), sample_sky()).has(:after_moonset)
}

test "a full stop or a comma after the hour doesn't hide a late time" {
  words = each("1 hr. 10 mins. after sunset", "an hour, ten minutes after sunset")
  expect is_flagged_late(:time, words)
  given = account_with(:direction, ["west, {words}", "west"])
  expect flags.of(given, sample_sky()) == [:after_moonset]
  expect given.answers.map(answer => flags.is_after_moonset(answer, sample_sky()))
    == [false, true, false, false, false]
}

const pauses: List<Str> = [", ", ". ", "... ", "… ", "; ", ": ", " (", "\n", " / ", ", um, "]

test "a late time is flagged on any topic, with any pause between any two of its words" {
  (time, minute) = each(
    ("1 hr 10 mins after sunset", 70),
    ("an hour ten minutes after maghrib", 70),
    ("one hour and 5 minutes after sunset", 65),
    ("2 hrs 45 min after sunset", 165),
    ("3 hours 1 minute past sunset", 181),
    ("an hour and a half after sunset", 90),
    ("one and a half hours after sunset", 90),
    ("fifty five minutes after sunset", 55),
    ("an hour maybe 50 minutes after sunset", 60),
    ("55 minutes or 45 minutes after sunset", 55),
    ("maghrib plus 1 hr 10 mins", 70),
    ("six fifty five pm", 55),
    ("half an hour before 7:45 pm", 75),
  )
  (topic, words) = (each(Topic.all), time.words().list())
  for at in 1..words.size {
    for pause in pauses {
      broken = "{words[..at].join(" ")}{pause}{words[at..].join(" ")}"
      expect_late_only_before(18 * 60 + minute, topic, broken)
    }
  }
}

test "minutes after whole hours are added to them, unless they may be a second try" {
  (count, minutes) = each(
    ("1 hr - 10 mins", 70),
    ("an hour, I think, ten minutes", 70),
    ("an hour, 45 minutes", 105),
    ("4 hours, 10 minutes", 250),
    ("an hour - 45 minutes", 60),
    ("an hour, I think 45 minutes", 60),
    ("an hour, or 20 minutes", 60),
    ("an hour, sorry, 20 minutes", 60),
    ("an hour, 60 minutes", 60),
    ("2 hours, 90 minutes", 120),
    ("half an hour, 25 minutes", 30),
    ("half an hour, 40 minutes", 40),
  )
  expect times.read("{count} after sunset").best() is none
  expect_late_only_before(18 * 60 + minutes, each(Topic.all), "{count} after sunset")
}

test "half an hour, 40 minutes is two tries at one count, and not their sum" {
  expect_unclear_time("half an hour, 40 minutes after sunset", is_late: false)
}

// ---- Ranges, and two tries at one time

test "a range of minutes is flagged only if an end is after moonset" {
  (words, minutes, raised) = each(
    ("10 or 15 minutes after maghrib", 10, List<Flag>()),
    ("15 to 20 minutes after sunset", 15, List<Flag>()),
    ("15-20 minutes after sunset", 15, List<Flag>()),
    ("between 15 and 20 minutes after sunset", 15, List<Flag>()),
    ("45 to 55 minutes after sunset", 45, List.filled(1, Flag.after_moonset)),
  )
  given = account_with(:time, [words])
  expect given.answers[0].reading.best()?.in_words() == "{minutes} minutes after sunset"
  expect given.answers[1].topic == :direction
  expect flags.of(given, sample_sky()) == raised
}

test "a wide range of minutes is conflicting, and isn't late for that" {
  given = interview_of(["20 to 40 minutes after sunset"])
  expect given.next_question()?.cause == :conflicting
  expect flags.of(given, sample_sky()) == [:unchecked_time, :incomplete]
}

expect times.read("10-12 minutes after sunset").best()?.in_words() == "10 minutes after sunset"

test "two tries at a count of minutes aren't a late hour" {
  words = each("10-12", "8-10", "15-22", "8, 9 minutes") + " after sunset"
  expect times.read(words).clarity == :vague
  expect_unclear_time(words, is_late: false)
}

expect flags.of(account_with(:time, ["at 7, 20 minutes after sunset"]), sample_sky())
  .has(:after_moonset)

test "an equals sign or a star isn't a hyphen" {
  (words, understood, is_late) = each(
    ("six = thirty", "vague", false),
    ("six * thirty", "vague", false),
    ("6 = 20 pm", "vague", false),
    ("six thirty = seven", "conflicting", true),
    ("half-past six", "6:30 pm", false),
    ("half-an-hour after sunset", "30 minutes after sunset", false),
  )
  expect outcome(words) == (understood, is_late)
}

test "two times in words are followed up, and flagged if the second is late" {
  words = each(
    "six thirty - seven",
    "between six thirty - seven",
    "six thirty — seven",
    "six thirty… seven",
    "six thirty (seven maybe)",
  )
  expect_unclear_time(words, is_late: true)
}

test "a clock time in digits that's joined by a hyphen is followed up, and flagged if it's late" {
  (words, is_late) = each(
    ("between 18-19 hrs", true),
    ("18-19", true),
    ("7-20 pm", true),
    ("between 18-20 hrs", false),
    ("6-20 pm", false),
  )
  expect_unclear_time(words, is_late)
}

test "a range that looks like a time counted back is never clear, and its end counts" {
  (words, end) = each(
    ("6 till 7", 19 * 60),
    ("5 to 6:55", 18 * 60 + 55),
    ("from 5 till 7", 19 * 60),
    ("from about 5 to 7:00 pm", 19 * 60),
    ("between 5 to 6 pm", 18 * 60),
    ("20 till 21", 21 * 60),
    ("20 to 21 hrs", 21 * 60),
    ("6:20 until 7:00", 19 * 60),
    ("we waited 20 minutes till 7", 19 * 60),
  )
  expect times.read(words).best() is none
  expect_late_only_before(end, :time, words)
}

test "the minutes at the start of a range aren't counted back from its end, on any topic" {
  words = each("six twenty", "6-20", "18 20") + each(" to 7 pm", " till 19:00")
  expect_late_only_before(19 * 60, each(Topic.all), words)
}

test "a range of two fractions of an hour is late exactly if its later end is" {
  link = each(" to ", " or ", "-", " - ")
  range = each("1/2{link}3/4", "3/4{link}1/4", "between 1/4 and 3/4")
  expect_late_only_before(18 * 60 + 45, each(Topic.all), "{range} of an hour after sunset")
}

// ---- Fractions, and times that are counted from another

test "a fraction of an hour, a time counted back and minutes added to sunset aren't late for that" {
  (words, minute) = each(
    ("1/2 hour after sunset", 30),
    ("1/2 an hour after maghrib", 30),
    ("1/4 hour after sunset", 15),
    ("3/4 hour after sunset", 45),
    ("quarter to 7:00", 45),
    ("20 minutes before 7:00 pm", 40),
    ("half an hour before 7", 30),
    ("10 till 7", 50),
    ("maghrib plus 20", 20),
  )
  given = interview_of([words])
  expect not flags.of(given, sample_sky()).has(:after_moonset)
  if comparison.latest(given, sample_sky()).time is some(time) {
    expect time.value == 18 * 60 + minute
  } else {
    expect_unclear_time(words, is_late: false)
  }
}

test "a time that's said in one of those ways, and really is late, is flagged" {
  words = each(
    "1 1/2 hours after sunset",
    "five to 7:00",
    "5 minutes before 7:00 pm",
    "6 till 7",
    "7:10 pm, from the roof",
  )
  expect is_flagged_late(:time, words)
  earlier_moonset = Sky { ..sample_sky(), moonset: ClockTime { minute: 18 * 60 + 40 } }
  expect flags.of(interview_of(["3/4 hour after sunset"]), earlier_moonset).has(:after_moonset)
}

test "a fraction of an hour after sunset is late exactly if it's after moonset, on any topic" {
  (topic, (fraction, minutes)) = (each(Topic.all), each(("1/4", 15), ("1/2", 30), ("3/4", 45)))
  for unit in [" hour", " an hour", " of an hour", "-hour", "hr", " h", " hours", "th of an hour"] {
    expect_late_only_before(18 * 60 + minutes, topic, "about {fraction}{unit} after maghrib")
  }

  for hours in 1..=4 {
    for link in [" ", "-", " and ", " and a ", ", ", " hour and "] {
      words = "{hours}{link}{fraction} hours after sunset"
      expect_late_only_before((18 + hours) * 60 + minutes, topic, words)
    }
  }
}

test "a time that's counted back from the clock is late exactly if the result is" {
  (count, minutes) = each(
    ("five", 5),
    ("10", 10),
    ("a quarter", 15),
    ("twenty-five", 25),
    ("3 minutes", 3),
    ("10 or 15 minutes", 10),
    ("20 mins or so", 20),
    ("half an hour", 30),
    ("3/4 hour", 45),
    ("an hour and ten minutes", 70),
  )
  hour = each(7, 8)
  for clock in ["{hour}", "{hour}:00", "{hour}.00 pm", "{hour} o'clock", "{hour + 12}00 hrs"] {
    for link in ["to", "till", "until", "before", "before about", "till, I think,"] {
      expect_late_only_before((hour + 12) * 60 - minutes, :time, "at {count} {link} {clock}")
    }
  }

  for clock in ["{hour}:20", "{hour} twenty", "{hour + 12}:20", "twenty past {hour}"] {
    for topic in Topic.all {
      words = "{count} before {clock} pm"
      expect_late_only_before((hour + 12) * 60 + 20 - minutes, topic, words)
    }
  }
}

test "minutes that are added to sunset are late exactly if the sum is, on any topic" {
  (topic, minutes) = (each(Topic.all), each(1..=60))
  for start in ["maghrib plus ", "sunset+", "at sundown + ", "the sun set, plus about "] {
    for count in ["{minutes}", "{minutes} mins", "{minutes} I think", "1-{minutes}"] {
      expect_late_only_before(18 * 60 + minutes, topic, "{start}{count}")
    }
  }

  expect_late_only_before(18 * 60 - minutes, topic, "maghrib minus {minutes}")
}

test "a clock time is still found beside minutes that are added to sunset" {
  words = each("maghrib plus 5, 7", "maghrib plus 20 or 7", "maghrib + 7pm", "after maghrib -7")
  expect_late_only_before(19 * 60, :time, words)
}
