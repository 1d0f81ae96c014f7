// The limits that README.md and NOTES.md admit to. If one is mended, take it out of those too.
import ../estimates { Topic }
import ../flags
import ../samples { account_up_to, account_with, interview_of, sample_sky }
import ../sky { ClockTime, Sky }
import ./late_times { expect_unclear_time }

test "an answer about the time that can't be read for certain is unchecked, and may be late too" {
  (words, is_late) = each(
    ("an hour and a quarter after sunset", false),
    ("715pm", false),
    ("midnight", false),
    ("7 outside the mosque", false),
    ("10, maybe 15 minutes after sunset", false),
    ("20 at most after sunset", true),
    ("6: 10", true),
    ("6:20 pm on 20 March 2026", false),
    ("6:20 pm on 29 Ramadan 2026", true),
    ("20 March, 1920", true),
    ("7-20 after sunset", false),
    ("10-12, after sunset", true),
    ("from 5 to 7", true),
    ("at 7, 8 minutes after sunset", false),
    ("7 - 6:45", false),
    ("4 hrs, 10 minutes after sunset, from the roof", false),
    ("twenty… five minutes after sunset", false),
    ("1/3 hour after sunset", true),
    ("1/4 to 7", true),
    ("12 till 7", true),
    ("6 pm plus 20", true),
    ("maghrib prayer plus 20", true),
    ("1/2 hours after sunset", false),
    ("15 minutes after 6:40 pm", false),
    ("06 20", true),
    ("6:20, am sure", true),
    ("6:20 pm on 20/3", true),
    ("12:20 pm", false),
  )
  expect_unclear_time(words, is_late)
}

test "the words alone decide what's flagged, whatever the witness meant" {
  expect flags.of(account_with(:time, ["about 20"]), sample_sky()).has(:after_moonset)
  expect flags.of(account_with(:direction, ["west, at midnight", "west"]), sample_sky()) == []
  expect flags.of(account_with(:time, ["6:20 pm, before sunset"]), sample_sky()) == []

  in_degrees = account_with(:height, ["about 7", "7 degrees"])
  expect flags.of(in_degrees, sample_sky()) == [:unchecked_time]
}

test "the minutes of an afternoon time may be taken for the hour" {
  (sunset, moonset) = (ClockTime { minute: 15 * 60 }, ClockTime { minute: 16 * 60 + 10 })
  given = interview_of(["three twenty"])
  expect given.next_question()?.topic == :time
  expect flags.of(given, Sky { ..sample_sky(), sunset, moonset })
    == [:after_moonset, :unchecked_time, :incomplete]
}

test "some answers are clear, but misread" {
  (topic, words, understood) = each(
    (Topic.tilt, "horns up and the right side was lit", "bright edge 225° clockwise from the top"),
    (Topic.tilt, "a thin crescent on my left", "bright edge 270° clockwise from the top"),
    (Topic.tilt, "a crescent curved upwards", "bright edge 0° clockwise from the top"),
    (Topic.tilt, "I'm not sure I saw a dot", "a point of light"),
    (Topic.height, "1 fist, 3 fingers", "6° above the horizon"),
    (Topic.direction, "I saw it at 7", "bearing 7°"),
    (Topic.time, "00:20 after sunset", "12:20 am"),
  )
  given = account_up_to(topic, [words])
  expect given.answers[Int(topic)].reading.best()?.in_words() == understood
  expect flags.of(given, sample_sky()).has(:after_moonset) == (topic == :time)
}
