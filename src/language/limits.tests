// The limits that README.md and NOTES.md admit to. If one is mended, take it out of those too.
import ../flags
import ../samples { account_with, sample_sky }
import ./late_times { expect_unclear_time }

test "an answer about the time that can't be read for certain is unchecked, and may be late too" {
  (words, is_late) = each(
    ("an hour and a quarter after sunset", false),
    ("715pm", false),
    ("midnight", false),
    ("7 outside the mosque", false),
    ("10, maybe 15 minutes after sunset", false),
    ("20 at most after sunset", true),
    ("6: 10", true),
    ("6:20 pm on 20 March 2026", false),
    ("6:20 pm on 29 Ramadan 2026", true),
    ("20 March, 1920", true),
    ("7-20 after sunset", false),
    ("10-12, after sunset", true),
    ("from 5 to 7", true),
    ("at 7, 8 minutes after sunset", false),
    ("7 - 6:45", false),
    ("4 hrs, 10 minutes after sunset, from the roof", false),
    ("twenty… five minutes after sunset", false),
    ("1/3 hour after sunset", true),
    ("1/4 to 7", true),
    ("12 till 7", true),
    ("6 pm plus 20", true),
    ("maghrib prayer plus 20", true),
    ("1/2 hours after sunset", false),
    ("15 minutes after 6:40 pm", false),
  )
  expect_unclear_time(words, is_late)
}

test "the words alone decide what's flagged, whatever the witness meant" {
  expect flags.of(account_with(:time, ["about 20"]), sample_sky()).has(:after_moonset)
  expect flags.of(account_with(:direction, ["west, at midnight", "west"]), sample_sky()) == []
  expect flags.of(account_with(:time, ["6:20 pm, before sunset"]), sample_sky()) == []

  in_degrees = account_with(:height, ["about 7", "7 degrees"])
  expect flags.of(in_degrees, sample_sky()) == [:unchecked_time]
}
