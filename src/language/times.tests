fn understood(answer: Str) -> Text { read(answer).best()?.in_words() else "not understood" }

test "a time on the clock is understood in everyday words" {
  expect understood(
    each(
      "6:40",
      "18:40",
      "1840",
      "6.40pm",
      "06:40 P.M.",
      "six forty",
      "twenty to seven",
      "٦:٤٠",
      "40 minutes past six in the evening",
      "I am sure it was about 6:40ish, just after sunset",
      "Not sure, maybe 6:40 or 6:45",
      "at 6:40.",
    )
  ) == "6:40 pm"
  expect understood(each("about 7", "seven o'clock", "7pm")) == "7:00 pm"
  expect understood("a quarter past six") == "6:15 pm"
  expect understood("half past six") == "6:30 pm"
}

test "a time is understood from sunset" {
  expect understood(each("half an hour after maghrib", "30 mins after the sun went down"))
    == "30 minutes after sunset"
  expect understood("an hour and a quarter hour after sunset") != "15 minutes after sunset"
  expect understood("five minutes before sundown") == "5 minutes before sunset"
  expect understood("right at sunset") == "0 minutes after sunset"
}

test "a morning hour is the morning after" {
  expect read(each("12:20 am", "00:20")).best()?.value == 24 * 60 + 20
  expect read("6:10 in the morning").best()?.value == 30 * 60 + 10
}

test "a time that could mean something else isn't guessed at" {
  expect read(
    each(
      "just after sunset",
      "a few minutes after sunset",
      "when it got dark",
      "after 7",
      "not 6:40",
      "06:40",
      "12:20",
      "12:20 pm",
      "1:15",
      "25:00",
      "6:75",
      "half seven",
      "6 to 7",
      "with 5 friends",
      "an hour after 6:40",
      "17:40 UTC",
      "10 minutes after maghrib prayer",
      "6:40 the next day",
      "مغرب کے بعد",
      "ساڑھے 6",  // half past six, in Urdu
      "6:10, at fajr",
      "over 40 minutes after sunset",
    )
  ).clarity == :vague
}

test "two times that are far apart conflict, and both are kept" {
  reading = read(each("6:20, no, 7:10", "from 6:20 to 7:10", "6:20 or ten past seven"))
  expect reading.clarity == :conflicting
  expect reading.estimates.map(estimate => estimate.value) == [1100, 1150]
}

expect read(each("I don't know", "No, I can't remember")).clarity == :unsure

test "every minute of an evening is understood as it's shown" {
  estimate = Estimate { scale: :clock, value: each(13 * 60..36 * 60), margin: margin_minutes }
  expect read(estimate.in_words()).best() == estimate
}

const vocabulary: List<Str> = """
  0 00 6 12 40 999 1840 6:40 0.5 : a an half quarter and past to after before sunset hour minutes am pm ,
  """.words()
  .list()

test "any run of these words can be read" (picks: List<u8>) {
  _ = read(picks.map(pick => vocabulary[Int(pick) % vocabulary.size]).join(" "))
}
