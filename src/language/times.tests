import ./splitting

fn understood(answer: Str) -> Text { read(answer).best()?.in_words() else "not understood" }

fn times_in(answer: Str) -> List<Text> { read(answer).estimates.map(found => found.in_words()) }

// Each is a minute of the day, or a count of minutes from sunset.
fn values_in(answer: Str) -> List<Int> { read(answer).estimates.map(found => found.value) }

const first_numbers: List<Str> = """
  one two three four five six seven eight nine ten eleven twelve thirteen fourteen fifteen sixteen
  seventeen eighteen nineteen
  """.words()
  .list()

fn spelled(number: Int) -> Text {
  if number < 20 { return first_numbers[number - 1] }
  tens = ["twenty", "thirty", "forty", "fifty"][number / 10 - 2]
  if number % 10 == 0 { tens } else { "{tens}-{spelled(number % 10)}" }
}

// ---- Plain times

test "a time on the clock is understood in everyday words" {
  expect understood(
    each(
      "6:40",
      "18:40",
      "1840",
      "6.40pm",
      "06:40 P.M.",
      "six forty",
      "twenty to seven",
      "٦:٤٠",
      "40 minutes past six in the evening",
      "I am sure it was about 6:40ish, just after sunset",
      "Not sure, maybe 6:40 or 6:45",
      "at 6:40.",
    )
  ) == "6:40 pm"
  expect understood(each("about 7", "seven o'clock", "7pm")) == "7:00 pm"
  expect understood("a quarter past six") == "6:15 pm"
  expect understood("half past six") == "6:30 pm"
}

test "a time is understood from sunset" {
  expect understood(each("half an hour after maghrib", "30 mins after the sun went down"))
    == "30 minutes after sunset"
  expect understood("an hour and a quarter hour after sunset") != "15 minutes after sunset"
  expect understood(
    each("55 minutes or so after sunset", "sometime between 55 and 60 mins after sunset")
  ) == "55 minutes after sunset"
  expect understood("five minutes before sundown") == "5 minutes before sunset"
  expect understood("right at sunset") == "0 minutes after sunset"
}

test "a morning hour is the morning after" {
  expect read(each("12:20 am", "00:20")).best()?.value == 24 * 60 + 20
  expect read("6:10 in the morning").best()?.value == 30 * 60 + 10
}

expect times_in("2h30 am") == ["2:30 am"]

test "every minute of an evening is understood as it's shown" {
  estimate = Estimate { scale: :clock, value: each(13 * 60..36 * 60), margin: margin_minutes }
  expect read(estimate.in_words()).best() == estimate
}

test "a time that could mean something else isn't guessed at" {
  expect read(
    each(
      "just after sunset",
      "a few minutes after sunset",
      "when it got dark",
      "after 7",
      "not 6:40",
      "06:40",
      "12:20",
      "12:20 pm",
      "1:15",
      "25:00",
      "6:75",
      "half seven",
      "6 to 7",
      "with 5 friends",
      "an hour after 6:40",
      "17:40 UTC",
      "10 minutes after maghrib prayer",
      "6:40 the next day",
      "مغرب کے بعد",
      "ساڑھے 6",  // half past six, in Urdu
      "6:10, at fajr",
      "over 40 minutes after sunset",
    )
  ).clarity == :vague
}

test "two times that are far apart conflict, and both are kept" {
  reading = read(each("6:20, no, 7:10", "from 6:20 to 7:10", "6:20 or ten past seven"))
  expect reading.clarity == :conflicting
  expect reading.estimates.map(estimate => estimate.value) == [1100, 1150]
}

expect read(each("I don't know", "No, I can't remember")).clarity == :unsure

const vocabulary: List<Str> = """
  0 00 6 12 40 999 1840 6:40 0.5 : a an half quarter and past to after before sunset hour minutes am pm ,
  """.words()
  .list()

test "any run of these words can be read" (picks: List<u8>) {
  _ = read(picks.map(pick => vocabulary[Int(pick) % vocabulary.size]).join(" "))
}

// ---- The minutes of a clock time

test "a clock time is read whole, however its minutes are set apart from its hour" {
  (hour, minute) = (each(4..=11), each(1..60))
  expected: List<Int> = [(hour + 12) * 60 + minute]
  for said in [hour, hour + 12] {
    if minute < 10 {
      for zero in ["oh", "o", "zero"] {
        reading = read("about {said} {zero} {minute}")
        expect reading.clarity == :clear and reading.estimates.map(found => found.value) == expected
      }
    }

    // "7, 10" and "18, 19" may be two hours.
    if minute is 10..=12 or (minute is 13..=23 and minute == said + 1) { continue }
    for gap in [": ", " : ", ",", ", ", ". ", ";", ", um, ", " hrs ", "h", " o'clock "] {
      answer = "about {said}{gap}{minute.zero_pad(2)}"
      expect (answer, values_in(answer)) == (answer, expected)
    }
  }
}

type Hour = Int where 4 <= it <= 11
type Past = Int where 10 <= it < 60

test "a range that gives its hour once names its two ends" (hour: Hour, first: Past, last: Past) {
  for said in [hour, hour + 12] {
    // "9:45 or 10" ends on the hour.
    if last is 10..=23 and last - said is 0 | 1 { continue }
    var expected: List<Int> = [(hour + 12) * 60 + first]
    _ = expected.push_unique((hour + 12) * 60 + last)
    for start in ["{said}:{first}", "{said}.{first}", "{said} {first}", "{said}:{first} pm"] {
      for link in ["-", " to ", " or ", "/", ", maybe ", " or about "] {
        // In "6 10/12", the last two numbers are a date.
        if start == "{said} {first}" and link == "/" and first <= 31 and last <= 12 { continue }
        answer = "{start}{link}{last}, I think"
        expect (answer, values_in(answer)) == (answer, expected)
      }
    }
  }
}

test "what follows a clock time is still a time of its own, if it says so" {
  (first, second) = each(
    ("9:45", "10"),
    ("18:45", "19"),
    ("6:45", "7"),
    ("6:45", "10 pm"),
    ("6:45", "19 hrs"),
    ("6:45", "19 10"),
    ("6:45", "10 to 7"),
    ("6:45", "20 past 7"),
    ("6:45", "50 or 55 minutes after sunset"),
  )
  expect times_in("{first}{each(" or ", ", ")}{second}") == times_in(first) + times_in(second)
}

test "a time in words is clear, with spaces or a hyphen between them" {
  (hour, minute) = (each(4..=11), each(10..60))
  for joiner in [" ", "  ", "\t", "\u{a0}", "-", "‐", "‑"] {
    answer = "{spelled(hour)} {spelled(minute).replace("-", joiner)}"
    expect (answer, understood(answer)) == (answer, "{hour}:{minute} pm")
  }
}

// ---- Counts of minutes, and the hours beside them

type Minutes = Int where 1 <= it <= 120

test "a range of minutes names its two ends and no other time" (first: Minutes, last: Minutes) {
  for range in [
    "{first} to {last} minutes",
    "{first} or {last} mins",
    "{first} or maybe {last} minutes",
    "{first}-{last} minutes",
    "{first} – {last}min",
    "{first} -{last} minutes",
    "{first}min-{last}min",
    "between {first} and {last} minutes",
    "from {first} minutes to about {last} minutes",
    "between {first} minutes and {last} minutes",
  ] {
    for (side, sign) in [("after maghrib", 1), ("before sunset", -1)] {
      reading = read("I think it was {range} {side}")
      expect reading.estimates.all(found => found.scale == :after_sunset)
      ends: List<Int> = if first == last { [first] } else { [first, last] }
      expect reading.estimates.map(found => sign * found.value) == ends
      expect reading.best()?.value
        == if (first - last).abs() <= 10 { some(sign * first) } else { none }
      expect reading.clarity is :clear | :conflicting
    }
  }
}

test "the ends of a range may be in words, or in parts of an hour" {
  (range, first, last) = each(
    ("fifteen-twenty minutes", 15, 20),
    ("twenty to twenty-five minutes", 20, 25),
    ("five to seven minutes", 5, 7),
    ("20 or half an hour", 20, 30),
    ("45 minutes - an hour", 45, 60),
    ("half an hour - 40 minutes", 30, 40),
    ("between half an hour and 40 minutes", 30, 40),
    ("between an hour and 45 minutes", 60, 45),
    ("between an hour and a half and 2 hours", 90, 120),
    ("an hour and ten minutes or an hour and a half", 70, 90),
  )
  expect times_in("{range} after sunset")
    == ["{first} minutes after sunset", "{last} minutes after sunset"]
}

test "a range that ends past twelve is never a clock time, even with no unit" {
  (first, last) = (each(1..=30), each(13..=30))
  for joiner in ["to", "or"] {
    reading = read("{first} {joiner} {last} after sunset")
    expect reading.clarity == :vague
    expect reading.estimates.map(found => (found.scale, found.value)) == [(:after_sunset, first)]
  }
}

test "a count of minutes is never the hour, even if the rest isn't understood" {
  count = each(1..=60)
  for words in [
    "{count} or {count + 5}",
    "{count}-{count + 3}",
    "{count} to 20",
    "{count} or so",
    "{count}ish",
    "{count} or 20 or 25",
  ] {
    for rest in ["after the adhan", "later", "after sunset, from the roof"] {
      expect read("{words} minutes {rest}").estimates.all(found => found.scale != :clock)
    }
  }
}

test "a round number that leads up to a count of minutes is a count too" {
  reading = read(
    each(
      "10, maybe 15 minutes after sunset",
      "ten fifteen minutes after sunset",
      "15 to 20 after sunset",
      "10-15 after maghrib",
    )
  )
  expect reading.clarity == :vague and reading.estimates.all(found => found.scale != :clock)
  expect times_in(each("10 or 15 past six", "10-15 minutes past six")) == ["6:10 pm", "6:15 pm"]
}

expect times_in("8, 9, 10 minutes after sunset") == ["10 minutes after sunset"]

test "a clock time beside a count of minutes is still found" {
  clock = each("7", "7pm", "7:10", "7.10", "7-10", "seven ten", "1910", "ten to seven", "5 to 7")
  count = each("20", "15 or 20", "15-20", "between 15 and 20")
  for answer in [
    "at {clock}, {count} minutes after sunset",
    "{count} minutes after sunset, at {clock}",
  ] {
    expect times_in(clock) is [time] and times_in(answer).has(time)
  }
}

expect times_in("five to seven after sunset") == ["6:55 pm"]
expect read("at seven (ten minutes after sunset)").estimates.any(found => found.value >= 19 * 60)

test "a number before a count of minutes is the hour, unless it's a first try at the count" {
  (first, count) = (each(4..=11), each(1..=30))
  is_try = count == first + 1 or (first % 5 == 0 and count - first is 5 | 10 | 15)
  for gap in [", ", ", maybe ", " (", "… ", ", I think "] {
    answer = "{first}{gap}{count} minutes after sunset"
    expect (answer, times_in(answer).has("{first}:00 pm")) == (answer, not is_try)
    if is_try {
      expect (answer, read(answer).clarity) == (answer, estimates.Clarity.vague)
    }
  }
}

test "an hour that's said to be one is never a first try at the count after it" {
  (hour, step) = (each(5, 7, 10, 19), each(1, 5))
  for mark in ["pm", "o'clock", "hrs", "sharp", "this evening", "by my watch"] {
    answer = "{hour} {mark}, {hour + step} minutes after sunset"
    expect (answer, values_in(answer)) == (answer, [(hour % 12 + 12) * 60, hour + step])
  }
}

test "an hour that's given in hrs is a clock time, and isn't counted from the sunset after it" {
  expect understood(each("19 hrs", "19 hrs, just after sunset", "7 hrs I think, after sunset"))
    == "7:00 pm"
}

// ---- Fractions, and times that are counted from another

expect understood("1/2 an hour after maghrib") == "30 minutes after sunset"
expect understood("1 1/2 hours after sunset") == "90 minutes after sunset"
expect read("1/2 hours after sunset").clarity == :vague
expect times_in("one/two hours after sunset") == ["120 minutes after sunset"]
expect times_in("at 7, 1/2 hour after sunset") == ["7:00 pm", "30 minutes after sunset"]
expect times_in("20 March, 1/2 hour after sunset") == ["30 minutes after sunset"]
expect times_in("between five to seven and seven") == ["6:55 pm", "7:00 pm"]
expect understood(each("from ten to seven", "10 minutes before 7")) == "6:50 pm"
expect times_in("maghrib plus an hour") == ["60 minutes after sunset"]
expect values_in("maghrib plus 15, maybe 20") == [15, 20]

// ---- Harmless words

// These come from the lists themselves, so a wording that's added later is tried too.
fn harmless_wordings() -> List<Text> {
  (harmless + phrases.always_harmless).map(run => run.join(" "))
}

const plain_times: List<Str> = """
  7
  seven
  19
  7 o'clock
  7pm
  6:55
  1855
  six fifty-five
  five to seven
  12:10 am
  at sunset
  an hour after sunset
  55 minutes after maghrib
  50 to 55 minutes after sunset
  """.lines()

// "From five to seven" may be a range, which is never clear and ends at 7 pm.
fn makes_a_range(opening: Str, time: Str) -> Bool {
  last =
    splitting.words_of(opening).last_where(word => not counts.hedges.has(word)) else return false
  last is "from" | "between" and time == "five to seven"
}

test "no harmless word before or after a time hides it, or makes it unclear" {
  time = each(plain_times)
  for wording in harmless_wordings() {
    for answer in ["{time} {wording}", "{wording} {time}", "{wording} {time} {wording}"] {
      is_range = makes_a_range(wording, time) and answer.starts_with(wording)
      expect (answer, read(answer))
        == (answer, if is_range { read("7pm").doubted() } else { read(time) })
    }
  }

  expect read(each("{time} (not sure)", "not sure, {time}")) == read(time)
}

type Picks = List<u16> where it.size <= 4

fn harmless_run(picks: Picks) -> Text {
  wordings = harmless_wordings()
  picks.map(pick => wordings[Int(pick) % wordings.size]).join(" ")
}

test "no run of harmless words hides a time, whatever follows it" (before: Picks, after: Picks) {
  // Together these two words are an hour, as in "an hrs 55 minutes after maghrib".
  opening = " {harmless_run(before)}"
  has_an_hour = opening.contains(" a hrs") or opening.contains(" an hrs")
  for time in plain_times {
    if has_an_hour and time.contains("minutes") { continue }
    answer = "{harmless_run(before)} {time} {harmless_run(after)}"
    expected = times_in(if makes_a_range(opening, time) { "7pm" } else { time })
    expect times_in(answer) == expected
    expect times_in("{answer} sharp, from the roof") == expected
  }
}

test "an hour with harmless words after it is found beside another time" {
  expect times_in(each("6 or 7 I think", "between 6 and 7 tonight")) == ["6:00 pm", "7:00 pm"]
  expect times_in("between 7 and 6:45") == ["7:00 pm", "6:45 pm"]
  expect times_in(each("7 and that was", "7 I think", "7 or so") + " 20 minutes after sunset")
    == ["7:00 pm", "20 minutes after sunset"]
}

test "a harmless word that carries a count on doesn't make it an hour" {
  expect times_in(each("20 to sunset", "10 from sunset", "5 and a half minutes later")) == []
  expect times_in(each("10 and 15 minutes after sunset", "between 15 and 22 after sunset"))
    == ["15 minutes after sunset"]
  expect times_in("10 to 7:00") == ["6:50 pm"]
}

// Each "_" is a place where a witness may break off.
const times_in_parts: List<Str> = """
  55 _ minutes _ after _ sunset
  20 _ minutes _ before _ sunset
  an _ hour _ after _ maghrib
  1 _ hour _ after sunset
  2 _ hours _ after sunset
  half _ an _ hour _ after sunset
  three _ quarters _ of _ an _ hour _ after sunset
  an hour _ and _ ten _ minutes _ after sunset
  an hour _ and _ a _ half _ after sunset
  55 _ or _ 45 _ minutes _ after _ sunset
  15 _ to _ 20 _ minutes _ after sunset
  five _ to _ seven
  a _ quarter _ to _ seven
  half _ past _ seven
  ten _ past _ seven
  12 _ minutes _ past _ seven
  six _ fifty-five
  06:55 _ pm
  6:20 _ in the morning
  6 _ o'clock _ in the morning
  at _ sunset
  """.lines()

// The others can be a part of a time, or begin a new thought, as in "at 7, just minutes after
// sunset".
fn mere_asides() -> List<Text> {
  others = "a an and or from between at around pm oclock hrs just only right shortly soon"
  harmless_wordings().filter(aside => not others.words().has(aside) and not aside.words().has("to"))
}

test "a harmless word in the middle of a time doesn't hide it, or turn it into another" {
  parts = each(times_in_parts).split('_').list()
  whole = times_in(parts.join(""))
  expect not whole.is_empty()
  for at in 1..parts.size {
    for aside in mere_asides().flat_map(aside => ["{aside}", ", {aside},"]) {
      answer = "{parts[..at].join("")}{aside}{parts[at..].join("")}"
      expect (answer, times_in(answer)) == (answer, whole)
    }
  }
}

test "an interrupted time is found, but isn't clear" {
  reading = read(each("an hour or so after sunset", "60 minutes, I think, after sunset"))
  expect reading.clarity == :vague and reading.estimates.map(found => found.value) == [60]
}

test "a count of minutes that's interrupted still isn't the hour" {
  reading = read(
    each(
      "20 or so after sunset",
      "20 I think before sunset",
      "20, I think, minutes later",
      "10, I think 15 minutes after sunset",
      "8 or I think 9 minutes after sunset",
      "8 I think or 9 minutes after sunset",
      "between 15 and like 20 minutes after sunset",
    )
  )
  expect reading.clarity == :vague and reading.estimates.all(found => found.scale != :clock)
  expect times_in(each("10 or so past six", "10ish past six")) == ["6:10 pm"]
}

test "an hour isn't run into the new thought that follows it" {
  hour = each(5, 7, 10)
  thought = each(
    ", just minutes after sunset",
    ", a minute after sunset",
    " just after sunset",
    ", after sunset",
    ", just past sunset",
    " or so (12 minutes after sunset)",
    ", I think, 40 minutes after sunset",
    ", or an hour after sunset",
  )
  expect times_in("at {hour}{thought}").has("{hour}:00 pm")
}

// ---- Pauses, dashes and other signs

test "no pause before or after a time hides it" {
  (time, pause) =
    (each(plain_times), each(",", ".", "...", "…", ";", ":", "!", "?", "\n", " - ", "/"))
  for space in ["", " "] {
    expect read("I think{pause}{space}{time}{pause}{space}yes").estimates == read(time).estimates
  }
}

test "a sign between two times never runs them into a clear third" {
  (sign, end) = each((" (", ")"), ("… ", ""), ("، ", ""), (" ≈ ", ""), (" ~", ""))
  expect times_in("at 7{sign}20 minutes after sunset{end}")
    == ["7:00 pm", "20 minutes after sunset"]

  // After a mere pause, the minutes may belong to the hour. Their sum is flagged, but isn't clear.
  between = each(sign, " - ", "–")
  reading = read("an hour{between}45 minutes{end} after sunset")
  found: List<Int> = if between is " (" | "… " | "، " { [105] } else { [60, 45] }
  expect reading.best() is none and reading.estimates.map(time => time.value) == found
}

test "brackets or an ellipsis within one time don't change it" {
  time = each(
    "8 or 9 minutes after sunset",
    "between 15 and 20 minutes after sunset",
    "an hour and ten minutes after sunset",
    "20 after sunset",
    "10 or 15 past seven",
  )
  words = time.words().list()
  start = each(0..words.size)
  end = each(start + 1..=words.size)
  (before, within, after) =
    (words[..start].join(" "), words[start..end].join(" "), words[end..].join(" "))
  expect read(each("{before} ({within}) {after}", "{before}… {within} {after}")) == read(time)
}

// Each of these is more than spaces, or a hyphen alone.
fn breaks() -> List<Text> {
  [
    "–", "—", "−", "--", "…", "...", ",", ".", ";", ":", "/", "(", ")", "\"", "“", "*", "+", "→",
  ].flat_map(sign => ["{sign}", " {sign}", "{sign} ", " {sign} "])
    + [" -", "- ", " - ", " ‐ ", " '", "’ ", "\n"]
}

test "a later time in words is never run into the one before it" {
  (hour, minute) = (each(4..=8), each(10, 20, 30, 40, 45, 50))
  first = "{hour}:{minute} pm"
  for later in hour + 1..=9 {
    for (end, second) in [("", "{later}:00 pm"), (" fifteen", "{later}:15 pm")] {
      for sign in breaks() {
        answer = "{spelled(hour)} {spelled(minute)}{sign}{spelled(later)}{end}"
        expect (answer, times_in(answer)) == (answer, [first, second])
      }
    }
  }
}

test "a number word that breaks off is never clear as one, but still counts if that's later" {
  (tens, unit) = (each(20, 30, 40, 50), each(1..=9))
  for sign in breaks() {
    number = "{spelled(tens)}{sign}{spelled(unit)}"
    expect (number, understood("six {number}")) != (number, "6:{tens + unit} pm")
    expect (number, values_in("six {number}").max())
      == (number, if unit > 6 { (unit + 12) * 60 } else { 18 * 60 + tens + unit })

    count = "{number} minutes after sunset"
    whole = "{tens + unit} minutes after sunset"
    expect (count, understood(count)) != (count, whole)
    if tens > 20 { expect (count, times_in(count)) == (count, [whole]) }
  }
}

test "twenty that breaks off before the rest of a count isn't the hour" {
  count = "twenty{each(" - ", "—", "… ", " (")}five minutes after sunset"
  expect read(count).estimates.all(found => found.scale != :clock)
}

const dashes: List<Str> = ["-", " - ", " -", "- ", "–", " — ", "‑"]

test "an hour and minutes with a dash between them are never clear, and the later reading counts" {
  (hour, minute) = (each(4..=23), each(0..60))
  if hour == 12 { return }
  start = (hour % 12 + 12) * 60
  may_be_next_hour = hour != 11 and minute == (hour + 1) % 24 and (minute >= 10 or hour == 23)
  latest = start + (if may_be_next_hour { 60 } else { minute })
  for dash in dashes {
    range = "{hour}{dash}{minute.zero_pad(2)}"
    for answer in [range, "between {range} hrs", "{range} pm, I think", "{range} outside"] {
      expect (answer, read(answer).best()) == (answer, none)
      expect (answer, values_in(answer).max()) == (answer, latest)
    }
  }
}

test "in words, a hyphen with no spaces is a clear time, unless the next hour may follow it" {
  (hour, minute) = (each([4, 6, 9, 10, 17, 18, 19]), each(10..60))
  time = (hour % 12 + 12) * 60 + minute
  for dash in dashes {
    answer = "{spelled(hour)}{dash}{spelled(minute)}"
    is_clear = dash is "-" | "‑" and minute != hour + 1
    expect (answer, read(answer).best()?.value)
      == (answer, if is_clear { some(time) } else { none })
    expect values_in(answer).any(found => found >= time)
  }
}

test "two numbers with a dash between them are minutes, if they're counted from sunset" {
  (first, last) = (each(1..=30), each(1..=30))
  for dash in dashes {
    for (side, sign) in [("after sunset", 1), ("before maghrib", -1), ("or so after sunset", 1)] {
      answer = "{first}{dash}{last} {side}"
      expect (answer, read(answer).clarity) == (answer, estimates.Clarity.vague)
      expect (answer, read(answer).estimates.map(found => (found.scale, found.value)))
        == (answer, [(:after_sunset, sign * first)])
    }
  }
}

expect times_in("six-fifty… five") == ["6:55 pm"]
expect times_in("six-thirty, five minutes after sunset") == ["6:30 pm", "5 minutes after sunset"]
expect times_in("ten-twelve after sunset") == ["10 minutes after sunset"]
expect understood("seven-thirty after sunset") == "7:30 pm"

test "a time that needs two of the steps in mending.stet gets them in the right order" {
  expect times_in("10 till, um, 7") == ["6:50 pm"]
  expect times_in("1 hr. 10, um, mins. after sunset") == ["70 minutes after sunset"]
  expect times_in("maghrib plus 1 hr, 10 mins") == ["70 minutes after sunset"]
  expect times_in("maghrib plus 5, 20") == ["5 minutes after sunset", "20 minutes after sunset"]
  expect times_in("six, twenty, five") == ["6:25 pm"]
}

// ---- Dates

const month_names: List<Str> = """
  January February March April May June July August September October November December
  """.words()
  .list()

fn ways_to_write(day: Int, month: Int, year: Int) -> List<Text> {
  (name, dd, mm) = (month_names[month - 1], day.zero_pad(2), month.zero_pad(2))
  [
    "{day} {name} {year}",
    "{day} {name}",
    "{day}, {name}, {year}",
    "{dd}-{name[..3]}-{year}",
    "{dd}/{name[..3]}/{year}",
    "Friday the {day}th of {name}, {year}",
    "the twenty-first of {name} {year}",
    "{name} {day}, {year}",
    "{name} {day}",
    "{name[..3]}. {day}th {year}",
    "{name} the twentieth, {year}",
    "{name} {year}",
    "{year} {name} {day}",
    "19-20 {name} {year}",
    "{dd}/{mm}/{year}",
    "{day}/{month}/{year % 100}",
    "{month}/{day}/{year}",
    "{dd}-{mm}-{year}",
    "{dd}.{mm}.{year}",
    "{year}-{mm}-{dd}",
    "20/{mm}",
  ]
}

type Day = Int where 1 <= it <= 31
type Month = Int where 1 <= it <= 12
type Year = Int where 2010 <= it <= 2099

test "a date names no time, and hides none that's beside it" (day: Day, month: Month, year: Year) {
  for date in ways_to_write(day, month, year) {
    expect times_in(date) == []
    for time in ["6:20 pm", "7pm", "1920", "ten to seven", "45 to 55 minutes after sunset"] {
      for answer in [
        "{time} on {date}",
        "{date} at {time}",
        "{date} in the evening, {time}",
        "on {date}, at about {time}",
      ] {
        expect times_in(answer) == times_in(time)

        // It may not be the evening's own date, so somebody has to read it.
        expect read(answer).clarity == :vague
      }
    }
  }
}

test "a time right beside a date isn't taken for a part of it" {
  date = each("20 March 2026", "March 20, 2026", "20th March", "March 20th", "20/03/2026")
  time = each(
    "7",
    "7 pm",
    "7:20",
    "seven twenty",
    "1920",
    "twenty past seven",
    "20 minutes after sunset",
  )
  expect times_in(each("{time}, {date}", "{date}, {time}", "{time} {date}")) == times_in(time)
}

expect times_in(each("20 March 1920 hrs", "seven twenty may be right", "in March, 7 20"))
  == ["7:20 pm"]

expect times_in("2015 March 20 2026") == ["8:15 pm"]
expect times_in("20 March, first seen at 6:20") == ["6:20 pm"]
