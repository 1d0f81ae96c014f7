// Reads when a witness saw it, as in "twenty to seven" or "half an hour after maghrib".
//
// 1. splitting.stet makes words of the answer, with each date as one word.
// 2. mending.stet makes a broken time whole, as in "an hour, I think, after sunset".
// 3. `phrase_at` reads each time. It asks counts.stet for a count of minutes before it tries the
//    clock, and bare_numbers.stet whether a number with no unit is an hour.
// 4. phrases.stet judges the answer's clarity by the words that are left over.
import ../estimates { Estimate, Reading, Topic }
import ./amounts { Amount, whole_number }
import ./bare_numbers
import ./counts
import ./hours { minute_of_hour }
import ./mending
import ./phrases { Phrase, Wordings }
import ./signs
import ./splitting { word_at }

const margin_minutes = 10

const harmless: Wordings = phrases.wordings("""
  at, right, from, to, between, and, near, nearer, close to, closer to, first, when, time,
  local time, pm, oclock, hrs, sharp, on the dot, today, tonight, this evening, that evening,
  at night, last night, by my watch, by my phone, by the clock, on my watch, on my phone,
  on the clock, my watch said, my phone said, somewhere, sometime, shortly, soon
  """)

// If a time is interrupted or cut short, it's read as if it were whole, so that it can be flagged.
// The witness may have meant something else, so they're still asked again.
pub fn read(answer: Str) -> Reading {
  claim if result.clarity == :clear { phrases.has_no_stray_sign(answer) }
  claim if result.clarity == :clear { has_only_time_words(splitting.words_of(answer)) }

  as_said = phrases.read(answer, harmless, words => phrase_at(words))
  said = splitting.words_of(answer)
  whole = mending.made_whole(said, harmless)
  if whole == said { return as_said }
  mended = phrases.read_words(whole, harmless, words => phrase_at(words))
  if mended.estimates == as_said.estimates { as_said } else { mended.doubted() }
}

// Adds the times in an answer on another topic to its reading, so that a late one is flagged.
pub fn added_to(reading: Reading, topic: Topic, answer: Str) -> Reading {
  claim if result.clarity == :clear { result == reading }
  claim if result.clarity != :clear { result.possible_times == read(answer).estimates }

  whole = mending.made_whole(splitting.words_of(answer), harmless)
  found = phrases.read_words(whole, harmless, words => unmistakable_at(words, topic)).estimates
  if found.is_empty() and reading.clarity == :clear { return reading }
  Reading {
    ..reading.doubted(),
    estimates: reading.estimates + found,
    possible_times: read(answer).estimates,
  }
}

// On another topic, "7", "5 to 7" and "7.15" are more likely angles than times.
fn unmistakable_at(words: [Text], topic: Topic) -> Phrase? {
  found = try phrase_at(words)

  // The first end of a range shares its unit with the second.
  (time, said) = (try found.estimate, words[..counts.leading(words)?.ending else found.size])
  if time.scale == :after_sunset or said.any(word => word is "am" | "pm" | "minutes") {
    return found
  }

  // A bright edge can be at "7:30", but not at "19:30".
  hour = (said.first_where(word => word.has(':')) else said[0]).cut(':').0
  is_on_face =
    time.value % 30 == 0 and whole_number(hour) is not some(0 | 13..=23) and not said.has("before")
  if topic == :tilt and is_on_face { return none }
  if said.any(word => word.has(':') or word is "past" | "quarter") { return found }

  // The 20 of "six twenty to 7:00" isn't left to count back from the range's end.
  is_range = word_at(words, found.size) is "to" | "before"
  if is_range { Phrase { estimate: none, size: found.size } } else { none }
}

spec fn has_only_time_words(words: [Text]) -> Bool {
  every at, word in words {
    is_time_word(word) or phrases.is_harmless_at(words, at, harmless)
  }
}

// Only proofs use this list. A phrase that takes a word which isn't on it fails them.
spec fn is_time_word(word: Str) -> Bool {
  counts.is_count_word(word)
    or word is "at" | "around" | "sunset" | "after" | "before" | "past" | "oclock" | "am" | "pm"
    or word is "oh" | "o" | "from"
}

spec fn takes_only_time_words(phrase: Phrase?, words: [Text]) -> Bool {
  if phrase is some(found) {
    every at, word in words { at >= found.size or is_time_word(word) }
  }
}

fn phrase_at(words: [Text]) -> Phrase? {
  claim takes_only_time_words(result, words)

  count = counts.leading(words)
    else return from_sunset(words)
      else range_of_hours(words)
      else from_the_clock(words)
      else on_the_clock(words)

  // The first end of a range is read as if it had been said in full. It's never an hour.
  var in_full: List<Text> = ["{count.minutes}", "minutes"]
  in_full.extend(words[(try count.ending)..])
  Phrase { ..try (from_sunset(in_full) else from_the_clock(in_full)), size: count.size }
}

fn from_sunset(words: [Text]) -> Phrase? {
  claim takes_only_time_words(result, words)

  match words {
    ["at" | "around", "sunset", ..] => return phrase(:after_sunset, 0, 2)
    ["after" | "before", "sunset", ..] => return Phrase { estimate: none, size: 2 }
    else => {}
  }

  duration = try counts.duration(words)
  minutes = match words[duration.end..] {
    ["after" | "past", "sunset", ..] => duration.value
    ["before", "sunset", ..] => -duration.value
    else => return none
  }

  // "1/2 hours" may be one or two of them.
  is_doubtful = amounts.hundredths_in(words[0]) is not none and hours.is_plural(word_at(words, 1))
  Phrase { ..phrase(:after_sunset, minutes, duration.end + 2), is_doubtful }
}

// "From 5 to 7" and "20 to 21" look like minutes before an hour, but may be a range that ends at
// it.
fn range_of_hours(words: [Text]) -> Phrase? {
  claim takes_only_time_words(result, words)

  has_opener = word_at(words, 0) is "from" | "between"
  start = if has_opener { splitting.skip(words, 1, counts.hedges) } else { 0 }
  [digits, "to", end, ..] = words[start..] else return none
  (first, last) = (try whole_number(digits), try whole_number(hours.cut_clock_time(end).0))
  is_range = if has_opener {
    first < last
  } else {
    first > hours.on_a_clock_face and last == first + 1
  }

  if not is_range or counts.leading(words[start..]) is not none { return none }
  before = try from_the_clock(words[start..])

  // In "between five to seven and seven", it's only the range's first end.
  size = start + before.size
  if words[size..] is ["and" | "to", next, ..] and next[0].is_digit() { return none }
  Phrase { ..phrase(:clock, (try before.estimate).value + first, size), is_doubtful: true }
}

// Reads minutes past or to an hour, or else a longer phrase that's counted back from a clock time.
fn from_the_clock(words: [Text]) -> Phrase? {
  claim takes_only_time_words(result, words)

  longer = counted_back(words) else return past_or_to(words)
  usual = past_or_to(words) else return longer
  if usual.size >= longer.size or counts.starts_with_count(words[usual.size..]) {
    usual
  } else {
    longer
  }
}

// As in "quarter to 7:00" or "half an hour before 7". It's never clear, as "5 to 7:00" may be a
// range.
fn counted_back(words: [Text]) -> Phrase? {
  claim takes_only_time_words(result, words)

  count = counts.last_count(words)
    else Amount { value: try usual_minutes(word_at(words, 0)), end: 1 }
  link = word_at(words, count.end)
  if link is not "to" | "before" { return none }
  rest = words[count.end + 1..]
  if from_sunset(rest) is not none or counts.leading(rest) is not none { return none }
  clock = try (past_or_to(rest) else on_the_clock(rest))
  time = (try clock.estimate).value

  // "5 to 6:55" can only be a range.
  if link == "to" and time % 60 != 0 { return none }
  Phrase { ..phrase(:clock, time - count.value, count.end + 1 + clock.size), is_doubtful: true }
}

// Only these count minutes back with no unit, since "6 to 7" is more likely a range than 6:54.
fn usual_minutes(word: Str) -> Int? {
  claim if result is not none { is_time_word(word) }

  if word == "quarter" { return 15 }
  minutes = try whole_number(word)
  if minutes is 5 | 10 | 15 | 20 | 25 { minutes } else { none }
}

fn past_or_to(words: [Text]) -> Phrase? {
  claim takes_only_time_words(result, words)

  at = splitting.skip(words, 1, ["minutes"])
  minutes = match word_at(words, 0) {
    "quarter" => 15
    "half" => 30
    else => try whole_number(word_at(words, 0))
  }

  is_usual = at > 1 or usual_minutes(words[0]) is not none
  offset = match word_at(words, at) {
    "past" | "after" if minutes < 60 => minutes
    "to" | "before" if minutes < 60 and is_usual => -minutes
    else => return none
  }

  on_the_hour(words, at + 1, word_at(words, at + 1), offset)
}

fn on_the_clock(words: [Text]) -> Phrase? {
  claim takes_only_time_words(result, words)

  first = word_at(words, 0)
  if hours.cut_clock_time(first) is (hour, some(minutes)) {
    return on_the_hour(words, 0, hour, try minute_of_hour(minutes))
  }

  if first.size == 4 and first.parse_digits(10) is not none {
    return on_the_hour(words, 0, first[..2], try minute_of_hour(first[2..]))
  }

  if words is [_, "oh" | "o" | "0", last, ..]
      and whole_number(last) is some(minutes)
      and minutes < 10 {
    return on_the_hour(words, 2, first, minutes)
  }

  if words is [_, signs.dash | signs.hyphen, digits, ..]
      and minute_of_hour(digits) is some(minutes) {
    return across_a_dash(words, minutes)
  }

  if minute_of_hour(word_at(words, 1)) is some(minutes) {
    return on_the_hour(words, 1, first, minutes)
  }

  hour = try on_the_hour(words, 0, first, 0)
  if bare_numbers.is_counting(words, harmless) { none } else { hour }
}

// "6-20" may be a range, so it's never clear, though "six-twenty" is. "18-19" and its like in words
// may be two hours, and are as late as the later way to read them.
fn across_a_dash(words: [Text], minutes: Int) -> Phrase? {
  proved require words is [_, signs.dash | signs.hyphen, _, ..]
    and whole_number(words[2]) is not none
  claim takes_only_time_words(result, words)

  (first, second) = (words[0], words[2])
  var latest = try on_the_hour(words, 2, first, minutes)
  may_be_next_hour =
    second == (((try whole_number(first)) + 1) % hours.in_a_day).zero_pad(first.size)
  if may_be_next_hour
      and on_the_hour(words, 2, second, 0) is some(next_hour)
      and (try next_hour.estimate).value > (try latest.estimate).value {
    latest = next_hour
  }

  Phrase { ..latest, is_doubtful: words[1] == signs.dash or may_be_next_hour }
}

// Finishes a phrase whose numbers end with the word at `last`, and which may go on with am or pm.
//
// Every morning hour counts as the morning after, so that it's later than the evening's moonset.
// An hour that could be either isn't guessed at, unless it's an ordinary one for an evening.
fn on_the_hour(words: [Text], last: Int, digits: Str, offset: Int) -> Phrase? {
  said = try whole_number(digits)
  next = splitting.skip(words, last + 1, ["oclock", "ish"])
  suffix = word_at(words, next)
  hour = match said {
    1..=12 if suffix == "am" => said % 12 + 24
    1..=11 if suffix == "pm" => said + 12
    _ if hours.first_of_evening <= said < hours.on_a_clock_face and not digits.starts_with("0") =>
      said + 12
    13..=23 if suffix != "am" => said
    0 if digits == "00" => 24
    else => return none
  }

  phrase(:clock, hour * 60 + offset, if suffix is "am" | "pm" { next + 1 } else { next })
}

fn phrase(scale: estimates.Scale, value: Int, size: Int) -> Phrase {
  Phrase { estimate: Estimate { scale, value, margin: margin_minutes }, size }
}
