// Finds dates, as in "20 March 2026" or "20/03/2026", so that their numbers aren't read as times.
import ./amounts { whole_number }
import ./hours
import ./signs
import ./splitting { word_at }

const months: List<Str> = """
  january february march april may june july august september october november december
  jan feb mar apr jun jul aug sep sept oct nov dec
  """.words()
  .list()

const ordinals: List<Str> = """
  first second third fourth fifth sixth seventh eighth ninth tenth eleventh twelfth thirteenth
  fourteenth fifteenth sixteenth seventeenth eighteenth nineteenth twentieth thirtieth
  """.words()
  .list()

const openers: List<Str> = """
  on the monday tuesday wednesday thursday friday saturday sunday ,
  """.words()
  .list()

// Makes each date one word, after a pause that ends any time before it. That word is never
// understood or harmless, since the date may not be the evening's own.
internal fn joined(words: [Text]) -> List<Text> {
  var kept = List<Text>(), at = 0
  while at < words.size {
    rest = words[at..]
    start = splitting.skip(rest, 0, openers)
    if size_of_date(rest[start..]) is some(size) {
      kept.push(",")
      kept.push(rest[start..start + size].join("_"))
      at += start + size
    } else {
      kept.push(rest[0])
      at += 1
    }
  }

  kept
}

// Returns how many words the date at the start has.
fn size_of_date(words: [Text]) -> Int? {
  in_numbers(words) else with_month(words) else with_year_first(words)
}

fn in_numbers(words: [Text]) -> Int? {
  size = match words {
    [dotted, ..] if dotted.count(".") == 2 => 1
    [year, "/" | signs.dash, month, "/" | signs.dash, day, ..]
      if is_recent_year(year) and is_day_and_month(day, month) => 5
    [a, "/" | signs.dash, b, "/" | signs.dash, year, ..]
      if words[1] == words[3]
        and (is_day_and_month(a, b) or is_day_and_month(b, a))
        and (is_year(year) or year.size == 2) => 5

    // "7/8" is more likely two hours.
    [day, "/", month, ..] if is_day_and_month(day, month) and month.size == 2 => 3
    else => return none
  }

  if is_time_at(words, size - 1) { none } else { size }
}

// In "2015 March 20 2026", the first number is a time.
fn with_year_first(words: [Text]) -> Int? {
  if not is_recent_year(word_at(words, 0)) or not months.has(word_at(words, 1)) { return none }

  size = 1 + (try with_month(words[1..]))
  if is_year(words[size - 1]) { none } else { size }
}

fn with_month(words: [Text]) -> Int? {
  day_end = end_of_day(words, 0) else 0
  month = if day_end == 0 { 0 } else { splitting.skip(words, day_end, ["of", ",", "/"]) }
  is_verb = word_at(words, month + 1) is "be" | "have" | "not"
  if not months.has(word_at(words, month)) or is_verb { return none }

  // With a number on each side, one is a time: "20 March 7", but "7 March 20th" and "7, March 20".
  is_day_first = day_end > 0 and word_at(words, day_end) != ","
  next = splitting.skip(words, month + 1, ["the", ",", "/"])
  if end_of_day(words, next) is some(end) and not is_time_at(words, end - 1) {
    is_plainly_day = end > next + 1 or end_of_year(words, end) is not none
    if is_plainly_day or (not is_day_first and words[month + 1] != ",") {
      return if day_end > 0 { none } else { end_of_year(words, end) else end }
    }
  }

  end_of_year(words, month + 1) else (if day_end > 0 { month + 1 } else { none })
}

// Reads "20", "20th", "twenty-first" or the night of "19-20", and returns the position after it.
fn end_of_day(words: [Text], at: Int) -> Int? {
  if ordinals.has(word_at(words, at)) { return at + 1 }
  day = try day_number(word_at(words, at))
  next = word_at(words, at + 1)
  if next is signs.dash | signs.hyphen | "/" and day_number(word_at(words, at + 2)) == day + 1 {
    return at + 3
  }

  if next is "st" | "nd" | "rd" | "th" or (day % 10 == 0 and ordinals.has(next)) {
    at + 2
  } else {
    at + 1
  }
}

// After a pause, "1920" is more likely a time than a year.
fn end_of_year(words: [Text], at: Int) -> Int? {
  next = splitting.skip(words, at, [",", "/", "of", "in"])
  year = word_at(words, next)
  is_likely = if word_at(words, at) == "," { is_recent_year(year) } else { is_year(year) }
  if is_likely and not is_time_at(words, next) { next + 1 } else { none }
}

// Whether the word after the number at `at` shows that it's a time, or a count of minutes.
fn is_time_at(words: [Text], at: Int) -> Bool {
  match word_at(words, at + 1) {
    unit if hours.is_plural(unit) => true
    "am" | "pm" | "p" | "oclock" | "minutes" | "mins" | "min" | "past" =>
      not is_recent_year(words[at])
    else => false
  }
}

fn day_number(word: Str) -> Int? {
  day = try whole_number(word)
  if 1 <= day <= 31 { day } else { none }
}

fn is_day_and_month(day: Str, month: Str) -> Bool {
  day_number(day) is not none and whole_number(month) is some(1..=12)
}

fn is_year(word: Str) -> Bool { word.size == 4 and word.parse_digits(10) is not none }

fn is_recent_year(word: Str) -> Bool { is_year(word) and word.starts_with("20") }
