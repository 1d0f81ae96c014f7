// Finds counts of minutes. In "10 or 15 minutes after sunset", only the words after the 15 show
// that the 10 is one, and not an hour.
import ./amounts { Amount, whole_number }
import ./hours
import ./signs
import ./splitting { word_at }

// A count of `size` words, which shares its ending with a later count. That ending, such as "after
// sunset" or "past 6", starts at `ending`, and is none if the words are too loosely joined to tell.
internal data Count { minutes: Int, size: Int, ending: Int? }

// These make a range of two numbers. "And" does that only after "between", and otherwise makes a
// sum.
const range_joiners: List<Str> = ["to", "or", signs.dash, signs.hyphen]

internal const hedges: List<Str> =
  "about around roughly approximately maybe perhaps even ish".words().list()

const links: List<Str> = range_joiners + hedges
internal const links_and_pauses: List<Str> = links + ",".words().list()

// Whether a word joins two amounts at all, into a range or into a sum.
internal fn is_joiner(word: Str) -> Bool { word == "and" or range_joiners.has(word) }

internal spec fn is_count_word(word: Str) -> Bool {
  amounts.is_amount_word(word)
    or hedges.has(word)
    or word is "between" | "to" | signs.dash | signs.hyphen | "minutes" | "hour" | "hours" | "hr"
      | "hrs"
}

spec fn takes_only_count_words(count: Count?, words: [Text]) -> Bool {
  if count is some(found) {
    every at, word in words { at >= found.size or is_count_word(word) }
  }
}

// Returns the count that the words start with, if it leads up to another.
internal fn leading(words: [Text]) -> Count? {
  claim takes_only_count_words(result, words)

  // allow(may-not-terminate): each call has fewer words, and an answer is at most 1,000 bytes.
  if word_at(words, 0) == "between" { return after_between(words) }
  first = duration(words) else return without_unit(words)
  next = splitting.skip(words, first.end, links)
  Count {
    minutes: first.value,
    size: first.end,
    ending: next + (try last_count(words[next..])).end,
  }
}

// Reads "between X and Y" as "X to Y", or "half an hour and 40 minutes" would be a sum.
fn after_between(words: [Text]) -> Count? {
  proved require words.size > 0 and words[0] == "between"
  claim takes_only_count_words(result, words)

  start = splitting.skip(words, 1, hedges)
  var range = copy words[start..]
  for at in 0..range.size {
    if range[at] != "and" or range[at..] is ["and", "a", "half", ..] { continue }
    range[at] = "to"
    first = try leading(range)
    if first.size != at { break }
    return Count { ..first, size: start + at + 1, ending: first.ending.map(end => start + end) }
  }

  none
}

// A number with no unit may be an hour, as in "at 7, 20 minutes after sunset" or "5 to 7". Unless
// it's plainly joined to a count, it's taken for one only if it's a first try at it.
fn without_unit(words: [Text]) -> Count? {
  claim takes_only_count_words(result, words)

  minutes = try whole_number(word_at(words, 0))
  if words[1..] is ["or", "more" | "less" | "fewer", "minutes", ..] {
    return Count { minutes, size: 1, ending: none }
  }

  next = splitting.skip(words, 1, links_and_pauses)
  (link, rest) = (words[1..next], words[next..])
  is_joined = link.any(word => range_joiners.has(word)) and not link.has(",")
  ending: Int? = if last_count(rest) is some(last) {
    // "20-00 hrs" is a clock time.
    is_rough = minutes % 5 == 0 and rest[0] is not "00" | "01" | "02" | "03"
    is_range = is_joined and (rest[last.end - 1] == "minutes" or is_rough)
    if not (is_range or is_first_try(minutes, rest)) { return none }
    last.end
  } else {
    second = try whole_number(word_at(rest, 0))
    (is_step, after) = (steps_up(minutes, second), word_at(rest, 1))
    if is_step and (after is "after" | "before" | "past" or (after == "to" and is_joined)) {
      1  // as in "10 or 15 past 6"
    } else if is_joined and is_range_with_no_unit(minutes, link, second, rest[1..]) {
      1
    } else if is_step
        or (is_joined and link.has("or"))
        or (link.has(",") and second == minutes + 1) {
      (try leading(rest)).ending  // as in "10 or 15 or 20 minutes"
    } else {
      return none
    }
  }

  Count { minutes, size: 1, ending: if is_joined { ending.map(end => next + end) } else { none } }
}

fn is_range_with_no_unit(first: Int, link: [Text], second: Int, ending: [Text]) -> Bool {
  is_from_sunset = ending is ["after" | "before" | "past", "sunset", ..]
  if link.has(signs.dash) { return is_from_sunset }

  // "Ten-twelve after sunset" is a range, but "seven-thirty after sunset" is a clock time.
  if link.has(signs.hyphen) { return is_from_sunset and second - first is 1..=5 }

  // Nobody means 9:45 pm by "15 to 22 after sunset".
  second > hours.on_a_clock_face and word_at(ending, 0) is "after" | "before"
}

// Whether a number is a first try at the count that `rest` starts with, as in "8, 9 minutes".
internal fn is_first_try(number: Int, rest: [Text]) -> Bool {
  count = last_count(rest) else return false
  count.value == number + 1 or steps_up(number, count.value)
}

internal fn steps_up(first: Int, second: Int) -> Bool {
  first % 5 == 0 and second - first is 5 | 10 | 15
}

// Whether the words start with a count, even one with no unit, as in "20 after sunset".
internal fn starts_with_count(words: [Text]) -> Bool {
  last_count(words) is not none
    or leading(words) is not none
    or (whole_number(word_at(words, 0)) is not none
      and word_at(words, 1) is "after" | "before" | "past")
}

// Four hours or more could be a clock time, as in "10 to 19 hrs".
internal fn last_count(words: [Text]) -> Amount? {
  found = try duration(words)
  if found.value < hours.first_of_evening * 60 or words[found.end - 1] == "minutes" {
    found
  } else {
    none
  }
}

internal fn duration(words: [Text]) -> Amount? { amounts.amount(words, unit => minutes_per(unit)) }

internal fn minutes_per(unit: Str) -> Int? {
  if unit == "minutes" { 1 } else if hours.is_unit(unit) { 60 } else { none }
}
