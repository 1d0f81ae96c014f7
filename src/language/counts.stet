// Finds counts of minutes. In "10 or 15 minutes after sunset", only the words after the 15 show
// that the 10 is one, and not an hour.
import ./amounts { Amount, whole_number }
import ./bare_numbers
import ./hours
import ./signs
import ./splitting { word_at }

// A count of `size` words, which shares its ending with a later count. That ending, such as "after
// sunset" or "past 6", starts at `ending`, and is none if the words are too loosely joined to tell.
internal data Count { minutes: Int, size: Int, ending: Int? }

// These make a range of two numbers. "And" does that only after "between", and otherwise makes a
// sum.
internal const range_joiners: List<Str> = ["to", "or", signs.dash, signs.hyphen]

internal const hedges: List<Str> =
  "about around roughly approximately maybe perhaps even ish".words().list()

const links: List<Str> = range_joiners + hedges
internal const links_and_pauses: List<Str> = links + ",".words().list()

// Whether a word joins two amounts at all, into a range or into a sum.
internal fn is_joiner(word: Str) -> Bool { word == "and" or range_joiners.has(word) }

internal spec fn is_count_word(word: Str) -> Bool {
  amounts.is_amount_word(word)
    or hedges.has(word)
    or word is "between" | "to" | signs.dash | signs.hyphen | "minutes" | "hour" | "hours" | "hr"
      | "hrs"
}

internal spec fn takes_only_count_words(count: Count?, words: [Text]) -> Bool {
  if count is some(found) {
    every at, word in words { at >= found.size or is_count_word(word) }
  }
}

// Returns the count that the words start with, if it leads up to another.
internal fn leading(words: [Text]) -> Count? {
  claim takes_only_count_words(result, words)

  // allow(may-not-terminate): each call has fewer words, and an answer is at most 1,000 bytes.
  if word_at(words, 0) == "between" { return after_between(words) }
  first = duration(words) else return bare_numbers.leading_count(words)
  next = splitting.skip(words, first.end, links)
  Count {
    minutes: first.value,
    size: first.end,
    ending: next + (try last_count(words[next..])).end,
  }
}

// Reads "between X and Y" as "X to Y", or "half an hour and 40 minutes" would be a sum.
fn after_between(words: [Text]) -> Count? {
  proved require words.size > 0 and words[0] == "between"
  claim takes_only_count_words(result, words)

  start = splitting.skip(words, 1, hedges)
  var range = copy words[start..]
  for at in 0..range.size {
    if range[at] != "and" or range[at..] is ["and", "a", "half", ..] { continue }
    range[at] = "to"
    first = try leading(range)
    if first.size != at { break }
    return Count { ..first, size: start + at + 1, ending: first.ending.map(end => start + end) }
  }

  none
}

// Whether the words start with a count, even one with no unit, as in "20 after sunset".
internal fn starts_with_count(words: [Text]) -> Bool {
  last_count(words) is not none
    or leading(words) is not none
    or (whole_number(word_at(words, 0)) is not none
      and word_at(words, 1) is "after" | "before" | "past")
}

// Four hours or more could be a clock time, as in "10 to 19 hrs".
internal fn last_count(words: [Text]) -> Amount? {
  found = try duration(words)
  if found.value < hours.first_of_evening * 60 or words[found.end - 1] == "minutes" {
    found
  } else {
    none
  }
}

internal fn duration(words: [Text]) -> Amount? { amounts.amount(words, unit => minutes_per(unit)) }

internal fn minutes_per(unit: Str) -> Int? {
  if unit == "minutes" { 1 } else if hours.is_unit(unit) { 60 } else { none }
}
