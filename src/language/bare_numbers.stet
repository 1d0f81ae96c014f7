// Decides whether a number with no unit, such as the 7 of "at 7", is an hour or counts something.
//
// A number that could be an hour stays one, since a late time must not be lost. It's a count only
// where the words after it show that:
// - a unit, or a word that isn't harmless, as in "with 5 friends" (`is_counting`)
// - a count that it leads up to, as in "10 or 15 minutes" (`leading_count`)
// - either of those beyond an aside, as in "10, I think, minutes" (`goes_on_after_aside` and
//   `starts_range_across_aside`)
//
// Two kinds depend on the words before them instead, so mending.stet rewords those first:
// "maghrib plus 20" (`added_minutes`), and "6: 20" (`may_be_lone_minutes`).
import ./amounts { Amount, starts_an_amount, whole_number }
import ./counts { Count }
import ./hours
import ./phrases { Wordings }
import ./signs
import ./splitting { word_at }

// A harmless word after a number counts nothing, so "about 7 I think" is as late as "about 7".
internal fn is_counting(words: [Text], harmless: Wordings) -> Bool {
  if counts.last_count(words) is not none { return true }
  match words[1..] {
    ["am", ..] => false
    ["to" | "from", "sunset", ..] => true
    ["to" | signs.dash | signs.hyphen, next, ..] if next[0].is_digit() => true
    ["and", ..] => counts.starts_with_count(words[2..])
    else => not phrases.starts_harmless(words[1..], harmless)
  }
}

// ---- Before a count

// A number before a count may be an hour, as in "at 7, 20 minutes after sunset" or "5 to 7". Unless
// it's plainly joined to the count, it's taken for one only if it's a first try at it.
internal fn leading_count(words: [Text]) -> Count? {
  claim counts.takes_only_count_words(result, words)

  minutes = try whole_number(word_at(words, 0))
  if words[1..] is ["or", "more" | "less" | "fewer", "minutes", ..] {
    return Count { minutes, size: 1, ending: none }
  }

  next = splitting.skip(words, 1, counts.links_and_pauses)
  (link, rest) = (words[1..next], words[next..])
  is_joined = link.any(word => counts.range_joiners.has(word)) and not link.has(",")
  ending: Int? = if counts.last_count(rest) is some(last) {
    // "20-00 hrs" is a clock time.
    is_rough = is_round(minutes) and rest[0] is not "00" | "01" | "02" | "03"
    is_range = is_joined and (rest[last.end - 1] == "minutes" or is_rough)
    if not (is_range or is_first_try(minutes, rest)) { return none }
    last.end
  } else {
    second = try whole_number(word_at(rest, 0))
    (is_step, after) = (steps_up(minutes, second), word_at(rest, 1))
    if is_step and (after is "after" | "before" | "past" or (after == "to" and is_joined)) {
      1  // as in "10 or 15 past 6"
    } else if is_joined and is_range_with_no_unit(minutes, link, second, rest[1..]) {
      1
    } else if is_step
        or (is_joined and link.has("or"))
        or (link.has(",") and second == minutes + 1) {
      (try counts.leading(rest)).ending  // as in "10 or 15 or 20 minutes"
    } else {
      return none
    }
  }

  Count { minutes, size: 1, ending: if is_joined { ending.map(end => next + end) } else { none } }
}

fn is_range_with_no_unit(first: Int, link: [Text], second: Int, ending: [Text]) -> Bool {
  is_from_sunset = ending is ["after" | "before" | "past", "sunset", ..]
  if link.has(signs.dash) { return is_from_sunset }

  // "Ten-twelve after sunset" is a range, but "seven-thirty after sunset" is a clock time.
  if link.has(signs.hyphen) { return is_from_sunset and is_just_above(first, second) }

  // Nobody means 9:45 pm by "15 to 22 after sunset".
  second > hours.on_a_clock_face and word_at(ending, 0) is "after" | "before"
}

// Whether a number is a first try at the count that `rest` starts with, as in "8, 9 minutes".
fn is_first_try(number: Int, rest: [Text]) -> Bool {
  count = counts.last_count(rest) else return false
  count.value == number + 1 or steps_up(number, count.value)
}

// People guess at minutes in fives, as in "10, maybe 15".
fn is_round(number: Int) -> Bool { number % 5 == 0 }

fn steps_up(first: Int, second: Int) -> Bool { is_round(first) and second - first is 5 | 10 | 15 }

fn is_just_above(first: Int, second: Int) -> Bool { second - first is 1..=5 }

// ---- Before an aside

// These show that the number before them is an hour, as in "7 pm, 8 minutes after sunset".
const clock_words: List<Str> =
  "pm oclock hrs sharp dot today tonight evening night local watch phone clock".words().list()

// Whether the number belongs with `rest`, the words after the aside. `previous` is the word before
// it.
internal fn goes_on_after_aside(previous: Str, number: Int, aside: [Text], rest: [Text]) -> Bool {
  is_too_small_for_the_time = number < hours.first_of_evening

  // As in "1 and 1/2 hours", but not in "at 7, 1/2 hour after sunset".
  if amounts.hundredths_in(rest[0]) is not none {
    return is_too_small_for_the_time
      or (number <= hours.on_a_clock_face and word_at(rest, 1) == "hours")
  }

  may_be_hour = number < hours.in_a_day

  // As in "at 7, just minutes after sunset".
  starts_afresh = aside.last() is some("a" | "an" | "just" | "only" | "right" | "shortly" | "soon")
  if may_be_hour and starts_afresh { return false }
  is_rough_count = not may_be_hour or is_round(number)
  is_unbroken = not may_be_hour or not aside.has(",")
  match rest {
    // "Hours" in full takes any number, and the other words for an hour only a small one.
    ["minutes" | "hours" | "quarters", ..] | ["and", "a", "half", ..] => true
    ["hrs", _, "am" | "pm", ..] => false  // as in "2h30 am"
    [unit, ..] if hours.is_unit(unit) => is_too_small_for_the_time
    ["after" | "before" | "past", "sunset", ..] =>
      (is_rough_count or previous == signs.dash) and is_unbroken
    ["after" | "before" | "past" | "to", hour, ..] if starts_an_amount(hour) => is_rough_count
    ["or" | "to", ..] => is_unbroken and counts.starts_with_count(rest[1..])
    _ if aside.any(word => counts.is_joiner(word)) => false
    [word, ..] if whole_number(word) is some(second) => if counts.starts_with_count(rest) {
      // As in "10, I think 15 minutes" or "8, I think 9 minutes".
      (steps_up(number, second) or is_first_try(number, rest))
        and not aside.any(other => clock_words.has(other))
    } else {
      // As in "six, um, fifty-five", but not in "six ten, maybe twenty-five".
      can_only_be_minutes = hours.in_a_day <= second < 60
      number < hours.on_a_clock_face and can_only_be_minutes and whole_number(previous) is none
    }
    else => false
  }
}

// "8 or I think 9 minutes" is a range, but "7 or so (10 minutes after sunset)" starts with an hour.
internal fn starts_range_across_aside(
  number: Int,
  joiner: Str,
  aside: [Text],
  second: Str,
) -> Bool {
  if number >= hours.in_a_day or joiner == "to" { return true }

  // As in "1 and, um, a half hours".
  if joiner == "and" and second == "a" { return number < hours.first_of_evening }
  other = whole_number(second) else return false
  aside is not ["so", ..] and (is_just_above(number, other) or steps_up(number, other))
}

// ---- After another time

// After "sunset plus", a number is minutes, unless it's a clock time or may be counting something
// else.
internal fn added_minutes(words: [Text], harmless: Wordings) -> Amount? {
  if counts.last_count(words) is some(count) { return count }
  (value, next) = (try whole_number(word_at(words, 0)), word_at(words, 1))
  is_hour = next == "pm" or hours.marks_a_clock_time(next)
  if is_hour or not phrases.starts_harmless(words[1..], harmless) { return none }
  Amount { value, end: 1 }
}

// In "plus 20 or 7" and "plus 5, 7", the 7 may be the hour.
internal fn is_next_try(first: Int, link: [Text], second: Int) -> Bool {
  if link.has(",") { steps_up(first, second) } else { second >= first }
}

// Whether the words start with a number, and nothing after it shows what it is.
internal fn may_be_lone_minutes(words: [Text], harmless: Wordings) -> Bool {
  number = whole_number(words[0]) else return false
  next = word_at(words, 1)
  is_hour =
    hours.marks_a_clock_time(next) or (number <= hours.on_a_clock_face and next is "am" | "pm")
  not is_hour and not is_counting(words, harmless) and counts.leading(words) is none
}
