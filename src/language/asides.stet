// Finds harmless words that interrupt a time, as in "55 minutes, I think, after sunset".
import ./amounts { Amount, whole_number }
import ./counts
import ./hours
import ./phrases { Wordings }
import ./signs
import ./splitting { word_at }

// Without a limit, each word of a long answer could look through all the rest.
const max_aside_words = 12

// These show that the number before them is an hour, as in "7 pm, 8 minutes after sunset".
const clock_words: List<Str> =
  "pm oclock hrs sharp dot today tonight evening night local watch phone clock".words().list()

// Returns the words without their asides, so that each interrupted time is whole again.
internal fn left_out(words: [Text], harmless: Wordings) -> List<Text> {
  var kept = List<Text>(), at = 0
  while at < words.size {
    previous = copy kept.last() else ","
    kept.push(words[at])
    at += 1 + (size_of_aside(previous, words[at..], harmless) else 0)
  }

  kept
}

// Returns how many harmless words stand between the first word and one that carries it on.
fn size_of_aside(previous: Str, words: [Text], harmless: Wordings) -> Int? {
  var end = 1
  while end < words.size and end <= max_aside_words + 1 {
    if carries_on(previous, words[0], words[1..end], words[end..]) {
      // A range, such as "10 or maybe 15 minutes", needs the words between its ends.
      return if end == 1 or counts.leading(words)?.ending is not none { 0 } else { end - 1 }
    }

    end += try phrases.harmless_size(words[end..], harmless)
  }

  none
}

// Joins a length of time to a shorter one that an aside parts it from, as in "1 hr. 10 mins." They
// become a sum or a range, so that the first isn't lost.
internal fn with_counts_joined(words: [Text], harmless: Wordings) -> List<Text> {
  var kept = List<Text>(), at = 0
  while at < words.size {
    first = counts.last_count(words[at..]) else whole_hours(words[at..])
    size = first?.end else 1
    kept.extend(words[at..at + size])
    at += size
    longer = first else continue
    end = end_of_aside(words, at, harmless)
    shorter = counts.last_count(words[end..]) else continue
    aside = words[at..end]
    if aside is [] | ["and"] or shorter.value >= longer.value { continue }
    is_sum = words[at - 1] != "minutes"
      and longer.value % 60 == 0
      and words[end + shorter.end - 1] == "minutes"
      and shorter.value < limit_on_sum(aside)
    kept.push(if is_sum { "and" } else { "or" })
    at = end
  }

  kept
}

// "6 hrs" and "18 hours" may be clock times, but "4 hours" isn't one.
fn whole_hours(words: [Text]) -> Amount? {
  number = try whole_number(words[0])
  if number <= hours.on_a_clock_face and hours.is_only_a_length(word_at(words, 1)) {
    Amount { value: number * 60, end: 2 }
  } else {
    none
  }
}

// Minutes below this are added to the whole hours before the aside. More may be a second try.
fn limit_on_sum(aside: [Text]) -> Int {
  if aside.all(word => word is "," | "and" | "um" | "er" | "hmm") { return 60 }
  if aside.any(word => word is "or" | "to" | "sorry" | "actually" | "mean" | "meant") {
    0
  } else {
    30
  }
}

// Returns the position of the first word from `start` on that can't be part of an aside.
internal fn end_of_aside(words: [Text], start: Int, harmless: Wordings) -> Int {
  var end = start
  while end < min(words.size, start + max_aside_words) and counts.duration(words[end..]) is none {
    end += phrases.harmless_size(words[end..], harmless) else break
  }

  end
}

fn carries_on(previous: Str, word: Str, aside: [Text], rest: [Text]) -> Bool {
  next = rest[0]
  match word {
    // A fraction in words goes on only to an hour that's in words too.
    "a" | "an" => next is "hour" | "half"
    "half" | "quarter" | "quarters" | "of" =>
      next is "of" | "a" | "an" | "hour" | "hours" | "past" | "to" | "after" | "before"

    // "19 hrs, just after sunset" is a clock time.
    _
      if hours.is_plural(word)
        and whole_number(previous) is some(hour)
        and hours.is_evening_hour(hour) => false
    _ if counts.minutes_per(word) is not none => next is "after" | "before" | "past"
      or (counts.is_joiner(next) and is_amount(word_at(rest, 1)))
    "to" | "or" | "and" => is_amount(next) and joins_counts(previous, word, aside, next)
    "after" | "before" | "past" => next == "sunset" or is_amount(next)
    "at" | "around" => next == "sunset"
    else => (next is "am" | "pm" and (word == "oclock" or is_amount(word)))
      or (whole_number(word) is some(number) and carries_number_on(previous, number, aside, rest))
  }
}

// A number that could be an hour stays one, unless what follows is more likely to count with it.
fn carries_number_on(previous: Str, number: Int, aside: [Text], rest: [Text]) -> Bool {
  // As in "1 and 1/2 hours", but not in "at 7, 1/2 hour after sunset".
  if amounts.hundredths_in(rest[0]) is not none {
    return number < hours.first_of_evening
      or (number <= hours.on_a_clock_face and word_at(rest, 1) == "hours")
  }

  may_be_hour = number < hours.in_a_day

  // As in "at 7, just minutes after sunset".
  starts_afresh = aside.last() is some("a" | "an" | "just" | "only" | "right" | "shortly" | "soon")
  if may_be_hour and starts_afresh { return false }
  is_rough_count = not may_be_hour or number % 5 == 0
  is_unbroken = not may_be_hour or not aside.has(",")
  match rest {
    // "Hours" in full is always counted, but "6, hr" and "6, hrs" may be on the clock.
    ["minutes" | "hours" | "quarters", ..] | ["and", "a", "half", ..] => true
    ["hrs", _, "am" | "pm", ..] => false  // as in "2h30 am"
    [unit, ..] if hours.is_unit(unit) => number < hours.first_of_evening
    ["after" | "before" | "past", "sunset", ..] =>
      (is_rough_count or previous == signs.dash) and is_unbroken
    ["after" | "before" | "past" | "to", hour, ..] if is_amount(hour) => is_rough_count
    ["or" | "to", ..] => is_unbroken and counts.starts_with_count(rest[1..])
    _ if aside.any(word => counts.is_joiner(word)) => false
    [word, ..] if whole_number(word) is some(second) => if counts.starts_with_count(rest) {
      // As in "10, I think 15 minutes" or "8, I think 9 minutes".
      (counts.steps_up(number, second) or counts.is_first_try(number, rest))
        and not aside.any(other => clock_words.has(other))
    } else {
      // As in "six, um, fifty-five", but not in "six ten, maybe twenty-five".
      number < hours.on_a_clock_face
        and hours.in_a_day <= second < 60
        and whole_number(previous) is none
    }
    else => false
  }
}

// "8 or I think 9 minutes" is a range, but "7 or so (10 minutes after sunset)" starts with an hour.
fn joins_counts(first: Str, joiner: Str, aside: [Text], second: Str) -> Bool {
  number =
    whole_number(first) else return counts.minutes_per(first) is not none or first == "quarter"
  if number >= hours.in_a_day or joiner == "to" { return true }

  // as in "1 and, um, a half hours"
  if joiner == "and" and second == "a" { return number < hours.first_of_evening }
  other = whole_number(second) else return false
  aside is not ["so", ..] and (other - number is 1..=5 or counts.steps_up(number, other))
}

fn is_amount(word: Str) -> Bool {
  word[0].is_digit() or word is "a" | "an" | "half" | "quarter"
}
