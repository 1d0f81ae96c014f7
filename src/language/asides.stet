// Finds harmless words that interrupt a time, as in "55 minutes, I think, after sunset".
import ./amounts { starts_an_amount, whole_number }
import ./bare_numbers
import ./counts
import ./hours
import ./phrases { Wordings }
import ./splitting { word_at }

// Without a limit, each word of a long answer could look through all the rest.
const max_aside_words = 12

// Returns the words without their asides, so that each interrupted time is whole again.
internal fn left_out(words: [Text], harmless: Wordings) -> List<Text> {
  var kept = List<Text>(), at = 0
  while at < words.size {
    previous = copy kept.last() else ","
    kept.push(words[at])
    at += 1 + (size_of_aside(previous, words[at..], harmless) else 0)
  }

  kept
}

// Returns how many harmless words stand between the first word and one that carries it on.
fn size_of_aside(previous: Str, words: [Text], harmless: Wordings) -> Int? {
  var end = 1
  while end < words.size and end <= max_aside_words + 1 {
    if carries_on(previous, words[0], words[1..end], words[end..]) {
      // A range, such as "10 or maybe 15 minutes", needs the words between its ends.
      return if end == 1 or counts.leading(words)?.ending is not none { 0 } else { end - 1 }
    }

    end += try phrases.harmless_size(words[end..], harmless)
  }

  none
}

// Returns the position of the first word from `start` on that can't be part of an aside.
internal fn end_of_aside(words: [Text], start: Int, harmless: Wordings) -> Int {
  var end = start
  while end < min(words.size, start + max_aside_words) and counts.duration(words[end..]) is none {
    end += phrases.harmless_size(words[end..], harmless) else break
  }

  end
}

fn carries_on(previous: Str, word: Str, aside: [Text], rest: [Text]) -> Bool {
  next = rest[0]
  match word {
    "a" | "an" => next is "hour" | "half"

    // Beyond an aside, "hr" and "hrs" aren't taken for the unit of a fraction.
    "half" | "quarter" | "quarters" | "of" =>
      next is "of" | "a" | "an" | "hour" | "hours" | "past" | "to" | "after" | "before"
    _ if counts.minutes_per(word) is not none => not ends_clock_time(previous, word)
      and (next is "after" | "before" | "past"
        or (counts.is_joiner(next) and starts_an_amount(word_at(rest, 1))))
    "to" | "or" | "and" => starts_an_amount(next) and match whole_number(previous) {
      some(number) => bare_numbers.starts_range_across_aside(number, word, aside, next)
      none => counts.minutes_per(previous) is not none or previous == "quarter"
    }
    "after" | "before" | "past" => next == "sunset" or starts_an_amount(next)
    "at" | "around" => next == "sunset"
    else => (next is "am" | "pm" and (word == "oclock" or starts_an_amount(word)))
      or (whole_number(word) is some(number)
        and bare_numbers.goes_on_after_aside(previous, number, aside, rest))
  }
}

// As in "19 hrs, just after sunset".
fn ends_clock_time(previous: Str, unit: Str) -> Bool {
  hours.is_plural(unit) and whole_number(previous) is some(hour) and hours.is_evening_hour(hour)
}
