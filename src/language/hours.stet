// The numbers and words that go with an hour, whether it's one on the clock or a length of time.
import ./amounts { whole_number }

// With no am or pm, a smaller number isn't taken for the time. So "3 hrs" can only be a length.
internal const first_of_evening = 4

internal const on_a_clock_face = 12
internal const in_a_day = 24

// Whether a number may be the hour of an evening, on a 12-hour clock or a 24-hour one.
internal fn is_evening_hour(number: Int) -> Bool { first_of_evening <= number < in_a_day }

// Any word for an hour as a length. `splitting.words_of` has already turned "h" into "hrs".
internal fn is_unit(word: Str) -> Bool { word is "hour" | "hours" | "hr" | "hrs" }

// A plural may follow a clock time, as in "1900 hours", or a choice, as in "1/2 hours" for one or
// two.
internal fn is_plural(word: Str) -> Bool { word is "hours" | "hrs" }

// "6 hrs" may be a clock time, but "6 hours" and "6 hr" can't be.
internal fn is_only_a_length(word: Str) -> Bool { is_unit(word) and not marks_a_clock_time(word) }

// Unlike am and pm, these may follow an hour in either half of the day.
internal fn marks_a_clock_time(word: Str) -> Bool { word is "hrs" | "oclock" }

const clock_separators = ascii_set(":.")

// Cuts "6:20" or "6.20" into its hour and its minutes.
internal fn cut_clock_time(word: Str) -> (Str, Str?) {
  at = word.bytes.find_in(clock_separators) else return (word, none)
  (word[..at], word[at + 1..])
}

internal fn minute_of_hour(digits: Str) -> Int? {
  minutes = try whole_number(digits)
  if digits.size == 2 and minutes < 60 { minutes } else { none }
}
