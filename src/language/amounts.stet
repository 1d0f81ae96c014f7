// Reads numbers and amounts, as in "20 minutes" or "a fist and a half".
import ./hours
import ./splitting { word_at }

// Nothing that a witness measures takes more than three digits.
internal fn whole_number(word: Str) -> Int? {
  claim if result is not none { is_number(word.bytes) }

  if word.size > 3 { none } else { Int(try word.parse_digits(10)) }
}

// As in "20", "1.5" or "6:40". A date, which `words_of` joins with "_", isn't one.
internal spec fn is_number(word: [u8]) -> Bool {
  every byte in word { byte is '0'..='9' | '.' | ':' }
}

internal spec fn is_amount_word(word: Str) -> Bool {
  is_number(word.bytes)
    or hundredths_in(word) is not none
    or word is "half" | "quarter" | "quarters" | "of" | "a" | "an" | "and"
}

internal fn starts_an_amount(word: Str) -> Bool {
  word[0].is_digit() or word is "a" | "an" | "half" | "quarter"
}

// A value, and the position of the word after it.
internal data Amount { value: Int, end: Int }

// Reads "20 minutes", "half a fist", "an hour and a half" or "a fist and 2 fingers", rounded to the
// nearest whole number of what `unit_size` counts in.
internal fn amount(words: [Text], unit_size: fn(Str) -> Int?) -> Amount? {
  claim if result is some(found) {
    every at, word in words {
      at >= found.end or is_amount_word(word) or unit_size(word) is not none
    }
  }

  count = try hundredths(words, 0)
  unit = try unit_size(word_at(words, count.end))
  var total = count.value * unit, end = count.end + 1
  next = splitting.skip(words, end, ["and"])
  if hundredths(words, next) is some(more)
      and unit_size(word_at(words, more.end)) is some(smaller)
      and (smaller < unit or hundredths_in(words[next]) is not none)
      // "Half an hour - 40 minutes" is a range, and "a fist (10 degrees)" says one thing twice.
      and (next > end or more.value * smaller < total) {
    total += more.value * smaller
    end = more.end + 1
  } else if words[end..] is ["and", "a", "half", ..] {
    total += 50 * unit
    end += 3
  }

  Amount { value: (total + 50) / 100, end }
}

fn hundredths(words: [Text], at: Int) -> Amount? {
  claim if result is some(found) {
    at < found.end <= words.size and every i in at..found.end { is_amount_word(words[i]) }
  }

  match words[at..] {
    ["half", ..] => Amount { value: 50, end: splitting.skip(words, at + 1, ["of", "a", "an"]) }
    ["quarter", ..] => Amount { value: 25, end: splitting.skip(words, at + 1, ["of", "a", "an"]) }
    ["3", "quarters", ..] => Amount {
      value: 75,
      end: splitting.skip(words, at + 2, ["of", "a", "an"]),
    }
    ["a" | "an", ..] => Amount { value: 100, end: at + 1 }
    [fraction, ..] if hundredths_in(fraction) is some(value) => Amount {
      value,
      end: splitting.skip(words, at + 1, ["of", "a", "an"]),
    }

    // A larger number is more likely a clock time's, as in "6 30 1/4 hour after sunset".
    [number, fraction, ..]
      if whole_number(number) is some(whole)
        and whole <= hours.on_a_clock_face
        and hundredths_in(fraction) is some(part) => Amount {
          value: 100 * whole + part,
          end: splitting.skip(words, at + 2, ["of", "a", "an"]),
        }
    [number, "and", "a", "half", ..] => Amount {
      value: 100 * (try whole_number(number)) + 50,
      end: at + 4,
    }
    [number, ..] => {
      (whole, fraction) = number.cut('.')
      places = fraction else ""
      if places.size > 2 { return none }
      value = 100 * (try whole_number(whole)) + (try whole_number(places.pad_end(2, '0')))
      Amount { value, end: at + 1 }
    }
    [] => none
  }
}

internal table hundredths_in(fraction: Str) -> Int? {
  "1/4" => 25
  "1/2" => 50
  "3/4" => 75
  else  => none
}
