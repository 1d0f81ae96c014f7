// Splits an answer into words, with one spelling for each number, synonym and sign.
import unicode
import ./amounts { whole_number }
import ./counts
import ./dates
import ./places

// Other ways of saying the same thing. Each is replaced by the first, in this order.
const synonyms: List<List<Str>> = [
  [
    "unsure", "dont know", "do not know", "not sure", "not certain", "no idea", "dont remember",
    "do not remember", "cant remember", "cannot remember", "dont recall", "cant recall",
    "cant tell", "cant say", "couldnt tell", "didnt notice", "did not notice",
  ],
  ["im", "i am"],
  ["oclock", "o clock"],
  ["pm", "p , m", "in the evening", "in the afternoon"],
  ["am", "a , m", "in the morning"],
  ["2", "a couple of"],
  ["minutes", "minute", "mins", "min", "or so minutes", "minutes or so", "ish minutes"],
  ["hrs", "h"],
  ["span", "hand span", "hands span"],
  ["spans", "hand spans", "hands spans"],
  names_of_sunset,
]

const names_of_sunset: List<Str> = [
  "sunset", "the sunset", "sundown", "maghrib", "the sun set", "the sun had set",
  "the sun went down",
]

// Returns lower-case words, with numbers in ASCII digits, "," for any pause and "-" for a dash
// between two amounts. "=" is a hyphen that may bind two numbers into one time, as in "six-thirty".
// None is empty.
internal fn words_of(answer: Str) -> List<Text> {
  chars = unicode.lower(answer).char_list()
  var spaced = " "
  for at, c in chars {
    is_after_digit = at > 0 and unicode.is_digit(chars[at - 1])
    is_before_digit = at + 1 < chars.size and unicode.is_digit(chars[at + 1])
    if unicode.digit_value(c) is some(digit) {
      spaced.add_int(digit)
      if not is_before_digit and chars.get(at + 1) is not some(':' | '.') { spaced.push(' ') }
    } else if unicode.is_letter(c) {
      spaced.push_char(c)
      if is_before_digit { spaced.push(' ') }
    } else {
      spaced.add(match c {
        '\'' | '’' | '‘' if is_inside_word(chars, at) => ""
        ':' if is_after_digit and is_before_digit => ":"
        '.' if is_after_digit and is_before_digit => "."
        '.' if is_before_digit and starts_fraction(chars[..at]) => " 0."
        '-' | '−' if is_before_digit and is_sign(chars[..at]) => " minus "
        '-' | '‐' | '‑' if is_inside_word(chars, at) => " = "
        '-' | '−' | '‐' | '‑' | '–' | '—' => " - "
        '°' => " degrees "
        '½' => " half "
        '~' | '≈' => " about "
        '@' => " at "
        '&' => " and "
        '+' if names_of_sunset.any(name => spaced.trim_end().ends_with(name)) => " plus "
        ',' | ';' | ':' | '!' | '?' | '\n' | '،' => " , "
        '(' | ')' | '…' => " ( "
        '.' | '/' => " {c} "
        _ if c.is_space() or unicode.is_default_ignorable(c) => " "
        else => " * "
      })
    }
  }

  // Outside an abbreviation or a date, a slash is a pause.
  words = dates.joined(with_abbreviations(with_digits(with_fractions(spaced))))
  var text = " {words.join(" ")} ".replace(" /", " ,")
  for group in synonyms {
    for other in group[1..] { text = text.replace(" {other} ", " {group[0]} ") }
  }

  text.words().map(word => copy word)
}

// Whether the sign at `at` has no space on either side.
fn is_inside_word(chars: [Char], at: Int) -> Bool {
  0 < at < chars.size - 1 and not chars[at - 1].is_space() and not chars[at + 1].is_space()
}

// Whether a point that follows these begins a number, as in ".5". It doesn't in "um...7" or "ok.7".
fn starts_fraction(before: [Char]) -> Bool {
  last = before.last() else return true
  last != '.' and not unicode.is_letter(last)
}

// Whether a dash that follows these is a minus sign. It isn't in "15 -20" or "15min-20min".
fn is_sign(before: [Char]) -> Bool {
  last = before.find_last_where(c => c != ' ') else return true
  not unicode.is_digit(before[last])
    and not (last + 1 == before.size and unicode.is_letter(before[last]))
}

// Splits the text at its spaces, but makes one word of a fraction before "hour", as in "1/2 hour".
fn with_fractions(text: Str) -> List<Text> {
  words = text.words().map(word => copy word)
  var kept = List<Text>(), at = 0
  while at < words.size {
    if fraction_at(words, at) is some(fraction) {
      end = skip(words, at + 3, ["th", "ths"])

      // The first end of "1/2 to 3/4 hour" is given the unit too.
      is_first_end = word_at(words, end) is "to" | "or" | "and" | "-" | "="
        and fraction_at(words, end + 1) is not none
        and is_hour_next(words, end + 4)
      if is_first_end or is_hour_next(words, end) {
        kept.push(fraction)
        if is_first_end { kept.push("hour") }
        at = end
        continue
      }
    }

    kept.push(words[at])
    at += 1
  }

  kept
}

fn fraction_at(words: [Text], at: Int) -> Text? {
  if word_at(words, at + 1) != "/" { return none }
  fraction = "{words[at]}/{word_at(words, at + 2)}"
  if amounts.hundredths_in(fraction) is none { none } else { fraction }
}

fn is_hour_next(words: [Text], at: Int) -> Bool {
  word_at(words, skip(words, at, ["of", "a", "an", "=", "-", "(", "*"])) is "hour" | "hours" | "hr"
    | "hrs" | "h"
}

const small_numbers: List<Str> = """
  zero one two three four five six seven eight nine ten eleven twelve thirteen fourteen fifteen
  sixteen seventeen eighteen nineteen
  """.words()
  .list()

const tens: List<Str> = "twenty thirty forty fifty sixty seventy eighty ninety".words().list()

// Turns "six forty-five" into "6" and "45", and drops any sign that isn't between two amounts. In
// `said`, "=" is a hyphen with no spaces, "-" any other dash, "(" a bracket and "*" another sign.
fn with_digits(said: [Text]) -> List<Text> {
  var words = List<Text>(), last_spelled: Int? = none, open_signs = ""
  for word in said {
    if word is "=" | "-" | "(" | "*" {
      open_signs.add(word)
      continue
    }

    spelled = spelled_number(word)
    (previous, signs) = (replace(edit last_spelled, spelled), replace(edit open_signs, ""))
    next: Text = if spelled is some(number) { "{number}" } else { word }
    if previous is some(base) and base >= 20 and spelled is some(unit) and 1 <= unit <= 9 {
      if signs is "" | "=" {
        words[words.size - 1] = "{base + unit}"
        continue
      }

      // Before a pause, twenty would be taken for the hour.
      words.push(if base == 20 { "-" } else { "," })
    } else if words.last() is some(last) and is_between_amounts(last, next) {
      is_in_words = previous is not none or spelled is not none
      if signs == "=" and is_in_words and whole_number(last) is not none {
        words.push("=")
      } else if signs.has('-') or signs.has('=') {
        words.push("-")
      } else if signs.has('(')
          or (signs.has('*') and previous is not none and spelled is not none) {
        words.push(",")
      }
    }

    words.push(next)
  }

  words
}

fn spelled_number(word: Str) -> Int? {
  small_numbers.find(word) else tens.find(word).map(index => (index + 2) * 10)
}

// As in "15-20", and in "a fist - 4 fingers", which would be a sum without its dash.
fn is_between_amounts(before: Str, after: Str) -> Bool {
  is_unit = counts.minutes_per(before) is not none or places.degrees_in(before) is not none
  if is_unit {
    after[0].is_digit() or after is "a" | "an" | "half"
  } else {
    before[0].is_digit() and after[0].is_digit()
  }
}

// Makes one word of "n/a" or "W.S.W.", so that no letter of it is a compass point. Any other full
// stop becomes a pause.
fn with_abbreviations(words: [Text]) -> List<Text> {
  var kept = List<Text>(), at = 0
  while at < words.size {
    var word = copy words[at]
    while is_initial(words[at]) and carries_abbreviation_on(words[at + 1..]) {
      at += 2
      word.add(words[at])
    }

    kept.push(if word == "." { "," } else { word })
    at += 1
  }

  kept
}

fn carries_abbreviation_on(rest: [Text]) -> Bool {
  match rest {
    [".", "a" | "i", ..] => word_at(rest, 2) is "." | ","  // not in "W. I think"
    ["." | "/", letter, ..] => is_initial(letter)
    else => false
  }
}

fn is_initial(word: Str) -> Bool { word.size == 1 and word[0].is_letter() }

// Past the end there's a pause, so that a phrase can look ahead without counting.
internal fn word_at(words: [Text], at: Int) -> Str {
  if at < words.size { words[at] } else { "," }
}

// Returns the position of the first word from `at` on that isn't one of `fillers`.
internal fn skip(words: [Text], at: Int, fillers: [Str]) -> Int {
  claim at <= result <= max(at, words.size)
  claim every i, word in words {
    if at <= i < result { fillers.has(word) }
  }

  var next = at
  while next < words.size and fillers.has(words[next]) { next += 1 }
  next
}
