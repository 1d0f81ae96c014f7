// Splits an answer into words, with one spelling for each number, synonym and sign.
import unicode
import ./amounts { whole_number }
import ./counts
import ./dates
import ./hours
import ./places
import ./signs

// Returns lower-case words, with numbers in ASCII digits and "," for any pause. The only other
// signs that it keeps are those in signs.stet. No word is empty.
internal fn words_of(answer: Str) -> List<Text> {
  words = dates.joined(with_abbreviations(with_digits(with_fractions(pieces_of(answer)))))

  // Outside an abbreviation or a date, a slash is a pause.
  var text = " {words.join(" ")} ".replace(" /", " ,")
  for group in synonyms {
    for other in group[1..] { text = text.replace(" {other} ", " {group[0]} ") }
  }

  text.words().map(word => copy word)
}

// Other ways of saying the same thing. Each is replaced by the first, in this order.
const synonyms: List<List<Str>> = [
  [
    "unsure", "dont know", "do not know", "not sure", "not certain", "no idea", "dont remember",
    "do not remember", "cant remember", "cannot remember", "dont recall", "cant recall",
    "cant tell", "cant say", "couldnt tell", "didnt notice", "did not notice",
  ],
  ["im", "i am"],
  ["oclock", "o clock"],
  ["pm", "p , m", "in the evening", "in the afternoon"],
  ["am", "a , m", "in the morning"],
  ["2", "a couple of"],
  ["minutes", "minute", "mins", "min", "or so minutes", "minutes or so", "ish minutes"],
  ["hrs", "h"],
  ["span", "hand span", "hands span"],
  ["spans", "hand spans", "hands spans"],
  names_of_sunset,
]

const names_of_sunset: List<Str> = [
  "sunset", "the sunset", "sundown", "maghrib", "the sun set", "the sun had set",
  "the sun went down",
]

// A sign that matters only between two amounts, so `with_digits` drops it anywhere else.
type Sign = hyphen | dash | bracket_or_ellipsis | other

type Piece = word(Text) | sign(Sign)

fn pieces_of(answer: Str) -> List<Piece> {
  chars = unicode.lower(answer).char_list()

  // `spaced` has the words since the last sign.
  var pieces = List<Piece>(), spaced = ""
  for at, c in chars {
    if unicode.digit_value(c) is some(digit) {
      spaced.add_int(digit)
      is_number_going_on = is_digit_at(chars, at + 1) or chars.get(at + 1) is some(':' | '.')
      if not is_number_going_on { spaced.push(' ') }
    } else if unicode.is_letter(c) {
      spaced.push_char(c)
      if is_digit_at(chars, at + 1) { spaced.push(' ') }
    } else if spelling_at(chars, at, spaced) is some(spelling) {
      spaced.add(spelling)
    } else {
      move_words(edit spaced, edit pieces)
      pieces.push(:sign(sign_at(chars, at)))
    }
  }

  move_words(edit spaced, edit pieces)
  pieces
}

fn move_words(edit spaced: Text, edit pieces: List<Piece>) {
  for word in spaced.words() { pieces.push(:word(copy word)) }
  spaced.clear()
}

// How a character that's no letter or digit is written among the words, or none if it's a `Sign`.
fn spelling_at(chars: [Char], at: Size, spaced: Str) -> Text? {
  (c, is_before_digit) = (chars[at], is_digit_at(chars, at + 1))
  is_inside_number = is_before_digit and is_digit_at(chars, at - 1)
  match c {
    '\'' | '’' | '‘' if is_inside_word(chars, at) => ""
    ':' | '.' if is_inside_number => "{c}"
    '.' if is_before_digit and starts_fraction(chars[..at]) => " 0."
    '-' | '−' if is_before_digit and is_minus(chars[..at]) => " minus "
    '°' => " degrees "
    '½' => " half "
    '~' | '≈' => " about "
    '@' => " at "
    '&' => " and "
    '+' if names_of_sunset.any(name => spaced.trim_end().ends_with(name)) => " plus "
    ',' | ';' | ':' | '!' | '?' | '\n' | '،' => " , "
    '.' | '/' => " {c} "
    _ if c.is_space() or unicode.is_default_ignorable(c) => " "
    else => none
  }
}

fn sign_at(chars: [Char], at: Size) -> Sign {
  match chars[at] {
    '-' | '‐' | '‑' if is_inside_word(chars, at) => :hyphen
    '-' | '−' | '‐' | '‑' | '–' | '—' => :dash
    '(' | ')' | '…' => :bracket_or_ellipsis
    else => :other
  }
}

fn is_digit_at(chars: [Char], at: Int) -> Bool { chars.get(at) is some(c) and unicode.is_digit(c) }

// Whether the sign at `at` has no space on either side.
fn is_inside_word(chars: [Char], at: Int) -> Bool {
  0 < at < chars.size - 1 and not chars[at - 1].is_space() and not chars[at + 1].is_space()
}

// Whether a point that follows these begins a number, as in ".5". It doesn't in "um...7" or "ok.7".
fn starts_fraction(before: [Char]) -> Bool {
  last = before.last() else return true
  last != '.' and not unicode.is_letter(last)
}

// Whether a dash that follows these is a minus sign. It isn't in "15 -20" or "15min-20min".
fn is_minus(before: [Char]) -> Bool {
  last = before.find_last_where(c => c != ' ') else return true
  not unicode.is_digit(before[last])
    and not (last + 1 == before.size and unicode.is_letter(before[last]))
}

// Makes one word of a fraction before "hour", as in "1/2 hour".
fn with_fractions(pieces: [Piece]) -> List<Piece> {
  var kept = List<Piece>(), at = 0
  while at < pieces.size {
    if leading_fraction(pieces[at..]) is some(fraction) {
      var end = at + 3
      while pieces[end..] is [:word("th" | "ths"), ..] { end += 1 }

      // The first end of "1/2 to 3/4 hour" is given the unit too.
      is_first_end = pieces[end..] is [:word("to" | "or" | "and") | :sign(:dash | :hyphen), ..]
        and leading_fraction(pieces[end + 1..]) is not none
        and is_hour_next(pieces[end + 4..])
      if is_first_end or is_hour_next(pieces[end..]) {
        kept.push(:word(fraction))
        if is_first_end { kept.push(:word("hour")) }
        at = end
        continue
      }
    }

    kept.push(pieces[at])
    at += 1
  }

  kept
}

fn leading_fraction(pieces: [Piece]) -> Text? {
  [:word(above), :word("/"), :word(below), ..] = pieces else return none
  fraction = "{above}/{below}"
  if amounts.hundredths_in(fraction) is none { none } else { fraction }
}

// This comes before the synonyms, so "h" isn't "hrs" yet.
fn is_hour_next(pieces: [Piece]) -> Bool {
  pieces.first_where(piece => piece is not :sign(_) | :word("of" | "a" | "an")) is some(:word(unit))
    and (hours.is_unit(unit) or unit == "h")
}

const small_numbers: List<Str> = """
  zero one two three four five six seven eight nine ten eleven twelve thirteen fourteen fifteen
  sixteen seventeen eighteen nineteen
  """.words()
  .list()

const tens: List<Str> = "twenty thirty forty fifty sixty seventy eighty ninety".words().list()

// Turns "six forty-five" into "6" and "45", and drops any sign that isn't between two amounts.
fn with_digits(pieces: [Piece]) -> List<Text> {
  var words = List<Text>(), last_spelled: Int? = none, open_signs = List<Sign>()
  for piece in pieces {
    word = match piece {
      :word(text) => text
      :sign(sign) => {
        open_signs.push(sign)
        continue
      }
    }

    spelled = spelled_number(word)
    (previous, between) = (replace(edit last_spelled, spelled), replace(edit open_signs, []))
    next: Text = if spelled is some(number) { "{number}" } else { word }
    if previous is some(base) and base >= 20 and spelled is some(unit) and 1 <= unit <= 9 {
      if between is [] | [:hyphen] {
        words[words.size - 1] = "{base + unit}"
        continue
      }

      // Before a pause, twenty would be taken for the hour.
      words.push(if base == 20 { signs.dash } else { "," })
    } else if words.last() is some(last) and is_between_amounts(last, next) {
      is_in_words = previous is not none or spelled is not none
      if between is [:hyphen] and is_in_words and whole_number(last) is not none {
        words.push(signs.hyphen)
      } else if between.has(:dash) or between.has(:hyphen) {
        words.push(signs.dash)
      } else if between.has(:bracket_or_ellipsis)
          or (between.has(:other) and previous is not none and spelled is not none) {
        words.push(",")
      }
    }

    words.push(next)
  }

  words
}

fn spelled_number(word: Str) -> Int? {
  small_numbers.find(word) else tens.find(word).map(index => (index + 2) * 10)
}

// As in "15-20", and in "a fist - 4 fingers", which would be a sum without its dash.
fn is_between_amounts(before: Str, after: Str) -> Bool {
  is_unit = counts.minutes_per(before) is not none or places.degrees_in(before) is not none
  if is_unit {
    after[0].is_digit() or after is "a" | "an" | "half"
  } else {
    before[0].is_digit() and after[0].is_digit()
  }
}

// Makes one word of "n/a" or "W.S.W.", so that no letter of it is a compass point. Any other full
// stop becomes a pause.
fn with_abbreviations(words: [Text]) -> List<Text> {
  var kept = List<Text>(), at = 0
  while at < words.size {
    var word = copy words[at]
    while is_initial(words[at]) and carries_abbreviation_on(words[at + 1..]) {
      at += 2
      word.add(words[at])
    }

    kept.push(if word == "." { "," } else { word })
    at += 1
  }

  kept
}

fn carries_abbreviation_on(rest: [Text]) -> Bool {
  match rest {
    [".", "a" | "i", ..] => word_at(rest, 2) is "." | ","  // not in "W. I think"
    ["." | "/", letter, ..] => is_initial(letter)
    else => false
  }
}

fn is_initial(word: Str) -> Bool { word.size == 1 and word[0].is_letter() }

// Past the end there's a pause, so that a phrase can look ahead without counting.
internal fn word_at(words: [Text], at: Int) -> Str {
  if at < words.size { words[at] } else { "," }
}

// Returns the position of the first word from `at` on that isn't one of `fillers`.
internal fn skip(words: [Text], at: Int, fillers: [Str]) -> Int {
  claim at <= result <= max(at, words.size)
  claim every i, word in words {
    if at <= i < result { fillers.has(word) }
  }

  var next = at
  while next < words.size and fillers.has(words[next]) { next += 1 }
  next
}
