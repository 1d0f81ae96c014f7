// Splits an answer into words, and finds the phrases in it that give an estimate.
import unicode
import ../estimates { Clarity, Estimate, Reading }
import ./counts
import ./dates
import ./places

// A phrase of `size` words. One with no estimate is understood, but adds nothing. A doubtful one
// may have been meant another way, so its answer isn't clear.
internal data Phrase { estimate: Estimate?, size: Int, is_doubtful: Bool = false }

// Reads an answer, where `phrase_at` recognizes a phrase at the start of the words that it's given.
//
// Any other word may change what the phrases mean, so it makes the answer vague unless it's
// harmless, on any topic or on this one.
internal fn read(answer: Str, harmless: Wordings, phrase_at: fn([Text]) -> Phrase?) -> Reading {
  claim if result.clarity == :clear { has_no_stray_sign(answer) }
  claim if result.clarity == :clear { is_accounted_for(words_of(answer), harmless, phrase_at) }

  reading = read_words(words_of(answer), harmless, phrase_at)
  if answer.chars.all(c => is_plain(c)) { reading } else { reading.doubted().saying_more() }
}

internal fn read_words(
  words: [Text],
  harmless: Wordings,
  phrase_at: fn([Text]) -> Phrase?,
) -> Reading {
  claim if result.clarity == :clear { is_accounted_for(words, harmless, phrase_at) }

  var estimates = List<Estimate>(), has_doubt = false, at = 0
  while at < words.size {
    invariant has_doubt or every i in 0..min(at, words.size) {
      is_in_phrase(words, i, phrase_at) or is_harmless_at(words, i, harmless)
    }

    if phrase_at(words[at..]) is some(phrase) {
      if phrase.estimate is some(estimate) { _ = estimates.push_unique(estimate) }
      if phrase.is_doubtful { has_doubt = true }
      at += phrase.size
    } else if harmless_size(words[at..], harmless) is some(size) {
      at += size
    } else {
      has_doubt = true
      at += 1
    }
  }

  clarity: Clarity = if estimates.is_empty() {
    has_number = words.any(word => word.bytes.any(byte => byte.is_digit()))
    if words.has("unsure") and not has_number { :unsure } else { :vague }
  } else if estimates.any(a => estimates.any(b => a.contradicts(b))) {
    :conflicting
  } else if has_doubt {
    :vague
  } else {
    :clear
  }

  Reading { clarity, estimates, is_hesitant: clarity == :unsure and says_more(words, harmless) }
}

// Whether any word but "not sure" isn't harmless. A phrase counts, even one with no estimate.
fn says_more(words: [Text], harmless: Wordings) -> Bool {
  var at = 0
  while at < words.size {
    at += if words[at] == "unsure" {
      1
    } else {
      harmless_size(words[at..], harmless) else return true
    }
  }

  false
}

internal spec fn has_no_stray_sign(answer: Str) -> Bool {
  every c in answer.chars { is_plain(c) }
}

spec fn is_accounted_for(
  words: [Text],
  harmless: Wordings,
  phrase_at: fn([Text]) -> Phrase?,
) -> Bool {
  every at in 0..words.size {
    is_in_phrase(words, at, phrase_at) or is_harmless_at(words, at, harmless)
  }
}

spec fn is_in_phrase(words: [Text], at: Int, phrase_at: fn([Text]) -> Phrase?) -> Bool {
  any start in 0..words.size {
    phrase_at(words[start..]) is some(phrase) and start <= at < start + phrase.size
  }
}

// Whether the word at `at` is a pause, a hedge, or in a whole wording from one of the lists.
internal spec fn is_harmless_at(words: [Text], at: Int, harmless: Wordings) -> Bool {
  words.get(at) is some("," | "unsure")
    or is_in_wording(words, at, harmless)
    or is_in_wording(words, at, always_harmless)
}

spec fn is_in_wording(words: [Text], at: Int, listed: Wordings) -> Bool {
  any start in 0..words.size {
    any run in listed {
      start <= at < start + run.size and run.is_prefix_of(words[start..])
    }
  }
}

// Each is a word, or a run of words that's harmless only as a whole: "looked like" is, but "looked"
// would let "I looked up" pass as a tilt. They're spelled as `words_of` returns them.
internal type Wordings = List<List<Text>>

internal fn wordings(listed: Str) -> Wordings {
  listed.split(',').map(wording => wording.words().map(word => copy word))
}

internal const always_harmless: Wordings = wordings("""
  a, an, the, i, im, id, we, my, it, its, that, is, was, were, or, but, so, like, just, only, very,
  quite, really, about, around, roughly, approximately, approx, nearly, almost, exactly, ish, maybe,
  may be, may have been, might be, might have been, must have been, perhaps, probably, possibly,
  think, believe, guess, reckon, suppose, would say, id say, sure, pretty sure, certain, definitely,
  as far as i remember, as i recall, saw, seen, spotted, sighted, noticed, appeared, seemed, to be,
  yes, ok, okay, well, oh, um, er, hmm, sorry, actually, mean, meant, crescent, moon, new moon,
  hilal, sliver, thin, faint, in the sky, up in the sky, -, =
  """)

// Returns how many words at the start are harmless.
internal fn harmless_size(words: [Text], harmless: Wordings) -> Int? {
  if words[0] == "," { return 1 }

  // "Not sure, maybe west" is a hedge, but "I didn't notice a dot" is a denial.
  if words[0] == "unsure" and word_at(words, 1) is "," | "but" | "maybe" | "exactly" | "i" {
    return 1
  }

  longest = max(longest_match(words, harmless), longest_match(words, always_harmless))
  if longest > 0 { longest } else { none }
}

// Whether the words start with something harmless. Their end counts, since it's a pause.
internal fn starts_harmless(words: [Text], harmless: Wordings) -> Bool {
  words.is_empty() or harmless_size(words, harmless) is not none
}

const describing_words: List<Str> = """
  a an the that my thin faint bright brightest lit light white small tiny slim narrow fine curved
  shaped letter
  """.words()
  .list()

// In "a very thin one" or "shaped like a 7", the number stands for a thing, and isn't an angle.
internal fn has_number_for_thing(words: [Text]) -> Bool {
  any at in 1..words.size {
    describing_words.has(words[at - 1])
      and whole_number(words[at]) is not none
      and word_at(words, at + 1) is "," | "or" | "ish"
  }
}

fn longest_match(words: [Text], listed: Wordings) -> Int {
  claim result == 0 or any run in listed { run.size == result and run.is_prefix_of(words) }

  listed.filter_map(run => if words.first_items(run.size) == run { run.size } else { none }).max()
    else 0
}

// `words_of` drops any other sign, though one such as "<", "+" or "¼" says as much as a word.
fn is_plain(c: Char) -> Bool {
  unicode.is_letter(c)
    or unicode.is_digit(c)
    or unicode.is_default_ignorable(c)
    or c.is_space()
    or ",.;:!?/…،'‘’\"“”()-‐‑–—−~≈@&°½\u{a0}\u{202f}".chars.any(sign => sign == c)
}

// Other ways of saying the same thing. Each is replaced by the first, in this order.
const synonyms: List<List<Str>> = [
  [
    "unsure", "dont know", "do not know", "not sure", "not certain", "no idea", "dont remember",
    "do not remember", "cant remember", "cannot remember", "dont recall", "cant recall",
    "cant tell", "cant say", "couldnt tell", "didnt notice", "did not notice",
  ],
  ["im", "i am"],
  ["oclock", "o clock"],
  ["pm", "p , m", "in the evening", "in the afternoon"],
  ["am", "a , m", "in the morning"],
  ["2", "a couple of"],
  ["minutes", "minute", "mins", "min", "or so minutes", "minutes or so", "ish minutes"],
  ["hrs", "h"],
  ["span", "hand span", "hands span"],
  ["spans", "hand spans", "hands spans"],
  names_of_sunset,
]

const names_of_sunset: List<Str> = [
  "sunset", "the sunset", "sundown", "maghrib", "the sun set", "the sun had set",
  "the sun went down",
]

// Returns lower-case words, with numbers in ASCII digits, "," for any pause and "-" for a dash
// between two amounts. "=" is a hyphen that may bind two numbers into one time, as in "six-thirty".
// None is empty.
internal fn words_of(answer: Str) -> List<Text> {
  chars = unicode.lower(answer).char_list()
  var spaced = " "
  for at, c in chars {
    is_after_digit = at > 0 and unicode.is_digit(chars[at - 1])
    is_before_digit = at + 1 < chars.size and unicode.is_digit(chars[at + 1])
    if unicode.digit_value(c) is some(digit) {
      spaced.add_int(digit)
      if not is_before_digit and chars.get(at + 1) is not some(':' | '.') { spaced.push(' ') }
    } else if unicode.is_letter(c) {
      spaced.push_char(c)
      if is_before_digit { spaced.push(' ') }
    } else {
      spaced.add(match c {
        '\'' | '’' | '‘' if is_inside_word(chars, at) => ""
        ':' if is_after_digit and is_before_digit => ":"
        '.' if is_after_digit and is_before_digit => "."
        '.' if is_before_digit and starts_fraction(chars[..at]) => " 0."
        '-' | '−' if is_before_digit and is_sign(chars[..at]) => " minus "
        '-' | '‐' | '‑' if is_inside_word(chars, at) => " = "
        '-' | '−' | '‐' | '‑' | '–' | '—' => " - "
        '°' => " degrees "
        '½' => " half "
        '~' | '≈' => " about "
        '@' => " at "
        '&' => " and "
        '+' if names_of_sunset.any(name => spaced.trim_end().ends_with(name)) => " plus "
        ',' | ';' | ':' | '!' | '?' | '\n' | '،' => " , "
        '(' | ')' | '…' => " ( "
        '.' | '/' => " {c} "
        _ if c.is_space() or unicode.is_default_ignorable(c) => " "
        else => " * "
      })
    }
  }

  // Outside an abbreviation or a date, a slash is a pause.
  words = dates.joined(with_abbreviations(with_digits(with_fractions(spaced))))
  var text = " {words.join(" ")} ".replace(" /", " ,")
  for group in synonyms {
    for other in group[1..] { text = text.replace(" {other} ", " {group[0]} ") }
  }

  text.words().map(word => copy word)
}

// Whether the sign at `at` has no space on either side.
fn is_inside_word(chars: [Char], at: Int) -> Bool {
  0 < at < chars.size - 1 and not chars[at - 1].is_space() and not chars[at + 1].is_space()
}

// Whether a point that follows these begins a number, as in ".5". It doesn't in "um...7" or "ok.7".
fn starts_fraction(before: [Char]) -> Bool {
  last = before.last() else return true
  last != '.' and not unicode.is_letter(last)
}

// Whether a dash that follows these is a minus sign. It isn't in "15 -20" or "15min-20min".
fn is_sign(before: [Char]) -> Bool {
  last = before.find_last_where(c => c != ' ') else return true
  not unicode.is_digit(before[last])
    and not (last + 1 == before.size and unicode.is_letter(before[last]))
}

// Splits the text at its spaces, but makes one word of a fraction before "hour", as in "1/2 hour".
fn with_fractions(text: Str) -> List<Text> {
  words = text.words().map(word => copy word)
  var kept = List<Text>(), at = 0
  while at < words.size {
    if fraction_at(words, at) is some(fraction) {
      end = skip(words, at + 3, ["th", "ths"])

      // The first end of "1/2 to 3/4 hour" is given the unit too.
      is_first_end = word_at(words, end) is "to" | "or" | "and" | "-" | "="
        and fraction_at(words, end + 1) is not none
        and is_hour_next(words, end + 4)
      if is_first_end or is_hour_next(words, end) {
        kept.push(fraction)
        if is_first_end { kept.push("hour") }
        at = end
        continue
      }
    }

    kept.push(words[at])
    at += 1
  }

  kept
}

fn fraction_at(words: [Text], at: Int) -> Text? {
  if word_at(words, at + 1) != "/" { return none }
  fraction = "{words[at]}/{word_at(words, at + 2)}"
  if hundredths_in(fraction) is none { none } else { fraction }
}

fn is_hour_next(words: [Text], at: Int) -> Bool {
  word_at(words, skip(words, at, ["of", "a", "an", "=", "-", "(", "*"])) is "hour" | "hours" | "hr"
    | "hrs" | "h"
}

internal table hundredths_in(fraction: Str) -> Int? {
  "1/4" => 25
  "1/2" => 50
  "3/4" => 75
  else  => none
}

const small_numbers: List<Str> = """
  zero one two three four five six seven eight nine ten eleven twelve thirteen fourteen fifteen
  sixteen seventeen eighteen nineteen
  """.words()
  .list()

const tens: List<Str> = "twenty thirty forty fifty sixty seventy eighty ninety".words().list()

// Turns "six forty-five" into "6" and "45", and drops any sign that isn't between two amounts. In
// `said`, "=" is a hyphen with no spaces, "-" any other dash, "(" a bracket and "*" another sign.
fn with_digits(said: [Text]) -> List<Text> {
  var words = List<Text>(), last_spelled: Int? = none, open_signs = ""
  for word in said {
    if word is "=" | "-" | "(" | "*" {
      open_signs.add(word)
      continue
    }

    spelled = spelled_number(word)
    (previous, signs) = (replace(edit last_spelled, spelled), replace(edit open_signs, ""))
    next: Text = if spelled is some(number) { "{number}" } else { word }
    if previous is some(base) and base >= 20 and spelled is some(unit) and 1 <= unit <= 9 {
      if signs is "" | "=" {
        words[words.size - 1] = "{base + unit}"
        continue
      }

      // Before a pause, twenty would be taken for the hour.
      words.push(if base == 20 { "-" } else { "," })
    } else if words.last() is some(last) and is_between_amounts(last, next) {
      is_in_words = previous is not none or spelled is not none
      if signs == "=" and is_in_words and whole_number(last) is not none {
        words.push("=")
      } else if signs.has('-') or signs.has('=') {
        words.push("-")
      } else if signs.has('(')
          or (signs.has('*') and previous is not none and spelled is not none) {
        words.push(",")
      }
    }

    words.push(next)
  }

  words
}

fn spelled_number(word: Str) -> Int? {
  small_numbers.find(word) else tens.find(word).map(index => (index + 2) * 10)
}

// As in "15-20", and in "a fist - 4 fingers", which would be a sum without its dash.
fn is_between_amounts(before: Str, after: Str) -> Bool {
  is_unit = counts.minutes_per(before) is not none or places.degrees_in(before) is not none
  if is_unit {
    after[0].is_digit() or after is "a" | "an" | "half"
  } else {
    before[0].is_digit() and after[0].is_digit()
  }
}

// Makes one word of "n/a" or "W.S.W.", so that no letter of it is a compass point. Any other full
// stop becomes a pause.
fn with_abbreviations(words: [Text]) -> List<Text> {
  var kept = List<Text>(), at = 0
  while at < words.size {
    var word = copy words[at]
    while is_initial(words[at]) and carries_abbreviation_on(words[at + 1..]) {
      at += 2
      word.add(words[at])
    }

    kept.push(if word == "." { "," } else { word })
    at += 1
  }

  kept
}

fn carries_abbreviation_on(rest: [Text]) -> Bool {
  match rest {
    [".", "a" | "i", ..] => word_at(rest, 2) is "." | ","  // not in "W. I think"
    ["." | "/", letter, ..] => is_initial(letter)
    else => false
  }
}

fn is_initial(word: Str) -> Bool { word.size == 1 and word[0].is_letter() }

// Past the end there's a pause, so that a phrase can look ahead without counting.
internal fn word_at(words: [Text], at: Int) -> Str {
  if at < words.size { words[at] } else { "," }
}

// Returns the position of the first word from `at` on that isn't one of `fillers`.
internal fn skip(words: [Text], at: Int, fillers: [Str]) -> Int {
  claim at <= result <= max(at, words.size)
  claim every i, word in words {
    if at <= i < result { fillers.has(word) }
  }

  var next = at
  while next < words.size and fillers.has(words[next]) { next += 1 }
  next
}

// Nothing that a witness measures takes more than three digits.
internal fn whole_number(word: Str) -> Int? {
  claim if result is not none { is_number(word.bytes) }

  if word.size > 3 { none } else { Int(try word.parse_digits(10)) }
}

// As in "20", "1.5" or "6:40". A date, which `words_of` joins with "_", isn't one.
internal spec fn is_number(word: [u8]) -> Bool {
  every byte in word { byte is '0'..='9' | '.' | ':' }
}

internal spec fn is_amount_word(word: Str) -> Bool {
  is_number(word.bytes)
    or hundredths_in(word) is not none
    or word is "half" | "quarter" | "quarters" | "of" | "a" | "an" | "and"
}

// A value, and the position of the word after it.
internal data Amount { value: Int, end: Int }

// Reads "20 minutes", "half a fist", "an hour and a half" or "a fist and 2 fingers", rounded to the
// nearest whole number of what `unit_size` counts in.
internal fn amount(words: [Text], unit_size: fn(Str) -> Int?) -> Amount? {
  claim if result is some(found) {
    every at, word in words {
      at >= found.end or is_amount_word(word) or unit_size(word) is not none
    }
  }

  count = try hundredths(words, 0)
  unit = try unit_size(word_at(words, count.end))
  var total = count.value * unit, end = count.end + 1
  next = skip(words, end, ["and"])
  if hundredths(words, next) is some(more)
      and unit_size(word_at(words, more.end)) is some(smaller)
      and (smaller < unit or hundredths_in(words[next]) is not none)
      // "Half an hour - 40 minutes" is a range, and "a fist (10 degrees)" says one thing twice.
      and (next > end or more.value * smaller < total) {
    total += more.value * smaller
    end = more.end + 1
  } else if words[end..] is ["and", "a", "half", ..] {
    total += 50 * unit
    end += 3
  }

  Amount { value: (total + 50) / 100, end }
}

fn hundredths(words: [Text], at: Int) -> Amount? {
  claim if result is some(found) {
    at < found.end <= words.size and every i in at..found.end { is_amount_word(words[i]) }
  }

  match words[at..] {
    ["half", ..] => Amount { value: 50, end: skip(words, at + 1, ["of", "a", "an"]) }
    ["quarter", ..] => Amount { value: 25, end: skip(words, at + 1, ["of", "a", "an"]) }
    ["3", "quarters", ..] => Amount { value: 75, end: skip(words, at + 2, ["of", "a", "an"]) }
    ["a" | "an", ..] => Amount { value: 100, end: at + 1 }
    [fraction, ..] if hundredths_in(fraction) is some(value) => Amount {
      value,
      end: skip(words, at + 1, ["of", "a", "an"]),
    }

    // A larger number is more likely a clock time's, as in "6 30 1/4 hour after sunset".
    [number, fraction, ..]
      if whole_number(number) is some(whole)
        and whole <= 12
        and hundredths_in(fraction) is some(part) => Amount {
          value: 100 * whole + part,
          end: skip(words, at + 2, ["of", "a", "an"]),
        }
    [number, "and", "a", "half", ..] => Amount {
      value: 100 * (try whole_number(number)) + 50,
      end: at + 4,
    }
    [number, ..] => {
      (whole, fraction) = number.cut('.')
      places = fraction else ""
      if places.size > 2 { return none }
      value = 100 * (try whole_number(whole)) + (try whole_number(places.pad_end(2, '0')))
      Amount { value, end: at + 1 }
    }
    [] => none
  }
}
