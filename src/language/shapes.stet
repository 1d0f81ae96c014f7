// Reads how it was tilted, as in "bright side at five o'clock" or "horns pointing up and left".
import ../estimates { Estimate, Reading }
import ./amounts { whole_number }
import ./phrases { Phrase, Wordings }
import ./splitting { word_at }

// These face away from the bright edge.
const hollow_side: List<Str> = "horns tips points ends opening open hollow dark".words().list()

const bright_side: List<Str> = "bright brightest lit light white curve curved arc".words().list()

// "Tilted left" doesn't say from what, and "pointing left" doesn't say which part was.
const harmless: Wordings = phrases.wordings("""
  bright, brightest, lit, light, of light, white, small, tiny, slim, narrow, fine, curve, curved,
  arc, side, edge, part, side pointing, side pointed, side points, side was pointing, edge pointing,
  edge pointed, edge points, edge was pointing, facing, faced, to, toward, towards, at, on, with,
  and, had, straight, oclock, position, nearest, closest, looked like, looks like, it looked, shape,
  shaped, shape of, in the shape of, letter, a bit like, a little like, kind of, sort of
  """)

const crescent_names: List<Str> = "crescent moon hilal sliver curve curved arc".words().list()

const verbs: List<Str> = "were pointing pointed facing faced".words().list()

const fillers: List<Str> = """
  side part was were pointing pointed facing faced to toward towards at on the about roughly straight
  """.words()
  .list()

pub fn read_tilt(answer: Str) -> Reading {
  claim if result.clarity == :clear { phrases.has_no_stray_sign(answer) }
  claim if result.clarity == :clear { has_only_tilt_words(splitting.words_of(answer)) }

  reading = phrases.read(answer, harmless, words => phrase_at(words))
  said = splitting.words_of(answer)

  // In "a crescent and a star", the point of light is something else that was in the sky.
  is_other_light =
    reading.best()?.scale == :point_of_light and said.any(word => crescent_names.has(word))
  if is_other_light
      or phrases.has_number_for_thing(said)
      or has_two_hollow_places(said)
      or has_turned_likeness(said) {
    return reading.doubted()
  }

  reading
}

// In "horns at 2 o'clock and 8 o'clock", the second place isn't the bright edge's.
fn has_two_hollow_places(words: [Text]) -> Bool {
  var is_about_hollow = false, at = 0
  while at < words.size {
    if from_hollow_side(words[at..]) is some(phrase) {
      is_about_hollow = true
      at += phrase.size
      continue
    }

    if is_about_hollow and facing(words, at) is not none { return true }
    if bright_side.has(words[at]) { is_about_hollow = false }
    at += 1
  }

  false
}

// "A U on its side" and "a cup facing down" aren't the way up that a U or a cup usually is.
fn has_turned_likeness(words: [Text]) -> Bool {
  (any at in 0..words.size { likeness(words[at..])?.estimate?.scale == :bright_edge })
    and any at, word in words {
      word is "side" | "edge" | "facing" | "faced" and not ends_with_part(words[..at])
    }
}

// As in "the bright", "the lower" or "the horns were".
fn ends_with_part(words: [Text]) -> Bool {
  at = words.find_last_where(word => word is not ("was" | "were")) else return false
  bright_side.has(words[at])
    or hollow_side.has(words[at])
    or words[at] is "side" | "edge" | "part"
    or side_at(words, at) is not none
}

spec fn has_only_tilt_words(words: [Text]) -> Bool {
  every at, word in words {
    is_tilt_word(word) or phrases.is_harmless_at(words, at, harmless)
  }
}

// Only proofs use this list. A phrase that takes a word which isn't on it fails them.
spec fn is_tilt_word(word: Str) -> Bool {
  amounts.is_number(word.bytes)
    or hollow_side.has(word)
    or fillers.has(word)
    or word is "smile" | "boat" | "bowl" | "cup" | "u" | "frown" | "arch" | "rainbow" | "umbrella"
    or word is "c" | "backward" | "backwards" | "reversed" | "dot" | "speck" | "star" | "pinpoint"
    or word is "its" | "with" | "had" | "edge"
    or word is "a" | "point" | "no" | "shape" | "and" | "to" | "the" | "slightly"
    or word is "top" | "up" | "upper" | "upward" | "upwards" | "right" | "left"
    or word is "bottom" | "down" | "lower" | "downward" | "downwards" | "underneath"
}

spec fn takes_only_tilt_words(phrase: Phrase?, words: [Text]) -> Bool {
  if phrase is some(found) {
    every at, word in words { at >= found.size or is_tilt_word(word) }
  }
}

fn phrase_at(words: [Text]) -> Phrase? {
  claim takes_only_tilt_words(result, words)

  from_hollow_side(words) else likeness(words) else facing(words, 0)
}

fn from_hollow_side(words: [Text]) -> Phrase? {
  // "Points" is the horns only where it can't be the verb, as it can in "it points down".
  name_size = match words {
    ["the" | "its" | "with" | "had", "points", ..] => 2
    ["side" | "edge", "points", next, ..] if verbs.has(next) => 2
    ["points", next, ..] if verbs.has(next) => 1
    [name, ..] if name != "points" and hollow_side.has(name) => 1
    else => return none
  }

  Phrase { estimate, size, .. } = try facing(words, splitting.skip(words, name_size, fillers))
  hollow = try estimate
  edge((hollow.value + 180) % 360, hollow.margin, size)
}

fn likeness(words: [Text]) -> Phrase? {
  match words {
    ["smile" | "boat" | "bowl" | "cup" | "u", ..] => edge(180, 45, 1)
    ["frown" | "arch" | "rainbow" | "umbrella", ..] => edge(0, 45, 1)
    ["c", ..] => edge(270, 45, 1)
    ["backward" | "backwards" | "reversed", "c", ..] => edge(90, 45, 2)
    ["dot" | "speck" | "star" | "pinpoint", ..] => point_of_light(1)
    ["a", "point", ..] | ["no", "shape", ..] => point_of_light(2)
    else => none
  }
}

// Reads an hour on a clock face, a side or a corner, from the word at `at`.
fn facing(words: [Text], at: Int) -> Phrase? {
  first = word_at(words, at)
  if whole_number(first) is some(hour) {
    is_hour = 1 <= hour <= 12 and word_at(words, at + 1) is "oclock" | "," | "or" | "ish"
    return if is_hour { edge(hour % 12 * 30, 30, at + 1) } else { none }
  }

  angle = try side_at(words, at)
  next = splitting.skip(words, at + 1, ["and", "to", "the", "slightly"])
  match (angle, side_at(words, next)) {
    (0, some(90)) | (90, some(0)) => edge(45, 45, next + 1)
    (180, some(90)) | (90, some(180)) => edge(135, 45, next + 1)
    (180, some(270)) | (270, some(180)) => edge(225, 45, next + 1)
    (0, some(270)) | (270, some(0)) => edge(315, 45, next + 1)
    else => edge(angle, 45, at + 1)
  }
}

fn side_at(words: [Text], at: Int) -> Int? {
  match word_at(words, at) {
    "up" if word_at(words, at + 1) == "in" => none  // as in "up in the sky"
    "top" | "up" | "upper" | "upward" | "upwards" => 0
    "right" => 90
    "bottom" | "down" | "lower" | "downward" | "downwards" | "underneath" => 180
    "left" => 270
    else => none
  }
}

fn edge(value: Int, margin: Int, size: Int) -> Phrase {
  Phrase { estimate: Estimate { scale: :bright_edge, value, margin }, size }
}

fn point_of_light(size: Int) -> Phrase {
  Phrase { estimate: Estimate { scale: :point_of_light, value: 0, margin: 0 }, size }
}
