// Reads where in the sky a witness saw it, as in "a fist left of the sunset" or "three fingers up".
import ../estimates { Estimate, Reading, Scale }
import ./amounts { Amount, whole_number }
import ./phrases { Phrase, Wordings }
import ./splitting { word_at }

const harmless_in_direction: Wordings = phrases.wordings("""
  facing, faced, looking, looked, to, toward, towards, in, at, near, due, straight, directly, and,
  part of the sky, somewhere, sky, horizon, on the horizon, direction, side, bearing, bearing of,
  compass, by my compass, by the compass, on my compass, on the compass, by my phone, on my phone,
  when i saw it, at arms length
  """)

pub fn read_direction(answer: Str) -> Reading {
  claim if result.clarity == :clear { phrases.has_no_stray_sign(answer) }
  claim if result.clarity == :clear { has_only_direction_words(splitting.words_of(answer)) }

  reading = phrases.read(answer, harmless_in_direction, words => direction_at(words))

  // In "10 degrees above the sunset" or "2, maybe 3 fists left of it", the number isn't a bearing.
  if reading.estimates.any(found => found.scale == :right_of_sunset)
      and reading.estimates.any(found => may_be_distance(found)) {
    return reading.doubted()
  }

  if phrases.has_number_for_thing(splitting.words_of(answer)) { reading.doubted() } else { reading }
}

const bearing_margin = 8
const max_distance = 180

fn may_be_distance(found: Estimate) -> Bool {
  found.scale == :compass and found.margin == bearing_margin and found.value <= max_distance
}

spec fn has_only_direction_words(words: [Text]) -> Bool {
  every at, word in words {
    is_direction_word(word) or phrases.is_harmless_at(words, at, harmless_in_direction)
  }
}

// Only proofs use this list. A phrase that takes a word which isn't on it fails them.
spec fn is_direction_word(word: Str) -> Bool {
  is_length_word(word)
    or initials(word) is not none
    or word is "where" | "above" | "over" | "toward" | "towards" | "sunset" | "sun"
    or word is "left" | "right"
    or word is "to" | "the" | "from" | "bit" | "little" | "slightly" | "degrees" | "deg" | ","
}

fn direction_at(words: [Text]) -> Phrase? {
  claim if result is some(found) {
    every at, word in words { at >= found.size or is_direction_word(word) }
  }

  from_sunset(words) else bearing(words) else compass_point(words)
}

fn from_sunset(words: [Text]) -> Phrase? {
  if words is ["where" | "above" | "over" | "toward" | "towards", "sunset", ..] {
    return phrase(:right_of_sunset, 0, 10, 2)
  }

  if words is ["above" | "over", "where", "sunset", ..] {
    return phrase(:right_of_sunset, 0, 10, 3)
  }

  distance = try length(words, max_distance)
  side = splitting.skip(words, distance.end, ["to", "the", "width", "widths"])
  value = match word_at(words, side) {
    "left" => -distance.value
    "right" => distance.value
    else => return none
  }

  anchor = splitting.skip(words, side + 1, ["of", "from", "where", "the"])
  if word_at(words, anchor) is not ("sunset" | "sun") { return none }
  phrase(:right_of_sunset, value, margin_of(distance.value), anchor + 1)
}

fn bearing(words: [Text]) -> Phrase? {
  degrees = try whole_number(word_at(words, 0))
  if degrees > 360 or word_at(words, 1) is not ("degrees" | "deg" | ",") { return none }
  phrase(:compass, degrees % 360, bearing_margin, min(2, words.size))
}

const compass_points: List<Str> =
  "n nne ne ene e ese se sse s ssw sw wsw w wnw nw nnw".words().list()

// Takes the longest run of words that names one point, as "west south west" does.
fn compass_point(words: [Text]) -> Phrase? {
  // "A little south of west" is west-south-west, but "a little south" isn't south.
  start = splitting.skip(words, 0, ["a", "bit", "little", "slightly"])
  if word_at(words, start + 1) == "of" and initials(word_at(words, start + 2)) is some(main) {
    first = try initials(word_at(words, start))
    return point("{main}{first}{main}", start + 3) else point("{main}{main}{first}", start + 3)
  }

  var letters = "", found: Phrase? = none
  for at in 0..3 {
    letters.add(initials(word_at(words, at)) else break)
    if point(letters, at + 1) is some(longer) { found = longer }
  }

  found
}

fn initials(word: Str) -> Text? {
  stem = word.trim_suffix("wards").trim_suffix("ward").trim_suffix("erly").trim_suffix("ern")

  // Only a name that's spelled out takes an ending, or the typo "nerly west" would be northwest.
  if stem != word and not (stem.ends_with("th") or stem.ends_with("st")) { return none }
  letters =
    stem.replace("north", "n").replace("east", "e").replace("south", "s").replace("west", "w")
  if compass_points.has(letters) { letters } else { none }
}

// Someone who says "west" may mean anything nearer to that than to southwest or northwest.
fn point(letters: Str, size: Int) -> Phrase? {
  index = try compass_points.find(letters)
  phrase(:compass, (index * 45 + 1) / 2, if letters.size == 3 { 12 } else { 23 }, size)
}

const harmless_in_height: Wordings = phrases.wordings("""
  high, low, up, height, height of, in height, altitude, elevation, at, by, straight, directly,
  width, widths, width of, breadth, breadths, from the horizon, off the horizon, off the ground,
  between it and the horizon, measured, counted, would fit, could fit, at arms length,
  held at arms length, with my arm stretched out, with my arm outstretched, when i saw it
  """)

pub fn read_height(answer: Str) -> Reading {
  claim if result.clarity == :clear { phrases.has_no_stray_sign(answer) }
  claim if result.clarity == :clear { has_only_height_words(splitting.words_of(answer)) }

  reading = phrases.read(answer, harmless_in_height, words => height_at(words))

  // These are harmless beside a measure, but in "not sure, quite low" they stand in for one.
  has_hint = splitting.words_of(answer).any(word => word is "low" | "high")
  if has_hint { reading.saying_more() } else { reading }
}

spec fn has_only_height_words(words: [Text]) -> Bool {
  every at, word in words {
    is_height_word(word) or phrases.is_harmless_at(words, at, harmless_in_height)
  }
}

// Only proofs use this list. A phrase that takes a word which isn't on it fails them.
spec fn is_height_word(word: Str) -> Bool {
  is_length_word(word)
    or word is "up" | "above" | "over" | "the" | "horizon" | "skyline" | "ground" | "sea"
    or word is "on" | "touching" | "just" | "barely" | "halfway" | "overhead"
}

spec fn is_length_word(word: Str) -> Bool {
  amounts.is_amount_word(word) or degrees_in(word) is not none or word is "width" | "widths"
}

fn height_at(words: [Text]) -> Phrase? {
  claim if result is some(found) {
    every at, word in words { at >= found.size or is_height_word(word) }
  }

  measured_height(words) else named_height(words)
}

// A height above anything but the horizon leaves "above" unread, which makes the answer vague.
fn measured_height(words: [Text]) -> Phrase? {
  height = try length(words, 90)
  anchor = splitting.skip(words, height.end, ["width", "widths", "up", "above", "over", "the"])
  size = if is_horizon(word_at(words, anchor)) { anchor + 1 } else { height.end }
  phrase(:above_horizon, height.value, margin_of(height.value), size)
}

fn named_height(words: [Text]) -> Phrase? {
  match words {
    ["on" | "touching", "the", "horizon", ..] => phrase(:above_horizon, 0, 3, 3)
    ["just" | "barely", "above", "the", "horizon", ..] => phrase(:above_horizon, 3, 4, 4)
    ["above", "the", anchor, ..] if is_horizon(anchor) => Phrase { estimate: none, size: 3 }
    ["halfway", "up", ..] => phrase(:above_horizon, 45, 15, 2)
    ["overhead", ..] => phrase(:above_horizon, 90, 20, 1)
    else => none
  }
}

fn is_horizon(word: Str) -> Bool { word is "horizon" | "skyline" | "ground" | "sea" }

fn length(words: [Text], largest: Int) -> Amount? {
  found = try amounts.amount(words, unit => degrees_in(unit))
  if found.value <= largest { found } else { none }
}

// The usual rules of thumb, for a hand at arm's length.
internal fn degrees_in(unit: Str) -> Int? {
  match unit.trim_suffix("s") {
    "degree" | "deg" => 1
    "finger" | "thumb" => 2
    "fist" | "hand" | "palm" => 10
    "span" | "handspan" => 20
    else => none
  }
}

// People judge a larger angle less exactly.
fn margin_of(degrees: Int) -> Int { 3 + degrees / 4 }

fn phrase(scale: Scale, value: Int, margin: Int, size: Int) -> Phrase {
  Phrase { estimate: Estimate { scale, value, margin }, size }
}
