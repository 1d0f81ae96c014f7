// Judges how clear an answer is, by whether each of its words is in a phrase or is harmless.
import unicode
import ../estimates { Clarity, Estimate, Reading }
import ./amounts { whole_number }
import ./signs
import ./splitting { word_at }

// A phrase of `size` words. One with no estimate is understood, but adds nothing. A doubtful one
// may have been meant another way, so its answer isn't clear.
internal data Phrase { estimate: Estimate?, size: Int, is_doubtful: Bool = false }

// Reads an answer, where `phrase_at` recognizes a phrase at the start of the words that it's given.
//
// Any other word may change what the phrases mean, so it makes the answer vague unless it's
// harmless, on any topic or on this one.
internal fn read(answer: Str, harmless: Wordings, phrase_at: fn([Text]) -> Phrase?) -> Reading {
  claim if result.clarity == :clear { has_no_stray_sign(answer) }
  claim if result.clarity == :clear {
    is_accounted_for(splitting.words_of(answer), harmless, phrase_at)
  }

  reading = read_words(splitting.words_of(answer), harmless, phrase_at)
  if answer.chars.all(c => is_plain(c)) { reading } else { reading.doubted().saying_more() }
}

internal fn read_words(
  words: [Text],
  harmless: Wordings,
  phrase_at: fn([Text]) -> Phrase?,
) -> Reading {
  claim if result.clarity == :clear { is_accounted_for(words, harmless, phrase_at) }

  var estimates = List<Estimate>(), has_doubt = false, at = 0
  while at < words.size {
    invariant has_doubt or every i in 0..min(at, words.size) {
      is_in_phrase(words, i, phrase_at) or is_harmless_at(words, i, harmless)
    }

    if phrase_at(words[at..]) is some(phrase) {
      if phrase.estimate is some(estimate) { _ = estimates.push_unique(estimate) }
      if phrase.is_doubtful { has_doubt = true }
      at += phrase.size
    } else if harmless_size(words[at..], harmless) is some(size) {
      at += size
    } else {
      has_doubt = true
      at += 1
    }
  }

  clarity: Clarity = if estimates.is_empty() {
    has_number = words.any(word => word.bytes.any(byte => byte.is_digit()))
    if words.has("unsure") and not has_number { :unsure } else { :vague }
  } else if estimates.any(a => estimates.any(b => a.contradicts(b))) {
    :conflicting
  } else if has_doubt {
    :vague
  } else {
    :clear
  }

  Reading { clarity, estimates, is_hesitant: clarity == :unsure and says_more(words, harmless) }
}

// Whether any word but "not sure" isn't harmless. A phrase counts, even one with no estimate.
fn says_more(words: [Text], harmless: Wordings) -> Bool {
  var at = 0
  while at < words.size {
    at += if words[at] == "unsure" {
      1
    } else {
      harmless_size(words[at..], harmless) else return true
    }
  }

  false
}

internal spec fn has_no_stray_sign(answer: Str) -> Bool {
  every c in answer.chars { is_plain(c) }
}

spec fn is_accounted_for(
  words: [Text],
  harmless: Wordings,
  phrase_at: fn([Text]) -> Phrase?,
) -> Bool {
  every at in 0..words.size {
    is_in_phrase(words, at, phrase_at) or is_harmless_at(words, at, harmless)
  }
}

spec fn is_in_phrase(words: [Text], at: Int, phrase_at: fn([Text]) -> Phrase?) -> Bool {
  any start in 0..words.size {
    phrase_at(words[start..]) is some(phrase) and start <= at < start + phrase.size
  }
}

// Whether the word at `at` is a pause, a dash, a hedge, or in a whole wording from one of the
// lists.
internal spec fn is_harmless_at(words: [Text], at: Int, harmless: Wordings) -> Bool {
  words.get(at) is some("," | signs.dash | signs.hyphen | "unsure")
    or is_in_wording(words, at, harmless)
    or is_in_wording(words, at, always_harmless)
}

spec fn is_in_wording(words: [Text], at: Int, listed: Wordings) -> Bool {
  any start in 0..words.size {
    any run in listed {
      start <= at < start + run.size and run.is_prefix_of(words[start..])
    }
  }
}

// Each is a word, or a run of words that's harmless only as a whole: "looked like" is, but "looked"
// would let "I looked up" pass as a tilt. They're spelled as `words_of` returns them.
internal type Wordings = List<List<Text>>

internal fn wordings(listed: Str) -> Wordings {
  listed.split(',').map(wording => wording.words().map(word => copy word))
}

internal const always_harmless: Wordings = wordings("""
  a, an, the, i, im, id, we, my, it, its, that, is, was, were, or, but, so, like, just, only, very,
  quite, really, about, around, roughly, approximately, approx, nearly, almost, exactly, ish, maybe,
  may be, may have been, might be, might have been, must have been, perhaps, probably, possibly,
  think, believe, guess, reckon, suppose, would say, id say, sure, pretty sure, certain, definitely,
  as far as i remember, as i recall, saw, seen, spotted, sighted, noticed, appeared, seemed, to be,
  yes, ok, okay, well, oh, um, er, hmm, sorry, actually, mean, meant, crescent, moon, new moon,
  hilal, sliver, thin, faint, in the sky, up in the sky
  """)

// Returns how many words at the start are harmless.
internal fn harmless_size(words: [Text], harmless: Wordings) -> Int? {
  if words[0] == "," or words[0] is signs.dash | signs.hyphen { return 1 }

  // "Not sure, maybe west" is a hedge, but "I didn't notice a dot" is a denial.
  if words[0] == "unsure" and word_at(words, 1) is "," | "but" | "maybe" | "exactly" | "i" {
    return 1
  }

  longest = max(longest_match(words, harmless), longest_match(words, always_harmless))
  if longest > 0 { longest } else { none }
}

// Whether the words start with something harmless. Their end counts, since it's a pause.
internal fn starts_harmless(words: [Text], harmless: Wordings) -> Bool {
  words.is_empty() or harmless_size(words, harmless) is not none
}

const describing_words: List<Str> = """
  a an the that my thin faint bright brightest lit light white small tiny slim narrow fine curved
  shaped letter
  """.words()
  .list()

// In "a very thin one" or "shaped like a 7", the number stands for a thing, and isn't an angle.
internal fn has_number_for_thing(words: [Text]) -> Bool {
  any at in 1..words.size {
    describing_words.has(words[at - 1])
      and whole_number(words[at]) is not none
      and word_at(words, at + 1) is "," | "or" | "ish"
  }
}

fn longest_match(words: [Text], listed: Wordings) -> Int {
  claim result == 0 or any run in listed { run.size == result and run.is_prefix_of(words) }

  listed.filter_map(run => if words.first_items(run.size) == run { run.size } else { none }).max()
    else 0
}

// `words_of` drops any other sign, though one such as "<", "+" or "¼" says as much as a word.
fn is_plain(c: Char) -> Bool {
  unicode.is_letter(c)
    or unicode.is_digit(c)
    or unicode.is_default_ignorable(c)
    or c.is_space()
    or ",.;:!?/…،'‘’\"“”()-‐‑–—−~≈@&°½\u{a0}\u{202f}".chars.any(sign => sign == c)
}
