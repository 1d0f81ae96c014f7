// Rewords a time that's counted from another, as in "10 till 7", so that its numbers aren't hours.
import ./asides
import ./counts
import ./phrases { Wordings, word_at }

// Puts "to" for each "till" that leads up to a number.
internal fn with_to_for_till(words: [Text], harmless: Wordings) -> List<Text> {
  var reworded = copy words[..]
  for at, word in words {
    if word is "till" | "til" | "until"
        and word_at(words, asides.end_of_aside(words, at + 1, harmless))[0].is_digit()
        and not may_be_a_wait(words[..at], harmless) {
      reworded[at] = "to"
    }
  }

  reworded
}

// Whether the words end with a length of time that follows an unknown word, as in "we waited 20
// minutes till 7".
fn may_be_a_wait(words: [Text], harmless: Wordings) -> Bool {
  if counts.minutes_per(words.last() else return false) is none { return false }
  start = (words.find_last_where(word => word == ",") else -1) + 1
  var at = start
  while at < words.size {
    at += counts.duration(words[at..])?.end
      else counts.leading(words[at..])?.size
      else phrases.harmless_size(words[at..], harmless)
      else return true
  }

  false
}
