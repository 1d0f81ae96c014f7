// Rewords a time that's counted from another, as in "10 till 7", so that its numbers aren't hours.
import ./amounts { whole_number }
import ./asides
import ./bare_numbers
import ./counts
import ./phrases { Wordings }
import ./splitting { word_at }

// Puts "to" for each "till" that leads up to a number.
internal fn with_to_for_till(words: [Text], harmless: Wordings) -> List<Text> {
  var reworded = copy words[..]
  for at, word in words {
    if word is "till" | "til" | "until"
        and word_at(words, asides.end_of_aside(words, at + 1, harmless))[0].is_digit()
        and not may_be_a_wait(words[..at], harmless) {
      reworded[at] = "to"
    }
  }

  reworded
}

// Whether the words end with a length of time that follows an unknown word, as in "we waited 20
// minutes till 7".
fn may_be_a_wait(words: [Text], harmless: Wordings) -> Bool {
  if counts.minutes_per(words.last() else return false) is none { return false }
  start = (words.find_last_where(word => word == ",") else -1) + 1
  var at = start
  while at < words.size {
    at += counts.duration(words[at..])?.end
      else whole_number(words[at]).map(_ => 1)
      else phrases.harmless_size(words[at..], harmless)
      else return true
  }

  false
}

// Turns "sunset plus 20" into "sunset plus 20 minutes after sunset". "Plus" stays, as a stray word.
internal fn with_added_minutes(words: [Text], harmless: Wordings) -> List<Text> {
  var reworded = List<Text>(), at = 0
  while at < words.size {
    reworded.push(words[at])
    at += 1
    if words[at - 1] != "sunset" { continue }
    sign = asides.end_of_aside(words, at, harmless)
    side = match word_at(words, sign) {
      "plus" => "after"

      // In "after sunset -7", the minus is only a dash.
      "minus" if words[..at] is not [.., "after" | "before", _] => "before"
      else => continue
    }

    // There may be several tries, as in "plus 15 or 20".
    var start = asides.end_of_aside(words, sign + 1, harmless), previous: Int? = none
    while bare_numbers.added_minutes(words[start..], harmless) is some(count) {
      if previous is some(first)
          and not bare_numbers.is_next_try(first, words[at..start], count.value) {
        break
      }

      reworded.extend(words[at..start])
      reworded.append(["{count.value}", "minutes", side, "sunset"])
      at = start + count.end
      start = splitting.skip(words, at, counts.links_and_pauses)
      previous = count.value
    }
  }

  reworded
}
