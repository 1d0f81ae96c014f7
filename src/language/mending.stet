// Rewords an answer so that each time in it is whole, and times.stet can read it as one phrase.
import ./amounts { Amount, whole_number }
import ./asides
import ./bare_numbers
import ./counts
import ./hours { minute_of_hour }
import ./phrases { Wordings }
import ./signs
import ./splitting { word_at }

// Each step needs the one before it, for the reason that's given above it.
internal fn made_whole(said: [Text], harmless: Wordings) -> List<Text> {
  var words = with_to_for_till(said, harmless)

  // An aside is looked for after "to", and not after "till", as in "10 till, um, 7".
  words = asides.left_out(words, harmless)

  // Each count has to be in one piece before two are joined, as in "1 hr. 10, um, mins."
  words = with_counts_joined(words, harmless)

  // The whole sum is added to sunset, as in "maghrib plus 1 hr, 10 mins".
  words = with_added_minutes(words, harmless)

  // Every count has its unit by now, so "maghrib plus 5, 20" isn't taken for 5:20.
  words = with_lone_minutes(words, harmless)

  // A last digit is judged by the hour right before its tens, as in "six, twenty, five".
  with_last_digits(words, harmless)
}

// Puts "to" for each "till" that leads up to a number.
fn with_to_for_till(words: [Text], harmless: Wordings) -> List<Text> {
  var reworded = copy words[..]
  for at, word in words {
    if word is "till" | "til" | "until"
        and word_at(words, asides.end_of_aside(words, at + 1, harmless))[0].is_digit()
        and not may_be_a_wait(words[..at], harmless) {
      reworded[at] = "to"
    }
  }

  reworded
}

// Whether the words end with a length of time that follows an unknown word, as in "we waited 20
// minutes till 7".
fn may_be_a_wait(words: [Text], harmless: Wordings) -> Bool {
  if counts.minutes_per(words.last() else return false) is none { return false }
  start = (words.find_last_where(word => word == ",") else -1) + 1
  var at = start
  while at < words.size {
    at += counts.duration(words[at..])?.end
      else whole_number(words[at]).map(_ => 1)
      else phrases.harmless_size(words[at..], harmless)
      else return true
  }

  false
}

// Joins a length of time to a shorter one that an aside parts it from, as in "1 hr. 10 mins." They
// become a sum or a range, so that the first isn't lost.
fn with_counts_joined(words: [Text], harmless: Wordings) -> List<Text> {
  var kept = List<Text>(), at = 0
  while at < words.size {
    first = counts.last_count(words[at..]) else whole_hours(words[at..])
    size = first?.end else 1
    kept.extend(words[at..at + size])
    at += size
    longer = first else continue
    end = asides.end_of_aside(words, at, harmless)
    shorter = counts.last_count(words[end..]) else continue
    aside = words[at..end]
    if aside is [] | ["and"] or shorter.value >= longer.value { continue }
    is_sum = words[at - 1] != "minutes"
      and longer.value % 60 == 0
      and words[end + shorter.end - 1] == "minutes"
      and shorter.value < limit_on_sum(aside)
    kept.push(if is_sum { "and" } else { "or" })
    at = end
  }

  kept
}

// "6 hrs" and "18 hours" may be clock times, but "4 hours" isn't one.
fn whole_hours(words: [Text]) -> Amount? {
  number = try whole_number(words[0])
  if number <= hours.on_a_clock_face and hours.is_only_a_length(word_at(words, 1)) {
    Amount { value: number * 60, end: 2 }
  } else {
    none
  }
}

// Minutes below this are added to the whole hours before the aside. More may be a second try.
fn limit_on_sum(aside: [Text]) -> Int {
  if aside.all(word => word is "," | "and" | "um" | "er" | "hmm") { return 60 }
  if aside.any(word => word is "or" | "to" | "sorry" | "actually" | "mean" | "meant") {
    0
  } else {
    30
  }
}

// Turns "sunset plus 20" into "sunset plus 20 minutes after sunset". "Plus" stays, as a stray word.
fn with_added_minutes(words: [Text], harmless: Wordings) -> List<Text> {
  var reworded = List<Text>(), at = 0
  while at < words.size {
    reworded.push(words[at])
    at += 1
    if words[at - 1] != "sunset" { continue }
    sign = asides.end_of_aside(words, at, harmless)
    side = match word_at(words, sign) {
      "plus" => "after"

      // In "after sunset -7", the minus is only a dash.
      "minus" if words[..at] is not [.., "after" | "before", _] => "before"
      else => continue
    }

    // There may be several tries, as in "plus 15 or 20".
    var start = asides.end_of_aside(words, sign + 1, harmless), previous: Int? = none
    while bare_numbers.added_minutes(words[start..], harmless) is some(count) {
      if previous is some(first)
          and not bare_numbers.is_next_try(first, words[at..start], count.value) {
        break
      }

      reworded.extend(words[at..start])
      reworded.append(["{count.value}", "minutes", side, "sunset"])
      at = start + count.end
      start = splitting.skip(words, at, counts.links_and_pauses)
      previous = count.value
    }
  }

  reworded
}

// What may stand between an hour and its minutes, and between a time and a second try at its
// minutes.
const gaps: List<Str> = ", um er hrs oclock".words().list()
const links: List<Str> = counts.links_and_pauses + "and pm".words().list()

// Finds the hour of minutes that have come apart from it, as in "6: 20" and "6:15 or 20". Alone,
// that 20 would be 8 pm.
fn with_lone_minutes(words: [Text], harmless: Wordings) -> List<Text> {
  var kept = List<Text>()
  for at, word in words {
    if bare_numbers.may_be_lone_minutes(words[at..], harmless) {
      add_lone_number(edit kept, word)
    } else {
      kept.push(word)
    }
  }

  kept
}

// Adds a number to the words before it, so that those two end as "6 20" and "6:15 or 6:20".
fn add_lone_number(edit words: List<Text>, digits: Str) {
  number = minute_of_hour(digits) else return words.push(digits)
  link = start_of_run(words, links)
  if link < words.size and hour_of_last_time(words[..link]) is some(hour) {
    // "9:45 or 10" ends on the hour.
    is_hour = may_be_an_hour(number) and number - hour is 0 | 1
    return words.push(if is_hour { "{digits}" } else { "{hour}:{digits}" })
  }

  gap = start_of_run(words, gaps)
  if words[..gap] is [.., last]
      and whole_number(last) is some(hour)
      and hours.is_evening_hour(hour) {
    // "7, 10" and "18, 19" may be two hours.
    is_hour = may_be_an_hour(number) and (number <= hours.on_a_clock_face or number == hour + 1)
    if not is_hour { words.truncate(gap) }
  }

  words.push(digits)
}

// Two digits that start with a zero, as in "05", are always minutes.
fn may_be_an_hour(two_digits: Int) -> Bool { 10 <= two_digits < hours.in_a_day }

// The words have to end with a time that has its minutes, as in "6:15", "6.15" or "6 15".
fn hour_of_last_time(words: [Text]) -> Int? {
  last = try words.last()
  if hours.cut_clock_time(last) is (hour, some(minutes)) {
    _ = try minute_of_hour(minutes)
    return whole_number(hour)
  }

  _ = try minute_of_hour(last)
  whole_number(try words.get(words.size - 2))
}

// Gives minutes the last digit that has come apart from them, as in "six fifty… five".
fn with_last_digits(words: [Text], harmless: Wordings) -> List<Text> {
  var kept = List<Text>()
  for at, word in words {
    end = start_of_run(kept, [",", signs.dash, "um", "er"])
    if 0 < end < kept.size
        and whole_number(kept[end - 1]) is some(tens)
        and tens is 20 | 30 | 40 | 50
        and whole_number(word) is some(digit)
        and 1 <= digit <= 9
        and is_last_digit(kept[..end - 1], kept[end - 1..], words[at..], harmless) {
      kept.truncate(end - 1)
      kept.push("{tens + digit}")
    } else {
      kept.push(word)
    }
  }

  kept
}

// `broken` is the tens and the pause after them, and `rest` starts with the digit.
fn is_last_digit(before: [Text], broken: [Text], rest: [Text], harmless: Wordings) -> Bool {
  hour_end = start_of_run(before, [signs.dash, signs.hyphen])
  if hour_end > 0 and whole_number(before[hour_end - 1]) is some(hour) {
    // A later hour, as in "six thirty - seven", is a time of its own.
    return whole_number(rest[0]) is some(digit)
      and digit <= hour % hours.on_a_clock_face
      and phrases.starts_harmless(rest[1..], harmless)
      and rest is not [_, "to" | signs.dash | signs.hyphen | "oclock", ..]
      and not counts.starts_with_count(rest)
  }

  // "20, 5 minutes" starts with an hour, and "50-5 minutes" is a range.
  broken[0] != "20" and not broken.has(signs.dash) and rest is [_, "minutes", "after" | "past", ..]
}

// Returns where the words end, apart from any of `listed`.
fn start_of_run(words: [Text], listed: [Str]) -> Int {
  (words.find_last_where(word => not listed.has(word)) else -1) + 1
}
