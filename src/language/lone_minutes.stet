// Finds the hour of minutes that have come apart from it, as in "6: 20" and "6:15 or 20". Alone,
// that 20 would be 8 pm.
import ./amounts { whole_number }
import ./counts
import ./hours { minute_of_hour }
import ./phrases { Wordings }
import ./signs

const gaps: List<Str> = ", um er hrs oclock".words().list()
const links: List<Str> = counts.links_and_pauses + "and pm".words().list()

// Adds a number to the words before it, so that those two end as "6 20" and "6:15 or 6:20".
internal fn add(edit words: List<Text>, digits: Str) {
  number = minute_of_hour(digits) else return words.push(digits)
  link = start_of_run(words, links)
  if link < words.size and hour_of_last_time(words[..link]) is some(hour) {
    // "9:45 or 10" ends on the hour.
    is_hour = may_be_an_hour(number) and number - hour is 0 | 1
    return words.push(if is_hour { "{digits}" } else { "{hour}:{digits}" })
  }

  gap = start_of_run(words, gaps)
  if words[..gap] is [.., last]
      and whole_number(last) is some(hour)
      and hours.is_evening_hour(hour) {
    // "7, 10" and "18, 19" may be two hours.
    is_hour = may_be_an_hour(number) and (number <= hours.on_a_clock_face or number == hour + 1)
    if not is_hour { words.truncate(gap) }
  }

  words.push(digits)
}

// Two digits that start with a zero, as in "05", are always minutes.
fn may_be_an_hour(two_digits: Int) -> Bool { 10 <= two_digits < hours.in_a_day }

// Gives minutes the last digit that has come apart from them, as in "six fifty… five".
internal fn with_last_digits(words: [Text], harmless: Wordings) -> List<Text> {
  var kept = List<Text>()
  for at, word in words {
    end = start_of_run(kept, [",", signs.dash, "um", "er"])
    if 0 < end < kept.size
        and whole_number(kept[end - 1]) is some(tens)
        and tens is 20 | 30 | 40 | 50
        and whole_number(word) is some(digit)
        and 1 <= digit <= 9
        and is_last_digit(kept[..end - 1], kept[end - 1..], words[at..], harmless) {
      kept.truncate(end - 1)
      kept.push("{tens + digit}")
    } else {
      kept.push(word)
    }
  }

  kept
}

// `broken` is the tens and the pause after them, and `rest` starts with the digit.
fn is_last_digit(before: [Text], broken: [Text], rest: [Text], harmless: Wordings) -> Bool {
  hour_end = start_of_run(before, [signs.dash, signs.hyphen])
  if hour_end > 0 and whole_number(before[hour_end - 1]) is some(hour) {
    // A later hour, as in "six thirty - seven", is a time of its own.
    return whole_number(rest[0]) is some(digit)
      and digit <= hour % hours.on_a_clock_face
      and phrases.starts_harmless(rest[1..], harmless)
      and rest is not [_, "to" | signs.dash | signs.hyphen | "oclock", ..]
      and not counts.starts_with_count(rest)
  }

  // "20, 5 minutes" starts with an hour, and "50-5 minutes" is a range.
  broken[0] != "20" and not broken.has(signs.dash) and rest is [_, "minutes", "after" | "past", ..]
}

// Returns where the words end, apart from any of `listed`.
fn start_of_run(words: [Text], listed: [Str]) -> Int {
  (words.find_last_where(word => not listed.has(word)) else -1) + 1
}

// The words have to end with a time that has its minutes, as in "6:15", "6.15" or "6 15".
fn hour_of_last_time(words: [Text]) -> Int? {
  last = try words.last()
  if hours.cut_clock_time(last) is (hour, some(minutes)) {
    _ = try minute_of_hour(minutes)
    return whole_number(hour)
  }

  _ = try minute_of_hour(last)
  whole_number(try words.get(words.size - 2))
}
