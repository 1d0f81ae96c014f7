// Finds the hour of minutes that have come apart from it, as in "6: 20" and "6:15 or 20". Alone,
// that 20 would be 8 pm.
import ./counts
import ./phrases { whole_number }

const gaps: List<Str> = ", um er hrs oclock".words().list()
const links: List<Str> = counts.links_and_pauses + "and pm".words().list()

// Adds a number to the words before it, so that those two end as "6 20" and "6:15 or 6:20".
internal fn add(edit words: List<Text>, digits: Str) {
  number = minute_of_hour(digits) else return words.push(digits)
  link = start_of_run(words, links)
  if link < words.size and hour_of_last_time(words[..link]) is some(hour) {
    // "9:45 or 10" ends on the hour.
    is_hour = number is 10..=23 and number - hour is 0 | 1
    return words.push(if is_hour { "{digits}" } else { "{hour}:{digits}" })
  }

  gap = start_of_run(words, gaps)
  if words[..gap] is [.., last] and whole_number(last) is some(hour) and 4 <= hour <= 23 {
    // "7, 10" and "18, 19" may be two hours.
    is_hour = number is 10..=12 or (number is 13..=23 and number == hour + 1)
    if not is_hour { words.truncate(gap) }
  }

  words.push(digits)
}

// Returns where the words end, apart from any of `listed`.
fn start_of_run(words: [Text], listed: [Str]) -> Int {
  (words.find_last_where(word => not listed.has(word)) else -1) + 1
}

// The words have to end with a time that has its minutes, as in "6:15", "6.15" or "6 15".
fn hour_of_last_time(words: [Text]) -> Int? {
  last = try words.last()
  if last.replace(".", ":").cut(':') is (hour, some(minutes)) {
    _ = try minute_of_hour(minutes)
    return whole_number(hour)
  }

  _ = try minute_of_hour(last)
  whole_number(try words.get(words.size - 2))
}

internal fn minute_of_hour(digits: Str) -> Int? {
  minutes = try whole_number(digits)
  if digits.size == 2 and minutes < 60 { minutes } else { none }
}
