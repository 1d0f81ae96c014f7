import ./samples { interpret, interview_of, urdu_account }

fn offer(answer: Int, words: Words) -> Offer { Offer { answer, meaning: some(some(words)) } }

test "a meaning is read as words on its answer's topic" {
  offers = [offer(1, "5 o'clock"), offer(12, "5 o'clock"), offer(4, "west")]
  read = proposals(interview_of(urdu_account), offers)
  expect read.filter_map(new => new.meaning?.reading.best()?.in_words())
    == ["5:00 pm", "bright edge 150° clockwise from the top", "bearing 270°"]
}

test "a meaning has to be clear, and can't bring a time to another topic" {
  words = each("quite low", "west", "I don't know", "one fist or five fists", "a fist, at 7:15 pm")
  expect proposals(interview_of(urdu_account), [offer(7, words)]) fails Refusal.unclear_meaning
}

test "a list names some answers, each once, and has a meaning or a null for each" {
  (given, sound) = (interview_of(urdu_account), offer(1, "6:20 pm"))
  expect proposals(given, []) fails Refusal.no_interpretations
  expect proposals(given, [sound, offer(2, "6:20 pm"), sound]) fails Refusal.repeated_answer
  expect proposals(given, [Offer { answer: 1, meaning: none }]) fails Refusal.missing_meaning
  for number in [Int.min_value(), -1, 0, 13, Int.max_value()] {
    expect proposals(given, [sound, offer(number, "6:20 pm")]) fails Refusal.no_such_answer
  }
}

test "any answer or correction can be interpreted, unless it's clear or a plain I don't know" {
  (words, is_open) = each(
    ("6:20 pm", false),
    ("I don't know", false),
    ("I don't know exactly, just after maghrib", true),
    ("6:20 pm after the prayer", true),
    ("6:10 or 7", true),
    ("سات بجے", true),
  )
  var given = interview_of([words])
  given.correct(:time, words, Moment.epoch())
  offers = [offer(each(1, 2), "6:20 pm")]
  if is_open {
    expect proposals(given, offers).size == 1
  } else {
    expect proposals(given, offers) fails Refusal.speaks_for_itself
  }
}

test "a new meaning replaces the one that stands, and withdrawing it doesn't bring that back" {
  given = interview_of(urdu_account)
  var history = History {}
  expect interpret(edit history, given, 1, none) fails Refusal.nothing_to_withdraw
  for words in ["6:20 pm", "6:25 pm"] {
    interpret(edit history, given, 1, words)
    expect history.standing(1)?.words == words and history.standing(2) is none
  }

  interpret(edit history, given, 1, none)
  expect history.standing(1) is none and history.entries.size == 3
  expect interpret(edit history, given, 1, none) fails Refusal.nothing_to_withdraw
}

test "an answer takes ten meanings, however many are withdrawn" {
  given = interview_of(urdu_account)
  var history = History {}
  for _ in 0..10 {
    interpret(edit history, given, 1, "6:20 pm")
    interpret(edit history, given, 1, none)
  }

  both = proposals(given, [offer(2, "6:20 pm"), offer(1, "6:20 pm")])
  expect history.record(both, "qadi", Moment.epoch()) fails Refusal.too_many_meanings
  expect history.entries.size == 20
  expect interpret(edit history, given, 2, "6:20 pm") succeeds
}
