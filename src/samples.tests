// An evening that several test files use. The moon sinks a degree every five minutes, a little left
// of where the sun set, and Venus is well above it and further left.
import json
import time { Date }
import ./estimates { Topic }
import ./interview { Interview }
import ./meanings { History, Offer }
import ./sky { Sky }

pub const sample_date = Date { year: 2027, month: 2, day: 28 }

pub const sample_table = """
  \{
    "sunset": "18:00", "sunset_azimuth": 270, "moonset": "18:50",
    "moon": [
      \{"time": "18:00", "azimuth": 260, "altitude": 10, "tilt": 150},
      \{"time": "19:00", "azimuth": 266, "altitude": -2, "tilt": 156}
    ],
    "planets": [\{"name": "Venus", "positions": [
      \{"time": "18:00", "azimuth": 225, "altitude": 34},
      \{"time": "21:00", "azimuth": 243, "altitude": -2}
    ]}]
  }
  """

pub fn sample_sky() -> Sky { json.decode<Sky>(sample_table) }

// Answers each question in turn.
pub fn interview_of(answers: [Str]) -> Interview {
  var interview = Interview {}
  for words in answers {
    interview.answer(interview.question_number(), words, Moment.epoch())
  }

  interview
}

// A clear answer on each topic, which fits the moon and raises no flag.
pub const plain_account: List<Str> = ["6:20 pm", "west", "three fingers", "like a smile"]

pub fn plain_before(topic: Topic) -> List<Str> { plain_account[..Int(topic)] }

// The plain account, but with these answers on one topic.
pub fn account_with(topic: Topic, answers: [Str]) -> Interview {
  interview_of(plain_before(topic) + answers + plain_account[Int(topic) + 1..])
}

// The same, but it stops after these answers.
pub fn account_up_to(topic: Topic, answers: [Str]) -> Interview {
  interview_of(plain_before(topic) + answers)
}

// The same words three times on each topic, as answers 1 to 12.
pub const urdu_account: List<Str> = [
  "maghrib ke bees minute baad",
  "maghrib ki taraf",
  "teen ungli",
  "kashti ki tarah",
].flat_map(words => List.filled(3, words))

// Records one meaning for an answer, or with none withdraws it.
pub fn interpret(edit history: History, given: Interview, answer: Int, meaning: Text?) {
  offer = Offer { answer, meaning: some(meaning) }
  history.record(meanings.proposals(given, [offer]), "qadi", Moment.epoch())
}
