import ./samples { account_up_to, account_with, interview_of, plain_account, plain_before }

const now = Moment.epoch()

fn is_asking(interview: Interview, topic: Topic, cause: Cause) -> Bool {
  interview.next_question() == Question { topic, cause }
}

test "clear answers are asked for once each, however unlikely they are" {
  answers = each(["6:20", "west", "3 fingers", "5 o'clock"], ["11pm", "east", "overhead", "a dot"])
  for at, topic in Topic.all {
    expect is_asking(interview_of(answers[..at]), topic, :opening)
  }

  expect interview_of(answers).next_question() is none
}

test "a vague or conflicting answer is followed up, but only twice" {
  expect is_asking(interview_of(["at dusk"]), :time, :vague)
  expect is_asking(interview_of(["at dusk", "6:10 or 7"]), :time, :conflicting)
  expect is_asking(interview_of(["at dusk", "6:10"]), :direction, :opening)
  expect is_asking(interview_of(["at dusk", "early", "quite early"]), :direction, :opening)
}

test "an answer with a stray word is followed up, and isn't taken to say anything" {
  (topic, words) = each(
    (Topic.time, "We went up at sunset and saw it at isha"),
    (Topic.direction, "a little north of the sunset"),
    (Topic.height, "a third of a fist"),
    (Topic.tilt, "a thin crescent right above the horizon"),
    (Topic.tilt, "a thin sliver, I looked up and there it was"),
    (Topic.tilt, "a thin crescent near a star"),
    (Topic.tilt, "a thin crescent and a star"),
  )
  var interview = interview_of(plain_before(topic))
  interview.answer(interview.question_number(), words, now)
  expect is_asking(interview, topic, :vague)
  expect clear_estimates(interview.about(topic)) == []
}

test "plain answers complete an interview in four questions" {
  said = each(
    [
      ("I think it was about 6:20 pm", "6:20 pm"),
      ("I was facing west", "bearing 270°"),
      ("about three fingers above the horizon", "6° above the horizon"),
      ("a thin crescent, bright side down", "bright edge 180° clockwise from the top"),
    ],
    [
      ("I saw it around 20 minutes after maghrib", "20 minutes after sunset"),
      ("a fist to the left of where the sun went down", "10° left of where the sun set"),
      ("it was maybe half a fist high", "5° above the horizon"),
      ("it looked like a smile", "bright edge 180° clockwise from the top"),
    ],
  )
  interview = interview_of(said.map(pair => pair.0))
  expect interview.next_question() is none
  expect clear_estimates(interview.answers).map(estimate => estimate.in_words())
    == said.map(pair => copy pair.1)
}

table plain_answers(topic: Topic) -> Str {
  :time      => """
    I think it was about 6:20 pm
    I saw it around 20 minutes after maghrib
    I first saw it at twenty past six by my watch
    In the evening, at roughly a quarter to seven
    between 6:20 and 6:25
    Sorry, nearer 6:45
    6:20 (I'm not sure)
    """
  :direction => """
    I was facing west
    a fist to the left of where the sun went down
    We were looking towards the south-west
    it was slightly north of west
    roughly where the sun set
    just above where the sun went down
    I looked to the western part of the sky and saw it
    about 260° on my compass
    """
  :height    => """
    about three fingers above the horizon
    it was maybe half a fist high
    I measured two fists
    Quite low, two fingers from the horizon
    the width of a fist, held at arm's length
    ~10 degrees or so up in the sky
    """
  :tilt      => """
    a thin crescent, bright side down
    it looked like a smile
    A very thin sliver with the horns pointing up
    the bright edge was facing the lower right
    its brightest side was nearest to 5 o'clock
    lit at the 5 o'clock position
    shaped like a "U"
    just a bright dot
    """
}

fn clarity_of(topic: Topic, words: Words) -> estimates.Clarity {
  heard(topic, none, words, now).reading.clarity
}

fn with_word_at(answer: Str, at: Int, word: Str) -> Text {
  var words = answer.words().list()
  words.insert(at, word)
  words.join(" ")
}

test "a plain answer is clear, until a word or a sign that could change it is put in anywhere" {
  topic = each(Topic.all)
  plain = each(plain_answers(topic).lines())
  expect clarity_of(topic, plain) == :clear
  for stray in "not twice third beyond except yesterday mosque Venus they نہیں < + ¼ 👎".words() {
    for at in 0..=plain.words().count() {
      expect clarity_of(topic, with_word_at(plain, at, stray)) != :clear
    }
  }
}

type Letter = u8 where 'a' <= it <= 'z'
type Letters = List<Letter> where it.size <= 8

test "no answer with a made-up word in it is clear" (topic: Topic, letters: Letters, pick: u8) {
  made_up = "{letters.map(letter => "{Char(letter)}").join("")}q"
  for plain in plain_answers(topic).lines() {
    at = Int(pick) % (plain.words().count() + 1)
    expect clarity_of(topic, with_word_at(plain, at, made_up)) != :clear
  }
}

test "a witness who doesn't know isn't pressed" {
  expect is_asking(interview_of(["I don't know"]), :direction, :opening)
}

test "a hesitant answer stays unsure, and is followed up once" {
  hesitant = "I don't know exactly, just after maghrib"
  expect clarity_of(:time, hesitant) == :unsure
  expect is_asking(interview_of([hesitant]), :time, :vague)
  expect is_asking(interview_of([hesitant, "not sure, I had no watch"]), :direction, :opening)
}

test "a hesitant height is followed up, and a plain one isn't" {
  expect is_asking(account_up_to(:height, ["not sure, quite low"]), :height, :vague)
  plain = each("I don't know", "sorry, I'm not sure", "I really don't know")
  expect is_asking(account_up_to(:height, [plain]), :tilt, :opening)
}

const ways_not_to_know: List<Str> = [
  "I don't know",
  "Not sure",
  "no idea",
  "Sorry, I really can't remember",
  "I don't know, really",
]

// Each says something, though not enough for an estimate.
table hints(topic: Topic) -> List<Str> {
  :time      => ["just after maghrib", "before sunset", "before, around sunset", "at dusk"]
  :direction => ["over the sea", "to the left", "near the sunset", "it was at sunset"]
  :height    => ["quite low", "high up", "above the horizon", "a few fingers"]
  :tilt      => ["tilted", "on its back", "like a banana", "it had horns"]
}

// Tries the words as a first answer, as a correction, and as the answer to each kind of follow-up.
fn expect_unsure(topic: Topic, words: Words, follow_up: Cause?) {
  expect (words, clarity_of(topic, words)) == (words, estimates.Clarity.unsure)
  expect (words, cause_to_ask(account_up_to(topic, [words[..]]).about(topic))) == (words, follow_up)

  (plain, contrary) =
    [("6:20", "9pm"), ("west", "east"), ("a fist", "overhead"), ("5", "11")][Int(topic)]
  var interview = account_up_to(topic, [plain])
  interview.correct(topic, words, now)
  expect (words, cause_to_ask(interview.about(topic))) == (words, follow_up)

  for correction in ["hmm", "{plain}, {contrary}", contrary] {
    interview.correct(topic, correction, now)
    expect interview.next_question()?.topic == topic
    interview.answer(interview.question_number(), words, now)
    expect (words, cause_to_ask(interview.about(topic))) == (words, none)
  }
}

test "an unsure answer that says any more is followed up, unless it answers a follow-up" {
  (topic, unsure) = (each(Topic.all), each(ways_not_to_know))
  for more in hints(topic) + ["I had no watch", "نہیں", "¼"] {
    for words in ["{unsure}, {more}", "{unsure} {more}", "{more}, but {unsure}"] {
      expect_unsure(topic, words, :vague)
    }
  }
}

test "an unsure answer with only harmless words is never followed up" {
  (topic, unsure) = (each(Topic.all), each(ways_not_to_know))
  subject = ["the time", "the direction", "the height", "the shape"][Int(topic)]
  for more in ["", "exactly", "really", "sorry!", "to be sure", subject] {
    expect_unsure(topic, "{unsure} {more}", none)
  }
}

test "an interview that ended before hesitant answers were followed up stays ended" {
  var interview = account_with(:height, ["I don't know"])
  interview.answers[2].words = "not sure, quite low"
  interview.answers[2].reading = Reading { clarity: :unsure, estimates: [] }
  expect interview.next_question() is none
}

test "a correction that contradicts the earlier answer is asked about once" {
  var interview = interview_of(["6:20", "west"])
  interview.correct(:time, "6:25", now)
  expect is_asking(interview, :height, :opening)
  interview.correct(:direction, "east", now)
  expect is_asking(interview, :direction, :changed)
  interview.answer(5, each("west", "east"), now)
  expect is_asking(interview, :height, :opening)
}

test "an answer has to be to the open question" {
  var interview = interview_of(["6:20"]), complete = interview_of(["6:20", "w", "a fist", "5"])
  expect interview.answer(each(1, 3), "west", now) fails :not_the_open_question
  expect complete.answer(5, "west", now) fails :not_the_open_question
  expect interview.correct(:height, "a fist", now) fails :nothing_to_correct
}

test "each topic can be corrected ten times" {
  var interview = interview_of(["6:20", "west"])
  for _ in 0..10 { interview.correct(:time, "6:20", now) }
  expect interview.correct(:time, "6:20", now) fails :too_many_corrections
  interview.correct(:direction, "west", now)
}

test "retyping adds a correction after the slip, and isn't asked about as a change" {
  before = interview_of(["6:02 pm"])
  var interview = copy before
  interview.retype(:time, "6:20 pm", now)
  expect interview.answers is [slip, new] and slip == before.answers[0] and new.asked is none
  expect is_asking(interview, :direction, :opening) and interview.question_number() == 3
}

test "retyped words answer the question that the slip did" {
  urdu = "maghrib ki taraf"
  (said, retyped, topic, cause) = each(
    ("west", "wets", Topic.direction, Cause.vague),
    ("west", "west or east", Topic.direction, Cause.conflicting),
    ("wset", "west", Topic.height, Cause.opening),
    ("{urdu};wset", "wets", Topic.direction, Cause.vague),
    ("{urdu};{urdu};wset", "wets", Topic.height, Cause.opening),
    ("west", "not sure, over the sea", Topic.direction, Cause.vague),
    ("{urdu};wset", "not sure, over the sea", Topic.height, Cause.opening),
  )
  var interview = account_up_to(:direction, said.split(';').list())
  interview.retype(:direction, retyped, now)
  expect is_asking(interview, topic, cause)
}

test "a retyped correction is compared with the answer before the slip" {
  (slip, retyped, cause) = each(("east", "west", none), ("west", "east", some(Cause.changed)))
  var interview = interview_of(plain_account)
  interview.correct(:direction, slip, now)
  interview.retype(:direction, retyped, now)
  expect interview.next_question()?.cause == cause
}

test "only the latest answer can be a slip, and each topic has one" {
  var empty = Interview {}, interview = interview_of(["6:20 pm", "east"])
  expect empty.retype(:time, "6:20 pm", now) fails :not_the_latest_answer
  expect interview.retype(each(:time, :height), "6", now) fails :not_the_latest_answer
  interview.retype(:direction, "west", now)
  expect interview.retype(:direction, "west", now) fails :second_slip
  interview.correct(:direction, "west", now)
  expect interview.retype(:direction, "west", now) fails :second_slip
  interview.correct(:time, "6:02 pm", now)
  expect interview.retype(:time, "6:20 pm", now) succeeds
}

test "retyping is one of a topic's ten corrections, and so is a correction that was a slip" {
  var interview = interview_of(["6:20"])
  for _ in 0..9 { interview.correct(:time, "6:20", now) }
  var full = copy interview
  full.correct(:time, "6:02", now)
  expect full.retype(:time, "6:20", now) fails :too_many_corrections
  interview.retype(:time, "6:20", now)
  expect interview.correct(:time, "6:20", now) fails :too_many_corrections
}

test "whatever is said, the interview covers each topic and ends within twelve questions" (
  said: List<Words>,
) {
  var interview = Interview {}
  while interview.next_question() is not none {
    expect interview.answers.size < 12
    words: Words = said.get(interview.answers.size) else "hmm"
    interview.answer(interview.question_number(), words, now)
  }

  expect Topic.all.all(topic => not interview.about(topic).is_empty())
}

test "no question holds an answer that could be repeated back" {
  question = Question { topic: each(Topic.all), cause: each(Cause.all) }
  wording = question.wording().lower_ascii()
  expect not wording.bytes.any(byte => byte.is_digit())
  for word in ["moon", "crescent", "planet", "west", "east", "north", "south", " low", "thin"] {
    expect not wording.contains(word)
  }

  // Where a question names one side, it names the other.
  expect wording.contains("left") == wording.contains("right of")
  expect wording.contains("after") == wording.contains("before")
}

test "a description with no angle in it is never clear, on any topic" {
  start = each("", "it was ", "it looked like ", "a crescent, ")
  described =
    each("a", "the", "that", "a very thin", "faint", "a bright", "a small white", "a curved")
  thing = each("one", "7", "sliver")
  end = each("", ", I think", " or so", " up in the sky")
  for topic in Topic.all[1..] {
    words = "{start}{described} {thing}{end}"
    expect (words, clarity_of(topic, words)) == (words, estimates.Clarity.vague)
  }
}
