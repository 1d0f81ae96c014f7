// One witness's answers, and what to ask them next. That depends on their own answers alone.
import unicode
import ./estimates { Estimate, Reading, Topic }
import ./language/places
import ./language/shapes
import ./language/times
import ./questions { Cause, Question }

// Pressing a witness until they give a usable answer would itself be leading.
const max_follow_ups_in_a_row = 2

const max_corrections_per_topic = 10

pub type Words = Text
  where it.size <= 1_000 and not unicode.trim(it).is_empty(),
    "must have some words, in at most 1,000 bytes"

// The wording is stored, so that the record stays true if a question is reworded.
pub data Asked { cause: Cause, wording: Text }

pub data Answer {
  topic: Topic,

  // This is none for a correction, which the witness volunteers.
  asked: Asked?,
  words: Words,
  reading: Reading,
  given_at: Moment,

  // Whether the witness says that the answer before this one was a slip of the finger. That isn't
  // stored on the slip, since an answer is never edited.
  mends_slip: Bool = false,
}

pub data Interview { answers: List<Answer> = [] }

pub type Refusal =
  | not_the_open_question
  | nothing_to_correct
  | too_many_corrections
  | not_the_latest_answer
  | second_slip

// Any answer or correction may change what's asked next, so each gives the question a new number.
pub fn Interview.question_number(self) -> Int { @answers.size + 1 }

// Returns none once the interview is complete.
pub fn Interview.next_question(self) -> Question? {
  for topic in Topic.all {
    if cause_to_ask(@as_retyped(topic)) is some(cause) { return Question { topic, cause } }
  }

  none
}

pub fn Interview.about(self, topic: Topic) -> List<Answer> {
  @answers.filter(answer => answer.topic == topic)
}

// `at` is a position in `answers`, which is one less than the answer's number.
pub fn Interview.is_slip(self, at: Size) -> Bool { @answers.get(at + 1)?.mends_slip == true }

// The answers about a topic, as though any retyped words had been given in the slip's place.
pub fn Interview.as_retyped(self, topic: Topic) -> List<Answer> {
  claim if not @answers.any(answer => answer.mends_slip) { result == @about(topic) }

  var kept = List<Answer>()
  for answer in @answers {
    if answer.topic != topic { continue }
    if answer.mends_slip and kept.pop() is some(slip) {
      kept.push(Answer { ..answer, asked: slip.asked })
    } else {
      kept.push(answer)
    }
  }

  kept
}

// `answers` are those about one topic.
fn cause_to_ask(answers: [Answer]) -> Cause? {
  last = answers.last() else return :opening
  latest = answers.last_items(max_follow_ups_in_a_row)
  if latest.all(answer => answer.is_to_follow_up()) { return none }

  match last.reading.clarity {
    :vague => :vague
    :conflicting => :conflicting
    :unsure => if last.reading.is_hesitant and not last.is_to_follow_up() { :vague } else { none }
    :clear => {
      was_just_asked = last.asked?.cause == :changed
      if not was_just_asked and ends_with_change(clear_estimates(answers)) {
        :changed
      } else {
        none
      }
    }
  }
}

fn Answer.is_to_follow_up(self) -> Bool { @asked is some(asked) and asked.cause != :opening }

pub fn clear_estimates(answers: [Answer]) -> List<Estimate> {
  answers.filter_map(answer => answer.reading.best())
}

fn ends_with_change(estimates: [Estimate]) -> Bool {
  estimates is [.., previous, last] and last.contradicts(previous)
}

// Records the answer to the open question, which `number` has to name.
pub fn Interview.answer(edit self, number: Int, words: Words, now: Moment) {
  claim succeeds == ((old self).next_question() is not none and number == old @answers.size + 1)
  claim if succeeds { is_added(old @answers, @answers, words) } else { @answers == old @answers }
  claim if succeeds { @answers.last()?.topic == (old self).next_question()?.topic }
  claim if succeeds { @answers.last()?.mends_slip == false }

  question = @next_question() else fail Refusal.not_the_open_question
  if number != @question_number() { fail Refusal.not_the_open_question }
  asked = Asked { cause: question.cause, wording: question.wording() }
  @answers.push(heard(question.topic, asked, words, now))
}

pub fn Interview.correct(edit self, topic: Topic, words: Words, now: Moment) {
  spec corrections = (old @answers).count(answer => answer.topic == topic and answer.asked is none)
  claim succeeds == ((old @answers).any(answer => answer.topic == topic) and corrections < 10)
  claim if succeeds { is_added(old @answers, @answers, words) } else { @answers == old @answers }
  claim if succeeds { @answers.last()?.topic == topic }
  claim if succeeds {
    @answers.last() is some(new) and new.asked is none and not new.mends_slip
  }

  earlier = @about(topic)
  if earlier.is_empty() { fail Refusal.nothing_to_correct }
  if earlier.count(answer => answer.asked is none) >= max_corrections_per_topic {
    fail Refusal.too_many_corrections
  }

  @answers.push(heard(topic, none, words, now))
}

// Records a correction which says that the latest answer was mistyped.
pub fn Interview.retype(edit self, topic: Topic, words: Words, now: Moment) {
  spec corrections = (old @answers).count(answer => answer.topic == topic and answer.asked is none)
  claim succeeds
    == ((old @answers).last()?.topic == topic
      and not (old @answers).any(answer => answer.topic == topic and answer.mends_slip)
      and corrections < 10)
  claim if succeeds { is_added(old @answers, @answers, words) } else { @answers == old @answers }
  claim if succeeds { @answers.last()?.topic == topic }
  claim if succeeds {
    @answers.last() is some(new) and new.asked is none and new.mends_slip
  }

  if @answers.last()?.topic != topic { fail Refusal.not_the_latest_answer }
  if @answers.any(answer => answer.topic == topic and answer.mends_slip) {
    fail Refusal.second_slip
  }

  @correct(topic, words, now)
  @answers[@answers.size - 1].mends_slip = true
}

// Every earlier answer is as it was, and is followed by exactly these words and their reading.
pub spec fn is_added(before: [Answer], after: [Answer], words: Str) -> Bool {
  after.size == before.size + 1
    and after[..before.size] == before
    and after[before.size].words == words
    and has_own_reading(after[before.size])
}

// Whether the reading is what the reader for the answer's topic makes of the answer's words, with
// any time that they name.
pub spec fn has_own_reading(answer: Answer) -> Bool {
  words = answer.words
  keeps_possible_times(answer) and match answer.topic {
    :time => answer.reading == times.read(words)
    :direction => answer.reading == times.added_to(places.read_direction(words), :direction, words)
    :height => answer.reading == times.added_to(places.read_height(words), :height, words)
    :tilt => answer.reading == times.added_to(shapes.read_tilt(words), :tilt, words)
  }
}

spec fn keeps_possible_times(answer: Answer) -> Bool {
  if answer.topic != :time and answer.reading.clarity != :clear {
    answer.reading.possible_times == times.read(answer.words).estimates
  }
}

fn heard(topic: Topic, asked: Asked?, words: Words, now: Moment) -> Answer {
  claim result.topic == topic and result.words == words and has_own_reading(result)
  claim result.asked == asked and not result.mends_slip

  Answer { topic, asked, words, reading: reading_of(topic, words), given_at: now }
}

pub fn reading_of(topic: Topic, words: Words) -> Reading {
  match topic {
    :time => times.read(words)
    :direction => times.added_to(places.read_direction(words), topic, words)
    :height => times.added_to(places.read_height(words), topic, words)
    :tilt => times.added_to(shapes.read_tilt(words), topic, words)
  }
}
