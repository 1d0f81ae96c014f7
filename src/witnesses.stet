// The routes by which a witness gives and corrects their testimony.
import error
import json { Json }
import time { Date }
import server/http { Request, Response, SignedIn }
import server/private_rows { Private }
import server/verbs { Verbs }
import ./access { Witness }
import ./estimates { Clarity, Topic }
import ./interview { Answer, Interview, Refusal, Words, is_added }
import ./questions { Cause }
import ./state { database, SiteId, State, Testimony, TestimonyId }

pub fn add_routes(edit router: http.Router<Text>) {
  router.read("GET /interviews/:date/:site", show)
  router.write("POST /interviews/:date/:site/answers", answer)
  router.write("POST /interviews/:date/:site/corrections", correct)
}

fn show(caller: SignedIn<Text>, request: Request, date: Date, site: SiteId) -> InterviewView {
  database.read(request, state => so_far(state, access.witness(caller), date, site))
}

pub data NewAnswer is Json { question: Int, words: Words }
pub data Correction is Json { topic: Topic, words: Words, slip: Bool = false }
pub type Said = answer(NewAnswer) | correction(Correction)

fn answer(
  caller: SignedIn<Text>,
  request: Request,
  date: Date,
  site: SiteId,
  new: NewAnswer,
) -> Response {
  claim before record(date: saved_date, site: saved_site, said: said) {
    saved_date == date and saved_site == site and said == :answer(new)
  }

  save(caller, request, date, site, :answer(new))
}

fn correct(
  caller: SignedIn<Text>,
  request: Request,
  date: Date,
  site: SiteId,
  new: Correction,
) -> Response {
  claim before record(date: saved_date, site: saved_site, said: said) {
    saved_date == date and saved_site == site and said == :correction(new)
  }

  save(caller, request, date, site, :correction(new))
}

fn save(caller: SignedIn<Text>, request: Request, date: Date, site: Str, said: Said) -> Response {
  database.write(request, caller, (state, tx) => {
    witness = access.witness_in(tx)
    http.json_of(
      201,
      record(edit state, witness, access.name_of_caller(tx), date, site, said, tx.now),
    )
  })
}

// An interview needs no starting. Until its first answer, it's empty and isn't stored.
pub fn so_far(state: State, witness: Witness, date: Date, site: Str) -> InterviewView {
  claim if succeeds {
    shows(result.answers, state.answers_at(TestimonyId { date, site, witness_id: witness.id }))
  }

  view(own_interview(state, witness, date, site))
}

pub fn record(
  edit state: State,
  witness: Witness,
  name: Str,
  date: Date,
  site: Str,
  said: Said,
  now: Moment,
) -> InterviewView {
  spec id = TestimonyId { date, site, witness_id: witness.id }
  claim if succeeds {
    is_added((old state).answers_at(id), state.answers_at(id), words_in(said))
  }

  claim if succeeds and said is :correction(new) { state.answers_at(id).last()?.topic == new.topic }

  claim if succeeds {
    state.answers_at(id).last()?.mends_slip == (said is :correction(new) and new.slip)
  }

  claim if succeeds { shows(result.answers, state.answers_at(id)) }
  claim state.testimony.differs_only_at(old state.testimony, id.key())

  var interview = own_interview(state, witness, date, site)
  if not has_begun(date, now) {
    fail error.conflict("that evening hasn't come yet", code: "future_evening")
  }

  match said {
    :answer(new) => interview.answer(new.question, new.words, now)
    :correction(new) if new.slip => interview.retype(new.topic, new.words, now)
    :correction(new) => interview.correct(new.topic, new.words, now)
  } catch Refusal(refusal) {
    fail explained(refusal)
  }

  reply = view(interview)
  row = Private(witness.id, Testimony { witness_name: name, interview })
  state.testimony.put(witness.testimony_id(date, site).key(), row)
  reply
}

spec fn words_in(said: Said) -> Str {
  match said {
    :answer(new) => new.words
    :correction(new) => new.words
  }
}

fn own_interview(state: State, witness: Witness, date: Date, site: Str) -> Interview {
  if not state.sites.has(site) { fail error.not_found("there's no such site") }
  access.own_testimony(state, witness, date, site)?.interview else Interview {}
}

// Whether it's past noon on that date anywhere. The furthest time zone is 14 hours ahead of UTC.
fn has_begun(date: Date, now: Moment) -> Bool { now + 14h >= date.start_of_day() + 12h }

fn explained(refusal: Refusal) -> error.Error {
  match refusal {
    :not_the_open_question =>
      error.conflict("that isn't the number of the open question", code: "not_the_open_question")
    :nothing_to_correct =>
      error.conflict("you haven't been asked about that yet", code: "nothing_to_correct")
    :too_many_corrections =>
      error.conflict("you've corrected that too many times", code: "too_many_corrections")
    :not_the_latest_answer =>
      error.conflict("only your latest answer can be a slip", code: "not_the_latest_answer")
    :second_slip => error.conflict("that topic has already had a slip", code: "second_slip")
  }
}

pub data QuestionView { number: Int, topic: Topic, cause: Cause, wording: Text }

pub data AnswerView {
  number: Int,
  topic: Topic,
  question: Text?,
  is_correction: Bool,
  is_slip: Bool,
  words: Text,
  clarity: Clarity,
  understood_as: Text?,
  given_at: Moment,
}

pub AnswerView is Json { writes_null = true }

pub data InterviewView { next_question: QuestionView?, answers: List<AnswerView> }
pub InterviewView is Json { writes_null = true }

fn view(interview: Interview) -> InterviewView {
  next_question = interview.next_question().map(question => QuestionView {
    number: interview.question_number(),
    topic: question.topic,
    cause: question.cause,
    wording: question.wording(),
  })

  InterviewView { next_question, answers: transcript(interview) }
}

pub fn transcript(interview: Interview) -> List<AnswerView> {
  claim shows(result, interview.answers)

  List.filled_by(interview.answers.size, at => answer_view(interview, at))
}

// Each answer is there, in order and word for word. Only a clear one is shown as understood, and
// just those that were retyped as slips.
pub spec fn shows(views: [AnswerView], answers: [Answer]) -> Bool {
  views.size == answers.size and every at, answer in answers {
    views[at].words == answer.words
      and views[at].topic == answer.topic
      and views[at].is_correction == (answer.asked is none)
      and views[at].is_slip == (at + 1 < answers.size and answers[at + 1].mends_slip)
      and views[at].clarity == answer.reading.clarity
      and (views[at].understood_as is not none) == (answer.reading.clarity == :clear)
  }
}

fn answer_view(interview: Interview, at: Size) -> AnswerView {
  given = interview.answers[at]
  AnswerView {
    number: at + 1,
    topic: given.topic,
    question: given.asked?.wording,
    is_correction: given.asked is none,
    is_slip: interview.is_slip(at),
    words: given.words,
    clarity: given.reading.clarity,
    understood_as: given.reading.best()?.in_words(),
    given_at: given.given_at,
  }
}
