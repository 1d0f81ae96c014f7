// What the committee takes a witness's unclear answers to have meant. It's kept apart from the
// interview, since a member has seen the sky, and nothing that's asked may depend on that.
import json { Json }
import ./estimates { Reading }
import ./interview { Answer, Interview, Words }

const max_meanings_per_answer = 10

pub data Meaning { words: Words, reading: Reading } where reading.clarity == :clear

// `answer` is an answer's number, which starts at 1. `meaning` is none for a withdrawal.
pub data Interpretation { answer: Int, meaning: Meaning?, recorded_by: Text, recorded_at: Moment }

// Every interpretation of one account, oldest first.
pub data History { entries: List<Interpretation> = [] }

// As a member sends it. A null meaning is a withdrawal, and a missing one is a mistake.
pub data Offer is Json { answer: Int, meaning: Words?? }

// An offer that has been read, and suits its answer.
pub data Proposal { answer: Int, meaning: Meaning? }

pub type Refusal =
  | no_interpretations
  | no_such_answer
  | repeated_answer
  | missing_meaning
  | speaks_for_itself
  | unclear_meaning
  | nothing_to_withdraw
  | too_many_meanings

// Makes the checks that depend only on the answers that are named, which never change.
pub fn proposals(given: Interview, offers: [Offer]) -> List<Proposal> {
  claim if succeeds {
    0 < result.size == offers.size
      and every at, offer in offers { is_read_from(result[at], offer, given) }
  }

  if offers.is_empty() { fail Refusal.no_interpretations }
  for at, offer in offers {
    if not (1 <= offer.answer <= given.answers.size) { fail Refusal.no_such_answer }
    if offers[..at].any(earlier => earlier.answer == offer.answer) { fail Refusal.repeated_answer }
    if offer.meaning is none { fail Refusal.missing_meaning }
  }

  offers.map(offer => proposal(given, offer))
}

fn proposal(given: Interview, offer: Offer) -> Proposal {
  require 1 <= offer.answer <= given.answers.size, offer.meaning is not none
  claim if succeeds { is_read_from(result, offer, given) }

  answer = given.answers[offer.answer - 1]
  if speaks_for_itself(answer.reading) { fail Refusal.speaks_for_itself }
  some(some(words)) = offer.meaning else return Proposal { answer: offer.answer, meaning: none }
  reading = interview.reading_of(answer.topic, words)
  if reading.clarity != :clear { fail Refusal.unclear_meaning }
  Proposal { answer: offer.answer, meaning: Meaning { words, reading } }
}

fn speaks_for_itself(reading: Reading) -> Bool {
  reading.clarity == :clear or reading.is_plainly_unsure()
}

// The answer is there and is neither clear nor a plain "I don't know", and the meaning has the
// member's words, with the reading that they'd have been given as that answer.
spec fn is_read_from(proposed: Proposal, offer: Offer, given: Interview) -> Bool {
  answer = given.answers.get(offer.answer - 1) else return false
  words = offer.meaning else return false
  proposed.answer == offer.answer
    and answer.reading.clarity != :clear
    and (answer.reading.clarity != :unsure or answer.reading.is_hesitant)
    and proposed.meaning?.words == words
    and if proposed.meaning is some(meaning) {
      interview.has_own_reading(Answer { ..answer, words: meaning.words, reading: meaning.reading })
    }
}

// Records all of the proposals, or none. No two of them may name the same answer.
pub fn History.record(edit self, proposed: [Proposal], name: Str, now: Moment) {
  claim succeeds == every new in proposed { has_room_for(old @entries, new) }
  claim if succeeds {
    is_added(old @entries, @entries, proposed, name)
  } else {
    @entries == old @entries
  }

  for new in proposed {
    if new.meaning is none {
      if @standing(new.answer) is none { fail Refusal.nothing_to_withdraw }
    } else if @count_for(new.answer) >= max_meanings_per_answer {
      fail Refusal.too_many_meanings
    }
  }

  @entries.append(proposed.map(new => Interpretation {
    answer: new.answer,
    meaning: new.meaning,
    recorded_by: name,
    recorded_at: now,
  }))
}

fn History.count_for(self, answer: Int) -> Int {
  @entries.count(entry => entry.answer == answer and entry.meaning is not none)
}

pub spec fn has_room_for(entries: [Interpretation], new: Proposal) -> Bool {
  if new.meaning is none {
    entries.last_where(entry => entry.answer == new.answer)?.meaning is not none
  } else {
    entries.count(entry => entry.answer == new.answer and entry.meaning is not none) < 10
  }
}

// Every earlier entry is as it was, and is followed by just the proposals, under this name.
pub spec fn is_added(
  before: [Interpretation],
  after: [Interpretation],
  proposed: [Proposal],
  name: Str,
) -> Bool {
  after.size == before.size + proposed.size
    and after[..before.size] == before
    and every at in before.size..after.size {
      after[at].answer == proposed[at - before.size].answer
        and after[at].meaning == proposed[at - before.size].meaning
        and after[at].recorded_by == name
    }
}

// The meaning that stands for an answer, which is none if it never had one or that was withdrawn.
pub fn History.standing(self, answer: Int) -> Meaning? {
  claim if not @entries.any(entry => entry.answer == answer) { result is none }
  claim every at, entry in @entries {
    if entry.answer == answer
        and every later in at + 1..@entries.size { @entries[later].answer != answer } {
      result == entry.meaning
    }
  }

  @entries.last_where(entry => entry.answer == answer)?.meaning
}

pub fn History.interprets(self, given: Interview) -> Bool {
  any at in 0..given.answers.size { @standing(at + 1) is not none }
}

// The account as though the witness had given each standing meaning in place of its answer. That's
// only for setting beside the sky, and is never stored or shown as their words.
pub fn History.applied_to(self, given: Interview) -> Interview {
  claim result.answers.size == given.answers.size and every at, answer in given.answers {
    result.answers[at]
      == if @standing(at + 1) is some(meaning) {
        Answer { ..answer, words: meaning.words, reading: meaning.reading }
      } else {
        answer
      }
  }

  Interview {
    answers: List.filled_by(given.answers.size, at => @as_meant(at + 1, given.answers[at])),
  }
}

fn History.as_meant(self, number: Int, answer: Answer) -> Answer {
  meaning = @standing(number) else return answer
  Answer { ..answer, words: meaning.words, reading: meaning.reading }
}
