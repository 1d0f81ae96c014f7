// What the committee should notice about an account. A flag never accepts or rejects it.
import json { Json }
import ./agreement
import ./comparison { Comparison, Description }
import ./estimates { Estimate, Topic }
import ./interview { Answer, Interview }
import ./language/times
import ./meanings { History }
import ./sky { Sky }

pub type Flag =
  | after_moonset
  | unchecked_time
  | no_table
  | outside_table
  | possible_planet
  | unchecked_planet
  | point_of_light
  | changed_answer
  | inconsistent_answer
  | incomplete
  | interpreted
  | has_slip

pub Flag is Json

// Every list of flags is in this order.
const in_order: List<Flag> = [
  :after_moonset,
  :no_table,
  :unchecked_time,
  :outside_table,
  :possible_planet,
  :unchecked_planet,
  :point_of_light,
  :changed_answer,
  :inconsistent_answer,
  :incomplete,
  :interpreted,
  :has_slip,
]

claim every flag: Flag { in_order.has(flag) }

// The flags that a report and a ruling have.
pub fn with_meanings(given: Interview, history: History, table: Sky?) -> List<Flag> {
  spec meant = history.applied_to(given)
  claim if not history.interprets(given) { result == of(given, table) }
  claim if history.interprets(given) {
    every flag: Flag {
      result.has(flag) == match flag {
        :after_moonset => of(given, table).has(flag) or of(meant, table).has(flag)
        :incomplete => of(given, table).has(flag)
        :interpreted => true
        else => of(meant, table).has(flag)
      }
    }
  }

  // The harm would be a meaning that explains a late sighting away, that vouches for some other
  // answer, or that passes for the witness's own words.
  claim if table is some(tabled) and names_a_late_time(given, tabled) { result.has(:after_moonset) }
  claim result.has(:after_moonset)
    or result.has(:unchecked_time)
    or result.has(:no_table)
    or (table is some(tabled) and is_known_to_be_in_time(meant, tabled))
  claim every at, answer in given.answers {
    if table is some(tabled)
        and history.standing(at + 1) is none
        and has_late_time(answer.reading.possible_times, tabled) {
      result.has(:after_moonset) or result.has(:unchecked_time)
    }
  }

  claim result.has(:interpreted)
    == any number in 1..=given.answers.size { history.standing(number) is not none }
  claim result.has(:has_slip) == any answer in given.answers { answer.mends_slip }

  own = of(given, table)
  if not history.interprets(given) { return own }

  as_meant = of(history.applied_to(given), table)
  in_order.filter(flag => match flag {
    // No meaning explains a late time away, or answers a question for the witness.
    :after_moonset => own.has(flag) or as_meant.has(flag)
    :incomplete => own.has(flag)
    :interpreted => true
    else => as_meant.has(flag)
  })
}

// The flags that these answers raise by themselves.
pub fn of(given: Interview, table: Sky?) -> List<Flag> {
  claim result.has(:after_moonset) == (table is some(tabled) and names_a_late_time(given, tabled))

  // The harm would be a late sighting that passes in silence, for want of a table or because its
  // time wasn't understood.
  claim result.has(:after_moonset)
    or result.has(:unchecked_time)
    or result.has(:no_table)
    or (table is some(tabled) and is_known_to_be_in_time(given, tabled))

  claim if table is some(tabled) and may_name_a_late_time(given, tabled) {
    result.has(:after_moonset) or result.has(:unchecked_time)
  }

  claim result.has(:no_table) == (table is none)
  claim result.has(:has_slip) == any answer in given.answers { answer.mends_slip }
  claim not result.has(:interpreted)
  claim result.has(:possible_planet) == (table is some(tabled) and may_be_a_planet(given, tabled))
  claim result.has(:unchecked_planet) == (table is some(tabled) and skips_a_planet(given, tabled))
  claim result.has(:inconsistent_answer)
    == (table is some(tabled) and has_parts_that_differ(given, tabled))

  (first, last) = (comparison.earliest(given, table), comparison.latest(given, table))
  in_order.filter(flag => match flag {
    :after_moonset =>
      table is some(tabled) and given.answers.any(answer => is_after_moonset(answer, tabled))
    :no_table => table is none
    :unchecked_time => has_unchecked_time(given, table)
    :outside_table =>
      table is some(tabled) and (is_outside_table(first, tabled) or is_outside_table(last, tabled))
    :possible_planet =>
      table is some(tabled) and (fits_a_planet(first, tabled) or fits_a_planet(last, tabled))
    :unchecked_planet => table is some(tabled)
      and (has_unchecked_planet(first, tabled) or has_unchecked_planet(last, tabled))
    :point_of_light => has_point_of_light(given)
    :changed_answer => Topic.all.any(topic => has_changed(given, topic, table))
    :inconsistent_answer => table is some(tabled) and has_inconsistent_answer(given, tabled)
    :incomplete => given.next_question() is not none
    :interpreted => false
    :has_slip => given.answers.any(answer => answer.mends_slip)
  })
}

// The harm would be late words that pass in silence because of the question that they answered.
// `State.rules` proves that every new answer has its own reading.
pub proof fn no_question_hides_a_late_time(given: Interview, table: Sky, answer: Answer) {
  require given.answers.has(answer), interview.has_own_reading(answer)
  require answer.reading.clarity != :clear, has_late_time(times.read(answer.words).estimates, table)

  claim if of(given, table) returns flags {
    flags.has(:after_moonset) or flags.has(:unchecked_time)
  }
}

// Every time in every answer counts, so that no correction, hedge or slip takes the flag away.
pub fn is_after_moonset(answer: Answer, table: Sky) -> Bool {
  claim result == has_late_time(answer.reading.estimates, table)

  is_any_late(answer.reading.estimates, table)
}

fn is_any_late(estimates: [Estimate], table: Sky) -> Bool {
  claim result == has_late_time(estimates, table)

  estimates.any(estimate => {
    time = comparison.anchored(estimate, table)
    time.scale == :clock and time.value > table.moonset.minute
  })
}

// An answer that wasn't fully understood may name a late time, even if a later one was clear. So
// may a slip, unless it only says "I don't know".
fn has_unchecked_time(given: Interview, table: Sky?) -> Bool {
  claim if table is some(tabled) and not result and not names_a_late_time(given, tabled) {
    is_known_to_be_in_time(given, tabled) and not may_name_a_late_time(given, tabled)
  }

  not given.answers.any(answer => answer.topic == :time and is_clear_time(answer))
    or (any at, answer in given.answers {
      answer.topic == :time
        and not is_clear_time(answer)
        and not (given.is_slip(at) and only_says_unsure(answer))
    })
    or (table is some(tabled)
      and given.answers.any(answer => is_late_only_as_a_time(answer, tabled)))
}

// The words can't settle whether "west, at seven fifteen" gives a time or an angle.
fn is_late_only_as_a_time(answer: Answer, table: Sky) -> Bool {
  is_any_late(answer.reading.possible_times, table) and not is_after_moonset(answer, table)
}

// An earlier version took "not sure, midnight" for a plain "I don't know", so the stored reading
// alone would let that pass.
fn only_says_unsure(answer: Answer) -> Bool {
  claim if result {
    answer.reading.clarity == :unsure and not answer.reading.is_hesitant
  }

  answer.reading.is_plainly_unsure() and answer.reading == times.read(answer.words)
}

fn is_clear_time(answer: Answer) -> Bool {
  answer.reading.clarity == :clear
    and answer.reading.estimates.all(estimate => estimate.scale is :clock | :after_sunset)
}

fn is_outside_table(seen: Description, table: Sky) -> Bool {
  seen.time is not none and comparison.compare(seen, table)?.moon is none
}

fn fits_a_planet(seen: Description, table: Sky) -> Bool {
  claim result == could_be_a_planet(seen, table)

  comparison.compare(seen, table) is some(found)
    and found.planets.any(planet => planet.is_possible_confusion)
}

fn has_unchecked_planet(seen: Description, table: Sky) -> Bool {
  claim result == not covers_every_planet(seen, table)

  seen.time is some(time)
    and table.planets.any(planet => comparison.is_unchecked(planet, time.value))
}

fn has_point_of_light(given: Interview) -> Bool {
  any at, answer in given.answers {
    not given.is_slip(at) and answer.reading.best()?.scale == :point_of_light
  }
}

fn has_changed(given: Interview, topic: Topic, table: Sky?) -> Bool {
  has_contradiction(interview.clear_estimates(given.as_retyped(topic)), table)
}

fn has_inconsistent_answer(given: Interview, table: Sky) -> Bool {
  claim result == has_parts_that_differ(given, table)

  any at, answer in given.answers { not given.is_slip(at) and is_inconsistent(answer, table) }
}

// Only one part of a clear answer is set beside the sky, so the others have to bear it out.
fn is_inconsistent(answer: Answer, table: Sky) -> Bool {
  answer.reading.clarity == :clear and has_contradiction(answer.reading.estimates, table)
}

// With the table, this finds what the interview couldn't: a clock time that contradicts a time
// after sunset, say.
fn has_contradiction(said: [Estimate], table: Sky?) -> Bool {
  claim result == any_two_differ(said, table)

  anchored = said.map(estimate => comparison.anchored(estimate, table))
  anchored.any(a => anchored.any(b => a.contradicts(b)))
}

spec fn names_a_late_time(given: Interview, table: Sky) -> Bool {
  any answer in given.answers { has_late_time(answer.reading.estimates, table) }
}

spec fn may_name_a_late_time(given: Interview, table: Sky) -> Bool {
  any answer in given.answers { has_late_time(answer.reading.possible_times, table) }
}

spec fn has_late_time(estimates: [Estimate], table: Sky) -> Bool {
  any estimate in estimates {
    minute_of(estimate, table) is some(minute) and minute > table.moonset.minute
  }
}

spec fn is_known_to_be_in_time(given: Interview, table: Sky) -> Bool {
  (any answer in given.answers { answer.topic == :time and is_in_time(answer, table) })
    and every at, answer in given.answers {
      if answer.topic == :time {
        is_in_time(answer, table)
          or (given.is_slip(at)
            and answer.reading.clarity == :unsure
            and not answer.reading.is_hesitant)
      }
    }
}

spec fn is_in_time(answer: Answer, table: Sky) -> Bool {
  answer.reading.clarity == :clear and every estimate in answer.reading.estimates {
    minute_of(estimate, table) is some(minute) and minute <= table.moonset.minute
  }
}

// The account as first given counts too, so that moving it onto the moon doesn't clear it.
spec fn may_be_a_planet(given: Interview, table: Sky) -> Bool {
  could_be_a_planet(comparison.earliest(given, table), table)
    or could_be_a_planet(comparison.latest(given, table), table)
}

spec fn could_be_a_planet(seen: Description, table: Sky) -> Bool {
  seen.time is some(time)
    and any planet in table.planets { comparison.could_be(planet, seen, time.value) }
}

spec fn skips_a_planet(given: Interview, table: Sky) -> Bool {
  not covers_every_planet(comparison.earliest(given, table), table)
    or not covers_every_planet(comparison.latest(given, table), table)
}

spec fn covers_every_planet(seen: Description, table: Sky) -> Bool {
  if seen.time is some(time) {
    every planet in table.planets { comparison.is_checked_or_excused(planet, time.value) }
  }
}

spec fn has_parts_that_differ(given: Interview, table: Sky) -> Bool {
  any at, answer in given.answers {
    not given.is_slip(at)
      and answer.reading.clarity == :clear
      and any_two_differ(answer.reading.estimates, table)
  }
}

// They differ just as two witnesses' answers would.
spec fn any_two_differ(said: [Estimate], table: Sky?) -> Bool {
  any a in said {
    any b in said {
      agreement.differ(comparison.anchored(a, table), comparison.anchored(b, table))
    }
  }
}

spec fn minute_of(estimate: Estimate, table: Sky) -> Int? {
  match estimate.scale {
    :clock => estimate.value
    :after_sunset => table.sunset.minute + estimate.value
    else => none
  }
}
