// The routes by which the committee reads each account beside the sky.
import error
import json { Json }
import time { Date }
import server/http { Request }
import server/verbs { Verbs }
import ./access { Committee }
import ./agreement { Agreement, Speaker }
import ./comparison { Comparison, Description }
import ./dossiers { Dossier }
import ./flags { Flag }
import ./interview { Interview }
import ./meanings { History, Interpretation }
import ./roles { CommitteeMember }
import ./sky { ClockTime, Sky }
import ./state { database, State, TestimonyId }
import ./verdicts { Basis, Ruling, Standing }
import ./witnesses { AnswerView }

pub fn add_routes(edit router: http.Router<Text>) {
  router.read("GET /testimony", list)
  router.read("GET /testimony/:id", show)
}

type PageSize = Int where 1 <= it <= 100
data Wanted is http.Query { date: Date?, from: Text = "", limit: PageSize = 20 }

data Reports { testimony: List<Report>, next: Text? }
Reports is Json { writes_null = true }

fn list(caller: CommitteeMember, request: Request, wanted: Wanted) -> Reports {
  database.read(request, state => page_of_reports(state, access.committee(caller.caller), wanted))
}

// The latest evening comes first, and the accounts from one site are next to each other.
fn page_of_reports(state: State, committee: Committee, wanted: Wanted) -> Reports {
  claim every made in result.testimony { is_true_to(state, made) }

  rows = if wanted.date is some(date) {
    state.testimony.all().under(date)
  } else {
    state.testimony.all()
  }

  // Each item holds its testimony, so that a page of long interviews ends early.
  page = rows.reversed().page(
    wanted.from,
    wanted.limit,
    (key, stored) => (TestimonyId.of_key(key), access.read_testimony(committee, stored)),
  )

  prove every (id, given) in page.items { state.interview_at(id) == given.interview }
  var testimony = List<Report>()
  for group in page.items.chunks_by(((id, _)) => (id.date, id.site[..])) {
    invariant every made in testimony { is_true_to(state, made) }

    TestimonyId { date, site, .. } = group[0].0
    evening = evening_at(state, committee, date, site)
    for (id, given) in group {
      prove id.date == date and id.site == site
      prove state.interview_at(id) == given.interview
      dossier = dossiers.around(state, committee, id, given, evening.sky_revision)
      testimony.push(report(state, committee, evening, dossier))
    }
  }

  Reports { testimony, next: page.next }
}

fn show(caller: CommitteeMember, request: Request, id: TestimonyId) -> Report {
  database.read(request, state => report_on(state, access.committee(caller.caller), id))
}

pub fn report_on(state: State, committee: Committee, id: TestimonyId) -> Report {
  claim succeeds == (state.interview_at(id) is not none)
  claim if succeeds { result.id == id and is_true_to(state, result) }

  dossier = error.found(dossiers.find(state, committee, id))
  report(state, committee, evening_at(state, committee, id.date, id.site), dossier)
}

// Whether a report is made from the account that it names and its interpretations, and from the
// latest table of that account's own site and date.
spec fn is_true_to(state: State, made: Report) -> Bool {
  given = state.interview_at(made.id) else return false
  (history, table) = (state.history_at(made.id), state.latest_table(made.date, made.site))
  meant = history.applied_to(given)
  made.id.date == made.date
    and made.id.site == made.site
    and made.id.witness_id == made.witness_id
    and witnesses.shows(made.answers, given.answers)
    and shows(made.interpretations, history.entries)
    and state.is_basis_of(made.id, made.basis)
    and made.flags == flags.with_meanings(given, history, table)
    and made.flags_from_own_words == flags.of(given, table)
    and made.sunset == table?.sunset
    and made.moonset == table?.moonset
    and if table is some(tabled) {
      made.answers_after_moonset == late_answers(given, meant, tabled)
        and made.as_first_given == comparison.compare(comparison.earliest(meant, table), tabled)
        and made.as_it_stands == comparison.compare(comparison.latest(meant, table), tabled)
    } else {
      made.answers_after_moonset.is_empty()
        and made.as_first_given is none
        and made.as_it_stands is none
    }
}

// Whether it has the latest table, and everyone at that site on that date, and nobody else.
spec fn is_current(state: State, evening: Evening) -> Bool {
  (date, site) = (evening.date, evening.site)
  evening.sky_revision == state.latest_revision(date, site)
    and evening.table == state.latest_table(date, site)
    and evening.speakers.size == state.testimony.count_in(:under((date, site)))
    and (every id: Text {
      state.testimony.row((date, site, id)) is none
        or evening.speakers.any(speaker => speaker.id == id)
    })
    and every speaker in evening.speakers {
      speaker.seen
        == latest_at(state, TestimonyId { date, site, witness_id: speaker.id }, evening.table)
    }
}

// The account as it stands, with its meanings. It's none if there's no such account.
spec fn latest_at(state: State, id: TestimonyId, table: Sky?) -> Description? {
  comparison.latest(state.history_at(id).applied_to(try state.interview_at(id)), table)
}

// What all the reports from one site on one date have in common.
data Evening { date: Date, site: Text, sky_revision: Int, table: Sky?, speakers: List<Speaker> }

fn evening_at(state: State, committee: Committee, date: Date, site: Str) -> Evening {
  claim result.date == date and result.site == site and is_current(state, result)

  sky_revision = access.latest_revision(state, committee.official, date, site)
  table = access.sky(state, committee.official, date, site, sky_revision)?.sky
  keys = state.testimony.all().under((date, site)).keys()
  prove every key in keys { key.0 == date and key.1 == site }
  speakers = keys.map(key => speaker_at(state, committee, TestimonyId.of_key(key), table))
  prove every at, key in keys { speakers[at].id == key.2 }
  prove every id: Text {
    state.testimony.row((date, site, id)) is none or keys.has((date, site, id))
  }

  Evening { date, site, sky_revision, table, speakers }
}

fn speaker_at(state: State, committee: Committee, id: TestimonyId, table: Sky?) -> Speaker {
  claim result.id == id.witness_id
  claim result.seen == latest_at(state, id, table)

  given = access.testimony(state, committee, id) else panic("the id came from this table")
  meant = access.history(state, committee, id).applied_to(given.interview)
  Speaker { id: id.witness_id, name: given.witness_name, seen: comparison.latest(meant, table) }
}

pub data Report {
  id: TestimonyId,
  date: Date,
  site: Text,
  witness_id: Text,
  witness: Text,
  flags: List<Flag>,
  flags_from_own_words: List<Flag>,
  answers: List<AnswerView>,
  interpretations: List<InterpretationView>,
  answers_after_moonset: List<Int>,
  sunset: ClockTime?,
  moonset: ClockTime?,
  as_first_given: Comparison?,
  as_it_stands: Comparison?,
  agreement: Agreement,
  basis: Basis,
  standing: Standing,
  rulings: List<Ruling>,
}

pub Report is Json { writes_null = true }

fn report(state: State, committee: Committee, evening: Evening, dossier: Dossier) -> Report {
  proved require is_current(state, evening) and dossiers.is_current(state, dossier)
  proved require dossier.id.date == evening.date and dossier.id.site == evening.site
  spec stored = state.history_at(dossier.id)
  claim result.flags == flags.with_meanings(dossier.interview, stored, evening.table)
  claim result.id == dossier.id
  claim is_true_to(state, result)
  claim result.agreement == agreement.with_others(
    dossier.id.witness_id,
    comparison.latest(stored.applied_to(dossier.interview), evening.table),
    evening.speakers,
  )

  Dossier { id, witness_name, interview, history, basis } = dossier
  (rulings, table) = (access.rulings(state, committee, id), evening.table)
  meant = history.applied_to(interview)
  (first, latest) = (comparison.earliest(meant, table), comparison.latest(meant, table))
  Report {
    id,
    date: id.date,
    site: id.site,
    witness_id: id.witness_id,
    witness: witness_name,
    flags: flags.with_meanings(interview, history, table),
    flags_from_own_words: flags.of(interview, table),
    answers: witnesses.transcript(interview),
    interpretations: listed(history),
    answers_after_moonset: if table is some(tabled) {
      late_answers(interview, meant, tabled)
    } else {
      []
    },
    sunset: table?.sunset,
    moonset: table?.moonset,
    as_first_given: if table is some(tabled) { comparison.compare(first, tabled) } else { none },
    as_it_stands: if table is some(tabled) { comparison.compare(latest, tabled) } else { none },
    agreement: agreement.with_others(id.witness_id, latest, evening.speakers),
    basis,
    standing: verdicts.standing(rulings, basis),
    rulings,
  }
}

// Those that are late in their own words or as they were meant, by their numbers, which start at 1.
fn late_answers(given: Interview, meant: Interview, table: Sky) -> List<Int> {
  require meant.answers.size == given.answers.size
  claim every number: Int {
    result.has(number)
      == (given.answers.get(number - 1) is some(answer)
        and (flags.is_after_moonset(answer, table)
          or flags.is_after_moonset(meant.answers[number - 1], table)))
  }

  var numbers = List<Int>()
  for at, answer in given.answers {
    if flags.is_after_moonset(answer, table) or flags.is_after_moonset(meant.answers[at], table) {
      numbers.push(at + 1)
    }
  }

  numbers
}

pub data InterpretationView {
  answer: Int,
  meaning: Text?,
  understood_as: Text?,
  recorded_by: Text,
  recorded_at: Moment,
}

pub InterpretationView is Json { writes_null = true }

fn listed(history: History) -> List<InterpretationView> {
  claim shows(result, history.entries)

  history.entries.map(entry => InterpretationView {
    answer: entry.answer,
    meaning: entry.meaning?.words,
    understood_as: entry.meaning?.reading.best()?.in_words(),
    recorded_by: entry.recorded_by,
    recorded_at: entry.recorded_at,
  })
}

// Each meaning and withdrawal is there, in order, word for word and under its author's name.
spec fn shows(views: [InterpretationView], entries: [Interpretation]) -> Bool {
  views.size == entries.size and every at, entry in entries {
    views[at].answer == entry.answer
      and views[at].meaning == entry.meaning?.words
      and views[at].recorded_by == entry.recorded_by
      and views[at].recorded_at == entry.recorded_at
  }
}
