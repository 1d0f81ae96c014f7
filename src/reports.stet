// The routes by which the committee reads each account beside the sky.
import error
import json { Json }
import time { Date }
import server/http { Request }
import server/verbs { Verbs }
import ./access { Committee }
import ./agreement { Agreement, Speaker }
import ./comparison { Comparison }
import ./flags { Flag }
import ./roles { CommitteeMember }
import ./sky { ClockTime, Sky }
import ./state { database, State, Testimony, TestimonyId }
import ./verdicts { Basis, Ruling, Standing }
import ./witnesses { AnswerView }

pub fn add_routes(edit router: http.Router<Text>) {
  router.read("GET /testimony", list)
  router.read("GET /testimony/:id", show)
}

type PageSize = Int where 1 <= it <= 100
data Wanted is http.Query { date: Date?, from: Text = "", limit: PageSize = 20 }

data Reports { testimony: List<Report>, next: Text? }
Reports is Json { writes_null = true }

// The latest evening comes first, and the accounts from one site are next to each other.
fn list(caller: CommitteeMember, request: Request, wanted: Wanted) -> Reports {
  database.read(request, state => {
    committee = access.committee(caller.caller)
    rows = if wanted.date is some(date) {
      state.testimony.all().under(date)
    } else {
      state.testimony.all()
    }

    page = rows.reversed().page(
      wanted.from,
      wanted.limit,
      (key, stored) => (key, access.read_testimony(committee, stored)),
    )

    var testimony = List<Report>()
    for group in page.items.chunks_by(((key, _)) => (key.0, key.1[..])) {
      (date, site, _) = group[0].0
      evening = evening_at(state, committee, date, site)
      for (key, given) in group {
        rulings = access.rulings(state, committee, date, site, key.2)
        testimony.push(report(evening, key.2, given, rulings))
      }
    }

    Reports { testimony, next: page.next }
  })
}

fn show(caller: CommitteeMember, request: Request, id: TestimonyId) -> Report {
  TestimonyId { date, site, witness_id } = id
  database.read(request, state => {
    committee = access.committee(caller.caller)
    stored = error.found(state.testimony.get((date, site, witness_id)))
    report(
      evening_at(state, committee, date, site),
      witness_id,
      access.read_testimony(committee, stored),
      access.rulings(state, committee, date, site, witness_id),
    )
  })
}

// What all the reports from one site on one date have in common.
data Evening { date: Date, site: Text, sky_revision: Int, table: Sky?, speakers: List<Speaker> }

fn evening_at(state: State, committee: Committee, date: Date, site: Str) -> Evening {
  sky_revision = access.latest_revision(state, committee.official, date, site)
  table = access.sky(state, committee.official, date, site, sky_revision)?.sky
  speakers = state.testimony.all().under((date, site)).map(row => {
    given = access.read_testimony(committee, row.value())
    Speaker {
      id: row.key().2,
      name: given.witness_name,
      seen: comparison.latest(given.interview, table),
    }
  })

  Evening { date, site, sky_revision, table, speakers }
}

data Report {
  id: TestimonyId,
  date: Date,
  site: Text,
  witness_id: Text,
  witness: Text,
  flags: List<Flag>,
  answers: List<AnswerView>,
  answers_after_moonset: List<Int>,
  sunset: ClockTime?,
  moonset: ClockTime?,
  as_first_given: Comparison?,
  as_it_stands: Comparison?,
  agreement: Agreement,
  basis: Basis,
  standing: Standing,
  rulings: List<Ruling>,
}

Report is Json { writes_null = true }

fn report(evening: Evening, witness_id: Str, given: Testimony, rulings: List<Ruling>) -> Report {
  claim result.flags == flags.of(given.interview, evening.table)

  (interview, table) = (given.interview, evening.table)
  (first, latest) = (comparison.earliest(interview, table), comparison.latest(interview, table))
  basis = Basis { answers: interview.answers.size, sky_revision: evening.sky_revision }
  Report {
    id: TestimonyId { date: evening.date, site: evening.site, witness_id },
    date: evening.date,
    site: evening.site,
    witness_id,
    witness: given.witness_name,
    flags: flags.of(interview, table),
    answers: witnesses.transcript(interview),
    answers_after_moonset: if table is some(tabled) { late_answers(given, tabled) } else { [] },
    sunset: table?.sunset,
    moonset: table?.moonset,
    as_first_given: if table is some(tabled) { comparison.compare(first, tabled) } else { none },
    as_it_stands: if table is some(tabled) { comparison.compare(latest, tabled) } else { none },
    agreement: agreement.with_others(witness_id, latest, evening.speakers),
    basis,
    standing: verdicts.standing(rulings, basis),
    rulings,
  }
}

// Returns their numbers, which start at 1.
fn late_answers(given: Testimony, table: Sky) -> List<Int> {
  var numbers = List<Int>()
  for at, answer in given.interview.answers {
    if flags.is_after_moonset(answer, table) { numbers.push(at + 1) }
  }

  numbers
}
