// Gathers what the committee has on one account, for a report, a ruling or an interpretation.
import ./access { Committee }
import ./interview { Interview }
import ./meanings { History }
import ./state { State, Testimony, TestimonyId }
import ./verdicts { Basis }

// It leaves the table out, since that's large and an evening's accounts share it.
pub data Dossier {
  id: TestimonyId,
  witness_name: Text,
  interview: Interview,
  history: History,
  basis: Basis,
}

pub fn find(state: State, committee: Committee, id: TestimonyId) -> Dossier? {
  claim (result is none) == (state.interview_at(id) is none)
  claim if result is some(found) { found.id == id and is_current(state, found) }

  given = try access.testimony(state, committee, id)
  sky_revision = access.latest_revision(state, committee.official, id.date, id.site)
  around(state, committee, id, given, sky_revision)
}

// The same, for a caller that has already read the testimony and its table's revision.
pub fn around(
  state: State,
  committee: Committee,
  take id: TestimonyId,
  take given: Testimony,
  sky_revision: Int,
) -> Dossier {
  proved require state.interview_at(id) == given.interview
  proved require sky_revision == state.latest_revision(id.date, id.site)
  claim result.id == old id and is_current(state, result)

  Testimony { witness_name, interview } = take given
  history = access.history(state, committee, id)
  basis = Basis {
    answers: interview.answers.size,
    sky_revision,
    interpretations: history.entries.size,
  }

  Dossier { id, witness_name, interview, history, basis }
}

// Whether it has just what's now stored for the account that it names.
pub spec fn is_current(state: State, dossier: Dossier) -> Bool {
  state.interview_at(dossier.id) == dossier.interview
    and state.history_at(dossier.id) == dossier.history
    and state.is_basis_of(dossier.id, dossier.basis)
}
