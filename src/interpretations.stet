// The route by which the committee records what unclear answers meant.
import error
import json { Json }
import server/http { Request, Response }
import server/private_rows { Private }
import server/verbs { Verbs }
import ./access { Committee }
import ./dossiers
import ./meanings { Offer, Proposal, Refusal }
import ./reports
import ./roles { CommitteeMember }
import ./state { database, staff_owner, State, TestimonyId }
import ./verdicts { Basis }

pub fn add_routes(edit router: http.Router<Text>) {
  // The largest request has 1,000 bytes for each of 132 answers, and JSON may escape every byte.
  router.with(http.Options { max_body: 1 << 20, cpu: 2s }, group => {
    group.write("POST /testimony/:id/interpretations", interpret)
  })
}

data NewInterpretations is Json { basis: Basis, interpretations: List<Offer> }

fn interpret(
  caller: CommitteeMember,
  request: Request,
  id: TestimonyId,
  new: NewInterpretations,
) -> Response {
  // The longest meanings take a third of a second to read, which is too long to hold up other
  // writes. That can come first, since a stored answer never changes.
  proposed = database.read(request, state => {
    given = error.found(access.testimony(state, access.committee(caller.caller), id))
    meanings.proposals(given.interview, new.interpretations) catch Refusal(refusal) {
      fail explained(refusal)
    }
  })

  database.write(request, caller.caller, (state, tx) => {
    committee = access.committee_in(tx)
    record(edit state, committee, id, new.basis, proposed, access.name_of_caller(tx), tx.now)
    http.json_of(201, reports.report_on(state, committee, id))
  })
}

fn record(
  edit state: State,
  committee: Committee,
  id: TestimonyId,
  basis: Basis,
  proposed: [Proposal],
  name: Str,
  now: Moment,
) {
  spec earlier = (old state).history_at(id).entries
  claim succeeds
    == ((old state).is_basis_of(id, basis)
      and every new in proposed { meanings.has_room_for(earlier, new) })
  claim if succeeds {
    meanings.is_added(earlier, state.history_at(id).entries, proposed, name)
  }

  claim state.interpretations.differs_only_at(old state.interpretations, id.key())

  var dossier = error.found(dossiers.find(state, committee, id))
  verdicts.check_basis(basis, dossier.basis)
  dossier.history.record(proposed, name, now) catch Refusal(refusal) { fail explained(refusal) }
  state.interpretations.put(id.key(), Private(staff_owner, dossier.history))
}

fn explained(refusal: Refusal) -> error.Error {
  match refusal {
    :no_interpretations => error.bad_request("the list is empty", code: "no_interpretations")
    :no_such_answer => error.bad_request("there's no such answer", code: "no_such_answer")
    :repeated_answer => error.bad_request("an answer is named twice", code: "repeated_answer")
    :missing_meaning =>
      error.bad_request("each answer needs a meaning, or a null", code: "missing_meaning")
    :unclear_meaning =>
      error.bad_request("a meaning isn't clear on its answer's topic", code: "unclear_meaning")
    :speaks_for_itself =>
      error.conflict("an answer is clear, or a plain \"I don't know\"", code: "speaks_for_itself")
    :nothing_to_withdraw =>
      error.conflict("no meaning stands to be withdrawn", code: "nothing_to_withdraw")
    :too_many_meanings =>
      error.conflict("an answer has already had ten meanings", code: "too_many_meanings")
  }
}
