// The routes by which the committee rules on an account, and decides on an evening. Nothing is
// overwritten: the committee changes its mind by recording another, and the last one stands.
import error
import json { Json }
import time { Date }
import server/http { Request, Response }
import server/private_rows { Private }
import server/verbs { Verbs }
import ./access { Committee }
import ./dossiers
import ./flags
import ./roles { CommitteeMember }
import ./state { database, staff_owner, State, TestimonyId }
import ./verdicts { Basis, Decision, Outcome, Reason, Ruling, Verdict }

pub fn add_routes(edit router: http.Router<Text>) {
  router.write("POST /testimony/:id/rulings", rule)
  router.write("POST /decisions/:date", decide)
  router.read("GET /decisions/:date", list_decisions)
}

data NewRuling is Json { verdict: Verdict, reason: Reason, basis: Basis }

fn rule(caller: CommitteeMember, request: Request, id: TestimonyId, new: NewRuling) -> Response {
  database.write(request, caller.caller, (state, tx) => {
    ruling = ruling_on(state, access.committee_in(tx), id, new, access.name_of_caller(tx), tx.now)
    number = state.rulings.count_under(id.key()) + 1
    state.rulings.insert((id.date, id.site, id.witness_id, number), Private(staff_owner, ruling))
    http.json_of(201, ruling)
  })
}

fn ruling_on(
  state: State,
  committee: Committee,
  id: TestimonyId,
  new: NewRuling,
  name: Str,
  now: Moment,
) -> Ruling {
  // It's refused exactly when there's no such account, or the member read an older version of it.
  claim succeeds == state.is_basis_of(id, new.basis)
  claim if succeeds { result.verdict == new.verdict and result.basis == new.basis }
  claim if succeeds and state.interview_at(id) is some(whole) {
    result.flags
      == flags.with_meanings(whole, state.history_at(id), state.latest_table(id.date, id.site))
  }

  dossier = error.found(dossiers.find(state, committee, id))
  verdicts.check_basis(new.basis, dossier.basis)
  table = access.sky(state, committee.official, id.date, id.site, dossier.basis.sky_revision)?.sky
  Ruling {
    verdict: new.verdict,
    reason: new.reason,
    basis: new.basis,
    flags: flags.with_meanings(dossier.interview, dossier.history, table),
    recorded_by: name,
    recorded_at: now,
  }
}

data NewDecision is Json { outcome: Outcome, reason: Reason }

// This doesn't look at the rulings, since a committee may also weigh reports from elsewhere.
fn decide(caller: CommitteeMember, request: Request, date: Date, new: NewDecision) -> Response {
  database.write(request, caller.caller, (state, tx) => {
    _ = access.committee_in(tx)
    decision = Decision {
      outcome: new.outcome,
      reason: new.reason,
      recorded_by: access.name_of_caller(tx),
      recorded_at: tx.now,
    }

    state.decisions.insert(
      (date, state.decisions.count_under(date) + 1),
      Private(staff_owner, decision),
    )
    http.json_of(201, decision)
  })
}

data Decisions { outcome: Outcome?, decisions: List<Decision> }
Decisions is Json { writes_null = true }

fn list_decisions(caller: CommitteeMember, request: Request, date: Date) -> Decisions {
  database.read(request, state => {
    decisions = access.decisions(state, access.committee(caller.caller), date)
    Decisions { outcome: decisions.last()?.outcome, decisions }
  })
}
