// Proves that a witness isn't led by anything that's stored. Nothing calls these functions.
//
// Each takes two States that agree only on the witness's own interview and on whether the site
// exists. Their tables, other witnesses, interpretations, rulings and decisions may differ in any
// way at all, and the witness still gets the same reply or the same refusal from both.
import error
import time { Date }
import ./access { Witness }
import ./state { State }
import ./witnesses { InterviewView, Said }

type Outcome = replied(InterviewView) | refused(error.Error)

fn outcome(reply: fn() -> InterviewView fails error.Error) -> Outcome {
  :replied(reply() catch failure { return :refused(failure) })
}

// This reads the table itself, so that a mistake in `access.own_testimony` would fail the proofs.
fn look_alike(a: State, b: State, witness: Witness, date: Date, site: Str) -> Bool {
  key: state.TestimonyKey = (date, site, witness.id)
  a.sites.has(site) == b.sites.has(site) and a.testimony.get(key) == b.testimony.get(key)
}

pub fn reading_tells_nothing(
  a: State,
  b: State,
  witness: Witness,
  date: Date,
  site: Str,
) -> ProofOnly<Bool> fails nothing {
  claim result

  if not look_alike(a, b, witness, date, site) { return proof_only(true) }
  first = outcome(() => witnesses.so_far(a, witness, date, site))
  second = outcome(() => witnesses.so_far(b, witness, date, site))
  proof_only(identical(first, second))
}

pub fn answering_tells_nothing(
  edit a: State,
  edit b: State,
  witness: Witness,
  name: Str,
  date: Date,
  site: Str,
  said: Said,
  now: Moment,
) -> ProofOnly<Bool> fails nothing {
  claim result

  if not look_alike(a, b, witness, date, site) { return proof_only(true) }
  first = outcome(() => witnesses.record(edit a, witness, name, date, site, said, now))
  second = outcome(() => witnesses.record(edit b, witness, name, date, site, said, now))
  proof_only(identical(first, second))
}
