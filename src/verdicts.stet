// What the committee records: a ruling on each account, and a decision on each evening.
import error
import json { Json }
import ./flags { Flag }

pub type Verdict = accepted | rejected
pub type Outcome = sighted | not_sighted
pub Verdict is Json
pub Outcome is Json

pub type Reason = Text where 1 <= it.size <= 4_000

// What a report was made from. The revision is 0 if there was no table.
pub data Basis { answers: Int, sky_revision: Int, interpretations: Int = 0 }
pub Basis is Json

pub fn check_basis(sent: Basis, current: Basis) {
  if sent != current {
    fail error.conflict(
      "the account or the table has changed, so read it again",
      code: "out_of_date",
    )
  }
}

// The flags are those that the account had when it was ruled on.
pub data Ruling {
  verdict: Verdict,
  reason: Reason,
  basis: Basis,
  flags: List<Flag>,
  recorded_by: Text,
  recorded_at: Moment,
}

pub Ruling is Json

pub data Decision { outcome: Outcome, reason: Reason, recorded_by: Text, recorded_at: Moment }
pub Decision is Json

// An account with no verdict is waiting for one.
pub data Standing { verdict: Verdict?, has_changed_since: Bool }
pub Standing is Json { writes_null = true }

// A later correction, table or interpretation doesn't undo a verdict. Only another ruling does.
pub fn standing(rulings: [Ruling], current: Basis) -> Standing {
  claim result.verdict == rulings.last()?.verdict
  claim result.has_changed_since
    == (rulings.size > 0 and rulings[rulings.size - 1].basis != current)

  ruling = rulings.last() else return Standing { verdict: none, has_changed_since: false }
  Standing { verdict: ruling.verdict, has_changed_since: ruling.basis != current }
}
