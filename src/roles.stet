// The parts that people play. server/members stores each person's role as its rank.
import json { Json }
import server/verbs { HasRole }

// The chair is a member of the committee who also appoints and dismisses the staff.
pub table Role | rank: Int {
  witness      | 0
  astronomer   | 1
  committee    | 2
  chair        | 3
}

pub Role is Json

// Routes' callers. A type can't look its rank up in the table.
pub type CommitteeMember = HasRole<Text, 2>
pub type Chair = HasRole<Text, 3>

pub fn of_rank(rank: Int) -> Role {
  claim result.rank == rank

  match rank {
    0 => :witness
    1 => :astronomer
    2 => :committee
    3 => :chair
    else => panic("every stored rank is a role's")
  }
}
