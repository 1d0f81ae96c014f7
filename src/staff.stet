// The routes by which the chair appoints and dismisses astronomers and committee members.
//
// Staff have seen the tables, so nobody goes back to being a witness: dismissal closes the account.
import error
import json { Json }
import server/http { Request, Response }
import server/members { Member }
import server/verbs { Verbs }
import ./roles { Chair, Role }
import ./state { database }

pub fn add_routes(edit router: http.Router<Text>) {
  router.read("GET /staff", list)
  router.write("PUT /staff/:name", appoint)
  router.write("DELETE /staff/:name", dismiss)
}

data StaffView is Json { name: Text, role: Role, is_dismissed: Bool }
data StaffList is Json { staff: List<StaffView> }

fn list(_: Chair) -> StaffList {
  staff = database.members().list().items.filter(member => member.role != Role.witness.rank)
  StaffList { staff: staff.map(member => view(member)) }
}

fn view(member: Member) -> StaffView {
  StaffView { name: member.name, role: roles.of_rank(member.role), is_dismissed: member.disabled }
}

data Appointment is Json { role: Role }

fn appoint(chair: Chair, request: Request, name: Str, appointment: Appointment) -> Response {
  role = appointment.role
  error.check(role != :witness, "staff can be dismissed, but can't become witnesses", "bad_role")
  database.write(request, chair.caller, (state, tx) => {
    member = error.found(tx.members.by_name(name))
    refuse_own_account(member, tx.user_id)
    if state.interview_count(member.id) > 0 {
      fail error.conflict(
        "an account that has testified can't be on the staff",
        code: "has_testified",
      )
    }

    members.set_role(edit tx, member.id, role.rank, members.allowed_by_app(), database)
    members.enable(edit tx, member.id, members.allowed_by_app(), database)
    http.json_of(200, StaffView { name: member.name, role, is_dismissed: false })
  })
}

fn dismiss(chair: Chair, request: Request, name: Str) -> Response {
  database.write(request, chair.caller, (_, tx) => {
    member = error.found(tx.members.by_name(name))
    if member.role == Role.witness.rank { fail error.not_found() }
    refuse_own_account(member, tx.user_id)
    members.disable(edit tx, member.id, members.allowed_by_app(), database)
    http.empty(204)
  })
}

// A chair may demote or dismiss another chair but not themselves, so that one is always left.
fn refuse_own_account(member: Member, chair_id: Str) {
  if member.id == chair_id {
    fail error.conflict("only another chair can change your role", code: "own_account")
  }
}
