// Takes moon sighting testimony, and sets it beside the expected sky for a committee to weigh.
//
// What must never happen, and what stops it:
// - A witness learns the expected sky, or another's account. secrecy.stet proves that their replies
//   depend on neither, and only access.stet can open those rows.
// - An answer is edited or lost. `State.rules` lets an interview only grow, and only by answers
//   whose readings are made from their words. `witnesses.record` claims to store what it was sent.
// - A sighting after moonset passes unflagged. See the claims on `flags.of`, and `is_true_to` in
//   reports.stet for the table that it's given. `times.added_to` finds a time on any other topic,
//   and `flags.no_question_hides_a_late_time` covers one that may be an angle.
// - A slip is hidden from the committee, or is declared by someone else. It's marked on the answer
//   that mends it, which `State.rules` keeps like any other. See the claims on `witnesses.record`,
//   `witnesses.transcript` and `flags.with_meanings`.
// - A slip hides a late time, or slips change an account that has none. The moonset claims on
//   `flags.of` cover slips too, and `Interview.as_retyped` claims to leave such an account alone.
// - An interpretation hides what the witness said. It's stored apart from their answers, and
//   `flags.with_meanings` claims to keep their `after_moonset`. `is_true_to` keeps their other
//   flags.
// - An interpretation reaches the witness. secrecy.stet covers that too.
// - Someone other than the committee interprets, or an interpretation is edited, lost or put under
//   another's name. `State.rules` refuses those.
// - A planet that wasn't checked looks ruled out. `flags.of` claims when it's `unchecked_planet`.
// - Someone other than the committee rules on testimony. `State.rules` refuses that.
// - The sky is guessed at beyond a table's ends. See the claims on `sky.position_at`.
// - An answer is called clear despite a word that wasn't understood. Each topic's reader in
//   src/language claims that a clear answer has only listed words.
// - A count of minutes or a date is taken for the hour. counts.stet and dates.stet find those words
//   before any clock time is read, as lone_minutes.stet does for a clock time's own minutes, and
//   times.tests draws each kind. README.md has the limits.
// - A harmless word hides a late time. asides.stet finds those that interrupt one, and times.tests
//   tries every listed wording. flags.tests puts each kind of pause inside one.
// - Two times are run together into a clear third. `splitting.words_of` keeps the sign between
//   them, and a phrase that may be a range is doubtful. times.tests tries each sign.
// - A time that's counted from another is flagged for one of its pieces. times.stet and
//   offsets.stet read it whole, and flags.tests tries a moonset on each side of it.

import cores
import settings
import system
import server/auth
import server/config
import server/http
import server/members
import server/private_rows
import server/saved_state
import ./access
import ./accounts
import ./interpretations
import ./reports
import ./roles { Role }
import ./rulings
import ./secrecy
import ./sites
import ./staff
import ./state { database }
import ./tables
import ./witnesses

// These are the only ways to look inside a private row.
claim never uses private_rows.read_as except [
  access.own_testimony,
  access.read_testimony,
  access.history,
  access.rulings,
  access.decisions,
  access.sky,
  state.State.rules,
]

fn add_routes(edit router: http.Router<Text>) {
  accounts.add_routes(edit router)
  staff.add_routes(edit router)
  sites.add_routes(edit router)
  tables.add_routes(edit router)
  witnesses.add_routes(edit router)
  reports.add_routes(edit router)
  interpretations.add_routes(edit router)
  rulings.add_routes(edit router)
  router.health("/healthz", () => true)
}

fn sign_in(request: http.SignInRequest) -> auth.SignIn<Text> {
  members.identify_caller(request, database.members())
}

fn main() {
  system.private_file_modes()  // so that this machine's other users can't read what it saves
  host = settings.host("HOST") else "127.0.0.1"
  port = settings.port("PORT") else 8080
  http_config = http.Config {
    max_body: 65_536,
    staff_role: Role.astronomer.rank,
    logged_params: ["date", "site", "name", "id"],
  }

  // Check the settings first, since opening the data may upgrade it, and that can't be undone.
  http_config.validate(host)
  with saved_state.Store = database.open() {
    members.add_admin_from_env("CHAIR_NAME", "CHAIR_PASSWORD", database, Role.chair.rank)
    cores.each(config.core_count(port), _ => {
      http.serve(
        host,
        port,
        http_config,
        sign_in,
        http.coded_errors,
        add_routes,
        store: database.upkeep(),
      )
    })
  }
}
