// Takes moon sighting testimony, and sets it beside the expected sky for a committee to weigh.
//
// What enforces each rule that NOTES.md says must always hold:
//
// 1. A witness isn't led. secrecy.stet proves that their replies depend on no table, other account
//    or interpretation, and only access.stet can open those rows.
// 2. Their words are kept. `State.rules` lets only its witness add to an interview, and only
//    answers whose readings are made from their words. `witnesses.record` claims to store what it
//    was sent. A slip is marked on the answer that mends it, and `witnesses.transcript` and
//    `flags.of` claim to show it. `Interview.as_retyped` claims to leave an account with no slip
//    alone.
// 3. A late time never passes in silence.
//    - It's found however it's broken up (mending.stet), and on any topic (`times.added_to`).
//      times.tests and late_times.tests try every harmless wording and each kind of pause.
//    - It's then flagged, even in a slip. See the claims on `flags.of`, and
//      `flags.no_question_hides_a_late_time` for a time that may be an angle.
//    - It stays flagged. Meanings are stored apart from answers, `flags.with_meanings` claims to
//      keep the witness's `after_moonset`, and `reports.is_true_to` keeps their other flags.
// 4. No other number is taken for the hour. dates.stet, counts.stet and mending.stet find those
//    before a clock time is read, and bare_numbers.stet judges the rest. times.tests draws each
//    kind, and late_times.tests tries a moonset on each side of a time that's counted from another.
// 5. An answer in doubt isn't clear. Each topic's reader in src/language claims that a clear answer
//    has only listed words. `splitting.words_of` keeps the sign between two times, and a phrase
//    that may be a range is doubtful. times.tests tries each sign.
// 6. Only the committee rules or interprets. `State.rules` refuses anyone else, and any change that
//    edits an interpretation, loses one or puts it under another's name.
// 7. The sky is the table's. `reports.is_true_to` says which table, and `sky.position_at` claims
//    never to go beyond its ends.
// 8. A planet that wasn't checked doesn't look ruled out. See the claims on `flags.of`.

import cores
import settings
import system
import server/auth
import server/config
import server/http
import server/members
import server/private_rows
import server/saved_state
import ./access
import ./accounts
import ./interpretations
import ./reports
import ./roles { Role }
import ./rulings
import ./secrecy
import ./sites
import ./staff
import ./state { database }
import ./tables
import ./witnesses

// These are the only ways to look inside a private row.
claim never uses private_rows.read_as except [
  access.own_testimony,
  access.read_testimony,
  access.history,
  access.rulings,
  access.decisions,
  access.sky,
  state.State.rules,
]

fn add_routes(edit router: http.Router<Text>) {
  accounts.add_routes(edit router)
  staff.add_routes(edit router)
  sites.add_routes(edit router)
  tables.add_routes(edit router)
  witnesses.add_routes(edit router)
  reports.add_routes(edit router)
  interpretations.add_routes(edit router)
  rulings.add_routes(edit router)
  router.health("/healthz", () => true)
}

fn sign_in(request: http.SignInRequest) -> auth.SignIn<Text> {
  members.identify_caller(request, database.members())
}

fn main() {
  system.private_file_modes()  // so that this machine's other users can't read what it saves
  host = settings.host("HOST") else "127.0.0.1"
  port = settings.port("PORT") else 8080
  http_config = http.Config {
    max_body: 65_536,
    staff_role: Role.astronomer.rank,
    logged_params: ["date", "site", "name", "id"],
  }

  // Check the settings first, since opening the data may upgrade it, and that can't be undone.
  http_config.validate(host)
  with saved_state.Store = database.open() {
    members.add_admin_from_env("CHAIR_NAME", "CHAIR_PASSWORD", database, Role.chair.rank)
    cores.each(config.core_count(port), _ => {
      http.serve(
        host,
        port,
        http_config,
        sign_in,
        http.coded_errors,
        add_routes,
        store: database.upkeep(),
      )
    })
  }
}
