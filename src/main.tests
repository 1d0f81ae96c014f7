// Searches that cover every route. The scenes for each subject are in scenes/.
import json
import server/access_test { Customer }
import server/request_search
import server/scenarios
import ./scenes/steps {
  correct, interpret, log_in, prepare_evening, rule, testified, testimony_path, with_server,
}

fn with_evening(scenario: fn()) {
  with_server(() => {
    _ = prepare_evening()
    scenario()
  })
}

// One witness, whose testimony has been through every route. The next two tests find the routes by
// themselves, including any that are added later.
fn set_up_witness(name: Str) -> Customer {
  (chair, astronomer) = (log_in("chair"), log_in("falak"))
  password =
    json.object().put("old_password", "{name} password").put("new_password", "{name} password")
  _ = testified(name, ["6:20, says {name}", "6:20", "west", "a fist", "5"])
    .post("/password", password.finish())
  (witness, spare) = (log_in(name), log_in(name))
  _ = correct(witness, "time", "6:25, says {name}")
  _ = rule(chair, testimony_path(chair, name), "rejected", 6)
  _ = interpret(chair, testimony_path(chair, name), 1, "6:20")
  _ = rule(chair, testimony_path(chair, name), "accepted", 6, interpretations: 1)
  _ = chair.post("/decisions/2027-02-28", `{"outcome":"sighted","reason":"Two witnesses"}`)
  Customer {
    people: [witness],
    staff: [chair, astronomer],
    staff_only: ["/staff/*", "PUT /sites/*", "/sky/*", "/testimony/*", "/decisions/*"],
    refused: [(astronomer, "/* except /sites/* /sky/* /join /login /logout /password /healthz")],
    leavers: [(spare, spare.new_request("POST", "/logout", ""))],
  }
}

test "each route keeps witnesses apart" with scenarios {
  set_time_limit(5m)
  access_test.run(with_evening, set_up_witness, [:shared("GET /sites")])
}

test "no sequence of requests breaks a rule" (seed: request_search.Seed) with scenarios {
  set_time_limit(5m)
  request_search.run(with_evening, seed, set_up_witness)
}
