// These tests run the real server on a simulated network, disk and clock.
import json
import tasks
import server/access_test { Customer }
import server/request_search
import server/scenarios { Reply, TestClient, anonymous, as_user, kill, start }
import server/two_worlds
import ./interview { Words }
import ./samples { plain_account, plain_before, sample_table, urdu_account }

const chair_settings: List<Text> = ["CHAIR_NAME=chair", "CHAIR_PASSWORD=chair password"]

fn with_server(scenario: fn()) { scenarios.run(main, settings: chair_settings, scenario) }

fn sign_up(name: Str) -> TestClient {
  as_user(name).with_login(anonymous().post("/join", "name={name}&password={name}+password", :form))
}

fn log_in(name: Str) -> TestClient {
  as_user(name)
    .with_login(anonymous().post("/login", "name={name}&password={name}+password", :form))
}

fn appointed(chair: TestClient, name: Str, role: Role) -> TestClient {
  client = sign_up(name)
  expect chair.put("/staff/{name}", json.object().put("role", role.name).finish()).status() == 200
  client
}

const sky_path = "/sky/2027-02-28/hill"

data Officials { chair: TestClient, astronomer: TestClient }

// Adds a site, and the sample table for the evening before the scene starts.
fn prepare_evening() -> Officials {
  chair = log_in("chair")
  astronomer = appointed(chair, "falak", :astronomer)
  expect astronomer.put("/sites/hill", `{"name":"Signal Hill"}`).status() == 201
  expect astronomer.put(sky_path, sample_table).status() == 201
  Officials { chair, astronomer }
}

const interview_path = "/interviews/2027-02-28/hill"

fn answer(witness: TestClient, question: Int, words: Str) -> Reply {
  witness.post(
    "{interview_path}/answers",
    json.object().put("question", question).put("words", words).finish(),
  )
}

fn correct(witness: TestClient, topic: Str, words: Str) -> Reply {
  witness.post(
    "{interview_path}/corrections",
    json.object().put("topic", topic).put("words", words).finish(),
  )
}

// Signs a witness up, and has them answer each question in turn.
fn testified(name: Str, answers: [Str]) -> TestClient {
  witness = sign_up(name)
  for at, words in answers { expect answer(witness, at + 1, words).status() == 201 }
  witness
}

test "only staff add a site, and it survives a crash" with scenarios {
  with_server(() => {
    (chair, site) = (log_in("chair"), `{"name":"Signal Hill"}`)
    expect anonymous().put("/sites/hill", site).status() == 401
    expect sign_up("amina").put("/sites/hill", site).status() == 403
    expect chair.put("/sites/Hill", site).status() == 404
    expect chair.put("/sites/hill", site).status() == 201

    kill()
    start([])
    expect chair.put("/sites/hill", site).status() == 200
    expect log_in("amina").get("/sites").json_at("sites") == `[{"id":"hill","name":"Signal Hill"}]`
  })
}

test "only a chair appoints and dismisses staff, who never become witnesses again" with scenarios {
  with_server(() => {
    chair = log_in("chair")
    (qadi, amina) = (appointed(chair, "qadi", :committee), sign_up("amina"))
    for client in [qadi, amina] {
      expect client.put("/staff/amina", `{"role":"committee"}`).status() == 403
      expect client.delete("/staff/chair").status() == 403
      expect client.get("/staff").status() == 403
    }

    expect chair.put("/staff/qadi", `{"role":"witness"}`).status() == 400
    expect chair.put("/staff/chair", `{"role":"committee"}`).status() == 409
    expect chair.delete("/staff/chair").status() == 409
    expect chair.delete("/staff/amina").status() == 404

    expect chair.delete("/staff/qadi").status() == 204
    expect qadi.put("/sites/hill", `{"name":"Hill"}`).status() == 401
    expect chair.get("/staff").json_at("staff.1")
      == `{"name":"qadi","role":"committee","is_dismissed":true}`

    expect chair.put("/staff/qadi", `{"role":"astronomer"}`).status() == 200
    expect log_in("qadi").put("/sites/hill", `{"name":"Hill"}`).status() == 201
  })
}

test "when two chairs dismiss each other at once, one is left" with scenarios {
  with_server(() => {
    first = log_in("chair")
    (chairs, others) = ([first, appointed(first, "deputy", :chair)], ["deputy", "chair"])
    _ = simulate(only: [], () => tasks.map_index(2, i => chairs[i].delete("/staff/{others[i]}")))
    expect chairs.count(chair => chair.get("/staff").status() == 200) == 1
  })
}

test "a new password replaces the old one" with scenarios {
  with_server(() => {
    body = `{"old_password":"chair password","new_password":"a longer secret"}`
    expect log_in("chair").post("/password", body).status() == 200
    expect anonymous().post("/login", "name=chair&password=chair+password", :form).status() == 401
    expect anonymous().post("/login", "name=chair&password=a+longer+secret", :form).status() == 200
  })
}

test "only the astronomer supplies a table, only staff read it, and its revisions are kept"
    with scenarios {
  with_server(() => {
    Officials { chair, astronomer } = prepare_evening()
    amina = sign_up("amina")
    expect amina.get(sky_path).status() == 403
    for client in [amina, chair] { expect client.put(sky_path, sample_table).status() == 403 }

    expect astronomer.put(sky_path, sample_table.replace("18:50", "18:51")).int_at("revision") == 2
    expect chair.get(sky_path).text_at("sky.moonset") == "18:51"
    expect chair.get("{sky_path}?revision=1").text_at("sky.moonset") == "18:50"
    expect chair.get("{sky_path}?revision=3").status() == 404
    expect astronomer.put("/sky/2027-02-28/nowhere", sample_table).status() == 404
  })
}

test "a table with a slip in it is refused" with scenarios {
  with_server(() => {
    astronomer = prepare_evening().astronomer
    for (right, wrong, field) in [
      (`"19:00"`, `"00:10"`, "moon"),
      (`"19:00"`, `"18:00"`, "moon"),
      (`"sunset": "18:00"`, `"sunset": "06:00"`, "sunset"),
      (`"18:50"`, `"6:50"`, "moonset"),
      ("266", "366", "moon[1].azimuth"),
      ("34", "134", "planets[0].positions[0].altitude"),
    ] {
      reply = astronomer.put(sky_path, sample_table.replace(right, wrong))
      expect reply.status() == 400 and reply.text_at("field") == field
    }
  })
}

test "first answers are kept word for word beside follow-ups and corrections" with scenarios {
  with_server(() => {
    _ = prepare_evening()
    (amina, first_words) = (sign_up("amina"), "  Just after \"maghrib\",\nالحمد لله ")
    expect amina.get(interview_path).text_at("next_question.wording").starts_with("What time")
    expect answer(amina, 1, first_words).text_at("next_question.cause") == "vague"
    expect answer(amina, 2, "twenty past six").text_at("next_question.topic") == "direction"
    expect correct(amina, "time", "6:25").int_at("next_question.number") == 4

    kill()
    start([])
    kept = amina.get(interview_path)
    expect [0, 1, 2].map(i => kept.text_at("answers.{i}.words"))
      == [first_words, "twenty past six", "6:25"]
    expect kept.text_at("answers.1.understood_as") == "6:20 pm"
    expect kept.json_at("answers.2.is_correction") == "true"
  })
}

test "any words reach the committee as they were sent, after a crash" (first: Words, second: Words)
    with scenarios {
  with_server(() => {
    chair = prepare_evening().chair
    expect correct(testified("amina", [first]), "time", second).status() == 201

    kill()
    start([])
    report = chair.get("/testimony")
    expect [0, 1].map(i => report.text_at("testimony.0.answers.{i}.words")) == [first, second]
  })
}

test "an answer is refused if it's blank, out of turn, or about no real evening" with scenarios {
  with_server(() => {
    _ = prepare_evening()
    (amina, body) = (sign_up("amina"), `{"question":1,"words":"6:20"}`)
    expect answer(amina, 1, " ").status() == 400
    expect answer(amina, 2, "6:20").text_at("error") == "not_the_open_question"
    expect correct(amina, "time", "6:20").text_at("error") == "nothing_to_correct"
    expect amina.post("/interviews/2027-02-28/bay/answers", body).status() == 404
    expect amina.post("/interviews/2027-03-02/hill/answers", body).text_at("error")
      == "future_evening"

    // Testimony doesn't wait for a table.
    expect amina.post("/interviews/2027-03-01/hill/answers", body).status() == 201
  })
}

test "nobody is both a witness and on the staff, even if they try at once" with scenarios {
  with_server(() => {
    Officials { chair, astronomer } = prepare_evening()
    for official in [chair, astronomer] {
      expect official.get(interview_path).status() == 403
      expect answer(official, 1, "6:20").status() == 403
    }

    amina = sign_up("amina")
    statuses = simulate(only: [], () => tasks.map_index(2, i => {
      reply = if i == 0 {
        answer(amina, 1, "6:20")
      } else {
        chair.put("/staff/amina", `{"role":"committee"}`)
      }

      reply.status()
    }))

    expect statuses == [201, 409] or statuses == [403, 200]
  })
}

test "when one question is answered twice at once, only one answer is taken" with scenarios {
  with_server(() => {
    _ = prepare_evening()
    amina = sign_up("amina")
    statuses =
      simulate(only: [], () => tasks.map_index(2, i => answer(amina, 1, "6:2{i}").status()))
    expect statuses.sorted() == [201, 409]
    expect amina.get(interview_path).int_at("answers.size") == 1
  })
}

test "whatever fails, an acknowledged correction is kept, and a retry doesn't add it twice"
    with scenarios {
  with_server(() => {
    _ = prepare_evening()
    amina = testified("amina", ["6:20"])
    clients = [0, 1].map(i => amina.with_header("idempotency-key", "key-{i}"))
    replies = simulate(() => tasks.map_index(2, i => correct(clients[i], "time", "maybe 6:2{i}")))
    for i, reply in replies {
      if reply.end is :status(201) { expect amina.get(interview_path).contains("maybe 6:2{i}") }
    }

    for i, client in clients {
      expect correct(client, "time", "maybe 6:2{i}").status() == 201
    }

    expect amina.get(interview_path).int_at("answers.size") == 3
  })
}

fn testimony_path(chair: TestClient, name: Str) -> Text {
  listed = chair.get("/testimony")
  for i in 0..listed.int_at("testimony.size") {
    if listed.text_at("testimony.{i}.witness") == name {
      return "/testimony/{listed.text_at("testimony.{i}.id")}"
    }
  }

  panic("{name} hasn't testified")
}

test "the committee gets each account beside the sky, the planets and the other witnesses"
    with scenarios {
  with_server(() => {
    Officials { chair, astronomer } = prepare_evening()
    amina = testified("amina", plain_account)
    _ = testified("bilal", ["6:25", "southwest", "three fists", "a dot"])

    report = chair.get(testimony_path(chair, "amina"))
    expect report.json_at("flags") == "[]" and report.text_at("answers.2.words") == "three fingers"
    expect report.json_at("as_it_stands.moon.position")
      == `{"time":"18:20","azimuth":262.00,"altitude":6.00,"tilt":152.00}`
    expect report.json_at("agreement.closest.0.agree_on") == `["time"]`

    other = chair.get(testimony_path(chair, "bilal"))
    expect other.json_at("flags") == `["possible_planet","point_of_light"]`
    expect other.json_at("as_it_stands.planets.0.is_possible_confusion") == "true"

    for client in [amina, astronomer] {
      for path in ["/testimony", testimony_path(chair, "amina")] {
        expect client.get(path).status() == 403
      }
    }
  })
}

test "a sighting after moonset is flagged once there's a table, and after it's corrected"
    with scenarios {
  with_server(() => {
    Officials { chair, astronomer } = prepare_evening()
    expect astronomer.put("/sites/bay", `{"name":"Three Anchor Bay"}`).status() == 201
    amina = sign_up("amina")
    expect amina.post("/interviews/2027-02-28/bay/answers", `{"question":1,"words":"7pm"}`).status()
      == 201
    expect chair.get("/testimony").json_at("testimony.0.flags") == `["no_table","incomplete"]`

    expect astronomer.put("/sky/2027-02-28/bay", sample_table).status() == 201
    expect amina.post("/interviews/2027-02-28/bay/corrections", `{"topic":"time","words":"6:20"}`)
        .status()
      == 201
    listed = chair.get("/testimony")
    expect listed.text_at("testimony.0.flags.0") == "after_moonset"
    expect listed.json_at("testimony.0.answers_after_moonset") == "[1]"
    expect listed.text_at("testimony.0.as_first_given.time") == "19:00"
    expect listed.text_at("testimony.0.as_it_stands.time") == "18:20"

    expect astronomer.put("/sky/2027-02-28/bay", sample_table.replace("18:50", "18:15")).status()
      == 200
    expect chair.get("/testimony").json_at("testimony.0.answers_after_moonset") == "[1,2]"
  })
}

test "each account is set beside the latest table of its own site and date" with scenarios {
  with_server(() => {
    Officials { chair, astronomer } = prepare_evening()
    expect astronomer.put("/sites/hill-top", `{"name":"Hill Top"}`).status() == 201
    evenings = [
      ("2027-03-01/hill-top", "18:41", "[]"),
      ("2027-03-01/hill", "18:39", "[1]"),
      ("2027-02-28/hill-top", "18:38", "[1]"),
      ("2027-02-28/hill", "18:42", "[]"),
    ]

    amina = sign_up("amina")
    for (evening, moonset, _) in evenings {
      _ = amina.post("/interviews/{evening}/answers", `{"question":1,"words":"6:40"}`)
      for revised in ["17:00", "20:00", moonset] {
        _ = astronomer.put("/sky/{evening}", sample_table.replace("18:50", revised))
      }
    }

    listed = chair.get("/testimony")
    for at, (evening, moonset, late) in evenings {
      report = chair.get("/testimony/{listed.text_at("testimony.{at}.id")}")
      expect report.body == listed.json_at("testimony.{at}")
      expect "{report.text_at("date")}/{report.text_at("site")}" == evening
      expect report.text_at("moonset") == moonset
        and report.json_at("answers_after_moonset") == late
      expect report.int_at("agreement.other_witnesses") == 0
    }
  })
}

test "testimony comes in pages, and each account is compared within its own evening"
    with scenarios {
  with_server(() => {
    chair = prepare_evening().chair
    for name in ["amina", "bilal", "dawud"] { _ = testified(name, ["7pm"]) }
    expect log_in("amina")
        .post("/interviews/2027-03-01/hill/answers", `{"question":1,"words":"7pm"}`)
        .status()
      == 201

    first = chair.get("/testimony?limit=2")
    expect [0, 1].map(i => first.text_at("testimony.{i}.flags.0")) == ["no_table", "after_moonset"]
    expect [0, 1].map(i => first.int_at("testimony.{i}.agreement.other_witnesses")) == [0, 2]
    second = chair.get("/testimony?limit=2&from={first.text_at("next")}")
    expect second.int_at("testimony.size") == 2 and second.json_at("next") == "null"
    expect chair.get("/testimony?date=2027-02-28").int_at("testimony.size") == 3
  })
}

fn rule(
  member: TestClient,
  path: Str,
  verdict: Str,
  answers: Int,
  sky_revision: Int = 1,
  interpretations: Int? = none,
) -> Reply {
  var basis = json.object().put("answers", answers).put("sky_revision", sky_revision)
  if interpretations is some(count) { basis = basis.put("interpretations", count) }
  member.post(
    "{path}/rulings",
    json.object()
      .put("verdict", verdict)
      .put("reason", "As discussed")
      .object("basis", basis)
      .finish(),
  )
}

test "only the committee accepts or rejects testimony, and a flag does neither" with scenarios {
  with_server(() => {
    Officials { chair, astronomer } = prepare_evening()
    (qadi, amina) = (appointed(chair, "qadi", :committee), testified("amina", ["6:55", "west"]))
    path = testimony_path(chair, "amina")
    for client in [amina, astronomer] { expect rule(client, path, "accepted", 2).status() == 403 }
    expect qadi.get(path).json_at("standing.verdict") == "null"

    expect rule(qadi, path, "accepted", 2).text_at("flags.0") == "after_moonset"
    accepted = chair.get(path)
    expect accepted.text_at("standing.verdict") == "accepted"
    expect accepted.text_at("flags.0") == "after_moonset"

    expect rule(chair, path, "rejected", 2).status() == 201
    rejected = qadi.get("/testimony")
    expect rejected.text_at("testimony.0.standing.verdict") == "rejected"
    expect [0, 1].map(i => rejected.text_at("testimony.0.rulings.{i}.recorded_by"))
      == ["qadi", "chair"]
    expect rule(chair, "/testimony/2027-02-28.hill.nobody", "accepted", 2).status() == 404
  })
}

test "a ruling is refused if the table has changed since it was read" with scenarios {
  with_server(() => {
    Officials { chair, astronomer } = prepare_evening()
    _ = testified("amina", ["6:45"])
    path = testimony_path(chair, "amina")
    expect astronomer.put(sky_path, sample_table.replace("18:50", "18:40")).status() == 200
    expect rule(chair, path, "accepted", 1).text_at("error") == "out_of_date"
    expect rule(chair, path, "accepted", 1, sky_revision: 2).status() == 201
    expect chair.get(path).json_at("standing.has_changed_since") == "false"
  })
}

test "a fuller table takes unchecked_planet from the report, and not from a ruling" with scenarios {
  with_server(() => {
    Officials { chair, astronomer } = prepare_evening()
    cut_short = sample_table.replace(
      `"21:00", "azimuth": 243, "altitude": -2`,
      `"18:15", "azimuth": 227, "altitude": 31`,
    )
    expect astronomer.put(sky_path, cut_short).status() == 200
    _ = testified("amina", ["6:20 pm", "southwest", "three fists", "like a smile"])
    path = testimony_path(chair, "amina")
    expect chair.get(path).json_at("as_it_stands.planets.0.fit") == "null"
    expect rule(chair, path, "rejected", 4, sky_revision: 2).status() == 201

    expect astronomer.put(sky_path, sample_table).status() == 200
    report = chair.get(path)
    expect report.json_at("flags") == `["possible_planet"]`
    expect report.json_at("rulings.0.flags") == `["unchecked_planet"]`
  })
}

test "a correction that crosses with a ruling is never passed off as ruled on" with scenarios {
  with_server(() => {
    chair = prepare_evening().chair
    amina = testified("amina", ["6:20"])
    path = testimony_path(chair, "amina")
    statuses = simulate(only: [], () => tasks.map_index(2, i => {
      reply = if i == 0 { correct(amina, "time", "7pm") } else { rule(chair, path, "accepted", 1) }
      reply.status()
    }))

    standing = chair.get(path).json_at("standing")
    expect (statuses == [201, 409] and standing == `{"verdict":null,"has_changed_since":false}`)
      or (statuses == [201, 201] and standing == `{"verdict":"accepted","has_changed_since":true}`)
  })
}

test "only the committee decides on an evening, and its earlier decisions are kept" with scenarios {
  with_server(() => {
    Officials { chair, astronomer } = prepare_evening()
    (path, body) = ("/decisions/2027-02-28", `{"outcome":"sighted","reason":"Two witnesses"}`)
    for client in [sign_up("amina"), astronomer] {
      expect client.post(path, body).status() == 403 and client.get(path).status() == 403
    }

    expect chair.get(path).json_at("outcome") == "null"
    expect chair.post(path, `{"outcome":"not_sighted","reason":"Cloud"}`).status() == 201
    expect chair.post(path, body).status() == 201
    decided = chair.get(path)
    expect decided.text_at("outcome") == "sighted"
      and decided.text_at("decisions.0.reason") == "Cloud"
  })
}

fn send_meanings(member: TestClient, path: Str, basis: Str, entries: Str) -> Reply {
  member.post("{path}/interpretations", "\{\"basis\":{basis},\"interpretations\":{entries}}")
}

// A meaning for one answer, or with none a withdrawal.
fn entry(answer: Int, meaning: Str?) -> Text {
  quoted: Text = if meaning is some(words) { json.quote(words) } else { "null" }
  "\{\"answer\":{answer},\"meaning\":{quoted}}"
}

// Sends it with the basis that the report has now.
fn interpret(member: TestClient, path: Str, answer: Int, meaning: Str?) -> Reply {
  send_meanings(member, path, member.get(path).json_at("basis"), "[{entry(answer, meaning)}]")
}

test "a request to interpret is recorded whole or not at all, and only from the committee"
    with scenarios {
  with_server(() => {
    Officials { chair, astronomer } = prepare_evening()
    qadi = appointed(chair, "qadi", :committee)
    amina = testified("amina", [
      "6:20 pm",
      "I don't know",
      "not sure, quite low",
      "I don't know",
      "like a smile",
    ])
    path = testimony_path(chair, "amina")
    (before, sound) = (qadi.get(path), entry(3, "two fingers"))
    basis = before.json_at("basis")
    for (entries, status, code) in [
      (entry(1, "6:20 pm"), 409, "speaks_for_itself"),
      (entry(2, "west"), 409, "speaks_for_itself"),
      (entry(4, "two fingers"), 409, "speaks_for_itself"),
      (entry(3, "quite low"), 400, "unclear_meaning"),
      (entry(3, "west"), 400, "unclear_meaning"),
      (entry(3, "I don't know"), 400, "unclear_meaning"),
      (entry(3, none), 409, "nothing_to_withdraw"),
      ("{sound},{entry(99, "two fingers")}", 400, "no_such_answer"),
      ("{sound},{entry(4, "two fingers")}", 409, "speaks_for_itself"),
      ("{sound},{sound}", 400, "repeated_answer"),
      (`{"answer":3}`, 400, "missing_meaning"),
      ("", 400, "no_interpretations"),
    ] {
      reply = send_meanings(qadi, path, basis, "[{entries}]")
      expect (entries, reply.status(), reply.text_at("error")) == (entries, status, code)
    }

    expect interpret(qadi, path, 3, " ").status() == 400
    expect send_meanings(qadi, "/testimony/2027-02-28.hill.nobody", basis, "[{sound}]").status()
      == 404
    for client in [amina, astronomer] {
      expect send_meanings(client, path, basis, "[{sound}]").status() == 403
    }

    expect qadi.get(path).body == before.body
    reply = send_meanings(qadi, path, basis, "[{sound}]")
    expect reply.status() == 201 and reply.body == chair.get(path).body
    expect ["meaning", "understood_as", "recorded_by"].map(
      field => reply.text_at("interpretations.0.{field}")
    ) == ["two fingers", "4° above the horizon", "qadi"]
  })
}

test "an account in Urdu is set beside the sky and the others, once it's interpreted"
    with scenarios {
  with_server(() => {
    chair = prepare_evening().chair
    (amina, _) = (testified("amina", urdu_account), testified("bilal", plain_account))
    (path, other) = (testimony_path(chair, "amina"), testimony_path(chair, "bilal"))
    (before, own_view) = (chair.get(path), amina.get(interview_path).body)
    meant = ["20 minutes after sunset"] + plain_account[1..]
    entries = List.filled_by(12, at => entry(at + 1, meant[at / 3])).join(",")
    reply = send_meanings(chair, path, before.json_at("basis"), "[{entries}]")
    expect reply.json_at("flags") == `["interpreted"]`
    expect reply.json_at("flags_from_own_words") == `["unchecked_time"]`
    expect reply.int_at("basis.interpretations") == 12
    for version in ["as_first_given", "as_it_stands"] {
      expect reply.text_at("{version}.time") == "18:20"
      expect reply.json_at("{version}.moon.position.altitude") == "6.00"
    }

    expect reply.json_at("answers") == before.json_at("answers")
    for at in 0..12 {
      expect reply.text_at("answers.{at}.clarity") == "vague"
      expect reply.json_at("answers.{at}.understood_as") == "null"
    }

    for _ in 0..2 {
      expect chair.get(path).body == reply.body and amina.get(interview_path).body == own_view
      expect chair.get("/testimony").body.contains(reply.body)
      expect chair.get(other).json_at("flags") == "[]"
      for report in [reply, chair.get(other)] {
        expect [0, 1, 2, 3].all(at => report.int_at("agreement.topics.{at}.agree") == 1)
      }

      kill()
      start([])
    }
  })
}

test "a meaning covers one answer, and is set against the latest table" with scenarios {
  with_server(() => {
    Officials { chair, astronomer } = prepare_evening()
    _ = testified("amina", urdu_account)
    path = testimony_path(chair, "amina")
    report = interpret(chair, path, 1, "20 minutes after sunset")
    expect report.text_at("as_first_given.time") == "18:20"
    expect report.json_at("as_it_stands") == "null"
    expect report.json_at("flags") == `["unchecked_time","possible_planet","interpreted"]`

    later_sunset = sample_table.replace(`"sunset": "18:00"`, `"sunset": "18:35"`)
    expect astronomer.put(sky_path, later_sunset).status() == 200
    late = chair.get(path)
    expect late.text_at("flags.0") == "after_moonset"
    expect late.json_at("answers_after_moonset") == "[1]"
    expect late.json_at("flags_from_own_words") == `["unchecked_time"]`
  })
}

test "a bright side that points at the moon's tilt fits it, from a witness or a member"
    with scenarios {
  with_server(() => {
    chair = prepare_evening().chair
    _ = testified("amina", plain_before(:tilt) + ["the bright edge points to 5 o'clock"])
    own = chair.get(testimony_path(chair, "amina"))
    expect ["reported", "off_by", "is_within_margin"].map(
      field => own.json_at("as_it_stands.moon.tilt.{field}")
    ) == ["150", "2.00", "true"]

    _ = testified("bilal", plain_before(:tilt) + ["kashti ki tarah"])
    report = interpret(chair, testimony_path(chair, "bilal"), 4, "bright side points down")
    expect report.int_at("as_it_stands.moon.tilt.reported") == 180
  })
}

test "a replaced or withdrawn meaning stays in the list, and counts for nothing" with scenarios {
  with_server(() => {
    chair = prepare_evening().chair
    amina = testified("amina", ["an hour and a quarter after sunset"] + plain_account)
    path = testimony_path(chair, "amina")
    late = interpret(chair, path, 1, "75 minutes after sunset")
    expect late.json_at("flags")
      == `["after_moonset","outside_table","changed_answer","interpreted"]`
    expect late.json_at("answers_after_moonset") == "[1]"
    expect amina.get(interview_path).json_at("next_question") == "null"

    replaced = interpret(chair, path, 1, "20 minutes after sunset")
    expect replaced.json_at("flags") == `["interpreted"]`
    expect replaced.json_at("answers_after_moonset") == "[]"

    withdrawn = interpret(chair, path, 1, none)
    expect withdrawn.json_at("flags") == `["unchecked_time"]`
    expect withdrawn.int_at("interpretations.size") == 3
    expect withdrawn.json_at("interpretations.0") == late.json_at("interpretations.0")
    expect withdrawn.json_at("interpretations.2.meaning") == "null"
    expect withdrawn.json_at("interpretations.2.understood_as") == "null"
    expect interpret(chair, path, 1, none).status() == 409
  })
}

test "an answer whose own words are late stays late through all ten of its meanings"
    with scenarios {
  with_server(() => {
    chair = prepare_evening().chair
    _ = testified("amina", ["7:10 pm, from the roof"] + plain_account)
    path = testimony_path(chair, "amina")
    for _ in 0..10 {
      report = interpret(chair, path, 1, "6:20 pm")
      expect report.json_at("flags") == `["after_moonset","interpreted"]`
      expect report.json_at("answers_after_moonset") == "[1]"
    }

    eleventh = interpret(chair, path, 1, "6:20 pm")
    expect eleventh.status() == 409 and eleventh.text_at("error") == "too_many_meanings"
    expect interpret(chair, path, 1, none).status() == 201
  })
}

test "a meaning can take a flag away, and doesn't cover a later correction" with scenarios {
  with_server(() => {
    chair = prepare_evening().chair
    amina = testified("amina", plain_account[..1] + urdu_account[3..9] + plain_account[3..])
    path = testimony_path(chair, "amina")
    expect chair.get(path).json_at("flags") == `["possible_planet"]`
    _ = interpret(chair, path, 4, "west")
    report = interpret(chair, path, 7, "three fingers")
    expect report.json_at("flags") == `["interpreted"]`
    expect report.json_at("flags_from_own_words") == `["possible_planet"]`

    expect correct(amina, "direction", "maghrib ki taraf").status() == 201
    corrected = chair.get(path)
    expect corrected.json_at("as_it_stands.moon.direction") == "null"
    expect corrected.int_at("as_first_given.moon.direction.reported") == 270

    _ = testified("bilal", ["6:20 pm", "west, at seven fifteen"] + plain_account[1..])
    expect interpret(chair, testimony_path(chair, "bilal"), 2, "west").json_at("flags")
      == `["interpreted"]`
  })
}

test "an interpretation changes neither a verdict nor the flags that it was given with"
    with scenarios {
  with_server(() => {
    chair = prepare_evening().chair
    _ = testified("amina", urdu_account)
    path = testimony_path(chair, "amina")
    expect rule(chair, path, "accepted", 12).status() == 201
    before = chair.get(path)
    expect before.json_at("standing") == `{"verdict":"accepted","has_changed_since":false}`
    expect before.json_at("interpretations") == "[]"

    report = interpret(chair, path, 1, "20 minutes after sunset")
    expect report.json_at("standing") == `{"verdict":"accepted","has_changed_since":true}`
    expect report.json_at("rulings.0.flags") == `["unchecked_time"]`

    expect rule(chair, path, "accepted", 12).status() == 409
    expect send_meanings(chair, path, before.json_at("basis"), "[{entry(2, "6:20")}]").status()
      == 409
    ruling = rule(chair, path, "accepted", 12, interpretations: 1)
    expect ruling.json_at("flags") == report.json_at("flags") and ruling.contains("interpreted")
    expect chair.get(path).json_at("standing.has_changed_since") == "false"
  })
}

test "a witness's questions go on from their own words" with scenarios {
  with_server(() => {
    chair = prepare_evening().chair
    amina = testified("amina", urdu_account[..1])
    path = testimony_path(chair, "amina")
    expect interpret(chair, path, 1, "20 minutes after sunset").json_at("flags")
      == `["possible_planet","incomplete","interpreted"]`

    next = amina.get(interview_path)
    expect ["number", "topic", "cause"].map(field => next.json_at("next_question.{field}"))
      == ["2", `"time"`, `"vague"`]
    expect answer(amina, 2, urdu_account[0]).status() == 201
    expect chair.get(path).text_at("flags.0") == "unchecked_time"
  })
}

test "an interpretation is refused if the account or the table has changed since it was read"
    with scenarios {
  with_server(() => {
    Officials { chair, astronomer } = prepare_evening()
    amina = testified("amina", urdu_account[..2])
    path = testimony_path(chair, "amina")
    basis = chair.get(path).json_at("basis")
    _ = match each(0..3) {
      0 => answer(amina, 3, "6:20")
      1 => astronomer.put(sky_path, sample_table)
      else => interpret(chair, path, 2, "6:20")
    }

    expect send_meanings(chair, path, basis, "[{entry(1, "6:20")}]").text_at("error")
      == "out_of_date"
    expect interpret(chair, path, 1, "6:20").status() == 201
  })
}

test "of two interpretations at once only one is taken, and a ruling never passes for newer"
    with scenarios {
  with_server(() => {
    chair = prepare_evening().chair
    members = [chair, appointed(chair, "qadi", :committee)]
    _ = testified("amina", urdu_account[..1])
    path = testimony_path(chair, "amina")
    basis = chair.get(path).json_at("basis")
    statuses = simulate(only: [], () => tasks.map_index(3, i => {
      if i == 2 { return rule(chair, path, "accepted", 1).status() }
      send_meanings(members[i], path, basis, "[{entry(1, "6:2{i}")}]").status()
    }))

    report = chair.get(path)
    expect statuses[..2].sorted() == [201, 409] and report.int_at("interpretations.size") == 1
    expect ["meaning", "recorded_by"].map(field => report.text_at("interpretations.0.{field}"))
      == if statuses[0] == 201 { ["6:20", "chair"] } else { ["6:21", "qadi"] }
    standing = report.json_at("standing")
    expect (statuses[2] == 409 and standing == `{"verdict":null,"has_changed_since":false}`)
      or (statuses[2] == 201 and standing == `{"verdict":"accepted","has_changed_since":true}`)
  })
}

test "whatever fails, an interpretation is kept whole or not at all, and a retry adds it once"
    with scenarios {
  with_server(() => {
    chair = prepare_evening().chair
    _ = testified("amina", urdu_account[..2])
    path = testimony_path(chair, "amina")
    (basis, both) = (chair.get(path).json_at("basis"), "[{entry(1, "6:20")},{entry(2, "6:20")}]")
    client = chair.with_header("idempotency-key", "key")
    reply = simulate(() => send_meanings(client, path, basis, both))
    kept = chair.get(path).int_at("interpretations.size")
    expect kept == 2 or (kept == 0 and reply.end is not :status(201))
    expect send_meanings(client, path, basis, both).status() == 201
    expect chair.get(path).int_at("interpretations.size") == 2
  })
}

// `slip` is the JSON for that field.
fn retype(witness: TestClient, topic: Str, words: Str, slip: Str = "true") -> Reply {
  witness.post(
    "{interview_path}/corrections",
    "\{\"topic\":\"{topic}\",\"words\":{json.quote(words)},\"slip\":{slip}}",
  )
}

fn next_question(reply: Reply) -> (Int, Text, Text) {
  (
    reply.int_at("next_question.number"),
    reply.text_at("next_question.topic"),
    reply.text_at("next_question.cause"),
  )
}

// Answers each of the open questions in turn.
fn go_on(witness: TestClient, answers: [Str]) {
  for words in answers {
    expect answer(witness, witness.get(interview_path).int_at("next_question.number"), words)
        .status()
      == 201
  }
}

// The numbers of the answers that an interview or a report shows as slips.
fn slips_in(reply: Reply) -> List<Int> {
  List
    .filled_by(reply.int_at("answers.size"), at => at + 1)
    .filter(number => json.decode<Bool>(reply.json_at("answers.{number - 1}.is_slip")))
}

const both_flag_lists: List<Str> = ["flags", "flags_from_own_words"]
const both_skies: List<Str> = ["as_first_given", "as_it_stands"]

test "a retyped time is taken in the slip's place, and the slip is kept and shown" with scenarios {
  with_server(() => {
    chair = prepare_evening().chair
    amina = testified("amina", ["6:02 pm"])
    reply = retype(amina, "time", "6:20 pm")
    expect reply.status() == 201 and next_question(reply) == (3, "direction", "opening")
    go_on(amina, plain_account[1..])
    for _ in 0..2 {
      report = chair.get(testimony_path(chair, "amina"))
      for list in both_flag_lists { expect report.json_at(list) == `["has_slip"]` }
      for version in both_skies { expect report.text_at("{version}.time") == "18:20" }
      expect report.text_at("answers.0.words") == "6:02 pm" and slips_in(report) == [1]
      expect report.json_at("answers.1.is_correction") == "true"
      expect report.int_at("basis.answers") == 5
      expect amina.get(interview_path).json_at("answers") == report.json_at("answers")

      kill()
      start([])
    }
  })
}

test "a correction with slip false is an ordinary one" with scenarios {
  with_server(() => {
    chair = prepare_evening().chair
    amina = testified("amina", ["6:02 pm"])
    expect retype(amina, "time", "6:20 pm", slip: `"yes"`).status() == 400
    expect next_question(retype(amina, "time", "6:20 pm", slip: "false")) == (3, "time", "changed")
    go_on(amina, plain_account)
    report = chair.get(testimony_path(chair, "amina"))
    expect report.json_at("flags") == `["changed_answer"]` and slips_in(report) == []
    expect report.text_at("as_first_given.time") == "18:02"
  })
}

test "a slip that fits a planet isn't flagged for it" with scenarios {
  with_server(() => {
    chair = prepare_evening().chair
    amina = testified("amina", ["6:20 pm", "southwest", "three fists"])
    expect next_question(retype(amina, "height", "three fingers")) == (5, "tilt", "opening")
    go_on(amina, ["like a smile"])
    report = chair.get(testimony_path(chair, "amina"))
    expect report.json_at("flags") == `["has_slip"]`
    for version in both_skies { expect report.int_at("{version}.moon.height.reported") == 6 }
  })
}

test "retyping after a ruling changes neither the verdict nor its flags" with scenarios {
  with_server(() => {
    chair = prepare_evening().chair
    amina = testified("amina", plain_before(:tilt) + ["just a dot"])
    path = testimony_path(chair, "amina")
    expect rule(chair, path, "rejected", 4).status() == 201
    expect retype(amina, "tilt", "like a smile").json_at("next_question") == "null"
    report = chair.get(path)
    expect report.json_at("flags") == `["has_slip"]`
    expect report.json_at("standing") == `{"verdict":"rejected","has_changed_since":true}`
    expect report.json_at("rulings.0.flags") == `["point_of_light"]`
    expect rule(chair, path, "accepted", 5).json_at("flags") == `["has_slip"]`
  })
}

test "only a witness retypes, only their latest answer, and once for each topic" with scenarios {
  with_server(() => {
    Officials { chair, astronomer } = prepare_evening()
    amina = sign_up("amina")
    expect retype(amina, "time", "6:20 pm").status() == 409
    expect chair.get("/testimony").int_at("testimony.size") == 0

    go_on(amina, ["6:20 pm", "east"])
    too_late = retype(amina, "time", "6:25 pm")
    expect too_late.status() == 409 and too_late.text_at("error") == "not_the_latest_answer"
    for official in [appointed(chair, "qadi", :committee), chair, astronomer] {
      expect retype(official, "direction", "west").status() == 403
    }

    expect retype(sign_up("bilal"), "direction", "west").status() == 409
    expect amina.get(interview_path).int_at("answers.size") == 2

    expect retype(amina, "direction", "west").status() == 201
    again = retype(amina, "direction", "west")
    expect again.status() == 409 and again.text_at("error") == "second_slip"
    corrected = correct(amina, "direction", "west")
    expect corrected.status() == 201 and slips_in(corrected) == [2]
  })
}

test "retyped words get the follow-ups that were left for the slip" with scenarios {
  with_server(() => {
    _ = prepare_evening()
    amina = testified("amina", ["6:20 pm", "maghrib ki taraf", "maghrib ki taraf", "wset"])
    expect next_question(retype(amina, "direction", "wets")) == (6, "height", "opening")
    bilal = testified("bilal", ["6:20 pm", "west"])
    expect next_question(retype(bilal, "direction", "wets")) == (4, "direction", "vague")
  })
}

test "a correction can be a slip" with scenarios {
  with_server(() => {
    chair = prepare_evening().chair
    amina = testified("amina", plain_account)
    expect correct(amina, "direction", "east").status() == 201
    expect retype(amina, "direction", "west").json_at("next_question") == "null"
    report = chair.get(testimony_path(chair, "amina"))
    expect slips_in(report) == [5] and report.json_at("flags") == `["has_slip"]`
  })
}

test "a slip's meaning is passed over, whether it's recorded before or after the retyping"
    with scenarios {
  with_server(() => {
    chair = prepare_evening().chair
    amina = testified("amina", ["6:20 pm", "southwets"])
    (path, is_before) = (testimony_path(chair, "amina"), each(true, false))
    if is_before {
      expect interpret(chair, path, 2, "southwest").status() == 201
    }

    expect retype(amina, "direction", "west").status() == 201
    if not is_before {
      expect interpret(chair, path, 2, "southwest").status() == 201
    }

    go_on(amina, plain_account[2..])
    report = chair.get(path)
    expect report.json_at("flags") == `["interpreted","has_slip"]`
    expect report.json_at("flags_from_own_words") == `["has_slip"]`
    for version in both_skies {
      expect report.int_at("{version}.moon.direction.reported") == 270
    }
  })
}

test "a sighting after moonset can't be retyped away" with scenarios {
  with_server(() => {
    chair = prepare_evening().chair
    amina = testified("amina", ["7:20 pm"])
    expect next_question(retype(amina, "time", "6:20 pm")) == (3, "direction", "opening")
    go_on(amina, plain_account[1..])
    report = chair.get(testimony_path(chair, "amina"))
    for list in both_flag_lists {
      expect report.json_at(list) == `["after_moonset","has_slip"]`
    }

    expect report.json_at("answers_after_moonset") == "[1]"
    expect report.text_at("as_first_given.time") == "18:20"
  })
}

test "of two retypings and the next answer at once, only one is taken" with scenarios {
  with_server(() => {
    _ = prepare_evening()
    (amina, words) = (testified("amina", ["6:02 pm"]), ["6:20 pm", "6:21 pm", "west"])
    statuses = simulate(only: [], () => tasks.map_index(3, i => {
      reply = if i < 2 { retype(amina, "time", words[i]) } else { answer(amina, 2, words[i]) }
      reply.status()
    }))

    expect statuses.sorted() == [201, 409, 409]
    kept = amina.get(interview_path)
    expect kept.int_at("answers.size") == 2
    expect words.find(kept.text_at("answers.1.words")) == statuses.find(201)
    expect slips_in(kept) == if statuses[2] == 201 { [] } else { [1] }
  })
}

// `two_worlds` runs each of these twice, and fails if a witness is sent anything different.
test "a witness can't tell what the table says" with scenarios {
  set_time_limit(10m)
  two_worlds.run(with_server, worlds => {
    astronomer = prepare_evening().astronomer
    amina = testified("amina", ["6:20"])
    _ = worlds.secretly(
      owner: astronomer,
      outsiders: [amina, anonymous()],
      () => astronomer.put(sky_path, sample_table.replace("18:50", "18:05").replace("270", "90")),
    )

    _ = correct(amina, "time", "20 minutes after sunset")
    for at, words in ["west", "low", "a fist", "a smile"] { _ = answer(amina, at + 3, words) }
    _ = retype(amina, "tilt", "a dot")
  })
}

test "a witness can't tell that another has testified" with scenarios {
  set_time_limit(10m)
  two_worlds.run(with_server, worlds => {
    astronomer = prepare_evening().astronomer
    (amina, bilal) = (sign_up("amina"), sign_up("bilal"))
    _ = worlds.secretly(
      owner: bilal,
      outsiders: [amina, astronomer, anonymous()],
      () => answer(bilal, 1, "7:30"),
    )
    _ = answer(amina, 1, "6:20")
  })
}

test "a witness can't tell how the committee has ruled" with scenarios {
  set_time_limit(10m)
  two_worlds.run(with_server, worlds => {
    chair = prepare_evening().chair
    amina = testified("amina", ["6:55"])
    path = testimony_path(chair, "amina")
    _ = worlds.secretly(owner: chair, outsiders: [amina], () => rule(chair, path, "rejected", 1))
    _ = correct(amina, "time", "6:20")
    _ = send_meanings(amina, path, `{"answers":2,"sky_revision":1}`, "[{entry(1, "6:20")}]")
  })
}

test "a witness can't tell that an answer was interpreted" with scenarios {
  set_time_limit(10m)
  two_worlds.run(with_server, worlds => {
    Officials { chair, astronomer } = prepare_evening()
    amina = testified("amina", urdu_account[..1])
    path = testimony_path(chair, "amina")
    _ = worlds.secretly(
      owner: chair,
      outsiders: [amina, astronomer],
      () => interpret(chair, path, 1, "7:15 pm"),
    )

    _ = answer(amina, 2, "6:20")
    for outsider in [amina, astronomer] {
      _ = send_meanings(outsider, path, `{"answers":2,"sky_revision":1}`, "[{entry(1, none)}]")
      _ = rule(outsider, path, "accepted", 2)
    }
  })
}

fn with_evening(scenario: fn()) {
  with_server(() => {
    _ = prepare_evening()
    scenario()
  })
}

// One witness, whose testimony has been through every route. The next two tests find the routes by
// themselves, including any that are added later.
fn set_up_witness(name: Str) -> Customer {
  (chair, astronomer) = (log_in("chair"), log_in("falak"))
  password =
    json.object().put("old_password", "{name} password").put("new_password", "{name} password")
  _ = testified(name, ["6:20, says {name}", "6:20", "west", "a fist", "5"])
    .post("/password", password.finish())
  (witness, spare) = (log_in(name), log_in(name))
  _ = correct(witness, "time", "6:25, says {name}")
  _ = rule(chair, testimony_path(chair, name), "rejected", 6)
  _ = interpret(chair, testimony_path(chair, name), 1, "6:20")
  _ = rule(chair, testimony_path(chair, name), "accepted", 6, interpretations: 1)
  _ = chair.post("/decisions/2027-02-28", `{"outcome":"sighted","reason":"Two witnesses"}`)
  Customer {
    people: [witness],
    staff: [chair, astronomer],
    staff_only: ["/staff/*", "PUT /sites/*", "/sky/*", "/testimony/*", "/decisions/*"],
    refused: [(astronomer, "/* except /sites/* /sky/* /join /login /logout /password /healthz")],
    leavers: [(spare, spare.new_request("POST", "/logout", ""))],
  }
}

test "each route keeps witnesses apart" with scenarios {
  set_time_limit(5m)
  access_test.run(with_evening, set_up_witness, [:shared("GET /sites")])
}

test "no sequence of requests breaks a rule" (seed: request_search.Seed) with scenarios {
  set_time_limit(5m)
  request_search.run(with_evening, seed, set_up_witness)
}
