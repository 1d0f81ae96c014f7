// The committee reads the accounts.
import server/scenarios
import ../samples { plain_account, sample_table }
import ./steps {
  Officials, correct, log_in, prepare_evening, sign_up, testified, testimony_path, with_server,
}

test "the committee gets each account beside the sky, the planets and the other witnesses"
    with scenarios {
  with_server(() => {
    Officials { chair, astronomer } = prepare_evening()
    amina = testified("amina", plain_account)
    _ = testified("bilal", ["6:25", "southwest", "three fists", "a dot"])

    report = chair.get(testimony_path(chair, "amina"))
    expect report.json_at("flags") == "[]" and report.text_at("answers.2.words") == "three fingers"
    expect report.json_at("as_it_stands.moon.position")
      == `{"time":"18:20","azimuth":262.00,"altitude":6.00,"tilt":152.00}`
    expect report.json_at("agreement.closest.0.agree_on") == `["time"]`

    other = chair.get(testimony_path(chair, "bilal"))
    expect other.json_at("flags") == `["possible_planet","point_of_light"]`
    expect other.json_at("as_it_stands.planets.0.is_possible_confusion") == "true"

    for client in [amina, astronomer] {
      for path in ["/testimony", testimony_path(chair, "amina")] {
        expect client.get(path).status() == 403
      }
    }
  })
}

test "a sighting after moonset is flagged once there's a table, and after it's corrected"
    with scenarios {
  with_server(() => {
    Officials { chair, astronomer } = prepare_evening()
    expect astronomer.put("/sites/bay", `{"name":"Three Anchor Bay"}`).status() == 201
    amina = sign_up("amina")
    expect amina.post("/interviews/2027-02-28/bay/answers", `{"question":1,"words":"7pm"}`).status()
      == 201
    expect chair.get("/testimony").json_at("testimony.0.flags") == `["no_table","incomplete"]`

    expect astronomer.put("/sky/2027-02-28/bay", sample_table).status() == 201
    expect amina.post("/interviews/2027-02-28/bay/corrections", `{"topic":"time","words":"6:20"}`)
        .status()
      == 201
    listed = chair.get("/testimony")
    expect listed.text_at("testimony.0.flags.0") == "after_moonset"
    expect listed.json_at("testimony.0.answers_after_moonset") == "[1]"
    expect listed.text_at("testimony.0.as_first_given.time") == "19:00"
    expect listed.text_at("testimony.0.as_it_stands.time") == "18:20"

    expect astronomer.put("/sky/2027-02-28/bay", sample_table.replace("18:50", "18:15")).status()
      == 200
    expect chair.get("/testimony").json_at("testimony.0.answers_after_moonset") == "[1,2]"
  })
}

test "each account is set beside the latest table of its own site and date" with scenarios {
  with_server(() => {
    Officials { chair, astronomer } = prepare_evening()
    expect astronomer.put("/sites/hill-top", `{"name":"Hill Top"}`).status() == 201
    evenings = [
      ("2027-03-01/hill-top", "18:41", "[]"),
      ("2027-03-01/hill", "18:39", "[1]"),
      ("2027-02-28/hill-top", "18:38", "[1]"),
      ("2027-02-28/hill", "18:42", "[]"),
    ]

    amina = sign_up("amina")
    for (evening, moonset, _) in evenings {
      _ = amina.post("/interviews/{evening}/answers", `{"question":1,"words":"6:40"}`)
      for revised in ["17:00", "20:00", moonset] {
        _ = astronomer.put("/sky/{evening}", sample_table.replace("18:50", revised))
      }
    }

    listed = chair.get("/testimony")
    for at, (evening, moonset, late) in evenings {
      report = chair.get("/testimony/{listed.text_at("testimony.{at}.id")}")
      expect report.body == listed.json_at("testimony.{at}")
      expect "{report.text_at("date")}/{report.text_at("site")}" == evening
      expect report.text_at("moonset") == moonset
        and report.json_at("answers_after_moonset") == late
      expect report.int_at("agreement.other_witnesses") == 0
    }
  })
}

test "testimony comes in pages, and each account is compared within its own evening"
    with scenarios {
  with_server(() => {
    chair = prepare_evening().chair
    for name in ["amina", "bilal", "dawud"] { _ = testified(name, ["7pm"]) }
    expect log_in("amina")
        .post("/interviews/2027-03-01/hill/answers", `{"question":1,"words":"7pm"}`)
        .status()
      == 201

    first = chair.get("/testimony?limit=2")
    expect [0, 1].map(i => first.text_at("testimony.{i}.flags.0")) == ["no_table", "after_moonset"]
    expect [0, 1].map(i => first.int_at("testimony.{i}.agreement.other_witnesses")) == [0, 2]
    second = chair.get("/testimony?limit=2&from={first.text_at("next")}")
    expect second.int_at("testimony.size") == 2 and second.json_at("next") == "null"
    expect chair.get("/testimony?date=2027-02-28").int_at("testimony.size") == 3
  })
}

test "a page has from 1 to 100 accounts" with scenarios {
  with_server(() => {
    chair = prepare_evening().chair
    expect [0, 1, 100, 101].map(limit => chair.get("/testimony?limit={limit}").status())
      == [400, 200, 200, 400]
  })
}

test "a page of long interviews ends early, and the next has the rest" with scenarios {
  set_time_limit(120s)
  with_server(() => {
    (chair, words) = (prepare_evening().chair, "x".repeat(1_000))
    for number in 1..=24 {
      witness = testified("witness{number}", plain_account)
      for topic in ["time", "direction", "height", "tilt"] {
        for _ in 0..10 { expect correct(witness, topic, words).status() == 201 }
      }
    }

    first = chair.get("/testimony?limit=100")
    expect first.int_at("testimony.size") < 24
    second = chair.get("/testimony?limit=100&from={first.text_at("next")}")
    expect first.int_at("testimony.size") + second.int_at("testimony.size") == 24
  })
}
