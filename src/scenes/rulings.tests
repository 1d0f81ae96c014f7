// The committee rules on an account, and decides on an evening.
import json
import tasks
import server/scenarios
import ../samples { sample_table }
import ./steps {
  Officials, appointed, correct, prepare_evening, rule, sign_up, sky_path, testified,
  testimony_path, with_server,
}

test "only the committee accepts or rejects testimony, and a flag does neither" with scenarios {
  with_server(() => {
    Officials { chair, astronomer } = prepare_evening()
    (qadi, amina) = (appointed(chair, "qadi", :committee), testified("amina", ["6:55", "west"]))
    path = testimony_path(chair, "amina")
    for client in [amina, astronomer] { expect rule(client, path, "accepted", 2).status() == 403 }
    expect qadi.get(path).json_at("standing.verdict") == "null"

    expect rule(qadi, path, "accepted", 2).text_at("flags.0") == "after_moonset"
    accepted = chair.get(path)
    expect accepted.text_at("standing.verdict") == "accepted"
    expect accepted.text_at("flags.0") == "after_moonset"

    expect rule(chair, path, "rejected", 2).status() == 201
    rejected = qadi.get("/testimony")
    expect rejected.text_at("testimony.0.standing.verdict") == "rejected"
    expect [0, 1].map(i => rejected.text_at("testimony.0.rulings.{i}.recorded_by"))
      == ["qadi", "chair"]
    expect rule(chair, "/testimony/2027-02-28.hill.nobody", "accepted", 2).status() == 404
  })
}

test "a ruling is refused if the table has changed since it was read" with scenarios {
  with_server(() => {
    Officials { chair, astronomer } = prepare_evening()
    _ = testified("amina", ["6:45"])
    path = testimony_path(chair, "amina")
    expect astronomer.put(sky_path, sample_table.replace("18:50", "18:40")).status() == 200
    expect rule(chair, path, "accepted", 1).text_at("error") == "out_of_date"
    expect rule(chair, path, "accepted", 1, sky_revision: 2).status() == 201
    expect chair.get(path).json_at("standing.has_changed_since") == "false"
  })
}

test "a fuller table takes unchecked_planet from the report, and not from a ruling" with scenarios {
  with_server(() => {
    Officials { chair, astronomer } = prepare_evening()
    cut_short = sample_table.replace(
      `"21:00", "azimuth": 243, "altitude": -2`,
      `"18:15", "azimuth": 227, "altitude": 31`,
    )
    expect astronomer.put(sky_path, cut_short).status() == 200
    _ = testified("amina", ["6:20 pm", "southwest", "three fists", "like a smile"])
    path = testimony_path(chair, "amina")
    expect chair.get(path).json_at("as_it_stands.planets.0.fit") == "null"
    expect rule(chair, path, "rejected", 4, sky_revision: 2).status() == 201

    expect astronomer.put(sky_path, sample_table).status() == 200
    report = chair.get(path)
    expect report.json_at("flags") == `["possible_planet"]`
    expect report.json_at("rulings.0.flags") == `["unchecked_planet"]`
  })
}

test "a correction that crosses with a ruling is never passed off as ruled on" with scenarios {
  with_server(() => {
    chair = prepare_evening().chair
    amina = testified("amina", ["6:20"])
    path = testimony_path(chair, "amina")
    statuses = simulate(only: [], () => tasks.map_index(2, i => {
      reply = if i == 0 { correct(amina, "time", "7pm") } else { rule(chair, path, "accepted", 1) }
      reply.status()
    }))

    standing = chair.get(path).json_at("standing")
    expect (statuses == [201, 409] and standing == `{"verdict":null,"has_changed_since":false}`)
      or (statuses == [201, 201] and standing == `{"verdict":"accepted","has_changed_since":true}`)
  })
}

test "only the committee decides on an evening, and its earlier decisions are kept" with scenarios {
  with_server(() => {
    Officials { chair, astronomer } = prepare_evening()
    (path, body) = ("/decisions/2027-02-28", `{"outcome":"sighted","reason":"Two witnesses"}`)
    for client in [sign_up("amina"), astronomer] {
      expect client.post(path, body).status() == 403 and client.get(path).status() == 403
    }

    expect chair.get(path).json_at("outcome") == "null"
    expect chair.post(path, `{"outcome":"not_sighted","reason":"Cloud"}`).status() == 201
    expect chair.post(path, body).status() == 201
    decided = chair.get(path)
    expect decided.text_at("outcome") == "sighted"
      and decided.text_at("decisions.0.reason") == "Cloud"
  })
}

test "a ruling or a decision has a reason of 1 to 4,000 bytes" with scenarios {
  with_server(() => {
    chair = prepare_evening().chair
    _ = testified("amina", ["6:20"])
    path = testimony_path(chair, "amina")
    for (size, status) in [(0, 400), (1, 201), (4_000, 201), (4_001, 400)] {
      reason = "x".repeat(size)
      basis = json.object().put("answers", 1).put("sky_revision", 1)
      ruling = json.object().put("verdict", "accepted").put("reason", reason).object("basis", basis)
      decision = json.object().put("outcome", "sighted").put("reason", reason)
      expect chair.post("{path}/rulings", ruling.finish()).status() == status
      expect chair.post("/decisions/2027-02-28", decision.finish()).status() == status
    }
  })
}
