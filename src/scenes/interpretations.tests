// The committee records what unclear answers meant.
import tasks
import server/scenarios { kill, start }
import ../samples { plain_account, plain_before, sample_table, urdu_account }
import ./steps {
  Officials, answer, appointed, correct, entry, interpret, interview_path, prepare_evening, rule,
  send_meanings, sky_path, testified, testimony_path, with_server,
}

test "an account in Urdu is set beside the sky and the others, once it's interpreted"
    with scenarios {
  with_server(() => {
    chair = prepare_evening().chair
    (amina, _) = (testified("amina", urdu_account), testified("bilal", plain_account))
    (path, other) = (testimony_path(chair, "amina"), testimony_path(chair, "bilal"))
    (before, own_view) = (chair.get(path), amina.get(interview_path).body)
    meant = ["20 minutes after sunset"] + plain_account[1..]
    entries = List.filled_by(12, at => entry(at + 1, meant[at / 3])).join(",")
    reply = send_meanings(chair, path, before.json_at("basis"), "[{entries}]")
    expect reply.json_at("flags") == `["interpreted"]`
    expect reply.json_at("flags_from_own_words") == `["unchecked_time"]`
    expect reply.int_at("basis.interpretations") == 12
    for version in ["as_first_given", "as_it_stands"] {
      expect reply.text_at("{version}.time") == "18:20"
      expect reply.json_at("{version}.moon.position.altitude") == "6.00"
    }

    expect reply.json_at("answers") == before.json_at("answers")
    for at in 0..12 {
      expect reply.text_at("answers.{at}.clarity") == "vague"
      expect reply.json_at("answers.{at}.understood_as") == "null"
    }

    for _ in 0..2 {
      expect chair.get(path).body == reply.body and amina.get(interview_path).body == own_view
      expect chair.get("/testimony").body.contains(reply.body)
      expect chair.get(other).json_at("flags") == "[]"
      for report in [reply, chair.get(other)] {
        expect [0, 1, 2, 3].all(at => report.int_at("agreement.topics.{at}.agree") == 1)
      }

      kill()
      start([])
    }
  })
}

test "a meaning covers one answer, and is set against the latest table" with scenarios {
  with_server(() => {
    Officials { chair, astronomer } = prepare_evening()
    _ = testified("amina", urdu_account)
    path = testimony_path(chair, "amina")
    report = interpret(chair, path, 1, "20 minutes after sunset")
    expect report.text_at("as_first_given.time") == "18:20"
    expect report.json_at("as_it_stands") == "null"
    expect report.json_at("flags") == `["unchecked_time","possible_planet","interpreted"]`

    later_sunset = sample_table.replace(`"sunset": "18:00"`, `"sunset": "18:35"`)
    expect astronomer.put(sky_path, later_sunset).status() == 200
    late = chair.get(path)
    expect late.text_at("flags.0") == "after_moonset"
    expect late.json_at("answers_after_moonset") == "[1]"
    expect late.json_at("flags_from_own_words") == `["unchecked_time"]`
  })
}

test "a bright side that points at the moon's tilt fits it, from a witness or a member"
    with scenarios {
  with_server(() => {
    chair = prepare_evening().chair
    _ = testified("amina", plain_before(:tilt) + ["the bright edge points to 5 o'clock"])
    own = chair.get(testimony_path(chair, "amina"))
    expect ["reported", "off_by", "is_within_margin"].map(
      field => own.json_at("as_it_stands.moon.tilt.{field}")
    ) == ["150", "2.00", "true"]

    _ = testified("bilal", plain_before(:tilt) + ["kashti ki tarah"])
    report = interpret(chair, testimony_path(chair, "bilal"), 4, "bright side points down")
    expect report.int_at("as_it_stands.moon.tilt.reported") == 180
  })
}

test "a meaning can take a flag away, and doesn't cover a later correction" with scenarios {
  with_server(() => {
    chair = prepare_evening().chair
    amina = testified("amina", plain_account[..1] + urdu_account[3..9] + plain_account[3..])
    path = testimony_path(chair, "amina")
    expect chair.get(path).json_at("flags") == `["possible_planet"]`
    _ = interpret(chair, path, 4, "west")
    report = interpret(chair, path, 7, "three fingers")
    expect report.json_at("flags") == `["interpreted"]`
    expect report.json_at("flags_from_own_words") == `["possible_planet"]`

    expect correct(amina, "direction", "maghrib ki taraf").status() == 201
    corrected = chair.get(path)
    expect corrected.json_at("as_it_stands.moon.direction") == "null"
    expect corrected.int_at("as_first_given.moon.direction.reported") == 270

    _ = testified("bilal", ["6:20 pm", "west, at seven fifteen"] + plain_account[1..])
    expect interpret(chair, testimony_path(chair, "bilal"), 2, "west").json_at("flags")
      == `["interpreted"]`
  })
}

test "a replaced or withdrawn meaning stays in the list, and counts for nothing" with scenarios {
  with_server(() => {
    chair = prepare_evening().chair
    amina = testified("amina", ["an hour and a quarter after sunset"] + plain_account)
    path = testimony_path(chair, "amina")
    late = interpret(chair, path, 1, "75 minutes after sunset")
    expect late.json_at("flags")
      == `["after_moonset","outside_table","changed_answer","interpreted"]`
    expect late.json_at("answers_after_moonset") == "[1]"
    expect amina.get(interview_path).json_at("next_question") == "null"

    replaced = interpret(chair, path, 1, "20 minutes after sunset")
    expect replaced.json_at("flags") == `["interpreted"]`
    expect replaced.json_at("answers_after_moonset") == "[]"

    withdrawn = interpret(chair, path, 1, none)
    expect withdrawn.json_at("flags") == `["unchecked_time"]`
    expect withdrawn.int_at("interpretations.size") == 3
    expect withdrawn.json_at("interpretations.0") == late.json_at("interpretations.0")
    expect withdrawn.json_at("interpretations.2.meaning") == "null"
    expect withdrawn.json_at("interpretations.2.understood_as") == "null"
    expect interpret(chair, path, 1, none).status() == 409
  })
}

test "an answer whose own words are late stays late through all ten of its meanings"
    with scenarios {
  with_server(() => {
    chair = prepare_evening().chair
    _ = testified("amina", ["7:10 pm, from the roof"] + plain_account)
    path = testimony_path(chair, "amina")
    for _ in 0..10 {
      report = interpret(chair, path, 1, "6:20 pm")
      expect report.json_at("flags") == `["after_moonset","interpreted"]`
      expect report.json_at("answers_after_moonset") == "[1]"
    }

    eleventh = interpret(chair, path, 1, "6:20 pm")
    expect eleventh.status() == 409 and eleventh.text_at("error") == "too_many_meanings"
    expect interpret(chair, path, 1, none).status() == 201
  })
}

test "an interpretation changes neither a verdict nor the flags that it was given with"
    with scenarios {
  with_server(() => {
    chair = prepare_evening().chair
    _ = testified("amina", urdu_account)
    path = testimony_path(chair, "amina")
    expect rule(chair, path, "accepted", 12).status() == 201
    before = chair.get(path)
    expect before.json_at("standing") == `{"verdict":"accepted","has_changed_since":false}`
    expect before.json_at("interpretations") == "[]"

    report = interpret(chair, path, 1, "20 minutes after sunset")
    expect report.json_at("standing") == `{"verdict":"accepted","has_changed_since":true}`
    expect report.json_at("rulings.0.flags") == `["unchecked_time"]`

    expect rule(chair, path, "accepted", 12).status() == 409
    expect send_meanings(chair, path, before.json_at("basis"), "[{entry(2, "6:20")}]").status()
      == 409
    ruling = rule(chair, path, "accepted", 12, interpretations: 1)
    expect ruling.json_at("flags") == report.json_at("flags") and ruling.contains("interpreted")
    expect chair.get(path).json_at("standing.has_changed_since") == "false"
  })
}

test "a witness's questions go on from their own words" with scenarios {
  with_server(() => {
    chair = prepare_evening().chair
    amina = testified("amina", urdu_account[..1])
    path = testimony_path(chair, "amina")
    expect interpret(chair, path, 1, "20 minutes after sunset").json_at("flags")
      == `["possible_planet","incomplete","interpreted"]`

    next = amina.get(interview_path)
    expect ["number", "topic", "cause"].map(field => next.json_at("next_question.{field}"))
      == ["2", `"time"`, `"vague"`]
    expect answer(amina, 2, urdu_account[0]).status() == 201
    expect chair.get(path).text_at("flags.0") == "unchecked_time"
  })
}

// ---- Refusals, races and failures

test "a request to interpret is recorded whole or not at all, and only from the committee"
    with scenarios {
  with_server(() => {
    Officials { chair, astronomer } = prepare_evening()
    qadi = appointed(chair, "qadi", :committee)
    amina = testified("amina", [
      "6:20 pm",
      "I don't know",
      "not sure, quite low",
      "I don't know",
      "like a smile",
    ])
    path = testimony_path(chair, "amina")
    (before, sound) = (qadi.get(path), entry(3, "two fingers"))
    basis = before.json_at("basis")
    for (entries, status, code) in [
      (entry(1, "6:20 pm"), 409, "speaks_for_itself"),
      (entry(2, "west"), 409, "speaks_for_itself"),
      (entry(4, "two fingers"), 409, "speaks_for_itself"),
      (entry(3, "quite low"), 400, "unclear_meaning"),
      (entry(3, "west"), 400, "unclear_meaning"),
      (entry(3, "I don't know"), 400, "unclear_meaning"),
      (entry(3, none), 409, "nothing_to_withdraw"),
      ("{sound},{entry(99, "two fingers")}", 400, "no_such_answer"),
      ("{sound},{entry(4, "two fingers")}", 409, "speaks_for_itself"),
      ("{sound},{sound}", 400, "repeated_answer"),
      (`{"answer":3}`, 400, "missing_meaning"),
      ("", 400, "no_interpretations"),
    ] {
      reply = send_meanings(qadi, path, basis, "[{entries}]")
      expect (entries, reply.status(), reply.text_at("error")) == (entries, status, code)
    }

    expect interpret(qadi, path, 3, " ").status() == 400
    expect send_meanings(qadi, "/testimony/2027-02-28.hill.nobody", basis, "[{sound}]").status()
      == 404
    for client in [amina, astronomer] {
      expect send_meanings(client, path, basis, "[{sound}]").status() == 403
    }

    expect qadi.get(path).body == before.body
    reply = send_meanings(qadi, path, basis, "[{sound}]")
    expect reply.status() == 201 and reply.body == chair.get(path).body
    expect ["meaning", "understood_as", "recorded_by"].map(
      field => reply.text_at("interpretations.0.{field}")
    ) == ["two fingers", "4° above the horizon", "qadi"]
  })
}

test "a request with several faults is refused for the first that's checked" with scenarios {
  with_server(() => {
    Officials { chair, astronomer } = prepare_evening()
    _ = testified("amina", ["dusk", "6:20 pm"])
    path = testimony_path(chair, "amina")
    stale = chair.get(path).json_at("basis")
    expect astronomer.put(sky_path, sample_table).status() == 200
    current = chair.get(path).json_at("basis")
    (needless, unclear) = (entry(2, "6:20 pm"), entry(1, "dusk"))
    for (basis, entries, status, code) in [
      (stale, "{needless},{entry(99, "6:20 pm")}", 400, "no_such_answer"),
      (stale, "{needless},{unclear}", 409, "speaks_for_itself"),
      (stale, "{unclear},{needless}", 400, "unclear_meaning"),
      (stale, entry(1, none), 409, "out_of_date"),
      (current, entry(1, none), 409, "nothing_to_withdraw"),
    ] {
      reply = send_meanings(chair, path, basis, "[{entries}]")
      expect (entries, reply.status(), reply.text_at("error")) == (entries, status, code)
    }
  })
}

test "an interpretation is refused if the account or the table has changed since it was read"
    with scenarios {
  with_server(() => {
    Officials { chair, astronomer } = prepare_evening()
    amina = testified("amina", urdu_account[..2])
    path = testimony_path(chair, "amina")
    basis = chair.get(path).json_at("basis")
    _ = match each(0..3) {
      0 => answer(amina, 3, "6:20")
      1 => astronomer.put(sky_path, sample_table)
      else => interpret(chair, path, 2, "6:20")
    }

    expect send_meanings(chair, path, basis, "[{entry(1, "6:20")}]").text_at("error")
      == "out_of_date"
    expect interpret(chair, path, 1, "6:20").status() == 201
  })
}

test "of two interpretations at once only one is taken, and a ruling never passes for newer"
    with scenarios {
  with_server(() => {
    chair = prepare_evening().chair
    members = [chair, appointed(chair, "qadi", :committee)]
    _ = testified("amina", urdu_account[..1])
    path = testimony_path(chair, "amina")
    basis = chair.get(path).json_at("basis")
    statuses = simulate(only: [], () => tasks.map_index(3, i => {
      if i == 2 { return rule(chair, path, "accepted", 1).status() }
      send_meanings(members[i], path, basis, "[{entry(1, "6:2{i}")}]").status()
    }))

    report = chair.get(path)
    expect statuses[..2].sorted() == [201, 409] and report.int_at("interpretations.size") == 1
    expect ["meaning", "recorded_by"].map(field => report.text_at("interpretations.0.{field}"))
      == if statuses[0] == 201 { ["6:20", "chair"] } else { ["6:21", "qadi"] }
    standing = report.json_at("standing")
    expect (statuses[2] == 409 and standing == `{"verdict":null,"has_changed_since":false}`)
      or (statuses[2] == 201 and standing == `{"verdict":"accepted","has_changed_since":true}`)
  })
}

test "whatever fails, an interpretation is kept whole or not at all, and a retry adds it once"
    with scenarios {
  with_server(() => {
    chair = prepare_evening().chair
    _ = testified("amina", urdu_account[..2])
    path = testimony_path(chair, "amina")
    (basis, both) = (chair.get(path).json_at("basis"), "[{entry(1, "6:20")},{entry(2, "6:20")}]")
    client = chair.with_header("idempotency-key", "key")
    reply = simulate(() => send_meanings(client, path, basis, both))
    kept = chair.get(path).int_at("interpretations.size")
    expect kept == 2 or (kept == 0 and reply.end is not :status(201))
    expect send_meanings(client, path, basis, both).status() == 201
    expect chair.get(path).int_at("interpretations.size") == 2
  })
}
