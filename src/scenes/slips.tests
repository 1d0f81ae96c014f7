// A witness retypes an answer.
import json
import tasks
import server/scenarios { Reply, kill, start }
import ../samples { plain_account, plain_before }
import ./steps {
  Officials, answer, appointed, correct, go_on, interpret, interview_path, prepare_evening, retype,
  rule, sign_up, testified, testimony_path, with_server,
}

fn next_question(reply: Reply) -> (Int, Text, Text) {
  (
    reply.int_at("next_question.number"),
    reply.text_at("next_question.topic"),
    reply.text_at("next_question.cause"),
  )
}

// The numbers of the answers that an interview or a report shows as slips.
fn slips_in(reply: Reply) -> List<Int> {
  List
    .filled_by(reply.int_at("answers.size"), at => at + 1)
    .filter(number => json.decode<Bool>(reply.json_at("answers.{number - 1}.is_slip")))
}

const both_flag_lists: List<Str> = ["flags", "flags_from_own_words"]
const both_skies: List<Str> = ["as_first_given", "as_it_stands"]

test "a retyped time is taken in the slip's place, and the slip is kept and shown" with scenarios {
  with_server(() => {
    chair = prepare_evening().chair
    amina = testified("amina", ["6:02 pm"])
    reply = retype(amina, "time", "6:20 pm")
    expect reply.status() == 201 and next_question(reply) == (3, "direction", "opening")
    go_on(amina, plain_account[1..])
    for _ in 0..2 {
      report = chair.get(testimony_path(chair, "amina"))
      for list in both_flag_lists { expect report.json_at(list) == `["has_slip"]` }
      for version in both_skies { expect report.text_at("{version}.time") == "18:20" }
      expect report.text_at("answers.0.words") == "6:02 pm" and slips_in(report) == [1]
      expect report.json_at("answers.1.is_correction") == "true"
      expect report.int_at("basis.answers") == 5
      expect amina.get(interview_path).json_at("answers") == report.json_at("answers")

      kill()
      start([])
    }
  })
}

test "a correction with slip false is an ordinary one" with scenarios {
  with_server(() => {
    chair = prepare_evening().chair
    amina = testified("amina", ["6:02 pm"])
    expect retype(amina, "time", "6:20 pm", slip: `"yes"`).status() == 400
    expect next_question(retype(amina, "time", "6:20 pm", slip: "false")) == (3, "time", "changed")
    go_on(amina, plain_account)
    report = chair.get(testimony_path(chair, "amina"))
    expect report.json_at("flags") == `["changed_answer"]` and slips_in(report) == []
    expect report.text_at("as_first_given.time") == "18:02"
  })
}

test "a correction can be a slip" with scenarios {
  with_server(() => {
    chair = prepare_evening().chair
    amina = testified("amina", plain_account)
    expect correct(amina, "direction", "east").status() == 201
    expect retype(amina, "direction", "west").json_at("next_question") == "null"
    report = chair.get(testimony_path(chair, "amina"))
    expect slips_in(report) == [5] and report.json_at("flags") == `["has_slip"]`
  })
}

test "retyped words get the follow-ups that were left for the slip" with scenarios {
  with_server(() => {
    _ = prepare_evening()
    amina = testified("amina", ["6:20 pm", "maghrib ki taraf", "maghrib ki taraf", "wset"])
    expect next_question(retype(amina, "direction", "wets")) == (6, "height", "opening")
    bilal = testified("bilal", ["6:20 pm", "west"])
    expect next_question(retype(bilal, "direction", "wets")) == (4, "direction", "vague")
  })
}

test "only a witness retypes, only their latest answer, and once for each topic" with scenarios {
  with_server(() => {
    Officials { chair, astronomer } = prepare_evening()
    amina = sign_up("amina")
    expect retype(amina, "time", "6:20 pm").status() == 409
    expect chair.get("/testimony").int_at("testimony.size") == 0

    go_on(amina, ["6:20 pm", "east"])
    too_late = retype(amina, "time", "6:25 pm")
    expect too_late.status() == 409 and too_late.text_at("error") == "not_the_latest_answer"
    for official in [appointed(chair, "qadi", :committee), chair, astronomer] {
      expect retype(official, "direction", "west").status() == 403
    }

    expect retype(sign_up("bilal"), "direction", "west").status() == 409
    expect amina.get(interview_path).int_at("answers.size") == 2

    expect retype(amina, "direction", "west").status() == 201
    again = retype(amina, "direction", "west")
    expect again.status() == 409 and again.text_at("error") == "second_slip"
    corrected = correct(amina, "direction", "west")
    expect corrected.status() == 201 and slips_in(corrected) == [2]
  })
}

test "a slip that fits a planet isn't flagged for it" with scenarios {
  with_server(() => {
    chair = prepare_evening().chair
    amina = testified("amina", ["6:20 pm", "southwest", "three fists"])
    expect next_question(retype(amina, "height", "three fingers")) == (5, "tilt", "opening")
    go_on(amina, ["like a smile"])
    report = chair.get(testimony_path(chair, "amina"))
    expect report.json_at("flags") == `["has_slip"]`
    for version in both_skies { expect report.int_at("{version}.moon.height.reported") == 6 }
  })
}

test "a sighting after moonset can't be retyped away" with scenarios {
  with_server(() => {
    chair = prepare_evening().chair
    amina = testified("amina", ["7:20 pm"])
    expect next_question(retype(amina, "time", "6:20 pm")) == (3, "direction", "opening")
    go_on(amina, plain_account[1..])
    report = chair.get(testimony_path(chair, "amina"))
    for list in both_flag_lists {
      expect report.json_at(list) == `["after_moonset","has_slip"]`
    }

    expect report.json_at("answers_after_moonset") == "[1]"
    expect report.text_at("as_first_given.time") == "18:20"
  })
}

test "a slip's meaning is passed over, whether it's recorded before or after the retyping"
    with scenarios {
  with_server(() => {
    chair = prepare_evening().chair
    amina = testified("amina", ["6:20 pm", "southwets"])
    (path, is_before) = (testimony_path(chair, "amina"), each(true, false))
    if is_before {
      expect interpret(chair, path, 2, "southwest").status() == 201
    }

    expect retype(amina, "direction", "west").status() == 201
    if not is_before {
      expect interpret(chair, path, 2, "southwest").status() == 201
    }

    go_on(amina, plain_account[2..])
    report = chair.get(path)
    expect report.json_at("flags") == `["interpreted","has_slip"]`
    expect report.json_at("flags_from_own_words") == `["has_slip"]`
    for version in both_skies {
      expect report.int_at("{version}.moon.direction.reported") == 270
    }
  })
}

test "retyping after a ruling changes neither the verdict nor its flags" with scenarios {
  with_server(() => {
    chair = prepare_evening().chair
    amina = testified("amina", plain_before(:tilt) + ["just a dot"])
    path = testimony_path(chair, "amina")
    expect rule(chair, path, "rejected", 4).status() == 201
    expect retype(amina, "tilt", "like a smile").json_at("next_question") == "null"
    report = chair.get(path)
    expect report.json_at("flags") == `["has_slip"]`
    expect report.json_at("standing") == `{"verdict":"rejected","has_changed_since":true}`
    expect report.json_at("rulings.0.flags") == `["point_of_light"]`
    expect rule(chair, path, "accepted", 5).json_at("flags") == `["has_slip"]`
  })
}

test "of two retypings and the next answer at once, only one is taken" with scenarios {
  with_server(() => {
    _ = prepare_evening()
    (amina, words) = (testified("amina", ["6:02 pm"]), ["6:20 pm", "6:21 pm", "west"])
    statuses = simulate(only: [], () => tasks.map_index(3, i => {
      reply = if i < 2 { retype(amina, "time", words[i]) } else { answer(amina, 2, words[i]) }
      reply.status()
    }))

    expect statuses.sorted() == [201, 409, 409]
    kept = amina.get(interview_path)
    expect kept.int_at("answers.size") == 2
    expect words.find(kept.text_at("answers.1.words")) == statuses.find(201)
    expect slips_in(kept) == if statuses[2] == 201 { [] } else { [1] }
  })
}
