// A witness answers and corrects.
import tasks
import server/scenarios { kill, start }
import ../interview { Words }
import ./steps { answer, correct, interview_path, prepare_evening, sign_up, testified, with_server }

test "first answers are kept word for word beside follow-ups and corrections" with scenarios {
  with_server(() => {
    _ = prepare_evening()
    (amina, first_words) = (sign_up("amina"), "  Just after \"maghrib\",\nالحمد لله ")
    expect amina.get(interview_path).text_at("next_question.wording").starts_with("What time")
    expect answer(amina, 1, first_words).text_at("next_question.cause") == "vague"
    expect answer(amina, 2, "twenty past six").text_at("next_question.topic") == "direction"
    expect correct(amina, "time", "6:25").int_at("next_question.number") == 4

    kill()
    start([])
    kept = amina.get(interview_path)
    expect [0, 1, 2].map(i => kept.text_at("answers.{i}.words"))
      == [first_words, "twenty past six", "6:25"]
    expect kept.text_at("answers.1.understood_as") == "6:20 pm"
    expect kept.json_at("answers.2.is_correction") == "true"
  })
}

test "any words reach the committee as they were sent, after a crash" (first: Words, second: Words)
    with scenarios {
  with_server(() => {
    chair = prepare_evening().chair
    expect correct(testified("amina", [first]), "time", second).status() == 201

    kill()
    start([])
    report = chair.get("/testimony")
    expect [0, 1].map(i => report.text_at("testimony.0.answers.{i}.words")) == [first, second]
  })
}

test "an answer is refused if it's blank, out of turn, or about no real evening" with scenarios {
  with_server(() => {
    _ = prepare_evening()
    (amina, body) = (sign_up("amina"), `{"question":1,"words":"6:20"}`)
    expect answer(amina, 1, " ").status() == 400
    expect answer(amina, 2, "6:20").text_at("error") == "not_the_open_question"
    expect correct(amina, "time", "6:20").text_at("error") == "nothing_to_correct"
    expect amina.post("/interviews/2027-02-28/bay/answers", body).status() == 404
    expect amina.post("/interviews/2027-03-02/hill/answers", body).text_at("error")
      == "future_evening"

    // Testimony doesn't wait for a table.
    expect amina.post("/interviews/2027-03-01/hill/answers", body).status() == 201
  })
}

test "when one question is answered twice at once, only one answer is taken" with scenarios {
  with_server(() => {
    _ = prepare_evening()
    amina = sign_up("amina")
    statuses =
      simulate(only: [], () => tasks.map_index(2, i => answer(amina, 1, "6:2{i}").status()))
    expect statuses.sorted() == [201, 409]
    expect amina.get(interview_path).int_at("answers.size") == 1
  })
}

test "whatever fails, an acknowledged correction is kept, and a retry doesn't add it twice"
    with scenarios {
  with_server(() => {
    _ = prepare_evening()
    amina = testified("amina", ["6:20"])
    clients = [0, 1].map(i => amina.with_header("idempotency-key", "key-{i}"))
    replies = simulate(() => tasks.map_index(2, i => correct(clients[i], "time", "maybe 6:2{i}")))
    for i, reply in replies {
      if reply.end is :status(201) { expect amina.get(interview_path).contains("maybe 6:2{i}") }
    }

    for i, client in clients {
      expect correct(client, "time", "maybe 6:2{i}").status() == 201
    }

    expect amina.get(interview_path).int_at("answers.size") == 3
  })
}
