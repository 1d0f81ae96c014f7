// The steps that scenes share. A scene runs the real server on a simulated network, disk and clock.
import json
import server/scenarios { Reply, TestClient, anonymous, as_user }
import ../main
import ../roles { Role }
import ../samples { sample_table }

const chair_settings: List<Text> = ["CHAIR_NAME=chair", "CHAIR_PASSWORD=chair password"]

pub fn with_server(scenario: fn()) { scenarios.run(main.main, settings: chair_settings, scenario) }

// ---- People

pub fn sign_up(name: Str) -> TestClient {
  as_user(name).with_login(anonymous().post("/join", "name={name}&password={name}+password", :form))
}

pub fn log_in(name: Str) -> TestClient {
  as_user(name)
    .with_login(anonymous().post("/login", "name={name}&password={name}+password", :form))
}

pub fn appointed(chair: TestClient, name: Str, role: Role) -> TestClient {
  client = sign_up(name)
  expect chair.put("/staff/{name}", json.object().put("role", role.name).finish()).status() == 200
  client
}

// ---- The evening

pub const sky_path = "/sky/2027-02-28/hill"

pub data Officials { chair: TestClient, astronomer: TestClient }

// Adds a site, and the sample table for the evening before the scene starts.
pub fn prepare_evening() -> Officials {
  chair = log_in("chair")
  astronomer = appointed(chair, "falak", :astronomer)
  expect astronomer.put("/sites/hill", `{"name":"Signal Hill"}`).status() == 201
  expect astronomer.put(sky_path, sample_table).status() == 201
  Officials { chair, astronomer }
}

// ---- A witness

pub const interview_path = "/interviews/2027-02-28/hill"

pub fn answer(witness: TestClient, question: Int, words: Str) -> Reply {
  witness.post(
    "{interview_path}/answers",
    json.object().put("question", question).put("words", words).finish(),
  )
}

pub fn correct(witness: TestClient, topic: Str, words: Str) -> Reply {
  witness.post(
    "{interview_path}/corrections",
    json.object().put("topic", topic).put("words", words).finish(),
  )
}

// `slip` is the JSON for that field.
pub fn retype(witness: TestClient, topic: Str, words: Str, slip: Str = "true") -> Reply {
  witness.post(
    "{interview_path}/corrections",
    "\{\"topic\":\"{topic}\",\"words\":{json.quote(words)},\"slip\":{slip}}",
  )
}

// Signs a witness up, and has them answer each question in turn.
pub fn testified(name: Str, answers: [Str]) -> TestClient {
  witness = sign_up(name)
  for at, words in answers { expect answer(witness, at + 1, words).status() == 201 }
  witness
}

// Answers each of the open questions in turn.
pub fn go_on(witness: TestClient, answers: [Str]) {
  for words in answers {
    expect answer(witness, witness.get(interview_path).int_at("next_question.number"), words)
        .status()
      == 201
  }
}

// ---- The committee

pub fn testimony_path(chair: TestClient, name: Str) -> Text {
  listed = chair.get("/testimony")
  for i in 0..listed.int_at("testimony.size") {
    if listed.text_at("testimony.{i}.witness") == name {
      return "/testimony/{listed.text_at("testimony.{i}.id")}"
    }
  }

  panic("{name} hasn't testified")
}

pub fn rule(
  member: TestClient,
  path: Str,
  verdict: Str,
  answers: Int,
  sky_revision: Int = 1,
  interpretations: Int? = none,
) -> Reply {
  var basis = json.object().put("answers", answers).put("sky_revision", sky_revision)
  if interpretations is some(count) { basis = basis.put("interpretations", count) }
  member.post(
    "{path}/rulings",
    json.object()
      .put("verdict", verdict)
      .put("reason", "As discussed")
      .object("basis", basis)
      .finish(),
  )
}

pub fn send_meanings(member: TestClient, path: Str, basis: Str, entries: Str) -> Reply {
  member.post("{path}/interpretations", "\{\"basis\":{basis},\"interpretations\":{entries}}")
}

// A meaning for one answer, or with none a withdrawal.
pub fn entry(answer: Int, meaning: Str?) -> Text {
  quoted: Text = if meaning is some(words) { json.quote(words) } else { "null" }
  "\{\"answer\":{answer},\"meaning\":{quoted}}"
}

// Sends it with the basis that the report has now.
pub fn interpret(member: TestClient, path: Str, answer: Int, meaning: Str?) -> Reply {
  send_meanings(member, path, member.get(path).json_at("basis"), "[{entry(answer, meaning)}]")
}
